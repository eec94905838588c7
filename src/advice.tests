import ./helpers { ideal_exposure }
import ./sums { Sums }

// Linear up to `top` DN, and flat from there.
fn reaching(iso: u16, mode: Mode, top: F64) -> Measurement {
  exposures = List.filled_by(9, at => ideal_exposure(u32(at + 1), top * F64(min(at + 1, 8)) / 8.0))
  Measurement { sensitivity: Sensitivity { iso, mode }, white: 16_383, exposures }
}

// Leaves one channel with four exposures to fit.
fn spoiled(take measured: Measurement, channel: Channel) -> Measurement {
  if edit measured.exposures[0].lit is some(pair) {
    pair.totals.add(channel, Sums { at_white: 2001 })
  }

  measured
}

fn picks(measurements: [Measurement]) -> List<(u16, Mode?)> {
  recommend(measurements).map(choice => (choice.iso, choice.pick?.mode))
}

test "each ISO gets the mode with more range, whatever the order" {
  measurements = [
    reaching(400, :low, 1000.0),
    reaching(100, :high, 1000.0),
    reaching(400, :high, 2000.0),
    reaching(100, :low, 4000.0),
  ]

  expect picks(measurements) == [(100, :low), (400, :high)]
  expect not recommend(measurements).any(choice => choice.is_close())
  expect picks([]).is_empty()
}

test "a tie or a slight lead keeps the mode that's in use" {
  lead = each(1000.0, 1060.0)
  measurements = [
    reaching(100, :low, 1000.0),
    reaching(100, :high, lead),
    reaching(200, :low, 1000.0),
    reaching(200, :high, 1080.0),
    reaching(400, :low, lead),
    reaching(400, :high, 1000.0),
  ]

  expect picks(measurements) == [(100, :low), (200, :high), (400, :high)]
}

test "too few valid exposures in any one channel rule out the better mode" {
  better = spoiled(reaching(100, :low, 8000.0), each(Channel.all))
  expect picks([better, reaching(100, :high, 1000.0)]) == [(100, :high)]
  expect picks([better]) == [(100, none)]
  expect picks([reaching(50, :low, 8000.0), better]) == [(50, :low), (100, none)]
}

test "it's a close call if the loser's limit was never reached" {
  var unfinished = reaching(100, :low, 1000.0)
  unfinished.exposures.truncate(8)
  expect recommend([unfinished, reaching(100, :high, 2000.0)])[0].is_close()
}
