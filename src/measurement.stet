// What's known of one sensitivity setting.
import ./catalog { FilePair, Sweep }
import ./exposure { Exposure }
import ./frame { Channel, Sensitivity }
import ./screen { Pair }
import ./sums { PairSums }
import ./transfer { Curve }

// `exposures` are in order of time.
pub data Measurement { sensitivity: Sensitivity, white: u16, exposures: List<Exposure> }

// `sum_all` returns the sums of each pair that it's given. It gets those of all the sweeps
// together, so that no core waits at the end of each.
pub fn measure<E>(
  sweeps: [Sweep],
  sum_all: fn([FilePair]) -> List<PairSums> fails E,
) -> List<Measurement> {
  totals = sum_all(sweeps.flat_map(sweep => sweep.pairs))
  var measurements = List<Measurement>(), at: Size = 0
  for sweep in sweeps {
    measurements.push(Measurement(sweep, totals[at..at + sweep.pairs.size]))
    at += sweep.pairs.size
  }

  measurements
}

// `totals` has the sums of each of the sweep's pairs.
pub fn Measurement.new(sweep: Sweep, totals: [PairSums]) -> Measurement {
  require totals.size == sweep.pairs.size

  var by_time = Map<u32, Exposure>()
  for at, files in sweep.pairs {
    micros = files.shot.micros
    pair = Pair {
      scene: files.shot.scene,
      black: sweep.grid.black,
      white: sweep.grid.white,
      totals: totals[at],
    }

    edit slot = by_time.get_or_insert(micros, Exposure { micros })
    match pair.scene {
      :dark => slot.dark = pair
      :lit => slot.lit = pair
    }
  }

  Measurement {
    sensitivity: sweep.sensitivity,
    white: sweep.grid.white,
    exposures: by_time.values(),
  }
}

pub fn Measurement.curve(self, channel: Channel) -> Curve {
  transfer.fit(@exposures, channel, @white)
}
