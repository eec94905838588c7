// What's known of one sensitivity setting.
import ./catalog { FilePair, Sweep }
import ./exposure { Exposure }
import ./frame { Channel, Grid, Sensitivity, Shot }
import ./screen { Pair }
import ./sums { PairSums }
import ./transfer { Curve }

// `exposures` are in order of time. They may lack dark pairs that no curve depends on.
pub data Measurement { sensitivity: Sensitivity, white: u16, exposures: List<Exposure> }

// Sums only the pairs that a report depends on. That takes up to three rounds, since the sums of
// some show which others are needed.
//
// `sum_all` returns the sums of each pair that it's given. It gets those of all the sweeps
// together, so that no core waits at the end of each.
pub fn measure<E>(
  sweeps: [Sweep],
  sum_all: fn([FilePair]) -> List<PairSums> fails E,
) -> List<Measurement> {
  var measurements = sweeps.map(sweep => Measurement.without_pairs(sweep))
  loop {
    var needed = List<FilePair>(), owners = List<Int>()
    for owner, sweep in sweeps {
      needed.append(measurements[owner].still_needed(sweep.pairs))
      owners.grow_to(needed.size, owner)
    }

    if needed.is_empty() { return measurements }
    for at, totals in sum_all(needed) {
      measurements[owners[at]].add(needed[at].shot, sweeps[owners[at]].grid, totals)
    }
  }
}

fn Measurement.without_pairs(sweep: Sweep) -> Measurement {
  var times = sweep.pairs.map(files => files.shot.micros)
  times.dedup()
  Measurement {
    sensitivity: sweep.sensitivity,
    white: sweep.grid.white,
    exposures: times.map(micros => Exposure { micros }),
  }
}

fn Measurement.position_of(self, shot: Shot) -> Int {
  @exposures.partition_point(one => one.micros < shot.micros)
}

fn Measurement.add(edit self, shot: Shot, grid: Grid, totals: PairSums) {
  pair = Pair { scene: shot.scene, black: grid.black, white: grid.white, totals }
  edit slot = @exposures[@position_of(shot)]
  match pair.scene {
    :dark => slot.dark = pair
    :lit => slot.lit = pair
  }
}

// Every lit pair is needed. A dark pair is if it can make a point with its lit one, or if it's
// shorter than the darkness that a channel has so far, and so may give its noise floor. A channel
// that's left with no darkness has no point either, and needs no noise floor.
fn Measurement.still_needed(self, pairs: [FilePair]) -> List<FilePair> {
  floors = Channel.all.filter_map(channel => transfer.first_darkness(@exposures, channel))
  pairs.filter(files => {
    at = @position_of(files.shot)
    one = @exposures[at]
    match files.shot.scene {
      :lit => one.lit is none
      :dark => one.dark is none
        and (one.has_usable_light() or floors.any(((position, _)) => at < position))
    }
  })
}

pub fn Measurement.curve(self, channel: Channel) -> Curve {
  transfer.fit(@exposures, channel, @white)
}
