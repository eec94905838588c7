// What's known of one sensitivity setting.
import ./catalog { FilePair, Sweep }
import ./exposure { Exposure }
import ./frame { Channel, Grid, Scene, Sensitivity, Shot }
import ./noise_floor
import ./screen { Pair }
import ./sums { PairSums }
import ./transfer { Curve }

// `exposures` are in order of time. They may lack dark pairs that no curve depends on.
pub data Measurement { sensitivity: Sensitivity, white: u16, exposures: List<Exposure> }

// Whether this is of the sweep's setting, with one exposure for each of its times, in order.
pub spec fn Measurement.is_of(self, sweep: Sweep) -> Bool {
  @sensitivity == sweep.sensitivity
    and @white == sweep.grid.white
    and @is_in_order()
    and every files in sweep.pairs { @has_time(files.shot.micros) }
}

spec fn Measurement.is_in_order(self) -> Bool {
  every j in 0..@exposures.size {
    every i in 0..j { @exposures[i].micros < @exposures[j].micros }
  }
}

spec fn Measurement.has_time(self, micros: u32) -> Bool {
  any one in @exposures { one.micros == micros }
}

// Whether these files were shot at this time and scene, and `pair` has their scene and levels.
pub spec fn is_place_of(
  files: FilePair,
  grid: Grid,
  micros: u32,
  scene: Scene,
  pair: Pair,
) -> Bool {
  files.shot.micros == micros
    and files.shot.scene == scene
    and pair.scene == scene
    and pair.black == grid.black
    and pair.white == grid.white
}

pub spec fn was_summed(files: FilePair, totals: PairSums) -> Bool {
  any sum_round(asked, _) returned answers {
    any at in 0..min(asked.size, answers.size) { asked[at] == files and answers[at] == totals }
  }
}

// Whether each pair has the sums that were given for this sweep's files of that time and scene.
pub spec fn Measurement.has_own_sums(self, sweep: Sweep) -> Bool {
  every one in @exposures {
    every scene: Scene {
      if one.pair(scene) is some(pair) {
        any files in sweep.pairs {
          is_place_of(files, sweep.grid, one.micros, scene, pair) and was_summed(files, pair.totals)
        }
      }
    }
  }
}

// Whether the only pairs that it lacks are dark ones that it has no need of.
pub spec fn Measurement.has_all_needed(self, pairs: [FilePair]) -> Bool {
  every files in pairs {
    every at, one in @exposures {
      if one.micros == files.shot.micros and one.pair(files.shot.scene) is none {
        files.shot.scene is :dark and transfer.needs_no_dark(@exposures, at)
      }
    }
  }
}

// Sums only the pairs that a report depends on. That takes a few rounds, since the sums of some
// show which others are needed.
//
// `sum_all` returns the sums of each pair that it's given. It gets those of all the sweeps
// together, so that no core waits at the end of each.
pub fn measure<E>(
  sweeps: [Sweep],
  sum_all: fn([FilePair]) -> List<PairSums> fails E,
) -> List<Measurement> {
  claim if succeeds {
    result.size == sweeps.size
      and every i, sweep in sweeps { result[i].is_of(sweep) and result[i].has_own_sums(sweep) }
  }

  claim if succeeds {
    every i, sweep in sweeps { result[i].has_all_needed(sweep.pairs) }
  }

  var measurements = sweeps.map(sweep => Measurement.without_pairs(sweep))
  loop {
    invariant measurements.size == sweeps.size
    invariant every i, sweep in sweeps { measurements[i].is_of(sweep) }
    invariant every i, sweep in sweeps { measurements[i].has_own_sums(sweep) }

    (needed, owners) = next_round(sweeps, measurements)
    if needed.is_empty() { return measurements }
    for at, totals in sum_round(needed, sum_all) {
      invariant measurements.size == sweeps.size
      invariant every i, sweep in sweeps { measurements[i].is_of(sweep) }
      invariant every i, sweep in sweeps { measurements[i].has_own_sums(sweep) }

      (files, owner) = (needed[at], owners[at])
      prove was_summed(files, totals)
      measurements[owner].add(files.shot, sweeps[owner].grid, totals)
    }
  }
}

// A claim can ask about the calls of this, and not about those of a parameter.
fn sum_round<E>(
  pairs: [FilePair],
  sum_all: fn([FilePair]) -> List<PairSums> fails E,
) -> List<PairSums> {
  sum_all(pairs)
}

// Returns the pairs to sum next, and the position of each one's sweep.
fn next_round(sweeps: [Sweep], measurements: [Measurement]) -> (List<FilePair>, List<Int>) {
  proved require measurements.size == sweeps.size,
    every measured in measurements { measured.is_in_order() }
  claim are_owned(result.0, result.1, sweeps)
  claim if result.0.is_empty() {
    every i, sweep in sweeps { measurements[i].has_all_needed(sweep.pairs) }
  }

  var needed = List<FilePair>(), owners = List<Int>()
  for owner, sweep in sweeps {
    needed.append(measurements[owner].still_needed(sweep.pairs))
    owners.grow_to(needed.size, owner)
  }

  (needed, owners)
}

spec fn are_owned(pairs: [FilePair], owners: [Int], sweeps: [Sweep]) -> Bool {
  owners.size == pairs.size and every at, owner in owners {
    0 <= owner < sweeps.size and sweeps[owner].pairs.has(pairs[at])
  }
}

fn Measurement.without_pairs(sweep: Sweep) -> Measurement {
  claim result.is_of(sweep)
  claim every one in result.exposures { one.dark is none and one.lit is none }

  var times = sweep.pairs.map(files => files.shot.micros)
  times.sort()
  times.dedup()
  Measurement {
    sensitivity: sweep.sensitivity,
    white: sweep.grid.white,
    exposures: times.map(micros => Exposure { micros }),
  }
}

fn Measurement.position_of(self, shot: Shot) -> Int {
  claim if @is_in_order() {
    every at, one in @exposures {
      if one.micros == shot.micros { result == at }
    }
  }

  @exposures.partition_point(one => one.micros < shot.micros)
}

fn Measurement.add(edit self, shot: Shot, grid: Grid, totals: PairSums) {
  proved require @is_in_order(), @has_time(shot.micros)
  claim @sensitivity == old @sensitivity,
    @white == old @white,
    @exposures.size == old @exposures.size
  claim every at, one in @exposures { one.micros == (old @exposures)[at].micros }
  claim every at, one in @exposures {
    every scene: Scene {
      if one.micros == shot.micros and scene == shot.scene {
        one.pair(scene) == Pair { scene, black: grid.black, white: grid.white, totals }
      } else {
        one.pair(scene) == (old @exposures)[at].pair(scene)
      }
    }
  }

  pair = Pair { scene: shot.scene, black: grid.black, white: grid.white, totals }
  edit slot = @exposures[@position_of(shot)]
  match pair.scene {
    :dark => slot.dark = pair
    :lit => slot.lit = pair
  }
}

// Every lit pair is needed. A dark pair is if it can make a point with its lit one, or if it may
// be one of those that are compared for a channel's noise floor.
fn Measurement.still_needed(self, pairs: [FilePair]) -> List<FilePair> {
  proved require @is_in_order()
  claim every files in result { pairs.has(files) }
  claim if result.is_empty() { @has_all_needed(pairs) }

  settled = Channel.all.map(channel => noise_floor.settled_from(@exposures, channel))
  pairs.filter(files => {
    at = @position_of(files.shot)
    one = @exposures[at]
    match files.shot.scene {
      :lit => one.lit is none
      :dark => one.dark is none and (one.has_usable_light() or settled.any(from => at < from))
    }
  })
}

pub fn Measurement.curve(self, channel: Channel) -> Curve {
  transfer.fit(@exposures, channel, @white)
}

// Leaving pairs unread changes nothing that's reported. `full` has the pairs that were measured,
// and any sums at all for the rest of `pairs`.
pub proof fn unread_pairs_change_nothing(
  measured: Measurement,
  full: Measurement,
  pairs: [FilePair],
  channel: Channel,
) {
  require measured.has_all_needed(pairs), full.fills_in(measured, pairs)
  require measured.curve(channel) returns _, full.curve(channel) returns _
  claim identical(full.curve(channel), measured.curve(channel))

  transfer.needless_darks_change_no_fit(full.exposures, measured.exposures, channel, measured.white)
}

spec fn Measurement.fills_in(self, partial: Measurement, pairs: [FilePair]) -> Bool {
  @white == partial.white
    and @exposures.size == partial.exposures.size
    and every at, one in partial.exposures {
      @exposures[at].micros == one.micros and every scene: Scene {
        is_unread = one.pair(scene) is none and any files in pairs {
          files.shot.micros == one.micros and files.shot.scene == scene
        }

        is_unread or @exposures[at].pair(scene) == one.pair(scene)
      }
    }
}
