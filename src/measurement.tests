import random
import ./frame { Mode, Scene }
import ./helpers { ideal_sums }
import ./sums { Sums }

const sensor = Grid { width: 2000, height: 2000, mosaic: :rggb, black: 100, white: 4095 }

// The plain version, which has the sums of every one of the sweep's pairs.
fn measure_plainly(sweep: Sweep, totals: [PairSums]) -> Measurement {
  var by_time = Map<u32, Exposure>()
  for at, files in sweep.pairs {
    micros = files.shot.micros
    pair = Pair {
      scene: files.shot.scene,
      black: sweep.grid.black,
      white: sweep.grid.white,
      totals: totals[at],
    }

    edit slot = by_time.get_or_insert(micros, Exposure { micros })
    match pair.scene {
      :dark => slot.dark = pair
      :lit => slot.lit = pair
    }
  }

  Measurement {
    sensitivity: sweep.sensitivity,
    white: sweep.grid.white,
    exposures: by_time.values(),
  }
}

type Outcome =
  | good
  | not_taken
  | mismatched
  | saturated
  | noisy
  | clipped_in(Channel)
  | good_in(Channel)

fn sums_of(shot: Shot, outcome: Outcome) -> PairSums {
  signal = if shot.scene is :lit { 200.0 * F64(shot.micros) } else { 0.0 }

  // Each dark pair has its own noise, so that it shows which one gave the noise floor.
  good = ideal_sums(100.0 + signal, 4.0 + 0.1 * F64(shot.micros) + 0.5 * signal)
  clipped = Sums { ..good, at_white: 5000 }
  var totals = PairSums()
  for channel in Channel.all {
    totals.add(channel, match outcome {
      :good | :not_taken => good
      :mismatched => Sums { ..good, first: good.first * 11 / 10 }
      :saturated => clipped
      :noisy => Sums { ..good, squared_differences: 2 * good.squared_differences }
      :clipped_in(one) => if channel == one { clipped } else { good }
      :good_in(one) => if channel == one { good } else { clipped }
    })
  }

  totals
}

// Measures both modes at times of 1 to 12, and expects the plain version's curves. Returns the
// shots that were summed.
fn expect_plain_curves(outcome_of: fn(Shot) -> Outcome) -> List<Shot> {
  var sweeps = List<Sweep>(), by_name = Map<Text, PairSums>(), summed = List<Shot>()
  for mode in Mode.all {
    var sweep = Sweep { sensitivity: Sensitivity { iso: 100, mode }, grid: sensor, pairs: [] }
    for micros in 1..=12 {
      for scene in Scene.all {
        shot = Shot { sensitivity: sweep.sensitivity, scene, micros: u32(micros) }
        outcome = outcome_of(shot)
        if outcome is :not_taken { continue }
        name = "{by_name.size}"
        by_name[name] = sums_of(shot, outcome)
        sweep.pairs.push(FilePair { grid: sensor, shot, first: name, second: "{name}b" })
      }
    }

    sweeps.push(sweep)
  }

  measurements = measure(sweeps, pairs => {
    summed.append(pairs.map(files => files.shot))
    pairs.filter_map(files => by_name.get(files.first))
  })

  for at, sweep in sweeps {
    plain = measure_plainly(sweep, sweep.pairs.filter_map(files => by_name.get(files.first)))
    for channel in Channel.all {
      expect measurements[at].curve(channel) == plain.curve(channel)
    }
  }

  expect summed.all(shot => summed.count(other => other == shot) == 1)
  summed
}

test "the pairs that aren't summed change no curve" (seed: u32) {
  var rng = random.new(seed)
  share = rng.float()
  _ = expect_plain_curves(shot => {
    channel = Channel.all[rng.below(4)]
    faults: [Outcome; 6] = [
      :not_taken,
      :mismatched,
      :saturated,
      :noisy,
      :clipped_in(channel),
      :good_in(channel),
    ]

    // The shortest exposures decide the noise floor, so they go wrong most often.
    is_spoiled = rng.chance(if shot.micros <= 3 { 0.7 } else { share.powi(4) })
    if is_spoiled { faults[rng.below(6)] } else { :good }
  })
}

test "a dark pair isn't summed if its lit pair is of no use" {
  spoiled: Outcome = each(:mismatched, :saturated, :not_taken)
  summed = expect_plain_curves(shot => if shot.scene is :lit and shot.micros == 4 {
    spoiled
  } else {
    :good
  })

  darks = summed.filter(shot => shot.scene is :dark)
  expect darks.size == 22 and darks.all(shot => shot.micros != 4)
}

test "a dark pair gives the noise floor even if its lit pair is of no use" {
  shortest_dark: Outcome = each(:good, :mismatched, :clipped_in(:blue))
  summed = expect_plain_curves(shot => match (shot.scene, shot.micros) {
    (:lit, 1..=2) => :mismatched
    (:dark, 1) => shortest_dark
    else => :good
  })

  expect summed.size == 48
}

test "a dark pair with no light is only summed if it may be one of the three shortest" {
  summed = expect_plain_curves(shot => match (shot.scene, shot.micros) {
    (:lit, 3 | 5) => :mismatched
    (:dark, 1 | 2) => :noisy
    else => :good
  })

  darks = summed.filter(shot => shot.scene is :dark)
  expect darks.size == 22 and darks.all(shot => shot.micros != 5)
}
