import random
import ./frame { Sensitivity, Shot }
import ./helpers { ideal_exposure, ideal_pair, ideal_sums, is_near, photograph }
import ./screen { Pair }
import ./simulator
import ./sums { PairSums, Sums }

// Signals of 100, 200, 300 DN and so on, at a gain of 0.5.
fn ramp(count: Size) -> List<Exposure> {
  List.filled_by(count, at => ideal_exposure(u32(100 * (at + 1)), 100.0 * F64(at + 1)))
}

fn figures_of(exposures: [Exposure], channel: Channel = :red) -> Figures {
  fit(exposures, channel, 4095).figures else panic("there should be a fit")
}

test "an ideal sensor's figures" {
  figures = figures_of(ramp(8))
  expect is_near(figures.gain(), 0.5, 1e-5)
  expect is_near(figures.floor.dn(), 2.0, 1e-5)
  expect is_near(figures.dynamic_range(), 400.0.log2(), 1e-5)
}

test "four fitted exposures are too few" {
  curve = fit(ramp(7), :red, 4095)
  expect curve.fates == [:fitted, :fitted, :fitted, :fitted, :near_limit, :near_limit, :near_limit]
  expect curve.figures is none
  expect fit([], :red, 4095).figures is none
}

test "a spoiled exposure counts for no more than a missing one" {
  good = ideal_sums(400.0, 154.0)
  spoiled: List<(Sums, Fate)> = [
    (Sums { ..ideal_sums(400.0, 150.0), at_white: 2001 }, :omitted(:lit(:clipped_at_white))),
    (Sums { ..good, first: 402_000_000, second: 398_000_000 }, :omitted(:lit(:mismatched))),
    (ideal_sums(430.0, 169.0), :off_line),
    (ideal_sums(400.0, 200.0), :odd_noise),
  ]

  var without = ramp(12)
  without[2].lit = none
  for (lit, fate) in spoiled {
    var exposures = ramp(12)
    exposures[2].lit = ideal_pair(:lit, lit)
    expect fit(exposures, :red, 4095).fates[2] == fate
    expect figures_of(exposures) == figures_of(without)
  }
}

test "a flash that clips one frame doesn't end the range" {
  var exposures = List.filled_by(10, at => ideal_exposure(u32(at + 1), 200.0 * F64(at + 1)))
  flashed = Sums { ..ideal_sums(2300.0, 2e6), second: 4_095_000_000, at_white: 1_000_000 }
  saturated = Sums { ..ideal_sums(4095.0, 0.0), at_white: 2_000_000 }
  exposures.push(Exposure { micros: 11, lit: ideal_pair(:lit, flashed) })
  exposures.push(Exposure { micros: 30, lit: ideal_pair(:lit, saturated) })

  limit = figures_of(exposures).limit
  expect (limit.ending, limit.at_least, limit.at_most) == (:clips, 2000.0, 3995.0)
  expect fit(exposures, :red, 4095).fates[10] == :omitted(:lit(:mismatched))
}

test "an unusable exposure neither breaks a run nor counts toward it" {
  var exposures = ramp(16)
  for at in [10, 12] {
    exposures[at] = ideal_exposure(u32(100 * (at + 1)), 97.0 * F64(at + 1))
  }

  for at in [11, 14] { exposures[at].lit = none }
  expect figures_of(exposures).limit.at_least == 1600.0
  expect [10, 12].all(at => fit(exposures, :red, 4095).fates[at] is :off_line)

  exposures[15].lit = none
  expect figures_of(exposures).limit.at_least == 1000.0
}

test "noise that doesn't grow with the light gives no figures" {
  exposures = ramp(12).map(one => ideal_exposure(one.micros, F64(one.micros), gain: 0.0))
  expect fit(exposures, :red, 4095).figures is none
}

test "the noise floor is from the shortest dark pair, even with no lit one" {
  bias = Exposure { micros: 1, dark: ideal_pair(:dark, ideal_sums(100.0, 1.0)) }
  var exposures = ramp(8)
  exposures.insert(0, bias)
  expect is_near(figures_of(exposures).floor.dn(), 1.0, 1e-5)
}

type Percent = Int where 1 <= it <= 100

test "rounding to whole DN never gives a sensor more range than it has" (
  noise_percent: Percent,
  offset_percent: Percent,
) {
  (noise, level) = (F64(noise_percent) / 100.0, 100.0 + F64(offset_percent) / 100.0)
  var rng = random.new(1), dark = Sums {}
  for _ in 0..4000 {
    (first, second) = rng.normal32_pair()
    (a, b) = (level + noise * F64(first), level + noise * F64(second))
    dark = dark.plus(Sums.of_pixel(whole_dn(a), whole_dn(b), 4095))
  }

  var exposures = ramp(8)
  exposures.insert(0, Exposure { micros: 1, dark: ideal_pair(:dark, dark) })

  // The standard error of 4,000 pixels' noise is under 0.02 stop.
  expect figures_of(exposures).dynamic_range() <= (800.0 / noise).log2() + 0.05
}

fn whole_dn(level: F64) -> u16 { u16(level.round().to_int_clamped(0, 4095)) }

test "red's figures don't depend on the other channels' level, noise or clipping" (
  level: u16,
  variance: u16,
  at_white: u16,
) {
  var exposures = ramp(8)
  for edit one in exposures {
    red = one.lit?.totals.of_channel(:red) else panic("a ramp is lit")
    other = Sums { ..ideal_sums(F64(level), F64(variance)), at_white }
    var totals = PairSums()
    for channel in Channel.all {
      totals.add(channel, if channel is :red { red } else { other })
    }

    one.lit = Pair { scene: :lit, black: 100, white: 4095, totals }
  }

  expect figures_of(exposures) == figures_of(ramp(8))
}

test "the fit recovers the simulated sensor's true figures" {
  set_time_limit(120s)
  sensitivity = Sensitivity { iso: 200, mode: :high }
  times: List<u32> = [
    200, 400, 800, 1600, 2400, 3200, 4800, 5400, 6000, 9000, 10_000, 11_000, 12_000,
  ]
  exposures = times.map(micros => Exposure {
    micros,
    dark: photograph(160, Shot { sensitivity, scene: :dark, micros }),
    lit: photograph(160, Shot { sensitivity, scene: :lit, micros }),
  })

  for channel in Channel.all {
    figures = figures_of(exposures, channel)
    gain = simulator.gain(200, channel)
    expect is_near(figures.gain(), gain, 0.02)
    expect is_near(figures.floor.dn(), gain * simulator.read_noise(sensitivity, channel), 0.03)
    expect is_near(figures.floor.offset_variation(), gain * simulator.offset_variation, 0.1)
    expect is_near(figures.response_variation(), simulator.response_variation, 0.1)

    // The roll-off is 2% below the line at 5,530 electrons.
    expect figures.limit.ending == :bends
    expect is_near(figures.limit.signal, gain * 5530.0, 0.02)
  }
}

// How far a variance is off by chance, in percent. With 64 pixels, its standard error is 18%.
type Scatter = Int where -25 <= it <= 25

// The gain that 64 pixels a channel give, if it's truly 0.5.
fn scattered_gain(scatter: [Int]) -> F64 {
  exposures = List.filled_by(scatter.size, at => {
    signal = 400 * (at + 1)
    variance = 4 + signal * (100 + scatter[at]) / 200
    Exposure {
      micros: u32(at + 1),
      dark: ideal_pair(:dark, sums_of_64(100, 4)),
      lit: ideal_pair(:lit, sums_of_64(100 + signal, variance)),
    }
  })

  figures_of(exposures).gain()
}

fn sums_of_64(mean: Int, variance: Int) -> Sums {
  Sums { pixels: 64, first: 64 * mean, second: 64 * mean, squared_differences: 126 * variance }
}

// Chance is as likely to give either sweep, so a fair fit's two errors cancel.
test "scatter raises the gain by as much as its opposite lowers it" (scatter: [Scatter; 9]) {
  one = scattered_gain(scatter.map(percent => Int(percent)))
  opposite = scattered_gain(scatter.map(percent => -Int(percent)))
  expect is_near((one + opposite) / 2.0, 0.5, 0.002)
}

// A share of the signal that the last linear exposure has. These keep an exposure off the line.
type Share = Int where 30 <= it <= 103

// The line may reach 40% of white or not, and may bend before it clips. What follows the clipping
// is dim, or clipped again.
test "exposures after the first that clips have no say in the limit" (
  bent: [Share?; 2],
  later: [Share?; 4],
) {
  rate = each(100.0, 200.0)
  var exposures = List.filled_by(12, at => ideal_exposure(u32(at + 1), rate * F64(at + 1)))
  for share in bent.filter_map(share => share) { push_exposure(edit exposures, rate, share) }
  push_exposure(edit exposures, rate, none)
  limit = figures_of(exposures).limit

  for share in later {
    push_exposure(edit exposures, rate, share)
    expect figures_of(exposures).limit == limit
    expect fit(exposures, :red, 4095).fates.last()
      == if share is none { :omitted(:lit(:clipped_at_white)) } else { :past_limit }
  }
}

// Adds the next exposure, which has a share of the twelfth one's signal, or else clips.
fn push_exposure(edit exposures: List<Exposure>, rate: F64, share: Share?) {
  micros = u32(exposures.size + 1)
  exposures.push(match share {
    some(percent) => ideal_exposure(micros, 12.0 * rate * F64(percent) / 100.0)
    none => Exposure {
      micros,
      lit: ideal_pair(:lit, Sums { ..ideal_sums(4095.0, 0.0), at_white: 2_000_000 }),
    }
  })
}
