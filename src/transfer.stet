// The photon transfer fit. A count of electrons has a variance equal to its mean, so in DN the
// variance grows by the gain for each DN of signal.
part proofs/transfer

import ./exposure { Exposure, Omission, Point }
import ./frame { Channel }
import ./linearity { Limit, Response }
import ./noise_floor { NoiseFloor }

pub const min_exposures = 5

// Saturation squeezes the noise well before it bends the mean, so the fit stops short of the limit.
const fitted_part = 0.7

// How far noise may be from its trend, on top of what chance allows.
const noise_tolerance = 0.1

// What became of an exposure.
pub type Fate = fitted | odd_noise | near_limit | past_limit | off_line | omitted(Omission)

pub type Figures {
  fitted: List<Point>,
  trend_gain: F64,  // The median that the points were judged by.
  pub readonly floor: NoiseFloor,
  pub readonly limit: Limit,
}
  claim @fitted.size >= 5

// `points` and `fates` have an item for each exposure. One that's omitted has no point.
pub data Curve { points: List<Point?>, fates: List<Fate>, figures: Figures? }

// What an exposure gives a channel, before it's compared with the others.
type Outcome = usable(Point) | omitted(Omission)

fn Outcome.point(self) -> Point? {
  if self is :usable(point) { point } else { none }
}

// Medians, which a few bad exposures can't move, to judge each exposure by.
data Trend { response: Response?, gain: F64? }

// `exposures` are in order of time.
pub fn fit(exposures: [Exposure], channel: Channel, white: u16) -> Curve {
  claim if result.figures is not none { valid_count(exposures, channel) >= 5 }

  // All that's fitted is this channel's own points, from these exposures.
  claim if result.figures is some(figures) {
    floor = noise_floor.find(exposures, channel)
    every point in figures.fitted {
      any one in exposures { outcome_of(one, channel, floor).point() == point }
    }
  }

  // The noise floor and DSNU are from this channel's own sums, in the first dark pair that it may
  // use and that has no extra noise. No shorter exposure is fitted.
  claim if result.figures is some(figures) {
    any at in 0..exposures.size {
      noise_floor.is_chosen(exposures, channel, at)
        and exposures[at].dark is some(pair)
        and figures.floor.darkness().is_from(pair, channel)
        and every point in figures.fitted { point.micros >= exposures[at].micros }
    }
  }

  // A spoiled dark pair can't set the noise floor: none of the three shortest is much quieter.
  claim if result.figures is some(figures) {
    every at, one in exposures {
      if noise_floor.is_compared(exposures, channel, at) and one.dark is some(pair) {
        not figures.floor.darkness().noise().is_well_over(pair.noise_in(channel))
      }
    }
  }

  // The limit rests only on this channel's screened points, and on the times at which it clipped.
  claim if result.figures is some(figures) {
    found = linearity.find_response(
      usable_points(outcomes_of(exposures, channel, noise_floor.find(exposures, channel))),
      white,
      times_at_white(exposures, channel),
    )
    found is some(response) and identical(figures.limit, response.limit)
  }

  floor = noise_floor.find(exposures, channel)
  outcomes = outcomes_of(exposures, channel, floor)
  usable = usable_points(outcomes)
  trend = find_trend(usable, white, times_at_white(exposures, channel))
  points = outcomes.map(outcome => outcome.point())
  fates = outcomes.map(outcome => trend.fate_of(outcome))

  fitted = usable.filter(point => trend.judge(point) is :fitted)
  if fitted.size < min_exposures { return Curve { points, fates, figures: none } }

  response = trend.response else panic("a fitted point is on the line")
  trend_gain = trend.gain else panic("a fitted point is on the trend")
  chosen = floor else panic("a fitted point has a dark pair")
  figures = Figures { fitted, trend_gain, floor: chosen, limit: response.limit }
  Curve { points, fates, figures }
}

pub spec fn valid_count(exposures: [Exposure], channel: Channel) -> Int {
  usable_count(exposures, channel, noise_floor.find(exposures, channel))
}

spec fn usable_count(exposures: [Exposure], channel: Channel, floor: NoiseFloor?) -> Int {
  exposures.count(one => outcome_of(one, channel, floor) is :usable(_))
}

// A fit and a limit rest only on the usable points and the times at white, so no banded pair has a
// say in either.
spec fn is_free_of_bands(one: Exposure) -> Bool {
  one.lit is some(pair) and every channel: Channel { not pair.is_banded_in(channel) }
}

fn outcomes_of(exposures: [Exposure], channel: Channel, floor: NoiseFloor?) -> List<Outcome> {
  claim usable_points(result).size == usable_count(exposures, channel, floor)
  claim every point in usable_points(result) {
    any one in exposures { point.is_from(one, channel) and is_free_of_bands(one) }
  }

  exposures.map(one => outcome_of(one, channel, floor))
}

fn outcome_of(one: Exposure, channel: Channel, floor: NoiseFloor?) -> Outcome {
  claim if result is :usable(point) { one.point(channel, floor) == point }
  claim if result is :usable(point) { point.is_from(one, channel) }

  :usable(one.point(channel, floor) catch why { return :omitted(why) })
}

fn usable_points(outcomes: [Outcome]) -> List<Point> {
  outcomes.filter_map(outcome => outcome.point())
}

fn times_at_white(exposures: [Exposure], channel: Channel) -> List<u32> {
  // Clipping only shows where the range ends if the light was steady.
  claim every micros in result {
    any one in exposures {
      one.micros == micros
        and one.lit is some(pair)
        and pair.is_clipped_in(channel)
        and not pair.has_mismatch()
        and is_free_of_bands(one)
    }
  }

  // No exposure that's listed as clipped at white is missed.
  claim every one in exposures {
    if one.lit is some(pair) and pair.screen(channel) fails :clipped_at_white {
      result.has(one.micros)
    }
  }

  exposures.filter_map(one => time_at_white(one, channel))
}

// Whether no channel may use this exposure's lit pair, or needs its dark one for a noise floor.
pub spec fn needs_no_dark(exposures: [Exposure], at: Int) -> Bool {
  0 <= at < exposures.size and every channel: Channel {
    not exposures[at].has_light(channel) and noise_floor.is_settled(exposures, channel, at)
  }
}

fn time_at_white(one: Exposure, channel: Channel) -> u32? {
  _ = (try one.lit).screen(channel) catch fault {
    return if fault is :clipped_at_white { one.micros } else { none }
  }

  none
}

fn find_trend(points: [Point], white: u16, clipped_times: [u32]) -> Trend {
  claim identical(result.response, linearity.find_response(points, white, clipped_times))

  response = linearity.find_response(points, white, clipped_times)
  linear = points.filter(point => linearity_objection(response, point) is none)
  Trend {
    response,
    gain: linearity.median(linear.map(point => point.shot_variance() / point.signal())),
  }
}

fn linearity_objection(found: Response?, point: Point) -> Fate? {
  response = found else return :off_line
  if point.micros > response.last_micros { return :past_limit }
  if not linearity.is_on_line(point, response.rate) { return :off_line }
  if point.signal() > fitted_part * response.limit.signal { return :near_limit }
  none
}

fn Trend.fate_of(self, outcome: Outcome) -> Fate {
  match outcome {
    :usable(point) => @judge(point)
    :omitted(why) => :omitted(why)
  }
}

// A moving shadow can leave two frames' means and rows equal, but it shows up as noise.
fn Trend.judge(self, point: Point) -> Fate {
  if linearity_objection(@response, point) is some(objection) { return objection }

  expected = point.signal() * (@gain else panic("the gain's median includes this point"))
  allowed = noise_tolerance * expected + 5.0 * variance_error(point, expected)
  found = point.shot_variance()
  if found > 0.0 and (found - expected).abs() <= allowed { :fitted } else { :odd_noise }
}

// The standard error of a point's shot variance, if that's truly `shot_variance`.
fn variance_error(point: Point, shot_variance: F64) -> F64 {
  dark = point.dark.random_variance()
  (dark + shot_variance).hypot(dark) * (2.0 / (point.lit.pixels() - 1.0)).sqrt()
}

// In DN per electron, by weighted least squares through zero.
pub fn Figures.gain(self) -> F64 {
  var numerator = 0.0, denominator = 0.0
  for point in @fitted {
    // A weight from the point's own variance would favor those that are low by chance.
    weight = variance_error(point, point.signal() * @trend_gain).powi(-2)
    numerator += weight * point.signal() * point.shot_variance()
    denominator += weight * point.signal() * point.signal()
  }

  numerator / denominator
}

// The range up to a signal, from the noise as it was measured or half a step, whichever is more.
pub spec fn Figures.counted_stops(self, signal: F64) -> F64 {
  (signal / @floor.counted_noise()).log2()
}

// How many stops a signal is above the noise floor.
pub fn Figures.stops_to(self, signal: F64) -> F64 {
  claim identical(result, @counted_stops(signal))

  (signal / @floor.dn()).log2()
}

pub fn Figures.dynamic_range(self) -> F64 { @stops_to(@limit.signal) }

// The fixed variation in the pixels' response to light (PRNU), as a part of the brightest fitted
// signal.
pub fn Figures.response_variation(self) -> F64 {
  point = @fitted[@fitted.size - 1]
  max(point.lit.fixed_variance() - point.dark.fixed_variance(), 0.0).sqrt() / point.signal()
}
