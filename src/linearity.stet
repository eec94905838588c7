// Finds where a channel's signal stops being proportional to the exposure time.
import sorted
import ./exposure { Point }

const tolerance = 0.02

// The line is drawn through the points below this part of the brightest one's signal.
const reference_part = 0.7

// The line is only followed up to white if a point shows that it holds for this part of the way.
// Exposures that double each time always get that far.
const witnessed_part = 0.4

// One pixel in 1,000 is this many standard deviations above the mean.
const clipping_deviations = 3.09

pub type Ending = bends | clips | not_reached

// The end of the usable range, in DN. It falls between two exposures, so `signal` is an estimate.
pub data Limit { ending: Ending, signal: F64, at_least: F64, at_most: F64 }

// `rate` is in DN a microsecond, and `last_micros` is the longest exposure that's linear.
pub data Response { rate: F64, last_micros: u32, limit: Limit }

// `points` and `clipped_times`, which are the exposures that reached white, are in order of time.
// Returns none if the points show no line.
pub fn find_response(points: [Point], white: u16, clipped_times: [u32]) -> Response? {
  // A bend is only ever seen in an exposure that comes before the range has clipped.
  claim if result is some(response) and response.limit.ending is :bends {
    any point in points {
      point.micros > response.last_micros
        and every micros in clipped_times { not (response.last_micros < micros < point.micros) }
    }
  }

  brightest = (try points.max_by(point => point.signal())).signal()
  top = reference_part * brightest

  // Some sensors' output falls once they saturate, so a dim point at the end isn't on the line.
  last_bright = try points.find_last_where(point => point.signal() > top)
  var reference = points[..last_bright].filter(point => point.signal() <= top)

  // But if every dim point is at the end, the bright ones are taken for strays.
  if reference.is_empty() { reference = points.filter(point => point.signal() <= top) }
  rate = try median(reference.map(point => point.signal() / F64(point.micros)))

  last = points[try end_of_line(points, rate)]
  ceiling = max(F64(white) - last.dark.mean(), last.signal())

  // Once the channel has clipped, its range is over, whatever longer exposures show.
  clipped_micros = clipped_times.filter(micros => micros > last.micros).min()
  later = points.filter(point => last.micros < point.micros <= (clipped_micros else point.micros))
  limit = if later.is_empty() {
    limit_beyond(last, rate, ceiling, clipped_micros)
  } else {
    bend_after(last, later, rate, ceiling)
  }

  Response { rate, last_micros: last.micros, limit }
}

// The position of the last linear point. A run of strays is put down to the lamp if at least as
// many points in a row follow it on the line, and otherwise ends the line.
fn end_of_line(points: [Point], rate: F64) -> Int? {
  var end = try points.find_where(point => is_on_line(point, rate))
  while points[end + 1..].find_where(point => is_on_line(point, rate)) is some(strays) {
    back = end + 1 + strays
    if points[back..].first_items(strays).count(point => is_on_line(point, rate)) < strays { break }
    end = back
  }

  end
}

pub fn median(values: [F64]) -> F64? { (try sorted.quantiles(values, [0.5]))[0] }

pub fn is_on_line(point: Point, rate: F64) -> Bool { deviation(point, rate).abs() <= tolerance }

fn deviation(point: Point, rate: F64) -> F64 { point.signal() / (rate * F64(point.micros)) - 1.0 }

// Interpolates to where the deviation passes the tolerance.
fn bend_after(last: Point, later: [Point], rate: F64, ceiling: F64) -> Limit {
  require later.size > 0

  next = later[0]
  (inside, outside) = (deviation(last, rate), deviation(next, rate))
  edge = if outside < 0.0 { -tolerance } else { tolerance }
  at_least = last.signal()
  seen = max(next.signal(), at_least)
  signal = at_least + (seen - at_least) * (edge - inside) / (outside - inside)

  // Output that falls may have peaked unseen, anywhere on the line up to the next exposure.
  falls = later.any(point => point.signal() < (1.0 - tolerance) * seen)
  at_most = if falls { max(min(rate * F64(next.micros), ceiling), seen) } else { seen }
  Limit { ending: :bends, signal, at_least, at_most }
}

// No point shows a bend. Of a clipped exposure, only its time is used.
fn limit_beyond(last: Point, rate: F64, ceiling: F64, clipped_micros: u32?) -> Limit {
  at_least = last.signal()
  if clipped_micros is some(micros) and at_least >= witnessed_part * ceiling {
    at_most = (rate * F64(micros)).clamp(at_least, ceiling)
    signal = clipping_onset(last, ceiling).clamp(at_least, at_most)
    return Limit { ending: :clips, signal, at_least, at_most }
  }

  Limit { ending: :not_reached, signal: at_least, at_least, at_most: ceiling }
}

// The signal at which the brightest pixels reach the ceiling. Random variance grows with the
// signal, and fixed variance with its square.
fn clipping_onset(last: Point, ceiling: F64) -> F64 {
  scale = ceiling / last.signal()
  variance =
    scale * last.lit.random_variance() + scale * scale * max(last.lit.fixed_variance(), 0.0)
  ceiling - clipping_deviations * variance.sqrt()
}
