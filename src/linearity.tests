import ./helpers { ideal_exposure, is_near }

// The exposures are 100, 200, 300 microseconds and so on, and white is 1,000 DN above darkness.
fn response_to(signals: [F64], clipped_times: [u32] = []) -> Response? {
  var points = List<Point>()
  for at, signal in signals {
    points.push(ideal_exposure(u32(100 * (at + 1)), signal).point(:red, none))
  }

  find_response(points, 1100, clipped_times)
}

fn limit_of(signals: [F64], clipped_times: [u32] = []) -> Limit {
  response_to(signals, clipped_times)?.limit else panic("there should be a line")
}

test "a bend is placed where the response is 2% off" {
  for fifth in [480.0, 520.0] {
    limit = limit_of([100.0, 200.0, 300.0, 400.0, fifth])
    expect (limit.ending, limit.at_least, limit.at_most) == (:bends, 400.0, fifth)
    expect is_near(limit.signal, (400.0 + fifth) / 2.0, 1e-9)
  }
}

test "a long plateau doesn't tilt the line" {
  response = response_to([100.0, 200.0, 300.0, 350.0, 350.0, 350.0, 350.0, 350.0, 350.0])
  expect response?.rate == 1.0
  expect response?.last_micros == 300
}

test "nor does output that has fallen far after saturation" {
  expect response_to([100.0, 200.0, 300.0, 400.0, 340.0, 280.0, 220.0])?.rate == 1.0
}

test "one stray doesn't end the line, and two do if only one point follows on it" {
  expect response_to([100.0, 200.0, 330.0, 400.0, 500.0, 600.0])?.last_micros == 600
  expect response_to([100.0, 200.0, 300.0, 400.0, 530.0, 630.0, 700.0])?.last_micros == 400
}

test "output that falls after saturation leaves the range at its peak" {
  expect limit_of([100.0, 200.0, 300.0, 400.0, 350.0]).signal == 400.0
}

test "output that falls after saturation may have peaked between two exposures" {
  limit = limit_of([100.0, 200.0, 300.0, 400.0, 350.0])
  expect (limit.at_least, limit.at_most) == (400.0, 500.0)
}

test "a line that runs into white ends where its noise begins to clip" {
  limit = limit_of([100.0, 200.0, 300.0, 400.0, 500.0], [1000])
  expect (limit.ending, limit.at_least, limit.at_most) == (:clips, 500.0, 1000.0)
  expect is_near(limit.signal, 930.0, 0.001)
}

test "a line isn't followed far beyond what was seen" {
  unknown = Limit { ending: :not_reached, signal: 300.0, at_least: 300.0, at_most: 1000.0 }
  expect limit_of([100.0, 200.0, 300.0]) == unknown
  expect limit_of([100.0, 200.0, 300.0], [5000]) == unknown
}

test "there's no line through nothing, one point or a plateau" {
  expect response_to([]) is none
  expect response_to([100.0]) is none
  expect response_to([350.0, 350.0, 350.0]) is none
}

test "any limit is positive and within its bounds" (bumps: List<u8>, clipped_times: List<u32>) {
  signals = List.filled_by(bumps.size, at => 100.0 * F64(at + 1) + F64(bumps[at] % 32))
  limit = response_to(signals, clipped_times.sorted())?.limit else return
  expect 0.0 < limit.at_least <= limit.signal <= limit.at_most
}

type Peak = Int where 400 <= it <= 990
type Percent = Int where 0 <= it <= 100

// The sensor is linear up to `peak`, and then loses `fall` percent of the light that it gets.
test "a bend's interval holds the sensor's true limit" (peak: Peak, fall: Percent) {
  signals = List.filled_by(peak / 100 + 3, at => {
    light = 100 * (at + 1)
    F64(min(light, peak)) - F64(fall * max(light - peak, 0)) / 100.0
  })

  // Linearity is only judged to 2%.
  limit = limit_of(signals)
  expect limit.at_least <= F64(peak)
  expect 0.98 * F64(peak) <= limit.at_most <= 1000.0
}

type Stray = Int where 20 <= it <= 3900

test "one stray of any brightness leaves the line as it was, wherever it is" (stray: Stray) {
  var signals = List.filled_by(8, at => 100.0 * F64(at + 1))
  signals[each(0..7)] = F64(stray)
  expect response_to(signals)?.rate == 1.0
  expect response_to(signals)?.last_micros == 800
}

table Lamp | share: F64 {
  steady   | 1.0
  low      | 0.97
  high     | 1.03
}

// The first 15 exposures are steady, so that the true line is found whatever follows.
test "the range ends before the first run off the line that fewer follow on it" (
  later: [Lamp?; 12],
) {
  lamps = List.filled(15, Lamp.steady) + later.map(lamp => lamp else :steady)
  signals = List.filled_by(lamps.size, at => 100.0 * F64(at + 1) * lamps[at].share)
  var runs = List<Int>()  // They're on the line and off it by turns.
  for run in lamps.chunks_by(lamp => lamp is :steady) { runs.push(run.size) }

  var linear = runs[0]
  for at in 2..runs.size by 2 {
    if runs[at] < runs[at - 1] { break }
    linear += runs[at - 1] + runs[at]
  }

  expect response_to(signals)?.last_micros == u32(100 * linear)
  expect (limit_of(signals).ending is :bends) == (linear < lamps.size)
}

test "a run before the line begins doesn't end it, however long it is" {
  signals = List.filled_by(14, at => F64(at + 1) * if at is 0 | 1 | 2 | 4 { 90.0 } else { 100.0 })
  expect response_to(signals)?.last_micros == 1400
}
