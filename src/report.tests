// Holds the printed report to a plain model, and the CSV to the report, for sensors whose noise is
// on either side of half a step.
import ./exposure { Exposure }
import ./frame { Scene }
import ./helpers { ideal_sums }
import ./screen { Pair }
import ./steps { Step }
import ./sums { Sums }

// In steps.
table Darkness    | noise: F64 {
  silent          | 0.01
  quiet           | 0.3
  just_under_half | 0.499
  just_over_half  | 0.501
  within_margin   | 0.53
  past_margin     | 0.55
  noisy           | 2.0
}

// The brightest exposure's signal, in DN. White is 3995 DN above darkness.
table Reach | top: F64 {
  half      | 2000.0
  most      | 3600.0
  white     | 3900.0
}

type Shift = Int where 0 <= it <= 4

// `darkness` and `shifts` have an item for each channel. Unless a sweep saturates, its limit isn't
// reached.
data Sensor { darkness: [Darkness; 4], shifts: [Shift; 4], reach: Reach, saturates: Bool }

// These are in DN.
fn Sensor.step(self, channel: Channel) -> F64 { 2.0.powi(@shifts[Int(channel)]) }
fn Sensor.noise(self, channel: Channel) -> F64 { @darkness[Int(channel)].noise * @step(channel) }

// It's 0 if the channel's noise is a measurement.
fn Sensor.bound(self, channel: Channel) -> F64 {
  if @darkness[Int(channel)].noise < 0.5 { @step(channel) / 2.0 } else { 0.0 }
}

fn Sensor.measure(self, mode: Mode) -> Measurement {
  exposures = List.filled_by(if @saturates { 9 } else { 8 }, at => {
    signal = @reach.top * F64(min(at + 1, 8)) / 8.0
    Exposure { micros: u32(at + 1), dark: @pair(:dark, 0.0), lit: @pair(:lit, signal) }
  })

  Measurement { sensitivity: Sensitivity { iso: 100, mode }, white: 4095, exposures }
}

fn Sensor.pair(self, scene: Scene, signal: F64) -> Pair {
  var totals = PairSums()
  for channel in Channel.all {
    totals.add(channel, ideal_sums(100.0 + signal, @noise(channel).powi(2) + signal))
    if scene is :dark {
      totals.steps[Int(channel)] = Step { shift: @shifts[Int(channel)] }
    }
  }

  Pair { scene, black: 100, white: 4095, totals }
}

fn Sensor.stops_in(self, channel: Channel, signal: F64) -> F64 {
  (signal / max(@noise(channel), @step(channel) / 2.0)).log2()
}

fn Sensor.stops_to(self, signal: F64) -> F64 {
  Channel.all.map(channel => @stops_in(channel, signal)).min() else panic("there are four")
}

fn Sensor.stops(self) -> F64 { @stops_to(@reach.top) }

fn Sensor.most_stops(self) -> F64 {
  if @saturates { @stops() } else { @stops_to(3995.0) }
}

test "a row shows bounds just where its channel's noise is under half a step" (sensor: Sensor) {
  measured = sensor.measure(:low)
  rows = figures_table(measured).lines()
  for channel in Channel.all {
    (noise, bound) = (sensor.noise(channel), sensor.bound(channel))
    gain = measured.curve(channel).figures?.gain() else panic("there should be a fit")
    stops = sensor.stops_in(channel, sensor.reach.top).to_fixed(2)
    expected = if bound > 0.0 {
      "<{bound.to_fixed(2)} <{(bound / gain).to_fixed(2)} - >{stops}"
    } else {
      "{noise.to_fixed(2)} {(noise / gain).to_fixed(2)} 0.00 {stops}"
    }

    cells = rows[3 + Int(channel)].words().list()
    expect "{cells[2]} {cells[3]} {cells[4]} {cells[8]}" == expected
  }
}

test "the advice and its warning count noise under half a step as that, and say so" (
  low: Sensor,
  high: Sensor,
) {
  (name, pick, rival) = if high.stops() > low.stops() + 0.1 {
    ("high", high, low)
  } else {
    ("low", low, high)
  }

  var expected = "Recommendation\nISO 100: use {name} gain, "
  expected.add("with {pick.stops().to_fixed(2)} stops against {rival.stops().to_fixed(2)}.")
  if rival.most_stops() > pick.stops() + 0.1 {
    expected.add(" More exposures near the limit could change that.")
  }

  var bound = 0.0
  for channel in Channel.all {
    bound = max(bound, max(low.bound(channel), high.bound(channel)))
  }

  if bound > 0.0 {
    expected.add(" Noise under {bound} DN was counted as {bound}.")
  }

  choices = advice.recommend([low.measure(:low), high.measure(:high)])
  expect recommendation(choices) == "{expected}\n"
}

// One setting's sweep. A channel that's `spoiled` is clipped in every dark pair.
data Shoot { sensor: Sensor, spoiled: Channel? }

fn Shoot.measure(self, iso: u16, mode: Mode) -> Measurement {
  var measured = Measurement { ..@sensor.measure(mode), sensitivity: Sensitivity { iso, mode } }
  channel = @spoiled else return measured
  for edit one in measured.exposures {
    if edit one.dark is some(pair) { pair.totals.add(channel, Sums { at_zero: 2001 }) }
  }

  measured
}

fn is_plain_number(cell: Str) -> Bool {
  (whole, fraction) = cell.trim_prefix("-").cut('.')
  whole.to_u64() is not none and (fraction else "0").to_u64() is not none
}

// What a reader would copy into a spreadsheet from a row of the report, with its note last.
fn retyped(report_row: Str) -> (List<Text>, Text) {
  words = report_row.words().map(word => "{word}")
  var note = words[10..].join(" ")
  if words[2].starts_with("<") {
    note.add(". Noise is under {words[2][1..]} DN ({words[3][1..]} e-)")
    note.add(" and range is over {words[8][1..]} stops.")
  }

  (words[1..9].map(word => if is_plain_number(word) { word } else { "" }), note)
}

// `shoots` are low and high gain at each of three ISOs, and any may be missing.
test "the CSV has just the report's plain numbers, and its choice of mode" (shoots: [Shoot?; 6]) {
  var measurements = List<Measurement>()
  for at, planned in shoots {
    shoot = planned else continue
    measurements.push(shoot.measure(u16(100 << (at / 2)), Mode.all[at % 2]))
  }

  choices = advice.recommend(measurements)
  sentences = recommendation(choices).lines().map(line => "{line}")
  var expected = List<Text>()
  for measured in measurements {
    Sensitivity { iso, mode } = measured.sensitivity
    is_advised =
      sentences.any(line => line.starts_with("ISO {iso}:") and line.contains("{mode.name} gain"))
    for at, label in ["R", "Gr", "Gb", "B"] {
      (cells, note) = retyped(figures_table(measured).lines()[3 + at])
      answer = if is_advised { "yes" } else { "no" }
      expected.push("{iso},{mode.name},{label},{cells.join(",")},{answer},{note}")
    }
  }

  csv = figures_csv(measurements, choices)
  expect csv.lines()[1..].map(line => "{line}") == expected
  expect csv.ends_with("\n") and not csv.contains("\"")
  for line in csv.lines() { expect line.count(",") == 12 }
}
