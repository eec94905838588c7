// Chooses a gain mode for each ISO.
import ./frame { Channel, Mode, Sensitivity }
import ./measurement { Measurement }
import ./transfer

// A smaller lead than this, in stops, isn't worth a switch.
const margin = 0.1

// A setting's dynamic range in its worst channel, in stops, and the bounds that its exposures give.
pub data Rating {
  mode: Mode,
  stops: F64,
  at_least: F64,
  at_most: F64,
  // Whether any channel's noise floor is only a bound, even if it isn't the worst channel.
  has_noise_bound: Bool,
}

// `pick` is none if neither mode has enough valid exposures, and `rival` is none unless both do.
pub data Choice { iso: u16, pick: Rating?, rival: Rating? }

// Whether closer exposures near the top of the range could show that the rival is better.
pub fn Choice.is_close(self) -> Bool {
  @pick is some(pick) and @rival is some(rival) and rival.at_most > pick.at_least + margin
}

// Returns a choice for each ISO that was measured, from the lowest up.
pub fn recommend(measurements: [Measurement]) -> List<Choice> {
  // A mode with too few valid exposures is never recommended.
  claim every choice in result {
    if choice.pick is some(pick) { is_well_measured(measurements, choice.iso, pick.mode) }
  }

  var choices = List<Choice>(), current = Mode.low
  for iso in Set.of(measurements.map(measured => measured.sensitivity.iso)).keys().sorted() {
    other: Mode = if current is :low { :high } else { :low }
    choice = choose(iso, rating_at(measurements, iso, current), rating_at(measurements, iso, other))
    if choice.pick is some(pick) { current = pick.mode }
    choices.push(choice)
  }

  choices
}

spec fn is_well_measured(measurements: [Measurement], iso: u16, mode: Mode) -> Bool {
  any measured in measurements {
    measured.sensitivity == Sensitivity { iso, mode } and has_enough_exposures(measured)
  }
}

spec fn has_enough_exposures(measured: Measurement) -> Bool {
  every channel: Channel { transfer.valid_count(measured.exposures, channel) >= 5 }
}

fn choose(iso: u16, current: Rating?, other: Rating?) -> Choice {
  switches = match (current, other) {
    (some(kept), some(offered)) => offered.stops > kept.stops + margin
    (some(_), none) => false
    (none, _) => true
  }

  if switches {
    Choice { iso, pick: other, rival: current }
  } else {
    Choice { iso, pick: current, rival: other }
  }
}

fn rating_at(measurements: [Measurement], iso: u16, mode: Mode) -> Rating? {
  claim if result is some(rating) {
    rating.mode == mode and is_well_measured(measurements, iso, mode)
  }

  rate(try measurements.first_where(measured => measured.sensitivity == Sensitivity { iso, mode }))
}

// Returns none unless every channel has figures.
fn rate(measured: Measurement) -> Rating? {
  claim if result is some(rating) {
    rating.mode == measured.sensitivity.mode and has_enough_exposures(measured)
  }

  var stops = F64.infinity(), at_least = F64.infinity(), at_most = F64.infinity()
  var has_noise_bound = false
  for channel in Channel.all {
    figures = try measured.curve(channel).figures
    stops = min(stops, figures.dynamic_range())
    at_least = min(at_least, figures.stops_to(figures.limit.at_least))
    at_most = min(at_most, figures.stops_to(figures.limit.at_most))
    if figures.is_noise_a_bound() { has_noise_bound = true }
  }

  Rating { mode: measured.sensitivity.mode, stops, at_least, at_most, has_noise_bound }
}
