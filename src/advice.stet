// Chooses a gain mode for each ISO.
import ./frame { Channel, Mode, Sensitivity }
import ./linearity { Limit }
import ./measurement { Measurement }
import ./noise_floor { Bound, larger_bound }
import ./transfer { Figures }

// A smaller lead than this, in stops, isn't worth a switch.
const margin = 0.1

// A setting's dynamic range in its worst channel, in stops, and the bounds that its exposures give.
pub data Rating {
  mode: Mode,
  stops: F64,
  at_least: F64,
  at_most: F64,
  // The largest bound on any channel's noise floor, even if that channel isn't the worst.
  noise_bound: Bound?,
}

// `pick` is none if neither mode has enough valid exposures, and `rival` is none unless both do.
pub data Choice { iso: u16, pick: Rating?, rival: Rating? }

// Whether closer exposures near the top of the range could show that the rival is better.
pub fn Choice.is_close(self) -> Bool {
  @pick is some(pick) and @rival is some(rival) and rival.at_most > pick.at_least + margin
}

// Returns a choice for each ISO that was measured, from the lowest up.
pub fn recommend(measurements: [Measurement]) -> List<Choice> {
  // A mode with too few valid exposures is never recommended.
  claim every choice in result {
    if choice.pick is some(pick) { is_well_measured(measurements, choice.iso, pick.mode) }
  }

  // Every range that's compared counts a noise floor under half its step as that much.
  claim every choice in result {
    is_counted(choice.pick, measurements, choice.iso)
      and is_counted(choice.rival, measurements, choice.iso)
  }

  // Every ISO gets a choice, and no valid mode is left out of it.
  claim every measured in measurements {
    any choice in result { choice.iso == measured.sensitivity.iso }
  }

  claim every choice in result { choice.weighs_every_valid_mode(measurements) }

  // A mode is only passed over if it has less range, or no more than 0.1 stop more.
  claim every choice in result { choice.is_fair() }

  var choices = List<Choice>(), current = Mode.low
  isos = Set.of(measurements.map(measured => measured.sensitivity.iso)).keys().sorted()
  prove every measured in measurements { isos.has(measured.sensitivity.iso) }
  for at, iso in isos {
    invariant choices.size == at, every done in 0..at { choices[done].iso == isos[done] }

    other: Mode = if current is :low { :high } else { :low }
    choice = choose(iso, rating_at(measurements, iso, current), rating_at(measurements, iso, other))
    if choice.pick is some(pick) { current = pick.mode }
    choices.push(choice)
  }

  choices
}

spec fn is_well_measured(measurements: [Measurement], iso: u16, mode: Mode) -> Bool {
  any measured in measurements {
    measured.sensitivity == Sensitivity { iso, mode } and has_enough_exposures(measured)
  }
}

spec fn has_enough_exposures(measured: Measurement) -> Bool {
  every channel: Channel {
    transfer.valid_count(measured.exposures, channel) >= 5 and has_fit(measured, channel)
  }
}

// Figures only exist with at least 5 exposures in their noise fit.
spec fn has_fit(measured: Measurement, channel: Channel) -> Bool {
  figures_of(measured, channel) is not none
}

// Whether a setting was measured, and has a fit in each channel.
spec fn is_valid(measurements: [Measurement], iso: u16, mode: Mode) -> Bool {
  setting = Sensitivity { iso, mode }
  (any measured in measurements { measured.sensitivity == setting })
    and every measured in measurements {
      if measured.sensitivity == setting {
        every channel: Channel { has_fit(measured, channel) }
      }
    }
}

spec fn Choice.weighs_every_valid_mode(self, measurements: [Measurement]) -> Bool {
  every mode: Mode {
    if is_valid(measurements, @iso, mode) { @pick?.mode == mode or @rival?.mode == mode }
  }
}

spec fn Choice.is_fair(self) -> Bool {
  if @rival is some(rival) { @pick is some(pick) and not (rival.stops > pick.stops + 0.1) }
}

spec fn is_counted(found: Rating?, measurements: [Measurement], iso: u16) -> Bool {
  if found is some(rating) {
    any measured in measurements {
      measured.sensitivity == Sensitivity { iso, mode: rating.mode }
        and rating.is_of(measured, Channel.all)
    }
  }
}

// Whether each of its ranges is the least of these channels', and it notes their largest bound.
spec fn Rating.is_of(self, measured: Measurement, channels: [Channel]) -> Bool {
  identical(@stops, least_stops(measured, channels, limit => limit.signal))
    and identical(@at_least, least_stops(measured, channels, limit => limit.at_least))
    and identical(@at_most, least_stops(measured, channels, limit => limit.at_most))
    and @noise_bound == largest_bound(measured, channels)
}

spec fn largest_bound(measured: Measurement, channels: [Channel]) -> Bound? {
  channel = try channels.last()
  others = largest_bound(measured, channels[..channels.size - 1])
  figures = figures_of(measured, channel) else return others
  own = Bound { step: figures.floor.darkness().step }
  if figures.floor.is_measurable()
      or (others is some(other) and other.step.shift >= own.step.shift) {
    others
  } else {
    own
  }
}

spec fn least_stops(measured: Measurement, channels: [Channel], top: fn(Limit) -> F64) -> F64 {
  channel = channels.last() else return F64.infinity()
  others = least_stops(measured, channels[..channels.size - 1], top)
  figures = figures_of(measured, channel) else return others
  min(others, figures.counted_stops(top(figures.limit)))
}

fn figures_of(measured: Measurement, channel: Channel) -> Figures? {
  claim if result is not none { transfer.valid_count(measured.exposures, channel) >= 5 }

  measured.curve(channel).figures
}

fn choose(iso: u16, current: Rating?, other: Rating?) -> Choice {
  claim result.is_fair()

  switches = match (current, other) {
    (some(kept), some(offered)) => offered.stops > kept.stops + margin
    (some(_), none) => false
    (none, _) => true
  }

  if switches {
    Choice { iso, pick: other, rival: current }
  } else {
    Choice { iso, pick: current, rival: other }
  }
}

fn rating_at(measurements: [Measurement], iso: u16, mode: Mode) -> Rating? {
  claim if result is some(rating) {
    rating.mode == mode and is_well_measured(measurements, iso, mode)
  }

  claim is_counted(result, measurements, iso)
  claim if is_valid(measurements, iso, mode) { result is not none }

  rate(try measurements.first_where(measured => measured.sensitivity == Sensitivity { iso, mode }))
}

// Returns none unless every channel has figures.
fn rate(measured: Measurement) -> Rating? {
  claim if result is some(rating) {
    rating.mode == measured.sensitivity.mode and has_enough_exposures(measured)
  }

  claim if result is some(rating) { rating.is_of(measured, Channel.all) }
  claim if result is none {
    any channel: Channel { not has_fit(measured, channel) }
  }

  var stops = F64.infinity(), at_least = F64.infinity(), at_most = F64.infinity()
  var noise_bound: Bound? = none
  for at, channel in Channel.all {
    invariant every done in Channel.all[..at] {
      transfer.valid_count(measured.exposures, done) >= 5 and has_fit(measured, done)
    }

    invariant Rating {
      mode: measured.sensitivity.mode,
      stops,
      at_least,
      at_most,
      noise_bound,
    }.is_of(measured, Channel.all[..at])

    figures = try figures_of(measured, channel)
    stops = min(stops, figures.dynamic_range())
    at_least = min(at_least, figures.stops_to(figures.limit.at_least))
    at_most = min(at_most, figures.stops_to(figures.limit.at_most))
    noise_bound = larger_bound(noise_bound, figures.floor.bound())
  }

  Rating { mode: measured.sensitivity.mode, stops, at_least, at_most, noise_bound }
}
