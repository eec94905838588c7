// Chooses the dark pair that gives a channel's noise floor and DSNU, and bounds a floor that's too
// small to measure. `exposures` are in order of time.
part proofs/noise_floor

import ./exposure { Exposure }
import ./frame { Channel }
import ./screen { Clean }
import ./steps { Step }

const compared_pairs = 3

// How many of the first `count` exposures have a dark pair that passes the channel's screen.
pub spec fn darks_among(exposures: [Exposure], channel: Channel, count: Int) -> Int {
  claim result >= 0

  if count <= 0 or count > exposures.size { return 0 }
  darks_among(exposures, channel, count - 1) + Int(exposures[count - 1].has_darkness(channel))
}

// Whether an exposure has one of the three shortest such pairs.
pub spec fn is_compared(exposures: [Exposure], channel: Channel, at: Int) -> Bool {
  0 <= at < exposures.size
    and exposures[at].has_darkness(channel)
    and darks_among(exposures, channel, at) < 3
}

// Whether it's also at most 5% noisier than any of them.
spec fn is_quiet(exposures: [Exposure], channel: Channel, at: Int) -> Bool {
  is_compared(exposures, channel, at) and every other in 0..exposures.size {
    if is_compared(exposures, channel, other)
        and exposures[at].dark is some(own)
        and exposures[other].dark is some(pair) {
      not own.noise_in(channel).is_well_over(pair.noise_in(channel))
    }
  }
}

// Whether it's the shortest such pair.
pub spec fn is_chosen(exposures: [Exposure], channel: Channel, at: Int) -> Bool {
  is_quiet(exposures, channel, at)
    and every earlier in 0..at { not is_quiet(exposures, channel, earlier) }
}

// Whether a dark pair at this position can't change the channel's figures by being compared. Either
// three come before it, or the channel has no darkness, and so no point and no figures.
pub spec fn is_settled(exposures: [Exposure], channel: Channel, at: Int) -> Bool {
  darks_among(exposures, channel, at) >= 3
    or every one in exposures { not one.has_darkness(channel) }
}

// A channel's sums from a dark pair, and the position and the time of its exposure.
pub type NoiseFloor { pub readonly at: Size, pub readonly micros: u32, sums: Clean }

pub spec fn NoiseFloor.darkness(self) -> Clean { @sums }

pub spec fn NoiseFloor.is_from(self, exposures: [Exposure], channel: Channel) -> Bool {
  @at < exposures.size
    and @micros == exposures[@at].micros
    and exposures[@at].dark is some(pair)
    and @sums.is_from(pair, channel)
}

// Returns none if no dark pair passes the screen.
pub fn find(exposures: [Exposure], channel: Channel) -> NoiseFloor? {
  claim if result is some(found) {
    found.is_from(exposures, channel) and is_chosen(exposures, channel, found.at)
  } else {
    every one in exposures { not one.has_darkness(channel) }
  }

  compared = shortest_darks(exposures, channel)
  if compared.is_empty() { return none }
  prove every own in compared {
    is_near_quietest(own, compared) == is_quiet(exposures, channel, own.at)
  }

  for own in compared {
    if not has_extra_noise(own, compared) { return own }
  }

  panic("the quietest has no extra noise")
}

fn has_extra_noise(own: NoiseFloor, compared: [NoiseFloor]) -> Bool {
  claim result == not is_near_quietest(own, compared)

  compared.any(other => own.sums.has_extra_noise(other.sums))
}

// The position from which the channel's noise floor needs no more dark pairs.
pub fn settled_from(exposures: [Exposure], channel: Channel) -> Size {
  claim every at in result..exposures.size { is_settled(exposures, channel, at) }

  compared = shortest_darks(exposures, channel)
  last = compared.last() else return 0
  if compared.size == compared_pairs { last.at + 1 } else { exposures.size }
}

fn shortest_darks(exposures: [Exposure], channel: Channel) -> List<NoiseFloor> {
  claim are_shortest(result, exposures, channel, exposures.size)

  var found = List<NoiseFloor>()
  for at, one in exposures {
    // No pair has been passed over while there was room for it.
    invariant are_shortest(found, exposures, channel, at)

    if found.size == compared_pairs { continue }
    pair = one.dark else continue
    sums = pair.screen(channel) catch _ { continue }
    found.push(NoiseFloor { at, micros: one.micros, sums })
  }

  found
}

// The random noise in darkness, in DN, however small it is.
pub spec fn NoiseFloor.raw_noise(self) -> F64 { @sums.random_variance().sqrt() }

// In DN.
pub spec fn NoiseFloor.half_step(self) -> F64 { F64(1 << @sums.step.shift) / 2.0 }

pub spec fn NoiseFloor.is_measurable(self) -> Bool { @raw_noise() >= @half_step() }

// The noise as it was measured or half a step, whichever is more.
pub spec fn NoiseFloor.counted_noise(self) -> F64 {
  if @is_measurable() { @raw_noise() } else { @half_step() }
}

// Values that are a step apart can't settle a noise floor under half of that.
pub data Bound { step: Step }

pub fn Bound.dn(self) -> F64 { F64(@step.dn()) / 2.0 }

pub fn larger_bound(one: Bound?, other: Bound?) -> Bound? {
  a = one else return other
  b = other else return one
  if a.step.shift >= b.step.shift { a } else { b }
}

// Returns none if the noise is large enough to measure. Otherwise the floor is only an upper bound,
// the range a lower one, and DSNU is unknown.
pub fn NoiseFloor.bound(self) -> Bound? {
  claim result == if @is_measurable() { none } else { Bound { step: @darkness().step } }

  bound = Bound { step: @sums.step }
  if @measured_dn() >= bound.dn() { none } else { bound }
}

// The noise floor as it's counted.
pub fn NoiseFloor.dn(self) -> F64 {
  claim result >= @half_step()
  claim identical(result, @counted_noise())

  @bound()?.dn() else @measured_dn()
}

fn NoiseFloor.measured_dn(self) -> F64 { @sums.random_variance().sqrt() }

// The fixed variation between pixels in darkness (DSNU), in DN.
pub fn NoiseFloor.offset_variation(self) -> F64 { max(@sums.fixed_variance(), 0.0).sqrt() }
