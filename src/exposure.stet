// One exposure time's dark and lit pairs, and the point that they give on a channel's curves.
import ./frame { Channel, Scene }
import ./noise_floor { NoiseFloor }
import ./screen { Clean, Fault, Pair }

// Linearity is judged to 2%, so a signal has to be known to much better than that.
const max_signal_error = 0.005

pub data Exposure { micros: u32, dark: Pair? = none, lit: Pair? = none }

pub spec fn Exposure.pair(self, scene: Scene) -> Pair? {
  if scene is :dark { @dark } else { @lit }
}

pub data Point { micros: u32, dark: Clean, lit: Clean }

pub type Omission = no_lit_pair | no_dark_pair | lit(Fault) | dark(Fault)

// Whether this has the exposure's time, and one channel's own sums from two pairs that it may use.
pub spec fn Point.is_from(self, one: Exposure, channel: Channel) -> Bool {
  @micros == one.micros
    and one.lit is some(lit)
    and @lit.is_from(lit, channel)
    and one.dark is some(dark)
    and @dark.is_from(dark, channel)
}

pub spec fn Exposure.has_light(self, channel: Channel) -> Bool {
  @lit is some(pair) and pair.is_usable(channel)
}

pub spec fn Exposure.has_darkness(self, channel: Channel) -> Bool {
  @dark is some(pair) and pair.is_usable(channel)
}

// `floor` is the channel's. Any shorter dark pair that passes the screen has extra noise.
pub fn Exposure.point(self, channel: Channel, floor: NoiseFloor?) -> Point {
  // Both halves of a point passed the screen, for the channel that was asked for.
  claim if succeeds { @lit is some(pair) and pair.screen(channel) == result.lit }
  claim if succeeds { @dark is some(pair) and pair.screen(channel) == result.dark }
  claim if succeeds { result.is_from(self, channel) }
  claim if succeeds and floor is some(chosen) { @micros >= chosen.micros }

  lit_pair = @lit else fail Omission.no_lit_pair
  lit = lit_pair.screen(channel) catch fault { fail Omission.lit(fault) }
  dark_pair = @dark else fail Omission.no_dark_pair
  dark = dark_pair.screen(channel) catch fault { fail Omission.dark(fault) }
  if floor is some(chosen) and @micros < chosen.micros { fail Omission.dark(:extra_noise) }

  point = Point { micros: @micros, dark, lit }
  if point.signal_error() > max_signal_error * point.signal() { fail Omission.lit(:too_dim) }
  point
}

pub fn Exposure.has_usable_light(self) -> Bool {
  claim result == any channel: Channel { @has_light(channel) }

  pair = @lit else return false
  Channel.all.any(channel => {
    _ = pair.screen(channel) catch _ { return false }
    true
  })
}

// The mean level above darkness, in DN.
pub fn Point.signal(self) -> F64 { @lit.mean() - @dark.mean() }

// The random variance that the light adds, in DN squared.
pub fn Point.shot_variance(self) -> F64 { @lit.random_variance() - @dark.random_variance() }

fn Point.signal_error(self) -> F64 {
  ((@lit.random_variance() + @dark.random_variance()) / (2.0 * @lit.pixels())).sqrt()
}
