// Decides whether a channel of a pair may be used. Means and variances can only be had from a
// Clean, which only this module can make, so a fit can't be given a pair that was turned away.
import big
import ./exact { Strip, Term }
import ./frame { Channel, Scene }
import ./steps { Step }
import ./sums { PairSums, Sums }

pub data Pair { scene: Scene, black: u16, white: u16, totals: PairSums }

pub type Fault = mismatched | clipped_at_white | clipped_at_zero | no_noise | too_dim | extra_noise

// `sums` leave out each pixel that's clipped in either frame, since even one can swamp a variance.
// `step` only means something in darkness.
pub type Clean { sums: Sums, with_clipped: Sums, scene: Scene, black: u16, pub readonly step: Step }
  // At most 1 in 1,000 of the two frames' pixels are clipped.
  claim 1000 * (@with_clipped.at_white + @with_clipped.at_zero) <= 2 * @with_clipped.pixels
  // Neither lit frame has more than 1% more light than the other.
  claim if @scene is :lit {
    100 * (@sums.first - @black * @sums.pixels) <= 101 * (@sums.second - @black * @sums.pixels)
      and 100 * (@sums.second - @black * @sums.pixels)
        <= 101 * (@sums.first - @black * @sums.pixels)
  }
  // Nor is a dark pair mismatched, though it's allowed any gap that its noise explains.
  claim not is_mismatched(without(@sums, Sums {}), @scene, @black)

// Whether these are one channel's own sums, less its clipped pixels', from a pair that it may use.
pub spec fn Clean.is_from(self, pair: Pair, channel: Channel) -> Bool {
  claim if result { @noise() == pair.noise_in(channel) }

  pair.is_usable(channel)
    and @with_clipped == pair.totals.of_channel(channel)
    and @scene == pair.scene
    and @black == pair.black
    and @step == pair.totals.steps[Int(channel)]
    and every term: Term {
      @sums.get(term) == @with_clipped.get(term) - pair.totals.clipped_in(channel).get(term)
    }
}

// The checks that README.md lists under "Fits", and the rules of NOTES.md on mismatched lighting.
// They share no helper with the code below, so that a slip in one shows.
pub spec fn Pair.is_usable(self, channel: Channel) -> Bool {
  opaque

  own = @judged(channel)
  not @is_clipped_in(channel)
    and not @has_mismatch()
    and has_noise(own)
    and (@scene is :dark or not has_wide_gap(own, @scene, @black))
}

pub spec fn Pair.has_mismatch(self) -> Bool {
  any channel: Channel {
    is_mismatched(@judged(channel), @scene, @black) or @is_banded_in(channel)
  }
}

// A sensor's own row noise belongs in its noise floor, so a dark pair is never banded.
pub spec fn Pair.is_banded_in(self, channel: Channel) -> Bool {
  @scene is :lit and not @is_clipped_in(channel) and @totals.banded[Int(channel)]
}

pub spec fn Pair.is_clipped_in(self, channel: Channel) -> Bool {
  has_clipping(@totals.of_channel(channel))
}

pub spec fn has_clipping(sums: Sums) -> Bool {
  1000 * (sums.at_white + sums.at_zero) > 2 * sums.pixels
}

// The sums that a channel's lighting and noise are judged by.
spec data Judged { pixels: Int, first: Int, second: Int, squared_differences: Int }

spec fn Pair.judged(self, channel: Channel) -> Judged {
  opaque

  left_out = if @is_clipped_in(channel) { Sums {} } else { @totals.clipped_in(channel) }
  without(@totals.of_channel(channel), left_out)
}

spec fn without(all: Sums, left_out: Sums) -> Judged {
  Judged {
    pixels: all.pixels - left_out.pixels,
    first: all.first - left_out.first,
    second: all.second - left_out.second,
    squared_differences: all.squared_differences - left_out.squared_differences,
  }
}

spec fn has_noise(sums: Judged) -> Bool {
  sums.pixels * sums.squared_differences != (sums.first - sums.second) * (sums.first - sums.second)
}

// With n pixels, the means are gap / n apart, and the square of their standard error is
// (n * squared_differences - gap^2) / (n^2 * (n - 1)).
spec fn is_mismatched(sums: Judged, scene: Scene, black: u16) -> Bool {
  opaque

  gap = sums.first - sums.second
  has_wide_gap(sums, scene, black)
    and gap * gap * (sums.pixels - 1) > 5 * 5 * (sums.pixels * sums.squared_differences - gap * gap)
}

// Whether one frame has over 1% more light than the other, or in darkness over half a DN more.
spec fn has_wide_gap(sums: Judged, scene: Scene, black: u16) -> Bool {
  (first, second) = (sums.first - black * sums.pixels, sums.second - black * sums.pixels)
  match scene {
    :lit => 100 * first > 101 * second or 100 * second > 101 * first
    :dark => 2 * (first - second) > sums.pixels or 2 * (second - first) > sums.pixels
  }
}

// A random noise, whose square is spread / (2 * pixels * (pixels - 1)).
pub spec data Noise { spread: Int, pixels: Int }

pub spec fn Clean.noise(self) -> Noise { noise_of(without(@sums, Sums {})) }

pub spec fn Pair.noise_in(self, channel: Channel) -> Noise { noise_of(@judged(channel)) }

spec fn noise_of(sums: Judged) -> Noise {
  opaque

  gap = sums.first - sums.second
  Noise { spread: sums.pixels * sums.squared_differences - gap * gap, pixels: sums.pixels }
}

// Whether it's over 5% more than the other.
pub spec fn Noise.is_well_over(self, other: Noise) -> Bool {
  opaque

  100 * 100 * @spread * other.pixels * (other.pixels - 1)
    > 105 * 105 * other.spread * @pixels * (@pixels - 1)
}

pub fn Pair.screen(self, channel: Channel) -> Clean {
  // A channel is only ever given its own sums, and gets none from a pair whose lighting changed.
  claim if succeeds { result.is_from(self, channel) and not @has_mismatch() }

  // No good pair is turned away.
  claim succeeds == @is_usable(channel)
  claim (fails :clipped_at_white | :clipped_at_zero)
    == (@is_clipped_in(channel) and not @has_mismatch())

  // This comes first, since a pair that's called clipped tells where the range ends.
  if Channel.all.any(other => @shows_mismatch(other)) { fail Fault.mismatched }

  own = @totals.of_channel(channel)
  if is_channel_clipped(own) {
    fail if own.at_white >= own.at_zero { Fault.clipped_at_white } else { Fault.clipped_at_zero }
  }

  sums = @without_strays(channel)
  if difference_spread(sums) == 0 { fail Fault.no_noise }  // As when a file was copied.

  // Noise could explain this gap, but it could hide a change of lighting too.
  if @scene is :lit and not @means_agree(sums) { fail Fault.too_dim }

  step = @totals.steps[Int(channel)]
  Clean { sums, with_clipped: own, scene: @scene, black: @black, step }
}

// How many clipped values a usable channel of this many pixels may have. That's 1 in 1,000,
// counting both frames, so that one stuck pixel doesn't void a session.
pub fn max_clipped(pixels: Int) -> Int { (2 * pixels).floor_div(1000) }

fn is_channel_clipped(sums: Sums) -> Bool {
  sums.at_white + sums.at_zero > max_clipped(sums.pixels)
}

// A channel's sums, less those of its clipped pixels if it has only a few.
fn Pair.without_strays(self, channel: Channel) -> Sums {
  claim without(result, Sums {}) == @judged(channel)

  own = @totals.of_channel(channel)
  if is_channel_clipped(own) { own } else { @totals.unclipped(channel) }
}

fn Pair.shows_mismatch(self, channel: Channel) -> Bool {
  claim result == (is_mismatched(@judged(channel), @scene, @black) or @is_banded_in(channel))

  is_banded = @scene is :lit and @totals.banded[Int(channel)]
  if is_banded and not is_channel_clipped(@totals.of_channel(channel)) { return true }

  sums = @without_strays(channel)
  not @means_agree(sums) and is_gap_beyond_noise(sums)
}

// Lit frames agree within 1% of the dimmer one's signal, and dark ones within half a DN.
fn Pair.means_agree(self, sums: Sums) -> Bool {
  gap = (sums.first - sums.second).abs()
  match @scene {
    :lit => 100 * gap <= min(sums.first, sums.second) - @black * sums.pixels
    :dark => 2 * gap <= sums.pixels
  }
}

// Whether the two frames' means are more than five standard errors apart.
fn is_gap_beyond_noise(sums: Sums) -> Bool {
  gap = i128(sums.first - sums.second)
  gap * gap * (sums.pixels - 1) > 25 * difference_spread(sums)
}

// The variance of the pixels' differences, times n(n - 1). Subtracting in integers loses nothing.
fn difference_spread(sums: Sums) -> i128 {
  gap = i128(sums.first - sums.second)
  i128(sums.pixels) * sums.squared_differences - gap * gap
}

pub fn Clean.pixels(self) -> F64 { F64(@sums.pixels) }

pub fn Clean.mean(self) -> F64 { F64(@sums.first + @sums.second) / (2.0 * @pixels()) }

// What's fixed cancels in a difference, which is left with the random noise of both frames.
pub fn Clean.random_variance(self) -> F64 {
  F64(difference_spread(@sums)) / (2.0 * @pixels() * (@pixels() - 1.0))
}

// Whether the random noise is over 5% more than the other's. That's 441/400 of its variance, and
// integers keep a pair that's just at the limit from being rounded over it.
pub fn Clean.has_extra_noise(self, other: Clean) -> Bool {
  claim result == @noise().is_well_over(other.noise())

  own = spread_times_divisor(@sums, other.sums).mul_int(400)
  own.compare(spread_times_divisor(other.sums, @sums).mul_int(441)) > 0
}

fn spread_times_divisor(sums: Sums, other: Sums) -> big.Integer {
  big.Integer.from_i128(difference_spread(sums)).mul_int(other.pixels).mul_int(other.pixels - 1)
}

// Fixed variation is never counted as random noise.
pub proof fn fixed_pattern_adds_no_noise(
  a: Clean,
  b: Clean,
  plain: Strip,
  patterned: Strip,
  channel: Channel,
) {
  require patterned.has_noise_of(plain)
  require every term: Term { a.sums.get(term) == plain.unclipped(channel, term) }
  require every term: Term { b.sums.get(term) == patterned.unclipped(channel, term) }
  claim identical(a.random_variance(), b.random_variance())

  exact.pattern_cancels(patterned, plain, channel)
  exact.pattern_cancels(patterned.clipped(), plain.clipped(), channel)
}

// What's random averages out of the frames' covariance. By chance, it can be just below zero.
pub fn Clean.fixed_variance(self) -> F64 {
  Sums { pixels, first, second, products, .. } = @sums
  F64(i128(pixels) * products - i128(first) * second) / F64(pixels * (pixels - 1))
}
