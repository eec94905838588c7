// What a pair's sums say about its measured pixels, and why no other pixel can change them. None of
// this runs.
import ./banding
import ./exact { Frames, Term }
import ./frame { Channel }
import ./screen
import ./sums { PairSums }

// Whether `totals` has each measured pixel of two frames once, in its own channel, and also just
// the clipped ones of each channel that isn't too clipped to be used. If the frames are lit, it
// also knows whether each such channel is banded, and if they're dark, each channel's step.
pub spec fn are_measured(totals: PairSums, frames: Frames, are_lit: Bool) -> Bool {
  opaque

  totals.has_pixels_of(frames)
    and (are_lit or has_steps(totals, frames))
    and every channel: Channel {
      screen.has_clipping(totals.of_channel(channel))
        or (totals.has_clipped_of(frames, channel)
          and if are_lit { banding.knows_banding(totals, frames, channel) })
    }
}

spec fn has_steps(totals: PairSums, frames: Frames) -> Bool {
  every channel: Channel { frames.has_step(channel, totals.steps[Int(channel)]) }
}

// No pixel that's outside the region or on the list changes anything that a figure rests on. What's
// kept of the clipped pixels and bands of a channel that's too clipped is never used.
pub proof fn other_pixels_change_nothing(
  totals: PairSums,
  frames: Frames,
  other_totals: PairSums,
  other: Frames,
  are_lit: Bool,
  channel: Channel,
) {
  require are_measured(totals, frames, are_lit), are_measured(other_totals, other, are_lit)
  require frames.has_measured_pixels_of(other)
  claim totals.of_channel(channel) == other_totals.of_channel(channel)
  claim screen.has_clipping(totals.of_channel(channel))
    or (totals.clipped_in(channel) == other_totals.clipped_in(channel)
      and if are_lit {
        totals.banded[Int(channel)] == other_totals.banded[Int(channel)]
      })

  claim are_lit or totals.steps[Int(channel)] == other_totals.steps[Int(channel)]

  if not are_lit {
    exact.same_step(
      frames,
      other,
      channel,
      totals.steps[Int(channel)],
      other_totals.steps[Int(channel)],
    )
  }

  exact.same_totals(frames, other, channel)

  // Sums are equal if all of their terms are.
  sums.same_terms(totals.of_channel(channel), other_totals.of_channel(channel))
  if not screen.has_clipping(totals.of_channel(channel)) {
    sums.same_terms(totals.clipped_in(channel), other_totals.clipped_in(channel))
    if are_lit {
      banding.same_banding(totals, frames, other_totals, other, channel)
    }
  }
}
