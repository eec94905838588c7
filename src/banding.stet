// Notes which channels of a lit pair are banded, by the rule in flicker.stet.
part proofs/banding

import ./exact { Frames, Term }
import ./flicker { Overall }
import ./frame { Channel, Grid }
import ./strip_sums { CellRow, are_measured_rows, unclipped }
import ./sums { PairSums }

// Whether `totals` says that a channel is banded just if its measured, unclipped pixels are.
pub spec fn knows_banding(totals: PairSums, frames: Frames, channel: Channel) -> Bool {
  any rows: List<CellRow> {
    are_measured_rows(rows, frames, channel)
      and totals.banded[Int(channel)] == flicker.has_bands(
        rows.map(row => row[Int(channel)]),
        overall_of(term => frames.unclipped(channel, term, 0, frames.region().height)),
        frames.whole.grid.black,
      )
  }
}

spec fn overall_of(sum: fn(Term) -> Int) -> Overall {
  Overall {
    pixels: sum(:pixels),
    gap: sum(:first) - sum(:second),
    squared_differences: sum(:squared_differences),
    levels: sum(:first) + sum(:second),
  }
}

// Notes which channels are banded, once all of the frames' rows have been added.
pub fn find_banding(edit totals: PairSums, rows: [CellRow], grid: Grid) {
  claim every channel: Channel {
    totals.of_channel(channel) == (old totals).of_channel(channel)
      and totals.clipped_in(channel) == (old totals).clipped_in(channel)
  }

  claim every frames: Frames {
    every channel: Channel {
      if frames.whole.grid.black == grid.black
          and totals.has_pixels_of(frames)
          and totals.has_clipped_of(frames, channel)
          and are_measured_rows(rows, frames, channel) {
        knows_banding(totals, frames, channel)
      }
    }
  }

  for at, channel in Channel.all {
    invariant every other: Channel {
      totals.of_channel(other) == (old totals).of_channel(other)
        and totals.clipped_in(other) == (old totals).clipped_in(other)
        and if Int(other) < at {
          totals.banded[Int(other)] == is_due(old totals, rows, grid.black, other)
        }
    }

    own = rows.map(row => row[Int(channel)])
    totals.banded[at] =
      flicker.is_banded(own, grid.width / 2, totals.unclipped(channel), grid.black)
  }

  prove every frames: Frames {
    every channel: Channel {
      if frames.whole.grid.black == grid.black
          and totals.has_pixels_of(frames)
          and totals.has_clipped_of(frames, channel)
          and are_measured_rows(rows, frames, channel) {
        knows_banding(totals, frames, channel)
      }
    }
  } by {
    rows_show_banding(totals, rows, frames, channel)
  }
}
