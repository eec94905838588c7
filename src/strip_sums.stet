// Adds a strip of each frame to a pair's sums. A lit pair goes two rows at a time, which is one row
// of each channel, so the rows' own sums need no second pass over the pixels.
part proofs/strip_sums

import ./clipped_sums { has_too_many }
import ./exact { Frames, Strip, Term }
import ./flicker { RowSums }
import ./frame { Channel, Grid }
import ./sums { PairSums }
import ./vector_sums

pub type Method = vector | plain

// The row that each channel has in two rows of the frames.
pub type CellRow = [RowSums; 4]

// Whether `totals` are `earlier` with the strip added, and with its clipped pixels where they
// matter.
pub spec fn adds_all(totals: PairSums, earlier: PairSums, strip: Strip) -> Bool {
  totals.adds_strip(earlier, strip) and every channel: Channel {
    has_too_many(totals, strip.grid, channel) or totals.adds_clipped(earlier, strip, channel)
  }
}

// Whether this has a channel's unclipped pixels in a strip of two rows.
pub spec fn is_row_of(row: CellRow, strip: Strip, channel: Channel) -> Bool {
  RowSums { pixels, gap } = row[Int(channel)]
  pixels == strip.unclipped(channel, :pixels)
    and gap == strip.unclipped(channel, :first) - strip.unclipped(channel, :second)
}

// Whether these have each of a channel's rows in the strip, in order.
pub spec fn are_rows_of(rows: [CellRow], strip: Strip, channel: Channel) -> Bool {
  strip.first.size == rows.size * 4 * strip.grid.width
    and every y, row in rows { is_row_of(row, strip.cell_rows(y, y + 1), channel) }
}

// The same for every channel, but one that's too clipped to be used.
pub spec fn has_rows(totals: PairSums, rows: [CellRow], strip: Strip) -> Bool {
  every channel: Channel {
    has_too_many(totals, strip.grid, channel) or are_rows_of(rows, strip, channel)
  }
}

// Whether this has a channel's measured, unclipped pixels in the region's row of cells `y`.
pub spec fn is_measured_row(row: CellRow, frames: Frames, channel: Channel, y: Int) -> Bool {
  RowSums { pixels, gap } = row[Int(channel)]
  (from, to) = (2 * y, 2 * y + 2)
  pixels == frames.unclipped(channel, :pixels, from, to)
    and gap
      == frames.unclipped(channel, :first, from, to) - frames.unclipped(channel, :second, from, to)
}

pub spec fn are_measured_rows(rows: [CellRow], frames: Frames, channel: Channel) -> Bool {
  2 * rows.size == frames.region().height
    and every y, row in rows { is_measured_row(row, frames, channel, y) }
}

// The strip starts on an even row.
pub fn add_strip(edit totals: PairSums, grid: Grid, first: [u8], second: [u8], method: Method) {
  require first.size == second.size
  spec strip = Strip { grid, first, second }
  proved require strip.fits_a_frame()
  claim adds_all(totals, old totals, strip)

  earlier = totals
  match method {
    :vector => vector_sums.add_strip(edit totals, grid, first, second)
    :plain => sums.add_strip_plainly(edit totals, grid, first, second)
  }

  clipped_sums.add_strip(edit totals, earlier, grid, first, second)
}

// The same, for a strip that's whole pairs of rows, and returns the sums of each.
pub fn add_rows(
  edit totals: PairSums,
  grid: Grid,
  first: [u8],
  second: [u8],
  method: Method,
) -> List<CellRow> {
  require first.size == second.size, first.size % (2 * grid.row_bytes()) == 0
  spec strip = Strip { grid, first, second }
  proved require strip.fits_a_frame()
  claim adds_all(totals, old totals, strip)
  claim has_rows(totals, result, strip), first.size == result.size * 4 * grid.width

  size = 2 * grid.row_bytes()
  var rows = List<CellRow>()
  rows.reserve(first.size / size)
  for y in 0..first.size / size {
    invariant rows.size == y, y * size <= first.size

    // The rows so far are in the totals, and each has its own sums.
    invariant adds_all(totals, old totals, strip.cell_rows(0, y))
    invariant has_rows(totals, rows, strip.cell_rows(0, y))

    (a, b) = (first[y * size..][..size], second[y * size..][..size])
    spec earlier = totals
    spec above = rows
    prove strip.cell_rows(y, y + 1) == Strip { grid, first: a, second: b }
    row = add_cell_row(edit totals, grid, a, b, method)
    rows.push(row)
    proof sums_join(
      old totals,
      earlier,
      totals,
      strip.cell_rows(0, y),
      strip.cell_rows(y, y + 1),
      strip.cell_rows(0, y + 1),
      y,
    )
    proof rows_join(
      earlier,
      totals,
      above,
      [row],
      strip.cell_rows(0, y),
      strip.cell_rows(y, y + 1),
      strip.cell_rows(0, y + 1),
    )
  }

  rows
}

fn add_cell_row(
  edit totals: PairSums,
  grid: Grid,
  first: [u8],
  second: [u8],
  method: Method,
) -> CellRow {
  require first.size == second.size, first.size == 2 * grid.row_bytes()
  spec strip = Strip { grid, first, second }
  claim adds_all(totals, old totals, strip)
  claim every channel: Channel {
    has_too_many(totals, grid, channel) or is_row_of(result, strip, channel)
  }

  // A row's sums are what the totals grow by.
  var row = [RowSums { pixels: 0, gap: 0 }; 4]
  for at, channel in Channel.all { row[at] = as_one_row(totals, channel) }

  add_strip(edit totals, grid, first, second, method)
  for at, channel in Channel.all {
    invariant every one: Channel {
      if Int(one) < at {
        has_too_many(totals, grid, one) or is_row_of(row, strip, one)
      } else {
        is_all_of(row[Int(one)], old totals, one)
      }
    }

    now = as_one_row(totals, channel)
    row[at] = RowSums { pixels: now.pixels - row[at].pixels, gap: now.gap - row[at].gap }
  }

  row
}

// All of a channel's unclipped pixels so far.
inline fn as_one_row(totals: PairSums, channel: Channel) -> RowSums {
  claim is_all_of(result, totals, channel)

  (all, clipped) = (totals.of_channel(channel), totals.clipped_in(channel))
  RowSums {
    pixels: all.pixels - clipped.pixels,
    gap: all.first - all.second - (clipped.first - clipped.second),
  }
}
