// Leaves listed pixels out, while the vector code still gets whole rows. Each is overwritten with a
// filler in the buffer before anything looks at it, so a stuck one can't even slow the sums down.
// The fillers' share is known, and is taken off at the end.
part proofs/fillers

import ./area { Area, are_in_order, columns_of, count_in_cell_row, count_in_corner, listed_in }
import ./clipped_sums { has_too_many }
import ./exact { Frames, Row, Selection, Strip, Term, corner_of, pixel_at, row_of }
import ./flicker { RowSums }
import ./frame { Channel, Grid }
import ./region { Region }
import ./screen
import ./steps { Shift, StepSearch }
import ./strip_sums { CellRow }
import ./sums { PairSums, Sums }

// This isn't clipped, unless the white level is so low that every pixel is.
const filler: u16 = 1

// `strip` has the region's rows from `from` on, which are `width` pixels wide.
pub fn put_in(edit strip: [u8], area: Area, width: Size, from: Size) {
  require width > 0
  claim every y in 0..strip.size / (2 * width) {
    has_fillers(strip, old strip, area, width, from, y)
  }

  size = 2 * width
  for y in 0..min(strip.size / size, area.listed.size - from) {
    invariant y * size <= strip.size, strip[y * size..] == (old strip)[y * size..]
    invariant every above in 0..y { has_fillers(strip, old strip, area, width, from, above) }

    put_in_row(edit strip[y * size..(y + 1) * size], area.listed[from + y])
  }
}

fn put_in_row(edit row: [u8], columns: [u16]) {
  claim is_filled(row, old row, columns)

  for x in columns { row.store_le16(2 * Int(x), filler) }
}

// `grid` is the region's own.
pub fn take_out_of_totals(edit totals: PairSums, area: Area, grid: Grid) {
  proved require area.listed.is_empty() or area.listed.size == grid.height
  claim are_without_fillers(totals, old totals, area, grid)

  one = Sums.of_pixel(filler, filler, grid.white)
  for corner, channel in grid.mosaic.cell {
    invariant every other: Channel {
      every term: Term {
        own = corner_of(grid.mosaic, other)
        count = if own < corner { listed_in(area.listed, own, 0, grid.height) } else { 0 }
        totals.get(other, term)
          == (old totals).get(other, term) - share(term, :every_pixel, grid.white, count)
      }
    }

    count = count_in_corner(area.listed, corner)
    prove count == listed_in(area.listed, corner, 0, grid.height)
    totals.add(channel, one.times(-count))
  }
}

// Fillers are the same in both frames, so they added nothing to a row's gap.
pub fn take_out_of_rows(edit rows: [CellRow], area: Area, grid: Grid) {
  proved require area.listed.is_empty() or area.listed.size == 2 * rows.size
  claim every y, row in rows { is_without_fillers(row, (old rows)[y], area, grid, y) }

  for y in 0..area.listed.size / 2 { take_out_of_row(edit rows[y], area, grid, y) }
}

fn take_out_of_row(edit row: CellRow, area: Area, grid: Grid, y: Size) {
  claim is_without_fillers(row, old row, area, grid, y)

  for corner, channel in grid.mosaic.cell {
    invariant every other: Channel {
      own = corner_of(grid.mosaic, other)
      count = if own < corner { listed_in(area.listed, own, 2 * y, 2 * y + 2) } else { 0 }
      lacks(row[Int(other)], (old row)[Int(other)], count)
    }

    row[Int(channel)].pixels -= count_in_cell_row(area.listed, corner, y)
  }
}
