// Leaves listed pixels out, while the vector code still gets whole rows. Each is overwritten with a
// filler in the buffer before anything looks at it, so a stuck one can't even slow the sums down.
// The fillers' share is known, and is taken off at the end.
import ./area { Area, count_in_cell_row, count_in_corner }
import ./band_sums { CellRow }
import ./frame { Grid }
import ./sums { PairSums, Sums }

// This isn't clipped, unless the white level is so low that every pixel is.
const filler: u16 = 1

// `band` has the region's rows from `from` on, which are `width` pixels wide.
pub fn put_in(edit band: [u8], area: Area, width: Size, from: Size) {
  require width > 0

  size = 2 * width
  for y in 0..min(band.size / size, area.listed.size - from) {
    edit row = band[y * size..][..size]
    for x in area.listed[from + y] { row.store_le16(2 * Int(x), filler) }
  }
}

// `grid` is the region's own.
pub fn take_out_of_totals(edit totals: PairSums, area: Area, grid: Grid) {
  one = Sums.of_pixel(filler, filler, grid.white)
  for corner, channel in grid.mosaic.cell {
    totals.add(channel, one.times(-count_in_corner(area.listed, corner)))
  }
}

// Fillers are the same in both frames, so they added nothing to a row's gap.
pub fn take_out_of_rows(edit rows: [CellRow], area: Area, grid: Grid) {
  for y in 0..area.listed.size / 2 {
    for corner, channel in grid.mosaic.cell {
      rows[y][Int(channel)].pixels -= count_in_cell_row(area.listed, corner, y)
    }
  }
}
