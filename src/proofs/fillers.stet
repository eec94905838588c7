// Why the sums of a cutout, less its fillers' share, are those of the measured pixels.
part of fillers

spec fn is_filled(row: [u8], earlier: [u8], columns: [u16]) -> Bool {
  row.size == earlier.size and every x in 0..row.size / 2 {
    is_listed = any column in columns { column == x }
    pixel_at(row, x) == if is_listed { filler } else { pixel_at(earlier, x) }
  }
}

pub spec fn has_fillers(
  strip: [u8],
  earlier: [u8],
  area: Area,
  width: Int,
  from: Int,
  y: Int,
) -> Bool {
  opaque

  (row, before) = (row_of(strip, 2 * width, y), row_of(earlier, 2 * width, y))
  is_filled(row, before, columns_of(area.listed, from + y))
}

// Whether this is the region's row `y`, from a frame's pixels, with fillers for the listed ones.
spec fn is_cutout_row(row: [u8], pixels: [u8], grid: Grid, area: Area, y: Int) -> Bool {
  opaque

  region = area.region_of(grid)
  whole_row = row_of(pixels, grid.row_bytes(), region.top + y)
  every x in 0..region.width {
    pixel_at(row, x)
      == if area.is_listed(x, y) { filler } else { pixel_at(whole_row, region.left + x) }
  }
}

// The same for each of the rows in `from..to`.
pub spec fn is_cutout(
  bytes: [u8],
  pixels: [u8],
  grid: Grid,
  area: Area,
  from: Int,
  to: Int,
) -> Bool {
  opaque

  size = 2 * area.region_of(grid).width
  0 <= from <= to and bytes.size == (to - from) * size and every y in 0..to - from {
    is_cutout_row(row_of(bytes, size, y), pixels, grid, area, from + y)
  }
}

// `read` is whole rows of `pixels`, which were cropped and then filled.
pub proof fn make_cutout(
  read: [u8],
  cropped: [u8],
  filled: [u8],
  pixels: [u8],
  grid: Grid,
  area: Area,
  from: Int,
  count: Int,
) {
  spec region = area.region_of(grid)
  spec (outer, inner) = (grid.row_bytes(), 2 * region.width)

  require from >= 0, count >= 0, (region.top + from + count) * outer <= pixels.size
  require read == pixels[(region.top + from) * outer..(region.top + from + count) * outer]
  require every y in 0..count { region.has_part_of(cropped, y, row_of(read, outer, y)) }
  require filled.size == count * inner, filled.size <= cropped.size
  require every y in 0..count {
    has_fillers(filled, cropped[..count * inner], area, region.width, from, y)
  }

  claim is_cutout(filled, pixels, grid, area, from, from + count)

  prove every y in 0..count {
    is_cutout_row(row_of(filled, inner, y), pixels, grid, area, from + y)
  } by {
    exact.row_of_slice(cropped, inner, 0, count, y)
  }
}

proof fn part_of_cutout(
  bytes: [u8],
  pixels: [u8],
  grid: Grid,
  area: Area,
  from: Int,
  to: Int,
  all: Int,
) {
  spec size = 2 * area.region_of(grid).width

  require is_cutout(bytes, pixels, grid, area, 0, all), 0 <= from <= to <= all

  claim 0 <= from * size <= to * size <= bytes.size
  claim is_cutout(bytes[from * size..to * size], pixels, grid, area, from, to)
}

// Whether a strip is the cutout of the frames' rows in `from..to`.
pub spec fn shows(strip: Strip, frames: Frames, from: Int, to: Int) -> Bool {
  whole = frames.whole
  strip.grid == frames.region().grid_in(whole.grid)
    and strip.over == whole.over
    and is_cutout(strip.first, whole.first, whole.grid, frames.area, from, to)
    and is_cutout(strip.second, whole.second, whole.grid, frames.area, from, to)
}

// What this many fillers add to a sum.
spec fn share(term: Term, over: Selection, white: u16, count: Int) -> Int {
  if over is :clipped and white > filler { return 0 }
  match term {
    :pixels | :first | :second | :products => count
    :squared_differences | :at_zero => 0
    :at_white => if white > filler { 0 } else { 2 * count }
  }
}

// How many of a row's first `width` pixels are listed, in its even or its odd columns.
spec fn listed_before(columns: [u16], parity: Int, width: Int) -> Int {
  opaque

  columns.count(x => x % 2 == parity and x < width)
}

proof fn listed_once(columns: [u16], parity: Int, x: Int, width: Int) {
  require are_in_order(columns, width)
  claim listed_before(columns, parity, x + 1) - listed_before(columns, parity, x)
    == Int(x % 2 == parity and any column in columns { column == x })

  if columns.size > 0 { listed_once(columns[..columns.size - 1], parity, x, width) }
}

proof fn row_adds_up(row: Row, frames: Frames, channel: Channel, term: Term, y: Int, width: Int) {
  spec whole = frames.whole
  spec region = frames.region()
  spec corner = corner_of(region.grid_in(whole.grid).mosaic, channel)
  spec columns = columns_of(frames.area.listed, y)

  require row.white == whole.grid.white, row.over == whole.over, y >= 0, 0 <= width <= region.width
  require is_cutout_row(row.first, whole.first, whole.grid, frames.area, y)
  require is_cutout_row(row.second, whole.second, whole.grid, frames.area, y)

  claim frames.row_total(channel, term, y, width)
    == if y % 2 == corner / 2 {
      row.total(term, corner % 2, width)
        - share(term, row.over, row.white, listed_before(columns, corner % 2, width))
    } else {
      0
    }

  if width > 0 {
    spec x = width - 1
    row_adds_up(row, frames, channel, term, y, x)
    listed_once(columns, corner % 2, x, region.width)
    color_is_kept(region, whole.grid, channel, x, y)
    pixel_adds(row, frames, term, x, y)
  }
}

proof fn color_is_kept(region: Region, grid: Grid, channel: Channel, x: Int, y: Int) {
  spec corner = corner_of(region.grid_in(grid).mosaic, channel)

  require x >= 0, y >= 0

  claim (grid.mosaic.cell[2 * ((region.top + y) % 2) + (region.left + x) % 2] == channel)
    == (y % 2 == corner / 2 and x % 2 == corner % 2)

  prove region.grid_in(grid).mosaic.cell[2 * (y % 2) + x % 2]
    == grid.mosaic.cell[2 * ((region.top + y) % 2) + (region.left + x) % 2]
}

proof fn pixel_adds(row: Row, frames: Frames, term: Term, x: Int, y: Int) {
  spec whole = frames.whole
  spec region = frames.region()

  require row.white == whole.grid.white, row.over == whole.over, 0 <= x < region.width
  require is_cutout_row(row.first, whole.first, whole.grid, frames.area, y)
  require is_cutout_row(row.second, whole.second, whole.grid, frames.area, y)

  claim row.term_at(term, x)
    == if frames.area.is_listed(x, y) {
      share(term, row.over, row.white, 1)
    } else {
      whole.row(region.top + y).term_at(term, region.left + x)
    }
}

proof fn rows_add_up(
  strip: Strip,
  frames: Frames,
  channel: Channel,
  term: Term,
  from: Int,
  to: Int,
  height: Int,
) {
  spec corner = corner_of(strip.grid.mosaic, channel)

  require shows(strip, frames, from, to), from % 2 == 0, 0 <= height <= to - from

  claim frames.total(channel, term, from, from + height)
    == strip.total(term, corner / 2, corner % 2, height) - share(
      term,
      strip.over,
      strip.grid.white,
      listed_in(frames.area.listed, corner, from, from + height),
    )

  if height > 0 {
    spec y = height - 1
    spec columns = columns_of(frames.area.listed, from + y)
    rows_add_up(strip, frames, channel, term, from, to, y)
    row_adds_up(strip.row(y), frames, channel, term, from + y, strip.grid.width)
    prove listed_before(columns, corner % 2, strip.grid.width)
      == columns.count(x => x % 2 == corner % 2)
    prove (from + y) % 2 == y % 2
  }
}

// A cutout's sums are the measured pixels', and its fillers'.
proof fn cutout_adds_up(strip: Strip, frames: Frames, channel: Channel, from: Int, to: Int) {
  spec count = listed_in(frames.area.listed, corner_of(strip.grid.mosaic, channel), from, to)

  require shows(strip, frames, from, to), from % 2 == 0

  claim strip.height() == to - from
  claim every term: Term {
    frames.total(channel, term, from, to)
      == strip.of_channel(channel, term) - share(term, strip.over, strip.grid.white, count)
  } by {
    rows_add_up(strip, frames, channel, term, from, to, to - from)
  }
}

pub spec fn are_without_fillers(
  totals: PairSums,
  filled: PairSums,
  area: Area,
  grid: Grid,
) -> Bool {
  every channel: Channel {
    count = listed_in(area.listed, corner_of(grid.mosaic, channel), 0, grid.height)
    totals.clipped_in(channel) == filled.clipped_in(channel) and every term: Term {
      totals.get(channel, term)
        == filled.get(channel, term) - share(term, :every_pixel, grid.white, count)
    }
  }
}

pub spec fn is_without_fillers(
  row: CellRow,
  filled: CellRow,
  area: Area,
  grid: Grid,
  y: Int,
) -> Bool {
  every channel: Channel {
    count = listed_in(area.listed, corner_of(grid.mosaic, channel), 2 * y, 2 * y + 2)
    lacks(row[Int(channel)], filled[Int(channel)], count)
  }
}

spec fn lacks(row: RowSums, filled: RowSums, count: Int) -> Bool {
  row.pixels == filled.pixels - count and row.gap == filled.gap
}

// A channel whose fillers are clipped, or whose clipped pixels weren't all summed, is of no use.
pub proof fn totals_are_measured(
  totals: PairSums,
  filled: PairSums,
  cutout: Strip,
  frames: Frames,
  channel: Channel,
) {
  spec grid = cutout.grid

  require shows(cutout, frames, 0, grid.height), cutout.over is :every_pixel
  require strip_sums.adds_all(filled, PairSums(), cutout)
  require are_without_fillers(totals, filled, frames.area, grid)

  claim every term: Term {
    totals.get(channel, term) == frames.of_channel(channel, term)
  }

  claim screen.has_clipping(totals.of_channel(channel))
    or (grid.white > filler
      and not has_too_many(filled, grid, channel)
      and totals.has_clipped_of(frames, channel))

  spec corner = corner_of(grid.mosaic, channel)
  cutout_adds_up(cutout, frames, channel, 0, grid.height)
  cutout_adds_up(cutout.clipped(), frames.clipped(), channel, 0, grid.height)
  exact.channel_size(cutout, channel)
  if grid.white <= filler {
    all_are_clipped(cutout, corner / 2, corner % 2, grid.height)
    prove totals.get(channel, :at_white) + totals.get(channel, :at_zero)
      >= 2 * totals.get(channel, :pixels)
  } else {
    // The fillers weren't counted as clipped.
    prove totals.get(channel, :at_white) == filled.get(channel, :at_white)
      and totals.get(channel, :at_zero) == filled.get(channel, :at_zero)
  }
}

proof fn all_are_clipped(strip: Strip, top: Int, parity: Int, height: Int) {
  require strip.grid.white <= 1, strip.over is :every_pixel
  claim strip.total(:at_white, top, parity, height) + strip.total(:at_zero, top, parity, height)
    >= 2 * strip.total(:pixels, top, parity, height)

  if height > 0 {
    all_are_clipped(strip, top, parity, height - 1)
    all_are_clipped_in_row(strip.row(height - 1), parity, strip.grid.width)
  }
}

proof fn all_are_clipped_in_row(row: Row, parity: Int, width: Int) {
  require row.white <= 1, row.over is :every_pixel
  claim row.total(:at_white, parity, width) + row.total(:at_zero, parity, width)
    >= 2 * row.total(:pixels, parity, width)

  if width > 0 { all_are_clipped_in_row(row, parity, width - 1) }
}

pub proof fn rows_are_measured(
  rows: [CellRow],
  filled: [CellRow],
  cutout: Strip,
  frames: Frames,
  channel: Channel,
) {
  spec grid = cutout.grid

  require shows(cutout, frames, 0, grid.height), cutout.over is :every_pixel, grid.white > filler
  require strip_sums.are_rows_of(filled, cutout, channel),
    rows.size == filled.size,
    2 * rows.size == grid.height
  require every y, row in rows { is_without_fillers(row, filled[y], frames.area, grid, y) }

  claim strip_sums.are_measured_rows(rows, frames, channel)

  prove every y in 0..rows.size { strip_sums.is_measured_row(rows[y], frames, channel, y) } by {
    row_is_measured(rows[y], filled[y], cutout, frames, channel, y)
  }
}

proof fn row_is_measured(
  row: CellRow,
  filled: CellRow,
  cutout: Strip,
  frames: Frames,
  channel: Channel,
  y: Int,
) {
  spec grid = cutout.grid
  spec strip = cutout.cell_rows(y, y + 1)

  require shows(cutout, frames, 0, grid.height), cutout.over is :every_pixel, grid.white > filler
  require 0 <= 2 * y < grid.height, strip_sums.is_row_of(filled, strip, channel)
  require is_without_fillers(row, filled, frames.area, grid, y)

  claim strip_sums.is_measured_row(row, frames, channel, y)

  spec whole = frames.whole
  spec (from, to, size) = (2 * y, 2 * y + 2, 2 * grid.width)
  part_of_cutout(cutout.first, whole.first, whole.grid, frames.area, from, to, grid.height)
  part_of_cutout(cutout.second, whole.second, whole.grid, frames.area, from, to, grid.height)
  cutout_adds_up(strip, frames, channel, from, to)
  cutout_adds_up(strip.clipped(), frames.clipped(), channel, from, to)
}

// Fillers are the same in both frames, so a cutout's steps are those of the measured pixels.
pub proof fn steps_are_measured(
  search: StepSearch,
  cutout: Strip,
  frames: Frames,
  channel: Channel,
) {
  spec corner = corner_of(cutout.grid.mosaic, channel)

  require shows(cutout, frames, 0, cutout.grid.height), search.is_of(cutout)

  claim frames.has_step(channel, search.step_of(corner))

  prove every shift: Shift {
    frames.is_in_steps(channel, shift) == search.allows(shift, corner)
  } by {
    cutout_is_in_steps(cutout, frames, channel, shift)
  }
}

proof fn cutout_is_in_steps(cutout: Strip, frames: Frames, channel: Channel, shift: Shift) {
  spec corner = corner_of(cutout.grid.mosaic, channel)

  require shows(cutout, frames, 0, cutout.grid.height)

  claim frames.is_in_steps(channel, shift) == cutout.is_in_steps(shift, corner, cutout.grid.height)

  prove every y in 0..cutout.grid.height {
    (y % 2 != corner / 2 or cutout.row(y).is_in_steps(shift, corner % 2))
      == every x in 0..cutout.grid.width { frames.is_in_steps_at(channel, shift, x, y) }
  } by {
    row_is_in_steps(cutout.row(y), frames, channel, shift, y)
  }
}

proof fn row_is_in_steps(row: Row, frames: Frames, channel: Channel, shift: Shift, y: Int) {
  spec whole = frames.whole
  spec region = frames.region()
  spec corner = corner_of(region.grid_in(whole.grid).mosaic, channel)

  require row.white == whole.grid.white, row.width() == region.width, y >= 0
  require is_cutout_row(row.first, whole.first, whole.grid, frames.area, y)
  require is_cutout_row(row.second, whole.second, whole.grid, frames.area, y)

  claim (y % 2 != corner / 2 or row.is_in_steps(shift, corner % 2))
    == every x in 0..region.width { frames.is_in_steps_at(channel, shift, x, y) }

  prove every x in 0..region.width {
    frames.is_in_steps_at(channel, shift, x, y)
      == (y % 2 != corner / 2 or x % 2 != corner % 2 or row.is_in_steps_at(shift, x))
  } by {
    color_is_kept(region, whole.grid, channel, x, y)
  }
}
