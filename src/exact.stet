// What the sums of a pair of frames mean, in arithmetic that can't overflow or wrap. None of this
// runs. The plain code and the vector code are each proved to agree with it.
part proofs/exact

import ./area { Area }
import ./frame { Channel, Grid, Mosaic }
import ./region { Region }
import ./steps { Shift, Step }

// The sums that are kept for each channel.
pub type Term = pixels | first | second | squared_differences | products | at_white | at_zero

// What one pixel adds to a sum, given its value in each frame.
pub spec fn Term.of_pixel(self, a: u16, b: u16, white: u16) -> Int {
  claim 0 <= result < 1 << 32

  match self {
    :pixels => 1
    :first => Int(a)
    :second => Int(b)
    :squared_differences => (Int(a) - b) * (Int(a) - b)
    :products => Int(a) * b
    :at_white => Int(a >= white) + Int(b >= white)
    :at_zero => Int(a == 0) + Int(b == 0)
  }
}

pub spec fn pixel_at(row: [u8], x: Int) -> u16 {
  opaque

  if 0 <= x and 2 * x + 2 <= row.size { row.load_le16(2 * x) } else { 0 }
}

// Which pixels a sum is over: all of them, or those that are clipped in either frame.
pub type Selection = every_pixel | clipped

// The same row of each frame.
pub spec data Row { first: List<u8>, second: List<u8>, white: u16, over: Selection = :every_pixel }

pub spec fn Row.width(self) -> Int { @first.size / 2 }

pub spec fn Row.is_clipped_at(self, x: Int) -> Bool {
  (a, b) = (pixel_at(@first, x), pixel_at(@second, x))
  a == 0 or b == 0 or a >= @white or b >= @white
}

pub spec fn Row.term_at(self, term: Term, x: Int) -> Int {
  opaque

  claim 0 <= result < 1 << 32

  if @over is :clipped and not @is_clipped_at(x) { return 0 }
  term.of_pixel(pixel_at(@first, x), pixel_at(@second, x), @white)
}

// The sum over the even or the odd columns, among the first `width`.
pub spec fn Row.total(self, term: Term, parity: Int, width: Int) -> Int {
  claim 0 <= result <= (max(width, 0) + Int(parity == 0)) / 2 * (1 << 32)
  claim if term is :first | :second { result <= max(width, 0) * 0xffff }
  claim if term is :pixels and @over is :every_pixel and 0 <= parity < 2 {
    result == (max(width, 0) + 1 - parity) / 2
  }

  if width <= 0 { return 0 }
  x = width - 1
  @total(term, parity, x) + if x % 2 == parity { @term_at(term, x) } else { 0 }
}

// The same rows of each frame, from an even one on.
pub spec data Strip {
  grid: Grid,
  first: List<u8>,
  second: List<u8>,
  over: Selection = :every_pixel,
}

pub spec fn Strip.clipped(self) -> Strip { Strip { ..self, over: :clipped } }

pub spec fn Strip.height(self) -> Int { @first.size / (2 * @grid.width) }

// Whether the strip is no taller than a frame can be. Its sums are then at most 2^62.
pub spec fn Strip.fits_a_frame(self) -> Bool { @first.size == @second.size and @height() <= 65_534 }

pub spec fn Strip.row(self, y: Int) -> Row {
  opaque

  size = 2 * @grid.width
  Row {
    first: row_of(@first, size, y),
    second: row_of(@second, size, y),
    white: @grid.white,
    over: @over,
  }
}

// Part of the strip, counted in pairs of rows, or all of it if there's no such part.
pub spec fn Strip.cell_rows(self, from: Int, to: Int) -> Strip {
  (start, end) = (from * 4 * @grid.width, to * 4 * @grid.width)
  if not (0 <= start <= end <= min(@first.size, @second.size)) { return self }
  Strip { ..self, first: @first[start..end], second: @second[start..end] }
}

pub spec fn row_of(bytes: [u8], size: Int, y: Int) -> [u8] {
  at = y * size
  if 0 <= at <= at + size <= bytes.size { bytes[at..at + size] } else { [] }
}

// The sum over one corner of each 2x2 cell, in the first `height` rows. `top` is the corner's row
// in its cell, and `parity` is its column.
pub spec fn Strip.total(self, term: Term, top: Int, parity: Int, height: Int) -> Int {
  claim 0 <= result <= (max(height, 0) + Int(top == 0)) / 2 * (1 << 47)
  claim if term is :first | :second { result <= max(height, 0) * (1 << 32) }

  if height <= 0 { return 0 }
  y = height - 1
  @total(term, top, parity, y)
    + if y % 2 == top { @row(y).total(term, parity, @grid.width) } else { 0 }
}

// The sum over all the pixels of one color, and no others.
pub spec fn Strip.of_channel(self, channel: Channel, term: Term) -> Int {
  corner = corner_of(@grid.mosaic, channel)
  @total(term, corner / 2, corner % 2, @height())
}

pub spec fn Strip.unclipped(self, channel: Channel, term: Term) -> Int {
  @of_channel(channel, term) - @clipped().of_channel(channel, term)
}

pub spec fn corner_of(mosaic: Mosaic, channel: Channel) -> Int {
  opaque

  // Each color has just one corner of a cell.
  claim 0 <= result < 4
  claim every corner in 0..4 { (mosaic.cell[corner] == channel) == (corner == result) }

  cell = mosaic.cell
  if cell[0] == channel {
    0
  } else if cell[1] == channel {
    1
  } else if cell[2] == channel {
    2
  } else {
    3
  }
}

// Two whole frames, of which only an area is measured. Rows and columns count from the corner of
// its region.
pub spec data Frames { whole: Strip, area: Area }

pub spec fn Frames.region(self) -> Region { @area.region_of(@whole.grid) }

pub spec fn Frames.clipped(self) -> Frames { Frames { ..self, whole: @whole.clipped() } }

// The sum over a color's measured pixels, among the first `width` of a row. Their colors are those
// that the whole frame's mosaic gives them.
pub spec fn Frames.row_total(self, channel: Channel, term: Term, y: Int, width: Int) -> Int {
  if width <= 0 or y < 0 { return 0 }
  x = width - 1
  (column, row) = (@region().left + x, @region().top + y)
  is_counted =
    @whole.grid.mosaic.cell[2 * (row % 2) + column % 2] == channel and not @area.is_listed(x, y)
  @row_total(channel, term, y, x)
    + if is_counted { @whole.row(row).term_at(term, column) } else { 0 }
}

// The same for all of the rows in `from..to`.
pub spec fn Frames.total(self, channel: Channel, term: Term, from: Int, to: Int) -> Int {
  decreases to - from

  if to <= from { return 0 }
  @total(channel, term, from, to - 1) + @row_total(channel, term, to - 1, @region().width)
}

pub spec fn Frames.of_channel(self, channel: Channel, term: Term) -> Int {
  @total(channel, term, 0, @region().height)
}

pub spec fn Frames.unclipped(self, channel: Channel, term: Term, from: Int, to: Int) -> Int {
  @total(channel, term, from, to) - @clipped().total(channel, term, from, to)
}

// Whether two pairs differ only in pixels that are outside the region, or listed.
pub spec fn Frames.has_measured_pixels_of(self, other: Frames) -> Bool {
  region = @region()
  identical(@area, other.area)
    and @whole.grid == other.whole.grid
    and @whole.over == other.whole.over
    and every y in 0..region.height {
      every x in 0..region.width {
        @area.is_listed(x, y) or @values_at(x, y) == other.values_at(x, y)
      }
    }
}

spec fn Frames.values_at(self, x: Int, y: Int) -> (u16, u16) {
  (row, column) = (@whole.row(@region().top + y), @region().left + x)
  (pixel_at(row.first, column), pixel_at(row.second, column))
}

// Whether each pixel differs between the frames by as much in one strip as in the other, and the
// same ones are clipped. That's so if one strip is the other with a fixed pattern added to both
// frames, which takes no pixel into or out of clipping.
pub spec fn Strip.has_noise_of(self, other: Strip) -> Bool {
  @grid == other.grid
    and @over == other.over
    and @height() == other.height()
    and every y in 0..@height() {
      every x in 0..@grid.width { @row(y).has_noise_of(other.row(y), x) }
    }
}

spec fn Row.has_noise_of(self, other: Row, x: Int) -> Bool {
  @difference_at(x) == other.difference_at(x) and @is_clipped_at(x) == other.is_clipped_at(x)
}

spec fn Row.difference_at(self, x: Int) -> Int { Int(pixel_at(@first, x)) - pixel_at(@second, x) }

// Whether a pixel's difference is a multiple of 2^shift, unless it's clipped in either frame.
pub spec fn Row.is_in_steps_at(self, shift: Shift, x: Int) -> Bool {
  opaque

  @is_clipped_at(x) or @difference_at(x) % (1 << shift) == 0
}

// The same for all of the even or the odd columns.
pub spec fn Row.is_in_steps(self, shift: Shift, parity: Int) -> Bool {
  opaque

  every x in 0..@width() { x % 2 != parity or @is_in_steps_at(shift, x) }
}

// The same for one corner of each 2x2 cell, in the first `height` rows.
pub spec fn Strip.is_in_steps(self, shift: Shift, corner: Int, height: Int) -> Bool {
  every y in 0..height {
    y % 2 != corner / 2 or @row(y).is_in_steps(shift, corner % 2)
  }
}

// The same for a color's measured pixels.
pub spec fn Frames.is_in_steps(self, channel: Channel, shift: Shift) -> Bool {
  opaque

  every y in 0..@region().height {
    every x in 0..@region().width { @is_in_steps_at(channel, shift, x, y) }
  }
}

pub spec fn Frames.is_in_steps_at(self, channel: Channel, shift: Shift, x: Int, y: Int) -> Bool {
  opaque

  (column, row) = (@region().left + x, @region().top + y)
  @whole.grid.mosaic.cell[2 * row.floor_mod(2) + column.floor_mod(2)] != channel
    or @area.is_listed(x, y)
    or @whole.row(row).is_in_steps_at(shift, column)
}

// Whether this is the largest power of two that divides those differences, or 1 if they're all 0,
// which is the only one that 2^16 divides.
pub spec fn Frames.has_step(self, channel: Channel, step: Step) -> Bool {
  if @is_in_steps(channel, 16) { return step.shift == 0 }
  every shift: Shift { @is_in_steps(channel, shift) == (shift <= step.shift) }
}
