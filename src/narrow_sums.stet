// The sums of sums.stet, 64 pixels at a time, for pixels of up to 14 bits.
//
// Such pixels fit signed 16-bit lanes, where one instruction multiplies two neighboring lanes and
// adds their products to a 32-bit one. So two vectors are interleaved, to make neighbors of pixels
// of one color. Even 32-bit lanes then only ever see even columns, and odd lanes odd ones.
//
// A row's highest pixel is only known at its end. If that's too high then lanes may have wrapped,
// and there's no answer here.
import cpu/simd512
import ./frame { Grid }
import ./sums { Sums }

const max_bits = 14
const lanes = 32
const vector_bytes = 2 * lanes
const step_bytes = 2 * vector_bytes

// Pixels are summed as products with this, which is divided out at the end. The compiler would turn
// a product with 1 into five instructions.
const weight = 3

type Pixels = [u16; lanes]
type Subtotals = [u32; lanes / 2]

// Returns the sums of the even columns, and those of the odd ones, in every second row of a band,
// from row `top` on. Returns none if the rows have under 64 pixels, if the white level has over 14
// bits, or if a pixel has more bits than the white level does.
pub simd fn alternate_rows(grid: Grid, first: [u8], second: [u8], top: Size) -> (Sums, Sums)? {
  require first.size == second.size

  simd512.enable()
  size = grid.row_bytes()
  bits = Int(grid.white.bit_width())
  if bits > max_bits or size < step_bytes { return none }

  // A step adds four products to a lane, so this many steps fit in 32 bits.
  run_steps = 1 << (30 - 2 * bits)
  steps = size / step_bytes
  var totals = Totals {}, pixels = 0
  for y in top..first.size / size by 2 {
    (a, b) = (first[y * size..][..size], second[y * size..][..size])
    var run = Run {}, start: Size = 0
    while start < steps {
      end = min(start + run_steps, steps)
      for step in start..end { run.add_step(a, b, step * step_bytes, 0) }
      totals.drain(edit run)
      start = end
    }

    if size % step_bytes != 0 {
      run.add_step(a, b, size - step_bytes, last_overlap(size, step_bytes))
      totals.drain(edit run)
    }

    (lowest, highest) = run.extremes()
    if highest.bit_width() > bits { return none }

    // Most rows have no clipped pixels to count.
    if highest >= grid.white { totals.at_white.count(a, b, pixel => pixel >= grid.white) }
    if lowest == 0 { totals.at_zero.count(a, b, pixel => pixel == 0) }
    pixels += grid.width / 2
  }

  (totals.of_columns(0, pixels), totals.of_columns(1, pixels))
}

// A row's last block ends where the row does. This many of its pixels were in the block before.
inline fn last_overlap(row_bytes: Size, block_bytes: Size) -> u16 {
  u16((block_bytes - row_bytes % block_bytes) / 2)
}

// The sums of a row's latest steps, and the extremes of all of them.
data Run {
  firsts: Subtotals = [0; lanes / 2],
  seconds: Subtotals = [0; lanes / 2],
  squares: Subtotals = [0; lanes / 2],
  products: Subtotals = [0; lanes / 2],
  lowest: Pixels = [0xffff; lanes],
  highest: Pixels = [0; lanes],
}

// Adds the 64 pixels from byte `at` of each row, apart from the first `overlap` of them.
inline fn Run.add_step(edit self, first: [u8], second: [u8], at: Size, overlap: u16) {
  (a_low, a_high) = @load_step(first, at, overlap)
  (b_low, b_high) = @load_step(second, at, overlap)
  add_weighted(edit @firsts, a_low, a_high)
  add_weighted(edit @seconds, b_low, b_high)
  @multiply(a_low, b_low)
  @multiply(a_high, b_high)
}

// Notes the extremes of a step's pixels, and returns them interleaved, with zeros for the overlap.
inline fn Run.load_step(edit self, row: [u8], at: Size, overlap: u16) -> (Pixels, Pixels) {
  var left = load(row, at), right = load(row, at + vector_bytes)
  for k in 0..lanes {
    @lowest[k] = min(@lowest[k], min(left[k], right[k]))
    @highest[k] = max(@highest[k], max(left[k], right[k]))
  }

  if overlap > 0 {
    for k in 0..lanes {
      left[k] = if u16(k) < overlap { 0 } else { left[k] }
      right[k] = if u16(lanes + k) < overlap { 0 } else { right[k] }
    }
  }

  (interleave(left, right, 0), interleave(left, right, 4))
}

inline fn Run.multiply(edit self, a: Pixels, b: Pixels) {
  var difference = [u16(0); lanes]
  for k in 0..lanes { difference[k] = a[k] -% b[k] }
  add_products(edit @squares, difference, difference)
  add_products(edit @products, a, b)
}

inline fn Run.extremes(self) -> (u16, u16) {
  var lowest: u16 = 0xffff, highest: u16 = 0
  for k in 0..lanes { lowest = min(lowest, @lowest[k]) }
  for k in 0..lanes { highest = max(highest, @highest[k]) }
  (lowest, highest)
}

inline fn load(row: [u8], at: Size) -> Pixels {
  var pixels = [u16(0); lanes]
  for k in 0..lanes { pixels[k] = row.load_le16(at + 2 * k) }
  pixels
}

// Alternates between the two vectors, taking four lanes of each eight, as one instruction does.
inline fn interleave(left: Pixels, right: Pixels, from: Size) -> Pixels {
  var mixed = [u16(0); lanes]
  for k in 0..lanes {
    source = k / 8 * 8 + from + k % 8 / 2
    mixed[k] = if k % 2 == 0 { left[source] } else { right[source] }
  }

  mixed
}

// A row has at most 1,024 steps, so these can't fill a lane, however long a run is.
inline fn add_weighted(edit subtotals: Subtotals, low: Pixels, high: Pixels) {
  var both = [u16(0); lanes]
  for k in 0..lanes { both[k] = low[k] +% high[k] }
  add_products(edit subtotals, both, [weight; lanes])
}

// Takes the lanes as signed, and adds the products of two neighbors to each subtotal.
inline fn add_products(edit subtotals: Subtotals, a: Pixels, b: Pixels) {
  for k in 0..lanes / 2 {
    pair = signed(a[2 * k]) * signed(b[2 * k]) +% signed(a[2 * k + 1]) * signed(b[2 * k + 1])
    subtotals[k] = subtotals[k] +% u32.wrap(pair)
  }
}

inline fn signed(lane: u16) -> i32 { i16.wrap(lane) }

data Totals {
  firsts: Total = Total {},
  seconds: Total = Total {},
  squares: Total = Total {},
  products: Total = Total {},
  at_white: Total = Total {},
  at_zero: Total = Total {},
}

inline fn Totals.drain(edit self, edit run: Run) {
  @firsts.drain(edit run.firsts)
  @seconds.drain(edit run.seconds)
  @squares.drain(edit run.squares)
  @products.drain(edit run.products)
}

inline fn Totals.of_columns(self, parity: Size, pixels: Int) -> Sums {
  Sums {
    pixels,
    first: @firsts.of_columns(parity) / weight,
    second: @seconds.of_columns(parity) / weight,
    squared_differences: @squares.of_columns(parity),
    products: @products.of_columns(parity),
    at_white: @at_white.of_columns(parity),
    at_zero: @at_zero.of_columns(parity),
  }
}

// One sum, for the even columns and for the odd ones, in lanes that have room for a whole frame.
data Total { columns: [[u64; lanes / 4]; 2] = [[0; lanes / 4]; 2] }

inline fn Total.drain(edit self, edit subtotals: Subtotals) {
  for parity in 0..2 {
    for k in 0..lanes / 4 {
      @columns[parity][k] = @columns[parity][k] +% u64(subtotals[2 * k + parity])
    }
  }

  subtotals = [0; lanes / 2]
}

// Adds the number of clipped pixels in a row of each frame. A row has at most 2,048 vectors, so the
// counts fit 16-bit lanes.
inline fn Total.count(edit self, first: [u8], second: [u8], is_clipped: fn(u16) -> Bool) {
  var counts = [u16(0); lanes]
  for vector in 0..first.size / vector_bytes {
    (a, b) = (load(first, vector * vector_bytes), load(second, vector * vector_bytes))
    for k in 0..lanes {
      counts[k] = counts[k] +% u16(is_clipped(a[k])) +% u16(is_clipped(b[k]))
    }
  }

  overlap = last_overlap(first.size, vector_bytes)
  (a, b) = (load(first, first.size - vector_bytes), load(second, first.size - vector_bytes))
  for k in 0..lanes {
    found = u16(is_clipped(a[k])) + u16(is_clipped(b[k]))
    counts[k] = counts[k] +% (if u16(k) < overlap { 0 } else { found })
  }

  for half in 0..2 {
    var subtotals = [u32(0); lanes / 2]
    for k in 0..lanes / 2 { subtotals[k] = counts[half * lanes / 2 + k] }
    @drain(edit subtotals)
  }
}

inline fn Total.of_columns(self, parity: Size) -> Int {
  var total: u64 = 0
  for k in 0..lanes / 4 { total = total +% @columns[parity][k] }
  Int(total)
}
