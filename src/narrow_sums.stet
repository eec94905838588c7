// The sums of sums.stet, 64 pixels at a time, for pixels of up to 14 bits.
//
// Such pixels fit signed 16-bit lanes, where one instruction multiplies two neighboring lanes and
// adds their products to a 32-bit one. So two vectors are interleaved, to make neighbors of pixels
// of one color. Even 32-bit lanes then only ever see even columns, and odd lanes odd ones.
//
// A row's highest pixel is only known at its end. If that's too high then lanes may have wrapped,
// and there's no answer here.
part proofs/narrow_sums

import cpu/simd512
import ./exact { Row, Strip, Term, pixel_at }
import ./frame { Grid }
import ./sums { Sums, are_columns }

const max_bits = 14
const lanes = 32
const vector_bytes = 2 * lanes

// A block is the 64 pixels that are added at a time.
const block_bytes = 2 * vector_bytes

// Pixels are summed as products with this, which is divided out at the end. The compiler would turn
// a product with 1 into five instructions.
const weight = 3

type Pixels = [u16; lanes]
type Subtotals = [u32; lanes / 2]

// Returns the sums of the even columns, and those of the odd ones, in every second row of a strip,
// from row `top` on. Returns none if the rows have under 64 pixels, if the white level has over 14
// bits, or if a pixel has more bits than the white level does.
pub simd fn alternate_rows(grid: Grid, first: [u8], second: [u8], top: Size) -> (Sums, Sums)? {
  require first.size == second.size
  spec strip = Strip { grid, first, second }
  proved require strip.fits_a_frame(), top < 2
  claim if result is some(columns) { are_columns(columns, strip, top, strip.height()) }

  simd512.enable()
  size = grid.row_bytes()
  if grid.white.bit_width() > max_bits or size < block_bytes { return none }

  var totals = Totals {}, pixels = 0
  for y in top..first.size / size by 2 {
    invariant totals.holds_rows(pixels, strip, top, y)

    (a, b) = (first[y * size..][..size], second[y * size..][..size])
    prove strip.row(y) == Row { first: a, second: b, white: grid.white }
    if not totals.add_row(a, b, grid.white) { return none }
    pixels += grid.width / 2
    prove totals.holds_rows(pixels, strip, top, y + 1)
    prove totals.holds_rows(pixels, strip, top, y + 2)
  }

  prove totals.holds_rows(pixels, strip, top, strip.height())
  (totals.of_columns(0, pixels), totals.of_columns(1, pixels))
}

// Adds a row of each frame. Returns false, and leaves the totals spoiled, if a pixel has more bits
// than the white level does.
inline fn Totals.add_row(edit self, first: [u8], second: [u8], white: u16) -> Bool {
  spec row = Row { first, second, white }
  proved require is_handled(row), @has_room()
  claim if result {
    every term: Term {
      every parity in 0..2 {
        term is :pixels
          or @sum(term, parity)
            == (old self).sum(term, parity) + weighted(term, row.total(term, parity, row.width()))
      }
    }
  }

  (lowest, highest) = @add_blocks(first, second, white)
  if highest.bit_width() > white.bit_width() { return false }

  // Most rows have no clipped pixels to count.
  if highest >= white {
    @at_white.count(
      first,
      second,
      pixel => pixel >= white,
      proof_only(row),
      proof_only(Term.at_white),
    )
  }

  if lowest == 0 {
    @at_zero.count(first, second, pixel => pixel == 0, proof_only(row), proof_only(Term.at_zero))
  }

  proof if highest < white { nothing_to_count(row, :at_white, row.width()) }
  proof if lowest > 0 { nothing_to_count(row, :at_zero, row.width()) }
  true
}

// Adds all of a row's sums but its clipped counts, and returns its lowest and highest pixels.
inline fn Totals.add_blocks(edit self, first: [u8], second: [u8], white: u16) -> (u16, u16) {
  spec row = Row { first, second, white }
  proved require is_handled(row), @has_room()
  claim every x in 0..row.width() {
    result.0 <= pixel_at(first, x) <= result.1 and result.0 <= pixel_at(second, x) <= result.1
  }

  claim if is_narrow(row) { @adds_columns(old self, row, row.width()) }

  // A block adds four products to a lane, so this many blocks fit in 32 bits.
  run_blocks = 1 << (30 - 2 * white.bit_width())
  size = first.size
  blocks = size / block_bytes
  var run = Run { row: proof_only(row) }, start: Size = 0
  while start < blocks {
    invariant start <= blocks,
      run.row == row,
      run.from == 64 * start,
      run.to == 64 * start,
      run.is_right()

    // The totals have all the columns before this run.
    invariant if is_narrow(row) { @adds_columns(old self, row, 64 * start) }

    end = min(start + run_blocks, blocks)
    for block in start..end {
      // The lanes have the columns since then, and room for one more block.
      invariant run.row == row, run.from == 64 * start, run.to == 64 * block, run.is_right()

      proof run_has_room(white, run.blocks() + 1)
      run.add_block(first, second, block * block_bytes, 0)
    }

    @drain(edit run, proof_only(old self))
    start = end
  }

  if size % block_bytes != 0 {
    run.add_block(first, second, size - block_bytes, last_overlap(size, block_bytes))
    @drain(edit run, proof_only(old self))
  }

  run.extremes()
}

// A row's last block or vector ends where the row does. This many of its pixels were in the one
// before.
inline fn last_overlap(row_bytes: Size, piece_bytes: Size) -> u16 {
  u16((piece_bytes - row_bytes % piece_bytes) / 2)
}

// The sums of a row's latest blocks, and the extremes of all of them.
data Run {
  firsts: Subtotals = [0; lanes / 2],
  seconds: Subtotals = [0; lanes / 2],
  squares: Subtotals = [0; lanes / 2],
  products: Subtotals = [0; lanes / 2],
  lowest: Pixels = [0xffff; lanes],
  highest: Pixels = [0; lanes],

  // The sums are of this row's columns in `from..to`.
  row: ProofOnly<Row>,
  from: ProofOnly<Int> = proof_only(0),
  to: ProofOnly<Int> = proof_only(0),
}

// Adds the 64 pixels from byte `at` of each row, apart from the first `overlap` of them.
inline fn Run.add_block(edit self, first: [u8], second: [u8], at: Size, overlap: u16) {
  proved require first == @row.first, second == @row.second, is_handled(@row), @is_right()
  proved require at % 4 == 0, at + block_bytes <= first.size, overlap < 64, @to == at / 2 + overlap
  proved require (@to - @from) % 64 == 0, (@blocks() + 1) * block_limit(@row.white) < 1 << 32
  claim @row == old @row, @from == old @from, @to == at / 2 + 64, @is_right()

  spec row = @row
  spec x = at / 2
  @add_to_lanes(first, second, at, overlap)
  @to = proof_only(x + 64)
  prove if is_narrow(row) { @holds_sums() } by {
    prove every term: Term {
      every k in 0..lanes / 2 {
        if is_in_run(term) {
          @of_term(term)[k]
              == (old self).of_term(term)[k] + weighted(term, lane_term(row, term, x, overlap, k))
            and @of_term(term)[k] <= @blocks() * block_limit(row.white)
        }
      }
    } by {
      lane_term_is_limited(row, term, x, overlap, k)
    }

    prove every term: Term {
      every parity in 0..2 {
        if is_in_run(term) {
          lane_sum(@of_term(term), parity, lanes / 2)
            == weighted(term, row.total(term, parity, @to) - row.total(term, parity, @from))
        }
      }
    } by {
      lanes_cover_block((old self).of_term(term), @of_term(term), row, term, x, overlap, parity, 4)
    }
  }
}

// The work of `add_block`, whose own lines only prove that the lanes add up to the row's sums.
inline fn Run.add_to_lanes(edit self, first: [u8], second: [u8], at: Size, overlap: u16) {
  spec row = old @row
  spec x = at / 2
  proved require first == @row.first, second == @row.second, first.size == second.size
  proved require @row.over is :every_pixel, at % 2 == 0, at + block_bytes <= first.size
  claim @row == old @row, @from == old @from, @to == old @to
  claim @keeps_extremes(old self), @has_seen(first, x), @has_seen(second, x)
  claim if is_narrow(row) {
    every term: Term {
      every k in 0..lanes / 2 {
        sum = (old self).of_term(term)[k] + weighted(term, lane_term(row, term, x, overlap, k))
        if is_in_run(term) and sum < 1 << 32 { @of_term(term)[k] == sum }
      }
    }
  }

  (a_low, a_high) = @load_block(first, at, overlap)
  (b_low, b_high) = @load_block(second, at, overlap)
  add_weighted(edit @firsts, a_low, a_high)
  add_weighted(edit @seconds, b_low, b_high)
  @multiply(a_low, b_low)
  @multiply(a_high, b_high)

  prove every term: Term {
    every k in 0..lanes / 2 {
      if is_in_run(term) {
        lane_term(row, term, x, overlap, k)
          == pair_term(term, a_low, b_low, k) + pair_term(term, a_high, b_high, k)
      }
    }
  }
}

// Notes the extremes of a block's pixels, and returns them interleaved, with zeros for the overlap.
inline fn Run.load_block(edit self, row: [u8], at: Size, overlap: u16) -> (Pixels, Pixels) {
  proved require at % 2 == 0, at + block_bytes <= row.size
  claim is_interleaved(result.0, row, at / 2, overlap, 0),
    is_interleaved(result.1, row, at / 2, overlap, 4)
  claim @keeps_extremes(old self), @has_seen(row, at / 2)

  var left = load(row, at), right = load(row, at + vector_bytes)
  for k in 0..lanes {
    @lowest[k] = min(@lowest[k], min(left[k], right[k]))
    @highest[k] = max(@highest[k], max(left[k], right[k]))
  }

  if overlap > 0 {
    for k in 0..lanes {
      left[k] = if u16(k) < overlap { 0 } else { left[k] }
      right[k] = if u16(lanes + k) < overlap { 0 } else { right[k] }
    }
  }

  (interleave(left, right, 0), interleave(left, right, 4))
}

inline fn Run.multiply(edit self, a: Pixels, b: Pixels) {
  claim every k in 0..lanes / 2 {
    if is_narrow_pair(a, k) and is_narrow_pair(b, k) {
      @squares[k] == ((old @squares)[k] + pair_term(:squared_differences, a, b, k)) % (1 << 32)
        and @products[k] == ((old @products)[k] + pair_term(:products, a, b, k)) % (1 << 32)
    }
  }

  var difference = [u16(0); lanes]
  for k in 0..lanes { difference[k] = a[k] -% b[k] }
  prove every k in 0..lanes {
    if max(a[k], b[k]) < 1 << max_bits { signed(difference[k]) == Int(a[k]) - b[k] }
  }

  add_products(edit @squares, difference, difference)
  add_products(edit @products, a, b)
}

inline fn Run.extremes(self) -> (u16, u16) {
  claim every pixel: u16 {
    if is_between(@lowest, pixel, @highest) { result.0 <= pixel <= result.1 }
  }

  var lowest: u16 = 0xffff, highest: u16 = 0
  for k in 0..lanes { lowest = min(lowest, @lowest[k]) }
  for k in 0..lanes { highest = max(highest, @highest[k]) }
  prove every k in 0..lanes { lowest <= @lowest[k] and @highest[k] <= highest }
  (lowest, highest)
}

inline fn load(row: [u8], at: Size) -> Pixels {
  proved require at % 2 == 0, at + vector_bytes <= row.size
  claim every k in 0..lanes { result[k] == pixel_at(row, at / 2 + k) }

  var pixels = [u16(0); lanes]
  for k in 0..lanes { pixels[k] = row.load_le16(at + 2 * k) }
  pixels
}

// Alternates between the two vectors, taking four lanes of each eight, as one instruction does.
inline fn interleave(left: Pixels, right: Pixels, from: Size) -> Pixels {
  proved require from <= 4
  claim every k in 0..lanes / 2 {
    result[2 * k] == left[first_in_lane(k) + from]
      and result[2 * k + 1] == right[first_in_lane(k) + from]
  }

  var mixed = [u16(0); lanes]
  for k in 0..lanes {
    source = k / 8 * 8 + from + k % 8 / 2
    mixed[k] = if k % 2 == 0 { left[source] } else { right[source] }
  }

  mixed
}

// A row has at most 1,024 blocks, so these can't fill a lane, however long a run is.
inline fn add_weighted(edit subtotals: Subtotals, low: Pixels, high: Pixels) {
  claim every k in 0..lanes / 2 {
    if is_narrow_pair(low, k) and is_narrow_pair(high, k) {
      subtotals[k]
        == (
          (old subtotals)[k]
            + weight * (low[2 * k] + low[2 * k + 1] + high[2 * k] + high[2 * k + 1])
        ) % (1 << 32)
    }
  }

  var both = [u16(0); lanes]
  for k in 0..lanes { both[k] = low[k] +% high[k] }
  add_products(edit subtotals, both, [weight; lanes])
}

// Takes the lanes as signed, and adds the products of two neighbors to each subtotal.
inline fn add_products(edit subtotals: Subtotals, a: Pixels, b: Pixels) {
  claim every k in 0..lanes / 2 {
    sum = signed(a[2 * k]) * signed(b[2 * k]) + signed(a[2 * k + 1]) * signed(b[2 * k + 1])
    if sum >= 0 { subtotals[k] == ((old subtotals)[k] + sum) % (1 << 32) }
  }

  for k in 0..lanes / 2 {
    pair = signed(a[2 * k]) * signed(b[2 * k]) +% signed(a[2 * k + 1]) * signed(b[2 * k + 1])
    subtotals[k] = subtotals[k] +% u32.wrap(pair)
  }
}

inline fn signed(lane: u16) -> i32 { i16.wrap(lane) }

data Totals {
  firsts: Total = Total {},
  seconds: Total = Total {},
  squares: Total = Total {},
  products: Total = Total {},
  at_white: Total = Total {},
  at_zero: Total = Total {},
}

// `earlier` is what the totals were at the start of the run's row.
inline fn Totals.drain(edit self, edit run: Run, earlier: ProofOnly<Totals>) {
  proved require run.is_right(), is_handled(run.row), earlier.has_room()
  proved require if is_narrow(run.row) { @adds_columns(earlier, run.row, run.from) }
  claim run.row == old run.row, run.to == old run.to, run.from == run.to, run.is_right()
  claim if is_narrow(run.row) { @adds_columns(earlier, run.row, run.to) }

  @firsts.drain(edit run.firsts)
  @seconds.drain(edit run.seconds)
  @squares.drain(edit run.squares)
  @products.drain(edit run.products)
  run.from = proof_only(run.to)
}

inline fn Totals.of_columns(self, parity: Size, pixels: Int) -> Sums {
  proved require parity < 2, every term: Term { @sum(term, parity) < 1 << 63 }
  claim result.pixels == pixels
  claim every term: Term {
    term is :pixels or result.get(term) == @sum(term, parity) / weighted(term, 1)
  }

  Sums {
    pixels,
    first: @firsts.of_columns(parity) / weight,
    second: @seconds.of_columns(parity) / weight,
    squared_differences: @squares.of_columns(parity),
    products: @products.of_columns(parity),
    at_white: @at_white.of_columns(parity),
    at_zero: @at_zero.of_columns(parity),
  }
}

// One sum, for the even columns and for the odd ones, in lanes that have room for a whole frame.
data Total { columns: [[u64; lanes / 4]; 2] = [[0; lanes / 4]; 2] }

inline fn Total.drain(edit self, edit subtotals: Subtotals) {
  claim subtotals == [0; lanes / 2]
  claim every parity in 0..2 {
    if (old self).sum(parity) <= 7 << 61 {
      @sum(parity) == (old self).sum(parity) + lane_sum(old subtotals, parity, lanes / 2)
    }
  }

  for parity in 0..2 {
    for k in 0..lanes / 4 {
      @columns[parity][k] = @columns[parity][k] +% u64(subtotals[2 * k + parity])
    }
  }

  subtotals = [0; lanes / 2]
}

// Adds the number of clipped pixels in a row of each frame. A row has at most 2,048 vectors, so the
// counts fit 16-bit lanes.
inline fn Total.count(
  edit self,
  first: [u8],
  second: [u8],
  is_counted: fn(u16) -> Bool,
  row: ProofOnly<Row>,
  term: ProofOnly<Term>,
) {
  proved require first == row.first, second == row.second, is_handled(row)
  proved require every x in 0..row.width() {
    row.term_at(term, x)
      == Int(is_counted(pixel_at(first, x))) + Int(is_counted(pixel_at(second, x)))
  }

  proved require every parity in 0..2 { @sum(parity) <= 3 << 62 }
  claim every parity in 0..2 {
    @sum(parity) == (old self).sum(parity) + row.total(term, parity, row.width())
  }

  var counts = [u16(0); lanes]
  for vector in 0..first.size / vector_bytes {
    invariant every k in 0..lanes { counts[k] <= 2 * vector }
    invariant every parity in 0..2 {
      count_sum(counts, parity, lanes) == row.total(term, parity, vector * lanes)
    }

    spec earlier = counts
    (a, b) = (load(first, vector * vector_bytes), load(second, vector * vector_bytes))
    for k in 0..lanes {
      counts[k] = counts[k] +% u16(is_counted(a[k])) +% u16(is_counted(b[k]))
    }

    proof counts_cover_vector(earlier, counts, row, term, vector * lanes, 0, 0, lanes)
    proof counts_cover_vector(earlier, counts, row, term, vector * lanes, 0, 1, lanes)
  }

  spec earlier = counts
  overlap = last_overlap(first.size, vector_bytes)
  (a, b) = (load(first, first.size - vector_bytes), load(second, first.size - vector_bytes))
  for k in 0..lanes {
    found = u16(is_counted(a[k])) + u16(is_counted(b[k]))
    counts[k] = counts[k] +% (if u16(k) < overlap { 0 } else { found })
  }

  proof counts_cover_vector(earlier, counts, row, term, row.width() - lanes, overlap, 0, lanes)
  proof counts_cover_vector(earlier, counts, row, term, row.width() - lanes, overlap, 1, lanes)
  for half in 0..2 {
    invariant every parity in 0..2 {
      @sum(parity) == (old self).sum(parity) + count_sum(counts, parity, half * lanes / 2)
    }

    var subtotals = [u32(0); lanes / 2]
    for k in 0..lanes / 2 { subtotals[k] = counts[half * lanes / 2 + k] }
    proof half_of_counts(counts, subtotals, half * lanes / 2, 0, lanes / 2)
    proof half_of_counts(counts, subtotals, half * lanes / 2, 1, lanes / 2)
    @drain(edit subtotals)
  }
}

inline fn Total.of_columns(self, parity: Size) -> Int {
  claim if @sum(parity) < 1 << 63 { result == @sum(parity) }

  var total: u64 = 0
  for k in 0..lanes / 4 { total = total +% @columns[parity][k] }
  Int(total)
}
