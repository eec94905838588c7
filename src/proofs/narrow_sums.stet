// What the lanes of narrow_sums.stet hold, and why they have room.
part of narrow_sums

// Whether a row is one that `alternate_rows` takes on.
spec fn is_handled(row: Row) -> Bool {
  size = row.first.size
  row.over is :every_pixel
    and row.second.size == size
    and size % 4 == 0
    and block_bytes <= size < 1024 * block_bytes
    and row.white.bit_width() <= max_bits
}

// Whether no pixel has more bits than the white level. If one does, the lanes may hold anything.
spec fn is_narrow(row: Row) -> Bool {
  every x in 0..row.width() {
    pixel_at(row.first, x) <= max_pixel(row.white)
      and pixel_at(row.second, x) <= max_pixel(row.white)
  }
}

spec fn max_pixel(white: u16) -> Int {
  opaque

  claim 0 <= result < 1 << max_bits

  (1 << min(white.bit_width(), max_bits)) - 1
}

// The most that one block can add to a lane.
spec fn block_limit(white: u16) -> Int {
  opaque

  claim 0 <= result < 1 << 30

  4 * max(max_pixel(white) * max_pixel(white), weight * max_pixel(white))
}

proof fn run_has_room(white: u16, blocks: Int) {
  require white.bit_width() <= max_bits, 0 <= blocks <= 1024
  require blocks <= 1 << (30 - 2 * white.bit_width())
  claim blocks * block_limit(white) < 1 << 32
}

// The four sums that a Run keeps.
spec fn is_in_run(term: Term) -> Bool {
  term is :first | :second | :squared_differences | :products
}

// A sum, as the lanes hold it.
spec fn weighted(term: Term, sum: Int) -> Int {
  if term is :first | :second { weight * sum } else { sum }
}

spec fn Run.of_term(self, term: Term) -> Subtotals {
  match term {
    :first => @firsts
    :second => @seconds
    :squared_differences => @squares
    :products => @products
    :pixels | :at_white | :at_zero => [0; lanes / 2]
  }
}

spec fn Totals.sum(self, term: Term, parity: Int) -> Int {
  match term {
    :pixels => 0
    :first => @firsts.sum(parity)
    :second => @seconds.sum(parity)
    :squared_differences => @squares.sum(parity)
    :products => @products.sum(parity)
    :at_white => @at_white.sum(parity)
    :at_zero => @at_zero.sum(parity)
  }
}

spec fn Totals.has_room(self) -> Bool {
  every term: Term {
    every parity in 0..2 { @sum(term, parity) <= 3 << 62 }
  }
}

// Whether these and `pixels` are the sums of every second row from `top` on, above row `height`.
spec fn Totals.holds_rows(self, pixels: Int, strip: Strip, top: Int, height: Int) -> Bool {
  every term: Term {
    every parity in 0..2 {
      held = if term is :pixels { pixels } else { @sum(term, parity) }
      held == weighted(term, strip.total(term, top, parity, height))
    }
  }
}

// Whether these are `earlier`, with a Run's four sums over the row's first `width` columns added.
spec fn Totals.adds_columns(self, earlier: Totals, row: Row, width: Int) -> Bool {
  every term: Term {
    every parity in 0..2 {
      added = if is_in_run(term) { weighted(term, row.total(term, parity, width)) } else { 0 }
      @sum(term, parity) == earlier.sum(term, parity) + added
    }
  }
}

spec fn Total.sum(self, parity: Int) -> Int {
  opaque

  claim result >= 0

  c = if parity == 0 { @columns[0] } else { @columns[1] }
  c[0] + c[1] + c[2] + c[3] + c[4] + c[5] + c[6] + c[7]
}

// The sum of the even or the odd lanes, among the first `count`.
spec fn lane_sum(subtotals: Subtotals, parity: Int, count: Int) -> Int {
  if count <= 0 or count > lanes / 2 { return 0 }
  k = count - 1
  lane_sum(subtotals, parity, k) + if k % 2 == parity { Int(subtotals[k]) } else { 0 }
}

// The blocks since the lanes were last emptied.
spec fn Run.blocks(self) -> Int { (@to - @from + 63) / 64 }

// Whether the lanes hold the sums of the columns in `from..to`, and no more than their blocks
// allow.
spec fn Run.holds_sums(self) -> Bool {
  every term: Term {
    if is_in_run(term) {
      (every k in 0..lanes / 2 { @of_term(term)[k] <= @blocks() * block_limit(@row.white) })
        and every parity in 0..2 {
          lane_sum(@of_term(term), parity, lanes / 2)
            == weighted(term, @row.total(term, parity, @to) - @row.total(term, parity, @from))
        }
    }
  }
}

spec fn is_between(lowest: Pixels, pixel: u16, highest: Pixels) -> Bool {
  opaque

  (any k in 0..lanes { lowest[k] <= pixel }) and any k in 0..lanes { pixel <= highest[k] }
}

spec fn Run.keeps_extremes(self, earlier: Run) -> Bool {
  every pixel: u16 {
    if is_between(earlier.lowest, pixel, earlier.highest) { is_between(@lowest, pixel, @highest) }
  }
}

// Whether the extremes take in the block that starts at column `x`.
spec fn Run.has_seen(self, bytes: [u8], x: Int) -> Bool {
  every column in x..x + 64 { is_between(@lowest, pixel_at(bytes, column), @highest) }
}

spec fn Run.is_right(self) -> Bool {
  0 <= @from <= @to <= @row.width()
    and (every x in 0..@to {
      is_between(@lowest, pixel_at(@row.first, x), @highest)
        and is_between(@lowest, pixel_at(@row.second, x), @highest)
    })
    and if is_narrow(@row) { @holds_sums() }
}

// Pixel `i` of the block that starts at column `x`, as it's summed.
spec fn block_pixel(bytes: [u8], x: Int, overlap: Int, i: Int) -> u16 {
  if i < overlap { 0 } else { pixel_at(bytes, x + i) }
}

spec fn block_term(row: Row, term: Term, x: Int, overlap: Int, i: Int) -> Int {
  if i < overlap { 0 } else { row.term_at(term, x + i) }
}

// A 32-bit lane gets this pixel of each block, and those that are 4, 32 and 36 further on.
spec fn first_in_lane(k: Int) -> Int { k / 4 * 8 + k % 4 }

spec fn lane_term(row: Row, term: Term, x: Int, overlap: Int, k: Int) -> Int {
  opaque

  i = first_in_lane(k)
  block_term(row, term, x, overlap, i)
    + block_term(row, term, x, overlap, i + 4)
    + block_term(row, term, x, overlap, i + 32)
    + block_term(row, term, x, overlap, i + 36)
}

// Whether `mixed` has two of each 32-bit lane's four pixels, the first of them `from` further on.
spec fn is_interleaved(mixed: Pixels, bytes: [u8], x: Int, overlap: Int, from: Int) -> Bool {
  every k in 0..lanes / 2 {
    i = first_in_lane(k) + from
    mixed[2 * k] == block_pixel(bytes, x, overlap, i)
      and mixed[2 * k + 1] == block_pixel(bytes, x, overlap, i + lanes)
  }
}

// A block's lanes have each of its new columns once, and even lanes have just the even ones.
proof fn lanes_cover_block(
  earlier: Subtotals,
  later: Subtotals,
  row: Row,
  term: Term,
  x: Int,
  overlap: Int,
  parity: Int,
  quads: Int,
) {
  require 0 <= quads <= 4, 0 <= parity < 2, x >= 0, x % 2 == 0, 0 <= overlap <= 64
  require every k in 0..lanes / 2 {
    later[k] == earlier[k] + weighted(term, lane_term(row, term, x, overlap, k))
  }

  claim lane_sum(later, parity, 4 * quads) - lane_sum(earlier, parity, 4 * quads) == weighted(
    term,
    block_total(row, term, x, overlap, parity, 8 * quads)
      + block_total(row, term, x, overlap, parity, lanes + 8 * quads)
      - block_total(row, term, x, overlap, parity, lanes),
  )

  if quads > 0 {
    lanes_cover_block(earlier, later, row, term, x, overlap, parity, quads - 1)
    next_eight(row, term, x, overlap, parity, 8 * quads - 8)
    next_eight(row, term, x, overlap, parity, lanes + 8 * quads - 8)
    next_quad(earlier, parity, quads - 1)
    next_quad(later, parity, quads - 1)
  }
}

// The sum over the even or the odd columns among a block's first `count`, without its overlap.
spec fn block_total(row: Row, term: Term, x: Int, overlap: Int, parity: Int, count: Int) -> Int {
  opaque

  row.total(term, parity, x + max(count, overlap)) - row.total(term, parity, x + overlap)
}

proof fn next_two(row: Row, term: Term, x: Int, overlap: Int, parity: Int, i: Int) {
  require 0 <= parity < 2, x >= 0, x % 2 == 0, i >= 0, i % 2 == 0
  claim block_total(row, term, x, overlap, parity, i + 2)
    == block_total(row, term, x, overlap, parity, i) + block_term(row, term, x, overlap, i + parity)
}

proof fn next_eight(row: Row, term: Term, x: Int, overlap: Int, parity: Int, i: Int) {
  require 0 <= parity < 2, x >= 0, x % 2 == 0, i >= 0, i % 2 == 0
  claim block_total(row, term, x, overlap, parity, i + 8)
    == block_total(row, term, x, overlap, parity, i)
      + block_term(row, term, x, overlap, i + parity)
      + block_term(row, term, x, overlap, i + parity + 2)
      + block_term(row, term, x, overlap, i + parity + 4)
      + block_term(row, term, x, overlap, i + parity + 6)

  next_two(row, term, x, overlap, parity, i)
  next_two(row, term, x, overlap, parity, i + 2)
  next_two(row, term, x, overlap, parity, i + 4)
  next_two(row, term, x, overlap, parity, i + 6)
}

proof fn next_quad(subtotals: Subtotals, parity: Int, quad: Int) {
  require 0 <= parity < 2, 0 <= quad < 4
  claim lane_sum(subtotals, parity, 4 * quad + 4)
    == lane_sum(subtotals, parity, 4 * quad)
      + subtotals[4 * quad + parity]
      + subtotals[4 * quad + parity + 2]
}

// The terms of the two pixels that meet in 32-bit lane `k`.
spec fn pair_term(term: Term, a: Pixels, b: Pixels, k: Int) -> Int {
  require 0 <= k < lanes / 2

  term.of_pixel(a[2 * k], b[2 * k], 0) + term.of_pixel(a[2 * k + 1], b[2 * k + 1], 0)
}

spec fn is_narrow_pair(pixels: Pixels, k: Int) -> Bool {
  require 0 <= k < lanes / 2

  pixels[2 * k] < 1 << max_bits and pixels[2 * k + 1] < 1 << max_bits
}

proof fn term_is_limited(row: Row, term: Term, x: Int) {
  require is_narrow(row), is_in_run(term), 0 <= x < row.width()
  claim 4 * weighted(term, row.term_at(term, x)) <= block_limit(row.white)
}

proof fn lane_term_is_limited(row: Row, term: Term, x: Int, overlap: Int, k: Int) {
  require is_narrow(row), is_in_run(term), 0 <= x <= row.width() - 64, 0 <= k < lanes / 2
  claim 0 <= weighted(term, lane_term(row, term, x, overlap, k)) <= block_limit(row.white)

  spec i = first_in_lane(k)

  // Each of a lane's four pixels adds at most a quarter of the limit.
  term_is_limited(row, term, x + i)
}

// The same as `lane_sum`, for 16-bit lanes.
spec fn count_sum(counts: Pixels, parity: Int, count: Int) -> Int {
  claim 0 <= result <= max(count, 0) * 0xffff

  if count <= 0 or count > lanes { return 0 }
  k = count - 1
  count_sum(counts, parity, k) + if k % 2 == parity { Int(counts[k]) } else { 0 }
}

proof fn counts_cover_vector(
  earlier: Pixels,
  later: Pixels,
  row: Row,
  term: Term,
  x: Int,
  overlap: Int,
  parity: Int,
  count: Int,
) {
  require 0 <= count <= lanes, x >= 0, x % 2 == 0, overlap >= 0
  require every k in 0..lanes {
    later[k] == earlier[k] + block_term(row, term, x, overlap, k)
  }

  claim count_sum(later, parity, count) - count_sum(earlier, parity, count)
    == row.total(term, parity, x + max(count, overlap)) - row.total(term, parity, x + overlap)
}

proof fn half_of_counts(counts: Pixels, subtotals: Subtotals, from: Int, parity: Int, count: Int) {
  require from == 0 or from == lanes / 2, 0 <= count <= lanes / 2
  require every k in 0..lanes / 2 { subtotals[k] == counts[from + k] }
  claim lane_sum(subtotals, parity, count)
    == count_sum(counts, parity, from + count) - count_sum(counts, parity, from)
}

proof fn nothing_to_count(row: Row, term: Term, width: Int) {
  require every x in 0..width { row.term_at(term, x) == 0 }
  claim row.total(term, 0, width) == 0 and row.total(term, 1, width) == 0
}
