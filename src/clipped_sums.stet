// Sums the pixels that are clipped in either frame, so that they can be taken out of a channel's
// figures. A usable channel has few, so this searches for them, and adds them one at a time.
import masks
import ./exact { Row, Strip, Term, corner_of, pixel_at }
import ./frame { Channel, Grid }
import ./screen
import ./sums { PairSums, Sums }

const lanes = 64

// Adds the clipped pixels of a strip that has just been added to `totals`, which were `earlier`
// before that. It skips a channel that has too many for the screen, as saturated frames are common.
pub fn add_strip(edit totals: PairSums, earlier: PairSums, grid: Grid, first: [u8], second: [u8]) {
  require first.size == second.size
  spec strip = Strip { grid, first, second }
  proved require totals.adds_strip(earlier, strip)
  claim every channel: Channel {
    totals.of_channel(channel) == (old totals).of_channel(channel)
  }

  claim every channel: Channel {
    has_too_many(totals, grid, channel) or totals.adds_clipped(old totals, strip, channel)
  }

  for corner, channel in grid.mosaic.cell {
    invariant every other: Channel {
      every term: Term {
        is_added =
          corner_of(grid.mosaic, other) < corner and not has_too_many(old totals, grid, other)
        totals.clipped_in(other).get(term)
          == (old totals).clipped_in(other).get(term)
            + if is_added { strip.clipped().of_channel(other, term) } else { 0 }
      }
    }

    count = clipped_count(totals, channel)
    has_more = count > clipped_count(earlier, channel)
    proof if not has_more { exact.nothing_is_clipped(strip, channel) }
    if has_more and may_be_usable(count, grid) {
      totals.add_clipped(channel, corner_sums(grid, first, second, corner / 2, corner % 2))
    }
  }
}

// Whether over 1 in 1,000 of the pixels that a channel has in two whole frames are clipped already.
pub spec fn has_too_many(totals: PairSums, grid: Grid, channel: Channel) -> Bool {
  2000 * (totals.get(channel, :at_white) + totals.get(channel, :at_zero)) > grid.width * grid.height
}

// Whether a channel with this many clipped values so far could still pass the screen.
//
// This counts all of the grid's pixels, even if a list takes some out. That's safe, since fewer
// pixels only lower the screen's limit, and the fillers that stand in for them add nothing to the
// count (or else white is so low that every pixel is clipped). So a channel that's skipped is never
// used, as fillers.totals_are_measured proves.
fn may_be_usable(clipped: Int, grid: Grid) -> Bool {
  clipped <= screen.max_clipped((grid.width / 2) * (grid.height / 2))
}

fn clipped_count(totals: PairSums, channel: Channel) -> Int {
  totals.of_channel(channel).at_white + totals.of_channel(channel).at_zero
}

// `top` is the corner's row in its cell, and `parity` is its column.
fn corner_sums(grid: Grid, first: [u8], second: [u8], top: Size, parity: Size) -> Sums {
  require first.size == second.size, parity < 2
  spec strip = Strip { grid, first, second, over: :clipped }
  claim every term: Term {
    result.get(term) == strip.total(term, top, parity, strip.height())
  }

  size = grid.row_bytes()
  var total = Sums {}
  for y in 0..first.size / size {
    invariant every term: Term { total.get(term) == strip.total(term, top, parity, y) }

    if y % 2 == top {
      at = y * size
      (a, b) = (first[at..at + size], second[at..at + size])
      prove strip.row(y) == Row { first: a, second: b, white: grid.white, over: :clipped }
      total = total.plus(row_sums(a, b, grid.white, parity))
    }
  }

  total
}

simd fn row_sums(first: [u8], second: [u8], white: u16, parity: Size) -> Sums {
  require first.size == second.size, parity < 2
  spec row = Row { first, second, white, over: :clipped }
  claim every term: Term { result.get(term) == row.total(term, parity, first.size / 2) }

  width = first.size / 2
  var total = Sums {}, start: Size = 0
  while start < width {
    invariant start <= width, start == width or start % 2 == 0

    // The blocks that were passed over had nothing to add.
    invariant every term: Term { total.get(term) == row.total(term, parity, start) }

    end = min(start + lanes, width)
    if end < start + lanes or has_clipped_pixel(first, second, start, white, parity) {
      for x in start..end {
        invariant every term: Term { total.get(term) == row.total(term, parity, x) }

        (a, b) = (first.load_le16(2 * x), second.load_le16(2 * x))
        if x % 2 == parity and is_pixel_clipped(a, b, white) {
          total = total.plus(Sums.of_pixel(a, b, white))
        }
      }
    }

    prove every term: Term { total.get(term) == row.total(term, parity, end) } by {
      if is_clear(row, parity, start, end) {
        clear_columns_add_nothing(row, term, parity, start, end)
      }
    }

    start = end
  }

  total
}

spec fn is_clear(row: Row, parity: Int, start: Int, end: Int) -> Bool {
  every x in start..end { x % 2 != parity or not row.is_clipped_at(x) }
}

proof fn clear_columns_add_nothing(row: Row, term: Term, parity: Int, start: Int, end: Int) {
  require row.over is :clipped, 0 <= start <= end, is_clear(row, parity, start, end)
  claim row.total(term, parity, end) == row.total(term, parity, start)

  if end > start { clear_columns_add_nothing(row, term, parity, start, end - 1) }
}

// Looks at the even or the odd columns of the block that begins at column `start`.
inline fn has_clipped_pixel(
  first: [u8],
  second: [u8],
  start: Size,
  white: u16,
  parity: Size,
) -> Bool {
  require 2 * (start + lanes) <= first.size, first.size == second.size, parity < 2
  claim if start % 2 == 0 and not result {
    is_clear(Row { first, second, white, over: :clipped }, parity, start, start + lanes)
  }

  var a = [u16(0); lanes], b = [u16(0); lanes]
  for k in 0..lanes { a[k] = first.load_le16(2 * (start + k)) }
  for k in 0..lanes { b[k] = second.load_le16(2 * (start + k)) }
  found = masks.bitmask_x64(k => is_pixel_clipped(a[k], b[k], white))
  wanted: u64 = if parity == 0 { 0x5555_5555_5555_5555 } else { 0xaaaa_aaaa_aaaa_aaaa }
  prove every k in 0..lanes {
    a[k] == pixel_at(first, start + k) and b[k] == pixel_at(second, start + k)
  }

  prove every k in 0..lanes {
    if k % 2 == parity and is_pixel_clipped(a[k], b[k], white) { (found & wanted) != 0 }
  }

  (found & wanted) != 0
}

inline fn is_pixel_clipped(a: u16, b: u16, white: u16) -> Bool {
  min(a, b) == 0 or max(a, b) >= white
}
