// The sums of sums.stet, by vectors. narrow_sums.stet is quicker, and does the strips that it can.
// The rest are done here, 16 pixels at a time.
//
// A row alternates between two colors, so even lanes only ever see one and odd lanes the other, and
// nothing has to be shuffled. The lanes are emptied after each row. That's under 4,096 vectors, so
// a 32-bit lane has room for a row's 16-bit terms.
part proofs/vector_sums

import cpu/simd512
import ./exact { Row, Strip, Term, corner_of, pixel_at }
import ./frame { Channel, Grid }
import ./narrow_sums
import ./sums { PairSums, Sums, are_columns }

const lanes = 16
const vector_bytes = 2 * lanes

// Adds a strip of rows from each frame. The strip starts on an even row.
pub fn add_strip(edit totals: PairSums, grid: Grid, first: [u8], second: [u8]) {
  require first.size == second.size
  spec strip = Strip { grid, first, second }
  proved require strip.fits_a_frame()
  claim totals.adds_strip(old totals, strip)
  claim same as sums.add_strip_plainly

  // The plain code's totals fit an Int, so these can't overflow on their way to the same ones.
  spec plain = sums.add_strip_plainly.after(strip.height()).totals
  prove plain.adds_strip(totals, strip)

  for top in 0..2 {
    invariant every channel: Channel {
      every term: Term {
        added = if corner_of(grid.mosaic, channel) < 2 * top {
          strip.of_channel(channel, term)
        } else {
          0
        }

        totals.get(channel, term) == (old totals).get(channel, term) + added
      }
    }

    (even, odd) = narrow_sums.alternate_rows(grid, first, second, top)
      else alternate_rows(grid, first, second, top)
    spec left = grid.mosaic.cell[2 * top]
    spec right = grid.mosaic.cell[2 * top + 1]
    prove corner_of(grid.mosaic, left) == 2 * top and corner_of(grid.mosaic, right) == 2 * top + 1
    prove every term: Term {
      totals.get(left, term) + even.get(term) == plain.get(left, term)
    }

    prove every term: Term {
      totals.get(right, term) + odd.get(term) == plain.get(right, term)
    }

    proof sums.known_total_fits(plain.of_channel(left), totals.of_channel(left), even)
    totals.add(grid.mosaic.cell[2 * top], even)
    proof sums.known_total_fits(plain.of_channel(right), totals.of_channel(right), odd)
    totals.add(grid.mosaic.cell[2 * top + 1], odd)
  }
}

// Adds up `row_sums` for every second row of a strip, from row `top` on.
fn alternate_rows(grid: Grid, first: [u8], second: [u8], top: Size) -> (Sums, Sums) {
  spec strip = Strip { grid, first, second }
  proved require strip.fits_a_frame(), top < 2
  claim never panics
  claim are_columns(result, strip, top, strip.height())

  size = grid.row_bytes()
  var evens = Sums {}, odds = Sums {}
  for y in top..first.size / size by 2 {
    invariant are_columns((evens, odds), strip, top, y)

    at = y * size
    (even, odd) = row_sums(first[at..at + size], second[at..at + size], grid.white)
    prove y % 2 == top
    prove strip.row(y)
      == Row { first: first[at..at + size], second: second[at..at + size], white: grid.white }
    proof sums.total_fits(evens, even)
    proof sums.total_fits(odds, odd)
    (evens, odds) = (evens.plus(even), odds.plus(odd))
    prove are_columns((evens, odds), strip, top, y + 1)
  }

  (evens, odds)
}

// Returns the sums of a row's even columns, and those of its odd ones.
simd fn row_sums(first: [u8], second: [u8], white: u16) -> (Sums, Sums) {
  require first.size == second.size, first.size < 4096 * vector_bytes
  spec row = Row { first, second, white }
  claim never panics
  claim every term: Term {
    result.0.get(term) == row.total(term, 0, first.size / 2)
      and result.1.get(term) == row.total(term, 1, first.size / 2)
  }

  simd512.enable()  // The compiler doesn't choose it by itself for lanes that are in a record.
  var totals = Lanes {}
  vectors = first.size / vector_bytes
  for vector in 0..vectors {
    // No lane has lost anything by wrapping.
    invariant totals.vectors == vector and totals.has_room()

    // The even lanes have the even columns so far, and the odd lanes the odd ones.
    invariant every term: Term {
      every parity in 0..2 {
        totals.sum(term, parity, lanes) == row.total(term, parity, vector * lanes)
      }
    }

    at = vector * vector_bytes
    var a = [u16(0); lanes], b = [u16(0); lanes]
    for k in 0..lanes { a[k] = first.load_le16(at + 2 * k) }
    for k in 0..lanes { b[k] = second.load_le16(at + 2 * k) }
    spec earlier = totals
    totals.add(a, b, white)
    prove every k in 0..lanes {
      a[k] == pixel_at(first, vector * lanes + k) and b[k] == pixel_at(second, vector * lanes + k)
    }

    prove every term: Term {
      every parity in 0..2 {
        totals.sum(term, parity, lanes) == row.total(term, parity, vector * lanes + lanes)
      }
    } by {
      lanes_follow_columns(earlier, totals, row, vector * lanes, term, parity, lanes)
    }
  }

  var columns = [Sums {}; 2]
  for k in 0..lanes {
    invariant every term: Term {
      every parity in 0..2 { columns[parity].get(term) == totals.sum(term, parity, k) }
    }

    columns[k % 2] = columns[k % 2].plus(totals.lane(k))
  }

  for x in vectors * lanes..first.size / 2 {
    invariant every term: Term {
      every parity in 0..2 { columns[parity].get(term) == row.total(term, parity, x) }
    }

    pixel = Sums.of_pixel(first.load_le16(2 * x), second.load_le16(2 * x), white)
    columns[x % 2] = columns[x % 2].plus(pixel)
  }

  (columns[0], columns[1])
}

// The sums of a row's whole vectors.
data Lanes {
  vectors: Size = 0,
  firsts: [u32; lanes] = [0; lanes],
  seconds: [u32; lanes] = [0; lanes],
  squares: [u32; lanes] = [0; lanes],
  square_tops: [u32; lanes] = [0; lanes],
  products: [u32; lanes] = [0; lanes],
  product_tops: [u32; lanes] = [0; lanes],
  at_white: [u16; lanes] = [0; lanes],
  at_zero: [u16; lanes] = [0; lanes],
}

inline fn Lanes.add(edit self, a: [u16; lanes], b: [u16; lanes], white: u16) {
  proved require @vectors < 4096, @has_room()
  claim @vectors == old @vectors + 1, @has_room()
  claim every k in 0..lanes {
    every term: Term {
      @lane(k).get(term) == (old self).lane(k).get(term) + term.of_pixel(a[k], b[k], white)
    }
  }

  @vectors += 1
  for k in 0..lanes {
    @at_white[k] = @at_white[k] +% u16(a[k] >= white) +% u16(b[k] >= white)
    @at_zero[k] = @at_zero[k] +% u16(a[k] == 0) +% u16(b[k] == 0)
  }

  for k in 0..lanes {
    distance = u32(max(a[k], b[k]) - min(a[k], b[k]))
    @firsts[k] = @firsts[k] +% u32(a[k])
    @seconds[k] = @seconds[k] +% u32(b[k])
    add_wide(edit @squares[k], edit @square_tops[k], distance * distance)
    add_wide(edit @products[k], edit @product_tops[k], u32(a[k]) * u32(b[k]))
  }
}

inline fn Lanes.lane(self, k: Size) -> Sums {
  require k < lanes
  claim every term: Term { 0 <= result.get(term) <= 1 << 56 }

  Sums {
    pixels: @vectors,
    first: @firsts[k],
    second: @seconds[k],
    squared_differences: unwrapped(@squares[k], @square_tops[k]),
    products: unwrapped(@products[k], @product_tops[k]),
    at_white: @at_white[k],
    at_zero: @at_zero[k],
  }
}

// Adds a 32-bit term to a sum that's kept as `unwrapped` reads it.
inline fn add_wide(edit wrapped: u32, edit tops: u32, term: u32) {
  proved require halves_within(wrapped, tops, 1 << 30)
  claim tops == old tops + term / 65_536
  claim unwrapped(wrapped, tops) == unwrapped(old wrapped, old tops) + term

  wrapped = wrapped +% term
  tops = tops +% (term >> 16)
}

// Recovers a sum of 32-bit terms from its low 32 bits and the sum of the terms' top halves. What's
// left without the tops is the sum of the bottom halves, which is too small to have wrapped.
inline fn unwrapped(wrapped: u32, tops: u32) -> Int {
  65_536 * Int(tops) + Int(wrapped -% (tops *% 65_536))
}
