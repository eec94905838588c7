// The sums of sums.stet, by vectors. narrow_sums.stet is quicker, and does the bands that it can.
// The rest are done here, 16 pixels at a time.
//
// A row alternates between two colors, so even lanes only ever see one and odd lanes the other, and
// nothing has to be shuffled. The lanes are emptied after each row. That's under 4,096 vectors, so
// a 32-bit lane has room for a row's 16-bit terms.
import ./frame { Grid }
import ./narrow_sums
import ./sums { PairSums, Sums }

const lanes = 16
const vector_bytes = 2 * lanes

// Adds a band of rows from each frame. The band starts on an even row.
pub fn add_band(edit totals: PairSums, grid: Grid, first: [u8], second: [u8]) {
  require first.size == second.size
  tested claim same as sums.add_band_plainly

  for top in 0..2 {
    (even, odd) = narrow_sums.alternate_rows(grid, first, second, top)
      else alternate_rows(grid, first, second, top)
    totals.add(grid.mosaic.cell[2 * top], even)
    totals.add(grid.mosaic.cell[2 * top + 1], odd)
  }
}

// Adds up `row_sums` for every second row of a band, from row `top` on.
fn alternate_rows(grid: Grid, first: [u8], second: [u8], top: Size) -> (Sums, Sums) {
  size = grid.row_bytes()
  var evens = Sums {}, odds = Sums {}
  for y in top..first.size / size by 2 {
    at = y * size
    (even, odd) = row_sums(first[at..at + size], second[at..at + size], grid.white)
    (evens, odds) = (evens.plus(even), odds.plus(odd))
  }

  (evens, odds)
}

// Returns the sums of a row's even columns, and those of its odd ones.
simd fn row_sums(first: [u8], second: [u8], white: u16) -> (Sums, Sums) {
  require first.size == second.size, first.size < 4096 * vector_bytes

  var firsts = [u32(0); lanes], seconds = [u32(0); lanes]
  var squares = [u32(0); lanes], square_tops = [u32(0); lanes]
  var products = [u32(0); lanes], product_tops = [u32(0); lanes]
  var at_white = [u16(0); lanes], at_zero = [u16(0); lanes]

  vectors = first.size / vector_bytes
  for vector in 0..vectors {
    at = vector * vector_bytes
    var a = [u16(0); lanes], b = [u16(0); lanes]
    for k in 0..lanes { a[k] = first.load_le16(at + 2 * k) }
    for k in 0..lanes { b[k] = second.load_le16(at + 2 * k) }

    for k in 0..lanes {
      at_white[k] = at_white[k] +% u16(a[k] >= white) +% u16(b[k] >= white)
      at_zero[k] = at_zero[k] +% u16(a[k] == 0) +% u16(b[k] == 0)
    }

    for k in 0..lanes {
      distance = u32(max(a[k], b[k]) - min(a[k], b[k]))
      square = distance * distance
      product = u32(a[k]) * u32(b[k])
      firsts[k] = firsts[k] +% u32(a[k])
      seconds[k] = seconds[k] +% u32(b[k])
      squares[k] = squares[k] +% square
      square_tops[k] = square_tops[k] +% (square >> 16)
      products[k] = products[k] +% product
      product_tops[k] = product_tops[k] +% (product >> 16)
    }
  }

  var columns = [Sums {}; 2]
  for k in 0..lanes {
    columns[k % 2] = columns[k % 2].plus(Sums {
      pixels: vectors,
      first: firsts[k],
      second: seconds[k],
      squared_differences: unwrapped(squares[k], square_tops[k]),
      products: unwrapped(products[k], product_tops[k]),
      at_white: at_white[k],
      at_zero: at_zero[k],
    })
  }

  for x in vectors * lanes..first.size / 2 {
    pixel = Sums.of_pixel(first.load_le16(2 * x), second.load_le16(2 * x), white)
    columns[x % 2] = columns[x % 2].plus(pixel)
  }

  (columns[0], columns[1])
}

// Recovers a sum of 32-bit terms from its low 32 bits and the sum of the terms' top halves. What's
// left without the tops is the sum of the bottom halves, which is too small to have wrapped.
inline fn unwrapped(wrapped: u32, tops: u32) -> Int {
  65_536 * Int(tops) + Int(wrapped -% (tops *% 65_536))
}
