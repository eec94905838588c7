// Finds the bands that a flickering lamp leaves, which make whole rows differ between two frames.
// The arithmetic is exact, so a channel that's just at a limit isn't rounded over it.
part proofs/flicker

import big { Integer }
import ./sums { Sums }

// One row of a channel, without its clipped pixels. `gap` is the sum of their differences.
pub data RowSums { pixels: Int, gap: Int }

// The same for all of its rows. `levels` is the sum of both frames' pixels.
pub spec data Overall { pixels: Int, gap: Int, squared_differences: Int, levels: Int }

// The rule on bands, under "Mismatched lighting" in NOTES.md, for a channel that has these rows,
// and these sums in all. V is the variance of the pixels' differences once each is replaced by its
// row's mean.
pub spec fn has_bands(rows: [RowSums], sums: Overall, black: u16) -> Bool {
  opaque

  (n, gap) = (sums.pixels, sums.gap)
  squares = squared_means(rows, rows.size)

  // V and the differences' variance, times n^2, and the mean signal, times 2n.
  v = squares.times_less(n, gap * gap)
  variance = n * sums.squared_differences - gap * gap
  signal = sums.levels - 2 * black * n
  v.is_over_limits(variance, signal, rows.count(row => row.pixels > 0), n)
}

// Whether V is over 10% of the variance, and over five times chance's share of it, and its root is
// over 0.1% of the signal.
spec fn Ratio.is_over_limits(self, variance: Int, signal: Int, rows: Int, pixels: Int) -> Bool {
  opaque

  @exceeds(variance, 10)
    and @exceeds(5 * (rows - 1) * variance, pixels - 1)
    and (signal < 0 or @exceeds(signal * signal, 2000 * 2000))
}

// Adds up the square of its row's mean difference, for each pixel of the first `count` rows.
spec fn squared_means(rows: [RowSums], count: Int) -> Ratio {
  claim result.under > 0

  if count <= 0 or count > rows.size { return Ratio { over: 0, under: 1 } }
  (above, row) = (squared_means(rows, count - 1), rows[count - 1])
  if row.pixels > 0 { above.plus(row.gap * row.gap, row.pixels) } else { above }
}

// `sums` are of the same pixels as `rows`. A row with nothing clipped has `width` of them.
pub fn is_banded(rows: [RowSums], width: Int, sums: Sums, black: u16) -> Bool {
  require width > 0
  claim result == has_bands(rows, overall(sums), black)

  // These are scaled as in `has_bands`.
  (n, gap) = (sums.pixels, i128(sums.first - sums.second))
  v = sum_squared_means(rows, width).times_less(n, gap * gap)
  variance = i128(n) * sums.squared_differences - gap * gap
  signal = i128(sums.first) + sums.second - 2 * i128(black) * n
  v.is_over_limits(variance, signal, rows.count(row => row.pixels > 0), n)
}

// Nearly all rows are whole, and those share a denominator, so they need no big arithmetic.
fn sum_squared_means(rows: [RowSums], width: Int) -> Fraction {
  require width > 0
  claim result.ratio().equals(squared_means(rows, rows.size))

  var whole: i128 = 0, total = Fraction { over: Integer.from_int(0), under: Integer.from_int(1) }
  for at, row in rows {
    invariant total.ratio().plus(whole, width).equals(squared_means(rows, at))

    square = i128(row.gap) * row.gap
    spec earlier = total.ratio()
    if row.pixels == width {
      whole += square
    } else if row.pixels > 0 {
      total.add(square, row.pixels)
      proof other_row_adds(
        earlier,
        total.ratio(),
        whole,
        width,
        square,
        row.pixels,
        squared_means(rows, at),
      )
    }
  }

  total.add(whole, width)
  total
}

data Fraction { over: Integer, under: Integer }

// The denominator only grows for a factor that it lacks.
fn Fraction.add(edit self, over: i128, under: Int) {
  proved require @ratio().under > 0, under > 0
  claim @ratio().equals((old self).ratio().plus(over, under))

  added = Integer.from_i128(over)
  parts = @under.div_rem_floor(Integer.from_int(under)) else panic("it isn't zero")
  if parts.remainder.is_zero() {
    @over = @over.add(added.mul(parts.quotient))
  } else {
    @over = @over.mul_int(under).add(added.mul(@under))
    @under = @under.mul_int(under)
  }
}

fn Fraction.times_less(self, factor: Int, less: i128) -> Fraction {
  claim every exact: Ratio {
    if @ratio().equals(exact) { result.ratio().equals(exact.times_less(factor, less)) }
  }

  Fraction { over: @over.mul_int(factor).sub(@under.mul(Integer.from_i128(less))), under: @under }
}

fn Fraction.is_over_limits(self, variance: i128, signal: i128, rows: Int, pixels: Int) -> Bool {
  claim every exact: Ratio {
    if @ratio().equals(exact) {
      result == exact.is_over_limits(variance, signal, rows, pixels)
    }
  } by {
    // Equal fractions are on the same side of each limit.
    same_comparison(@ratio(), exact, variance, 10)
    same_comparison(@ratio(), exact, 5 * (rows - 1) * variance, pixels - 1)
    same_comparison(@ratio(), exact, signal * signal, 2000 * 2000)
  }

  @exceeds(variance, 10)
    and @exceeds(5 * (rows - 1) * variance, pixels - 1)
    and (signal < 0 or @exceeds(signal * signal, 2000 * 2000))
}

fn Fraction.exceeds(self, over: i128, under: Int) -> Bool {
  claim result == @ratio().exceeds(over, under)

  @over.mul_int(under).compare(Integer.from_i128(over).mul(@under)) > 0
}
