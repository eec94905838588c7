// Each row lists its pixels' differences. The pair's mean is `signal` DN above black.
fn is_banded_at(differences: [List<Int>], width: Int, signal: Int = 100) -> Bool {
  all = differences.flat_map(row => row)
  levels = 2 * (1000 + signal) * all.size
  sums = Sums {
    pixels: all.size,
    first: (levels + all.sum()) / 2,
    second: (levels - all.sum()) / 2,
    squared_differences: all.sum(difference => difference * difference),
  }

  rows = differences.map(row => RowSums { pixels: row.size, gap: row.sum() })
  is_banded(rows, width, sums, 1000)
}

// Two rows whose means are `height` and minus that, so V is its square. The rest of the variance is
// the square of `noise`.
fn two_rows(width: Size, height: Int, noise: Int) -> List<List<Int>> {
  [height, -height].map(mean => {
    List.filled_by(width, x => if x % 2 == 0 { mean + noise } else { mean - noise })
  })
}

test "V has to be over 10% of the variance, and just 10% isn't" {
  expect not is_banded_at(two_rows(100, 100, 300), 100)
  expect is_banded_at(two_rows(100, 100, 299), 100)
}

// With 26 pixels in 2 rows, five times chance's share is 20%, which is 676 of 3,380 here.
test "the share has to be over five times chance's, and just that isn't" {
  tied =
    [26, -26].map(mean => [mean + 130, mean - 130, mean + 26, mean - 26] + List.filled(9, mean))
  expect not is_banded_at(tied, 13)
  expect is_banded_at(tied.map(row => row.map(one => one + if row[12] > 0 { 1 } else { -1 })), 13)
}

test "V's root has to be over 0.1% of the signal, and just 0.1% isn't" {
  expect not is_banded_at(two_rows(100, 3, 1), 100, signal: 3000)
  expect is_banded_at(two_rows(100, 3, 1), 100, signal: 2999)
  expect is_banded_at(two_rows(1000, 1, 1), 1000, signal: each(0, -1000))
}

test "a row that's all clipped doesn't count toward chance" {
  expect is_banded_at(two_rows(6, 1, 1) + [[]], 6)
  expect not is_banded_at(two_rows(6, 1, 1) + [[0]], 6)
}

test "rows that have lost pixels are judged exactly too" {
  lost = 2 * each(0..10)
  (longer, shorter) = (100 - lost, 78 - lost)
  expect not is_banded_at(two_rows(longer, 100, 300) + two_rows(shorter, 100, 300), 100)
  expect is_banded_at(two_rows(longer, 100, 300) + two_rows(shorter, 100, 299), 100)
}

test "an even change of light, one row or one pixel is no banding" {
  expect not is_banded_at([List.filled(100, 8), List.filled(99, 8)], 100)
  expect not is_banded_at(two_rows(100, 8, 1).first_items(1), 100)
  expect not is_banded_at([[8]], 1)
}

test "the largest frame's rows don't overflow" {
  (side, most) = (32_767, 65_533)
  rows = List.filled_by(side, y => RowSums { pixels: side, gap: side * most * (1 - y % 2 * 2) })
  sums = Sums {
    pixels: side * side,
    first: side * (side + 16_384 * most),
    second: side * (side + 16_383 * most),
    squared_differences: side * side * most * most,
  }

  expect is_banded(rows, side, sums, 0)
}
