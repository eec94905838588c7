// How the sums behave when a frame is cut into bands, or has a fixed pattern added.
part of exact

// A frame can be summed a band at a time, if it's only cut after an even number of rows.
pub proof fn bands_add_up(upper: Band, lower: Band, whole: Band, cut: Int) {
  require is_cut(upper, lower, whole, cut), cut % 2 == 0
  claim every channel: Channel {
    every term: Term {
      whole.of_channel(channel, term)
        == upper.of_channel(channel, term) + lower.of_channel(channel, term)
    }
  } by {
    spec corner = corner_of(whole.grid.mosaic, channel)
    totals_add_up(upper, lower, whole, cut, term, corner / 2, corner % 2, whole.height())
  }

  prove upper.height() == cut and whole.height() == cut + lower.height()
}

spec fn is_cut(upper: Band, lower: Band, whole: Band, cut: Int) -> Bool {
  upper.grid == whole.grid
    and lower.grid == whole.grid
    and whole.first == upper.first + lower.first
    and whole.second == upper.second + lower.second
    and cut >= 0
    and upper.first.size == cut * 2 * whole.grid.width
    and upper.second.size == upper.first.size
}

proof fn totals_add_up(
  upper: Band,
  lower: Band,
  whole: Band,
  cut: Int,
  term: Term,
  top: Int,
  parity: Int,
  height: Int,
) {
  require is_cut(upper, lower, whole, cut), cut % 2 == 0, height >= 0
  claim whole.total(term, top, parity, height)
    == upper.total(term, top, parity, min(height, cut))
      + lower.total(term, top, parity, height - cut)

  if height > 0 {
    spec y = height - 1
    totals_add_up(upper, lower, whole, cut, term, top, parity, y)
    row_of_joined(upper.first, lower.first, 2 * whole.grid.width, cut, y)

    // And the same for the second frame.
    row_of_joined(upper.second, lower.second, 2 * whole.grid.width, cut, y)
    prove whole.row(y) == if y < cut { upper.row(y) } else { lower.row(y - cut) }
  }
}

proof fn row_of_joined(upper: [u8], lower: [u8], size: Int, cut: Int, y: Int) {
  require size > 0, y >= 0, upper.size == cut * size
  claim row_of(upper + lower, size, y)
    == if y < cut { row_of(upper, size, y) } else { row_of(lower, size, y - cut) }
}

pub proof fn pattern_cancels(a: Band, b: Band, channel: Channel) {
  require a.has_noise_of(b)
  claim same_differences(term => a.of_channel(channel, term), term => b.of_channel(channel, term))

  spec corner = corner_of(a.grid.mosaic, channel)
  pattern_cancels_in_rows(a, b, corner / 2, corner % 2, a.height())
}

spec fn same_differences(a: fn(Term) -> Int, b: fn(Term) -> Int) -> Bool {
  a(:pixels) == b(:pixels)
    and a(:squared_differences) == b(:squared_differences)
    and a(:first) - a(:second) == b(:first) - b(:second)
}

proof fn pattern_cancels_in_rows(a: Band, b: Band, top: Int, parity: Int, height: Int) {
  require a.has_noise_of(b), height <= a.height()
  claim same_differences(
    term => a.total(term, top, parity, height),
    term => b.total(term, top, parity, height),
  )

  if height > 0 {
    pattern_cancels_in_rows(a, b, top, parity, height - 1)
    pattern_cancels_in_row(a.row(height - 1), b.row(height - 1), parity, a.grid.width)
  }
}

proof fn pattern_cancels_in_row(a: Row, b: Row, parity: Int, width: Int) {
  require every x in 0..width { a.difference_at(x) == b.difference_at(x) }
  claim same_differences(term => a.total(term, parity, width), term => b.total(term, parity, width))

  if width > 0 { pattern_cancels_in_row(a, b, parity, width - 1) }
}
