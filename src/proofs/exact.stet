// Why a frame's sums can be added up from those of its bands.
part of exact

// A frame can be summed a band at a time, if it's only cut after an even number of rows.
pub proof fn bands_add_up(upper: Band, lower: Band, whole: Band, cut: Int) {
  require is_cut(upper, lower, whole, cut), cut % 2 == 0
  claim every channel: Channel {
    every term: Term {
      whole.of_channel(channel, term)
        == upper.of_channel(channel, term) + lower.of_channel(channel, term)
    }
  } by {
    spec corner = corner_of(whole.grid.mosaic, channel)
    totals_add_up(upper, lower, whole, cut, term, corner / 2, corner % 2, whole.height())
  }

  prove upper.height() == cut and whole.height() == cut + lower.height()
}

spec fn is_cut(upper: Band, lower: Band, whole: Band, cut: Int) -> Bool {
  upper.grid == whole.grid
    and lower.grid == whole.grid
    and whole.first == upper.first + lower.first
    and whole.second == upper.second + lower.second
    and cut >= 0
    and upper.first.size == cut * 2 * whole.grid.width
    and upper.second.size == upper.first.size
}

proof fn totals_add_up(
  upper: Band,
  lower: Band,
  whole: Band,
  cut: Int,
  term: Term,
  top: Int,
  parity: Int,
  height: Int,
) {
  require is_cut(upper, lower, whole, cut), cut % 2 == 0, height >= 0
  claim whole.total(term, top, parity, height)
    == upper.total(term, top, parity, min(height, cut))
      + lower.total(term, top, parity, height - cut)

  if height > 0 {
    spec y = height - 1
    totals_add_up(upper, lower, whole, cut, term, top, parity, y)
    row_of_joined(upper.first, lower.first, 2 * whole.grid.width, cut, y)
    row_of_joined(upper.second, lower.second, 2 * whole.grid.width, cut, y)
    prove whole.row(y) == if y < cut { upper.row(y) } else { lower.row(y - cut) }
  }
}

proof fn row_of_joined(upper: [u8], lower: [u8], size: Int, cut: Int, y: Int) {
  require size > 0, y >= 0, upper.size == cut * size
  claim row_of(upper + lower, size, y)
    == if y < cut { row_of(upper, size, y) } else { row_of(lower, size, y - cut) }
}
