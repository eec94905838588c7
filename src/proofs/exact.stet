// How the sums behave when a frame is cut into strips, has a fixed pattern added or has no
// clipping.
part of exact

// A frame can be summed a strip at a time, if it's only cut after an even number of rows.
pub proof fn strips_add_up(upper: Strip, lower: Strip, whole: Strip, cut: Int) {
  require is_cut(upper, lower, whole, cut), cut % 2 == 0
  claim every channel: Channel {
    every term: Term {
      whole.of_channel(channel, term)
        == upper.of_channel(channel, term) + lower.of_channel(channel, term)
    }
  } by {
    spec corner = corner_of(whole.grid.mosaic, channel)
    totals_add_up(upper, lower, whole, cut, term, corner / 2, corner % 2, whole.height())
  }

  prove upper.height() == cut and whole.height() == cut + lower.height()
}

pub spec fn is_cut(upper: Strip, lower: Strip, whole: Strip, cut: Int) -> Bool {
  upper.grid == whole.grid
    and lower.grid == whole.grid
    and upper.over == whole.over
    and lower.over == whole.over
    and whole.first == upper.first + lower.first
    and whole.second == upper.second + lower.second
    and cut >= 0
    and upper.first.size == cut * 2 * whole.grid.width
    and upper.second.size == upper.first.size
}

proof fn totals_add_up(
  upper: Strip,
  lower: Strip,
  whole: Strip,
  cut: Int,
  term: Term,
  top: Int,
  parity: Int,
  height: Int,
) {
  require is_cut(upper, lower, whole, cut), cut % 2 == 0, height >= 0
  claim whole.total(term, top, parity, height)
    == upper.total(term, top, parity, min(height, cut))
      + lower.total(term, top, parity, height - cut)

  if height > 0 {
    spec y = height - 1
    totals_add_up(upper, lower, whole, cut, term, top, parity, y)
    row_of_joined(upper.first, lower.first, 2 * whole.grid.width, cut, y)

    // And the same for the second frame.
    row_of_joined(upper.second, lower.second, 2 * whole.grid.width, cut, y)
    prove whole.row(y) == if y < cut { upper.row(y) } else { lower.row(y - cut) }
  }
}

proof fn row_of_joined(upper: [u8], lower: [u8], size: Int, cut: Int, y: Int) {
  require size > 0, y >= 0, upper.size == cut * size
  claim row_of(upper + lower, size, y)
    == if y < cut { row_of(upper, size, y) } else { row_of(lower, size, y - cut) }
}

pub proof fn row_of_slice(bytes: [u8], size: Int, from: Int, count: Int, y: Int) {
  require size > 0, from >= 0, 0 <= y < count, (from + count) * size <= bytes.size
  claim row_of(bytes[from * size..(from + count) * size], size, y) == row_of(bytes, size, from + y)
}

pub proof fn pattern_cancels(a: Strip, b: Strip, channel: Channel) {
  require a.has_noise_of(b)
  claim same_differences(term => a.of_channel(channel, term), term => b.of_channel(channel, term))

  spec corner = corner_of(a.grid.mosaic, channel)
  pattern_cancels_in_rows(a, b, corner / 2, corner % 2, a.height())
}

spec fn same_differences(a: fn(Term) -> Int, b: fn(Term) -> Int) -> Bool {
  a(:pixels) == b(:pixels)
    and a(:squared_differences) == b(:squared_differences)
    and a(:first) - a(:second) == b(:first) - b(:second)
}

proof fn pattern_cancels_in_rows(a: Strip, b: Strip, top: Int, parity: Int, height: Int) {
  require a.has_noise_of(b), height <= a.height()
  claim same_differences(
    term => a.total(term, top, parity, height),
    term => b.total(term, top, parity, height),
  )

  if height > 0 {
    pattern_cancels_in_rows(a, b, top, parity, height - 1)
    pattern_cancels_in_row(a.row(height - 1), b.row(height - 1), parity, a.grid.width)
  }
}

proof fn pattern_cancels_in_row(a: Row, b: Row, parity: Int, width: Int) {
  require a.over == b.over, every x in 0..width { a.has_noise_of(b, x) }
  claim same_differences(term => a.total(term, parity, width), term => b.total(term, parity, width))

  if width > 0 { pattern_cancels_in_row(a, b, parity, width - 1) }
}

pub proof fn nothing_is_clipped(strip: Strip, channel: Channel) {
  require strip.of_channel(channel, :at_white) + strip.of_channel(channel, :at_zero) <= 0
  claim every term: Term { strip.clipped().of_channel(channel, term) == 0 } by {
    spec corner = corner_of(strip.grid.mosaic, channel)
    nothing_is_clipped_in_rows(strip, term, corner / 2, corner % 2, strip.height())
  }
}

proof fn nothing_is_clipped_in_rows(strip: Strip, term: Term, top: Int, parity: Int, height: Int) {
  require strip.total(:at_white, top, parity, height) + strip.total(:at_zero, top, parity, height)
    == 0
  claim strip.clipped().total(term, top, parity, height) == 0

  if height > 0 {
    spec y = height - 1
    nothing_is_clipped_in_rows(strip, term, top, parity, y)
    if y % 2 == top {
      nothing_is_clipped_in_row(strip.row(y), term, parity, strip.grid.width)
    }
  }
}

proof fn nothing_is_clipped_in_row(row: Row, term: Term, parity: Int, width: Int) {
  require row.total(:at_white, parity, width) + row.total(:at_zero, parity, width) == 0
  claim Row { ..row, over: :clipped }.total(term, parity, width) == 0

  if width > 0 { nothing_is_clipped_in_row(row, term, parity, width - 1) }
}

// Each color has a quarter of a frame's pixels.
pub proof fn channel_size(strip: Strip, channel: Channel) {
  require strip.over is :every_pixel, strip.height() == strip.grid.height
  claim 4 * strip.of_channel(channel, :pixels) == strip.grid.width * strip.grid.height

  spec corner = corner_of(strip.grid.mosaic, channel)
  corner_size(strip, corner / 2, corner % 2, strip.grid.height / 2)
}

proof fn corner_size(strip: Strip, top: Int, parity: Int, cell_rows: Int) {
  require strip.over is :every_pixel, 0 <= top < 2, 0 <= parity < 2, cell_rows >= 0
  claim 2 * strip.total(:pixels, top, parity, 2 * cell_rows) == strip.grid.width * cell_rows

  if cell_rows > 0 { corner_size(strip, top, parity, cell_rows - 1) }
}

pub spec fn have_same_totals(a: Frames, b: Frames, channel: Channel) -> Bool {
  every term: Term {
    every to in 0..a.region().height + 1 {
      every from in 0..to + 1 {
        a.total(channel, term, from, to) == b.total(channel, term, from, to)
          and a.clipped().total(channel, term, from, to)
            == b.clipped().total(channel, term, from, to)
      }
    }
  }
}

pub proof fn same_totals(a: Frames, b: Frames, channel: Channel) {
  require a.has_measured_pixels_of(b)
  claim have_same_totals(a, b, channel)

  prove every y in 0..a.region().height {
    every x in 0..a.region().width {
      a.clipped().values_at(x, y) == a.values_at(x, y)
        and b.clipped().values_at(x, y) == b.values_at(x, y)
    }
  }

  prove every term: Term {
    every to in 0..a.region().height + 1 {
      every from in 0..to + 1 {
        a.total(channel, term, from, to) == b.total(channel, term, from, to)
          and a.clipped().total(channel, term, from, to)
            == b.clipped().total(channel, term, from, to)
      }
    }
  } by {
    same_rows(a, b, channel, term, from, to)
    same_rows(a.clipped(), b.clipped(), channel, term, from, to)
  }
}

proof fn same_rows(a: Frames, b: Frames, channel: Channel, term: Term, from: Int, to: Int) {
  require a.has_measured_pixels_of(b), 0 <= from <= to <= a.region().height
  claim a.total(channel, term, from, to) == b.total(channel, term, from, to)

  if to > from {
    same_rows(a, b, channel, term, from, to - 1)
    same_columns(a, b, channel, term, to - 1, a.region().width)
  }
}

proof fn same_columns(a: Frames, b: Frames, channel: Channel, term: Term, y: Int, width: Int) {
  require a.has_measured_pixels_of(b), 0 <= y < a.region().height, width <= a.region().width
  claim a.row_total(channel, term, y, width) == b.row_total(channel, term, y, width)

  if width > 0 { same_columns(a, b, channel, term, y, width - 1) }
}

pub proof fn same_step(a: Frames, b: Frames, channel: Channel, one: Step, other: Step) {
  require a.has_measured_pixels_of(b), a.has_step(channel, one), b.has_step(channel, other)
  claim one == other

  prove every shift: Shift {
    a.is_in_steps(channel, shift) == b.is_in_steps(channel, shift)
  } by {
    prove every y in 0..a.region().height {
      every x in 0..a.region().width {
        a.is_in_steps_at(channel, shift, x, y) == b.is_in_steps_at(channel, shift, x, y)
      }
    }
  }
}

// A strip is in steps just if both of its parts are.
pub proof fn steps_join(upper: Strip, lower: Strip, whole: Strip, cut: Int) {
  require is_cut(upper, lower, whole, cut), cut % 2 == 0
  claim every shift: Shift {
    every corner in 0..4 {
      whole.is_in_steps(shift, corner, whole.height())
        == (upper.is_in_steps(shift, corner, upper.height())
          and lower.is_in_steps(shift, corner, lower.height()))
    }
  } by {
    steps_join_in_rows(upper, lower, whole, cut, shift, corner, whole.height())
  }

  prove upper.height() == cut and whole.height() == cut + lower.height()
}

proof fn steps_join_in_rows(
  upper: Strip,
  lower: Strip,
  whole: Strip,
  cut: Int,
  shift: Shift,
  corner: Int,
  height: Int,
) {
  require is_cut(upper, lower, whole, cut), cut % 2 == 0, height >= 0
  claim whole.is_in_steps(shift, corner, height)
    == (upper.is_in_steps(shift, corner, min(height, cut))
      and lower.is_in_steps(shift, corner, height - cut))

  if height > 0 {
    spec y = height - 1
    steps_join_in_rows(upper, lower, whole, cut, shift, corner, y)
    prove whole.row(y) == if y < cut { upper.row(y) } else { lower.row(y - cut) }
  }
}
