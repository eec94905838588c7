// Why strips join up into a cutout, whose sums without its fillers are the measured pixels'.
part of cutout_sums

spec fn is_strip_of(strip: Strip, grid: Grid, rows: Int) -> Bool {
  strip.grid == grid
    and strip.over is :every_pixel
    and strip.first.size == rows * grid.row_bytes()
    and strip.second.size == strip.first.size
}

proof fn strips_join(upper: Strip, lower: Strip, whole: Strip, above: Int, below: Int) {
  require is_strip_of(upper, whole.grid, above), is_strip_of(lower, whole.grid, below)
  require above >= 0, 0 <= below <= 65_534, below % 2 == 0, whole.over is :every_pixel
  require whole.first == upper.first + lower.first, whole.second == upper.second + lower.second
  claim is_strip_of(whole, whole.grid, above + below), exact.is_cut(upper, lower, whole, above)
  claim lower.fits_a_frame(), lower.first.size % (2 * whole.grid.row_bytes()) == 0
}

// Whether these are the sums of a whole cutout, with its fillers still in.
spec fn are_filled_sums(filled: PairSums, cutout: Strip, area: Area, grid: Grid) -> Bool {
  cutout.grid == grid
    and cutout.over is :every_pixel
    and (area.listed.is_empty() or area.listed.size == grid.height)
    and strip_sums.adds_all(filled, PairSums(), cutout)
}

// All that the search for bands needs to know.
spec fn has_measured_rows(totals: PairSums, rows: [CellRow], frames: Frames) -> Bool {
  totals.has_pixels_of(frames) and every channel: Channel {
    screen.has_clipping(totals.of_channel(channel))
      or (totals.has_clipped_of(frames, channel)
        and strip_sums.are_measured_rows(rows, frames, channel))
  }
}

proof fn lit_sums_are_measured(
  totals: PairSums,
  filled: PairSums,
  rows: [CellRow],
  filled_rows: [CellRow],
  cutout: Strip,
  frames: Frames,
) {
  spec (area, grid) = (frames.area, cutout.grid)

  require is_cutout_of(cutout, frames, area), are_filled_sums(filled, cutout, area, grid)
  require fillers.are_without_fillers(totals, filled, area, grid)
  require strip_sums.has_rows(filled, filled_rows, cutout)
  require rows.size == filled_rows.size, 2 * rows.size == grid.height
  require every y, row in rows {
    fillers.is_without_fillers(row, filled_rows[y], area, grid, y)
  }

  claim has_measured_rows(totals, rows, frames)

  every_channel_is_measured(totals, filled, cutout, frames)
  prove every channel: Channel {
    if not screen.has_clipping(totals.of_channel(channel)) {
      strip_sums.are_measured_rows(rows, frames, channel)
    }
  } by {
    fillers.totals_are_measured(totals, filled, cutout, frames, channel)
    fillers.rows_are_measured(rows, filled_rows, cutout, frames, channel)
  }
}

proof fn dark_sums_are_measured(
  totals: PairSums,
  filled: PairSums,
  search: StepSearch,
  cutout: Strip,
  frames: Frames,
) {
  spec (area, grid) = (frames.area, cutout.grid)

  require is_cutout_of(cutout, frames, area), are_filled_sums(filled, cutout, area, grid)
  require fillers.are_without_fillers(totals, filled, area, grid), search.is_of(cutout)
  require every channel: Channel {
    totals.steps[Int(channel)] == search.step_of(exact.corner_of(grid.mosaic, channel))
  }

  claim are_measured(totals, frames, false)

  every_channel_is_measured(totals, filled, cutout, frames)
  prove every channel: Channel { frames.has_step(channel, totals.steps[Int(channel)]) } by {
    fillers.steps_are_measured(search, cutout, frames, channel)
  }
}

proof fn every_channel_is_measured(
  totals: PairSums,
  filled: PairSums,
  cutout: Strip,
  frames: Frames,
) {
  spec (area, grid) = (frames.area, cutout.grid)

  require is_cutout_of(cutout, frames, area), are_filled_sums(filled, cutout, area, grid)
  require fillers.are_without_fillers(totals, filled, area, grid)

  claim every channel: Channel {
    (every term: Term {
      totals.get(channel, term) == frames.of_channel(channel, term)
    })
      and (screen.has_clipping(totals.of_channel(channel))
        or totals.has_clipped_of(frames, channel))
  } by {
    fillers.totals_are_measured(totals, filled, cutout, frames, channel)
  }
}
