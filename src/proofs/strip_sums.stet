// Why a strip can be added two rows at a time.
part of strip_sums

pub proof fn sums_join(
  start: PairSums,
  earlier: PairSums,
  later: PairSums,
  upper: Strip,
  lower: Strip,
  whole: Strip,
  cut: Int,
) {
  require exact.is_cut(upper, lower, whole, 2 * cut)
  require adds_all(earlier, start, upper), adds_all(later, earlier, lower)
  claim adds_all(later, start, whole)

  exact.strips_add_up(upper, lower, whole, 2 * cut)
  exact.strips_add_up(upper.clipped(), lower.clipped(), whole.clipped(), 2 * cut)
  too_many_stay(earlier, later, lower)
}

proof fn too_many_stay(earlier: PairSums, later: PairSums, strip: Strip) {
  require later.adds_strip(earlier, strip)
  claim every channel: Channel {
    if has_too_many(earlier, strip.grid, channel) { has_too_many(later, strip.grid, channel) }
  }
}

pub proof fn rows_join(
  earlier: PairSums,
  later: PairSums,
  above: [CellRow],
  below: [CellRow],
  upper: Strip,
  lower: Strip,
  whole: Strip,
) {
  require exact.is_cut(upper, lower, whole, 2 * above.size), lower.first.size == lower.second.size
  require later.adds_strip(earlier, lower)
  require has_rows(earlier, above, upper), has_rows(later, below, lower)
  claim has_rows(later, above + below, whole)

  too_many_stay(earlier, later, lower)
  prove every channel: Channel {
    if not has_too_many(later, whole.grid, channel) { are_rows_of(above + below, whole, channel) }
  } by {
    if not has_too_many(later, whole.grid, channel) {
      channel_rows_join(above, below, upper, lower, whole, channel)
    }
  }
}

proof fn channel_rows_join(
  above: [CellRow],
  below: [CellRow],
  upper: Strip,
  lower: Strip,
  whole: Strip,
  channel: Channel,
) {
  require exact.is_cut(upper, lower, whole, 2 * above.size), lower.first.size == lower.second.size
  require are_rows_of(above, upper, channel), are_rows_of(below, lower, channel)
  claim are_rows_of(above + below, whole, channel)

  prove every y in 0..above.size + below.size {
    whole.cell_rows(y, y + 1)
      == if y < above.size {
        upper.cell_rows(y, y + 1)
      } else {
        lower.cell_rows(y - above.size, y - above.size + 1)
      }
  }
}

spec fn is_all_of(row: RowSums, totals: PairSums, channel: Channel) -> Bool {
  row.pixels == unclipped(totals, channel, :pixels)
    and row.gap == unclipped(totals, channel, :first) - unclipped(totals, channel, :second)
}

spec fn unclipped(totals: PairSums, channel: Channel, term: Term) -> Int {
  totals.get(channel, term) - totals.clipped_in(channel).get(term)
}

// What the rule says of a channel that has these rows and totals.
spec fn is_due(totals: PairSums, rows: [CellRow], black: u16, channel: Channel) -> Bool {
  has_bands(rows, channel, black, term => unclipped(totals, channel, term))
}

proof fn rows_show_banding(totals: PairSums, rows: [CellRow], frames: Frames, channel: Channel) {
  require are_measured_rows(rows, frames, channel)
  require totals.has_pixels_of(frames), totals.has_clipped_of(frames, channel)
  require totals.banded[Int(channel)] == is_due(totals, rows, frames.whole.grid.black, channel)
  claim knows_banding(totals, frames, channel)

  // The totals that were judged are the frames' own, less their clipped pixels.
  prove every term: Term {
    unclipped(totals, channel, term) == frames.unclipped(channel, term, 0, frames.region().height)
  }
}

pub proof fn same_banding(
  totals: PairSums,
  frames: Frames,
  other_totals: PairSums,
  other: Frames,
  channel: Channel,
) {
  require knows_banding(totals, frames, channel), knows_banding(other_totals, other, channel)
  require exact.have_same_totals(frames, other, channel)
  require frames.region() == other.region(), frames.whole.grid == other.whole.grid
  claim totals.banded[Int(channel)] == other_totals.banded[Int(channel)]

  prove every a: List<CellRow> {
    every b: List<CellRow> {
      if are_measured_rows(a, frames, channel) and are_measured_rows(b, other, channel) {
        a.map(row => row[Int(channel)]) == b.map(row => row[Int(channel)])
      }
    }
  }
}
