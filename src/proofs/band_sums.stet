// Why a band can be added two rows at a time.
part of band_sums

pub proof fn sums_join(
  start: PairSums,
  earlier: PairSums,
  later: PairSums,
  upper: Band,
  lower: Band,
  whole: Band,
  cut: Int,
) {
  require exact.is_cut(upper, lower, whole, 2 * cut)
  require adds_all(earlier, start, upper), adds_all(later, earlier, lower)
  claim adds_all(later, start, whole)

  exact.bands_add_up(upper, lower, whole, 2 * cut)
  exact.bands_add_up(upper.clipped(), lower.clipped(), whole.clipped(), 2 * cut)
  too_many_stay(earlier, later, lower)
}

proof fn too_many_stay(earlier: PairSums, later: PairSums, band: Band) {
  require later.adds_band(earlier, band)
  claim every channel: Channel {
    if has_too_many(earlier, band.grid, channel) { has_too_many(later, band.grid, channel) }
  }
}

pub proof fn rows_join(
  earlier: PairSums,
  later: PairSums,
  above: [CellRow],
  below: [CellRow],
  upper: Band,
  lower: Band,
  whole: Band,
) {
  require exact.is_cut(upper, lower, whole, 2 * above.size), lower.first.size == lower.second.size
  require later.adds_band(earlier, lower)
  require has_rows(earlier, above, upper), has_rows(later, below, lower)
  claim has_rows(later, above + below, whole)

  too_many_stay(earlier, later, lower)
  prove every channel: Channel {
    if not has_too_many(later, whole.grid, channel) { are_rows_of(above + below, whole, channel) }
  } by {
    if not has_too_many(later, whole.grid, channel) {
      channel_rows_join(above, below, upper, lower, whole, channel)
    }
  }
}

proof fn channel_rows_join(
  above: [CellRow],
  below: [CellRow],
  upper: Band,
  lower: Band,
  whole: Band,
  channel: Channel,
) {
  require exact.is_cut(upper, lower, whole, 2 * above.size), lower.first.size == lower.second.size
  require are_rows_of(above, upper, channel), are_rows_of(below, lower, channel)
  claim are_rows_of(above + below, whole, channel)

  prove every y in 0..above.size + below.size {
    whole.cell_rows(y, y + 1)
      == if y < above.size {
        upper.cell_rows(y, y + 1)
      } else {
        lower.cell_rows(y - above.size, y - above.size + 1)
      }
  }
}

spec fn is_all_of(row: RowSums, totals: PairSums, channel: Channel) -> Bool {
  row.pixels == unclipped(totals, channel, :pixels)
    and row.gap == unclipped(totals, channel, :first) - unclipped(totals, channel, :second)
}

spec fn unclipped(totals: PairSums, channel: Channel, term: Term) -> Int {
  totals.get(channel, term) - totals.clipped_in(channel).get(term)
}

// What the rule says of a channel that has these rows and totals.
spec fn is_due(totals: PairSums, rows: [CellRow], grid: Grid, channel: Channel) -> Bool {
  has_bands(rows, channel, grid.black, term => unclipped(totals, channel, term))
}
