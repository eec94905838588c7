// Why a strip can be added two rows at a time.
part of strip_sums

pub proof fn sums_join(
  start: PairSums,
  earlier: PairSums,
  later: PairSums,
  upper: Strip,
  lower: Strip,
  whole: Strip,
  cut: Int,
) {
  require exact.is_cut(upper, lower, whole, 2 * cut)
  require adds_all(earlier, start, upper), adds_all(later, earlier, lower)
  claim adds_all(later, start, whole)

  exact.strips_add_up(upper, lower, whole, 2 * cut)
  exact.strips_add_up(upper.clipped(), lower.clipped(), whole.clipped(), 2 * cut)
  too_many_stay(earlier, later, lower)
}

proof fn too_many_stay(earlier: PairSums, later: PairSums, strip: Strip) {
  require later.adds_strip(earlier, strip)
  claim every channel: Channel {
    if has_too_many(earlier, strip.grid, channel) { has_too_many(later, strip.grid, channel) }
  }
}

pub proof fn rows_join(
  earlier: PairSums,
  later: PairSums,
  above: [CellRow],
  below: [CellRow],
  upper: Strip,
  lower: Strip,
  whole: Strip,
) {
  require exact.is_cut(upper, lower, whole, 2 * above.size), lower.first.size == lower.second.size
  require later.adds_strip(earlier, lower)
  require has_rows(earlier, above, upper), has_rows(later, below, lower)
  claim has_rows(later, above + below, whole)

  too_many_stay(earlier, later, lower)
  prove every channel: Channel {
    if not has_too_many(later, whole.grid, channel) { are_rows_of(above + below, whole, channel) }
  } by {
    if not has_too_many(later, whole.grid, channel) {
      channel_rows_join(above, below, upper, lower, whole, channel)
    }
  }
}

proof fn channel_rows_join(
  above: [CellRow],
  below: [CellRow],
  upper: Strip,
  lower: Strip,
  whole: Strip,
  channel: Channel,
) {
  require exact.is_cut(upper, lower, whole, 2 * above.size), lower.first.size == lower.second.size
  require are_rows_of(above, upper, channel), are_rows_of(below, lower, channel)
  claim are_rows_of(above + below, whole, channel)

  prove every y in 0..above.size + below.size {
    whole.cell_rows(y, y + 1)
      == if y < above.size {
        upper.cell_rows(y, y + 1)
      } else {
        lower.cell_rows(y - above.size, y - above.size + 1)
      }
  }
}

spec fn is_all_of(row: RowSums, totals: PairSums, channel: Channel) -> Bool {
  row.pixels == unclipped(totals, channel, :pixels)
    and row.gap == unclipped(totals, channel, :first) - unclipped(totals, channel, :second)
}

pub spec fn unclipped(totals: PairSums, channel: Channel, term: Term) -> Int {
  totals.get(channel, term) - totals.clipped_in(channel).get(term)
}
