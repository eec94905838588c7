// Why judging a pair's sums finds the bands of its measured pixels.
part of banding

// What the rule says of a channel that has these rows and totals.
spec fn is_due(totals: PairSums, rows: [CellRow], black: u16, channel: Channel) -> Bool {
  overall = overall_of(term => unclipped(totals, channel, term))
  flicker.has_bands(rows.map(row => row[Int(channel)]), overall, black)
}

proof fn rows_show_banding(totals: PairSums, rows: [CellRow], frames: Frames, channel: Channel) {
  require are_measured_rows(rows, frames, channel)
  require totals.has_pixels_of(frames), totals.has_clipped_of(frames, channel)
  require totals.banded[Int(channel)] == is_due(totals, rows, frames.whole.grid.black, channel)
  claim knows_banding(totals, frames, channel)

  // The totals that were judged are the frames' own, less their clipped pixels.
  prove every term: Term {
    unclipped(totals, channel, term) == frames.unclipped(channel, term, 0, frames.region().height)
  }
}

pub proof fn same_banding(
  totals: PairSums,
  frames: Frames,
  other_totals: PairSums,
  other: Frames,
  channel: Channel,
) {
  require knows_banding(totals, frames, channel), knows_banding(other_totals, other, channel)
  require exact.have_same_totals(frames, other, channel)
  require frames.region() == other.region(), frames.whole.grid == other.whole.grid
  claim totals.banded[Int(channel)] == other_totals.banded[Int(channel)]

  prove every a: List<CellRow> {
    every b: List<CellRow> {
      if are_measured_rows(a, frames, channel) and are_measured_rows(b, other, channel) {
        a.map(row => row[Int(channel)]) == b.map(row => row[Int(channel)])
      }
    }
  }
}
