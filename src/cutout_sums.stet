// Adds up a pair's cutout a strip at a time, and then takes its fillers out again. A cutout is the
// region's part of each row, with fillers for the listed pixels.
part proofs/cutout_sums

import ./area { Area }
import ./banding
import ./exact { Frames, Strip, Term }
import ./fillers
import ./frame { Channel, Grid, Scene }
import ./measured_pixels { are_measured }
import ./screen
import ./steps { StepSearch }
import ./strip_sums { CellRow, Method }
import ./sums { PairSums }

// A lit pair's rows show whether it's banded, and a dark pair's differences show its steps.
type Detail = lit(rows: List<CellRow>) | dark(search: StepSearch)

// The sums of the cutout's first `height` rows, which are `seen`. `grid` is the region's own.
pub type CutoutSums {
  pub readonly grid: Grid,
  pub readonly height: Size,
  pub readonly seen: ProofOnly<Strip>,
  totals: PairSums,
  detail: Detail,
}
  claim @height % 2 == 0 and is_strip_of(@seen, @grid, @height)
  claim strip_sums.adds_all(@totals, PairSums(), @seen)
  claim match @detail {
    :lit(rows) => 2 * rows.size == @height and strip_sums.has_rows(@totals, rows, @seen)
    :dark(search) => search.is_of(@seen)
  }

pub spec fn CutoutSums.is_lit(self) -> Bool { @detail is :lit(_) }

pub fn CutoutSums.new(grid: Grid, scene: Scene) -> CutoutSums {
  claim result.grid == grid, result.height == 0, result.is_lit() == (scene is :lit)

  CutoutSums {
    grid,
    height: 0,
    seen: proof_only(Strip { grid, first: [], second: [] }),
    totals: PairSums(),
    detail: if scene is :lit { :lit([]) } else { :dark(StepSearch()) },
  }
}

// Adds the next `count` rows of each frame.
pub fn CutoutSums.add_strip(edit self, count: Size, first: [u8], second: [u8], method: Method) {
  proved require count % 2 == 0, @height + count <= @grid.height
  proved require first.size == count * @grid.row_bytes(), second.size == first.size
  claim @grid == old @grid, @height == old @height + count, @is_lit() == (old self).is_lit()
  claim @seen.first == (old @seen).first + first, @seen.second == (old @seen).second + second

  spec strip = Strip { grid: @grid, first, second }
  spec joined = Strip { grid: @grid, first: @seen.first + first, second: @seen.second + second }
  proof strips_join(@seen, strip, joined, @height, count)
  match edit @detail {
    :dark(search) => {
      strip_sums.add_strip(edit @totals, @grid, first, second, method)
      search.add_strip(@grid, first, second)
      proof exact.steps_join(@seen, strip, joined, @height)
    }
    :lit(rows) => {
      added = strip_sums.add_rows(edit @totals, @grid, first, second, method)
      proof strip_sums.rows_join(old @totals, @totals, rows, added, @seen, strip, joined)
      prove 2 * added.size == count
      rows.append(added)
    }
  }

  proof strip_sums.sums_join(PairSums(), old @totals, @totals, @seen, strip, joined, @height / 2)
  @seen = proof_only(joined)
  @height += count
}

// Takes the fillers out, once every row has been added, and notes the bands or the steps of the
// pixels that are left.
pub fn CutoutSums.without_fillers(take self, area: Area) -> PairSums {
  proved require @height == @grid.height
  proved require area.listed.is_empty() or area.listed.size == @grid.height
  claim every frames: Frames {
    if is_cutout_of(old @seen, frames, area) { are_measured(result, frames, (old self).is_lit()) }
  }

  match take @detail {
    :lit(rows) => measured_lit_sums(@totals, rows, area, @grid, @seen)
    :dark(search) => measured_dark_sums(@totals, search, area, @grid, @seen)
  }
}

pub spec fn is_cutout_of(cutout: Strip, frames: Frames, area: Area) -> Bool {
  identical(frames.area, area) and fillers.shows(cutout, frames, 0, cutout.grid.height)
}

fn measured_lit_sums(
  take totals: PairSums,
  take rows: List<CellRow>,
  area: Area,
  grid: Grid,
  cutout: ProofOnly<Strip>,
) -> PairSums {
  proved require are_filled_sums(totals, cutout, area, grid)
  proved require 2 * rows.size == grid.height, strip_sums.has_rows(totals, rows, cutout)
  claim every frames: Frames {
    if is_cutout_of(cutout, frames, area) { are_measured(result, frames, true) }
  }

  fillers.take_out_of_totals(edit totals, area, grid)
  fillers.take_out_of_rows(edit rows, area, grid)
  prove every frames: Frames {
    if is_cutout_of(cutout, frames, area) { has_measured_rows(totals, rows, frames) }
  } by {
    lit_sums_are_measured(totals, old totals, rows, old rows, cutout, frames)
  }

  banding.find_banding(edit totals, rows, grid)
  totals
}

fn measured_dark_sums(
  take totals: PairSums,
  search: StepSearch,
  area: Area,
  grid: Grid,
  cutout: ProofOnly<Strip>,
) -> PairSums {
  proved require are_filled_sums(totals, cutout, area, grid), search.is_of(cutout)
  claim every frames: Frames {
    if is_cutout_of(cutout, frames, area) { are_measured(result, frames, false) }
  }

  fillers.take_out_of_totals(edit totals, area, grid)

  // Fillers are the same in both frames, so they had no say in a step.
  totals.steps = search.by_channel(grid.mosaic)
  prove every frames: Frames {
    if is_cutout_of(cutout, frames, area) { are_measured(totals, frames, false) }
  } by {
    dark_sums_are_measured(totals, old totals, search, cutout, frames)
  }

  totals
}
