// Sums a pair of frame files, a strip of rows at a time, so that memory hardly grows with them.
part proofs/pair_files

import io
import ./area { Area }
import ./banding
import ./exact { Frames, Strip, Term }
import ./fillers
import ./frame { Channel, Grid, Header, Scene }
import ./frame_files {
  is_frame, mixed_grids, open_pair, pixels_of, read_cutout, read_header, region_in,
}
import ./measured_pixels { are_measured }
import ./screen
import ./steps { StepSearch }
import ./strip_sums { CellRow, Method }
import ./sums { PairSums }

// A strip of each frame stays in the core's cache between being read and being summed.
const strip_bytes = 192 * 1024

// Whether `totals` are the exact sums of whatever these files hold, if nothing changes them
// meanwhile.
pub spec fn are_sums_of_files(
  totals: PairSums,
  first_name: Str,
  second_name: Str,
  area: Area,
) -> Bool {
  every first: List<u8> {
    every second: List<u8> {
      if io.holds(first_name, first) and io.holds(second_name, second) {
        are_sums_of(totals, first, second, area)
      }
    }
  }
}

spec fn are_sums_of(totals: PairSums, first: [u8], second: [u8], area: Area) -> Bool {
  any grid: Grid {
    has_grid(first, grid)
      and has_grid(second, grid)
      and area.region_of(grid).fits(grid)
      and are_measured(totals, frames_of(grid, first, second, area), is_lit(first))
  }
}

spec fn has_grid(contents: [u8], grid: Grid) -> Bool {
  any header: Header { is_frame(contents, header) and header.grid == grid }
}

spec fn is_lit(contents: [u8]) -> Bool {
  any header: Header { is_frame(contents, header) and header.shot.scene is :lit }
}

spec fn frames_of(grid: Grid, first: [u8], second: [u8], area: Area) -> Frames {
  Frames { whole: Strip { grid, first: pixels_of(first), second: pixels_of(second) }, area }
}

pub fn sum_pair(first_path: Path, second_path: Path, area: Area, method: Method) -> PairSums {
  claim never uses files except [files.read]
  claim if succeeds {
    are_sums_of_files(result, first_path.display(), second_path.display(), area)
  }

  var strips = List<u8>()
  sum_through(edit strips, first_path, second_path, area, method)
}

// `strips` is the buffer to read into, which grows if it has to. `cataloged` is the header that
// both files had in the catalog. They must still have it, or the sums of another shot would be
// filed under it.
pub fn sum_through(
  edit strips: List<u8>,
  first_path: Path,
  second_path: Path,
  area: Area,
  method: Method,
  cataloged: Header? = none,
) -> PairSums {
  claim if succeeds {
    are_sums_of_files(result, first_path.display(), second_path.display(), area)
  }

  (first, second) = open_pair(first_path, second_path)
  Header { grid, shot } = read_header(first.file)
  if read_header(second.file).grid != grid { fail mixed_grids(first.file.name, second.file.name) }

  region = region_in(grid, area.region)
  inner = region.grid_in(grid)

  // A strip is whole pairs of rows, so that each starts on an even row of the region.
  strip_rows = 2 * (strip_bytes / (2 * grid.row_bytes())).clamp(1, region.height / 2)
  strips.grow_to(2 * strip_rows * grid.row_bytes(), 0)
  var totals = PairSums(), rows = List<CellRow>(), search = StepSearch(), from = 0
  spec var seen = Strip { grid: inner, first: [], second: [] }
  while from < region.height {
    invariant 0 <= from <= region.height, from % 2 == 0, is_strip_of(seen, inner, from)
    invariant strip_sums.adds_all(totals, PairSums(), seen)
    invariant if shot.scene is :lit {
      2 * rows.size == from and strip_sums.has_rows(totals, rows, seen)
    }

    invariant if shot.scene is :dark { search.is_of(seen) }
    invariant is_read_from(seen.first, first.file.name, grid, area, from)
    invariant is_read_from(seen.second, second.file.name, grid, area, from)

    count = min(strip_rows, region.height - from)
    (size, kept) = (count * grid.row_bytes(), count * inner.row_bytes())
    read_cutout(first.file, grid, area, from, count, edit strips[..size])
    read_cutout(second.file, grid, area, from, count, edit strips[size..2 * size])
    (a, b) = (strips[..size][..kept], strips[size..2 * size][..kept])
    spec earlier = totals
    spec strip = Strip { grid: inner, first: a, second: b }
    spec joined = Strip { grid: inner, first: seen.first + a, second: seen.second + b }
    prove count % 2 == 0 and is_strip_of(strip, inner, count)
    proof strips_join(seen, strip, joined, from, count)
    match shot.scene {
      :dark => {
        strip_sums.add_strip(edit totals, inner, a, b, method)
        search.add_strip(inner, a, b)
        proof exact.steps_join(seen, strip, joined, from)
      }
      :lit => {
        added = strip_sums.add_rows(edit totals, inner, a, b, method)
        proof strip_sums.rows_join(earlier, totals, rows, added, seen, strip, joined)
        prove 2 * added.size == count
        rows.append(added)
      }
    }

    proof strip_sums.sums_join(PairSums(), earlier, totals, seen, strip, joined, from / 2)
    prove every contents: List<u8> {
      if io.holds(first.file.name, contents) {
        fillers.is_cutout(joined.first, pixels_of(contents), grid, area, 0, from + count)
      }
    } by {
      fillers.cutouts_join(seen.first, a, pixels_of(contents), grid, area, from, from + count)
    }

    prove every contents: List<u8> {
      if io.holds(second.file.name, contents) {
        fillers.is_cutout(joined.second, pixels_of(contents), grid, area, 0, from + count)
      }
    } by {
      fillers.cutouts_join(seen.second, b, pixels_of(contents), grid, area, from, from + count)
    }

    spec seen = joined
    from += count
  }

  finish(edit totals, rows, search, area, inner, shot.scene, proof_only(seen))
  prove every a: List<u8> {
    every b: List<u8> {
      if io.holds(first.file.name, a) and io.holds(second.file.name, b) {
        are_sums_of(totals, a, b, area)
      }
    }
  } by {
    prove has_grid(a, grid) and has_grid(b, grid) and is_lit(a) == (shot.scene is :lit)
    prove fillers.shows(seen, frames_of(grid, a, b, area), 0, inner.height)
    prove are_measured(totals, frames_of(grid, a, b, area), is_lit(a))
  }

  first.check_unchanged(cataloged)
  second.check_unchanged(cataloged)
  totals
}

// Takes the fillers out of the sums of a whole cutout, and then notes the bands or the steps of
// what's left.
fn finish(
  edit totals: PairSums,
  take rows: List<CellRow>,
  search: StepSearch,
  area: Area,
  grid: Grid,
  scene: Scene,
  cutout: ProofOnly<Strip>,
) {
  proved require cutout.grid == grid, cutout.over is :every_pixel
  proved require area.listed.is_empty() or area.listed.size == grid.height
  proved require strip_sums.adds_all(totals, PairSums(), cutout)
  proved require if scene is :lit {
    2 * rows.size == grid.height and strip_sums.has_rows(totals, rows, cutout)
  } else {
    search.is_of(cutout)
  }

  claim every frames: Frames {
    if identical(frames.area, area) and fillers.shows(cutout, frames, 0, grid.height) {
      are_measured(totals, frames, scene is :lit)
    }
  }

  fillers.take_out_of_totals(edit totals, area, grid)
  if scene is :lit {
    fillers.take_out_of_rows(edit rows, area, grid)
    banding.find_banding(edit totals, rows, grid)
  } else {
    // Fillers are the same in both frames, so they had no say in a step.
    totals.steps = search.by_channel(grid.mosaic)
  }

  prove every frames: Frames {
    if identical(frames.area, area) and fillers.shows(cutout, frames, 0, grid.height) {
      are_measured(totals, frames, scene is :lit)
    }
  } by {
    prove every channel: Channel {
      every term: Term {
        totals.get(channel, term) == frames.of_channel(channel, term)
      }
    } by {
      fillers.totals_are_measured(totals, old totals, cutout, frames, channel)
    }

    prove every channel: Channel {
      if not screen.has_clipping(totals.of_channel(channel)) {
        totals.has_clipped_of(frames, channel)
          and if scene is :lit { strip_sums.are_measured_rows(rows, frames, channel) }
      }
    } by {
      fillers.totals_are_measured(totals, old totals, cutout, frames, channel)
      if scene is :lit {
        fillers.rows_are_measured(rows, old rows, cutout, frames, channel)
      }
    }

    prove every channel: Channel {
      if scene is :dark { frames.has_step(channel, totals.steps[Int(channel)]) }
    } by {
      if scene is :dark { fillers.steps_are_measured(search, cutout, frames, channel) }
    }
  }
}
