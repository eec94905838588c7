// Sums a pair of frame files, a strip of rows at a time, so that memory hardly grows with them.
part proofs/pair_files

import io
import ./area { Area }
import ./cutout_sums { CutoutSums }
import ./exact { Frames, Strip }
import ./fillers
import ./frame { Grid, Header }
import ./frame_files {
  is_frame, mixed_grids, open_pair, pixels_of, read_cutout, read_header, region_in,
}
import ./measured_pixels { are_measured }
import ./strip_sums { Method }
import ./sums { PairSums }

// A strip of each frame stays in the core's cache between being read and being summed.
const strip_bytes = 192 * 1024

// Whether `totals` are the exact sums of whatever these files hold, if nothing changes them
// meanwhile.
pub spec fn are_sums_of_files(
  totals: PairSums,
  first_name: Str,
  second_name: Str,
  area: Area,
) -> Bool {
  every first: List<u8> {
    every second: List<u8> {
      if io.holds(first_name, first) and io.holds(second_name, second) {
        are_sums_of(totals, first, second, area)
      }
    }
  }
}

spec fn are_sums_of(totals: PairSums, first: [u8], second: [u8], area: Area) -> Bool {
  any grid: Grid {
    has_grid(first, grid)
      and has_grid(second, grid)
      and area.region_of(grid).fits(grid)
      and are_measured(totals, frames_of(grid, first, second, area), is_lit(first))
  }
}

spec fn has_grid(contents: [u8], grid: Grid) -> Bool {
  any header: Header { is_frame(contents, header) and header.grid == grid }
}

spec fn is_lit(contents: [u8]) -> Bool {
  any header: Header { is_frame(contents, header) and header.shot.scene is :lit }
}

spec fn frames_of(grid: Grid, first: [u8], second: [u8], area: Area) -> Frames {
  Frames { whole: Strip { grid, first: pixels_of(first), second: pixels_of(second) }, area }
}

pub fn sum_pair(first_path: Path, second_path: Path, area: Area, method: Method) -> PairSums {
  claim never uses files except [files.read]
  claim if succeeds {
    are_sums_of_files(result, first_path.display(), second_path.display(), area)
  }

  var buffer = List<u8>()
  sum_with_buffer(edit buffer, first_path, second_path, area, method)
}

// `buffer` is read into, and grows if it has to. `cataloged` is the header that both files had in
// the catalog. They must still have it, or the sums of another shot would be filed under it.
pub fn sum_with_buffer(
  edit buffer: List<u8>,
  first_path: Path,
  second_path: Path,
  area: Area,
  method: Method,
  cataloged: Header? = none,
) -> PairSums {
  claim if succeeds {
    are_sums_of_files(result, first_path.display(), second_path.display(), area)
  }

  (first, second) = open_pair(first_path, second_path)
  header = read_header(first.file)
  if read_header(second.file).grid != header.grid {
    fail mixed_grids(first.file.name, second.file.name)
  }

  totals = sum_strips(edit buffer, first.file, second.file, header, area, method)
  first.check_unchanged(cataloged)
  second.check_unchanged(cataloged)
  totals
}

// `header` is the first file's, and the second has the same grid.
fn sum_strips(
  edit buffer: List<u8>,
  first: io.File,
  second: io.File,
  header: Header,
  area: Area,
  method: Method,
) -> PairSums {
  claim if succeeds {
    area.region_of(header.grid).fits(header.grid) and every a: List<u8> {
      every b: List<u8> {
        if io.holds(first.name, a) and io.holds(second.name, b) {
          are_measured(result, frames_of(header.grid, a, b, area), header.shot.scene is :lit)
        }
      }
    }
  }

  grid = header.grid
  region = region_in(grid, area.region)
  inner = region.grid_in(grid)

  // A strip is whole pairs of rows, so that each starts on an even row of the region.
  strip_rows = 2 * (strip_bytes / (2 * grid.row_bytes())).clamp(1, region.height / 2)
  buffer.grow_to(2 * strip_rows * grid.row_bytes(), 0)
  var cutout = CutoutSums(inner, header.shot.scene)
  while cutout.height < region.height {
    invariant cutout.grid == inner, cutout.height <= region.height
    invariant cutout.is_lit() == (header.shot.scene is :lit)
    invariant is_read_from(cutout.seen.first, first.name, grid, area, cutout.height)
    invariant is_read_from(cutout.seen.second, second.name, grid, area, cutout.height)

    from = cutout.height
    count = min(strip_rows, region.height - from)
    (size, kept) = (count * grid.row_bytes(), count * inner.row_bytes())
    read_cutout(first, grid, area, from, count, edit buffer[..size])
    read_cutout(second, grid, area, from, count, edit buffer[size..2 * size])
    (a, b) = (buffer[..size][..kept], buffer[size..2 * size][..kept])
    proof reads_join(cutout.seen.first, a, grid, area, from, from + count)
    proof reads_join(cutout.seen.second, b, grid, area, from, from + count)
    cutout.add_strip(count, a, b, method)
  }

  cutout.without_fillers(area)
}
