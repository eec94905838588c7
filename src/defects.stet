// Finds the pixels that stand out from their neighbors in both frames of a pair. It goes through
// the frames twice, first for the limits and then for the pixels, so they needn't fit in memory.
import ./frame { Grid }
import ./offsets
import ./pixel_list { Pixel }
import ./region { Region }
import ./steps { StepSearch }
import ./sums { Sums }

const limit_in_medians = 10
const min_limit_in_steps = 10

// A strip is read with two more rows on each side, which this many make up for.
const strip_rows = 32

pub type Kind = high | low
pub data Defect { pixel: Pixel, kind: Kind }

// Whether over 5% of a channel's values are clipped, in both frames together. Clipping flattens the
// offsets, and with them the limit, so that good pixels could stand out.
pub fn is_too_clipped(sums: Sums) -> Bool { 20 * (sums.at_white + sums.at_zero) > 2 * sums.pixels }

// `read(from, count, a, b)` fills `a` and `b` with whole rows of each frame, from the region's row
// `from` on, and crops them to the region. The result is by row and then column.
pub fn find<E>(
  grid: Grid,
  region: Region,
  read: fn(Int, Int, edit [u8], edit [u8]) fails E,
) -> List<Defect> {
  inner = region.grid_in(grid)
  var first = Tally(), second = Tally(), search = StepSearch()
  each_row(
    grid,
    region,
    (from, count, edit a, edit b) => {
      read(from, count, edit a, edit b)
      kept = count * inner.row_bytes()
      search.add_strip(inner, a[..kept], b[..kept])
    },
    (y, a, b) => {
      first.add_row(a, y)
      second.add_row(b, y)
    },
  )

  (first_limits, second_limits) = (first.limits(search), second.limits(search))
  var found = List<Defect>()
  each_row(grid, region, read, (y, a, b) => {
    for x, offset in a {
      corner = 2 * (y % 2) + x % 2
      kind = kind_of(offset, first_limits[corner]) else continue
      if kind_of(b[x], second_limits[corner]) == kind {
        pixel = Pixel { x: u16(region.left + x), y: u16(region.top + y) }
        found.push(Defect { pixel, kind })
      }
    }
  })

  found
}

fn kind_of(offset: Int, limit: Int) -> Kind? {
  if offset > limit { :high } else if offset < -limit { :low } else { none }
}

// Passes each of the region's rows to `visit`, with its offsets in each frame.
fn each_row<E>(
  grid: Grid,
  region: Region,
  read: fn(Int, Int, edit [u8], edit [u8]) fails E,
  visit: fn(Size, [i32], [i32]),
) {
  var first = List.filled((strip_rows + 4) * grid.row_bytes(), u8(0)), second = copy first
  var a = List.filled(region.width, i32(0)), b = copy a
  for start in 0..region.height by strip_rows {
    end = min(start + strip_rows, region.height)
    (from, to) = (max(start - 2, 0), min(end + 2, region.height))
    (size, kept) = ((to - from) * grid.row_bytes(), (to - from) * 2 * region.width)
    read(from, to - from, edit first[..size], edit second[..size])
    for y in start..end {
      offsets.find(edit a, first[..kept], y - from)
      offsets.find(edit b, second[..kept], y - from)
      visit(y, a, b)
    }
  }
}

// For each corner of a cell in one frame, how many offsets have each absolute value.
type Tally { counts: List<List<u32>> }

fn Tally.new() -> Tally {
  Tally { counts: List.filled(4, List.filled(65_536, u32(0))) }
}

fn Tally.add_row(edit self, row: [i32], y: Size) {
  for parity in 0..2 {
    edit counts = @counts[2 * (y % 2) + parity]
    for x in parity..row.size by 2 { counts[row[x].abs()] += 1 }
  }
}

fn Tally.limits(self, search: StepSearch) -> List<Int> {
  List.filled_by(4, corner => {
    max(
      limit_in_medians * median(@counts[corner]),
      min_limit_in_steps * search.step_of(corner).dn(),
    )
  })
}

// `counts` says how often each value occurs. The median of an even number is the lower middle one.
fn median(counts: [u32]) -> Int {
  total = counts.sum(count => Int(count))
  var seen = 0
  for value, count in counts {
    seen += count
    if 2 * seen >= total { return value }
  }

  panic("all of the values are at least half of them")
}
