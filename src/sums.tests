import ./frame { Mosaic }
import ./helpers { pixel_bytes }

fn totals_of(grid: Grid, first: [u16], second: [u16]) -> PairSums {
  var totals = PairSums()
  add_strip_plainly(edit totals, grid, pixel_bytes(first), pixel_bytes(second))
  totals
}

test "two cells, worked out by hand" {
  grid = Grid { width: 4, height: 2, mosaic: :grbg, black: 1, white: 100 }
  totals = totals_of(grid, [1, 10, 2, 20, 100, 0, 101, 5], [4, 13, 2, 16, 99, 0, 100, 0])
  expect totals.of_channel(:green_red)
    == Sums { pixels: 2, first: 3, second: 6, squared_differences: 9, products: 8 }
  expect totals.of_channel(:red)
    == Sums { pixels: 2, first: 30, second: 29, squared_differences: 25, products: 450 }
  expect totals.of_channel(:blue) == Sums {
    pixels: 2,
    first: 201,
    second: 199,
    squared_differences: 2,
    products: 20_000,
    at_white: 3,
  }

  expect totals.of_channel(:green_blue)
    == Sums { pixels: 2, first: 5, squared_differences: 25, at_zero: 3 }
}

test "a pixel changes only its own channel" {
  mosaic = each(Mosaic.all)
  (at, corner) = each((0, 0), (3, 1), (6, 2), (5, 3), (10, 0), (9, 1), (12, 2), (15, 3))
  grid = Grid { width: 4, height: 4, mosaic, black: 1, white: 100 }
  flat = [u16(50); 16]
  var marked = copy flat
  marked[at] = 100

  before = totals_of(grid, flat, flat)
  after = totals_of(grid, flat, marked)
  changed = Channel.all.filter(channel => before.of_channel(channel) != after.of_channel(channel))
  expect changed == [mosaic.cell[corner]]
}
