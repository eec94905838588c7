import random
import ./helpers { pixel_bytes }
import ./sums { PairSums }

fn grid_of(width: Int, white: u16) -> Grid {
  Grid { width, height: 4, mosaic: :rggb, black: 0, white }
}

// Giving up would be right too, but slow, so this asks for an answer.
fn expect_plain_sums(grid: Grid, first: [u16], second: [u16]) {
  (a, b) = (pixel_bytes(first), pixel_bytes(second))
  var plain = PairSums()
  sums.add_strip_plainly(edit plain, grid, a, b)
  expect alternate_rows(grid, a, b, 0) == (plain.of_channel(:red), plain.of_channel(:green_red))
  expect alternate_rows(grid, a, b, 1) == (plain.of_channel(:green_blue), plain.of_channel(:blue))
}

// The pixels are unclipped, apart from a share of them that are at an edge.
fn any_pixels(edit rng: random.Rng, count: Size, white: u16, share: F64) -> List<u16> {
  edges = [0, 1, white - 1, white, u16((1 << white.bit_width()) - 1)]
  List.filled_by(count, _ => if white == 1 or rng.chance(share) {
    edges[rng.below(5)]
  } else {
    u16(1 + rng.below(white - 1))
  })
}

test "any strip of up to 14 bits has the plain sums" (cells: u8, rows: u8, bits: u8, seed: u32) {
  var rng = random.new(seed)
  least_white = 1 << (13 - Int(bits % 14))
  grid = grid_of(64 + 2 * Int(cells), u16(least_white + rng.below(least_white)))
  share = [0.0, 0.003, 0.5, 1.0][rng.below(4)]
  count = grid.width * (rows % 5)
  first = any_pixels(edit rng, count, grid.white, share)
  expect_plain_sums(grid, first, any_pixels(edit rng, count, grid.white, share))
}

test "the widest row of the largest terms doesn't overflow a lane" {
  white = u16((1 << each(10, 11, 12, 14)) - 1)
  grid = grid_of(65_534, white)
  other = each(0, white)
  expect_plain_sums(grid, List.filled(grid.width, other), List.filled(grid.width, white))
}

test "one clipped pixel is counted once, wherever it is" {
  grid = grid_of(70, 1000)
  flat = List.filled(grid.width, u16(500))
  var marked = copy flat
  marked[each(0..grid.width)] = each(0, 1000)
  expect_plain_sums(grid, flat, marked)
  expect_plain_sums(grid, marked, flat)
}

test "one pixel with too many bits gets no answer, wherever it is" {
  grid = grid_of(70, 4095)
  flat = List.filled(grid.width, u16(500))
  var marked = copy flat
  marked[each(0..grid.width)] = each(4096, 0xffff)
  expect alternate_rows(grid, pixel_bytes(flat), pixel_bytes(marked), 0) is none
  expect alternate_rows(grid, pixel_bytes(marked), pixel_bytes(flat), 0) is none
}
