import random
import ./frame { Channel, Mosaic }
import ./helpers { pixel_bytes }

fn expect_same_sums(grid: Grid, first: [u16], second: [u16]) {
  var fast = PairSums(), plain = PairSums()
  add_strip(edit fast, grid, pixel_bytes(first), pixel_bytes(second))
  sums.add_strip_plainly(edit plain, grid, pixel_bytes(first), pixel_bytes(second))
  expect Channel.all.all(channel => fast.of_channel(channel) == plain.of_channel(channel))
}

// Half of the values are at an edge: of clipping, of the sign bit or of 16 bits.
fn any_pixels(edit rng: random.Rng, count: Size, white: u16) -> List<u16> {
  edges = [0, 1, white -% 1, white, white +% 1, 0x7fff, 0x8000, 0xffff]
  List.filled_by(count, _ => if rng.chance(0.5) {
    edges[rng.below(8)]
  } else {
    u16(rng.below(65_536))
  })
}

test "any strip has the plain sums" (cells: u8, rows: u8, mosaic: Mosaic, white: u16, seed: u32) {
  grid = Grid { width: 2 + 2 * Int(cells % 50), height: 4, mosaic, black: 0, white }
  var rng = random.new(seed)
  count = grid.width * (rows % 5)
  first = any_pixels(edit rng, count, white)
  expect_same_sums(grid, first, any_pixels(edit rng, count, white))
}

test "the widest row of the largest terms doesn't overflow a lane" {
  grid = Grid { width: 65_534, height: 2, mosaic: :rggb, black: 0, white: 0xffff }
  (a, b) = each((0xffff, 0xffff), (0xffff, 0), (0, 0xffff), (0xffff, 1), (255, 0), (0, 0))
  expect_same_sums(grid, List.filled(grid.width, u16(a)), List.filled(grid.width, u16(b)))
}

test "a strip of 12-bit pixels has the plain sums, even with a wider pixel in any row" {
  grid = Grid { width: each(64, 70), height: 4, mosaic: each(Mosaic.all), black: 0, white: 4000 }
  var rng = random.new(1)
  first = any_pixels(edit rng, 4 * grid.width, grid.white).map(pixel => pixel % 4096)
  var second = first.reversed()
  second[grid.width * each(0..4)] = each(4095, 0xffff)
  expect_same_sums(grid, first, second)
}
