import random
import ./helpers { pixel_bytes, plain_offset }

fn offsets_of(pixels: [u16], width: Size, y: Size) -> List<i32> {
  var offsets = List.filled(width, i32(99))
  find(edit offsets, pixel_bytes(pixels), y)
  offsets
}

test "the median of two neighbors is the lower one" {
  expect offsets_of([10, 0, 50, 0, 20, 65_535], 6, 0) == [-40, 0, 40, 0, -30, 65_535]
}

test "a pixel with no neighbors has no offset" {
  expect offsets_of([1, 200, 3000, 40_000], 2, each(0, 1)) == [0, 0]
}

test "any strip has the plain offsets" (cells: u8, rows: u8, has_ties: Bool, seed: u32) {
  var rng = random.new(seed)
  (width, height) = (2 + 2 * Int(cells % 12), 2 + 2 * Int(rows % 4))
  pixels = List.filled_by(width * height, _ => u16(rng.below(if has_ties { 3 } else { 65_536 })))
  for y in 0..height {
    expect offsets_of(pixels, width, y).map(offset => Int(offset))
      == List.filled_by(width, x => plain_offset(pixels, width, x, y))
  }
}
