import random
import ./helpers { lower_median, pixel_bytes, plain_offset, plain_step }

fn found_in(grid: Grid, region: Region, first: [u16], second: [u16]) -> List<Defect> {
  (first_bytes, second_bytes) = (pixel_bytes(first), pixel_bytes(second))
  find(grid, region, (from, _, edit a, edit b) => {
    at = (region.top + from) * grid.row_bytes()
    a.copy_from(first_bytes[at..at + a.size])
    b.copy_from(second_bytes[at..at + b.size])
    region.crop(edit a, grid)
    region.crop(edit b, grid)
  })
}

// For each pixel of one frame's region, 1 if it's over its limit, and -1 if it's under minus that.
// `other` is the pair's other frame.
fn plain_signs(grid: Grid, region: Region, pixels: [u16], other: [u16]) -> List<Int> {
  Region { left, top, width, height } = region
  places = List.filled_by(width * height, at => (at % width, at / width))
  inside = places.map(((x, y)) => pixels[(top + y) * grid.width + left + x])
  all = places.map(((x, y)) => (x % 2, y % 2, plain_offset(inside, width, x, y)))
  limits = [(0, 0), (1, 0), (0, 1), (1, 1)].map(corner => {
    own = all.filter(one => (one.0, one.1) == corner)
    values = places.filter(((x, y)) => (x % 2, y % 2) == corner).map(((x, y)) => {
      at = (top + y) * grid.width + left + x
      (pixels[at], other[at])
    })

    10 * max(lower_median(own.map(one => one.2.abs())), plain_step(values, grid.white))
  })

  all.map(((x, y, offset)) => if offset.abs() > limits[2 * y + x] { offset.sign() } else { 0 })
}

// Each channel of each frame has its own noise, and each channel its own shift. The flaws are near
// the limits, and the taller regions are read in several strips.
test "the defects are those of the plain rule" (seed: u32) {
  var rng = random.new(seed)
  (width, height) = (2 + 2 * rng.below(5), [2, 4, 8, 32, 34, 68][rng.below(6)])
  region = Region { left: u16(rng.below(3)), top: u16(rng.below(3)), width, height }
  grid = Grid { width: width + 2, height: height + 2, mosaic: :rggb, black: 0, white: 65_535 }

  // In a quiet pair, most offsets are 0, and so the step sets the limit.
  (noisy_share, most_flaw) = if rng.chance(0.5) { (1.0, 60) } else { (0.1, 15) }
  flaws = List.filled_by(grid.width * grid.height, _ => {
    if rng.chance(0.1) { rng.below(2 * most_flaw + 1) - most_flaw } else { 0 }
  })

  shifts = List.filled_by(4, _ => if rng.chance(0.5) { 0 } else { rng.below(6) })
  frames = List.filled_by(2, _ => {
    noise = List.filled_by(4, _ => 1 + rng.below(10))
    List.filled_by(flaws.size, at => {
      corner = 2 * (at / grid.width % 2) + at % 2
      if rng.chance(0.01) { return 65_535 }
      swing = if rng.chance(noisy_share) { rng.below(noise[corner]) } else { 0 }
      u16((1000 + flaws[at] + swing) << shifts[corner])
    })
  })

  a = plain_signs(grid, region, frames[0], frames[1])
  b = plain_signs(grid, region, frames[1], frames[0])
  var expected = List<Defect>()
  for at, sign in a {
    if sign == 0 or sign != b[at] { continue }
    pixel = Pixel { x: u16(region.left + at % width), y: u16(region.top + at / width) }
    expected.push(Defect { pixel, kind: if sign > 0 { :high } else { :low } })
  }

  expect found_in(grid, region, frames[0], frames[1]) == expected
}

test "just 5% of clipped values is allowed, at either end" {
  expect not is_too_clipped(Sums { pixels: 20, at_white: 1, at_zero: 1 })
  expect is_too_clipped(Sums { pixels: 19, at_white: 1, at_zero: 1 })
}
