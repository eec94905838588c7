import random
import system { FakeDisk }
import ./frame { Channel, Mosaic, Scene, Sensitivity, Shot }
import ./helpers { pixel_bytes, plain_step }
import ./pixel_list { Pixel }
import ./region { Region }
import ./screen { Pair }
import ./sums { Sums }

with Fs, Disk, FileInfo, FileControl = FakeDisk.new()

fn pair_of(
  scene: Scene,
  grid: Grid,
  first: [u16],
  second: [u16],
  area: Area = Area.whole(),
) -> Pair {
  shot = Shot { sensitivity: Sensitivity { iso: 100, mode: :low }, scene, micros: 1 }
  header = Header { grid, shot }.encode()
  Fs.files["a"] = concat([header, pixel_bytes(first)])
  Fs.files["b"] = concat([header, pixel_bytes(second)])
  Pair { scene, black: grid.black, white: grid.white, totals: sum_pair("a", "b", area, :vector) }
}

fn mean(values: [F64]) -> F64 { values.sum() / F64(values.size) }

fn covariance(a: [F64], b: [F64]) -> F64 {
  (a_mean, b_mean) = (mean(a), mean(b))
  List.filled_by(a.size, at => (a[at] - a_mean) * (b[at] - b_mean)).sum() / F64(a.size - 1)
}

table Clipping | level: u16 {
  zero         | 0
  white        | 4000
  over_white   | 4095
  all_ones     | 0xffff
}

// Each channel has over 1,000 pixels, and gets the two clipped values that it's allowed.
test "a channel's mean and variances are those of its unclipped pixels" (
  mosaic: Mosaic,
  clippings: [(Clipping, Clipping, Bool); 4],
  seed: u32,
) {
  var rng = random.new(seed)
  grid = Grid { width: 126 + 2 * rng.below(8), height: 32, mosaic, black: 100, white: 4000 }
  pattern = List.filled_by(grid.width * grid.height, _ => 100 + rng.below(8))
  var first = pattern.map(level => u16(level + rng.below(4)))
  var second = pattern.map(level => u16(level + rng.below(4)))

  var corners = List.filled(4, List<Int>())
  for at in 0..pattern.size { corners[2 * (at / grid.width % 2) + at % 2].push(at) }
  for corner, (in_first, in_second, is_stuck) in clippings {
    edit places = corners[corner]
    at = places.swap_remove(rng.below(places.size))
    other = if is_stuck { at } else { places.swap_remove(rng.below(places.size)) }
    first[at] = in_first.level
    second[other] = in_second.level
  }

  pair = pair_of(:dark, grid, first, second)
  for corner, unclipped in corners {
    (a, b) = (unclipped.map(at => F64(first[at])), unclipped.map(at => F64(second[at])))
    differences = List.filled_by(a.size, at => a[at] - b[at])
    clean = pair.screen(mosaic.cell[corner])
    expect (clean.fixed_variance() - covariance(a, b)).abs() < 1e-6
    expect (clean.random_variance() - covariance(differences, differences) / 2.0).abs() < 1e-6
    expect (clean.mean() - mean(a + b)).abs() < 1e-6
  }
}

fn variance(values: [F64]) -> F64 {
  center = mean(values)
  mean(values.map(value => (value - center).powi(2)))
}

// The rule as its owner wrote it, for one corner of the mosaic.
fn is_plainly_banded(
  grid: Grid,
  first: [u16],
  second: [u16],
  corner: Int,
  left_out: Set<Int> = Set(),
) -> Bool {
  var differences = List<F64>(), row_means = List<F64>(), signals = List<F64>()
  var rows = 0, clipped = 0, values = 0
  for y in corner / 2..grid.height by 2 {
    var row = List<F64>()
    for x in corner % 2..grid.width by 2 {
      if left_out.has(y * grid.width + x) { continue }
      values += 2
      (a, b) = (first[y * grid.width + x], second[y * grid.width + x])
      count = [a, b].count(pixel => pixel == 0 or pixel >= grid.white)
      clipped += count
      if count > 0 { continue }
      row.push(F64(a) - F64(b))
      signals.push((F64(a) + F64(b)) / 2.0 - F64(grid.black))
    }

    if row.is_empty() { continue }
    rows += 1
    row_means.grow_by(row.size, mean(row))
    differences.append(row)
  }

  if 1000 * clipped > values { return false }
  share = variance(row_means) / variance(differences)
  share > 0.1
    and share > 5.0 * F64(rows - 1) / F64(differences.size - 1)
    and variance(row_means).sqrt() > 0.001 * mean(signals)
}

// The sizes and levels let each of the three limits be the one that decides. A channel has just
// over 1,000 pixels, so a third clipped one is too many.
test "a lit pair with equal means is mismatched just if an unclipped channel is banded" (
  mosaic: Mosaic,
  clippings: [Clipping?; 4],
  seed: u32,
) {
  var rng = random.new(seed)
  width = [24, 62, 130, 260][rng.below(4)]
  grid = Grid { width, height: 2 * 2020.ceil_div(width), mosaic, black: 100, white: 4000 }
  (level, noise, corner) = (1100 + rng.below(2800), 1 + rng.below(12), rng.below(4))
  places = List.filled_by(width * grid.height, at => at)
  in_corner = places.filter(at => 2 * (at / width % 2) + at % 2 == corner)

  var first = places.map(_ => u16(level + rng.below(2 * noise)))
  var second = places.map(_ => u16(level + rng.below(2 * noise)))
  height = 1 + rng.below(2 * noise)
  bands = List.filled_by(grid.height, _ => rng.below(height + 1))
  for at in in_corner {
    first[at] += u16(bands[at / width])
    second[at] += u16(height - bands[at / width])
  }

  // Keeps the means together, so that only bands can make a mismatch.
  gap = in_corner.sum(at => Int(first[at]) - second[at]) / in_corner.size
  for at in in_corner { second[at] = u16(Int(second[at]) + gap) }

  for clipping in clippings.filter_map(one => one) {
    edit pixels = if rng.chance(0.5) { first } else { second }
    pixels[in_corner[rng.below(in_corner.size)]] = clipping.level
  }

  is_banded = [0, 1, 2, 3].any(one => is_plainly_banded(grid, first, second, one))
  pair = pair_of(:lit, grid, first, second)
  for channel in Channel.all { expect is_called_mismatched(pair, channel) == is_banded }
}

fn is_called_mismatched(pair: Pair, channel: Channel) -> Bool {
  _ = pair.screen(channel) catch fault { return fault is :mismatched }
  false
}

fn any_region(edit rng: random.Rng, grid: Grid) -> Region {
  (width, height) = (2 + 2 * rng.below(grid.width / 2), 2 + 2 * rng.below(grid.height / 2))
  (left, top) = (rng.below(grid.width - width + 1), rng.below(grid.height - height + 1))
  Region { left: u16(left), top: u16(top), width, height }
}

test "each measured pixel is summed once, in the color that the frame gives it" (
  mosaic: Mosaic,
  scene: Scene,
  seed: u32,
) {
  var rng = random.new(seed)
  grid = Grid {
    width: [4, 10, 140][rng.below(3)],
    height: 6,
    mosaic,
    black: 0,
    white: u16([1, 2, 12][rng.below(3)]),
  }

  region = any_region(edit rng, grid)
  listed = List.filled_by(rng.below(grid.width), _ => {
    Pixel { x: u16(rng.below(grid.width)), y: u16(rng.below(grid.height)) }
  })

  first = List.filled_by(grid.width * grid.height, _ => u16(rng.below(16)))
  second = first.map(_ => u16(rng.below(16)))

  var expected = PairSums()
  for y in Int(region.top)..region.top + region.height {
    for x in Int(region.left)..region.left + region.width {
      if listed.has(Pixel { x: u16(x), y: u16(y) }) { continue }
      at = y * grid.width + x
      expected.add(
        mosaic.cell[2 * (y % 2) + x % 2],
        Sums.of_pixel(first[at], second[at], grid.white),
      )
    }
  }

  found = Area.of(region, listed)
  expect (found is none) == Channel.all.any(channel => expected.of_channel(channel).pixels == 0)
  area = found else return
  fast = pair_of(scene, grid, first, second, area).totals
  plain = sum_pair("a", "b", area, :plain)
  for channel in Channel.all {
    expect fast.of_channel(channel) == expected.of_channel(channel)
    expect plain.of_channel(channel) == expected.of_channel(channel)
  }
}

// One row of a channel is all listed, and the others lose up to half of their pixels.
test "bands are judged by the measured pixels alone, whatever the others hold" (
  mosaic: Mosaic,
  seed: u32,
) {
  var rng = random.new(seed)
  grid = Grid { width: 50, height: 18, mosaic, black: 100, white: 4000 }
  region = Region { left: u16(rng.below(3)), top: u16(rng.below(3)), width: 48, height: 16 }
  shares = List.filled_by(grid.height, _ => rng.float() / 2.0)
  bands = List.filled_by(grid.height, _ => rng.below(4))
  (level, noise) = (1100 + rng.below(800), 3 + rng.below(8))

  var listed = List<Pixel>(), left_out = Set<Int>(), first = List<u16>(), second = List<u16>()
  for at in 0..grid.width * grid.height {
    (x, y) = (at % grid.width, at / grid.width)
    is_listed = (y == 5 and x % 2 == 0) or rng.chance(shares[y])
    if is_listed { listed.push(Pixel { x: u16(x), y: u16(y) }) }
    if is_listed or not (0 <= x - region.left < 48 and 0 <= y - region.top < 16) {
      left_out.add(at)
      first.push(Clipping.all[rng.below(4)].level)
      second.push(u16(rng.below(65_536)))
    } else {
      first.push(u16(level + rng.below(noise) + bands[y]))
      second.push(u16(level + rng.below(noise)))
    }
  }

  area = Area.of(region, listed) else panic("most pixels are left")
  totals = pair_of(:lit, grid, first, second, area).totals
  for corner, channel in mosaic.cell {
    expect totals.banded[Int(channel)] == is_plainly_banded(grid, first, second, corner, left_out)
    expect totals.clipped_in(channel) == Sums {}
  }
}

// Each corner has its own shift, and few of its pixels differ, so any one may decide its step.
// The levels are any at all, and so are the differences of the pixels that mustn't count.
test "a dark pair's steps are those of its measured, unclipped pixels" (mosaic: Mosaic, seed: u32) {
  var rng = random.new(seed)
  grid = Grid { width: [4, 10, 140][rng.below(3)], height: 8, mosaic, black: 0, white: 65_000 }
  region = any_region(edit rng, grid)
  (shifts, share) = (List.filled_by(4, _ => rng.below(16)), rng.float().powi(3))

  var listed = List<Pixel>(), first = List<u16>(), second = List<u16>()
  var measured = List.filled(4, List<(u16, u16)>())
  for at in 0..grid.width * grid.height {
    (x, y) = (at % grid.width, at / grid.width)
    corner = 2 * (y % 2) + x % 2
    is_listed = rng.chance(0.1)
    if is_listed { listed.push(Pixel { x: u16(x), y: u16(y) }) }
    is_measured =
      not is_listed and 0 <= x - region.left < region.width and 0 <= y - region.top < region.height

    a = u16(rng.below(65_536))
    b = if not is_measured {
      u16(rng.below(65_536))
    } else if rng.chance(0.1) {
      u16([0, 65_000, 65_535][rng.below(3)])
    } else if rng.chance(share) {
      u16.wrap(a + (rng.below(5) << shifts[corner]))
    } else {
      a
    }

    values = if rng.chance(0.5) { (a, b) } else { (b, a) }
    first.push(values.0)
    second.push(values.1)
    if is_measured { measured[corner].push(values) }
  }

  area = Area.of(region, listed) else return
  totals = pair_of(:dark, grid, first, second, area).totals
  for corner, channel in mosaic.cell {
    expect totals.steps[Int(channel)].dn() == plain_step(measured[corner], grid.white)
  }
}
