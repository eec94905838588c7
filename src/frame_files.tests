import random
import system { FakeDisk }
import ./frame { Mosaic, Sensitivity, Shot }
import ./helpers { pixel_bytes }
import ./screen { Pair }

with Fs, Disk, FileInfo, FileControl = FakeDisk.new()

fn dark_pair(grid: Grid, first: [u16], second: [u16]) -> Pair {
  shot = Shot { sensitivity: Sensitivity { iso: 100, mode: :low }, scene: :dark, micros: 1 }
  header = Header { grid, shot }.encode()
  Fs.files["a"] = concat([header, pixel_bytes(first)])
  Fs.files["b"] = concat([header, pixel_bytes(second)])
  Pair { scene: :dark, black: grid.black, white: grid.white, totals: sum_pair("a", "b", :vector) }
}

fn mean(values: [F64]) -> F64 { values.sum() / F64(values.size) }

fn covariance(a: [F64], b: [F64]) -> F64 {
  (a_mean, b_mean) = (mean(a), mean(b))
  List.filled_by(a.size, at => (a[at] - a_mean) * (b[at] - b_mean)).sum() / F64(a.size - 1)
}

table Clipping | level: u16 {
  zero         | 0
  white        | 4000
  over_white   | 4095
  all_ones     | 0xffff
}

// Each channel has over 1,000 pixels, and gets the two clipped values that it's allowed.
test "a channel's mean and variances are those of its unclipped pixels" (
  mosaic: Mosaic,
  clippings: [(Clipping, Clipping, Bool); 4],
  seed: u32,
) {
  var rng = random.new(seed)
  grid = Grid { width: 126 + 2 * rng.below(8), height: 32, mosaic, black: 100, white: 4000 }
  pattern = List.filled_by(grid.width * grid.height, _ => 100 + rng.below(8))
  var first = pattern.map(level => u16(level + rng.below(4)))
  var second = pattern.map(level => u16(level + rng.below(4)))

  var corners = List.filled(4, List<Int>())
  for at in 0..pattern.size { corners[2 * (at / grid.width % 2) + at % 2].push(at) }
  for corner, (in_first, in_second, is_stuck) in clippings {
    edit places = corners[corner]
    at = places.swap_remove(rng.below(places.size))
    other = if is_stuck { at } else { places.swap_remove(rng.below(places.size)) }
    first[at] = in_first.level
    second[other] = in_second.level
  }

  pair = dark_pair(grid, first, second)
  for corner, unclipped in corners {
    (a, b) = (unclipped.map(at => F64(first[at])), unclipped.map(at => F64(second[at])))
    differences = List.filled_by(a.size, at => a[at] - b[at])
    clean = pair.screen(mosaic.cell[corner])
    expect (clean.fixed_variance() - covariance(a, b)).abs() < 1e-6
    expect (clean.random_variance() - covariance(differences, differences) / 2.0).abs() < 1e-6
    expect (clean.mean() - mean(a + b)).abs() < 1e-6
  }
}
