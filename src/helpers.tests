// Test data that several modules use.
import ./exposure { Exposure }
import ./frame { Channel, Scene, Shot, Side }
import ./screen { Pair }
import ./simulator { Capture }
import ./sums { PairSums, Sums }

pub fn pixel_bytes(pixels: [u16]) -> List<u8> {
  var bytes = List<u8>()
  for pixel in pixels { bytes.put_le16(pixel) }
  bytes
}

pub fn is_near(found: F64, truth: F64, fraction: F64) -> Bool {
  (found - truth).abs() <= fraction * truth.abs()
}

// Takes a square pair with the simulated sensor, under a steady lamp.
pub fn photograph(side: Side, shot: Shot) -> Pair {
  grid = simulator.grid(side, side)
  capture = Capture { name: "test", shot, lamp: 1.0 }
  serial = 4 * Int(shot.micros) + 2 * Int(shot.scene)
  var first = List<u8>(), second = List<u8>(), totals = PairSums()
  simulator.expose(grid, capture, 1, serial, row => first.extend(row))
  simulator.expose(grid, capture, 1, serial + 1, row => second.extend(row))
  sums.add_strip_plainly(edit totals, grid, first, second)
  Pair { scene: shot.scene, black: grid.black, white: grid.white, totals }
}

// The sums of a million pixels with exactly this mean and random variance.
pub fn ideal_sums(mean: F64, variance: F64) -> Sums {
  Sums {
    pixels: 1_000_000,
    first: times_a_million(mean),
    second: times_a_million(mean),
    squared_differences: times_a_million(2.0 * variance),
    products: times_a_million(mean * mean),
  }
}

fn times_a_million(x: F64) -> Int { (x * 1e6).round().to_int() else panic("test data is finite") }

pub fn ideal_pair(scene: Scene, each_channel: Sums) -> Pair {
  var totals = PairSums()
  for channel in Channel.all { totals.add(channel, each_channel) }
  Pair { scene, black: 100, white: 4095, totals }
}

// Darkness is at 100 DN, with a noise of 2 DN.
pub fn ideal_exposure(micros: u32, signal: F64, gain: F64 = 0.5) -> Exposure {
  Exposure {
    micros,
    dark: ideal_pair(:dark, ideal_sums(100.0, 4.0)),
    lit: ideal_pair(:lit, ideal_sums(100.0 + signal, 4.0 + gain * signal)),
  }
}

pub fn lower_median(values: [Int]) -> Int { values.sorted()[(values.size - 1) / 2] }

// A pixel's value less the median of its neighbors, as the rule's owner wrote it, or 0 with none.
pub fn plain_offset(pixels: [u16], width: Int, x: Int, y: Int) -> Int {
  places = [(-2, -2), (0, -2), (2, -2), (-2, 0), (2, 0), (-2, 2), (0, 2), (2, 2)]
  neighbors = places
    .filter(((right, down)) => 0 <= x + right < width and 0 <= y + down < pixels.size / width)
    .map(((right, down)) => Int(pixels[(y + down) * width + x + right]))
  if neighbors.is_empty() { 0 } else { pixels[y * width + x] - lower_median(neighbors) }
}

// A channel's step, as the rule's owner wrote it, given its measured pixels' values in each frame.
pub fn plain_step(values: [(u16, u16)], white: u16) -> Int {
  unclipped = values.filter(((a, b)) => 0 < a < white and 0 < b < white)
  differences = unclipped.map(((a, b)) => Int(a) - b)
  if differences.all(difference => difference == 0) { return 1 }

  var step = 1
  while differences.all(difference => difference % (2 * step) == 0) { step *= 2 }
  step
}
