// Test data that several modules use.
import ./frame { Shot, Side }
import ./screen { Pair }
import ./simulator { Capture }
import ./sums { PairSums }

pub fn pixel_bytes(pixels: [u16]) -> List<u8> {
  var bytes = List<u8>()
  for pixel in pixels { bytes.put_le16(pixel) }
  bytes
}

pub fn is_near(found: F64, truth: F64, fraction: F64) -> Bool {
  (found - truth).abs() <= fraction * truth.abs()
}

// Takes a square pair with the simulated sensor. `flicker` is the second frame's share of light.
pub fn photograph(side: Side, shot: Shot, flicker: F64 = 1.0) -> Pair {
  grid = simulator.grid(side, side)
  serial = 4 * Int(shot.micros) + 2 * Int(shot.scene)
  var first = List<u8>(), second = List<u8>(), totals = PairSums()
  simulator.expose(
    grid,
    Capture { name: "a", shot, lamp: 1.0 },
    1,
    serial,
    row => first.extend(row),
  )
  simulator.expose(
    grid,
    Capture { name: "b", shot, lamp: flicker },
    1,
    serial + 1,
    row => second.extend(row),
  )
  sums.add_band_plainly(edit totals, grid, first, second)
  Pair { scene: shot.scene, black: grid.black, totals }
}
