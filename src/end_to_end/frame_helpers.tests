// Writes and edits frames on the simulated machine's disk.
import server/scenarios { read_file_bytes, write_file }
import ../frame { Grid, Header, Mode, Mosaic, Sensitivity, Shot, Side }
import ../helpers { pixel_bytes }

pub const one_cell = Header {
  grid: Grid { width: 2, height: 2, mosaic: :rggb, black: 64, white: 1023 },
  shot: Shot { sensitivity: Sensitivity { iso: 100, mode: :low }, scene: :lit, micros: 1000 },
}

pub fn write_frame(name: Str, header: Header, pixels: [u16]) {
  write_file(name, concat([header.encode(), pixel_bytes(pixels)]))
}

pub fn low_at(iso: u16) -> Sensitivity { Sensitivity { iso, mode: :low } }
pub fn high_at(iso: u16) -> Sensitivity { Sensitivity { iso, mode: :high } }

pub const low_gain = low_at(100)
pub const high_gain = high_at(100)

// The levels that most tests use. A signal is in DN above black, and the full one clips.
pub const black = 8256
pub const white = 11_647
pub const full_signal = white - black

pub fn grid_of(width: Side, height: Side, mosaic: Mosaic = :rggb) -> Grid {
  Grid { width, height, mosaic, black, white }
}

// Writes a pair to the folder `in`, under names such as low-5-lit-a.raw. `signals(x, y)` gives a
// pixel's signal in the first frame and in the second.
pub fn write_pair(shot: Shot, grid: Grid, signals: fn(Int, Int) -> (Int, Int)) {
  Sensitivity { iso, mode } = shot.sensitivity
  stem = "in/{if iso == 100 { "" } else { "iso{iso}-" }}{mode.name}-{shot.micros}-{shot.scene.name}"
  pixels = List.filled_by(grid.width * grid.height, at => signals(at % grid.width, at / grid.width))
  write_frame("{stem}-a.raw", Header { grid, shot }, pixels.map(both => u16(both.0 + grid.black)))
  write_frame("{stem}-b.raw", Header { grid, shot }, pixels.map(both => u16(both.1 + grid.black)))
}

pub fn read_frame(name: Str) -> (Header, List<u16>) {
  contents = read_file_bytes(name) else panic("it was just written")
  header = frame.decode_header(contents) catch _ { panic("it was written as a frame") }
  count = header.grid.width * header.grid.height
  (header, List.filled_by(count, at => contents.load_le16(frame.header_size + 2 * at)))
}

// Sets each pixel of a frame to `change(x, y, pixel)`.
pub fn retouch(name: Str, change: fn(Int, Int, Int) -> Int) {
  (header, pixels) = read_frame(name)
  width = header.grid.width
  write_frame(name, header, List.filled_by(pixels.size, at => {
    u16(change(at % width, at / width, pixels[at]))
  }))
}

// The names of all the frames that were shot at these times, at ISO 100.
pub fn frame_names(mode: Mode, times: [u32]) -> List<Text> {
  times.flat_map(micros => {
    ["dark-a", "dark-b", "lit-a", "lit-b"].map(end => "in/{mode.name}-{micros}-{end}.raw")
  })
}

// Writes one frame, whose rows have these signals.
pub fn write_signals(name: Str, mosaic: Mosaic, signals: [List<Int>]) {
  grid = grid_of(signals[0].size, signals.size, mosaic)
  pixels = signals.flat_map(row => row.map(signal => u16(black + signal)))
  write_frame(name, Header { ..one_cell, grid }, pixels)
}

// A dark frame that's flat, but for these `(x, y, signal)`.
pub fn write_spots(name: Str, spots: [(Int, Int, Int)], width: Side = 12, height: Side = 10) {
  var signals = List.filled(height, List.filled(width, 0))
  for (x, y, signal) in spots { signals[y][x] = signal }
  write_signals(name, :rggb, signals)
}

// A pair of 8 by 6, in which leaving out any pixel changes the sums in its own way.
pub fn write_ramps(mosaic: Mosaic = :rggb) {
  for (name, twist) in [("a", 0), ("b", 1)] {
    write_signals(
      name,
      mosaic,
      List.filled_by(6, y => List.filled_by(8, x => (7 * x + 3 * y + twist * x * y) % 50)),
    )
  }
}
