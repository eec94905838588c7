// The sweeps that several features are tested on.
import ../frame { Grid, Mode, Scene, Sensitivity, Shot, Side }
import ./frame_helpers { black, full_signal, grid_of, low_gain, write_pair }

// Of each four columns, two swing up and two swing down, so each color gets one of each.
fn swing_at(x: Int, size: Int) -> Int {
  if x % 4 < 2 { size } else { -size }
}

// How a pair's second frame differs from its first, in DN, with an item for each four columns.
pub type Swing = List<Int>

// A pair whose first frame is flat. It has a swing for each corner of a cell.
pub data FlatPair { scene: Scene = :lit, micros: u32, signal: Int, swings: [Swing; 4] }

// A lit pair, whose channels all have the same swing.
pub fn FlatPair.new(micros: u32, signal: Int, swing: Swing) -> FlatPair {
  FlatPair { micros, signal, swings: alike(swing) }
}

pub fn FlatPair.shot(self, sensitivity: Sensitivity = low_gain) -> Shot {
  Shot { sensitivity, scene: @scene, micros: @micros }
}

pub fn FlatPair.difference_at(self, x: Int, y: Int) -> Int {
  swing_at(x, @swings[2 * (y % 2) + x % 2][x / 4])
}

pub fn FlatPair.write(self, setting: Sensitivity = low_gain, height: Side = 4) {
  write_pair(@shot(setting), grid_of(4 * @swings[0].size, height), (x, y) => {
    (@signal, @signal + @difference_at(x, y))
  })
}

pub fn alike(swing: Swing) -> [Swing; 4] { [swing, swing, swing, swing] }

// The times and signals of a linear sensor's nine exposures, of which the last clips.
const linear_exposures: List<(u32, Int)> = [
  (5, 256),
  (10, 512),
  (15, 768),
  (20, 1024),
  (25, 1280),
  (30, 1536),
  (40, 2048),
  (60, 3072),
  (80, full_signal),
]

// Lit pairs for as many of those exposures as there are swings.
pub fn series_by_corner(swings: [[Swing; 4]]) -> List<FlatPair> {
  List.filled_by(swings.size, at => {
    (micros, signal) = linear_exposures[at]
    FlatPair { micros, signal, swings: swings[at] }
  })
}

pub fn series(swings: [Swing]) -> List<FlatPair> {
  series_by_corner(swings.map(swing => alike(swing)))
}

// Adds a dark pair for each lit one.
pub fn with_darks(lit: [FlatPair], darkness: [Swing; 4]) -> List<FlatPair> {
  lit + lit.map(pair => FlatPair { scene: :dark, micros: pair.micros, signal: 0, swings: darkness })
}

pub fn write_sweep(lit: [FlatPair], darkness: [Swing; 4], setting: Sensitivity = low_gain) {
  for pair in with_darks(lit, darkness) { pair.write(setting) }
}

// A sensor of 11.17 stops, whose frames are 16 pixels wide.
pub const quiet_darkness = alike([2, 2, 2, 2])

pub const quiet_series: List<FlatPair> = series([
  [3, 4, 4, 4],
  [5, 5, 5, 5],
  [6, 6, 6, 6],
  [6, 7, 7, 7],
  [7, 7, 8, 8],
  [7, 7, 9, 9],
  [9, 9, 9, 10],
  [11, 11, 11, 12],
  [0; 4],
])

// One of 10.58 stops.
pub const noisy_darkness = alike([3, 3, 3, 3])

pub const noisy_series: List<FlatPair> = series([
  [3, 4, 5, 5],
  [5, 5, 6, 6],
  [5, 6, 7, 7],
  [6, 6, 8, 8],
  [7, 8, 8, 8],
  [7, 8, 9, 9],
  [8, 10, 10, 10],
  [11, 11, 12, 12],
  [0; 4],
])

// The quiet sensor's exposure between its sixth and its seventh.
pub const quiet_at_35 = FlatPair(35, 1792, [8, 9, 9, 9])

// One of 11.21 stops, whose frames are 64 pixels wide.
pub const wide_darkness = alike([1, 1, 1, 1, 1, 1, 1, 1, 1, 1, 3, 3, 3, 3, 3, 3])

pub const wide_series: List<FlatPair> = series([
  [3, 3, 3, 3, 4, 4, 4, 4, 4, 4, 4, 4, 4, 4, 4, 4],
  [4, 5, 5, 5, 5, 5, 5, 5, 5, 5, 5, 5, 5, 5, 5, 5],
  [4, 6, 6, 6, 6, 6, 6, 6, 6, 6, 6, 6, 6, 6, 6, 6],
  [6, 6, 6, 6, 6, 7, 7, 7, 7, 7, 7, 7, 7, 7, 7, 7],
  [6, 6, 6, 6, 6, 8, 8, 8, 8, 8, 8, 8, 8, 8, 8, 8],
  [7, 7, 7, 8, 8, 8, 8, 8, 8, 8, 8, 8, 9, 9, 9, 9],
  [8, 9, 9, 9, 9, 9, 9, 9, 9, 9, 9, 10, 10, 10, 10, 10],
  [10, 11, 11, 11, 11, 11, 11, 11, 11, 11, 11, 12, 12, 12, 12, 12],
  [0, 0, 0, 0, 0, 0, 0, 0, 0, 0, 0, 0, 0, 0, 0, 0],
])

// The region 3,1,16,4 has stuck pixels in two corners. Around it, all is clipped or mismatched.
pub fn write_bordered_pair(pair: FlatPair) {
  write_pair(pair.shot(), grid_of(22, 6), (column, row) => {
    (x, y) = (column - 3, row - 1)
    if row == 0 or (x, y) == (0, 0) or (x, y) == (15, 3) { return (full_signal, full_signal) }
    if column == 2 { return (-black, -black) }
    if not (0 <= x < 16 and y < 4) { return (0, 512) }
    (pair.signal, pair.signal + pair.difference_at(x, y))
  })
}

pub fn square_grid(side: Side) -> Grid {
  Grid { width: side, height: side, mosaic: :rggb, black: 64, white: 4095 }
}

// Each pixel is `noise` above the signal in one frame, and as far below it in the other.
pub fn write_mirrored_pair(scene: Scene, micros: u32, signal: Int, noise: Int, side: Side = 8) {
  write_pair(Shot { sensitivity: low_gain, scene, micros }, square_grid(side), (x, _) => {
    (signal + swing_at(x, noise), signal - swing_at(x, noise))
  })
}

// A pair's variance is 32/15 of its noise's square, so the gain is 32/750 and the noise floor is
// 1.46 DN. The times are 3, 8, 15 and so on, up to 63.
pub fn write_hand_worked_sweep(side: Side = 8) {
  for noise in 2..=8 {
    micros = noise * noise - 1
    write_mirrored_pair(:lit, u32(micros), 50 * micros, noise, side)
    write_mirrored_pair(:dark, u32(micros), 0, 1, side)
  }
}

// How a channel's nine pixels differ between the two frames of a pair.
pub type Differences = [Int; 9]

// These are named for the noise that they give in darkness, in hundredths of a DN.
pub const noise_0: Differences = [0; 9]
pub const noise_24: Differences = [1, 0, 0, 0, 0, 0, 0, 0, 0]
pub const noise_35: Differences = [0, 0, 0, 0, 0, 0, 1, -1, 0]
pub const noise_50: Differences = [0, 0, 0, 0, 1, -1, 1, -1, 0]
pub const noise_71: Differences = [1, -1, 1, -1, 1, -1, 1, -1, 0]

// A 6x6 pair whose first frame is flat.
fn write_10_bit_pair(shot: Shot, signal: Int, by_channel: [Differences; 4]) {
  grid = Grid { width: 6, height: 6, mosaic: :rggb, black: 64, white: 895 }
  write_pair(shot, grid, (x, y) => {
    (signal, signal + by_channel[2 * (y % 2) + x % 2][3 * (y / 2) + x / 2])
  })
}

// The gain is about 0.04 DN/e-, and the last exposure clips. `darkness` is for R, Gr, Gb and B.
pub fn write_10_bit_sweep(mode: Mode, darkness: [Differences; 4]) {
  exposures: List<(u32, Int, Differences)> = [
    (20, 200, [4, -4, 4, -4, 4, -4, 4, -4, 0]),
    (25, 250, [2, -2, 2, -2, 6, -6, 6, -6, 0]),
    (30, 300, [0, 0, 4, -4, 4, -4, 8, -8, 0]),
    (50, 500, [4, -4, 4, -4, 8, -8, 8, -8, 0]),
    (55, 550, [2, -2, 6, -6, 6, -6, 10, -10, 0]),
    (80, 800, [8, -8, 8, -8, 8, -8, 8, -8, 0]),
    (100, 831, noise_0),
  ]

  for (micros, signal, differences) in exposures {
    lit = Shot { sensitivity: Sensitivity { iso: 100, mode }, scene: :lit, micros }
    write_10_bit_pair(lit, signal, [differences; 4])
    write_10_bit_pair(Shot { ..lit, scene: :dark }, 0, darkness)
  }
}
