// The invented sensor, and a session of photographing darkness and a plain light with it. Its true
// figures are all here, so the bench's answers can be held against them.
import random
import ./frame { Channel, Grid, Mode, Scene, Sensitivity, Shot, Side }

const isos: [u16; 4] = [100, 200, 400, 800]
const converter_noise = 0.7       // DN
const dark_current = 20.0         // Electrons a second.
pub const offset_variation = 1.5  // Electrons.
pub const response_variation = 0.01

// The response is straight up to this part of the full well, and then rolls off.
const knee = 0.8

table full_well(mode: Mode) -> F64 {
  :low  => 24_000.0
  :high => 6_000.0
}

// In electrons.
table pixel_noise(mode: Mode) -> F64 {
  :low  => 3.2
  :high => 1.1
}

// Electrons a second under the lamp.
table lamp_rate(channel: Channel) -> F64 {
  :red                      => 600_000.0
  :green_red or :green_blue => 1_000_000.0
  :blue                     => 500_000.0
}

// In DN per electron. Red's and blue's amplifiers are a little off.
pub fn gain(iso: u16, channel: Channel) -> F64 {
  trim = match channel {
    :red => 1.05
    :green_red | :green_blue => 1.0
    :blue => 0.95
  }

  0.0015 * F64(iso) * trim
}

// In electrons. Rounding to a whole DN adds a variance of 1/12.
pub fn read_noise(sensitivity: Sensitivity, channel: Channel) -> F64 {
  late = (converter_noise.powi(2) + 1.0 / 12.0) / gain(sensitivity.iso, channel).powi(2)
  (pixel_noise(sensitivity.mode).powi(2) + late).sqrt()
}

pub fn grid(width: Side, height: Side) -> Grid {
  Grid { width, height, mosaic: :rggb, black: 256, white: 4095 }
}

// One frame. `lamp` is 1 while the lamp is steady.
pub data Capture { name: Text, shot: Shot, lamp: F64 }

// Exposures go up by thirds of a stop, until even blue has saturated. The lamp flickers once, as
// real ones do.
pub fn sweep(sensitivity: Sensitivity) -> List<Capture> {
  capacity = min(full_well(sensitivity.mode), 3839.0 / gain(sensitivity.iso, :green_red))
  micros_to_fill = 1_000_000.0 * capacity / lamp_rate(:green_red)
  var captures = List<Capture>()
  for thirds in -13..=4 {
    time = micros_to_fill * 2.0.pow(F64(thirds) / 3.0)
    micros = u32(time.ceil().to_int() else panic("an exposure time is finite"))
    for scene in Scene.all {
      shot = Shot { sensitivity, scene, micros }
      stem = "iso{sensitivity.iso}-{sensitivity.mode.name}-{Int(micros).zero_pad(6)}us-{scene.name}"
      captures.push(Capture { name: "{stem}-a.raw", shot, lamp: 1.0 })
      captures.push(Capture {
        name: "{stem}-b.raw",
        shot,
        lamp: if thirds == -5 { 1.04 } else { 1.0 },
      })
    }
  }

  captures
}

pub fn session() -> List<Capture> {
  isos.flat_map(iso => Mode.all.flat_map(mode => sweep(Sensitivity { iso, mode })))
}

// Passes each row's bytes to `add`. The seed decides the sensor's fixed pattern, and each `serial`
// number from 0 has its own random noise.
pub fn expose<E>(on: Grid, capture: Capture, seed: Int, serial: Size, add: fn([u8]) fails E) {
  var pattern = random.stream(seed, 0), noise = random.stream(seed, serial + 1)
  var row = List.filled(on.row_bytes(), u8(0))
  for y in 0..on.height {
    for x in 0..on.width {
      channel = on.mosaic.cell[2 * (y % 2) + x % 2]
      level = F64(on.black) + pixel_signal(capture, channel, edit pattern, edit noise)
      row.store_le16(2 * x, u16(level.round().to_int_clamped(0, on.white)))
    }

    add(row)
  }
}

// In DN above black. Shot noise is drawn as a normal with a Poisson's mean and variance.
fn pixel_signal(
  capture: Capture,
  channel: Channel,
  edit pattern: random.Rng,
  edit noise: random.Rng,
) -> F64 {
  (response, offset) = pattern.normal32_pair()
  (arrivals, readout) = noise.normal32_pair()
  Sensitivity { iso, mode } = capture.shot.sensitivity

  light = match capture.shot.scene {
    :dark => 0.0
    :lit => capture.lamp * lamp_rate(channel) * (1.0 + response_variation * F64(response))
  }

  expected = (light + dark_current) * F64(capture.shot.micros) / 1_000_000.0
  charge = rolled_off(expected + expected.sqrt() * F64(arrivals), full_well(mode))
  scale = gain(iso, channel)
  readout_noise = ((scale * pixel_noise(mode)).powi(2) + converter_noise.powi(2)).sqrt()
  scale * (charge + offset_variation * F64(offset)) + readout_noise * F64(readout)
}

fn rolled_off(electrons: F64, well: F64) -> F64 {
  start = knee * well
  if electrons <= start { return electrons }
  start + (well - start) * ((electrons - start) / (well - start)).tanh()
}
