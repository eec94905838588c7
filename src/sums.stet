// Exact integer sums over a pair of frames, for each color channel.
import ./frame { Channel, Grid }

// A channel has under 2^30 pixels and a term is under 2^32, so every sum fits in an Int.
pub data Sums {
  pixels: Int = 0,  // In each frame.
  first: Int = 0,
  second: Int = 0,
  squared_differences: Int = 0,
  products: Int = 0,

  // These count the pixels of both frames.
  at_white: Int = 0,
  at_zero: Int = 0,
}

// The sums of one pixel, given its value in each frame.
pub fn Sums.of_pixel(a: u16, b: u16, white: u16) -> Sums {
  Sums {
    pixels: 1,
    first: a,
    second: b,
    squared_differences: (Int(a) - b) * (Int(a) - b),
    products: Int(a) * b,
    at_white: Int(a >= white) + Int(b >= white),
    at_zero: Int(a == 0) + Int(b == 0),
  }
}

pub fn Sums.plus(self, other: Sums) -> Sums {
  Sums {
    pixels: @pixels + other.pixels,
    first: @first + other.first,
    second: @second + other.second,
    squared_differences: @squared_differences + other.squared_differences,
    products: @products + other.products,
    at_white: @at_white + other.at_white,
    at_zero: @at_zero + other.at_zero,
  }
}

pub type PairSums { channels: [Sums; 4] }

pub fn PairSums.new() -> PairSums { PairSums { channels: [Sums {}; 4] } }

pub fn PairSums.of_channel(self, channel: Channel) -> Sums { @channels[Int(channel)] }

pub fn PairSums.add(edit self, channel: Channel, sums: Sums) {
  @channels[Int(channel)] = @channels[Int(channel)].plus(sums)
}

// Adds a band of rows from each frame, one pixel at a time. The band starts on an even row.
pub fn add_band_plainly(edit totals: PairSums, grid: Grid, first: [u8], second: [u8]) {
  require first.size == second.size

  for y in 0..first.size / grid.row_bytes() {
    for x in 0..grid.width {
      at = y * grid.row_bytes() + 2 * x
      pixel = Sums.of_pixel(first.load_le16(at), second.load_le16(at), grid.white)
      totals.add(grid.mosaic.cell[2 * (y % 2) + x % 2], pixel)
    }
  }
}
