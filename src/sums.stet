// Exact integer sums over a pair of frames, for each color channel.
part proofs/sums

import ./exact { Frames, Strip, Term, corner_of }
import ./frame { Channel, Grid }
import ./steps { Step }

// A channel has under 2^30 pixels and a term is under 2^32, so every sum fits in an Int.
pub data Sums {
  pixels: Int = 0,  // In each frame.
  first: Int = 0,
  second: Int = 0,
  squared_differences: Int = 0,
  products: Int = 0,

  // These count the pixels of both frames.
  at_white: Int = 0,
  at_zero: Int = 0,
}

pub spec fn Sums.get(self, term: Term) -> Int {
  match term {
    :pixels => @pixels
    :first => @first
    :second => @second
    :squared_differences => @squared_differences
    :products => @products
    :at_white => @at_white
    :at_zero => @at_zero
  }
}

// The sums of one pixel, given its value in each frame.
pub fn Sums.of_pixel(a: u16, b: u16, white: u16) -> Sums {
  claim every term: Term { result.get(term) == term.of_pixel(a, b, white) }

  Sums {
    pixels: 1,
    first: a,
    second: b,
    squared_differences: (Int(a) - b) * (Int(a) - b),
    products: Int(a) * b,
    at_white: Int(a >= white) + Int(b >= white),
    at_zero: Int(a == 0) + Int(b == 0),
  }
}

pub fn Sums.plus(self, other: Sums) -> Sums {
  claim every term: Term { result.get(term) == @get(term) + other.get(term) }

  Sums {
    pixels: @pixels + other.pixels,
    first: @first + other.first,
    second: @second + other.second,
    squared_differences: @squared_differences + other.squared_differences,
    products: @products + other.products,
    at_white: @at_white + other.at_white,
    at_zero: @at_zero + other.at_zero,
  }
}

pub fn Sums.minus(self, other: Sums) -> Sums {
  claim every term: Term { result.get(term) == @get(term) - other.get(term) }

  Sums {
    pixels: @pixels - other.pixels,
    first: @first - other.first,
    second: @second - other.second,
    squared_differences: @squared_differences - other.squared_differences,
    products: @products - other.products,
    at_white: @at_white - other.at_white,
    at_zero: @at_zero - other.at_zero,
  }
}

pub fn Sums.times(self, count: Int) -> Sums {
  claim every term: Term { result.get(term) == @get(term) * count }

  Sums {
    pixels: @pixels * count,
    first: @first * count,
    second: @second * count,
    squared_differences: @squared_differences * count,
    products: @products * count,
    at_white: @at_white * count,
    at_zero: @at_zero * count,
  }
}

// Whether these are the sums of the even columns and of the odd ones, in every second row of a
// strip, from row `top` on.
pub spec fn are_columns(columns: (Sums, Sums), strip: Strip, top: Int, height: Int) -> Bool {
  every term: Term {
    columns.0.get(term) == strip.total(term, top, 0, height)
      and columns.1.get(term) == strip.total(term, top, 1, height)
  }
}

// `channels` has every pixel. `clipped` has those that are clipped in either frame, but may lack
// some in a channel that has too many to be used. `banded` says whether the rest show flicker's
// bands, and means nothing in such a channel. `steps` are only found for a dark pair.
pub type PairSums {
  channels: [Sums; 4],
  clipped: [Sums; 4],
  pub banded: [Bool; 4] = [false; 4],
  pub steps: [Step; 4] = [Step {}; 4],
}

pub fn PairSums.new() -> PairSums { PairSums { channels: [Sums {}; 4], clipped: [Sums {}; 4] } }

pub fn PairSums.of_channel(self, channel: Channel) -> Sums { @channels[Int(channel)] }

pub fn PairSums.clipped_in(self, channel: Channel) -> Sums { @clipped[Int(channel)] }

pub fn PairSums.unclipped(self, channel: Channel) -> Sums {
  @of_channel(channel).minus(@clipped_in(channel))
}

pub spec fn PairSums.get(self, channel: Channel, term: Term) -> Int {
  @of_channel(channel).get(term)
}

// Whether these are `earlier`, with each of the strip's pixels added once, to its own channel.
pub spec fn PairSums.adds_strip(self, earlier: PairSums, strip: Strip) -> Bool {
  every channel: Channel {
    every term: Term {
      @get(channel, term) == earlier.get(channel, term) + strip.of_channel(channel, term)
    }
  }
}

// Whether these are `earlier`, with the strip's clipped pixels of one channel added once.
pub spec fn PairSums.adds_clipped(self, earlier: PairSums, strip: Strip, channel: Channel) -> Bool {
  every term: Term {
    @clipped_in(channel).get(term)
      == earlier.clipped_in(channel).get(term) + strip.clipped().of_channel(channel, term)
  }
}

// Whether these have each of the frames' measured pixels once, in its own channel, and no others.
pub spec fn PairSums.has_pixels_of(self, frames: Frames) -> Bool {
  every channel: Channel {
    every term: Term { @get(channel, term) == frames.of_channel(channel, term) }
  }
}

// The same for those of one channel that are clipped.
pub spec fn PairSums.has_clipped_of(self, frames: Frames, channel: Channel) -> Bool {
  every term: Term {
    @clipped_in(channel).get(term) == frames.clipped().of_channel(channel, term)
  }
}

pub fn PairSums.add(edit self, channel: Channel, sums: Sums) {
  claim every other: Channel {
    every term: Term {
      @get(other, term)
        == (old self).get(other, term) + if other == channel { sums.get(term) } else { 0 }
    }
  }

  @channels[Int(channel)] = @channels[Int(channel)].plus(sums)
}

pub fn PairSums.add_clipped(edit self, channel: Channel, sums: Sums) {
  claim every other: Channel { @of_channel(other) == (old self).of_channel(other) }
  claim every other: Channel {
    every term: Term {
      @clipped_in(other).get(term)
        == (old self).clipped_in(other).get(term)
          + if other == channel { sums.get(term) } else { 0 }
    }
  }

  @clipped[Int(channel)] = @clipped[Int(channel)].plus(sums)
}

// Adds a strip of rows from each frame, one pixel at a time. The strip starts on an even row.
pub fn add_strip_plainly(edit totals: PairSums, grid: Grid, first: [u8], second: [u8]) {
  require first.size == second.size
  claim totals.adds_strip(old totals, Strip { grid, first, second })

  spec strip = Strip { grid, first, second }
  for y in 0..first.size / grid.row_bytes() {
    invariant every channel: Channel {
      every term: Term {
        corner = corner_of(grid.mosaic, channel)
        totals.get(channel, term)
          == (old totals).get(channel, term) + strip.total(term, corner / 2, corner % 2, y)
      }
    }

    spec above = totals
    for x in 0..grid.width {
      invariant every channel: Channel {
        every term: Term {
          corner = corner_of(grid.mosaic, channel)
          in_row = if y % 2 == corner / 2 { strip.row(y).total(term, corner % 2, x) } else { 0 }
          totals.get(channel, term) == above.get(channel, term) + in_row
        }
      }

      at = y * grid.row_bytes() + 2 * x
      pixel = Sums.of_pixel(first.load_le16(at), second.load_le16(at), grid.white)
      prove exact.pixel_at(strip.row(y).first, x) == first.load_le16(at)
      prove exact.pixel_at(strip.row(y).second, x) == second.load_le16(at)
      prove every term: Term { pixel.get(term) == strip.row(y).term_at(term, x) }
      totals.add(grid.mosaic.cell[2 * (y % 2) + x % 2], pixel)
    }
  }
}
