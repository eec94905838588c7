// Finds how far apart a channel's values really are, which is over 1 DN if they're stored shifted.
// Its step is the largest power of two that divides every difference between the two frames, in
// the pixels that aren't clipped in either.
part proofs/steps

import cpu/simd512
import ./exact { Row, Strip, corner_of, pixel_at }
import ./frame { Channel, Grid, Mosaic }

pub type Shift = Int where 0 <= it <= 16

pub data Step { shift: Shift = 0 }

pub fn Step.dn(self) -> Int { 1 << @shift }

// No difference but 0 is a multiple of 2^16.
const no_difference = 16

// For each corner of a cell, the power of two that divides its differences so far.
pub type StepSearch { shifts: [Shift; 4] = [no_difference; 4] }

pub fn StepSearch.new() -> StepSearch { StepSearch {} }

// Whether 2^shift divides all of a corner's differences so far.
pub spec fn StepSearch.allows(self, shift: Shift, corner: Int) -> Bool {
  0 <= corner < 4 and shift <= @shifts[corner]
}

// Whether it has seen just this strip.
pub spec fn StepSearch.is_of(self, strip: Strip) -> Bool {
  every shift: Shift {
    every corner in 0..4 {
      @allows(shift, corner) == strip.is_in_steps(shift, corner, strip.height())
    }
  }
}

// It's 1 DN if the frames don't differ.
pub fn StepSearch.step_of(self, corner: Size) -> Step {
  require corner < 4

  Step { shift: if @shifts[corner] == no_difference { 0 } else { @shifts[corner] } }
}

// In the order of `Channel.all`.
pub fn StepSearch.by_channel(self, mosaic: Mosaic) -> [Step; 4] {
  claim every channel: Channel { result[Int(channel)] == @step_of(corner_of(mosaic, channel)) }

  var steps = [Step {}; 4]
  for corner, channel in mosaic.cell { steps[Int(channel)] = @step_of(corner) }
  steps
}

// The strip starts on an even row. It may overlap an earlier one.
pub fn StepSearch.add_strip(edit self, grid: Grid, first: [u8], second: [u8]) {
  require first.size == second.size
  spec strip = Strip { grid, first, second }
  claim @adds_rows(old self, strip, strip.height())

  size = grid.row_bytes()
  for y in 0..first.size / size {
    invariant @adds_rows(old self, strip, y)

    left = 2 * (y % 2)
    (a, b) = (first[y * size..][..size], second[y * size..][..size])
    prove strip.row(y) == Row { first: a, second: b, white: grid.white }
    (even, odd) = row_shifts(a, b, grid.white, @shifts[left], @shifts[left + 1])
    @shifts[left] = even
    @shifts[left + 1] = odd
  }
}

// Lowers the shifts of the even and the odd columns until they suit a row. Unshifted values get
// to 0 within a few rows, and then no more are looked at.
fn row_shifts(first: [u8], second: [u8], white: u16, even: Shift, odd: Shift) -> (Shift, Shift) {
  require first.size == second.size, first.size % 4 == 0
  spec row = Row { first, second, white }
  claim is_lowered(result.0, even, row, 0), is_lowered(result.1, odd, row, 1)

  if (even == 0 and odd == 0) or have_same_low_bits(first, second, even, odd) { return (even, odd) }
  (lowered(first, second, white, 0, even), lowered(first, second, white, 1, odd))
}

// This quick test settles nearly every row of shifted values. It doesn't leave out clipped pixels.
simd fn have_same_low_bits(first: [u8], second: [u8], even: Shift, odd: Shift) -> Bool {
  require first.size == second.size, first.size % 4 == 0
  claim if result {
    every white: u16 {
      row = Row { first, second, white }
      row.is_in_steps(even, 0) and row.is_in_steps(odd, 1)
    }
  }

  simd512.enable()
  mask = u32(low_bits(even)) | (u32(low_bits(odd)) << 16)
  var changed: u32 = 0
  for cell in 0..first.size / 4 {
    invariant if changed == 0 {
      every x in 0..2 * cell {
        has_same_low_bits(first, second, if x % 2 == 0 { even } else { odd }, x)
      }
    }

    proof cell_has_same_low_bits(first, second, even, odd, cell)
    changed |= (first.load_le32(4 * cell) ^ second.load_le32(4 * cell)) & mask
  }

  changed == 0
}

fn lowered(first: [u8], second: [u8], white: u16, parity: u16, most: Shift) -> Shift {
  require first.size == second.size, parity < 2
  spec row = Row { first, second, white }
  claim is_lowered(result, most, row, parity)

  var shift: Shift = most
  while shift > 0 and not is_in_steps(first, second, white, parity, shift) { shift -= 1 }
  shift
}

// Whether the differences in a row's even or odd columns are multiples of 2^shift.
simd fn is_in_steps(first: [u8], second: [u8], white: u16, parity: u16, shift: Shift) -> Bool {
  require first.size == second.size, parity < 2
  spec row = Row { first, second, white }
  claim result == row.is_in_steps(shift, parity)

  mask = low_bits(shift)
  var remainders: u16 = 0
  for x in 0..first.size / 2 {
    // A bit is set just if a pixel so far is off the step.
    invariant (remainders == 0)
      == every done in 0..x { done % 2 != parity or row.is_in_steps_at(shift, done) }

    (a, b) = (first.load_le16(2 * x), second.load_le16(2 * x))
    is_counted = (u16.wrap(x) & 1) == parity and min(a, b) > 0 and max(a, b) < white
    proof mask_finds_remainder(a, b, shift)
    remainders |= if is_counted { (a -% b) & mask } else { 0 }
  }

  remainders == 0
}

inline fn low_bits(shift: Shift) -> u16 { u16((1 << shift) - 1) }
