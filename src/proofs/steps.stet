// What a search for steps has found so far, and why a mask of low bits tests for a multiple.
part of steps

// Whether this has seen what `earlier` had, and the strip's first `height` rows.
pub spec fn StepSearch.adds_rows(self, earlier: StepSearch, strip: Strip, height: Int) -> Bool {
  every shift: Shift {
    every corner in 0..4 {
      @allows(shift, corner)
        == (earlier.allows(shift, corner) and strip.is_in_steps(shift, corner, height))
    }
  }
}

// Whether `found` is the largest shift up to `most` that suits a row's even or odd columns.
spec fn is_lowered(found: Shift, most: Shift, row: Row, parity: Int) -> Bool {
  every shift: Shift {
    (shift <= found) == (shift <= most and row.is_in_steps(shift, parity))
  }
}

spec fn is_multiple(a: u16, b: u16, shift: Shift) -> Bool { (Int(a) - b) % (1 << shift) == 0 }

proof fn mask_finds_remainder(a: u16, b: u16, shift: Shift) {
  claim is_multiple(a, b, shift) == (((a -% b) & low_bits(shift)) == 0)
  claim is_multiple(a, b, shift) == (((a ^ b) & low_bits(shift)) == 0)
}

spec fn has_same_low_bits(first: [u8], second: [u8], shift: Shift, x: Int) -> Bool {
  opaque

  is_multiple(pixel_at(first, x), pixel_at(second, x), shift)
}

proof fn cell_has_same_low_bits(first: [u8], second: [u8], even: Shift, odd: Shift, cell: Int) {
  require first.size == second.size, 0 <= cell, 4 * cell + 4 <= first.size

  spec mask = u32(low_bits(even)) | (u32(low_bits(odd)) << 16)
  claim if ((first.load_le32(4 * cell) ^ second.load_le32(4 * cell)) & mask) == 0 {
    has_same_low_bits(first, second, even, 2 * cell)
      and has_same_low_bits(first, second, odd, 2 * cell + 1)
  }

  spec (a, b) = (first.load_le32(4 * cell), second.load_le32(4 * cell))
  halves_are_masked(a, b, low_bits(even), low_bits(odd))
}

proof fn halves_are_masked(a: u32, b: u32, low: u16, high: u16) {
  claim if ((a ^ b) & (u32(low) | (u32(high) << 16))) == 0 {
    ((u16(a % 65_536) ^ u16(b % 65_536)) & low) == 0
      and ((u16(a / 65_536) ^ u16(b / 65_536)) & high) == 0
  }
}
