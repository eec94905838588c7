// The rule's fractions, and why the code's can stand in for them, though their denominators differ.
part of flicker

// A fraction, whose `under` is positive.
spec data Ratio { over: Int, under: Int }

spec fn Ratio.plus(self, over: Int, under: Int) -> Ratio {
  Ratio { over: @over * under + over * @under, under: @under * under }
}

spec fn Ratio.times_less(self, factor: Int, less: Int) -> Ratio {
  opaque

  Ratio { over: factor * @over - less * @under, under: @under }
}

spec fn Ratio.exceeds(self, over: Int, under: Int) -> Bool {
  opaque

  @over * under > over * @under
}

spec fn Fraction.ratio(self) -> Ratio { Ratio { over: @over.value(), under: @under.value() } }

spec fn Ratio.equals(self, other: Ratio) -> Bool {
  @under > 0 and other.under > 0 and @over * other.under == other.over * @under
}

spec fn overall(sums: Sums) -> Overall {
  Overall {
    pixels: sums.pixels,
    gap: sums.first - sums.second,
    squared_differences: sums.squared_differences,
    levels: sums.first + sums.second,
  }
}

proof fn other_row_adds(
  earlier: Ratio,
  later: Ratio,
  whole: Int,
  width: Int,
  square: Int,
  pixels: Int,
  exact: Ratio,
) {
  require earlier.under > 0, width > 0, pixels > 0
  require earlier.plus(whole, width).equals(exact), later.equals(earlier.plus(square, pixels))
  claim later.plus(whole, width).equals(exact.plus(square, pixels))
}

proof fn same_comparison(a: Ratio, b: Ratio, over: Int, under: Int) {
  require a.equals(b)
  claim a.exceeds(over, under) == b.exceeds(over, under)
}
