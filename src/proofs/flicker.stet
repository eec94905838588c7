// Why the code's fractions can stand in for the rule's, which have other denominators.
part of flicker

spec fn Fraction.ratio(self) -> Ratio { Ratio { over: @over.value(), under: @under.value() } }

spec fn Ratio.equals(self, other: Ratio) -> Bool {
  @under > 0 and other.under > 0 and @over * other.under == other.over * @under
}

spec fn overall(sums: Sums) -> Overall {
  Overall {
    pixels: sums.pixels,
    gap: sums.first - sums.second,
    squared_differences: sums.squared_differences,
    levels: sums.first + sums.second,
  }
}

proof fn other_row_adds(
  earlier: Ratio,
  later: Ratio,
  whole: Int,
  width: Int,
  square: Int,
  pixels: Int,
  exact: Ratio,
) {
  require earlier.under > 0, width > 0, pixels > 0
  require earlier.plus(whole, width).equals(exact), later.equals(earlier.plus(square, pixels))
  claim later.plus(whole, width).equals(exact.plus(square, pixels))
}

proof fn same_comparison(a: Ratio, b: Ratio, over: Int, under: Int) {
  require a.equals(b)
  claim a.exceeds(over, under) == b.exceeds(over, under)
}
