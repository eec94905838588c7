// Why the code's fractions can stand in for the rule's, which have other denominators.
part of flicker

spec fn Fraction.ratio(self) -> Ratio { Ratio { over: @over.value(), under: @under.value() } }

spec fn Ratio.equals(self, other: Ratio) -> Bool {
  @under > 0 and other.under > 0 and @over * other.under == other.over * @under
}

spec fn overall(sums: Sums) -> Overall {
  Overall {
    pixels: sums.pixels,
    gap: sums.first - sums.second,
    squared_differences: sums.squared_differences,
    levels: sums.first + sums.second,
  }
}

proof fn equals_chain(a: Ratio, b: Ratio, c: Ratio) {
  require a.equals(b), b.equals(c)
  claim a.equals(c)

  prove b.under * (a.over * c.under) == b.under * (c.over * a.under)
}

proof fn plus_keeps_equal(a: Ratio, b: Ratio, over: Int, under: Int) {
  require a.equals(b), under > 0
  claim a.plus(over, under).equals(b.plus(over, under))
}

proof fn whole_row_adds(total: Ratio, whole: Int, width: Int, square: Int, exact: Ratio) {
  require total.under > 0, width > 0, total.plus(whole, width).equals(exact)
  claim total.plus(whole + square, width).equals(exact.plus(square, width))

  plus_keeps_equal(total.plus(whole, width), exact, square, width)
  equals_chain(
    total.plus(whole + square, width),
    total.plus(whole, width).plus(square, width),
    exact.plus(square, width),
  )
}

proof fn other_row_adds(
  earlier: Ratio,
  later: Ratio,
  whole: Int,
  width: Int,
  square: Int,
  pixels: Int,
  exact: Ratio,
) {
  require earlier.under > 0, width > 0, pixels > 0
  require earlier.plus(whole, width).equals(exact), later.equals(earlier.plus(square, pixels))
  claim later.plus(whole, width).equals(exact.plus(square, pixels))

  spec both = earlier.plus(whole, width).plus(square, pixels)
  prove both == earlier.plus(square, pixels).plus(whole, width)
  plus_keeps_equal(later, earlier.plus(square, pixels), whole, width)
  plus_keeps_equal(earlier.plus(whole, width), exact, square, pixels)
  equals_chain(later.plus(whole, width), both, exact.plus(square, pixels))
}

proof fn times_less_keeps_equal(a: Ratio, b: Ratio, factor: Int, less: Int) {
  require a.equals(b)
  claim a.times_less(factor, less).equals(b.times_less(factor, less))
}

proof fn same_comparison(a: Ratio, b: Ratio, over: Int, under: Int) {
  require a.equals(b)
  claim a.exceeds(over, under) == b.exceeds(over, under)

  prove (a.over * under - over * a.under) * b.under == (b.over * under - over * b.under) * a.under
}
