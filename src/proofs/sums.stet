// When two Sums can be added.
part of sums

spec fn fits_an_int(n: Int) -> Bool { -(1 << 63) <= n < 1 << 63 }

spec fn can_add(a: Sums, b: Sums) -> Bool {
  fits_an_int(a.pixels + b.pixels)
    and fits_an_int(a.first + b.first)
    and fits_an_int(a.second + b.second)
    and fits_an_int(a.squared_differences + b.squared_differences)
    and fits_an_int(a.products + b.products)
    and fits_an_int(a.at_white + b.at_white)
    and fits_an_int(a.at_zero + b.at_zero)
}

// Turns a fact about every term into those that show that `a.plus(b)` can't overflow.
pub proof fn total_fits(a: Sums, b: Sums) {
  require every term: Term { fits_an_int(a.get(term) + b.get(term)) }
  claim can_add(a, b)
}

// The same, where some Sums already holds the total.
pub proof fn known_total_fits(total: Sums, a: Sums, b: Sums) {
  require every term: Term { total.get(term) == a.get(term) + b.get(term) }
  claim can_add(a, b)
}

pub proof fn same_terms(a: Sums, b: Sums) {
  require every term: Term { a.get(term) == b.get(term) }
  claim a == b
}
