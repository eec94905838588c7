// What the lanes of vector_sums.stet hold, and why they have room.
part of vector_sums

// No lane holds more than its vectors could have added.
spec fn Lanes.has_room(self) -> Bool {
  most = 0xffff * @vectors
  every k in 0..lanes {
    @firsts[k] <= most
      and @seconds[k] <= most
      and halves_within(@squares[k], @square_tops[k], most)
      and halves_within(@products[k], @product_tops[k], most)
      and @at_white[k] <= 2 * @vectors
      and @at_zero[k] <= 2 * @vectors
  }
}

spec fn halves_within(wrapped: u32, tops: u32, most: Int) -> Bool {
  tops <= most and unwrapped(wrapped, tops) - 65_536 * tops <= most
}

// The sum of the even or the odd lanes, among the first `count`.
spec fn Lanes.sum(self, term: Term, parity: Int, count: Int) -> Int {
  claim 0 <= result <= max(count, 0) * (1 << 56)

  if count <= 0 or count > lanes { return 0 }
  k = count - 1
  @sum(term, parity, k) + if k % 2 == parity { @lane(k).get(term) } else { 0 }
}

proof fn lanes_follow_columns(
  earlier: Lanes,
  later: Lanes,
  row: Row,
  x: Int,
  term: Term,
  parity: Int,
  count: Int,
) {
  require 0 <= count <= lanes, x >= 0, x % 2 == 0
  require every k in 0..lanes {
    later.lane(k).get(term) == earlier.lane(k).get(term) + row.term_at(term, x + k)
  }

  claim later.sum(term, parity, count) - earlier.sum(term, parity, count)
    == row.total(term, parity, x + count) - row.total(term, parity, x)
}
