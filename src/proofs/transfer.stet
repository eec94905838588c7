// Why a dark pair that isn't needed can't change a fit.
part of transfer

// Whether `all` is `summed`, with any dark pairs at all where that has none and needs none.
pub spec fn adds_needless_darks(all: [Exposure], summed: [Exposure]) -> Bool {
  all.size == summed.size and every at, one in summed {
    all[at].micros == one.micros
      and all[at].lit == one.lit
      and (all[at].dark == one.dark or (one.dark is none and needs_no_dark(summed, at)))
  }
}

pub proof fn needless_darks_change_no_fit(
  all: [Exposure],
  summed: [Exposure],
  channel: Channel,
  white: u16,
) {
  require adds_needless_darks(all, summed)
  require fit(all, channel, white) returns _, fit(summed, channel, white) returns _
  claim identical(fit(all, channel, white), fit(summed, channel, white))

  spec all_floor = noise_floor.find(all, channel)
  spec floor = noise_floor.find(summed, channel)

  // A channel with no darkness has no point either, and so no figures. Any other compares the same
  // dark pairs.
  if any one in summed { one.has_darkness(channel) } {
    prove every at in 0..summed.size {
      min(noise_floor.darks_among(all, channel, at), 3)
        == min(noise_floor.darks_among(summed, channel, at), 3)
    } by {
      same_darks_come_first(all, summed, channel, at)
    }

    prove every at in 0..summed.size {
      noise_floor.is_compared(all, channel, at) == noise_floor.is_compared(summed, channel, at)
    }

    prove every at in 0..summed.size {
      if noise_floor.is_compared(summed, channel, at) { all[at].dark == summed[at].dark }
    }

    noise_floor.same_pairs_give_same_floor(all, summed, channel)
    prove all_floor == floor
  }

  // A lit pair that's of no use ends `point` before it looks at the dark one, so it's left out for
  // the same reason.
  prove every at, one in summed {
    outcome_of(all[at], channel, all_floor) == outcome_of(one, channel, floor)
  }

  prove every at, one in summed {
    time_at_white(all[at], channel) == time_at_white(one, channel)
  }

  filter_maps_agree(
    all,
    summed,
    one => time_at_white(one, channel),
    one => time_at_white(one, channel),
  )
  prove identical(outcomes_of(all, channel, all_floor), outcomes_of(summed, channel, floor))
  prove times_at_white(all, channel) == times_at_white(summed, channel)
}

proof fn same_darks_come_first(all: [Exposure], summed: [Exposure], channel: Channel, count: Int) {
  require adds_needless_darks(all, summed), any one in summed { one.has_darkness(channel) }
  require 0 <= count <= summed.size
  claim min(noise_floor.darks_among(all, channel, count), 3)
    == min(noise_floor.darks_among(summed, channel, count), 3)

  if count > 0 { same_darks_come_first(all, summed, channel, count - 1) }
}

proof fn filter_maps_agree<T: Exact>(
  a: [Exposure],
  b: [Exposure],
  f: fn(Exposure) -> T?,
  g: fn(Exposure) -> T?,
) {
  require a.size == b.size, every at in 0..a.size { identical(f(a[at]), g(b[at])) }
  claim identical(a.filter_map(f), b.filter_map(g))
}
