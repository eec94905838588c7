// Why a dark pair that isn't needed can't change a fit.
part of transfer

// Whether `all` is `summed`, with any dark pairs at all where that has none and needs none.
pub spec fn adds_needless_darks(all: [Exposure], summed: [Exposure]) -> Bool {
  all.size == summed.size and every at, one in summed {
    all[at].micros == one.micros
      and all[at].lit == one.lit
      and (all[at].dark == one.dark or (one.dark is none and needs_no_dark(summed, at)))
  }
}

pub proof fn needless_darks_change_no_fit(
  all: [Exposure],
  summed: [Exposure],
  channel: Channel,
  white: u16,
) {
  require adds_needless_darks(all, summed)
  require fit(all, channel, white) returns _, fit(summed, channel, white) returns _
  claim identical(fit(all, channel, white), fit(summed, channel, white))
  claim every at, one in summed { usable_point(all[at], channel) == usable_point(one, channel) }

  // A lit pair that's of no use ends `point` before it looks at the dark one.
  prove every at, one in summed { usable_point(all[at], channel) == usable_point(one, channel) }

  // So it's left out for the same reason, too.
  prove every at, one in summed {
    time_at_white(all[at], channel) == time_at_white(one, channel)
  }

  filter_maps_agree(all, summed, one => usable_point(one, channel))
  filter_maps_agree(all, summed, one => time_at_white(one, channel))
  prove identical(usable_points(all, channel), usable_points(summed, channel))
  prove times_at_white(all, channel) == times_at_white(summed, channel)

  spec trend = find_trend(usable_points(all, channel), white, times_at_white(all, channel))
  prove every at, one in summed {
    trend.fate_of(all[at], channel) == trend.fate_of(one, channel)
  }

  prove trend.fates(all, channel) == trend.fates(summed, channel)

  // A channel with no darkness has no point either, and so no figures.
  prove every at in 0..summed.size {
    if is_first_darkness(summed, channel, at) { is_first_darkness(all, channel, at) }
  }
}

proof fn filter_maps_agree<T: Exact>(a: [Exposure], b: [Exposure], f: fn(Exposure) -> T?) {
  require a.size == b.size, every at in 0..a.size { identical(f(a[at]), f(b[at])) }
  claim identical(a.filter_map(f), b.filter_map(f))
}
