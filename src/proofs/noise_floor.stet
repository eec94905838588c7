// Why comparing a list of three pairs follows the rule, which is stated for a whole sweep.
part of noise_floor

// Whether `found` has just the compared pairs of the first `count` exposures, in order.
spec fn are_shortest(
  found: [NoiseFloor],
  exposures: [Exposure],
  channel: Channel,
  count: Int,
) -> Bool {
  found.size == min(darks_among(exposures, channel, count), 3)
    and (every rank, one in found {
      one.at < count
        and one.is_from(exposures, channel)
        and darks_among(exposures, channel, one.at) == rank
    })
    and (every j in 0..found.size {
      every i in 0..j { found[i].at < found[j].at }
    })
    and every at in 0..count {
      if is_compared(exposures, channel, at) {
        any one in found { one.at == at }
      }
    }
}

pub proof fn same_pairs_give_same_floor(a: [Exposure], b: [Exposure], channel: Channel) {
  require a.size == b.size,
    every at in 0..a.size {
      is_compared(a, channel, at) == is_compared(b, channel, at)
        and if is_compared(a, channel, at) {
          a[at].dark == b[at].dark and a[at].micros == b[at].micros
        }
    }

  require find(a, channel) returns _, find(b, channel) returns _
  claim find(a, channel) == find(b, channel)

  prove every at in 0..a.size { is_quiet(a, channel, at) == is_quiet(b, channel, at) }
}

spec fn is_near_quietest(own: NoiseFloor, compared: [NoiseFloor]) -> Bool {
  every other in compared { not own.sums.noise().is_well_over(other.sums.noise()) }
}
