import random

// 1,000 pixels with these means. The first frame's noise is plus or minus `noise`.
fn flat(first: Int, second: Int, noise: Int = 1) -> Sums {
  var total = Sums {}
  for i in 0..1000 {
    a = if i % 2 == 0 { first + noise } else { first - noise }
    total = total.plus(Sums.of_pixel(u16(a), u16(second), 4095))
  }

  total
}

// A pair whose other three channels are beyond reproach.
fn with_red(red: Sums, scene: Scene = :lit) -> Pair {
  var totals = PairSums()
  for channel in Channel.all {
    totals.add(channel, if channel is :red { red } else { flat(500, 500) })
  }

  Pair { scene, black: 100, white: 4095, totals }
}

fn with_clipped_red(take pair: Pair, first: u16, second: u16) -> Pair {
  pixel = Sums.of_pixel(first, second, pair.white)
  pair.totals.add(:red, pixel)
  pair.totals.add_clipped(:red, pixel)
  pair
}

test "a stuck pixel is allowed, but not more than 1 in 1,000" {
  steady = flat(1100, 1100)
  expect with_red(Sums { ..steady, at_white: 2 }).screen(:red).mean() == 1100.0
  expect with_red(Sums { ..steady, at_white: 3 }).screen(:red) fails :clipped_at_white
  expect with_red(Sums { ..steady, at_white: 1, at_zero: 2 }).screen(:red) fails :clipped_at_zero
}

test "one channel's clipping leaves the others usable" {
  expect with_red(flat(4095, 4095, noise: 0)).screen(:blue).mean() == 500.0
}

test "over 1% more light in one channel takes the pair out of all four" {
  expect with_red(flat(1100, 1110)).screen(:red).mean() == 1105.0
  expect with_red(flat(1100, 1111)).screen(each(Channel.all)) fails :mismatched
  expect with_red(flat(1111, 1100)).screen(:red) fails :mismatched
}

test "a gap that noise explains takes out only the dim channel" {
  pair = with_red(flat(110, 111, noise: 20))
  expect pair.screen(:red) fails :too_dim
  expect pair.screen(:blue).mean() == 500.0
}

test "a light leak spoils a dark pair, and noise doesn't" {
  expect with_red(flat(100, 101), :dark).screen(:red) fails :mismatched
  expect with_red(flat(100, 101, noise: 20), :dark).screen(:red).mean() == 100.5
}

test "a frame that's paired with its own copy is refused" {
  expect with_red(flat(1100, 1100, noise: 0), each(Scene.all)).screen(:red) fails :no_noise
}

test "a clipped pixel neither hides a fault nor makes one" {
  leaky = with_red(flat(100, 101), :dark)
  copied = with_red(flat(100, 100, noise: 0), :dark)
  expect with_clipped_red(leaky, 4095, 100).screen(:blue) fails :mismatched
  expect with_clipped_red(copied, 4095, 100).screen(:red) fails :no_noise
  expect with_clipped_red(with_red(flat(200, 204)), 4095, 200).screen(:red) fails :mismatched
  expect with_clipped_red(with_red(flat(200, 200)), 4095, 200).screen(:red).mean() == 200.0
}

test "a fixed pattern doesn't change the random noise" (pattern: [u8; 4]) {
  noise = [3, -3, 0, 0]
  var total = Sums {}
  for i in 0..4 {
    level = 1000 + Int(pattern[i])
    total = total.plus(Sums.of_pixel(u16(level + noise[i]), u16(level), 4095))
  }

  expect with_red(total).screen(:red).random_variance() == 3.0
}

test "random noise doesn't change the fixed variation" {
  noise = each(1, 50)
  var total = Sums {}
  for (level, sign) in [(997, 1), (997, -1), (1003, 1), (1003, -1)] {
    total = total.plus(Sums.of_pixel(u16(level + sign * noise), u16(level), 4095))
  }

  expect with_red(total).screen(:red).fixed_variance() == 12.0
}

test "a stuck pixel doesn't swamp the fixed variation" {
  level = u16(each(0, 4095))
  healthy = flat(997, 997).plus(flat(1003, 1003))
  flawed = with_clipped_red(with_red(healthy), level, level)
  expect flawed.screen(:red).fixed_variance() == with_red(healthy).screen(:red).fixed_variance()
}

test "the largest frame's sums don't overflow" {
  pixels = 32_767 * 32_767
  apart = Sums {
    pixels,
    first: 65_534 * pixels,
    second: pixels,
    squared_differences: 65_533 * 65_533 * pixels,
    products: 65_534 * pixels,
  }

  expect with_red(apart).screen(:red) fails :mismatched
}

// The same rule as a statistician would write it, from the pixels' differences. With 199 of them
// the mean is never exactly at a limit, where rounding would decide.
test "a dark pair is mismatched if it's over half a DN and five standard errors apart" (seed: u32) {
  var rng = random.new(seed), total = Sums {}
  (noise, leak) = (1 + rng.below(6), rng.float())
  differences =
    List.filled_by(199, _ => rng.below(2 * noise + 1) - noise + 2 * Int(rng.chance(leak)))
  for difference in differences {
    total = total.plus(Sums.of_pixel(u16(100 + difference), 100, 4095))
  }

  mean = F64(differences.sum()) / 199.0
  var variance = 0.0
  for difference in differences { variance += (F64(difference) - mean).powi(2) / 198.0 }

  if mean.abs() > max(0.5, 5.0 * (variance / 199.0).sqrt()) {
    expect with_red(total, :dark).screen(:blue) fails :mismatched
  } else {
    expect with_red(total, :dark).screen(:blue).mean() == 500.0
  }
}
