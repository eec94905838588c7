import ./helpers { ideal_exposure, ideal_pair, ideal_sums, is_near }
import ./sums { Sums }

test "a point is the light less the dark" {
  point = ideal_exposure(10, 300.0).point(:red, none)
  expect point.signal() == 300.0
  expect is_near(point.shot_variance(), 150.0, 1e-5)
}

test "a point needs two usable pairs" {
  good = ideal_exposure(10, 300.0)
  crushed = ideal_pair(:dark, Sums { ..ideal_sums(1.0, 4.0), at_zero: 500_000 })
  expect Exposure { ..good, lit: none }.point(:red, none) fails :no_lit_pair
  expect Exposure { ..good, dark: none }.point(:red, none) fails :no_dark_pair
  expect Exposure { ..good, dark: crushed }.point(:red, none) fails :dark(:clipped_at_zero)
}

test "a signal that's lost in the noise is no point" {
  expect ideal_exposure(10, each(-1.0, 0.0, 0.1)).point(:red, none) fails :lit(:too_dim)
}

fn floor_at(micros: u32) -> NoiseFloor {
  noise_floor.find([ideal_exposure(micros, 300.0)], :red) else panic("its dark pair is usable")
}

test "extra noise ranks after a pair's own faults, and before a signal that's lost" {
  (lost, longer) = (ideal_exposure(10, 0.0), floor_at(11))
  crushed = Sums { ..ideal_sums(1.0, 4.0), at_zero: 500_000 }
  expect lost.point(:red, longer) fails :dark(:extra_noise)
  expect lost.point(:red, floor_at(10)) fails :lit(:too_dim)
  expect Exposure { ..lost, lit: none }.point(:red, longer) fails :no_lit_pair
  expect Exposure { ..lost, dark: none }.point(:red, longer) fails :no_dark_pair
  expect Exposure { ..lost, lit: ideal_pair(:lit, crushed) }.point(:red, longer) fails :lit(
    :clipped_at_zero
  )
  expect Exposure { ..lost, dark: ideal_pair(:dark, crushed) }.point(:red, longer) fails :dark(
    :clipped_at_zero
  )
}
