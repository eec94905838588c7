import ./helpers { photograph }

test "the sensor's pixels follow its stated figures" {
  sensitivity = Sensitivity { iso: 400, mode: :low }
  dark = photograph(128, Shot { sensitivity, scene: :dark, micros: 1 }).screen(:red)
  lit = photograph(128, Shot { sensitivity, scene: :lit, micros: 5000 }).screen(:red)

  // That's 3,000 electrons at 0.63 DN each.
  expect helpers.is_near(lit.mean() - dark.mean(), 1890.0, 0.002)
  expect helpers.is_near(lit.random_variance(), 0.63 * 1890.0, 0.08)
  expect helpers.is_near(lit.fixed_variance().sqrt(), 18.9, 0.1)
  expect helpers.is_near(dark.random_variance().sqrt(), 0.63 * read_noise(sensitivity, :red), 0.04)
}

test "every frame of a session has its own name" {
  expect Set.of(session().map(capture => capture.name)).size == 576
}
