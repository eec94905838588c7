// The bands that a flickering lamp leaves.
import server/scenarios { CommandResult, run_command }
import ../frame { Scene }
import ../main { with_tool }
import ./frame_helpers { retouch, white }
import ./sweep_helpers {
  FlatPair, Swing, alike, quiet_darkness, quiet_series, series, wide_darkness, wide_series,
  write_sweep,
}

// The top two rows of the second frame are `height` DN brighter, and the other two as much dimmer.
fn add_bands(micros: u32, scene: Scene, height: Int) {
  retouch("in/low-{micros}-{scene.name}-b.raw", (_, y, pixel) => {
    if y < 2 { pixel + height } else { pixel - height }
  })
}

// The bands at 20 microseconds are just under 10% of the variance.
test "bands in one channel take a pair out of all four" with scenarios {
  expected = """
    ISO 100, low gain
          gain  noise  noise  DSNU  PRNU  usable  usable  range  fitted  limit
         DN/e-     DN     e-    e-     %      DN      e-  stops
    R   0.0207   1.43  68.97  0.00  0.00    3365  162826  11.21     6/9  clips in 3072-3391 DN
    Gr  0.0207   1.43  68.97  0.00  0.00    3365  162826  11.21     6/9  clips in 3072-3391 DN
    Gb  0.0207   1.43  68.97  0.00  0.00    3365  162826  11.21     6/9  clips in 3072-3391 DN
    B   0.0207   1.43  68.97  0.00  0.00    3365  162826  11.21     6/9  clips in 3072-3391 DN
    Left out of one or more channels: mismatched lighting (1), clipped at white (1)

    Recommendation
    ISO 100: use low gain, with 11.21 stops. The other mode has too few valid exposures to compare.

    """

  with_tool(() => {
    write_sweep(wide_series, wide_darkness)
    retouch(
      "in/low-15-lit-b.raw",
      (x, y, pixel) => pixel + if x % 2 == 0 { [2, 0, -2, 0][y] } else { 0 },
    )
    add_bands(20, :lit, 2)
    expect run_command("analyze in") == CommandResult { stdout: expected }
  })
}

test "row noise isn't banding in darkness, or where it's under 0.1% of the signal" with scenarios {
  expected = """
    ISO 100, low gain
          gain  noise   noise  DSNU  PRNU  usable  usable  range  fitted  limit
         DN/e-     DN      e-    e-     %      DN      e-  stops
    R   0.0203   2.14  105.22  0.00  0.00    3072  151185  10.49     7/9  bends in 3072-3072 DN
    Gr  0.0203   2.14  105.22  0.00  0.00    3072  151185  10.49     7/9  bends in 3072-3072 DN
    Gb  0.0203   2.14  105.22  0.00  0.00    3072  151185  10.49     7/9  bends in 3072-3072 DN
    B   0.0203   2.14  105.22  0.00  0.00    3072  151185  10.49     7/9  bends in 3072-3072 DN

    Recommendation
    ISO 100: use low gain, with 10.49 stops. The other mode has too few valid exposures to compare.

    """

  dark_swing: Swing = [1, 1, 1, 1, 1, 1, 1, 1, 3, 3, 3, 3, 3, 3, 3, 3]
  linear = series([
    [3, 3, 3, 4, 4, 4, 4, 4, 5, 5, 5, 5, 5, 5, 5, 5],
    [4, 4, 4, 5, 5, 5, 5, 6, 6, 6, 6, 6, 6, 6, 6, 6],
    [5, 5, 5, 5, 6, 6, 6, 6, 7, 7, 7, 7, 7, 7, 7, 7],
    [7, 7, 7, 7, 7, 7, 7, 7, 7, 7, 7, 7, 7, 7, 7, 8],
    [7, 7, 7, 7, 8, 8, 8, 8, 8, 8, 8, 8, 8, 8, 8, 8],
    [7, 8, 8, 8, 8, 8, 8, 8, 8, 9, 9, 9, 9, 9, 9, 9],
    [8, 8, 8, 9, 9, 10, 10, 10, 10, 10, 10, 10, 10, 10, 10, 10],
    [10, 10, 10, 10, 11, 12, 12, 12, 12, 12, 12, 12, 12, 12, 12, 12],
  ])

  lit = linear + [FlatPair(80, 3072, dark_swing)]
  with_tool(() => {
    write_sweep(lit, alike(dark_swing))
    for pair in lit { add_bands(pair.micros, :dark, 2) }
    add_bands(80, :lit, 2)
    expect run_command("analyze in") == CommandResult { stdout: expected }
  })
}

// The bands at 20 microseconds are under five times what chance gives so few pixels.
test "a banded pair whose greens are clipped has no say in their limit" with scenarios {
  expected = """
    ISO 100, low gain
          gain  noise  noise  DSNU  PRNU  usable  usable  range  fitted  limit
         DN/e-     DN     e-    e-     %      DN      e-  stops
    R   0.0230   1.46  63.41  0.00  0.00    3072  133368  11.04     6/9  not reached by 3072 DN
    Gr  0.0230   1.46  63.41  0.00  0.00    3072  133368  11.04     6/9  not reached by 3072 DN
    Gb  0.0230   1.46  63.41  0.00  0.00    3072  133368  11.04     6/9  not reached by 3072 DN
    B   0.0230   1.46  63.41  0.00  0.00    3072  133368  11.04     6/9  not reached by 3072 DN
    Left out of one or more channels: mismatched lighting (2)

    Recommendation
    ISO 100: use low gain, with 11.04 stops. The other mode has too few valid exposures to compare.

    """

  with_tool(() => {
    write_sweep(quiet_series, quiet_darkness)
    FlatPair(80, 3072, [13, 13, 13, 13]).write()
    for (micros, height) in [(15, 6), (20, 4), (80, 20)] { add_bands(u32(micros), :lit, height) }
    for name in ["in/low-80-lit-a.raw", "in/low-80-lit-b.raw"] {
      retouch(name, (x, y, pixel) => if (x + y) % 2 == 1 { white } else { pixel })
    }

    expect run_command("analyze in") == CommandResult { stdout: expected }
  })
}
