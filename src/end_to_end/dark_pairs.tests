// Which dark pair gives the noise floor.
import server/scenarios { CommandResult, run_command }
import ../main { with_tool }
import ./frame_helpers { high_gain, retouch }
import ./sweep_helpers {
  FlatPair, Swing, noisy_darkness, noisy_series, quiet_at_35, quiet_darkness, quiet_series,
  wide_darkness, wide_series, write_sweep,
}

// Red has one bright pixel, Gr has 3.8% more noise than in the other pairs, and blue has 6.1% more.
test "a dark pair with over 5% extra noise is left out of that channel alone" with scenarios {
  expected = """
    ISO 100, low gain
          gain  noise  noise  DSNU  PRNU  usable  usable  range  fitted  limit
         DN/e-     DN     e-    e-     %      DN      e-  stops
    R   0.0203   1.43  70.17  0.00  0.00    3365  165645  11.21     6/9  clips in 3072-3391 DN
    Gr  0.0203   1.48  73.04  0.00  0.00    3365  166058  11.15     7/9  clips in 3072-3391 DN
    Gb  0.0203   1.43  70.16  0.00  0.00    3365  165629  11.21     7/9  clips in 3072-3391 DN
    B   0.0203   1.43  70.17  0.00  0.00    3365  165645  11.21     6/9  clips in 3072-3391 DN
    Left out of one or more channels: extra noise in the dark pair (1), clipped at white (1)

    Recommendation
    ISO 100: use low gain, with 11.15 stops. The other mode has too few valid exposures to compare.

    """

  swings: [Swing; 4] = [
    wide_darkness[0],
    [1, 1, 1, 1, 1, 2, 2, 2, 2, 2, 2, 2, 3, 3, 3, 3],
    wide_darkness[2],
    [1, 1, 1, 1, 1, 1, 1, 1, 1, 3, 3, 3, 3, 3, 3, 3],
  ]

  shortest = FlatPair { scene: :dark, micros: 5, signal: 0, swings }
  with_tool(() => {
    write_sweep(wide_series, wide_darkness)
    shortest.write()
    retouch("in/low-5-dark-b.raw", (x, y, pixel) => if x + y == 0 { pixel + 512 } else { pixel })

    expect run_command("analyze in") == CommandResult { stdout: expected }
    expect run_command("analyze in --exposures").stdout
      .contains("\nB         5          -         -  extra noise in the dark pair\n")
  })
}

test "two dark pairs that were shot with the cap off don't choose the mode" with scenarios {
  expected = """
    ISO 100, low gain
          gain  noise   noise  DSNU  PRNU  usable  usable  range  fitted  limit
         DN/e-     DN      e-    e-     %      DN      e-  stops
    R   0.0213   2.19  102.87  0.00  0.00    3364  157942  10.58     7/9  clips in 3072-3391 DN
    Gr  0.0213   2.19  102.87  0.00  0.00    3364  157942  10.58     7/9  clips in 3072-3391 DN
    Gb  0.0213   2.19  102.87  0.00  0.00    3364  157942  10.58     7/9  clips in 3072-3391 DN
    B   0.0213   2.19  102.87  0.00  0.00    3364  157942  10.58     7/9  clips in 3072-3391 DN
    Left out of one or more channels: clipped at white (1)

    ISO 100, high gain
          gain  noise  noise  DSNU  PRNU  usable  usable  range  fitted  limit
         DN/e-     DN     e-    e-     %      DN      e-  stops
    R   0.0216   1.46  67.48  0.00  0.00    3364  155429  11.17    6/10  clips in 3072-3391 DN
    Gr  0.0216   1.46  67.48  0.00  0.00    3364  155429  11.17    6/10  clips in 3072-3391 DN
    Gb  0.0216   1.46  67.48  0.00  0.00    3364  155429  11.17    6/10  clips in 3072-3391 DN
    B   0.0216   1.46  67.48  0.00  0.00    3364  155429  11.17    6/10  clips in 3072-3391 DN
    Left out of one or more channels: extra noise in the dark pair (2), clipped at white (1)

    Recommendation
    ISO 100: use high gain, with 11.17 stops against 10.58.

    """

  with_tool(() => {
    write_sweep(noisy_series, noisy_darkness)
    write_sweep(quiet_series + [quiet_at_35], quiet_darkness, high_gain)
    for lit in quiet_series[..2] { FlatPair { ..lit, scene: :dark }.write(high_gain) }
    expect run_command("analyze in") == CommandResult { stdout: expected }
  })
}
