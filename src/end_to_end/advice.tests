// The recommendation of a gain mode for each ISO.
import server/scenarios { CommandResult, run_command }
import ../main { with_tool }
import ./frame_helpers { high_at, low_at }
import ./sweep_helpers {
  FlatPair, alike, noisy_darkness, noisy_series, quiet_darkness, quiet_series, write_sweep,
}

test "the advice switches for a clear lead, and stays through a gap and a slight one"
    with scenarios {
  expected = """
    ISO 50, low gain
          gain  noise  noise  DSNU  PRNU  usable  usable  range  fitted  limit
         DN/e-     DN     e-    e-     %      DN      e-  stops
    R   0.0216   1.46  67.47  0.00  0.00    3364  155415  11.17     7/9  clips in 3072-3391 DN
    Gr  0.0216   1.46  67.47  0.00  0.00    3364  155415  11.17     7/9  clips in 3072-3391 DN
    Gb  0.0216   1.46  67.47  0.00  0.00    3364  155415  11.17     7/9  clips in 3072-3391 DN
    B   0.0216   1.46  67.47  0.00  0.00    3364  155415  11.17     7/9  clips in 3072-3391 DN
    Left out of one or more channels: clipped at white (1)

    ISO 50, high gain
          gain  noise   noise  DSNU  PRNU  usable  usable  range  fitted  limit
         DN/e-     DN      e-    e-     %      DN      e-  stops
    R   0.0213   2.19  102.87  0.00  0.00    3364  157942  10.58     7/9  clips in 3072-3391 DN
    Gr  0.0213   2.19  102.87  0.00  0.00    3364  157942  10.58     7/9  clips in 3072-3391 DN
    Gb  0.0213   2.19  102.87  0.00  0.00    3364  157942  10.58     7/9  clips in 3072-3391 DN
    B   0.0213   2.19  102.87  0.00  0.00    3364  157942  10.58     7/9  clips in 3072-3391 DN
    Left out of one or more channels: clipped at white (1)

    ISO 100, low gain
          gain  noise   noise  DSNU  PRNU  usable  usable  range  fitted  limit
         DN/e-     DN      e-    e-     %      DN      e-  stops
    R   0.0213   2.19  102.87  0.00  0.00    3364  157942  10.58     7/9  clips in 3072-3391 DN
    Gr  0.0213   2.19  102.87  0.00  0.00    3364  157942  10.58     7/9  clips in 3072-3391 DN
    Gb  0.0213   2.19  102.87  0.00  0.00    3364  157942  10.58     7/9  clips in 3072-3391 DN
    B   0.0213   2.19  102.87  0.00  0.00    3364  157942  10.58     7/9  clips in 3072-3391 DN
    Left out of one or more channels: clipped at white (1)

    ISO 100, high gain
          gain  noise  noise  DSNU  PRNU  usable  usable  range  fitted  limit
         DN/e-     DN     e-    e-     %      DN      e-  stops
    R   0.0216   1.46  67.47  0.00  0.00    3364  155415  11.17     7/9  clips in 3072-3391 DN
    Gr  0.0216   1.46  67.47  0.00  0.00    3364  155415  11.17     7/9  clips in 3072-3391 DN
    Gb  0.0216   1.46  67.47  0.00  0.00    3364  155415  11.17     7/9  clips in 3072-3391 DN
    B   0.0216   1.46  67.47  0.00  0.00    3364  155415  11.17     7/9  clips in 3072-3391 DN
    Left out of one or more channels: clipped at white (1)

    ISO 300, low gain
         gain  noise  noise  DSNU  PRNU  usable  usable  range  fitted  limit
        DN/e-     DN     e-    e-     %      DN      e-  stops
    R       -      -      -     -     -       -       -      -     1/2  too few valid exposures
    Gr      -      -      -     -     -       -       -      -     1/2  too few valid exposures
    Gb      -      -      -     -     -       -       -      -     1/2  too few valid exposures
    B       -      -      -     -     -       -       -      -     1/2  too few valid exposures

    ISO 800, low gain
          gain  noise  noise  DSNU  PRNU  usable  usable  range  fitted  limit
         DN/e-     DN     e-    e-     %      DN      e-  stops
    R   0.0216   1.46  67.47  0.00  0.00    3364  155415  11.17     7/9  clips in 3072-3391 DN
    Gr  0.0216   1.46  67.47  0.00  0.00    3364  155415  11.17     7/9  clips in 3072-3391 DN
    Gb  0.0216   1.46  67.47  0.00  0.00    3364  155415  11.17     7/9  clips in 3072-3391 DN
    B   0.0216   1.46  67.47  0.00  0.00    3364  155415  11.17     7/9  clips in 3072-3391 DN
    Left out of one or more channels: clipped at white (1)

    ISO 800, high gain
          gain  noise  noise  DSNU  PRNU  usable  usable  range  fitted  limit
         DN/e-     DN     e-    e-     %      DN      e-  stops
    R   0.0213   1.55  72.59  0.00  0.00    3364  157632  11.08     7/9  clips in 3072-3391 DN
    Gr  0.0213   1.55  72.59  0.00  0.00    3364  157632  11.08     7/9  clips in 3072-3391 DN
    Gb  0.0213   1.55  72.59  0.00  0.00    3364  157632  11.08     7/9  clips in 3072-3391 DN
    B   0.0213   1.55  72.59  0.00  0.00    3364  157632  11.08     7/9  clips in 3072-3391 DN
    Left out of one or more channels: clipped at white (1)

    ISO 1600, low gain
          gain  noise  noise  DSNU  PRNU  usable  usable  range  fitted  limit
         DN/e-     DN     e-    e-     %      DN      e-  stops
    R   0.0216   1.46  67.47  0.00  0.00    3364  155415  11.17     7/9  clips in 3072-3391 DN
    Gr  0.0216   1.46  67.47  0.00  0.00    3364  155415  11.17     7/9  clips in 3072-3391 DN
    Gb  0.0216   1.46  67.47  0.00  0.00    3364  155415  11.17     7/9  clips in 3072-3391 DN
    B   0.0216   1.46  67.47  0.00  0.00    3364  155415  11.17     7/9  clips in 3072-3391 DN
    Left out of one or more channels: clipped at white (1)

    ISO 1600, high gain
          gain  noise   noise  DSNU  PRNU  usable  usable  range  fitted  limit
         DN/e-     DN      e-    e-     %      DN      e-  stops
    R   0.0213   2.19  102.87  0.00  0.00    3364  157942  10.58     7/9  clips in 3072-3391 DN
    Gr  0.0213   2.19  102.87  0.00  0.00    3364  157942  10.58     7/9  clips in 3072-3391 DN
    Gb  0.0213   2.19  102.87  0.00  0.00    3364  157942  10.58     7/9  clips in 3072-3391 DN
    B   0.0213   2.19  102.87  0.00  0.00    3364  157942  10.58     7/9  clips in 3072-3391 DN
    Left out of one or more channels: clipped at white (1)

    Recommendation
    ISO 50: use low gain, with 11.17 stops against 10.58.
    ISO 100: switch to high gain, with 11.17 stops against 10.58.
    ISO 300: no mode has enough valid exposures.
    ISO 800: stay in high gain, with 11.08 stops against 11.17. More exposures near the limit could change that.
    ISO 1600: switch to low gain, with 11.17 stops against 10.58.

    """

  // With the dark pairs below, this has 0.09 stop less range than the quiet sensor.
  nearly_quiet = quiet_series[..6]
    + [FlatPair(40, 2048, [8, 9, 10, 10]), FlatPair(60, 3072, [10, 11, 12, 12]), quiet_series[8]]

  with_tool(() => {
    for setting in [low_at(50), high_at(100), low_at(800), low_at(1600)] {
      write_sweep(quiet_series, quiet_darkness, setting)
    }

    for setting in [high_at(50), low_at(100), high_at(1600)] {
      write_sweep(noisy_series, noisy_darkness, setting)
    }

    write_sweep(quiet_series[..2], quiet_darkness, low_at(300))
    write_sweep(nearly_quiet, alike([1, 2, 2, 3]), high_at(800))
    expect run_command("analyze in") == CommandResult { stdout: expected }
  })
}
