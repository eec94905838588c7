// Where the usable range ends, and which strays are left out instead.
import server/scenarios { CommandResult, run_command }
import ../main { with_tool }
import ./frame_helpers { full_signal, high_gain }
import ./sweep_helpers {
  FlatPair, alike, quiet_at_35, quiet_darkness, quiet_series, with_darks, write_sweep,
}

test "a first exposure that's far brighter than the rest is left out as a stray" with scenarios {
  expected = """
    ISO 100, low gain
          gain  noise  noise  DSNU  PRNU  usable  usable  range  fitted  limit
         DN/e-     DN     e-    e-     %      DN      e-  stops
    R   0.0217   1.46  67.38  0.00  0.00    3364  155199  11.17     6/8  clips in 2048-3391 DN
    Gr  0.0217   1.46  67.38  0.00  0.00    3364  155199  11.17     6/8  clips in 2048-3391 DN
    Gb  0.0217   1.46  67.38  0.00  0.00    3364  155199  11.17     6/8  clips in 2048-3391 DN
    B   0.0217   1.46  67.38  0.00  0.00    3364  155199  11.17     6/8  clips in 2048-3391 DN
    Left out of one or more channels: signal off the line (1), clipped at white (1)

    Recommendation
    ISO 100: use low gain, with 11.17 stops. The other mode has too few valid exposures to compare.

    """

  with_tool(() => {
    write_sweep(quiet_series.filter(pair => pair.micros != 60), quiet_darkness)
    FlatPair(5, 3072, [10, 11, 12, 12]).write()
    expect run_command("analyze in") == CommandResult { stdout: expected }
  })
}

test "a dip in the lamp is left out, and doesn't end the range" with scenarios {
  expected = """
    ISO 100, low gain
          gain  noise  noise  DSNU  PRNU  usable  usable  range  fitted  limit
         DN/e-     DN     e-    e-     %      DN      e-  stops
    R   0.0217   1.46  67.19  0.00  0.00    3364  154768  11.17    6/10  clips in 3072-3391 DN
    Gr  0.0217   1.46  67.19  0.00  0.00    3364  154768  11.17    6/10  clips in 3072-3391 DN
    Gb  0.0217   1.46  67.19  0.00  0.00    3364  154768  11.17    6/10  clips in 3072-3391 DN
    B   0.0217   1.46  67.19  0.00  0.00    3364  154768  11.17    6/10  clips in 3072-3391 DN
    Left out of one or more channels: signal off the line (2), clipped at white (1)

    Recommendation
    ISO 100: use low gain, with 11.17 stops. The other mode has too few valid exposures to compare.

    """

  with_tool(() => {
    write_sweep(quiet_series + [quiet_at_35], quiet_darkness)
    FlatPair(30, 1490, [7, 7, 9, 9]).write()
    FlatPair(35, 1738, [8, 9, 9, 9]).write()
    expect run_command("analyze in") == CommandResult { stdout: expected }
  })
}

test "two exposures off the line end the range if only one follows on it" with scenarios {
  expected = """
    ISO 100, low gain
          gain  noise  noise  DSNU  PRNU  usable  usable  range  fitted  limit
         DN/e-     DN     e-    e-     %      DN      e-  stops
    R   0.0217   1.46  67.25  0.00  0.00    2238  103035  10.58    6/12  bends in 2048-2254 DN
    Gr  0.0217   1.46  67.25  0.00  0.00    2238  103035  10.58    6/12  bends in 2048-2254 DN
    Gb  0.0217   1.46  67.25  0.00  0.00    2238  103035  10.58    6/12  bends in 2048-2254 DN
    B   0.0217   1.46  67.25  0.00  0.00    2238  103035  10.58    6/12  bends in 2048-2254 DN
    Left out of one or more channels: clipped at white (1)

    Recommendation
    ISO 100: use low gain, with 10.58 stops. The other mode has too few valid exposures to compare.

    """

  off_line = [FlatPair(45, 2254, [9, 10, 10, 10]), FlatPair(50, 2507, [9, 10, 11, 11])]
  with_tool(() => {
    write_sweep(quiet_series + [quiet_at_35] + off_line, quiet_darkness)
    expect run_command("analyze in") == CommandResult { stdout: expected }
  })
}

test "a dim pair after the range has clipped makes no bend, and doesn't choose the mode"
    with scenarios {
  expected = """
    ISO 100, low gain
          gain  noise  noise  DSNU  PRNU  usable  usable  range  fitted  limit
         DN/e-     DN     e-    e-     %      DN      e-  stops
    R   0.0216   1.46  67.47  0.00  0.00    3364  155415  11.17    7/10  clips in 3072-3391 DN
    Gr  0.0216   1.46  67.47  0.00  0.00    3364  155415  11.17    7/10  clips in 3072-3391 DN
    Gb  0.0216   1.46  67.47  0.00  0.00    3364  155415  11.17    7/10  clips in 3072-3391 DN
    B   0.0216   1.46  67.47  0.00  0.00    3364  155415  11.17    7/10  clips in 3072-3391 DN
    Left out of one or more channels: clipped at white (1)

    ISO 100, high gain
          gain  noise  noise  DSNU  PRNU  usable  usable  range  fitted  limit
         DN/e-     DN     e-    e-     %      DN      e-  stops
    R   0.0210   1.63  77.67  0.00  0.00    3364  160009  11.01    7/10  clips in 3072-3391 DN
    Gr  0.0210   1.63  77.67  0.00  0.00    3364  160009  11.01    7/10  clips in 3072-3391 DN
    Gb  0.0210   1.63  77.67  0.00  0.00    3364  160009  11.01    7/10  clips in 3072-3391 DN
    B   0.0210   1.63  77.67  0.00  0.00    3364  160009  11.01    7/10  clips in 3072-3391 DN
    Left out of one or more channels: clipped at white (2)

    Recommendation
    ISO 100: use low gain, with 11.17 stops against 11.01.

    """

  high_end = [
    FlatPair(40, 2048, [8, 9, 10, 10]),
    FlatPair(60, 3072, [10, 11, 12, 12]),
    FlatPair(80, full_signal, [0; 4]),
    FlatPair(100, full_signal, [0; 4]),
  ]

  with_tool(() => {
    write_sweep(quiet_series, quiet_darkness)
    write_sweep([FlatPair(100, 1280, [7, 7, 8, 8])], quiet_darkness)
    write_sweep(quiet_series[..6] + high_end, alike([1, 1, 3, 3]), high_gain)
    expect run_command("analyze in") == CommandResult { stdout: expected }
    expect run_command("analyze in --exposures").stdout
      .contains("\nGr      100     1280.0      5.49  past the linear limit\n")
  })
}

// Low gain also clips once while it's still linear. High gain's line stops short of 40% of white.
test "a dim pair after clipping neither widens a real bend nor ends a short line" with scenarios {
  expected = """
    ISO 100, low gain
          gain  noise  noise  DSNU  PRNU  usable  usable  range  fitted  limit
         DN/e-     DN     e-    e-     %      DN      e-  stops
    R   0.0217   1.46  67.30  0.00  0.00    2621  120795  10.81    6/12  bends in 2560-2816 DN
    Gr  0.0217   1.46  67.30  0.00  0.00    2621  120795  10.81    6/12  bends in 2560-2816 DN
    Gb  0.0217   1.46  67.30  0.00  0.00    2621  120795  10.81    6/12  bends in 2560-2816 DN
    B   0.0217   1.46  67.30  0.00  0.00    2621  120795  10.81    6/12  bends in 2560-2816 DN
    Left out of one or more channels: clipped at white (2)

    ISO 100, high gain
          gain  noise  noise  DSNU  PRNU  usable  usable  range  fitted  limit
         DN/e-     DN     e-    e-     %      DN      e-  stops
    R   0.0210   1.44  68.37  0.00  0.00    1280   60908   9.80     5/8  not reached by 1280 DN
    Gr  0.0210   1.44  68.37  0.00  0.00    1280   60908   9.80     5/8  not reached by 1280 DN
    Gb  0.0210   1.44  68.37  0.00  0.00    1280   60908   9.80     5/8  not reached by 1280 DN
    B   0.0210   1.44  68.37  0.00  0.00    1280   60908   9.80     5/8  not reached by 1280 DN
    Left out of one or more channels: clipped at white (1)

    Recommendation
    ISO 100: use low gain, with 10.81 stops against 9.80. More exposures near the limit could change that.

    """

  with_tool(() => {
    write_sweep(quiet_series, quiet_darkness)
    write_sweep(
      [
        FlatPair(20, full_signal, [0; 4]),
        quiet_at_35,
        FlatPair(50, 2560, [9, 10, 11, 11]),
        FlatPair(60, 2816, [10, 11, 11, 11]),
        FlatPair(100, 768, [6; 4]),
      ],
      quiet_darkness,
    )

    // High gain's frames have eight rows.
    short_line = [
      FlatPair(8, 256, [3, 4, 4, 4]),
      FlatPair(9, 288, [4; 4]),
      FlatPair(15, 480, [4, 5, 5, 5]),
      FlatPair(16, 512, [5; 4]),
      FlatPair(24, 768, [6; 4]),
      FlatPair(40, 1280, [7, 7, 8, 8]),
      FlatPair(120, full_signal, [0; 4]),
      FlatPair(127, 2048, [9, 9, 9, 10]),
    ]

    for pair in with_darks(short_line, quiet_darkness) { pair.write(high_gain, height: 8) }
    expect run_command("analyze in") == CommandResult { stdout: expected }
  })
}
