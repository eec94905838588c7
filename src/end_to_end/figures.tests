// The report's figures.
import server/scenarios { CommandResult, run_command, write_file }
import ../main { with_tool }
import ./frame_helpers { retouch }
import ./sweep_helpers {
  alike, quiet_darkness, series_by_corner, write_hand_worked_sweep, write_sweep,
}

test "analyze reports a sweep that was worked out by hand" with scenarios {
  expected = """
    ISO 100, low gain
          gain  noise  noise  DSNU  PRNU  usable  usable  range  fitted  limit
         DN/e-     DN     e-    e-     %      DN      e-  stops
    R   0.0427   1.46  34.23  0.00  0.00    3150   73828  11.07     5/7  not reached by 3150 DN
    Gr  0.0427   1.46  34.23  0.00  0.00    3150   73828  11.07     5/7  not reached by 3150 DN
    Gb  0.0427   1.46  34.23  0.00  0.00    3150   73828  11.07     5/7  not reached by 3150 DN
    B   0.0427   1.46  34.23  0.00  0.00    3150   73828  11.07     5/7  not reached by 3150 DN

    Recommendation
    ISO 100: use low gain, with 11.07 stops. The other mode has too few valid exposures to compare.

    """

  with_tool(() => {
    write_hand_worked_sweep()
    write_file("in/notes.txt", "not a frame")
    write_file("in/._low-3-lit-a.raw", "nor is this")
    expect run_command("analyze in") == CommandResult { stdout: expected }
    expect run_command("analyze in --exposures").stdout
      .contains("\nGb       63     3150.0     11.68  linear, but near the limit\n")
  })
}

test "one clipped pixel in darkness adds nothing to the noise floor or DSNU" with scenarios {
  (first, second) = each((4095, 4095), (4200, 4200), (4095, 63), (65, 0))
  with_tool(() => {
    write_hand_worked_sweep(side: 64)
    for (name, pixel) in [("in/low-3-dark-a.raw", first), ("in/low-3-dark-b.raw", second)] {
      retouch(name, (x, y, unclipped) => if x + y == 0 { pixel } else { unclipped })
    }

    red = run_command("analyze in").stdout.lines()[3].words().map(cell => "{cell}")
    expect "noise {red[2]}, DSNU {red[4]}" == "noise 1.41, DSNU 0.00"
  })
}

// Blue's variances are close to their trend, and the other channels' are scattered around it.
test "an exposure whose variance is low by chance gets no more weight for it" with scenarios {
  expected = """
    ISO 100, low gain
          gain  noise  noise  DSNU  PRNU  usable  usable  range  fitted  limit
         DN/e-     DN     e-    e-     %      DN      e-  stops
    R   0.0233   1.46  62.79  0.00  0.00    3360  144434  11.17     7/9  clips in 3072-3391 DN
    Gr  0.0191   1.46  76.59  0.00  0.00    3370  176725  11.17     7/9  clips in 3072-3391 DN
    Gb  0.0222   1.46  65.91  0.00  0.00    3362  151696  11.17     7/9  clips in 3072-3391 DN
    B   0.0216   1.46  67.47  0.00  0.00    3364  155415  11.17     7/9  clips in 3072-3391 DN
    Left out of one or more channels: clipped at white (1)

    Recommendation
    ISO 100: use low gain, with 11.17 stops. The other mode has too few valid exposures to compare.

    """

  lit = series_by_corner([
    [[2, 2, 4, 4], [4, 4, 4, 5], [3, 3, 4, 4], [3, 4, 4, 4]],
    [[5, 6, 6, 6], [3, 4, 4, 5], [4, 5, 6, 6], [5, 5, 5, 5]],
    [[4, 5, 5, 5], [6, 7, 7, 7], [4, 5, 6, 6], [6, 6, 6, 6]],
    [[7, 8, 8, 8], [4, 5, 6, 6], [6, 7, 8, 8], [6, 7, 7, 7]],
    [[6, 6, 6, 6], [8, 9, 9, 9], [6, 7, 7, 7], [7, 7, 8, 8]],
    [[9, 9, 10, 10], [5, 6, 7, 7], [8, 9, 9, 9], [7, 7, 9, 9]],
    [[11, 11, 11, 11], [6, 7, 8, 8], [9, 9, 11, 11], [9, 9, 9, 10]],
    [[12, 13, 14, 14], [8, 9, 9, 9], [11, 12, 13, 13], [11, 11, 11, 12]],
    alike([0; 4]),
  ])

  with_tool(() => {
    write_sweep(lit, quiet_darkness)

    expect run_command("analyze in") == CommandResult { stdout: expected }
  })
}
