// A noise floor that's under half a step, and so only a bound.
import server/scenarios { CommandResult, run_command, write_file }
import ../frame { Grid, Header, Mode }
import ../main { with_tool }
import ./csv { csv_heading }
import ./frame_helpers {
  frame_names, grid_of, high_gain, low_at, read_frame, write_frame, write_pair,
}
import ./sweep_helpers {
  Differences, FlatPair, Swing, alike, noise_0, noise_24, noise_35, noise_50, noise_71, series,
  series_by_corner, with_darks, write_10_bit_sweep, write_sweep,
}

test "noise under 0.5 DN is shown as a bound, and so is its range" with scenarios {
  expected = """
    ISO 100, low gain
          gain  noise   noise  DSNU  PRNU  usable  usable   range  fitted  limit
         DN/e-     DN      e-    e-     %      DN      e-   stops
    R   0.0398  <0.50  <12.55     -  0.00     813   20416  >10.67     5/7  clips in 800-831 DN
    Gr  0.0398  <0.50  <12.55     -  0.00     813   20416  >10.67     5/7  clips in 800-831 DN
    Gb  0.0398  <0.50  <12.55     -  0.00     813   20416  >10.67     5/7  clips in 800-831 DN
    B   0.0398  <0.50  <12.55     -  0.00     813   20416  >10.67     5/7  clips in 800-831 DN
    Left out of one or more channels: clipped at white (1)

    Recommendation
    ISO 100: use low gain, with 10.67 stops. The other mode has too few valid exposures to compare. Noise under 0.5 DN was counted as 0.5.

    """

  with_tool(() => {
    write_10_bit_sweep(:low, [noise_24; 4])
    expect run_command("analyze in") == CommandResult { stdout: expected }
  })
}

test "noise of exactly 0.5 DN is an ordinary measurement" with scenarios {
  expected = """
    ISO 100, low gain
          gain  noise  noise  DSNU  PRNU  usable  usable  range  fitted  limit
         DN/e-     DN     e-    e-     %      DN      e-  stops
    R   0.0392   0.50  12.76  0.00  0.00     813   20746  10.67     5/7  clips in 800-831 DN
    Gr  0.0392   0.50  12.76  0.00  0.00     813   20746  10.67     5/7  clips in 800-831 DN
    Gb  0.0392   0.50  12.76  0.00  0.00     813   20746  10.67     5/7  clips in 800-831 DN
    B   0.0392   0.50  12.76  0.00  0.00     813   20746  10.67     5/7  clips in 800-831 DN
    Left out of one or more channels: clipped at white (1)

    Recommendation
    ISO 100: use low gain, with 10.67 stops. The other mode has too few valid exposures to compare.

    """

  with_tool(() => {
    write_10_bit_sweep(:low, [noise_50; 4])
    expect run_command("analyze in") == CommandResult { stdout: expected }
  })
}

test "one quiet channel is marked alone, and noted even if it isn't the worst" with scenarios {
  expected = """
    ISO 100, low gain
          gain  noise   noise  DSNU  PRNU  usable  usable   range  fitted  limit
         DN/e-     DN      e-    e-     %      DN      e-   stops
    R   0.0384   0.71   18.41  0.00  0.00     813   21175   10.17     5/7  clips in 800-831 DN
    Gr  0.0392   0.50   12.76  0.00  0.00     813   20746   10.67     5/7  clips in 800-831 DN
    Gb  0.0384   0.71   18.41  0.00  0.00     813   21175   10.17     5/7  clips in 800-831 DN
    B   0.0396  <0.50  <12.63     -  0.00     813   20536  >10.67     5/7  clips in 800-831 DN
    Left out of one or more channels: clipped at white (1)

    Recommendation
    ISO 100: use low gain, with 10.17 stops. The other mode has too few valid exposures to compare. Noise under 0.5 DN was counted as 0.5.

    """

  with_tool(() => {
    write_10_bit_sweep(:low, [noise_71, noise_50, noise_71, noise_35])
    expect run_command("analyze in") == CommandResult { stdout: expected }
  })
}

test "a difference in noise under 0.5 DN doesn't choose the mode" with scenarios {
  expected = """
    ISO 100, low gain
          gain  noise   noise  DSNU  PRNU  usable  usable   range  fitted  limit
         DN/e-     DN      e-    e-     %      DN      e-   stops
    R   0.0396  <0.50  <12.63     -  0.00     813   20536  >10.67     5/7  clips in 800-831 DN
    Gr  0.0396  <0.50  <12.63     -  0.00     813   20536  >10.67     5/7  clips in 800-831 DN
    Gb  0.0396  <0.50  <12.63     -  0.00     813   20536  >10.67     5/7  clips in 800-831 DN
    B   0.0396  <0.50  <12.63     -  0.00     813   20536  >10.67     5/7  clips in 800-831 DN
    Left out of one or more channels: clipped at white (1)

    ISO 100, high gain
          gain  noise   noise  DSNU  PRNU  usable  usable   range  fitted  limit
         DN/e-     DN      e-    e-     %      DN      e-   stops
    R   0.0398  <0.50  <12.55     -  0.00     813   20416  >10.67     5/7  clips in 800-831 DN
    Gr  0.0398  <0.50  <12.55     -  0.00     813   20416  >10.67     5/7  clips in 800-831 DN
    Gb  0.0398  <0.50  <12.55     -  0.00     813   20416  >10.67     5/7  clips in 800-831 DN
    B   0.0398  <0.50  <12.55     -  0.00     813   20416  >10.67     5/7  clips in 800-831 DN
    Left out of one or more channels: clipped at white (1)

    Recommendation
    ISO 100: use low gain, with 10.67 stops against 10.67. Noise under 0.5 DN was counted as 0.5.

    """

  with_tool(() => {
    write_10_bit_sweep(:low, [noise_35; 4])
    write_10_bit_sweep(:high, [noise_24; 4])
    expect run_command("analyze in") == CommandResult { stdout: expected }
  })
}

test "a quiet mode can still win with its noise counted as 0.5 DN" with scenarios {
  expected = """
    ISO 100, low gain
          gain  noise  noise  DSNU  PRNU  usable  usable  range  fitted  limit
         DN/e-     DN     e-    e-     %      DN      e-  stops
    R   0.0384   0.71  18.41  0.00  0.00     813   21175  10.17     5/7  clips in 800-831 DN
    Gr  0.0384   0.71  18.41  0.00  0.00     813   21175  10.17     5/7  clips in 800-831 DN
    Gb  0.0384   0.71  18.41  0.00  0.00     813   21175  10.17     5/7  clips in 800-831 DN
    B   0.0384   0.71  18.41  0.00  0.00     813   21175  10.17     5/7  clips in 800-831 DN
    Left out of one or more channels: clipped at white (1)

    ISO 100, high gain
          gain  noise   noise  DSNU  PRNU  usable  usable   range  fitted  limit
         DN/e-     DN      e-    e-     %      DN      e-   stops
    R   0.0398  <0.50  <12.55     -  0.00     813   20416  >10.67     5/7  clips in 800-831 DN
    Gr  0.0398  <0.50  <12.55     -  0.00     813   20416  >10.67     5/7  clips in 800-831 DN
    Gb  0.0398  <0.50  <12.55     -  0.00     813   20416  >10.67     5/7  clips in 800-831 DN
    B   0.0398  <0.50  <12.55     -  0.00     813   20416  >10.67     5/7  clips in 800-831 DN
    Left out of one or more channels: clipped at white (1)

    Recommendation
    ISO 100: use high gain, with 10.67 stops against 10.17. Noise under 0.5 DN was counted as 0.5.

    """

  with_tool(() => {
    write_10_bit_sweep(:low, [noise_71; 4])
    write_10_bit_sweep(:high, [noise_24; 4])
    expect run_command("analyze in") == CommandResult { stdout: expected }
  })
}

test "darkness with no noise is left out, and a mode with no stops adds no note" with scenarios {
  expected = """
    ISO 100, low gain
          gain  noise  noise  DSNU  PRNU  usable  usable  range  fitted  limit
         DN/e-     DN     e-    e-     %      DN      e-  stops
    R   0.0384   0.71  18.41  0.00  0.00     813   21175  10.17     5/7  clips in 800-831 DN
    Gr  0.0384   0.71  18.41  0.00  0.00     813   21175  10.17     5/7  clips in 800-831 DN
    Gb  0.0384   0.71  18.41  0.00  0.00     813   21175  10.17     5/7  clips in 800-831 DN
    B   0.0384   0.71  18.41  0.00  0.00     813   21175  10.17     5/7  clips in 800-831 DN
    Left out of one or more channels: clipped at white (1)

    ISO 100, high gain
          gain  noise   noise  DSNU  PRNU  usable  usable   range  fitted  limit
         DN/e-     DN      e-    e-     %      DN      e-   stops
    R   0.0398  <0.50  <12.55     -  0.00     813   20416  >10.67     5/7  clips in 800-831 DN
    Gr  0.0398  <0.50  <12.55     -  0.00     813   20416  >10.67     5/7  clips in 800-831 DN
    Gb  0.0398  <0.50  <12.55     -  0.00     813   20416  >10.67     5/7  clips in 800-831 DN
    B        -      -       -     -     -       -       -       -     0/7  too few valid exposures
    Left out of one or more channels: clipped at white (1), no random noise in the dark pair (6)

    Recommendation
    ISO 100: use low gain, with 10.17 stops. The other mode has too few valid exposures to compare.

    """

  with_tool(() => {
    write_10_bit_sweep(:low, [noise_71; 4])
    write_10_bit_sweep(:high, [noise_24, noise_24, noise_24, noise_0])
    expect run_command("analyze in") == CommandResult { stdout: expected }
  })
}

// How a quiet sensor's lit pairs swing, in steps. Its dark pairs swing by `[0, 0, 0, 1]`.
const stepped_swings: List<Swing> = [
  [0, 0, 1, 1],
  [0, 1, 1, 1],
  [0, 0, 0, 2],
  [0, 0, 1, 2],
  [0, 1, 1, 2],
  [1, 1, 1, 2],
  [0, 1, 2, 2],
  [1, 2, 2, 2],
  [0; 4],
]

// The same for one whose dark pairs swing by `[0, 0, 1, 1]`.
const noisier_stepped_swings: List<Swing> = [
  [0, 1, 1, 1],
  [0, 0, 0, 2],
  [0, 0, 1, 2],
  [0, 1, 1, 2],
  [1, 1, 1, 2],
  [0, 0, 2, 2],
  [1, 1, 2, 2],
  [1, 2, 2, 2],
  [0; 4],
]

fn scaled(swing: Swing, size: Int) -> Swing { swing.map(item => item * size) }

fn spread_by_channel(swing: Swing) -> [Swing; 4] {
  [swing, scaled(swing, 2), scaled(swing, 4), scaled(swing, 3)]
}

// At ISO 100 the step is 16. At 800, the channels' values are 1, 2, 4 and 3 DN apart.
test "noise under half a channel's step is a bound, and the largest is noted" with scenarios {
  expected = """
    ISO 100, low gain
          gain  noise   noise  DSNU  PRNU  usable  usable  range  fitted  limit
         DN/e-     DN      e-    e-     %      DN      e-  stops
    R   0.1333  <8.00  <60.00     -  0.00    3323   24920  >8.70     6/9  clips in 3072-3391 DN
    Gr  0.1333  <8.00  <60.00     -  0.00    3323   24920  >8.70     6/9  clips in 3072-3391 DN
    Gb  0.1333  <8.00  <60.00     -  0.00    3323   24920  >8.70     6/9  clips in 3072-3391 DN
    B   0.1333  <8.00  <60.00     -  0.00    3323   24920  >8.70     6/9  clips in 3072-3391 DN
    Left out of one or more channels: too dim (1), clipped at white (1)

    ISO 100, high gain
          gain  noise  noise  DSNU  PRNU  usable  usable  range  fitted  limit
         DN/e-     DN     e-    e-     %      DN      e-  stops
    R   0.1333   8.26  61.97  0.00  0.00    3323   24920   8.65     6/9  clips in 3072-3391 DN
    Gr  0.1333   8.26  61.97  0.00  0.00    3323   24920   8.65     6/9  clips in 3072-3391 DN
    Gb  0.1333   8.26  61.97  0.00  0.00    3323   24920   8.65     6/9  clips in 3072-3391 DN
    B   0.1333   8.26  61.97  0.00  0.00    3323   24920   8.65     6/9  clips in 3072-3391 DN
    Left out of one or more channels: too dim (1), clipped at white (1)

    ISO 800, low gain
          gain  noise    noise  DSNU  PRNU  usable   usable   range  fitted  limit
         DN/e-     DN       e-    e-     %      DN       e-   stops
    R   0.0005  <0.50  <960.00     -  0.00    3387  6502514  >12.73     7/9  clips in 3072-3391 DN
    Gr  0.0021  <1.00  <480.00     -  0.00    3382  1623577  >11.72     7/9  clips in 3072-3391 DN
    Gb  0.0083  <2.00  <240.00     -  0.00    3374   404868  >10.72     7/9  clips in 3072-3391 DN
    B   0.0047   1.10   233.69  0.00  0.00    3378   720678   11.59     7/9  clips in 3072-3391 DN
    Left out of one or more channels: clipped at white (1)

    Recommendation
    ISO 100: use low gain, with 8.70 stops against 8.65. Noise under 8 DN was counted as 8.
    ISO 800: stay in low gain, with 10.72 stops. The other mode has too few valid exposures to compare. Noise under 2 DN was counted as 2.

    """

  with_tool(() => {
    write_sweep(series(stepped_swings.map(swing => scaled(swing, 16))), alike([0, 0, 0, 16]))
    write_sweep(
      series(noisier_stepped_swings.map(swing => scaled(swing, 16))),
      alike([0, 0, 16, 16]),
      high_gain,
    )
    write_sweep(
      series_by_corner(stepped_swings.map(swing => spread_by_channel(swing))),
      spread_by_channel([0, 0, 0, 1]),
      low_at(800),
    )

    expect run_command("analyze in") == CommandResult { stdout: expected }
  })
}

// The region 3,1,16,4 has a step of 16, but for the pixel 3,2. Around it, the differences are odd.
// The pair's swings are in steps.
fn write_stepped_pair(pair: FlatPair) {
  write_pair(pair.shot(), grid_of(22, 6), (column, row) => {
    (x, y) = ((column - 3).floor_mod(16), (row - 1).floor_mod(4))
    is_measured = (column, row) == (x + 3, y + 1) and (column, row) != (3, 2)
    (pair.signal, pair.signal + 16 * pair.difference_at(x, y) - Int(not is_measured))
  })
}

// That region's first corner is blue.
fn blue_first(blue: Swing, others: Swing) -> [Swing; 4] { [blue, others, others, others] }

test "only the measured pixels count toward the step, and the CSV notes its bound" with scenarios {
  expected = """
    {csv_heading}
    100,low,R,0.1333,,,,0.00,3323,24920,,yes,clips in 3072-3391 DN. Noise is under 8.00 DN (60.00 e-) and range is over 8.70 stops.
    100,low,Gr,0.1416,,,,0.00,3321,23447,,yes,clips in 3071-3391 DN. Noise is under 8.00 DN (56.48 e-) and range is over 8.70 stops.
    100,low,Gb,0.1333,,,,0.00,3323,24920,,yes,clips in 3072-3391 DN. Noise is under 8.00 DN (60.00 e-) and range is over 8.70 stops.
    100,low,B,0.1381,10.12,73.26,0.00,0.00,3315,24000,8.36,yes,clips in 3072-3391 DN

    """

  blue: List<Swing> = [
    [0, 0, 0, 2],
    [0, 0, 1, 2],
    [0, 1, 1, 2],
    [1, 1, 1, 2],
    [0, 0, 2, 2],
    [0, 1, 2, 2],
    [0, 2, 2, 2],
    [2; 4],
    [0; 4],
  ]

  lit = series_by_corner(List.filled_by(9, at => blue_first(blue[at], stepped_swings[at])))
  with_tool(() => {
    for pair in with_darks(lit, blue_first([0, 1, 1, 1], [0, 0, 0, 1])) { write_stepped_pair(pair) }

    write_file("bad.txt", "3,2\n")
    expect run_command("analyze in --csv --region 3,1,16,4 --defects bad.txt")
      == CommandResult { stdout: expected }
  })
}

type Shift = Int where 1 <= it <= 6

table DarkNoise | differences: Differences {
  least         | noise_24
  little        | noise_35
  half          | noise_50
  more          | noise_71
}

// Each row's range, with any mark, and each line of advice up to its note.
fn ranges_in(report: Str) -> List<Text> {
  report.lines().filter_map(line => {
    if line.contains(" stops") and line.starts_with("ISO") { return "{line.cut_text(" Noise").0}" }
    if line.ends_with(" DN") { "{try line.words().get(8)}" } else { none }
  })
}

test "shifting a sensor's pixels and levels changes no range, mark or advice" (
  darkness: [[DarkNoise; 4]; 2],
  shift: Shift,
) with scenarios {
  with_tool(() => {
    for at, mode in Mode.all {
      [r, gr, gb, b] = darkness[at]
      write_10_bit_sweep(mode, [r.differences, gr.differences, gb.differences, b.differences])
    }

    unshifted = ranges_in(run_command("analyze in").stdout)
    for mode in Mode.all {
      for name in frame_names(mode, [20, 25, 30, 50, 55, 80, 100]) { shift_frame(name, shift) }
    }

    expect unshifted.size == 9
    expect ranges_in(run_command("analyze in").stdout) == unshifted
  })
}

fn shift_frame(name: Str, shift: Shift) {
  (header, pixels) = read_frame(name)
  grid = Grid {
    ..header.grid,
    black: header.grid.black << shift,
    white: header.grid.white << shift,
  }

  write_frame(name, Header { ..header, grid }, pixels.map(pixel => pixel << shift))
}
