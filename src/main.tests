// These tests run the real main on a simulated machine. Those of the command line are here, and
// end_to_end/ has a file for each feature.
import server/scenarios { CommandResult, run_command, write_file }
import ./frame { Grid, Header, Mode, Sensitivity, Shot }
import ./end_to_end/frame_helpers {
  frame_names, full_signal, grid_of, high_gain, read_frame, retouch, white, write_frame, write_pair,
  write_ramps,
}
import ./end_to_end/sweep_helpers {
  Differences, FlatPair, Swing, alike, noise_0, noise_24, noise_35, noise_50, noise_71,
  noisy_darkness, noisy_series, quiet_darkness, quiet_series, series, series_by_corner, with_darks,
  write_10_bit_sweep, write_bordered_pair, write_hand_worked_sweep, write_sweep,
}

pub fn with_tool(scene: fn()) { scenarios.run(main, autostart: false, scene) }

pub fn refusal(message: Str) -> CommandResult {
  CommandResult { exit_code: 2, stderr: "noisebench: {message}\n" }
}

const csv_heading = "iso,mode,channel,gain_dn_per_e,noise_dn,noise_e,dsnu_e,prnu_percent,usable_dn,usable_e,range_stops,recommended,note"

test "noise under 0.5 DN is shown as a bound, and so is its range" with scenarios {
  expected = """
    ISO 100, low gain
          gain  noise   noise  DSNU  PRNU  usable  usable   range  fitted  limit
         DN/e-     DN      e-    e-     %      DN      e-   stops
    R   0.0398  <0.50  <12.55     -  0.00     813   20416  >10.67     5/7  clips in 800-831 DN
    Gr  0.0398  <0.50  <12.55     -  0.00     813   20416  >10.67     5/7  clips in 800-831 DN
    Gb  0.0398  <0.50  <12.55     -  0.00     813   20416  >10.67     5/7  clips in 800-831 DN
    B   0.0398  <0.50  <12.55     -  0.00     813   20416  >10.67     5/7  clips in 800-831 DN
    Left out of one or more channels: clipped at white (1)

    Recommendation
    ISO 100: use low gain, with 10.67 stops. The other mode has too few valid exposures to compare. Noise under 0.5 DN was counted as 0.5.

    """

  with_tool(() => {
    write_10_bit_sweep(:low, [noise_24; 4])
    expect run_command("analyze in") == CommandResult { stdout: expected }
  })
}

test "noise of exactly 0.5 DN is an ordinary measurement" with scenarios {
  expected = """
    ISO 100, low gain
          gain  noise  noise  DSNU  PRNU  usable  usable  range  fitted  limit
         DN/e-     DN     e-    e-     %      DN      e-  stops
    R   0.0392   0.50  12.76  0.00  0.00     813   20746  10.67     5/7  clips in 800-831 DN
    Gr  0.0392   0.50  12.76  0.00  0.00     813   20746  10.67     5/7  clips in 800-831 DN
    Gb  0.0392   0.50  12.76  0.00  0.00     813   20746  10.67     5/7  clips in 800-831 DN
    B   0.0392   0.50  12.76  0.00  0.00     813   20746  10.67     5/7  clips in 800-831 DN
    Left out of one or more channels: clipped at white (1)

    Recommendation
    ISO 100: use low gain, with 10.67 stops. The other mode has too few valid exposures to compare.

    """

  with_tool(() => {
    write_10_bit_sweep(:low, [noise_50; 4])
    expect run_command("analyze in") == CommandResult { stdout: expected }
  })
}

test "one quiet channel is marked alone, and noted even if it isn't the worst" with scenarios {
  expected = """
    ISO 100, low gain
          gain  noise   noise  DSNU  PRNU  usable  usable   range  fitted  limit
         DN/e-     DN      e-    e-     %      DN      e-   stops
    R   0.0384   0.71   18.41  0.00  0.00     813   21175   10.17     5/7  clips in 800-831 DN
    Gr  0.0392   0.50   12.76  0.00  0.00     813   20746   10.67     5/7  clips in 800-831 DN
    Gb  0.0384   0.71   18.41  0.00  0.00     813   21175   10.17     5/7  clips in 800-831 DN
    B   0.0396  <0.50  <12.63     -  0.00     813   20536  >10.67     5/7  clips in 800-831 DN
    Left out of one or more channels: clipped at white (1)

    Recommendation
    ISO 100: use low gain, with 10.17 stops. The other mode has too few valid exposures to compare. Noise under 0.5 DN was counted as 0.5.

    """

  with_tool(() => {
    write_10_bit_sweep(:low, [noise_71, noise_50, noise_71, noise_35])
    expect run_command("analyze in") == CommandResult { stdout: expected }
  })
}

test "a difference in noise under 0.5 DN doesn't choose the mode" with scenarios {
  expected = """
    ISO 100, low gain
          gain  noise   noise  DSNU  PRNU  usable  usable   range  fitted  limit
         DN/e-     DN      e-    e-     %      DN      e-   stops
    R   0.0396  <0.50  <12.63     -  0.00     813   20536  >10.67     5/7  clips in 800-831 DN
    Gr  0.0396  <0.50  <12.63     -  0.00     813   20536  >10.67     5/7  clips in 800-831 DN
    Gb  0.0396  <0.50  <12.63     -  0.00     813   20536  >10.67     5/7  clips in 800-831 DN
    B   0.0396  <0.50  <12.63     -  0.00     813   20536  >10.67     5/7  clips in 800-831 DN
    Left out of one or more channels: clipped at white (1)

    ISO 100, high gain
          gain  noise   noise  DSNU  PRNU  usable  usable   range  fitted  limit
         DN/e-     DN      e-    e-     %      DN      e-   stops
    R   0.0398  <0.50  <12.55     -  0.00     813   20416  >10.67     5/7  clips in 800-831 DN
    Gr  0.0398  <0.50  <12.55     -  0.00     813   20416  >10.67     5/7  clips in 800-831 DN
    Gb  0.0398  <0.50  <12.55     -  0.00     813   20416  >10.67     5/7  clips in 800-831 DN
    B   0.0398  <0.50  <12.55     -  0.00     813   20416  >10.67     5/7  clips in 800-831 DN
    Left out of one or more channels: clipped at white (1)

    Recommendation
    ISO 100: use low gain, with 10.67 stops against 10.67. Noise under 0.5 DN was counted as 0.5.

    """

  with_tool(() => {
    write_10_bit_sweep(:low, [noise_35; 4])
    write_10_bit_sweep(:high, [noise_24; 4])
    expect run_command("analyze in") == CommandResult { stdout: expected }
  })
}

test "a quiet mode can still win with its noise counted as 0.5 DN" with scenarios {
  expected = """
    ISO 100, low gain
          gain  noise  noise  DSNU  PRNU  usable  usable  range  fitted  limit
         DN/e-     DN     e-    e-     %      DN      e-  stops
    R   0.0384   0.71  18.41  0.00  0.00     813   21175  10.17     5/7  clips in 800-831 DN
    Gr  0.0384   0.71  18.41  0.00  0.00     813   21175  10.17     5/7  clips in 800-831 DN
    Gb  0.0384   0.71  18.41  0.00  0.00     813   21175  10.17     5/7  clips in 800-831 DN
    B   0.0384   0.71  18.41  0.00  0.00     813   21175  10.17     5/7  clips in 800-831 DN
    Left out of one or more channels: clipped at white (1)

    ISO 100, high gain
          gain  noise   noise  DSNU  PRNU  usable  usable   range  fitted  limit
         DN/e-     DN      e-    e-     %      DN      e-   stops
    R   0.0398  <0.50  <12.55     -  0.00     813   20416  >10.67     5/7  clips in 800-831 DN
    Gr  0.0398  <0.50  <12.55     -  0.00     813   20416  >10.67     5/7  clips in 800-831 DN
    Gb  0.0398  <0.50  <12.55     -  0.00     813   20416  >10.67     5/7  clips in 800-831 DN
    B   0.0398  <0.50  <12.55     -  0.00     813   20416  >10.67     5/7  clips in 800-831 DN
    Left out of one or more channels: clipped at white (1)

    Recommendation
    ISO 100: use high gain, with 10.67 stops against 10.17. Noise under 0.5 DN was counted as 0.5.

    """

  with_tool(() => {
    write_10_bit_sweep(:low, [noise_71; 4])
    write_10_bit_sweep(:high, [noise_24; 4])
    expect run_command("analyze in") == CommandResult { stdout: expected }
  })
}

test "darkness with no noise is left out, and a mode with no stops adds no note" with scenarios {
  expected = """
    ISO 100, low gain
          gain  noise  noise  DSNU  PRNU  usable  usable  range  fitted  limit
         DN/e-     DN     e-    e-     %      DN      e-  stops
    R   0.0384   0.71  18.41  0.00  0.00     813   21175  10.17     5/7  clips in 800-831 DN
    Gr  0.0384   0.71  18.41  0.00  0.00     813   21175  10.17     5/7  clips in 800-831 DN
    Gb  0.0384   0.71  18.41  0.00  0.00     813   21175  10.17     5/7  clips in 800-831 DN
    B   0.0384   0.71  18.41  0.00  0.00     813   21175  10.17     5/7  clips in 800-831 DN
    Left out of one or more channels: clipped at white (1)

    ISO 100, high gain
          gain  noise   noise  DSNU  PRNU  usable  usable   range  fitted  limit
         DN/e-     DN      e-    e-     %      DN      e-   stops
    R   0.0398  <0.50  <12.55     -  0.00     813   20416  >10.67     5/7  clips in 800-831 DN
    Gr  0.0398  <0.50  <12.55     -  0.00     813   20416  >10.67     5/7  clips in 800-831 DN
    Gb  0.0398  <0.50  <12.55     -  0.00     813   20416  >10.67     5/7  clips in 800-831 DN
    B        -      -       -     -     -       -       -       -     0/7  too few valid exposures
    Left out of one or more channels: clipped at white (1), no random noise in the dark pair (6)

    Recommendation
    ISO 100: use low gain, with 10.17 stops. The other mode has too few valid exposures to compare.

    """

  with_tool(() => {
    write_10_bit_sweep(:low, [noise_71; 4])
    write_10_bit_sweep(:high, [noise_24, noise_24, noise_24, noise_0])
    expect run_command("analyze in") == CommandResult { stdout: expected }
  })
}

// The greens have fixed variation, of 1 DN in darkness and 10 DN in the light.
fn write_patterned_pair(pair: FlatPair) {
  depth = if pair.signal == full_signal { 0 } else if pair.scene is :lit { 10 } else { 1 }
  write_pair(pair.shot(), grid_of(16, 4), (x, y) => {
    signal = pair.signal + (x + y) % 2 * if y < 2 { depth } else { -depth }
    (signal, signal + pair.difference_at(x, y))
  })
}

test "the CSV gives each color its own figures" with scenarios {
  expected = """
    {csv_heading}
    100,low,R,0.0216,1.46,67.47,0.00,0.00,3364,155415,11.17,yes,clips in 3072-3391 DN
    100,low,Gr,0.0213,2.19,102.87,48.49,0.50,3346,157131,10.58,yes,clips in 3072-3391 DN
    100,low,Gb,0.0216,1.03,47.83,47.83,0.50,3347,154979,11.66,yes,clips in 3072-3391 DN
    100,low,B,0.0214,2.92,136.59,0.00,0.00,3363,157253,10.17,yes,clips in 3072-3391 DN

    """

  lit = series_by_corner([
    [[3, 4, 4, 4], [3, 4, 5, 5], [3, 3, 4, 4], [4, 4, 6, 6]],
    [[5, 5, 5, 5], [5, 5, 6, 6], [4, 5, 5, 5], [5, 6, 6, 7]],
    [[6, 6, 6, 6], [5, 6, 7, 7], [5, 6, 6, 6], [6, 7, 7, 7]],
    [[6, 7, 7, 7], [6, 6, 8, 8], [5, 7, 7, 7], [6, 8, 8, 8]],
    [[7, 7, 8, 8], [7, 8, 8, 8], [6, 7, 8, 8], [8, 8, 8, 9]],
    [[7, 7, 9, 9], [7, 8, 9, 9], [8, 8, 8, 8], [8, 9, 9, 9]],
    [[9, 9, 9, 10], [8, 10, 10, 10], [9, 9, 9, 10], [10, 10, 10, 10]],
    [[11, 11, 11, 12], [11, 11, 12, 12], [11, 11, 11, 12], [11, 12, 12, 12]],
    alike([0; 4]),
  ])

  with_tool(() => {
    darkness: [Swing; 4] = [[2; 4], [3; 4], [0, 0, 2, 2], [4; 4]]
    for pair in with_darks(lit, darkness) { write_patterned_pair(pair) }

    expect run_command("analyze in --csv") == CommandResult { stdout: expected }
  })
}

// At ISO 1600, low gain's lead is too slight for a switch back.
test "the CSV is in order of ISO, and marks the mode that the advice chooses" with scenarios {
  expected = """
    {csv_heading}
    50,low,R,0.0216,1.46,67.47,0.00,0.00,3364,155415,11.17,yes,clips in 3072-3391 DN
    50,low,Gr,0.0216,1.46,67.47,0.00,0.00,3364,155415,11.17,yes,clips in 3072-3391 DN
    50,low,Gb,0.0216,1.46,67.47,0.00,0.00,3364,155415,11.17,yes,clips in 3072-3391 DN
    50,low,B,0.0216,1.46,67.47,0.00,0.00,3364,155415,11.17,yes,clips in 3072-3391 DN
    50,high,R,0.0426,2.19,51.46,0.00,0.00,3353,78762,10.58,no,clips in 3072-3391 DN
    50,high,Gr,0.0426,2.19,51.46,0.00,0.00,3353,78762,10.58,no,clips in 3072-3391 DN
    50,high,Gb,0.0426,2.19,51.46,0.00,0.00,3353,78762,10.58,no,clips in 3072-3391 DN
    50,high,B,0.0426,2.19,51.46,0.00,0.00,3353,78762,10.58,no,clips in 3072-3391 DN
    800,low,R,0.0214,2.92,136.59,0.00,0.00,3363,157253,10.17,no,clips in 3072-3391 DN
    800,low,Gr,0.0214,2.92,136.59,0.00,0.00,3363,157253,10.17,no,clips in 3072-3391 DN
    800,low,Gb,0.0214,2.92,136.59,0.00,0.00,3363,157253,10.17,no,clips in 3072-3391 DN
    800,low,B,0.0214,2.92,136.59,0.00,0.00,3363,157253,10.17,no,clips in 3072-3391 DN
    800,high,R,0.0428,1.46,34.09,0.00,0.00,3354,78282,11.16,yes,clips in 3072-3391 DN
    800,high,Gr,0.0428,1.46,34.09,0.00,0.00,3354,78282,11.16,yes,clips in 3072-3391 DN
    800,high,Gb,0.0428,1.46,34.09,0.00,0.00,3354,78282,11.16,yes,clips in 3072-3391 DN
    800,high,B,0.0428,1.46,34.09,0.00,0.00,3354,78282,11.16,yes,clips in 3072-3391 DN
    1600,low,R,0.0217,2.76,127.29,0.00,0.00,3363,155281,10.25,no,clips in 3072-3391 DN
    1600,low,Gr,0.0217,2.76,127.29,0.00,0.00,3363,155281,10.25,no,clips in 3072-3391 DN
    1600,low,Gb,0.0217,2.76,127.29,0.00,0.00,3363,155281,10.25,no,clips in 3072-3391 DN
    1600,low,B,0.0217,2.76,127.29,0.00,0.00,3363,155281,10.25,no,clips in 3072-3391 DN
    1600,high,R,0.0431,2.92,67.85,0.00,0.00,3352,77871,10.16,yes,clips in 3072-3391 DN
    1600,high,Gr,0.0431,2.92,67.85,0.00,0.00,3352,77871,10.16,yes,clips in 3072-3391 DN
    1600,high,Gb,0.0431,2.92,67.85,0.00,0.00,3352,77871,10.16,yes,clips in 3072-3391 DN
    1600,high,B,0.0431,2.92,67.85,0.00,0.00,3352,77871,10.16,yes,clips in 3072-3391 DN

    """

  high_50 = series([
    [5, 5, 6, 6],
    [6, 6, 8, 8],
    [7, 8, 9, 9],
    [8, 10, 10, 10],
    [9, 11, 11, 11],
    [11, 11, 12, 12],
    [12, 12, 14, 14],
    [16, 16, 16, 16],
    [0; 4],
  ])

  low_800 = series([
    [4, 4, 6, 6],
    [5, 6, 6, 7],
    [6, 7, 7, 7],
    [6, 8, 8, 8],
    [8, 8, 8, 9],
    [8, 9, 9, 9],
    [10, 10, 10, 10],
    [11, 12, 12, 12],
    [0; 4],
  ])

  high_800 = series([
    [5, 5, 5, 5],
    [6, 7, 7, 7],
    [7, 7, 9, 9],
    [9, 9, 9, 10],
    [9, 10, 11, 11],
    [11, 11, 11, 12],
    [13, 13, 13, 13],
    [15, 16, 16, 16],
    [0; 4],
  ])

  low_1600 = series([
    [5, 5, 5, 5],
    [6, 6, 6, 6],
    [6, 7, 7, 7],
    [7, 7, 8, 8],
    [7, 7, 9, 9],
    [8, 9, 9, 9],
    [9, 10, 10, 10],
    [11, 12, 12, 12],
    [0; 4],
  ])

  high_1600 = series([
    [5, 6, 6, 7],
    [6, 8, 8, 8],
    [8, 9, 9, 9],
    [10, 10, 10, 10],
    [11, 11, 11, 11],
    [11, 12, 12, 12],
    [13, 13, 14, 14],
    [16, 16, 16, 17],
    [0; 4],
  ])

  with_tool(() => {
    write_sweep(quiet_series, quiet_darkness, Sensitivity { iso: 50, mode: :low })
    write_sweep(high_50, noisy_darkness, Sensitivity { iso: 50, mode: :high })
    write_sweep(low_800, alike([4; 4]), Sensitivity { iso: 800, mode: :low })
    write_sweep(high_800, quiet_darkness, Sensitivity { iso: 800, mode: :high })
    write_sweep(low_1600, alike([3, 4, 4, 4]), Sensitivity { iso: 1600, mode: :low })
    write_sweep(high_1600, alike([4; 4]), Sensitivity { iso: 1600, mode: :high })
    expect run_command("analyze in --csv") == CommandResult { stdout: expected }
  })
}

test "a channel with too few valid exposures has empty cells, and its mode isn't marked"
    with scenarios {
  expected = """
    {csv_heading}
    100,low,R,0.0213,2.19,102.87,0.00,0.00,3364,157942,10.58,yes,clips in 3072-3391 DN
    100,low,Gr,0.0213,2.19,102.87,0.00,0.00,3364,157942,10.58,yes,clips in 3072-3391 DN
    100,low,Gb,0.0213,2.19,102.87,0.00,0.00,3364,157942,10.58,yes,clips in 3072-3391 DN
    100,low,B,0.0213,2.19,102.87,0.00,0.00,3364,157942,10.58,yes,clips in 3072-3391 DN
    100,high,R,0.0216,1.46,67.47,0.00,0.00,3364,155415,11.17,no,clips in 3072-3391 DN
    100,high,Gr,0.0216,1.46,67.47,0.00,0.00,3364,155415,11.17,no,clips in 3072-3391 DN
    100,high,Gb,0.0216,1.46,67.47,0.00,0.00,3364,155415,11.17,no,clips in 3072-3391 DN
    100,high,B,,,,,,,,,no,too few valid exposures
    800,low,R,,,,,,,,,no,too few valid exposures
    800,low,Gr,,,,,,,,,no,too few valid exposures
    800,low,Gb,,,,,,,,,no,too few valid exposures
    800,low,B,,,,,,,,,no,too few valid exposures

    """

  with_tool(() => {
    write_sweep(noisy_series, noisy_darkness)
    write_sweep(quiet_series, quiet_darkness, high_gain)
    write_sweep(quiet_series[..3], quiet_darkness, Sensitivity { iso: 800, mode: :low })
    for micros in [20, 25, 30, 40, 60] {
      for name in ["in/high-{micros}-lit-a.raw", "in/high-{micros}-lit-b.raw"] {
        retouch(name, (x, y, pixel) => if x % 2 == 1 and y % 2 == 1 { white } else { pixel })
      }
    }

    expect run_command("analyze in --csv") == CommandResult { stdout: expected }
  })
}

test "the CSV notes each kind of limit, and an unpaired frame stays out of it" with scenarios {
  expected = """
    {csv_heading}
    100,low,R,0.0218,1.46,66.85,0.00,0.00,2099,96074,10.49,yes,bends in 2048-2304 DN
    100,low,Gr,0.0218,1.46,66.85,0.00,0.00,2099,96074,10.49,yes,bends in 2048-2304 DN
    100,low,Gb,0.0218,1.46,66.85,0.00,0.00,2099,96074,10.49,yes,bends in 2048-2304 DN
    100,low,B,0.0218,1.46,66.85,0.00,0.00,2099,96074,10.49,yes,bends in 2048-2304 DN
    100,high,R,0.0214,2.19,102.20,0.00,0.00,2048,95532,9.87,no,not reached by 2048 DN
    100,high,Gr,0.0214,2.19,102.20,0.00,0.00,2048,95532,9.87,no,not reached by 2048 DN
    100,high,Gb,0.0214,2.19,102.20,0.00,0.00,2048,95532,9.87,no,not reached by 2048 DN
    100,high,B,0.0214,2.19,102.20,0.00,0.00,2048,95532,9.87,no,not reached by 2048 DN

    """

  with_tool(() => {
    write_sweep(quiet_series[..7], quiet_darkness)
    write_sweep([FlatPair(50, 2304, [9, 10, 10, 10])], quiet_darkness)
    write_sweep(noisy_series[..7], noisy_darkness, high_gain)
    (header, pixels) = read_frame("in/low-5-dark-a.raw")
    write_frame(
      "in/extra.raw",
      Header { ..header, shot: Shot { ..header.shot, micros: 77 } },
      pixels,
    )
    expect run_command("analyze in --csv") == CommandResult {
      stdout: expected,
      stderr: "noisebench: extra.raw: left out, since its shot wasn't taken exactly twice\n",
    }
  })
}

test "the CSV of a region and a list has no line about them" with scenarios {
  expected = """
    {csv_heading}
    100,low,R,0.0215,1.46,68.07,0.00,0.00,3364,156791,11.17,yes,clips in 3072-3391 DN
    100,low,Gr,0.0213,2.19,102.87,0.00,0.00,3364,157942,10.58,yes,clips in 3072-3391 DN
    100,low,Gb,0.0216,1.03,47.83,0.00,0.00,3364,155789,11.67,yes,clips in 3072-3391 DN
    100,low,B,0.0218,2.92,134.10,0.00,0.00,3363,154389,10.17,yes,clips in 3072-3391 DN

    """

  lit = series_by_corner([
    [[4, 4, 6, 6], [3, 3, 4, 4], [3, 4, 5, 5], [3, 4, 4, 4]],
    [[5, 6, 6, 7], [4, 5, 5, 5], [5, 5, 6, 6], [5, 5, 5, 5]],
    [[6, 7, 7, 7], [5, 6, 6, 6], [5, 6, 7, 7], [6, 6, 6, 6]],
    [[6, 8, 8, 8], [5, 7, 7, 7], [6, 6, 8, 8], [6, 7, 7, 7]],
    [[8, 8, 8, 9], [6, 7, 8, 8], [7, 8, 8, 8], [7, 7, 8, 8]],
    [[8, 9, 9, 9], [8, 8, 8, 8], [7, 8, 9, 9], [7, 7, 9, 9]],
    [[10, 10, 10, 10], [9, 9, 9, 10], [8, 10, 10, 10], [9, 9, 9, 10]],
    [[11, 12, 12, 12], [11, 11, 11, 12], [11, 11, 12, 12], [11, 11, 11, 12]],
    alike([0; 4]),
  ])

  with_tool(() => {
    darkness: [Swing; 4] = [[4; 4], [0, 0, 2, 2], [3; 4], [2; 4]]
    for pair in with_darks(lit, darkness) { write_bordered_pair(pair) }

    write_file("bad.txt", "18,4\n3,1\n19,4\n3,1\n")
    expect run_command("analyze in --csv --region 3,1,16,4 --defects bad.txt")
      == CommandResult { stdout: expected }
  })
}

test "a bound is never in a figure's cell, though noise of exactly 0.5 DN is" with scenarios {
  expected = """
    {csv_heading}
    100,low,R,0.0384,0.71,18.41,0.00,0.00,813,21175,10.17,yes,clips in 800-831 DN
    100,low,Gr,0.0392,0.50,12.76,0.00,0.00,813,20746,10.67,yes,clips in 800-831 DN
    100,low,Gb,0.0384,0.71,18.41,0.00,0.00,813,21175,10.17,yes,clips in 800-831 DN
    100,low,B,0.0396,,,,0.00,813,20536,,yes,clips in 800-831 DN. Noise is under 0.50 DN (12.63 e-) and range is over 10.67 stops.

    """

  with_tool(() => {
    write_10_bit_sweep(:low, [noise_71, noise_50, noise_71, noise_35])
    expect run_command("analyze in --csv") == CommandResult { stdout: expected }
  })
}

test "--csv is refused with --exposures, and a refused run prints no heading" with scenarios {
  with_tool(() => {
    write_sweep(quiet_series[..2], quiet_darkness)
    both = run_command("analyze in {each("--csv --exposures", "--exposures --csv")}")
    expect both.exit_code == 2 and both.stdout == ""
    expect both.stderr.contains("--csv can't be used with --exposures")

    write_file("in/short.raw", "NBR1")
    expect run_command("analyze in --csv")
      == refusal(`"in/short.raw": it doesn't begin with a frame's header`)
  })
}

test "a second --region is refused" with scenarios {
  command = each("analyze in", "sums a b", "defects a b")
  second = each("--region 2,2,6,4", "--region=0,0,4,4")
  with_tool(() => {
    write_hand_worked_sweep()
    write_ramps()
    outcome = run_command("{command} --region 0,0,4,4 {second}")
    expect outcome.exit_code == 2 and outcome.stdout == ""
    expect outcome.stderr.contains("--region was given twice")
  })
}

test "no other option's first value is dropped for a second" with scenarios {
  option = each("--out", "--width", "--height", "--seed")
  with_tool(() => {
    outcome = run_command("simulate --out new --width 2 --height 2 --seed 2 {option} 4")
    expect outcome.exit_code == 2 and outcome.stderr.contains("{option} was given twice")
  })
}

// How a quiet sensor's lit pairs swing, in steps. Its dark pairs swing by `[0, 0, 0, 1]`.
const stepped_swings: List<Swing> = [
  [0, 0, 1, 1],
  [0, 1, 1, 1],
  [0, 0, 0, 2],
  [0, 0, 1, 2],
  [0, 1, 1, 2],
  [1, 1, 1, 2],
  [0, 1, 2, 2],
  [1, 2, 2, 2],
  [0; 4],
]

// The same for one whose dark pairs swing by `[0, 0, 1, 1]`.
const noisier_stepped_swings: List<Swing> = [
  [0, 1, 1, 1],
  [0, 0, 0, 2],
  [0, 0, 1, 2],
  [0, 1, 1, 2],
  [1, 1, 1, 2],
  [0, 0, 2, 2],
  [1, 1, 2, 2],
  [1, 2, 2, 2],
  [0; 4],
]

fn scaled(swing: Swing, size: Int) -> Swing { swing.map(item => item * size) }

fn spread_by_channel(swing: Swing) -> [Swing; 4] {
  [swing, scaled(swing, 2), scaled(swing, 4), scaled(swing, 3)]
}

// At ISO 100 the step is 16. At 800, the channels' values are 1, 2, 4 and 3 DN apart.
test "noise under half a channel's step is a bound, and the largest is noted" with scenarios {
  expected = """
    ISO 100, low gain
          gain  noise   noise  DSNU  PRNU  usable  usable  range  fitted  limit
         DN/e-     DN      e-    e-     %      DN      e-  stops
    R   0.1333  <8.00  <60.00     -  0.00    3323   24920  >8.70     6/9  clips in 3072-3391 DN
    Gr  0.1333  <8.00  <60.00     -  0.00    3323   24920  >8.70     6/9  clips in 3072-3391 DN
    Gb  0.1333  <8.00  <60.00     -  0.00    3323   24920  >8.70     6/9  clips in 3072-3391 DN
    B   0.1333  <8.00  <60.00     -  0.00    3323   24920  >8.70     6/9  clips in 3072-3391 DN
    Left out of one or more channels: too dim (1), clipped at white (1)

    ISO 100, high gain
          gain  noise  noise  DSNU  PRNU  usable  usable  range  fitted  limit
         DN/e-     DN     e-    e-     %      DN      e-  stops
    R   0.1333   8.26  61.97  0.00  0.00    3323   24920   8.65     6/9  clips in 3072-3391 DN
    Gr  0.1333   8.26  61.97  0.00  0.00    3323   24920   8.65     6/9  clips in 3072-3391 DN
    Gb  0.1333   8.26  61.97  0.00  0.00    3323   24920   8.65     6/9  clips in 3072-3391 DN
    B   0.1333   8.26  61.97  0.00  0.00    3323   24920   8.65     6/9  clips in 3072-3391 DN
    Left out of one or more channels: too dim (1), clipped at white (1)

    ISO 800, low gain
          gain  noise    noise  DSNU  PRNU  usable   usable   range  fitted  limit
         DN/e-     DN       e-    e-     %      DN       e-   stops
    R   0.0005  <0.50  <960.00     -  0.00    3387  6502514  >12.73     7/9  clips in 3072-3391 DN
    Gr  0.0021  <1.00  <480.00     -  0.00    3382  1623577  >11.72     7/9  clips in 3072-3391 DN
    Gb  0.0083  <2.00  <240.00     -  0.00    3374   404868  >10.72     7/9  clips in 3072-3391 DN
    B   0.0047   1.10   233.69  0.00  0.00    3378   720678   11.59     7/9  clips in 3072-3391 DN
    Left out of one or more channels: clipped at white (1)

    Recommendation
    ISO 100: use low gain, with 8.70 stops against 8.65. Noise under 8 DN was counted as 8.
    ISO 800: stay in low gain, with 10.72 stops. The other mode has too few valid exposures to compare. Noise under 2 DN was counted as 2.

    """

  with_tool(() => {
    write_sweep(series(stepped_swings.map(swing => scaled(swing, 16))), alike([0, 0, 0, 16]))
    write_sweep(
      series(noisier_stepped_swings.map(swing => scaled(swing, 16))),
      alike([0, 0, 16, 16]),
      high_gain,
    )
    write_sweep(
      series_by_corner(stepped_swings.map(swing => spread_by_channel(swing))),
      spread_by_channel([0, 0, 0, 1]),
      Sensitivity { iso: 800, mode: :low },
    )

    expect run_command("analyze in") == CommandResult { stdout: expected }
  })
}

// The region 3,1,16,4 has a step of 16, but for the pixel 3,2. Around it, the differences are odd.
// The pair's swings are in steps.
fn write_stepped_pair(pair: FlatPair) {
  write_pair(pair.shot(), grid_of(22, 6), (column, row) => {
    (x, y) = ((column - 3).floor_mod(16), (row - 1).floor_mod(4))
    is_measured = (column, row) == (x + 3, y + 1) and (column, row) != (3, 2)
    (pair.signal, pair.signal + 16 * pair.difference_at(x, y) - Int(not is_measured))
  })
}

// That region's first corner is blue.
fn blue_first(blue: Swing, others: Swing) -> [Swing; 4] { [blue, others, others, others] }

test "only the measured pixels count toward the step, and the CSV notes its bound" with scenarios {
  expected = """
    {csv_heading}
    100,low,R,0.1333,,,,0.00,3323,24920,,yes,clips in 3072-3391 DN. Noise is under 8.00 DN (60.00 e-) and range is over 8.70 stops.
    100,low,Gr,0.1416,,,,0.00,3321,23447,,yes,clips in 3071-3391 DN. Noise is under 8.00 DN (56.48 e-) and range is over 8.70 stops.
    100,low,Gb,0.1333,,,,0.00,3323,24920,,yes,clips in 3072-3391 DN. Noise is under 8.00 DN (60.00 e-) and range is over 8.70 stops.
    100,low,B,0.1381,10.12,73.26,0.00,0.00,3315,24000,8.36,yes,clips in 3072-3391 DN

    """

  blue: List<Swing> = [
    [0, 0, 0, 2],
    [0, 0, 1, 2],
    [0, 1, 1, 2],
    [1, 1, 1, 2],
    [0, 0, 2, 2],
    [0, 1, 2, 2],
    [0, 2, 2, 2],
    [2; 4],
    [0; 4],
  ]

  lit = series_by_corner(List.filled_by(9, at => blue_first(blue[at], stepped_swings[at])))
  with_tool(() => {
    for pair in with_darks(lit, blue_first([0, 1, 1, 1], [0, 0, 0, 1])) { write_stepped_pair(pair) }

    write_file("bad.txt", "3,2\n")
    expect run_command("analyze in --csv --region 3,1,16,4 --defects bad.txt")
      == CommandResult { stdout: expected }
  })
}

type Shift = Int where 1 <= it <= 6

table DarkNoise | differences: Differences {
  least         | noise_24
  little        | noise_35
  half          | noise_50
  more          | noise_71
}

// Each row's range, with any mark, and each line of advice up to its note.
fn ranges_in(report: Str) -> List<Text> {
  report.lines().filter_map(line => {
    if line.contains(" stops") and line.starts_with("ISO") { return "{line.cut_text(" Noise").0}" }
    if line.ends_with(" DN") { "{try line.words().get(8)}" } else { none }
  })
}

test "shifting a sensor's pixels and levels changes no range, mark or advice" (
  darkness: [[DarkNoise; 4]; 2],
  shift: Shift,
) with scenarios {
  with_tool(() => {
    for at, mode in Mode.all {
      [r, gr, gb, b] = darkness[at]
      write_10_bit_sweep(mode, [r.differences, gr.differences, gb.differences, b.differences])
    }

    unshifted = ranges_in(run_command("analyze in").stdout)
    for mode in Mode.all {
      for name in frame_names(mode, [20, 25, 30, 50, 55, 80, 100]) { shift_frame(name, shift) }
    }

    expect unshifted.size == 9
    expect ranges_in(run_command("analyze in").stdout) == unshifted
  })
}

fn shift_frame(name: Str, shift: Shift) {
  (header, pixels) = read_frame(name)
  grid = Grid {
    ..header.grid,
    black: header.grid.black << shift,
    white: header.grid.white << shift,
  }

  write_frame(name, Header { ..header, grid }, pixels.map(pixel => pixel << shift))
}
