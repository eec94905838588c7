// `analyze --csv`.
import server/scenarios { CommandResult, run_command, write_file }
import ../frame { Header, Shot }
import ../main { refusal, with_tool }
import ./frame_helpers {
  full_signal, grid_of, high_at, high_gain, low_at, read_frame, retouch, white, write_frame,
  write_pair,
}
import ./sweep_helpers {
  FlatPair, Swing, alike, noise_35, noise_50, noise_71, noisy_darkness, noisy_series,
  quiet_darkness, quiet_series, series, series_by_corner, with_darks, write_10_bit_sweep,
  write_bordered_pair, write_sweep,
}

pub const csv_heading = "iso,mode,channel,gain_dn_per_e,noise_dn,noise_e,dsnu_e,prnu_percent,usable_dn,usable_e,range_stops,recommended,note"

// The greens have fixed variation, of 1 DN in darkness and 10 DN in the light.
fn write_patterned_pair(pair: FlatPair) {
  depth = if pair.signal == full_signal { 0 } else if pair.scene is :lit { 10 } else { 1 }
  write_pair(pair.shot(), grid_of(16, 4), (x, y) => {
    signal = pair.signal + (x + y) % 2 * if y < 2 { depth } else { -depth }
    (signal, signal + pair.difference_at(x, y))
  })
}

test "the CSV gives each color its own figures" with scenarios {
  expected = """
    {csv_heading}
    100,low,R,0.0216,1.46,67.47,0.00,0.00,3364,155415,11.17,yes,clips in 3072-3391 DN
    100,low,Gr,0.0213,2.19,102.87,48.49,0.50,3346,157131,10.58,yes,clips in 3072-3391 DN
    100,low,Gb,0.0216,1.03,47.83,47.83,0.50,3347,154979,11.66,yes,clips in 3072-3391 DN
    100,low,B,0.0214,2.92,136.59,0.00,0.00,3363,157253,10.17,yes,clips in 3072-3391 DN

    """

  lit = series_by_corner([
    [[3, 4, 4, 4], [3, 4, 5, 5], [3, 3, 4, 4], [4, 4, 6, 6]],
    [[5, 5, 5, 5], [5, 5, 6, 6], [4, 5, 5, 5], [5, 6, 6, 7]],
    [[6, 6, 6, 6], [5, 6, 7, 7], [5, 6, 6, 6], [6, 7, 7, 7]],
    [[6, 7, 7, 7], [6, 6, 8, 8], [5, 7, 7, 7], [6, 8, 8, 8]],
    [[7, 7, 8, 8], [7, 8, 8, 8], [6, 7, 8, 8], [8, 8, 8, 9]],
    [[7, 7, 9, 9], [7, 8, 9, 9], [8, 8, 8, 8], [8, 9, 9, 9]],
    [[9, 9, 9, 10], [8, 10, 10, 10], [9, 9, 9, 10], [10, 10, 10, 10]],
    [[11, 11, 11, 12], [11, 11, 12, 12], [11, 11, 11, 12], [11, 12, 12, 12]],
    alike([0; 4]),
  ])

  with_tool(() => {
    darkness: [Swing; 4] = [[2; 4], [3; 4], [0, 0, 2, 2], [4; 4]]
    for pair in with_darks(lit, darkness) { write_patterned_pair(pair) }

    expect run_command("analyze in --csv") == CommandResult { stdout: expected }
  })
}

// At ISO 1600, low gain's lead is too slight for a switch back.
test "the CSV is in order of ISO, and marks the mode that the advice chooses" with scenarios {
  expected = """
    {csv_heading}
    50,low,R,0.0216,1.46,67.47,0.00,0.00,3364,155415,11.17,yes,clips in 3072-3391 DN
    50,low,Gr,0.0216,1.46,67.47,0.00,0.00,3364,155415,11.17,yes,clips in 3072-3391 DN
    50,low,Gb,0.0216,1.46,67.47,0.00,0.00,3364,155415,11.17,yes,clips in 3072-3391 DN
    50,low,B,0.0216,1.46,67.47,0.00,0.00,3364,155415,11.17,yes,clips in 3072-3391 DN
    50,high,R,0.0426,2.19,51.46,0.00,0.00,3353,78762,10.58,no,clips in 3072-3391 DN
    50,high,Gr,0.0426,2.19,51.46,0.00,0.00,3353,78762,10.58,no,clips in 3072-3391 DN
    50,high,Gb,0.0426,2.19,51.46,0.00,0.00,3353,78762,10.58,no,clips in 3072-3391 DN
    50,high,B,0.0426,2.19,51.46,0.00,0.00,3353,78762,10.58,no,clips in 3072-3391 DN
    800,low,R,0.0214,2.92,136.59,0.00,0.00,3363,157253,10.17,no,clips in 3072-3391 DN
    800,low,Gr,0.0214,2.92,136.59,0.00,0.00,3363,157253,10.17,no,clips in 3072-3391 DN
    800,low,Gb,0.0214,2.92,136.59,0.00,0.00,3363,157253,10.17,no,clips in 3072-3391 DN
    800,low,B,0.0214,2.92,136.59,0.00,0.00,3363,157253,10.17,no,clips in 3072-3391 DN
    800,high,R,0.0428,1.46,34.09,0.00,0.00,3354,78282,11.16,yes,clips in 3072-3391 DN
    800,high,Gr,0.0428,1.46,34.09,0.00,0.00,3354,78282,11.16,yes,clips in 3072-3391 DN
    800,high,Gb,0.0428,1.46,34.09,0.00,0.00,3354,78282,11.16,yes,clips in 3072-3391 DN
    800,high,B,0.0428,1.46,34.09,0.00,0.00,3354,78282,11.16,yes,clips in 3072-3391 DN
    1600,low,R,0.0217,2.76,127.29,0.00,0.00,3363,155281,10.25,no,clips in 3072-3391 DN
    1600,low,Gr,0.0217,2.76,127.29,0.00,0.00,3363,155281,10.25,no,clips in 3072-3391 DN
    1600,low,Gb,0.0217,2.76,127.29,0.00,0.00,3363,155281,10.25,no,clips in 3072-3391 DN
    1600,low,B,0.0217,2.76,127.29,0.00,0.00,3363,155281,10.25,no,clips in 3072-3391 DN
    1600,high,R,0.0431,2.92,67.85,0.00,0.00,3352,77871,10.16,yes,clips in 3072-3391 DN
    1600,high,Gr,0.0431,2.92,67.85,0.00,0.00,3352,77871,10.16,yes,clips in 3072-3391 DN
    1600,high,Gb,0.0431,2.92,67.85,0.00,0.00,3352,77871,10.16,yes,clips in 3072-3391 DN
    1600,high,B,0.0431,2.92,67.85,0.00,0.00,3352,77871,10.16,yes,clips in 3072-3391 DN

    """

  high_50 = series([
    [5, 5, 6, 6],
    [6, 6, 8, 8],
    [7, 8, 9, 9],
    [8, 10, 10, 10],
    [9, 11, 11, 11],
    [11, 11, 12, 12],
    [12, 12, 14, 14],
    [16, 16, 16, 16],
    [0; 4],
  ])

  low_800 = series([
    [4, 4, 6, 6],
    [5, 6, 6, 7],
    [6, 7, 7, 7],
    [6, 8, 8, 8],
    [8, 8, 8, 9],
    [8, 9, 9, 9],
    [10, 10, 10, 10],
    [11, 12, 12, 12],
    [0; 4],
  ])

  high_800 = series([
    [5, 5, 5, 5],
    [6, 7, 7, 7],
    [7, 7, 9, 9],
    [9, 9, 9, 10],
    [9, 10, 11, 11],
    [11, 11, 11, 12],
    [13, 13, 13, 13],
    [15, 16, 16, 16],
    [0; 4],
  ])

  low_1600 = series([
    [5, 5, 5, 5],
    [6, 6, 6, 6],
    [6, 7, 7, 7],
    [7, 7, 8, 8],
    [7, 7, 9, 9],
    [8, 9, 9, 9],
    [9, 10, 10, 10],
    [11, 12, 12, 12],
    [0; 4],
  ])

  high_1600 = series([
    [5, 6, 6, 7],
    [6, 8, 8, 8],
    [8, 9, 9, 9],
    [10, 10, 10, 10],
    [11, 11, 11, 11],
    [11, 12, 12, 12],
    [13, 13, 14, 14],
    [16, 16, 16, 17],
    [0; 4],
  ])

  with_tool(() => {
    write_sweep(quiet_series, quiet_darkness, low_at(50))
    write_sweep(high_50, noisy_darkness, high_at(50))
    write_sweep(low_800, alike([4; 4]), low_at(800))
    write_sweep(high_800, quiet_darkness, high_at(800))
    write_sweep(low_1600, alike([3, 4, 4, 4]), low_at(1600))
    write_sweep(high_1600, alike([4; 4]), high_at(1600))
    expect run_command("analyze in --csv") == CommandResult { stdout: expected }
  })
}

test "a channel with too few valid exposures has empty cells, and its mode isn't marked"
    with scenarios {
  expected = """
    {csv_heading}
    100,low,R,0.0213,2.19,102.87,0.00,0.00,3364,157942,10.58,yes,clips in 3072-3391 DN
    100,low,Gr,0.0213,2.19,102.87,0.00,0.00,3364,157942,10.58,yes,clips in 3072-3391 DN
    100,low,Gb,0.0213,2.19,102.87,0.00,0.00,3364,157942,10.58,yes,clips in 3072-3391 DN
    100,low,B,0.0213,2.19,102.87,0.00,0.00,3364,157942,10.58,yes,clips in 3072-3391 DN
    100,high,R,0.0216,1.46,67.47,0.00,0.00,3364,155415,11.17,no,clips in 3072-3391 DN
    100,high,Gr,0.0216,1.46,67.47,0.00,0.00,3364,155415,11.17,no,clips in 3072-3391 DN
    100,high,Gb,0.0216,1.46,67.47,0.00,0.00,3364,155415,11.17,no,clips in 3072-3391 DN
    100,high,B,,,,,,,,,no,too few valid exposures
    800,low,R,,,,,,,,,no,too few valid exposures
    800,low,Gr,,,,,,,,,no,too few valid exposures
    800,low,Gb,,,,,,,,,no,too few valid exposures
    800,low,B,,,,,,,,,no,too few valid exposures

    """

  with_tool(() => {
    write_sweep(noisy_series, noisy_darkness)
    write_sweep(quiet_series, quiet_darkness, high_gain)
    write_sweep(quiet_series[..3], quiet_darkness, low_at(800))
    for micros in [20, 25, 30, 40, 60] {
      for name in ["in/high-{micros}-lit-a.raw", "in/high-{micros}-lit-b.raw"] {
        retouch(name, (x, y, pixel) => if x % 2 == 1 and y % 2 == 1 { white } else { pixel })
      }
    }

    expect run_command("analyze in --csv") == CommandResult { stdout: expected }
  })
}

test "the CSV notes each kind of limit, and an unpaired frame stays out of it" with scenarios {
  expected = """
    {csv_heading}
    100,low,R,0.0218,1.46,66.85,0.00,0.00,2099,96074,10.49,yes,bends in 2048-2304 DN
    100,low,Gr,0.0218,1.46,66.85,0.00,0.00,2099,96074,10.49,yes,bends in 2048-2304 DN
    100,low,Gb,0.0218,1.46,66.85,0.00,0.00,2099,96074,10.49,yes,bends in 2048-2304 DN
    100,low,B,0.0218,1.46,66.85,0.00,0.00,2099,96074,10.49,yes,bends in 2048-2304 DN
    100,high,R,0.0214,2.19,102.20,0.00,0.00,2048,95532,9.87,no,not reached by 2048 DN
    100,high,Gr,0.0214,2.19,102.20,0.00,0.00,2048,95532,9.87,no,not reached by 2048 DN
    100,high,Gb,0.0214,2.19,102.20,0.00,0.00,2048,95532,9.87,no,not reached by 2048 DN
    100,high,B,0.0214,2.19,102.20,0.00,0.00,2048,95532,9.87,no,not reached by 2048 DN

    """

  with_tool(() => {
    write_sweep(quiet_series[..7], quiet_darkness)
    write_sweep([FlatPair(50, 2304, [9, 10, 10, 10])], quiet_darkness)
    write_sweep(noisy_series[..7], noisy_darkness, high_gain)
    (header, pixels) = read_frame("in/low-5-dark-a.raw")
    write_frame(
      "in/extra.raw",
      Header { ..header, shot: Shot { ..header.shot, micros: 77 } },
      pixels,
    )
    expect run_command("analyze in --csv") == CommandResult {
      stdout: expected,
      stderr: "noisebench: extra.raw: left out, since its shot wasn't taken exactly twice\n",
    }
  })
}

test "the CSV of a region and a list has no line about them" with scenarios {
  expected = """
    {csv_heading}
    100,low,R,0.0215,1.46,68.07,0.00,0.00,3364,156791,11.17,yes,clips in 3072-3391 DN
    100,low,Gr,0.0213,2.19,102.87,0.00,0.00,3364,157942,10.58,yes,clips in 3072-3391 DN
    100,low,Gb,0.0216,1.03,47.83,0.00,0.00,3364,155789,11.67,yes,clips in 3072-3391 DN
    100,low,B,0.0218,2.92,134.10,0.00,0.00,3363,154389,10.17,yes,clips in 3072-3391 DN

    """

  lit = series_by_corner([
    [[4, 4, 6, 6], [3, 3, 4, 4], [3, 4, 5, 5], [3, 4, 4, 4]],
    [[5, 6, 6, 7], [4, 5, 5, 5], [5, 5, 6, 6], [5, 5, 5, 5]],
    [[6, 7, 7, 7], [5, 6, 6, 6], [5, 6, 7, 7], [6, 6, 6, 6]],
    [[6, 8, 8, 8], [5, 7, 7, 7], [6, 6, 8, 8], [6, 7, 7, 7]],
    [[8, 8, 8, 9], [6, 7, 8, 8], [7, 8, 8, 8], [7, 7, 8, 8]],
    [[8, 9, 9, 9], [8, 8, 8, 8], [7, 8, 9, 9], [7, 7, 9, 9]],
    [[10, 10, 10, 10], [9, 9, 9, 10], [8, 10, 10, 10], [9, 9, 9, 10]],
    [[11, 12, 12, 12], [11, 11, 11, 12], [11, 11, 12, 12], [11, 11, 11, 12]],
    alike([0; 4]),
  ])

  with_tool(() => {
    darkness: [Swing; 4] = [[4; 4], [0, 0, 2, 2], [3; 4], [2; 4]]
    for pair in with_darks(lit, darkness) { write_bordered_pair(pair) }

    write_file("bad.txt", "18,4\n3,1\n19,4\n3,1\n")
    expect run_command("analyze in --csv --region 3,1,16,4 --defects bad.txt")
      == CommandResult { stdout: expected }
  })
}

test "a bound is never in a figure's cell, though noise of exactly 0.5 DN is" with scenarios {
  expected = """
    {csv_heading}
    100,low,R,0.0384,0.71,18.41,0.00,0.00,813,21175,10.17,yes,clips in 800-831 DN
    100,low,Gr,0.0392,0.50,12.76,0.00,0.00,813,20746,10.67,yes,clips in 800-831 DN
    100,low,Gb,0.0384,0.71,18.41,0.00,0.00,813,21175,10.17,yes,clips in 800-831 DN
    100,low,B,0.0396,,,,0.00,813,20536,,yes,clips in 800-831 DN. Noise is under 0.50 DN (12.63 e-) and range is over 10.67 stops.

    """

  with_tool(() => {
    write_10_bit_sweep(:low, [noise_71, noise_50, noise_71, noise_35])
    expect run_command("analyze in --csv") == CommandResult { stdout: expected }
  })
}

test "--csv is refused with --exposures, and a refused run prints no heading" with scenarios {
  with_tool(() => {
    write_sweep(quiet_series[..2], quiet_darkness)
    both = run_command("analyze in {each("--csv --exposures", "--exposures --csv")}")
    expect both.exit_code == 2 and both.stdout == ""
    expect both.stderr.contains("--csv can't be used with --exposures")

    write_file("in/short.raw", "NBR1")
    expect run_command("analyze in --csv")
      == refusal(`"in/short.raw": it doesn't begin with a frame's header`)
  })
}
