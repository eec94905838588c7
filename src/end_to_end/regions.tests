// Measuring a region of the frames.
import server/scenarios { CommandResult, run_command, write_file }
import ../frame { Grid, Header, Mosaic, Shot }
import ../main { refusal, with_tool }
import ./frame_helpers { frame_names, low_at, one_cell, read_frame, retouch, write_frame }
import ./sweep_helpers {
  FlatPair, Swing, alike, quiet_at_35, quiet_darkness, quiet_series, series_by_corner, with_darks,
  write_bordered_pair, write_hand_worked_sweep, write_sweep,
}

test "sums measures only the region, and refuses one that's malformed or doesn't fit"
    with scenarios {
  expected = """
    channel,pixels,first,second,squared_differences,products,at_white,at_zero
    R,1,7,7,0,49,0,0
    Gr,1,6,6,0,36,0,0
    Gb,1,3,3,0,9,0,0
    B,1,2,2,0,4,0,0

    """

  header = Header { ..one_cell, grid: Grid { ..one_cell.grid, width: 4, height: 4 } }
  with_tool(() => {
    write_frame("a", header, [0, 0, 0, 0, 1, 2, 3, 4, 5, 6, 7, 8, 0, 0, 0, 0])
    expect run_command("sums a a --region 1,1,2,2") == CommandResult { stdout: expected }
    expect run_command("sums a a --region 0,0,4,4") == run_command("sums a a")
    expect run_command("sums a a --region 3,0,2,2")
      == refusal(`the region "3,0,2,2" doesn't fit in frames of 4 by 4`)

    odd = run_command("sums a a --region 0,0,3,2")
    expect odd.exit_code == 2 and odd.stdout == "" and odd.stderr.contains("must be X,Y,W,H")
  })
}

// The stray frame is another setting's, which may have its own mosaic and levels.
test "analyze refuses a region if the frames differ in size, and says nothing else" with scenarios {
  with_tool(() => {
    write_hand_worked_sweep()
    write_frame(
      "in/stray.raw",
      Header {
        grid: Grid { ..one_cell.grid, width: 8, height: 8, mosaic: :bggr },
        shot: Shot { ..one_cell.shot, sensitivity: low_at(200) },
      },
      List.filled(64, u16(1)),
    )
    expect run_command("analyze in --region 0,0,2,2").exit_code == 0
    expect run_command("analyze in --region 0,7,2,2")
      == refusal(`the region "0,7,2,2" doesn't fit in frames of 8 by 8`)

    write_frame(
      "in/stray.raw",
      Header { ..one_cell, shot: Shot { ..one_cell.shot, sensitivity: low_at(200) } },
      [1, 2, 3, 4],
    )
    expect run_command("analyze in").exit_code == 0
    expect run_command("analyze in --region 0,0,2,2") == refusal(
      `--region and --defects need frames of one size, and those of "ISO 100, low gain" and "ISO 200, low gain" differ`
    )
  })
}

test "analyze refuses a region that fits both of two settings whose widths differ" with scenarios {
  with_tool(() => {
    write_sweep(quiet_series[..1], quiet_darkness)
    write_sweep([FlatPair(5, 256, [3, 4])], alike([2, 2]), low_at(800))
    expect run_command("analyze in --region 0,0,4,4") == refusal(
      `--region and --defects need frames of one size, and those of "ISO 100, low gain" and "ISO 800, low gain" differ`
    )
  })
}

test "a region is reported as if the frames had nothing around it" with scenarios {
  (left, top) = (each(0, 1, 2), each(0, 1))
  lit = quiet_series + [quiet_at_35]
  with_tool(() => {
    write_sweep(lit, quiet_darkness)
    retouch("in/low-15-lit-b.raw", (x, y, pixel) => if x + y == 0 { 0 } else { pixel })
    alone = run_command("analyze in --exposures").stdout

    // The margins are clipped and banded. Red stays where it was in the region.
    mosaic = Mosaic.all[2 * top + left % 2]
    for name in frame_names(:low, lit.map(pair => pair.micros)) {
      (header, pixels) = read_frame(name)
      grid = Grid { ..header.grid, width: 20, height: 6, mosaic }
      write_frame(name, Header { ..header, grid }, List.filled_by(120, at => {
        (x, y) = (at % 20 - left, at / 20 - top)
        if 0 <= x < 16 and 0 <= y < 4 {
          pixels[16 * y + x]
        } else {
          u16(if name.ends_with("a.raw") { 0 } else { 100 * at })
        }
      }))
    }

    expect run_command("analyze in --exposures --region {left},{top},16,4")
      == CommandResult { stdout: "Region {left},{top},16,4; listed pixels left out: 0\n\n{alone}" }
  })
}

test "analyze gives each color its own figures in a region with an odd corner" with scenarios {
  expected = """
    Region 3,1,16,4; listed pixels left out: 2

    ISO 100, low gain
          gain  noise   noise  DSNU  PRNU  usable  usable   range  fitted  limit
         DN/e-     DN      e-    e-     %      DN      e-   stops
    R   0.0215   1.46   68.07  0.00  0.00    3364  156791   11.17     7/9  clips in 3072-3391 DN
    Gr  0.0213   2.19  102.87  0.00  0.00    3364  157942   10.58     7/9  clips in 3072-3391 DN
    Gb  0.0213  <1.00  <46.92     -  0.00    3365  157869  >11.72     7/9  clips in 3072-3391 DN
    B   0.0218   2.92  134.10  0.00  0.00    3363  154389   10.17     7/9  clips in 3072-3391 DN
    Left out of one or more channels: clipped at white (1)

    Recommendation
    ISO 100: use low gain, with 10.17 stops. The other mode has too few valid exposures to compare. Noise under 1 DN was counted as 1.

    """

  lit = series_by_corner([
    [[4, 4, 6, 6], [2, 3, 4, 4], [3, 4, 5, 5], [3, 4, 4, 4]],
    [[5, 6, 6, 7], [3, 5, 5, 5], [5, 5, 6, 6], [5, 5, 5, 5]],
    [[6, 7, 7, 7], [4, 6, 6, 6], [5, 6, 7, 7], [6, 6, 6, 6]],
    [[6, 8, 8, 8], [6, 6, 7, 7], [6, 6, 8, 8], [6, 7, 7, 7]],
    [[8, 8, 8, 9], [7, 7, 7, 8], [7, 8, 8, 8], [7, 7, 8, 8]],
    [[8, 9, 9, 9], [8, 8, 8, 8], [7, 8, 9, 9], [7, 7, 9, 9]],
    [[10, 10, 10, 10], [8, 8, 10, 10], [8, 10, 10, 10], [9, 9, 9, 10]],
    [[11, 12, 12, 12], [10, 10, 12, 12], [11, 11, 12, 12], [11, 11, 11, 12]],
    alike([0; 4]),
  ])

  with_tool(() => {
    darkness: [Swing; 4] = [[4, 4, 4, 4], [0, 0, 0, 2], [3, 3, 3, 3], [2, 2, 2, 2]]
    for pair in with_darks(lit, darkness) { write_bordered_pair(pair) }

    write_file("bad.txt", "18,4\n3,1\n19,4\n3,1\n")
    expect run_command("analyze in --region 3,1,16,4 --defects bad.txt")
      == CommandResult { stdout: expected }
  })
}
