// The `sums` command, on whole frames.
import server/scenarios { CommandResult, run_command, write_file }
import ../frame { Grid, Header }
import ../main { refusal, with_tool }
import ./frame_helpers { one_cell, retouch, white, write_frame, write_ramps }

test "sums prints each channel's sums" with scenarios {
  expected = """
    channel,pixels,first,second,squared_differences,products,at_white,at_zero
    R,1,10,13,9,130,0,0
    Gr,1,20,20,0,400,0,0
    Gb,1,0,2,4,0,0,1
    B,1,1023,1023,0,1046529,2,0

    """

  with_tool(() => {
    write_frame("a", one_cell, [10, 20, 0, 1023])
    write_frame("b", one_cell, [13, 20, 2, 1023])
    expect run_command("sums a b") == CommandResult { stdout: expected }
    expect run_command("sums a b --plain") == CommandResult { stdout: expected }
  })
}

test "sums counts the values at zero and at or over white, in a BGGR frame" with scenarios {
  expected = """
    channel,pixels,first,second,squared_differences,products,at_white,at_zero
    R,12,123669,91065,1065309180,753604082,1,1
    Gr,12,102705,99340,11367997,850215391,0,0
    Gb,12,99380,102760,11455136,850961584,1,0
    B,12,91090,99318,68164856,754076564,0,1

    """

  // Each is a frame, a column, a row and a value.
  spots = [
    ("a", 0, 0, 0),
    ("a", 2, 1, white - 1),
    ("a", 3, 3, 32_639),
    ("b", 1, 0, white),
    ("b", 3, 3, 0),
  ]

  with_tool(() => {
    write_ramps(:bggr)
    for (name, column, row, value) in spots {
      retouch(name, (x, y, pixel) => if (x, y) == (column, row) { value } else { pixel })
    }

    expect run_command("sums a b{each("", " --plain")}") == CommandResult { stdout: expected }
  })
}

test "sums refuses files that aren't two whole frames of one grid" with scenarios {
  with_tool(() => {
    write_frame("a", one_cell, [1, 2, 3, 4])
    write_frame("short", one_cell, [1, 2, 3])
    write_frame("long", one_cell, [1, 2, 3, 4, 5])
    write_frame("other", Header { ..one_cell, grid: Grid { ..one_cell.grid, mosaic: :bggr } }, [
      1, 2, 3, 4,
    ])
    write_file("text", "hello")

    expect run_command("sums a x") == refusal(`"x": no such file or folder`)
    expect run_command("sums a short") == refusal(`"short": it has 30 bytes, and should have 32`)
    expect run_command("sums long a") == refusal(`"long": it has 34 bytes, and should have 32`)
    expect run_command("sums a text") == refusal(`"text": it doesn't begin with a frame's header`)
    expect run_command("sums a other")
      == refusal(`"other": its size, mosaic or levels aren't those of a`)
  })
}
