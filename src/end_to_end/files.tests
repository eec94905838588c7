// Which files `analyze` takes from a folder, and what's done about a file that changes during a
// run.
import sim
import server/scenarios { CommandResult, read_file_bytes, run_command, write_file }
import ../frame { Grid, Header, Shot }
import ../main { refusal, with_tool }
import ./frame_helpers { low_gain, one_cell, write_frame, write_spots }
import ./sweep_helpers { square_grid, write_hand_worked_sweep, write_mirrored_pair }

test "analyze passes over a subfolder, whatever its name" with scenarios {
  with_tool(() => {
    write_hand_worked_sweep()
    before = run_command("analyze in")
    write_frame("in/{each("old", "old.raw", "OLD.RAW")}/a.raw", one_cell, [1, 2, 3, 4])
    expect run_command("analyze in") == before
  })
}

test "analyze leaves out a shot that was taken three times, and says so" with scenarios {
  with_tool(() => {
    write_hand_worked_sweep()
    write_file(
      "in/extra.raw",
      read_file_bytes("in/low-8-lit-a.raw") else panic("it was just written"),
    )
    outcome = run_command("analyze in")
    expect outcome.exit_code == 0
    expect outcome.stderr.count("left out, since its shot wasn't taken exactly twice\n") == 3
    expect outcome.stdout.count("4/7  too few valid exposures\n") == 4
    expect outcome.stdout.contains("Left out of one or more channels: no lit pair (1)\n")
    expect outcome.stdout.ends_with("ISO 100: no mode has enough valid exposures.\n")
  })
}

test "analyze refuses a folder that's missing, empty, damaged or mixed" with scenarios {
  with_tool(() => {
    expect run_command("analyze in") == refusal(`"in": no such file or folder`)
    write_file("in/notes.txt", "")
    expect run_command("analyze in") == refusal("the folder has no .raw frames")
    write_hand_worked_sweep()
    write_file("in/x.raw", "")
    expect run_command("analyze in")
      == refusal(`"in/x.raw": it doesn't begin with a frame's header`)
    write_frame("in/x.raw", one_cell, [1, 2, 3, 4])
    expect run_command("analyze in")
      == refusal(`"x.raw": its size, mosaic or levels aren't those of low-3-dark-a.raw`)
  })
}

type Rewrite = cut_short | other_time | other_levels | other_pixels

// The proofs suppose that no file changes. Here a pair is rewritten at each point of a run in turn.
test "a pair that's rewritten during a run is never used half old and half new" with scenarios {
  set_time_limit(120s)
  (rewrite, operation) = (each(Rewrite.all), each(1..=60))
  (lit, grid) = (Shot { sensitivity: low_gain, scene: :lit, micros: 1000 }, square_grid(8))
  with_tool(() => {
    write_mirrored_pair(:dark, 1000, 0, 1)
    write_mirrored_pair(:lit, 1000, 1000, 2)
    before = run_command("analyze in --exposures")
    (during, rewritten) = sim.pause_at_file_operation(
      operation,
      1m,
      () => run_command("analyze in --exposures"),
      _ => {
        for (name, first_pixel) in [
          ("in/low-1000-lit-a.raw", 2066),
          ("in/low-1000-lit-b.raw", 2062),
        ] {
          pixels = List.filled_by(64, at => u16(if at == 0 { first_pixel } else { 2064 }))
          match rewrite {
            :cut_short => write_frame(name, Header { grid, shot: lit }, pixels[..60])
            :other_pixels => write_frame(name, Header { grid, shot: lit }, pixels)
            :other_time =>
              write_frame(name, Header { grid, shot: Shot { ..lit, micros: 2000 } }, pixels)
            :other_levels =>
              write_frame(name, Header { grid: Grid { ..grid, black: 60 }, shot: lit }, pixels)
          }
        }
      },
    )

    if operation == 60 { expect rewritten is none }  // So no operation was left out.

    // If the change comes between the two files' headers, they're rightly not a pair at all.
    if rewrite is :other_time and during.stderr.count("wasn't taken exactly twice") == 2 {
      expect during.exit_code == 0 and during.stdout.contains("no lit pair (1)")
      return
    }

    is_refused = during.exit_code == 2 and during.stdout == "" and during.stderr.contains("lit-")
    expect is_refused or during == before or during == run_command("analyze in --exposures")
  })
}

test "defects never lists from a pair that's half old and half new" with scenarios {
  operation = each(1..=50)
  with_tool(() => {
    for name in ["a", "b"] { write_spots(name, [(3, 3, 900)]) }
    (during, rewritten) = sim.pause_at_file_operation(
      operation,
      1m,
      () => run_command("defects a b"),
      _ => {
        for name in ["a", "b"] { write_spots(name, [(5, 5, 900)]) }
      },
    )

    if operation == 50 { expect rewritten is none }  // So no operation was left out.
    is_refused = during.exit_code == 2 and during.stdout == "" and during.stderr.contains("changed")
    expect is_refused
      or during == CommandResult { stdout: "3,3,high\n" }
      or during == run_command("defects a b")
  })
}
