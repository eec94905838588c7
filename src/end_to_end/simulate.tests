// The `simulate` command.
import server/scenarios { CommandResult, read_file, read_file_bytes, run_command, write_file }
import ../main { refusal, with_tool }
import ./frame_helpers { frame_names }
import ./sweep_helpers { quiet_darkness, quiet_series, write_sweep }

test "simulate writes frames that its seed decides" with scenarios {
  name = "iso100-low-024000us-lit-a.raw"
  with_tool(() => {
    for (folder, seed) in [("one", 1), ("same", 1), ("other", 2)] {
      expect run_command("simulate --out {folder} --width 4 --height 2 --seed {seed}")
        == CommandResult { stdout: "Wrote 576 frames.\n" }
    }

    expect read_file_bytes("one/{name}")?.size == 40
    expect read_file_bytes("one/{name}") == read_file_bytes("same/{name}")
    expect read_file_bytes("one/{name}") != read_file_bytes("other/{name}")
  })
}

test "simulate refuses a folder that's in use, and an odd size" with scenarios {
  with_tool(() => {
    write_file("mine/a.raw", "precious")
    expect run_command("simulate --out mine") == refusal(`"mine": the folder isn't empty`)
    expect read_file("mine/a.raw") == "precious"
    expect run_command("simulate --out new --width 5").stderr.contains("must be even")
  })
}

test "simulate leaves a folder of real frames as it was" with scenarios {
  names = frame_names(:low, [5])
  with_tool(() => {
    write_sweep(quiet_series[..1], quiet_darkness)
    before = names.map(name => read_file_bytes(name))
    expect run_command("simulate --out in --width 2 --height 2")
      == refusal(`"in": the folder isn't empty`)
    expect names.map(name => read_file_bytes(name)) == before
  })
}
