// These tests run the real main on a simulated machine. Those of the command line are here, and
// end_to_end/ has a file for each feature.
import server/scenarios { CommandResult, run_command }
import ./end_to_end/frame_helpers { write_ramps }
import ./end_to_end/sweep_helpers { write_hand_worked_sweep }

pub fn with_tool(scene: fn()) { scenarios.run(main, autostart: false, scene) }

pub fn refusal(message: Str) -> CommandResult {
  CommandResult { exit_code: 2, stderr: "noisebench: {message}\n" }
}

test "a second --region is refused" with scenarios {
  command = each("analyze in", "sums a b", "defects a b")
  second = each("--region 2,2,6,4", "--region=0,0,4,4")
  with_tool(() => {
    write_hand_worked_sweep()
    write_ramps()
    outcome = run_command("{command} --region 0,0,4,4 {second}")
    expect outcome.exit_code == 2 and outcome.stdout == ""
    expect outcome.stderr.contains("--region was given twice")
  })
}

test "no other option's first value is dropped for a second" with scenarios {
  option = each("--out", "--width", "--height", "--seed")
  with_tool(() => {
    outcome = run_command("simulate --out new --width 2 --height 2 --seed 2 {option} 4")
    expect outcome.exit_code == 2 and outcome.stderr.contains("{option} was given twice")
  })
}
