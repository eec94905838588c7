import cli
import io
import ./frame_files
import ./report

// Measures a camera sensor's gain, noise floor and usable range from pairs of test frames.
type Command =
  | sums(first: cli.File, second: cli.File, SumsOptions)  // print one pair's integer sums as CSV

data SumsOptions {
  plain: Bool,  // add one pixel at a time, without SIMD
}

Command is cli.Cli

// Returns what to print.
fn run(command: Command) -> Text {
  match command {
    :sums(first, second, options) => {
      method: frame_files.Method = if options.plain { :plain } else { :vector }
      report.sums_csv(frame_files.sum_pair(first.path(), second.path(), method))
    }
  }
}

fn main() -> u8 {
  command = cli.read<Command>("noisebench") catch e { return cli.report(e) }
  output = run(command) catch e { return io.report(2, "noisebench: {e}") }
  io.with_stdout(add => add(output)) catch e {
    return io.report(3, "noisebench: the output is incomplete: {e}")
  }

  0
}
