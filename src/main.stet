import cli
import io
import ./advice
import ./band_sums { Method }
import ./frame { Side }
import ./frame_files
import ./region { Region }
import ./report
import ./sample_files
import ./simulator

// Measures a camera sensor's gain, noise floor and usable range from pairs of test frames.
type Command =
  | analyze(folder: cli.File, AnalyzeOptions)  // report on a folder of .raw frames
  | sums(first: cli.File, second: cli.File, SumsOptions)  // print one pair's integer sums as CSV
  | simulate(SimulateOptions)  // photograph a test session with the invented sensor

data AnalyzeOptions {
  region: Region?,  // measure only this part of the frames
  exposures: Bool,  // also list each exposure, and what became of it
}

data SumsOptions {
  region: Region?,  // measure only this part of the frames
  plain: Bool,      // add one pixel at a time, without SIMD
}

data SimulateOptions {
  out: cli.File,  // a new or empty folder for the frames
  width: Side = 256,
  height: Side = 192,
  seed: Int = 1,  // the same seed gives the same frames
}

Command is cli.Cli
AnalyzeOptions is cli.Cli { region as "--region X,Y,W,H" }
SumsOptions is cli.Cli { region as "--region X,Y,W,H" }
SimulateOptions is cli.Cli { out as "--out FOLDER" }

fn analyze(folder: Path, options: AnalyzeOptions) -> Text {
  found = frame_files.read_catalog(folder)
  var sections = List<Text>()
  if options.region is not none {
    region = frame_files.region_in(frame_files.common_grid(found), options.region)
    sections.push(report.area_line(region))
  }

  for name in found.unpaired {
    Log.line("noisebench: {name}: left out, since its shot wasn't taken exactly twice")
  }

  measurements = frame_files.measure(folder, found.sweeps, options.region)
  for measured in measurements {
    sections.push(report.figures_table(measured))
    if options.exposures { sections.push(report.exposures_table(measured)) }
  }

  sections.push(report.recommendation(advice.recommend(measurements)))
  sections.join("\n")
}

// Returns what to print.
fn run(command: Command) -> Text {
  // No file that's already there is opened for writing, renamed or removed.
  claim never uses files except [files.read, io.make_folders, io.create_new, io.File.add]

  match command {
    :analyze(folder, options) => analyze(folder.path(), options)
    :sums(first, second, options) => {
      method: Method = if options.plain { :plain } else { :vector }
      report.sums_csv(frame_files.sum_pair(first.path(), second.path(), options.region, method))
    }
    :simulate(options) => {
      grid = simulator.grid(options.width, options.height)
      count = sample_files.write_session(options.out.path(), grid, options.seed)
      "Wrote {count} frames.\n"
    }
  }
}

fn main() -> u8 {
  command = cli.read<Command>("noisebench") catch e { return cli.report(e) }
  output = run(command) catch e { return io.report(2, "noisebench: {e}") }
  io.with_stdout(add => add(output)) catch e {
    return io.report(3, "noisebench: the output is incomplete: {e}")
  }

  0
}
