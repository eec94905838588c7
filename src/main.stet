import cli
import error
import io
import ./advice
import ./area { Area }
import ./defect_files
import ./folders
import ./frame { Grid, Side }
import ./frame_files
import ./pair_files
import ./pixel_list { Pixel }
import ./region { Region }
import ./report
import ./sample_files
import ./simulator
import ./strip_sums { Method }
import ./sweep_files

// Measures a camera sensor's gain, noise floor and usable range from pairs of test frames.
type Command =
  | analyze(folder: cli.File, AnalyzeOptions)  // report on a folder of .raw frames
  | sums(first: cli.File, second: cli.File, SumsOptions)  // print one pair's integer sums as CSV
  | defects(first: cli.File, second: cli.File, DefectsOptions)  // list one pair's bad pixels
  | simulate(SimulateOptions)  // photograph a test session with the invented sensor

data AnalyzeOptions {
  region: Region?,          // measure only this part of the frames
  defects: List<cli.File>,  // leave out the pixels that these files list, with x,y on each line
  exposures: Bool,          // also list each exposure, and what became of it
  csv: Bool,                // print the figures as CSV, in place of the report
} where not (csv and exposures), "--csv can't be used with --exposures"

data SumsOptions {
  region: Region?,          // measure only this part of the frames
  defects: List<cli.File>,  // leave out the pixels that these files list, with x,y on each line
  plain: Bool,              // add one pixel at a time, without SIMD
}

data DefectsOptions {
  region: Region?,  // search only this part of the frames
}

data SimulateOptions {
  out: cli.File,  // a new or empty folder for the frames
  width: Side = 256,
  height: Side = 192,
  seed: Int = 1,  // the same seed gives the same frames
}

Command is cli.Cli
AnalyzeOptions is cli.Cli { region as "--region X,Y,W,H", defects as "--defects FILE" }
SumsOptions is cli.Cli { region as "--region X,Y,W,H", defects as "--defects FILE" }
DefectsOptions is cli.Cli { region as "--region X,Y,W,H" }
SimulateOptions is cli.Cli { out as "--out FOLDER" }

// `find_grid` gives the frames' size, which is only needed with a region or a list.
fn read_area<E>(chosen: Region?, lists: [cli.File], find_grid: fn() -> Grid fails E) -> Area {
  if chosen is none and lists.is_empty() { return Area.whole() }

  grid = find_grid()
  region = frame_files.region_in(grid, chosen)
  if lists.is_empty() { return Area.within(region) }

  var pixels = List<Pixel>()
  for list in lists { pixels.append(pixel_list.read(list.path(), grid)) }
  Area.of(region, pixels) else fail nothing_left(lists)
}

fn nothing_left(lists: [cli.File]) -> error.Error {
  names = lists.map(list => "{list.path().display()}").join(", ")
  if lists.size == 1 {
    error.other("{names}: it leaves a channel no pixel to measure")
  } else {
    error.other("{names}: together they leave a channel no pixel to measure")
  }
}

fn analyze(folder: Path, options: AnalyzeOptions) -> Text {
  found = folders.read_catalog(folder)
  area = read_area(options.region, options.defects, () => folders.common_grid(found))
  for name in found.unpaired {
    Log.line("noisebench: {name}: left out, since its shot wasn't taken exactly twice")
  }

  measurements = sweep_files.measure(folder, found.sweeps, area)
  choices = advice.recommend(measurements)
  if options.csv { return report.figures_csv(measurements, choices) }

  var sections = List<Text>()
  if report.area_line(area) is some(line) { sections.push(line) }
  for measured in measurements {
    sections.push(report.figures_table(measured))
    if options.exposures { sections.push(report.exposures_table(measured)) }
  }

  sections.push(report.recommendation(choices))
  sections.join("\n")
}

// Returns what to print.
fn run(command: Command) -> Text {
  // No file that's already there is opened for writing, renamed or removed.
  claim never uses files except [files.read, io.make_folders, io.create_new, io.File.add]

  match command {
    :analyze(folder, options) => analyze(folder.path(), options)
    :sums(first, second, options) => {
      method: Method = if options.plain { :plain } else { :vector }
      area = read_area(options.region, options.defects, () => frame_files.read_grid(first.path()))
      report.sums_csv(pair_files.sum_pair(first.path(), second.path(), area, method))
    }
    :defects(first, second, options) =>
      report.defect_lines(defect_files.find_defects(first.path(), second.path(), options.region))
    :simulate(options) => {
      grid = simulator.grid(options.width, options.height)
      count = sample_files.write_session(options.out.path(), grid, options.seed)
      "Wrote {count} frames.\n"
    }
  }
}

fn main() -> u8 {
  command = cli.read<Command>("noisebench", reject_repeats: true) catch e { return cli.report(e) }
  output = run(command) catch e { return io.report(2, "noisebench: {e}") }
  io.with_stdout(add => add(output)) catch e {
    return io.report(3, "noisebench: the output is incomplete: {e}")
  }

  0
}
