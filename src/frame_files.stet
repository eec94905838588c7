// Reads frames from the disk, a band of rows at a time, so that memory hardly grows with them.
import cores
import error
import io
import ./area { Area }
import ./band_sums { CellRow, Method }
import ./catalog { Catalog, Entry, FilePair, Sweep }
import ./defects { Defect }
import ./exact { Band, Frames }
import ./fillers
import ./frame { Channel, Grid, Header, Scene }
import ./measurement { Measurement }
import ./region { Region }
import ./screen
import ./sums { PairSums }

// A band of each frame stays in the core's cache between being read and being summed.
const band_bytes = 192 * 1024

// Whether a file's contents are this header and just the pixels that it calls for.
spec fn is_frame(contents: [u8], header: Header) -> Bool {
  contents.size == header.grid.file_bytes()
    and frame.decode_header(contents[..frame.header_size]) returns header
}

spec fn has_grid(contents: [u8], grid: Grid) -> Bool {
  any header: Header { is_frame(contents, header) and header.grid == grid }
}

spec fn is_lit(contents: [u8]) -> Bool {
  any header: Header { is_frame(contents, header) and header.shot.scene is :lit }
}

// Whether `totals` has each measured pixel of two frames once, in its own channel, and also just
// the clipped ones of each channel that isn't too clipped to be used. If the frames are lit, it
// also knows whether each such channel is banded.
spec fn are_sums_of(totals: PairSums, first: [u8], second: [u8], area: Area) -> Bool {
  any grid: Grid {
    has_grid(first, grid) and has_grid(second, grid) and {
      frames = frames_of(grid, first, second, area)
      totals.has_pixels_of(frames) and every channel: Channel {
        screen.has_clipping(totals.of_channel(channel))
          or (totals.has_clipped_of(frames, channel)
            and if is_lit(first) { band_sums.knows_banding(totals, frames, channel) })
      }
    }
  }
}

spec fn frames_of(grid: Grid, first: [u8], second: [u8], area: Area) -> Frames {
  Frames { whole: Band { grid, first: pixels_of(first), second: pixels_of(second) }, area }
}

spec fn pixels_of(contents: [u8]) -> [u8] { contents[min(frame.header_size, contents.size)..] }

fn read_header(file: io.File) -> Header {
  claim every contents: List<u8> {
    if succeeds and io.holds(file.name, contents) { is_frame(contents, result) }
  }

  var bytes = [u8(0); frame.header_size]
  count = file.read_at(0, edit bytes)
  header = frame.decode_header(bytes[..count]) catch e {
    fail error.other("{file.name}: {e.message}")
  }

  size = file.size()
  if size != header.grid.file_bytes() {
    fail error.other("{file.name}: it has {size} bytes, and should have {header.grid.file_bytes()}")
  }

  header
}

pub fn read_grid(path: Path) -> Grid { read_header(io.open(path)).grid }

fn mixed_grids(first: Str, second: Str) -> error.Error {
  error.other("{second}: its size, mosaic or levels aren't those of {first}")
}

// The region of these frames that's to be measured.
pub fn region_in(grid: Grid, chosen: Region?) -> Region {
  region = chosen else Region.whole(grid)
  if not region.fits(grid) {
    fail error.other("the region {region} doesn't fit in frames of {grid.width} by {grid.height}")
  }

  region
}

fn read_band(file: io.File, at: Int, edit band: [u8]) {
  claim every contents: List<u8> {
    if succeeds and band.size > 0 and io.holds(file.name, contents) {
      0 <= at <= contents.size - band.size and band == contents[at..at + band.size]
    }
  }

  if file.read_at(at, edit band) != band.size { fail file.error(:changed) }
}

// Fills `band` with whole rows, from the region's row `from` on, and then crops them to the region.
fn read_rows(file: io.File, grid: Grid, region: Region, from: Int, edit band: [u8]) {
  read_band(file, frame.header_size + (region.top + from) * grid.row_bytes(), edit band)
  region.crop(edit band, grid)
}

// Whether `totals` are the exact sums of whatever these files hold, if nothing changes them
// meanwhile.
spec fn are_sums_of_files(totals: PairSums, first_name: Str, second_name: Str, area: Area) -> Bool {
  every first: List<u8> {
    every second: List<u8> {
      if io.holds(first_name, first) and io.holds(second_name, second) {
        are_sums_of(totals, first, second, area)
      }
    }
  }
}

pub fn sum_pair(first_path: Path, second_path: Path, area: Area, method: Method) -> PairSums {
  claim never uses files except [files.read]
  claim if succeeds {
    are_sums_of_files(result, first_path.display(), second_path.display(), area)
  }

  var bands = List<u8>()
  sum_through(edit bands, first_path, second_path, area, method)
}

// `bands` is the buffer to read into, which grows if it has to. `listed` is the header that both
// files had when they were cataloged.
fn sum_through(
  edit bands: List<u8>,
  first_path: Path,
  second_path: Path,
  area: Area,
  method: Method,
  listed: Header? = none,
) -> PairSums {
  claim if succeeds {
    are_sums_of_files(result, first_path.display(), second_path.display(), area)
  }

  (first_stat, second_stat) = (io.stat(first_path), io.stat(second_path))
  first = io.open(first_path)
  second = io.open(second_path)
  Header { grid, shot } = read_header(first)
  if read_header(second).grid != grid { fail mixed_grids(first.name, second.name) }

  region = region_in(grid, area.region)
  inner = region.grid_in(grid)

  // A band is whole pairs of rows, so that each starts on an even row of the region.
  step = 2 * (band_bytes / (2 * grid.row_bytes())).clamp(1, region.height / 2)
  bands.grow_to(2 * step * grid.row_bytes(), 0)
  var totals = PairSums(), rows = List<CellRow>(), from = 0
  while from < region.height {
    count = min(step, region.height - from)
    (size, kept) = (count * grid.row_bytes(), count * inner.row_bytes())
    read_rows(first, grid, region, from, edit bands[..size])
    read_rows(second, grid, region, from, edit bands[size..2 * size])
    fillers.put_in(edit bands[..kept], area, region.width, from)
    fillers.put_in(edit bands[size..size + kept], area, region.width, from)
    (a, b) = (bands[..kept], bands[size..size + kept])
    match shot.scene {
      :dark => band_sums.add_band(edit totals, inner, a, b, method)
      :lit => rows.append(band_sums.add_rows(edit totals, inner, a, b, method))
    }

    from += count
  }

  fillers.take_out_of_totals(edit totals, area, inner)
  if shot.scene is :lit {
    fillers.take_out_of_rows(edit rows, area, inner)
    band_sums.find_banding(edit totals, rows, inner)
  }

  if io.stat(first_path) != first_stat { fail first.error(:changed) }
  if io.stat(second_path) != second_stat { fail second.error(:changed) }

  // Sums of another shot would be filed under the listed one. This comes after the pixels, so that
  // it also sees a file that was rewritten while they were read, and kept its modification time.
  if listed is some(header) {
    if read_header(first) != header { fail first.error(:changed) }
    if read_header(second) != header { fail second.error(:changed) }
  }

  totals
}

pub fn find_defects(first_path: Path, second_path: Path, chosen: Region?) -> List<Defect> {
  claim never uses files except [files.read]

  (first_stat, second_stat) = (io.stat(first_path), io.stat(second_path))
  (first, second) = (io.open(first_path), io.open(second_path))
  (first_header, second_header) = (read_header(first), read_header(second))
  grid = first_header.grid
  region = region_in(grid, chosen)

  // This also refuses two frames whose grids differ.
  totals = sum_pair(first_path, second_path, Area.within(region), :vector)
  for channel in Channel.all {
    if defects.is_too_clipped(totals.of_channel(channel)) {
      fail error.other(
        "over 5% of channel {channel.label} is clipped, so good pixels could stand out"
      )
    }
  }

  found = defects.find(grid, region, (from, edit a, edit b) => {
    read_rows(first, grid, region, from, edit a)
    read_rows(second, grid, region, from, edit b)
  })

  if io.stat(first_path) != first_stat or read_header(first) != first_header {
    fail first.error(:changed)
  }

  if io.stat(second_path) != second_stat or read_header(second) != second_header {
    fail second.error(:changed)
  }

  found
}

// Hidden files are skipped, since a Mac leaves a ._a.raw beside each a.raw on a memory card.
fn is_frame_name(name: Str) -> Bool {
  name.lower_ascii().ends_with(".raw") and not name.starts_with(".")
}

fn path_in(folder: Path, name: Str) -> Path { "{folder}/{name}" }

spec fn has_header(folder: Path, name: Text, header: Header) -> Bool {
  every contents: List<u8> {
    if io.holds(path_in(folder, name).display(), contents) { is_frame(contents, header) }
  }
}

spec fn are_sums_of_pair(totals: PairSums, folder: Path, files: FilePair, area: Area) -> Bool {
  are_sums_of_files(
    totals,
    path_in(folder, files.first).display(),
    path_in(folder, files.second).display(),
    area,
  )
}

// Checks every frame's header and size, before any time is spent on pixels.
pub fn read_catalog(folder: Path) -> Catalog {
  // A pair's two files have its sweep's setting and grid in their headers, and its time and scene.
  claim if succeeds {
    every sweep in result.sweeps {
      every files in sweep.pairs {
        header = Header { grid: sweep.grid, shot: files.shot }
        files.shot.sensitivity == sweep.sensitivity
          and has_header(folder, files.first, header)
          and has_header(folder, files.second, header)
      }
    }
  }

  var entries = List<Entry>()
  for name in io.list_names(folder) {
    invariant every entry in entries { has_header(folder, entry.name, entry.header) }

    if not is_frame_name(name) { continue }
    path = path_in(folder, name)
    if io.stat(path)?.kind == :folder { continue }
    entries.push(Entry { name, header: read_header(io.open(path)) })
  }

  if entries.is_empty() { fail error.other("the folder has no .raw frames") }
  catalog.arrange(entries) catch e { fail mixed_grids(e.first, e.second) }
}

// A grid with the size of every frame. With several sizes, a position would mean different pixels.
pub fn common_grid(found: Catalog) -> Grid {
  first = found.sweeps[0]
  for other in found.sweeps {
    if (other.grid.width, other.grid.height) != (first.grid.width, first.grid.height) {
      (a, b) = (first.sensitivity.label(), other.sensitivity.label())
      fail error.other(
        "--region and --defects need frames of one size, and those of {a} and {b} differ"
      )
    }
  }

  first.grid
}

// Buffers that no core is using. A new one for each pair takes up to twice the memory, since small
// values are allocated in the space that the last one left.
type SpareBuffers { buffers: List<List<u8>> = [] }

fn SpareBuffers.lend(edit self) -> List<u8> { @buffers.pop() else [] }
fn SpareBuffers.give_back(edit self, take buffer: List<u8>) { @buffers.push(buffer) }

locked port Spares = SpareBuffers { lend, give_back }

spec fn is_from_files(measured: Measurement, folder: Path, sweep: Sweep, area: Area) -> Bool {
  every one in measured.exposures {
    every scene: Scene {
      if one.pair(scene) is some(pair) {
        any files in sweep.pairs {
          measurement.is_place_of(files, sweep.grid, one.micros, scene, pair)
            and are_sums_of_pair(pair.totals, folder, files, area)
        }
      }
    }
  }
}

spec fn are_rounds_right(folder: Path, area: Area) -> Bool {
  every measurement.sum_round(asked, _) returned answers {
    answers.size == asked.size
      and every at, files in asked { are_sums_of_pair(answers[at], folder, files, area) }
  }
}

pub fn measure(folder: Path, sweeps: [Sweep], area: Area) -> List<Measurement> {
  // Every pair that's measured has the exact sums of the files that were shot for its place.
  claim if succeeds {
    result.size == sweeps.size and every i, sweep in sweeps {
      result[i].is_of(sweep)
        and result[i].has_all_needed(sweep.pairs)
        and is_from_files(result[i], folder, sweep, area)
    }
  }

  measure_in_rounds(folder, sweeps, area)
}

// This is apart from `measure` so that its two claims can be proved first, and then joined.
fn measure_in_rounds(folder: Path, sweeps: [Sweep], area: Area) -> List<Measurement> {
  claim if succeeds { are_rounds_right(folder, area) }
  claim if succeeds {
    result.size == sweeps.size and every i, sweep in sweeps {
      result[i].is_of(sweep)
        and result[i].has_all_needed(sweep.pairs)
        and result[i].has_own_sums(sweep)
    }
  }

  with Spares = SpareBuffers {} {
    measurement.measure(sweeps, pairs => sum_pairs(folder, pairs, area))
  }
}

fn sum_pairs(folder: Path, pairs: [FilePair], area: Area) -> List<PairSums> {
  claim if succeeds {
    result.size == pairs.size
      and every at, files in pairs { are_sums_of_pair(result[at], folder, files, area) }
  }

  cores.map(pairs, pair => {
    var bands = Spares.lend()
    (first, second) = (path_in(folder, pair.first), path_in(folder, pair.second))
    listed = Header { grid: pair.grid, shot: pair.shot }
    totals = sum_through(edit bands, first, second, area, :vector, listed)
    Spares.give_back(bands)
    totals
  })
}
