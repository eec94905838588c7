// Reads frames from the disk, a band of rows at a time, so that memory doesn't grow with them.
import cores
import error
import io
import ./catalog { Catalog, Entry, FilePair }
import ./frame { Header }
import ./sums { PairSums }
import ./vector_sums

// A band of each frame stays in the core's cache between being read and being summed.
const band_bytes = 128 * 1024

pub type Method = vector | plain

fn read_header(file: io.File) -> Header {
  var bytes = [u8(0); frame.header_size]
  count = file.read_at(0, edit bytes)
  header = frame.decode_header(bytes[..count]) catch e {
    fail error.other("{file.name}: {e.message}")
  }

  size = file.size()
  if size != header.grid.file_bytes() {
    fail error.other("{file.name}: it has {size} bytes, and should have {header.grid.file_bytes()}")
  }

  header
}

fn mixed_grids(first: Str, second: Str) -> error.Error {
  error.other("{second}: its size, mosaic or levels aren't those of {first}")
}

fn read_band(file: io.File, at: Int, edit band: [u8]) {
  if file.read_at(at, edit band) != band.size { fail file.error(:changed) }
}

pub fn sum_pair(first_path: Path, second_path: Path, method: Method) -> PairSums {
  first = io.open(first_path)
  second = io.open(second_path)
  grid = read_header(first).grid
  if read_header(second).grid != grid { fail mixed_grids(first.name, second.name) }

  // A band is whole pairs of rows, so that each starts on an even row.
  step = band_bytes.round_up(2 * grid.row_bytes())
  var first_band = List.filled(step, u8(0)), second_band = List.filled(step, u8(0))
  var totals = PairSums(), at = frame.header_size
  while at < grid.file_bytes() {
    size = min(step, grid.file_bytes() - at)
    read_band(first, at, edit first_band[..size])
    read_band(second, at, edit second_band[..size])
    match method {
      :vector => vector_sums.add_band(edit totals, grid, first_band[..size], second_band[..size])
      :plain => sums.add_band_plainly(edit totals, grid, first_band[..size], second_band[..size])
    }

    at += size
  }

  totals
}

// Hidden files are skipped, since a Mac leaves a ._a.raw beside each a.raw on a memory card.
fn is_frame_name(name: Str) -> Bool {
  name.lower_ascii().ends_with(".raw") and not name.starts_with(".")
}

// Checks every frame's header and size, before any time is spent on pixels.
pub fn read_catalog(folder: Path) -> Catalog {
  var entries = List<Entry>()
  for name in io.list_names(folder) {
    if is_frame_name(name) {
      entries.push(Entry { name, header: read_header(io.open("{folder}/{name}")) })
    }
  }

  if entries.is_empty() { fail error.other("the folder has no .raw frames") }
  catalog.arrange(entries) catch e { fail mixed_grids(e.first, e.second) }
}

pub fn sum_pairs(folder: Path, pairs: [FilePair]) -> List<PairSums> {
  cores.map(pairs, pair => sum_pair("{folder}/{pair.first}", "{folder}/{pair.second}", :vector))
}
