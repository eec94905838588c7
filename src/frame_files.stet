// Reads frames from the disk, a band of rows at a time, so that memory doesn't grow with them.
import cores
import error
import io
import ./catalog { Catalog, Entry, FilePair, Sweep }
import ./frame { Header }
import ./measurement { Measurement }
import ./sums { PairSums }
import ./vector_sums

// A band of each frame stays in the core's cache between being read and being summed.
const band_bytes = 192 * 1024

pub type Method = vector | plain

fn read_header(file: io.File) -> Header {
  var bytes = [u8(0); frame.header_size]
  count = file.read_at(0, edit bytes)
  header = frame.decode_header(bytes[..count]) catch e {
    fail error.other("{file.name}: {e.message}")
  }

  size = file.size()
  if size != header.grid.file_bytes() {
    fail error.other("{file.name}: it has {size} bytes, and should have {header.grid.file_bytes()}")
  }

  header
}

fn mixed_grids(first: Str, second: Str) -> error.Error {
  error.other("{second}: its size, mosaic or levels aren't those of {first}")
}

fn read_band(file: io.File, at: Int, edit band: [u8]) {
  if file.read_at(at, edit band) != band.size { fail file.error(:changed) }
}

pub fn sum_pair(first_path: Path, second_path: Path, method: Method) -> PairSums {
  var bands = List<u8>()
  sum_through(edit bands, first_path, second_path, method)
}

// `bands` is the buffer to read into, which grows if it has to.
fn sum_through(
  edit bands: List<u8>,
  first_path: Path,
  second_path: Path,
  method: Method,
) -> PairSums {
  first = io.open(first_path)
  second = io.open(second_path)
  grid = read_header(first).grid
  if read_header(second).grid != grid { fail mixed_grids(first.name, second.name) }

  // A band is whole pairs of rows, so that each starts on an even row.
  two_rows = 2 * grid.row_bytes()
  step = two_rows * (band_bytes / two_rows).clamp(1, grid.height / 2)
  bands.grow_to(2 * step, 0)
  var totals = PairSums(), at = frame.header_size
  while at < grid.file_bytes() {
    size = min(step, grid.file_bytes() - at)
    read_band(first, at, edit bands[..size])
    read_band(second, at, edit bands[size..2 * size])
    (first_band, second_band) = (bands[..size], bands[size..2 * size])
    match method {
      :vector => vector_sums.add_band(edit totals, grid, first_band, second_band)
      :plain => sums.add_band_plainly(edit totals, grid, first_band, second_band)
    }

    at += size
  }

  totals
}

// Hidden files are skipped, since a Mac leaves a ._a.raw beside each a.raw on a memory card.
fn is_frame_name(name: Str) -> Bool {
  name.lower_ascii().ends_with(".raw") and not name.starts_with(".")
}

// Checks every frame's header and size, before any time is spent on pixels.
pub fn read_catalog(folder: Path) -> Catalog {
  var entries = List<Entry>()
  for name in io.list_names(folder) {
    if is_frame_name(name) {
      entries.push(Entry { name, header: read_header(io.open("{folder}/{name}")) })
    }
  }

  if entries.is_empty() { fail error.other("the folder has no .raw frames") }
  catalog.arrange(entries) catch e { fail mixed_grids(e.first, e.second) }
}

// Buffers that no core is using. A new one for each pair takes up to twice the memory, since small
// values are allocated in the space that the last one left.
type SpareBuffers { buffers: List<List<u8>> = [] }

fn SpareBuffers.lend(edit self) -> List<u8> { @buffers.pop() else [] }
fn SpareBuffers.give_back(edit self, take buffer: List<u8>) { @buffers.push(buffer) }

locked port Spares = SpareBuffers { lend, give_back }

pub fn measure(folder: Path, sweeps: [Sweep]) -> List<Measurement> {
  with Spares = SpareBuffers {} {
    measurement.measure(sweeps, pairs => sum_pairs(folder, pairs))
  }
}

fn sum_pairs(folder: Path, pairs: [FilePair]) -> List<PairSums> {
  cores.map(pairs, pair => {
    var bands = Spares.lend()
    totals = sum_through(edit bands, "{folder}/{pair.first}", "{folder}/{pair.second}", :vector)
    Spares.give_back(bands)
    totals
  })
}
