// Reads frames from the disk, a band of rows at a time, so that memory doesn't grow with them.
import error
import io
import ./frame { Header }
import ./sums { PairSums }
import ./vector_sums

// A band of each frame stays in the core's cache between being read and being summed.
const band_bytes = 128 * 1024

pub type Method = vector | plain

fn read_header(file: io.File) -> Header {
  var bytes = [u8(0); frame.header_size]
  count = file.read_at(0, edit bytes)
  header = frame.decode_header(bytes[..count]) catch e {
    fail error.other("{file.name}: {e.message}")
  }

  size = file.size()
  if size != header.grid.file_bytes() {
    fail error.other("{file.name}: it has {size} bytes, and should have {header.grid.file_bytes()}")
  }

  header
}

fn read_band(file: io.File, at: Int, edit band: [u8]) {
  if file.read_at(at, edit band) != band.size { fail file.error(:changed) }
}

pub fn sum_pair(first_path: Path, second_path: Path, method: Method) -> PairSums {
  first = io.open(first_path)
  second = io.open(second_path)
  grid = read_header(first).grid
  if read_header(second).grid != grid {
    fail error.other("{second.name}: its size, mosaic or levels aren't those of {first.name}")
  }

  // A band is whole pairs of rows, so that each starts on an even row.
  step = band_bytes.round_up(2 * grid.row_bytes())
  var first_band = List.filled(step, u8(0)), second_band = List.filled(step, u8(0))
  var totals = PairSums(), at = frame.header_size
  while at < grid.file_bytes() {
    size = min(step, grid.file_bytes() - at)
    read_band(first, at, edit first_band[..size])
    read_band(second, at, edit second_band[..size])
    match method {
      :vector => vector_sums.add_band(edit totals, grid, first_band[..size], second_band[..size])
      :plain => sums.add_band_plainly(edit totals, grid, first_band[..size], second_band[..size])
    }

    at += size
  }

  totals
}
