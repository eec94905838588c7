// Reads a frame's file: its header, and its rows a strip at a time.
import error
import io
import system { Stat }
import ./area { Area }
import ./fillers
import ./frame { Grid, Header }
import ./region { Region }

// Whether a file's contents are this header and just the pixels that it calls for.
pub spec fn is_frame(contents: [u8], header: Header) -> Bool {
  contents.size == header.grid.file_bytes()
    and frame.decode_header(contents[..frame.header_size]) returns header
}

pub spec fn pixels_of(contents: [u8]) -> [u8] { contents[min(frame.header_size, contents.size)..] }

pub fn read_header(file: io.File) -> Header {
  claim every contents: List<u8> {
    if succeeds and io.holds(file.name, contents) { is_frame(contents, result) }
  }

  var bytes = [u8(0); frame.header_size]
  count = file.read_at(0, edit bytes)
  header = frame.decode_header(bytes[..count]) catch e {
    fail error.other("{file.name}: {e.message}")
  }

  size = file.size()
  if size != header.grid.file_bytes() {
    fail error.other("{file.name}: it has {size} bytes, and should have {header.grid.file_bytes()}")
  }

  header
}

pub fn read_grid(path: Path) -> Grid { read_header(io.open(path)).grid }

// An open file, and the size and modification time that it had just before it was opened.
pub type WatchedFile { pub readonly file: io.File, path: Path, stat: Stat? }

pub fn open_pair(first: Path, second: Path) -> (WatchedFile, WatchedFile) {
  (first_stat, second_stat) = (io.stat(first), io.stat(second))
  (
    WatchedFile { file: io.open(first), path: first, stat: first_stat },
    WatchedFile { file: io.open(second), path: second, stat: second_stat },
  )
}

// Call this once the pixels have been read. `header` is the one that the file should still have,
// which can also show a rewrite that kept the modification time.
pub fn WatchedFile.check_unchanged(self, header: Header?) {
  if io.stat(@path) != @stat or (header is not none and read_header(@file) != header) {
    fail @file.error(:changed)
  }
}

pub fn mixed_grids(first: Str, second: Str) -> error.Error {
  error.other("{second}: its size, mosaic or levels aren't those of {first}")
}

// The region of these frames that's to be measured.
pub fn region_in(grid: Grid, chosen: Region?) -> Region {
  region = chosen else Region.whole(grid)
  if not region.fits(grid) {
    fail error.other("the region {region} doesn't fit in frames of {grid.width} by {grid.height}")
  }

  region
}

fn read_strip(file: io.File, at: Int, edit strip: [u8]) {
  claim every contents: List<u8> {
    if succeeds and strip.size > 0 and io.holds(file.name, contents) {
      0 <= at <= contents.size - strip.size and strip == contents[at..at + strip.size]
    }
  }

  if file.read_at(at, edit strip) != strip.size { fail file.error(:changed) }
}

// Reads `count` whole rows into `strip`, from the region's row `from` on. It leaves their cutout at
// the front: the region's part of each row, with fillers for the listed pixels.
pub fn read_cutout(
  file: io.File,
  grid: Grid,
  area: Area,
  from: Size,
  count: Size,
  edit strip: [u8],
) {
  require count > 0, strip.size == count * grid.row_bytes()
  spec kept = count * (2 * area.region_of(grid).width)
  claim if succeeds { kept <= strip.size }
  claim every contents: List<u8> {
    if succeeds and io.holds(file.name, contents) {
      fillers.is_cutout(strip[..kept], pixels_of(contents), grid, area, from, from + count)
    }
  }

  region = region_in(grid, area.region)
  read_strip(file, frame.header_size + (region.top + from) * grid.row_bytes(), edit strip)
  spec read = strip
  region.crop(edit strip, grid)
  spec cropped = strip
  fillers.put_in(edit strip[..count * (2 * region.width)], area, region.width, from)
  prove strip.size / grid.row_bytes() == count and kept / (2 * region.width) == count
  prove every contents: List<u8> {
    if io.holds(file.name, contents) {
      fillers.is_cutout(strip[..kept], pixels_of(contents), grid, area, from, from + count)
    }
  } by {
    fillers.make_cutout(read, cropped, strip[..kept], pixels_of(contents), grid, area, from, count)
  }
}
