// Reads frames from the disk, a strip of rows at a time, so that memory hardly grows with them.
part proofs/frame_files

import error
import io
import system { Stat }
import ./area { Area }
import ./banding
import ./exact { Frames, Strip, Term }
import ./fillers
import ./frame { Channel, Grid, Header, Scene }
import ./region { Region }
import ./screen
import ./steps { StepSearch }
import ./strip_sums { CellRow, Method }
import ./sums { PairSums }

// A strip of each frame stays in the core's cache between being read and being summed.
const strip_bytes = 192 * 1024

// Whether a file's contents are this header and just the pixels that it calls for.
pub spec fn is_frame(contents: [u8], header: Header) -> Bool {
  contents.size == header.grid.file_bytes()
    and frame.decode_header(contents[..frame.header_size]) returns header
}

spec fn has_grid(contents: [u8], grid: Grid) -> Bool {
  any header: Header { is_frame(contents, header) and header.grid == grid }
}

spec fn is_lit(contents: [u8]) -> Bool {
  any header: Header { is_frame(contents, header) and header.shot.scene is :lit }
}

// Whether `totals` has each measured pixel of two frames once, in its own channel, and also just
// the clipped ones of each channel that isn't too clipped to be used. If the frames are lit, it
// also knows whether each such channel is banded, and if they're dark, each channel's step.
spec fn are_measured(totals: PairSums, frames: Frames, are_lit: Bool) -> Bool {
  opaque

  totals.has_pixels_of(frames)
    and (are_lit or has_steps(totals, frames))
    and every channel: Channel {
      screen.has_clipping(totals.of_channel(channel))
        or (totals.has_clipped_of(frames, channel)
          and if are_lit { banding.knows_banding(totals, frames, channel) })
    }
}

spec fn has_steps(totals: PairSums, frames: Frames) -> Bool {
  every channel: Channel { frames.has_step(channel, totals.steps[Int(channel)]) }
}

spec fn are_sums_of(totals: PairSums, first: [u8], second: [u8], area: Area) -> Bool {
  any grid: Grid {
    has_grid(first, grid)
      and has_grid(second, grid)
      and area.region_of(grid).fits(grid)
      and are_measured(totals, frames_of(grid, first, second, area), is_lit(first))
  }
}

spec fn frames_of(grid: Grid, first: [u8], second: [u8], area: Area) -> Frames {
  Frames { whole: Strip { grid, first: pixels_of(first), second: pixels_of(second) }, area }
}

spec fn pixels_of(contents: [u8]) -> [u8] { contents[min(frame.header_size, contents.size)..] }

pub fn read_header(file: io.File) -> Header {
  claim every contents: List<u8> {
    if succeeds and io.holds(file.name, contents) { is_frame(contents, result) }
  }

  var bytes = [u8(0); frame.header_size]
  count = file.read_at(0, edit bytes)
  header = frame.decode_header(bytes[..count]) catch e {
    fail error.other("{file.name}: {e.message}")
  }

  size = file.size()
  if size != header.grid.file_bytes() {
    fail error.other("{file.name}: it has {size} bytes, and should have {header.grid.file_bytes()}")
  }

  header
}

pub fn read_grid(path: Path) -> Grid { read_header(io.open(path)).grid }

// An open file, and the size and modification time that it had just before it was opened.
pub type WatchedFile { pub readonly file: io.File, path: Path, stat: Stat? }

pub fn open_pair(first: Path, second: Path) -> (WatchedFile, WatchedFile) {
  (first_stat, second_stat) = (io.stat(first), io.stat(second))
  (
    WatchedFile { file: io.open(first), path: first, stat: first_stat },
    WatchedFile { file: io.open(second), path: second, stat: second_stat },
  )
}

// Call this once the pixels have been read. `header` is the one that the file should still have,
// which can also show a rewrite that kept the modification time.
pub fn WatchedFile.check_unchanged(self, header: Header?) {
  if io.stat(@path) != @stat or (header is not none and read_header(@file) != header) {
    fail @file.error(:changed)
  }
}

pub fn mixed_grids(first: Str, second: Str) -> error.Error {
  error.other("{second}: its size, mosaic or levels aren't those of {first}")
}

// The region of these frames that's to be measured.
pub fn region_in(grid: Grid, chosen: Region?) -> Region {
  region = chosen else Region.whole(grid)
  if not region.fits(grid) {
    fail error.other("the region {region} doesn't fit in frames of {grid.width} by {grid.height}")
  }

  region
}

fn read_strip(file: io.File, at: Int, edit strip: [u8]) {
  claim every contents: List<u8> {
    if succeeds and strip.size > 0 and io.holds(file.name, contents) {
      0 <= at <= contents.size - strip.size and strip == contents[at..at + strip.size]
    }
  }

  if file.read_at(at, edit strip) != strip.size { fail file.error(:changed) }
}

// Reads `count` whole rows into `strip`, from the region's row `from` on. It leaves their cutout at
// the front: the region's part of each row, with fillers for the listed pixels.
pub fn read_cutout(
  file: io.File,
  grid: Grid,
  area: Area,
  from: Size,
  count: Size,
  edit strip: [u8],
) {
  require count > 0, strip.size == count * grid.row_bytes()
  spec kept = count * (2 * area.region_of(grid).width)
  claim if succeeds { kept <= strip.size }
  claim every contents: List<u8> {
    if succeeds and io.holds(file.name, contents) {
      fillers.is_cutout(strip[..kept], pixels_of(contents), grid, area, from, from + count)
    }
  }

  region = region_in(grid, area.region)
  read_strip(file, frame.header_size + (region.top + from) * grid.row_bytes(), edit strip)
  spec read = strip
  region.crop(edit strip, grid)
  spec cropped = strip
  fillers.put_in(edit strip[..count * (2 * region.width)], area, region.width, from)
  prove strip.size / grid.row_bytes() == count and kept / (2 * region.width) == count
  prove every contents: List<u8> {
    if io.holds(file.name, contents) {
      fillers.is_cutout(strip[..kept], pixels_of(contents), grid, area, from, from + count)
    }
  } by {
    fillers.make_cutout(read, cropped, strip[..kept], pixels_of(contents), grid, area, from, count)
  }
}

// Whether `totals` are the exact sums of whatever these files hold, if nothing changes them
// meanwhile.
pub spec fn are_sums_of_files(
  totals: PairSums,
  first_name: Str,
  second_name: Str,
  area: Area,
) -> Bool {
  every first: List<u8> {
    every second: List<u8> {
      if io.holds(first_name, first) and io.holds(second_name, second) {
        are_sums_of(totals, first, second, area)
      }
    }
  }
}

pub fn sum_pair(first_path: Path, second_path: Path, area: Area, method: Method) -> PairSums {
  claim never uses files except [files.read]
  claim if succeeds {
    are_sums_of_files(result, first_path.display(), second_path.display(), area)
  }

  var strips = List<u8>()
  sum_through(edit strips, first_path, second_path, area, method)
}

// `strips` is the buffer to read into, which grows if it has to. `cataloged` is the header that
// both files had in the catalog. They must still have it, or the sums of another shot would be
// filed under it.
pub fn sum_through(
  edit strips: List<u8>,
  first_path: Path,
  second_path: Path,
  area: Area,
  method: Method,
  cataloged: Header? = none,
) -> PairSums {
  claim if succeeds {
    are_sums_of_files(result, first_path.display(), second_path.display(), area)
  }

  (first, second) = open_pair(first_path, second_path)
  Header { grid, shot } = read_header(first.file)
  if read_header(second.file).grid != grid { fail mixed_grids(first.file.name, second.file.name) }

  region = region_in(grid, area.region)
  inner = region.grid_in(grid)

  // A strip is whole pairs of rows, so that each starts on an even row of the region.
  strip_rows = 2 * (strip_bytes / (2 * grid.row_bytes())).clamp(1, region.height / 2)
  strips.grow_to(2 * strip_rows * grid.row_bytes(), 0)
  var totals = PairSums(), rows = List<CellRow>(), search = StepSearch(), from = 0
  spec var seen = Strip { grid: inner, first: [], second: [] }
  while from < region.height {
    invariant 0 <= from <= region.height, from % 2 == 0, is_strip_of(seen, inner, from)
    invariant strip_sums.adds_all(totals, PairSums(), seen)
    invariant if shot.scene is :lit {
      2 * rows.size == from and strip_sums.has_rows(totals, rows, seen)
    }

    invariant if shot.scene is :dark { search.is_of(seen) }
    invariant is_read_from(seen.first, first.file.name, grid, area, from)
    invariant is_read_from(seen.second, second.file.name, grid, area, from)

    count = min(strip_rows, region.height - from)
    (size, kept) = (count * grid.row_bytes(), count * inner.row_bytes())
    read_cutout(first.file, grid, area, from, count, edit strips[..size])
    read_cutout(second.file, grid, area, from, count, edit strips[size..2 * size])
    (a, b) = (strips[..size][..kept], strips[size..2 * size][..kept])
    spec earlier = totals
    spec strip = Strip { grid: inner, first: a, second: b }
    spec joined = Strip { grid: inner, first: seen.first + a, second: seen.second + b }
    prove count % 2 == 0 and is_strip_of(strip, inner, count)
    proof strips_join(seen, strip, joined, from, count)
    match shot.scene {
      :dark => {
        strip_sums.add_strip(edit totals, inner, a, b, method)
        search.add_strip(inner, a, b)
        proof exact.steps_join(seen, strip, joined, from)
      }
      :lit => {
        added = strip_sums.add_rows(edit totals, inner, a, b, method)
        proof strip_sums.rows_join(earlier, totals, rows, added, seen, strip, joined)
        prove 2 * added.size == count
        rows.append(added)
      }
    }

    proof strip_sums.sums_join(PairSums(), earlier, totals, seen, strip, joined, from / 2)
    prove every contents: List<u8> {
      if io.holds(first.file.name, contents) {
        fillers.is_cutout(joined.first, pixels_of(contents), grid, area, 0, from + count)
      }
    } by {
      fillers.cutouts_join(seen.first, a, pixels_of(contents), grid, area, from, from + count)
    }

    prove every contents: List<u8> {
      if io.holds(second.file.name, contents) {
        fillers.is_cutout(joined.second, pixels_of(contents), grid, area, 0, from + count)
      }
    } by {
      fillers.cutouts_join(seen.second, b, pixels_of(contents), grid, area, from, from + count)
    }

    spec seen = joined
    from += count
  }

  finish(edit totals, rows, search, area, inner, shot.scene, proof_only(seen))
  prove every a: List<u8> {
    every b: List<u8> {
      if io.holds(first.file.name, a) and io.holds(second.file.name, b) {
        are_sums_of(totals, a, b, area)
      }
    }
  } by {
    prove has_grid(a, grid) and has_grid(b, grid) and is_lit(a) == (shot.scene is :lit)
    prove fillers.shows(seen, frames_of(grid, a, b, area), 0, inner.height)
    prove are_measured(totals, frames_of(grid, a, b, area), is_lit(a))
  }

  first.check_unchanged(cataloged)
  second.check_unchanged(cataloged)
  totals
}

// Takes the fillers out of the sums of a whole cutout, and then notes the bands or the steps of
// what's left.
fn finish(
  edit totals: PairSums,
  take rows: List<CellRow>,
  search: StepSearch,
  area: Area,
  grid: Grid,
  scene: Scene,
  cutout: ProofOnly<Strip>,
) {
  proved require cutout.grid == grid, cutout.over is :every_pixel
  proved require area.listed.is_empty() or area.listed.size == grid.height
  proved require strip_sums.adds_all(totals, PairSums(), cutout)
  proved require if scene is :lit {
    2 * rows.size == grid.height and strip_sums.has_rows(totals, rows, cutout)
  } else {
    search.is_of(cutout)
  }

  claim every frames: Frames {
    if identical(frames.area, area) and fillers.shows(cutout, frames, 0, grid.height) {
      are_measured(totals, frames, scene is :lit)
    }
  }

  fillers.take_out_of_totals(edit totals, area, grid)
  if scene is :lit {
    fillers.take_out_of_rows(edit rows, area, grid)
    banding.find_banding(edit totals, rows, grid)
  } else {
    // Fillers are the same in both frames, so they had no say in a step.
    totals.steps = search.by_channel(grid.mosaic)
  }

  prove every frames: Frames {
    if identical(frames.area, area) and fillers.shows(cutout, frames, 0, grid.height) {
      are_measured(totals, frames, scene is :lit)
    }
  } by {
    prove every channel: Channel {
      every term: Term {
        totals.get(channel, term) == frames.of_channel(channel, term)
      }
    } by {
      fillers.totals_are_measured(totals, old totals, cutout, frames, channel)
    }

    prove every channel: Channel {
      if not screen.has_clipping(totals.of_channel(channel)) {
        totals.has_clipped_of(frames, channel)
          and if scene is :lit { strip_sums.are_measured_rows(rows, frames, channel) }
      }
    } by {
      fillers.totals_are_measured(totals, old totals, cutout, frames, channel)
      if scene is :lit {
        fillers.rows_are_measured(rows, old rows, cutout, frames, channel)
      }
    }

    prove every channel: Channel {
      if scene is :dark { frames.has_step(channel, totals.steps[Int(channel)]) }
    } by {
      if scene is :dark { fillers.steps_are_measured(search, cutout, frames, channel) }
    }
  }
}

// No pixel that's outside the region or on the list changes anything that a figure rests on. What's
// kept of the clipped pixels and bands of a channel that's too clipped is never used.
pub proof fn other_pixels_change_nothing(
  totals: PairSums,
  frames: Frames,
  other_totals: PairSums,
  other: Frames,
  are_lit: Bool,
  channel: Channel,
) {
  require are_measured(totals, frames, are_lit), are_measured(other_totals, other, are_lit)
  require frames.has_measured_pixels_of(other)
  claim totals.of_channel(channel) == other_totals.of_channel(channel)
  claim screen.has_clipping(totals.of_channel(channel))
    or (totals.clipped_in(channel) == other_totals.clipped_in(channel)
      and if are_lit {
        totals.banded[Int(channel)] == other_totals.banded[Int(channel)]
      })

  claim are_lit or totals.steps[Int(channel)] == other_totals.steps[Int(channel)]

  if not are_lit {
    exact.same_step(
      frames,
      other,
      channel,
      totals.steps[Int(channel)],
      other_totals.steps[Int(channel)],
    )
  }

  exact.same_totals(frames, other, channel)
  prove every term: Term { totals.get(channel, term) == other_totals.get(channel, term) }

  // Sums are equal if all of their terms are.
  sums.same_terms(totals.of_channel(channel), other_totals.of_channel(channel))
  if not screen.has_clipping(totals.of_channel(channel)) {
    sums.same_terms(totals.clipped_in(channel), other_totals.clipped_in(channel))
    if are_lit {
      banding.same_banding(totals, frames, other_totals, other, channel)
    }
  }
}
