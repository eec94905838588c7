// Finds the frames in a folder, by their names and headers.
import error
import io
import ./catalog { Catalog, Entry }
import ./frame { Grid, Header }
import ./frame_files { is_frame, mixed_grids, read_header }

// Hidden files are skipped, since a Mac leaves a ._a.raw beside each a.raw on a memory card.
fn is_frame_name(name: Str) -> Bool {
  name.lower_ascii().ends_with(".raw") and not name.starts_with(".")
}

pub fn path_in(folder: Path, name: Str) -> Path { "{folder}/{name}" }

spec fn has_header(folder: Path, name: Text, header: Header) -> Bool {
  every contents: List<u8> {
    if io.holds(path_in(folder, name).display(), contents) { is_frame(contents, header) }
  }
}

// Checks every frame's header and size, before any time is spent on pixels.
pub fn read_catalog(folder: Path) -> Catalog {
  // A pair's two files have its sweep's setting and grid in their headers, and its time and scene.
  claim if succeeds {
    every sweep in result.sweeps {
      every files in sweep.pairs {
        header = Header { grid: sweep.grid, shot: files.shot }
        files.shot.sensitivity == sweep.sensitivity
          and has_header(folder, files.first, header)
          and has_header(folder, files.second, header)
      }
    }
  }

  var entries = List<Entry>()
  for name in io.list_names(folder) {
    invariant every entry in entries { has_header(folder, entry.name, entry.header) }

    if not is_frame_name(name) { continue }
    path = path_in(folder, name)
    if io.stat(path)?.kind == :folder { continue }
    entries.push(Entry { name, header: read_header(io.open(path)) })
  }

  if entries.is_empty() { fail error.other("the folder has no .raw frames") }
  catalog.arrange(entries) catch e { fail mixed_grids(e.first, e.second) }
}

// A grid with the size of every frame. With several sizes, a position would mean different pixels.
pub fn common_grid(found: Catalog) -> Grid {
  first = found.sweeps[0]
  for other in found.sweeps {
    if (other.grid.width, other.grid.height) != (first.grid.width, first.grid.height) {
      (a, b) = (first.sensitivity.label(), other.sensitivity.label())
      fail error.other(
        "--region and --defects need frames of one size, and those of {a} and {b} differ"
      )
    }
  }

  first.grid
}
