// Sorts frames into pairs, and pairs into one sweep of exposures for each sensitivity setting. Only
// their headers count, so the files can have any names.
import ./frame { Grid, Header, Sensitivity, Shot }

pub data Entry { name: Text, header: Header }
pub data FilePair { grid: Grid, shot: Shot, first: Text, second: Text }

// `pairs` are in order of exposure time.
pub data Sweep { sensitivity: Sensitivity, grid: Grid, pairs: List<FilePair> }

// `sweeps` are in order of ISO and then mode. `unpaired` names the frames of each shot that wasn't
// taken exactly twice.
pub data Catalog { sweeps: List<Sweep> = [], unpaired: List<Text> = [] }

// Two frames of one setting that can't be compared.
pub data MixedGrids { first: Text, second: Text }

// Whether both files have this grid and the pair's shot in their headers.
spec fn FilePair.is_among(self, entries: [Entry], grid: Grid) -> Bool {
  header = Header { grid, shot: @shot }
  @grid == grid
    and entries.has(Entry { name: @first, header })
    and entries.has(Entry { name: @second, header })
}

spec fn Sweep.is_among(self, entries: [Entry]) -> Bool {
  every files in @pairs {
    files.shot.sensitivity == @sensitivity and files.is_among(entries, @grid)
  }
}

pub fn arrange(entries: [Entry]) -> Catalog {
  // A frame is only filed under the setting, time, scene and grid that its own header gives.
  claim if succeeds {
    every sweep in result.sweeps { sweep.is_among(entries) }
  }

  ordered = entries.sorted_by(entry => shot_order(entry.header.shot))
  var catalog = Catalog {}
  for setting in ordered.chunks_by(entry => entry.header.shot.sensitivity) {
    invariant every sweep in catalog.sweeps { sweep.is_among(entries) }

    header = setting[0].header
    if setting.first_where(entry => entry.header.grid != header.grid) is some(odd) {
      fail MixedGrids { first: setting[0].name, second: odd.name }
    }

    prove every entry in setting {
      entries.has(entry)
        and entry.header.grid == header.grid
        and entry.header.shot.sensitivity == header.shot.sensitivity
    }

    var pairs = List<FilePair>()
    for frames in setting.chunks_by(entry => entry.header.shot) {
      invariant every files in pairs {
        files.shot.sensitivity == header.shot.sensitivity and files.is_among(entries, header.grid)
      }

      match frames {
        [a, b] => pairs.push(FilePair {
          grid: header.grid,
          shot: a.header.shot,
          first: a.name,
          second: b.name,
        })
        else => catalog.unpaired.append(frames.map(entry => entry.name))
      }
    }

    catalog.sweeps.push(Sweep { sensitivity: header.shot.sensitivity, grid: header.grid, pairs })
  }

  catalog
}

fn shot_order(shot: Shot) -> (u16, Int, u32, Int) {
  (shot.sensitivity.iso, Int(shot.sensitivity.mode), shot.micros, Int(shot.scene))
}
