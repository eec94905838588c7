// Sorts frames into pairs, and pairs into one sweep of exposures for each sensitivity setting. Only
// their headers count, so the files can have any names.
import ./frame { Grid, Header, Sensitivity, Shot }

pub data Entry { name: Text, header: Header }
pub data FilePair { shot: Shot, first: Text, second: Text }

// `pairs` are in order of exposure time.
pub data Sweep { sensitivity: Sensitivity, grid: Grid, pairs: List<FilePair> }

// `sweeps` are in order of ISO and then mode. `unpaired` names the frames of each shot that wasn't
// taken exactly twice.
pub data Catalog { sweeps: List<Sweep> = [], unpaired: List<Text> = [] }

// Two frames of one setting that can't be compared.
pub data MixedGrids { first: Text, second: Text }

pub fn arrange(entries: [Entry]) -> Catalog {
  ordered = entries.sorted_by(entry => shot_order(entry.header.shot))
  var catalog = Catalog {}
  for setting in ordered.chunks_by(entry => entry.header.shot.sensitivity) {
    header = setting[0].header
    if setting.first_where(entry => entry.header.grid != header.grid) is some(odd) {
      fail MixedGrids { first: setting[0].name, second: odd.name }
    }

    var pairs = List<FilePair>()
    for frames in setting.chunks_by(entry => entry.header.shot) {
      match frames {
        [a, b] => pairs.push(FilePair { shot: a.header.shot, first: a.name, second: b.name })
        else => catalog.unpaired.append(frames.map(entry => entry.name))
      }
    }

    catalog.sweeps.push(Sweep { sensitivity: header.shot.sensitivity, grid: header.grid, pairs })
  }

  catalog
}

fn shot_order(shot: Shot) -> (u16, Int, u32, Int) {
  (shot.sensitivity.iso, Int(shot.sensitivity.mode), shot.micros, Int(shot.scene))
}
