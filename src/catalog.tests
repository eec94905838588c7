import ./frame { Mode, Scene }

const small_grid = Grid { width: 2, height: 2, mosaic: :rggb, black: 64, white: 1023 }

fn entry_of(name: Str, iso: u16, mode: Mode, scene: Scene, micros: u32) -> Entry {
  shot = Shot { sensitivity: Sensitivity { iso, mode }, scene, micros }
  Entry { name, header: Header { grid: small_grid, shot } }
}

test "each frame is used once, and paired just if its shot was taken twice" (
  shots: List<(Bool, Mode, Scene, Bool)>,
) {
  entries = List.filled_by(shots.size, at => {
    (is_fast, mode, scene, is_long) = shots[at]
    entry_of("{at}", if is_fast { 800 } else { 100 }, mode, scene, if is_long { 20 } else { 10 })
  })

  catalog = arrange(entries)
  pairs = catalog.sweeps.flat_map(sweep => sweep.pairs)
  for entry in entries {
    is_twice = entries.count(other => other.header.shot == entry.header.shot) == 2
    homes = pairs.filter(pair => pair.first == entry.name or pair.second == entry.name)
    expect homes.size == Int(is_twice)
    expect homes.all(pair => pair.shot == entry.header.shot and pair.first != pair.second)
    expect catalog.unpaired.count(name => name == entry.name) == Int(not is_twice)
  }

  expect catalog.sweeps.map(sweep => sweep.sensitivity.iso).is_sorted()
  for sweep in catalog.sweeps {
    expect sweep.pairs.all(pair => pair.shot.sensitivity == sweep.sensitivity)
    expect sweep.pairs.map(pair => pair.shot.micros).is_sorted()
  }
}

test "grids may differ between settings, but not within one" {
  var odd = entry_of("odd", 100, :low, :lit, 10)
  odd.header.grid.black = 60
  expect arrange([entry_of("a", 100, :high, :dark, 10), odd]).sweeps.size == 2
  expect arrange([entry_of("a", 100, :low, :dark, 10), odd]) fails MixedGrids {
    first: "a",
    second: "odd",
  }
}
