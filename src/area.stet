// The pixels that are measured: those in a region, less the listed ones.
import ./pixel_list { Pixel }
import ./region { Region }

// With no region, it's all of each frame, whatever its size. `listed` has the listed columns of
// each of the region's rows, or is empty if there's no list. Both count from the region's corner.
pub type Area { pub readonly region: Region?, pub readonly listed: List<List<u16>> }

pub fn Area.whole() -> Area { Area { region: none, listed: [] } }

pub fn Area.within(region: Region) -> Area { Area { region, listed: [] } }

// `pixels` may be in any order, repeated or outside the region. Returns none if they leave a
// channel no pixel.
pub fn Area.of(region: Region, pixels: [Pixel]) -> Area? {
  var listed = List.filled(region.height, List<u16>())
  for pixel in pixels {
    (x, y) = (Int(pixel.x) - region.left, Int(pixel.y) - region.top)
    if 0 <= x < region.width and 0 <= y < region.height { listed[y].push(u16(x)) }
  }

  for edit columns in listed {
    columns.sort()
    columns.dedup()
  }

  for corner in 0..4 {
    if 4 * count_in_corner(listed, corner) >= region.width * region.height { return none }
  }

  Area { region, listed }
}

pub fn Area.listed_count(self) -> Int { @listed.sum(columns => columns.size) }

pub spec fn Area.is_listed(self, x: Int, y: Int) -> Bool {
  0 <= y < @listed.size and any column in @listed[y] { column == x }
}

// How many listed pixels are in one corner of the region's 2x2 cells.
pub fn count_in_corner(listed: [List<u16>], corner: Size) -> Int {
  require corner < 4

  var count = 0
  for y in 0..listed.size / 2 { count += count_in_cell_row(listed, corner, y) }
  count
}

// The same for one row of cells.
pub fn count_in_cell_row(listed: [List<u16>], corner: Size, y: Size) -> Int {
  require corner < 4, y < listed.size / 2

  parity = u16(corner % 2)
  listed[2 * y + corner / 2].count(x => x % 2 == parity)
}
