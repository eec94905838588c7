// The pixels that are measured: those in a region, less the listed ones.
import ./frame { Grid }
import ./pixel_list { Pixel }
import ./region { Region }

// With no region, it's all of each frame, whatever its size. `listed` has the listed columns of
// each of the region's rows, or is empty if there's no list. Both count from the region's corner.
pub type Area { pub readonly region: Region?, pub readonly listed: List<List<u16>> }
  claim @listed.is_empty() or (@region is some(region) and suits(@listed, region))

// Whether each row has distinct columns of the region, and each channel keeps a pixel.
spec fn suits(listed: [List<u16>], region: Region) -> Bool {
  listed.size == region.height
    and every columns in listed { are_in_order(columns, region.width) }
    and every corner in 0..4 {
      4 * listed_in(listed, corner, 0, region.height) < region.width * region.height
    }
}

pub spec fn are_in_order(columns: [u16], width: Int) -> Bool {
  every j, x in columns {
    x < width and every i in 0..j { columns[i] < x }
  }
}

pub spec fn columns_of(listed: [List<u16>], y: Int) -> [u16] {
  if 0 <= y < listed.size { listed[y] } else { [] }
}

// How many pixels of the rows in `from..to` are listed, in one corner of the region's 2x2 cells.
pub spec fn listed_in(listed: [List<u16>], corner: Int, from: Int, to: Int) -> Int {
  decreases to - from
  claim result >= 0
  claim if listed.is_empty() { result == 0 }

  if to <= from { return 0 }
  y = to - 1
  listed_in(listed, corner, from, y)
    + if y % 2 == corner / 2 { columns_of(listed, y).count(x => x % 2 == corner % 2) } else { 0 }
}

pub fn Area.whole() -> Area { Area { region: none, listed: [] } }

pub fn Area.within(region: Region) -> Area { Area { region, listed: [] } }

// `pixels` may be in any order, repeated or outside the region. Returns none if they leave a
// channel no pixel.
pub fn Area.of(region: Region, pixels: [Pixel]) -> Area? {
  claim if result is some(area) {
    area.region == region and every y in 0..region.height {
      every x in 0..region.width {
        area.is_listed(x, y) == is_among(pixels, region.left + x, region.top + y)
      }
    }
  }

  var listed = List.filled(region.height, List<u16>())
  for at, pixel in pixels {
    invariant listed.size == region.height, has_just(listed, region, pixels[..at])

    (x, y) = (Int(pixel.x) - region.left, Int(pixel.y) - region.top)
    if 0 <= x < region.width and 0 <= y < region.height { listed[y].push(u16(x)) }
  }

  for y in 0..region.height {
    invariant every above in 0..y { are_in_order(listed[above], region.width) }

    put_in_order(edit listed[y])
  }

  for corner in 0..4 {
    invariant every earlier in 0..corner {
      4 * listed_in(listed, earlier, 0, region.height) < region.width * region.height
    }

    if 4 * count_in_corner(listed, corner) >= region.width * region.height { return none }
  }

  Area { region, listed }
}

spec fn is_among(pixels: [Pixel], x: Int, y: Int) -> Bool {
  any pixel in pixels { pixel.x == x and pixel.y == y }
}

spec fn has_just(listed: [List<u16>], region: Region, pixels: [Pixel]) -> Bool {
  every y, columns in listed {
    every x: u16 {
      columns.has(x) == (x < region.width and is_among(pixels, region.left + x, region.top + y))
    }
  }
}

fn put_in_order(edit columns: List<u16>) {
  claim every x: u16 { columns.has(x) == (old columns).has(x) }
  claim are_in_order(columns, 1 << 16)

  columns.sort()
  columns.dedup()
}

pub spec fn Area.region_of(self, grid: Grid) -> Region { @region else Region.whole(grid) }

pub fn Area.listed_count(self) -> Int { @listed.sum(columns => columns.size) }

pub spec fn Area.is_listed(self, x: Int, y: Int) -> Bool {
  any column in columns_of(@listed, y) { column == x }
}

// How many listed pixels are in one corner of the region's 2x2 cells.
pub fn count_in_corner(listed: [List<u16>], corner: Size) -> Int {
  require corner < 4
  claim if listed.size % 2 == 0 { result == listed_in(listed, corner, 0, listed.size) }

  var count = 0
  for y in 0..listed.size / 2 {
    invariant count == listed_in(listed, corner, 0, 2 * y)

    count += count_in_cell_row(listed, corner, y)
  }

  count
}

// The same for one row of cells.
pub fn count_in_cell_row(listed: [List<u16>], corner: Size, y: Size) -> Int {
  require corner < 4, y < listed.size / 2
  claim result == listed_in(listed, corner, 2 * y, 2 * y + 2)

  parity = u16(corner % 2)
  listed[2 * y + corner / 2].count(x => x % 2 == parity)
}
