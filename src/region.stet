// The rectangle of a frame that's measured.
import ./exact { row_of }
import ./frame { Grid, Mosaic, Side }

// It has whole 2x2 cells, but they needn't line up with the frame's.
pub data Region { left: u16, top: u16, width: Side, height: Side }

pub Region is Shown {
  fn text(self) -> Text { "{@left},{@top},{@width},{@height}" }
}

pub Region is FromText {
  misfit = "must be X,Y,W,H, with W and H even and at least 2"

  fn read(text: Str) -> Region? {
    [left, top, width, height] = text.split(',').map(part => part.parse_digits(10)) else return none
    Region {
      left: try u16.of(try left),
      top: try u16.of(try top),
      width: try Side.of(try width),
      height: try Side.of(try height),
    }
  }
}

pub fn Region.whole(grid: Grid) -> Region {
  Region { left: 0, top: 0, width: grid.width, height: grid.height }
}

pub fn Region.fits(self, grid: Grid) -> Bool {
  Int(@left) + @width <= grid.width and Int(@top) + @height <= grid.height
}

// The grid that the region would have as a frame of its own.
pub fn Region.grid_in(self, outer: Grid) -> Grid {
  claim result == Grid { ..outer, width: @width, height: @height, mosaic: result.mosaic }

  // Each pixel keeps its color.
  claim every corner in 0..4 {
    result.mosaic.cell[corner]
      == outer.mosaic.cell[2 * ((@top + corner / 2) % 2) + (@left + corner % 2) % 2]
  }

  mosaic = match outer.mosaic.cell[2 * (@top % 2) + @left % 2] {
    :red => Mosaic.rggb
    :green_red => Mosaic.grbg
    :green_blue => Mosaic.gbrg
    :blue => Mosaic.bggr
  }

  Grid { ..outer, width: @width, height: @height, mosaic }
}

// Whether row `y` of `cropped` is the region's part of a whole row.
pub spec fn Region.has_part_of(self, cropped: [u8], y: Int, whole_row: [u8]) -> Bool {
  opaque

  (start, end) = (2 * @left, 2 * (@left + @width))
  end <= whole_row.size and row_of(cropped, 2 * @width, y) == whole_row[start..end]
}

// `strip` has whole rows of a frame. This moves the region's part of each to the front, in order.
pub fn Region.crop(self, edit strip: [u8], grid: Grid) {
  require @fits(grid)
  claim every y in 0..strip.size / grid.row_bytes() {
    @has_part_of(strip, y, row_of(old strip, grid.row_bytes(), y))
  }

  if @width == grid.width { return }
  (outer, inner) = (grid.row_bytes(), 2 * @width)
  for y in 0..strip.size / outer {
    invariant every above in 0..y { @has_part_of(strip, above, row_of(old strip, outer, above)) }

    strip.copy_items(y * outer + 2 * Int(@left), y * inner, inner)
  }
}
