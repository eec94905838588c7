// What's known of the rows that have been read so far.
part of pair_files

spec fn is_strip_of(strip: Strip, grid: Grid, rows: Int) -> Bool {
  strip.grid == grid
    and strip.over is :every_pixel
    and strip.first.size == rows * grid.row_bytes()
    and strip.second.size == strip.first.size
}

spec fn is_read_from(bytes: [u8], name: Str, grid: Grid, area: Area, rows: Int) -> Bool {
  every contents: List<u8> {
    if io.holds(name, contents) {
      fillers.is_cutout(bytes, pixels_of(contents), grid, area, 0, rows)
    }
  }
}

proof fn strips_join(upper: Strip, lower: Strip, whole: Strip, above: Int, below: Int) {
  require is_strip_of(upper, whole.grid, above), is_strip_of(lower, whole.grid, below)
  require above >= 0, 0 <= below <= 65_534, below % 2 == 0, whole.over is :every_pixel
  require whole.first == upper.first + lower.first, whole.second == upper.second + lower.second
  claim is_strip_of(whole, whole.grid, above + below), exact.is_cut(upper, lower, whole, above)
  claim lower.fits_a_frame(), lower.first.size % (2 * whole.grid.row_bytes()) == 0
}
