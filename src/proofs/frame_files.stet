// What's known of the rows that have been read so far.
part of frame_files

spec fn is_band_of(band: Band, grid: Grid, rows: Int) -> Bool {
  band.grid == grid
    and band.over is :every_pixel
    and band.first.size == rows * grid.row_bytes()
    and band.second.size == band.first.size
}

spec fn is_read_from(bytes: [u8], name: Str, grid: Grid, area: Area, rows: Int) -> Bool {
  every contents: List<u8> {
    if io.holds(name, contents) {
      fillers.is_cutout(bytes, pixels_of(contents), grid, area, 0, rows)
    }
  }
}

proof fn bands_join(upper: Band, lower: Band, whole: Band, above: Int, below: Int) {
  require is_band_of(upper, whole.grid, above), is_band_of(lower, whole.grid, below)
  require above >= 0, 0 <= below <= 65_534, below % 2 == 0, whole.over is :every_pixel
  require whole.first == upper.first + lower.first, whole.second == upper.second + lower.second
  claim is_band_of(whole, whole.grid, above + below), exact.is_cut(upper, lower, whole, above)
  claim lower.fits_a_frame(), lower.first.size % (2 * whole.grid.row_bytes()) == 0
}
