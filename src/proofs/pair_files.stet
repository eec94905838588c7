// What's known of the rows that have been read so far.
part of pair_files

spec fn is_read_from(bytes: [u8], name: Str, grid: Grid, area: Area, rows: Int) -> Bool {
  every contents: List<u8> {
    if io.holds(name, contents) {
      fillers.is_cutout(bytes, pixels_of(contents), grid, area, 0, rows)
    }
  }
}

// Whatever a file holds, the rows above `cut` and those from there on join up.
proof fn reads_join(upper: [u8], lower: [u8], grid: Grid, area: Area, cut: Int, to: Int) {
  claim every contents: List<u8> {
    if fillers.is_cutout(upper, pixels_of(contents), grid, area, 0, cut)
        and fillers.is_cutout(lower, pixels_of(contents), grid, area, cut, to) {
      fillers.is_cutout(upper + lower, pixels_of(contents), grid, area, 0, to)
    }
  }
}
