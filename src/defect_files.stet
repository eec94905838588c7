// Searches a pair of frame files for bad pixels.
import error
import ./area { Area }
import ./defects { Defect }
import ./frame { Channel }
import ./frame_files { open_pair, read_cutout, read_header, region_in }
import ./pair_files { sum_pair }
import ./region { Region }

pub fn find_defects(first_path: Path, second_path: Path, chosen: Region?) -> List<Defect> {
  claim never uses files except [files.read]

  (first, second) = open_pair(first_path, second_path)
  (first_header, second_header) = (read_header(first.file), read_header(second.file))
  grid = first_header.grid
  region = region_in(grid, chosen)
  area = Area.within(region)

  // This also refuses two frames whose grids differ.
  totals = sum_pair(first_path, second_path, area, :vector)
  for channel in Channel.all {
    if defects.is_too_clipped(totals.of_channel(channel)) {
      fail error.other(
        "over 5% of channel {channel.label} is clipped, so good pixels could stand out"
      )
    }
  }

  found = defects.find(grid, region, (from, count, edit a, edit b) => {
    read_cutout(first.file, grid, area, from, count, edit a)
    read_cutout(second.file, grid, area, from, count, edit b)
  })

  first.check_unchanged(first_header)
  second.check_unchanged(second_header)
  found
}
