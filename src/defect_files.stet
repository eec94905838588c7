// Searches a pair of frame files for bad pixels.
import error
import io
import ./area { Area }
import ./defects { Defect }
import ./frame { Channel }
import ./frame_files { read_cutout, read_header, region_in, sum_pair }
import ./region { Region }

pub fn find_defects(first_path: Path, second_path: Path, chosen: Region?) -> List<Defect> {
  claim never uses files except [files.read]

  (first_stat, second_stat) = (io.stat(first_path), io.stat(second_path))
  (first, second) = (io.open(first_path), io.open(second_path))
  (first_header, second_header) = (read_header(first), read_header(second))
  grid = first_header.grid
  region = region_in(grid, chosen)
  area = Area.within(region)

  // This also refuses two frames whose grids differ.
  totals = sum_pair(first_path, second_path, area, :vector)
  for channel in Channel.all {
    if defects.is_too_clipped(totals.of_channel(channel)) {
      fail error.other(
        "over 5% of channel {channel.label} is clipped, so good pixels could stand out"
      )
    }
  }

  found = defects.find(grid, region, (from, count, edit a, edit b) => {
    read_cutout(first, grid, area, from, count, edit a)
    read_cutout(second, grid, area, from, count, edit b)
  })

  if io.stat(first_path) != first_stat or read_header(first) != first_header {
    fail first.error(:changed)
  }

  if io.stat(second_path) != second_stat or read_header(second) != second_header {
    fail second.error(:changed)
  }

  found
}
