import ./helpers { pixel_bytes }

const sensor = Grid { width: 6, height: 4, mosaic: :rggb, black: 0, white: 100 }

test "a region is four numbers, of which the last two are even and not 0" {
  expect Region.read("3,1,16,4") == Region { left: 3, top: 1, width: 16, height: 4 }
  expect Region.read(each("", "0,0,2", "0,0,2,2,", "0,0,2,2,2", "0,,2,2", "0,0,2,x")) is none
  expect Region.read(each("0,0,3,2", "0,0,2,3", "0,0,0,2", "0,0,2,0", "-1,0,2,2")) is none
}

test "a region's numbers don't wrap" {
  expect Region.read(each("65536,0,2,2", "0,0,65538,2", "0,99999999999999999999,2,2")) is none
  expect not Region { left: 65_535, top: 65_535, width: 2, height: 2 }.fits(sensor)
}

test "a region may touch the frame's edges, and not pass them" {
  expect Region { left: 4, top: 2, width: 2, height: 2 }.fits(sensor)
  expect not Region { left: 5, top: 2, width: 2, height: 2 }.fits(sensor)
  expect not Region { left: 4, top: 3, width: 2, height: 2 }.fits(sensor)
}

test "cropping puts the region's part of each row at the front" {
  var strip = pixel_bytes([0, 1, 2, 3, 4, 5, 10, 11, 12, 13, 14, 15])
  Region { left: 1, top: 0, width: 4, height: 2 }.crop(edit strip, sensor)
  expect strip[..16] == pixel_bytes([1, 2, 3, 4, 11, 12, 13, 14])
}
