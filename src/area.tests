const part = Region { left: 3, top: 1, width: 4, height: 2 }

fn area_without(places: [(u16, u16)]) -> Area? {
  Area.of(part, places.map(((x, y)) => Pixel { x, y }))
}

test "only distinct pixels within the region are counted" {
  expect area_without([])?.listed_count() == 0
  expect area_without([(6, 2), (3, 1), (6, 2), (4, 1), (3, 1)])?.listed_count() == 3
  expect area_without([(2, 1), (7, 1), (3, 0), (3, 3), (0, 0)])?.listed_count() == 0
}

test "each channel has to keep a pixel" {
  (x, y) = (each(3, 4), each(1, 2))
  expect area_without([(u16(x), u16(y)), (u16(x + 2), u16(y))]) is none
  expect area_without([(u16(x), u16(y)), (u16(x), u16(y))]) is not none
  expect area_without([(3, 1), (4, 1), (5, 2), (6, 2)]) is not none
}
