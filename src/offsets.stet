// How far each pixel is from the median of its neighbors, which are the pixels of its own color
// that are 2 columns, 2 rows or both away.

// Works out the offsets of row `y` of a strip, whose rows are as long as `offsets`. A pixel with no
// neighbors in the strip gets 0.
pub fn find(edit offsets: [i32], strip: [u8], y: Size) {
  require offsets.size >= 2

  (width, size) = (offsets.size, 2 * offsets.size)
  var x = 0
  while x < width {
    if x == 2 and width > 4 and 2 <= y < strip.size / size - 2 {
      (above, below) = (strip[(y - 2) * size..][..size], strip[(y + 2) * size..][..size])
      find_inside(edit offsets, above, strip[y * size..][..size], below)
      x = width - 2
    }

    offsets[x] = offset_at(strip, width, x, y)
    x += 1
  }
}

fn offset_at(strip: [u8], width: Size, x: Int, y: Int) -> i32 {
  require width > 0

  var neighbors = [u16(0); 8], count = 0
  for row in y - 2..=y + 2 by 2 {
    for column in x - 2..=x + 2 by 2 {
      is_inside = 0 <= column < width and 0 <= row < strip.size / (2 * width)
      if is_inside and (column, row) != (x, y) {
        neighbors[count] = strip.load_le16(2 * (row * width + column))
        count += 1
      }
    }
  }

  if count == 0 { return 0 }
  neighbors[..count].sort()
  i32(strip.load_le16(2 * (y * width + x))) - i32(neighbors[(count - 1) / 2])
}

// The same, by vectors, for all of a row's pixels that have eight neighbors.
simd fn find_inside(edit offsets: [i32], above: [u8], row: [u8], below: [u8]) {
  require row.size == 2 * offsets.size, above.size == row.size, below.size == row.size

  for x in 2..offsets.size - 2 {
    (left, middle, right) = (2 * x - 4, 2 * x, 2 * x + 4)
    median = median_of_eight(
      [above.load_le16(left), above.load_le16(middle), above.load_le16(right), row.load_le16(left)],
      [
        below.load_le16(left),
        below.load_le16(middle),
        below.load_le16(right),
        row.load_le16(right),
      ],
    )
    offsets[x] = i32(row.load_le16(middle)) - i32(median)
  }
}

// Once both halves are in order, the least four are the lesser of each item and its mirror image.
inline fn median_of_eight(some_four: [u16; 4], other_four: [u16; 4]) -> u16 {
  // It's the lower of the two middle values.
  claim some_four.count(value => value < result) + other_four.count(value => value < result) < 4
  claim some_four.count(value => value <= result) + other_four.count(value => value <= result) >= 4

  (a, b) = (in_order(some_four), in_order(other_four))
  max(max(min(a[0], b[3]), min(a[1], b[2])), max(min(a[2], b[1]), min(a[3], b[0])))
}

inline fn in_order(values: [u16; 4]) -> [u16; 4] {
  (a, b) = (min(values[0], values[1]), max(values[0], values[1]))
  (c, d) = (min(values[2], values[3]), max(values[2], values[3]))
  (one, other) = (max(a, c), min(b, d))
  [min(a, c), min(one, other), max(one, other), max(b, d)]
}
