// A list of bad pixels, with one on each line.
import error
import io
import ./frame { Grid }

// In the whole frame's columns and rows.
pub data Pixel { x: u16, y: u16 }

table BadLine | message: LogLine {
  malformed   | "expected x,y"
  outside     | "that pixel is outside the frames"
}

// Returns none for a blank line or a comment.
fn parse_line(line: [u8], grid: Grid) -> Pixel? {
  claim never panics
  claim if succeeds and result is some(pixel) { pixel.x < grid.width and pixel.y < grid.height }

  text = line.trim()
  if text.is_empty() or text.starts_with("#") { return none }

  (column, some(rest)) = text.cut(',') else fail BadLine.malformed
  x = column.trim().parse_digits(10) else fail BadLine.malformed
  y = rest.cut(',').0.trim().parse_digits(10) else fail BadLine.malformed
  if x >= grid.width or y >= grid.height { fail BadLine.outside }
  Pixel { x: u16(x), y: u16(y) }
}

// The pixels are in the file's order, with any repeats.
pub fn read(path: Path, grid: Grid) -> List<Pixel> {
  var pixels = List<Pixel>(), number = 0
  io.reader(path).each_line(lines => {
    // The reader only ends a line at LF or CRLF, and a lone CR ends one too.
    for line in lines.split('\r') {
      number += 1
      found = parse_line(line, grid) catch e {
        fail error.other("{path.display()}: line {number}: {e.message}")
      }

      if found is some(pixel) { pixels.push(pixel) }
    }
  })

  pixels
}
