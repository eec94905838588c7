import system { FakeDisk }

with Fs, Disk, FileInfo, FileControl = FakeDisk.new()

const sensor = Grid { width: 8, height: 6, mosaic: :rggb, black: 0, white: 100 }

test "a pixel may have spaces around its numbers, and any text after a comma" {
  line = each("7,5", " 7 , 5 ", "7,\t5", "07,05", "7,5,", "7,5,low", "7,5 ,stuck, at # 1,2")
  expect parse_line(line, sensor) == Pixel { x: 7, y: 5 }
  expect parse_line(concat(["7,5,", [0xff]]), sensor) == Pixel { x: 7, y: 5 }
}

test "blank lines and comments list nothing" {
  expect parse_line(each("", " \t", "#", "#1,2", "  # x,y"), sensor) is none
}

test "any other line is malformed" {
  line = each("7", "7,", ",5", "7 5", "x,y", "7,5 low", "-1,5", "+7,5", "7.0,5", "1 1,5", "7,,5")
  expect parse_line(line, sensor) fails :malformed
}

test "a pixel has to be in the frames" {
  expect parse_line(each("8,5", "7,6", "65536,0", "0,4294967296"), sensor) fails :outside
}

test "a file may be empty, or have CRLF, a byte-order mark and no last newline" {
  Fs.files["list"] = []
  expect read("list", sensor).is_empty()
  Fs.files["list"] = concat([[0xef, 0xbb, 0xbf], "1,2\r\n\r\n# note\r\n0,0,high\n1,2"])
  expect read("list", sensor) == [Pixel { x: 1, y: 2 }, Pixel { x: 0, y: 0 }, Pixel { x: 1, y: 2 }]
}

test "a lone CR ends a line" {
  Fs.files["list"] = concat([each("", "# from a spreadsheet\r"), "1,2,high\r3,4,low\r"])
  expect read("list", sensor) == [Pixel { x: 1, y: 2 }, Pixel { x: 3, y: 4 }]
}

table LineEnd | text: Str {
  lf          | "\n"
  crlf        | "\r\n"
  cr          | "\r"
}

type Content = bare | noted | comment | blank

// Returns a list with these lines, and the pixels that it has.
fn list_of(lines: [(Content, LineEnd)]) -> (Text, List<Pixel>) {
  var text = "", pixels = List<Pixel>()
  for at, (content, end) in lines {
    pixel = Pixel { x: u16(at % 8), y: u16(at / 8 % 6) }
    if content is :bare | :noted { pixels.push(pixel) }
    text.add(match content {
      :bare => "{pixel.x},{pixel.y}"
      :noted => "{pixel.x},{pixel.y},high"
      :comment => "# 1,1"

      // An empty line between a CR and an LF would make them one line end.
      :blank => if text.ends_with("\r") and end is :lf { " " } else { "" }
    })

    text.add(end.text)
  }

  (text, pixels)
}

test "every line is read and counted, however the lines end" (lines: List<(Content, LineEnd)>) {
  (text, pixels) = list_of(lines)
  Fs.files["list"] = concat([text])
  expect read("list", sensor) == pixels

  Fs.files["list"] = concat([text, "x", each("", "\r", "\n", "\r\n", "\r1,1")])
  expect message_for("list") == `"list": line ` + "{lines.size + 1}: expected x,y"
}

fn message_for(path: Path) -> Text {
  _ = read(path, sensor) catch e { return "{e}" }
  ""
}
