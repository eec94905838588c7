// The invented sensor's raw format: a header, and then rows of 16-bit little-endian pixels.

pub const header_size = 24
const magic = "NBR1"

// A frame is made of whole 2x2 cells of the color filter.
pub type Side = Int where 2 <= it <= 65_534 and it % 2 == 0, "must be even, from 2 to 65534"

pub table Channel | label: Str {
  red             | "R"
  green_red       | "Gr"  // The green that shares its rows with red.
  green_blue      | "Gb"
  blue            | "B"
}

// The order of the colors in a cell. The order of these cases gives their codes in the header.
pub table Mosaic | cell: [Channel; 4] {
  rggb           | [:red, :green_red, :green_blue, :blue]
  grbg           | [:green_red, :red, :blue, :green_blue]
  gbrg           | [:green_blue, :blue, :red, :green_red]
  bggr           | [:blue, :green_blue, :green_red, :red]
}

// The pixel's conversion gain: low holds more charge, and high reads it with less noise.
pub type Mode = low | high
pub type Scene = dark | lit

// A sensitivity setting.
pub data Sensitivity { iso: u16, mode: Mode }

pub fn Sensitivity.label(self) -> Text { "ISO {@iso}, {@mode.name} gain" }

// What was photographed, and how. The two frames of a pair have the same Shot.
pub data Shot { sensitivity: Sensitivity, scene: Scene, micros: u32 }

// How to read the pixels. `black` is the nominal level of no light, and `white` is where they clip.
pub data Grid { width: Side, height: Side, mosaic: Mosaic, black: u16, white: u16 }

pub fn Grid.row_bytes(self) -> Size { 2 * @width }
pub fn Grid.file_bytes(self) -> Size { header_size + @row_bytes() * @height }

pub data Header { grid: Grid, shot: Shot }

pub table BadHeader | message: LogLine {
  not_a_frame       | "it doesn't begin with a frame's header"
  side              | "its width and height must be even, and not 0"
  levels            | "its black level must be below its white level"
  mosaic            | "its color mosaic is unknown"
  mode              | "its gain mode is unknown"
  scene             | "its scene is neither dark nor lit"
  iso               | "its ISO is 0"
  exposure          | "its exposure time is 0"
}

pub fn Header.encode(self) -> List<u8> {
  var bytes = copy magic.bytes
  bytes.put_le16(u16(@grid.width))
  bytes.put_le16(u16(@grid.height))
  bytes.put_le16(@grid.black)
  bytes.put_le16(@grid.white)
  bytes.put_le16(u16(Int(@grid.mosaic)))
  bytes.put_le16(@shot.sensitivity.iso)
  bytes.put_le16(u16(Int(@shot.sensitivity.mode)))
  bytes.put_le16(u16(Int(@shot.scene)))
  bytes.put_le32(@shot.micros)
  bytes
}

pub fn decode_header(bytes: [u8]) -> Header {
  claim never panics

  // Each field is read from where README.md says that it is.
  claim if succeeds {
    Header { grid, shot } = result
    bytes.size >= 24
      and grid.width == bytes.load_le16(4)
      and grid.height == bytes.load_le16(6)
      and grid.black == bytes.load_le16(8)
      and grid.white == bytes.load_le16(10)
      and [Mosaic.rggb, :grbg, :gbrg, :bggr].get(bytes.load_le16(12)) == grid.mosaic
      and shot.sensitivity.iso == bytes.load_le16(14)
      and [Mode.low, :high].get(bytes.load_le16(16)) == shot.sensitivity.mode
      and [Scene.dark, :lit].get(bytes.load_le16(18)) == shot.scene
      and shot.micros == bytes.load_le32(20)
  }

  if bytes.size < header_size or not bytes.starts_with(magic) { fail BadHeader.not_a_frame }

  width = Side.of(bytes.load_le16(4)) else fail BadHeader.side
  height = Side.of(bytes.load_le16(6)) else fail BadHeader.side
  black = bytes.load_le16(8)
  white = bytes.load_le16(10)
  mosaic = Mosaic.all.get(bytes.load_le16(12)) else fail BadHeader.mosaic
  iso = bytes.load_le16(14)
  mode = Mode.all.get(bytes.load_le16(16)) else fail BadHeader.mode
  scene = Scene.all.get(bytes.load_le16(18)) else fail BadHeader.scene
  micros = bytes.load_le32(20)
  if black >= white { fail BadHeader.levels }
  if iso == 0 { fail BadHeader.iso }
  if micros == 0 { fail BadHeader.exposure }

  Header {
    grid: Grid { width, height, mosaic, black, white },
    shot: Shot { sensitivity: Sensitivity { iso, mode }, scene, micros },
  }
}
