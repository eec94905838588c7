import codec

const sample = Header {
  grid: Grid { width: 4032, height: 3024, mosaic: :gbrg, black: 256, white: 4095 },
  shot: Shot { sensitivity: Sensitivity { iso: 800, mode: :high }, scene: :dark, micros: 70_000 },
}

fn sample_with(at: Size, field: u16) -> List<u8> {
  var bytes = sample.encode()
  bytes.store_le16(at, field)
  bytes
}

test "the header's layout" {
  expect codec.hex(sample.encode()) == "4e425231c00fd00b0001ff0f020020030100000070110100"
}

test "a header reads back, unless its numbers make no sense" (header: Header) {
  shot = header.shot
  if header.grid.black < header.grid.white and shot.sensitivity.iso > 0 and shot.micros > 0 {
    expect decode_header(header.encode()) == header
  } else {
    expect decode_header(header.encode()) fails :levels | :iso | :exposure
  }
}

test "each bad field is named" {
  expect decode_header(sample.encode()[..each(0..header_size)]) fails :not_a_frame
  expect decode_header(sample_with(0, 0)) fails :not_a_frame
  expect decode_header(sample_with(4, 0)) fails :side
  expect decode_header(sample_with(6, 7)) fails :side
  expect decode_header(sample_with(8, 4095)) fails :levels
  expect decode_header(sample_with(12, 4)) fails :mosaic
  expect decode_header(sample_with(14, 0)) fails :iso
  expect decode_header(sample_with(16, 2)) fails :mode
  expect decode_header(sample_with(18, 2)) fails :scene
  expect decode_header(concat([sample.encode()[..20], [0, 0, 0, 0]])) fails :exposure
}

test "a mosaic's name spells its cell, and Gr is beside red" (mosaic: Mosaic) {
  expect mosaic.cell.map(channel => channel.label.first_bytes(1).lower_ascii()).join("")
    == mosaic.name
  red = mosaic.cell.find(:red) else panic("every cell has red")
  expect mosaic.cell[red ^ 1] == :green_red
  expect mosaic.cell[red ^ 2] == :green_blue
}
