import /src/samples { patchwork }

// PNG's filters, as its standard gives them.
fn plain_filtered(code: Int, row: [u8], above: [u8], pixel_size: Size) -> List<u8> {
  var out: List<u8> = [u8(code)]
  for i, byte in row {
    (left, corner) = (Int(row.get(i - pixel_size) else 0), Int(above.get(i - pixel_size) else 0))
    up = Int(above[i])
    paeth = [left, up, corner].min_by(near => (left + up - corner - near).abs()) else never
    out.push(byte -% u8([0, left, up, (left + up) / 2, paeth][code]))
  }

  out
}

fn plain_rows(image: Picture, channels: Channels) -> List<u8> {
  var rows = List<u8>(), above = List.filled(image.width * channels, u8(0))
  for colors in image.pixels.chunks(image.width) {
    row = colors.flat_map(
      color => [color.red, color.green, color.blue, color.alpha][..channels].list()
    )
    choices = List.filled_by(5, code => plain_filtered(code, row, above, channels))
    rows.extend(
      choices.min_by(choice => choice[1..].sum(byte => Int(i8.wrap(byte)).abs())) else never
    )
    above = row
  }

  rows
}

test "each row gets the plain choice of filter" (width: u8, seed: u32) {
  image = patchwork(1 + width % 50, 5, seed)
  channels = each(3, 4)
  expect filtered_rows(image, channels, color => color) == plain_rows(image, channels)
}

test "a band's first row sees the row above it" {
  image = patchwork(1100, 32, 5)
  expect filtered_rows(image, 4, color => color) == plain_rows(image, 4)
}
