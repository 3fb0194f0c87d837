import ./chunks
import ./decode { decode }
import /src/picture { rgba }
import /src/samples { Paint, SmallSide, painted }

test "a full-color file reads back" (width: SmallSide, height: SmallSide, paints: List<Paint>) {
  image = painted(width, height, paints)
  expect decode(encode_full_color(image, each(Filtering.all))) == image
}

test "an indexed file reads back at every depth" (width: SmallSide, height: SmallSide, step: u8) {
  depth = Depth(each(1, 2, 4, 8))
  palette = List.filled_by(1 << depth, i => rgba(u8(i), 1, 2, u8(min(i * 50, 255))))
  indexes = List.filled_by(width * height, i => u8(i * step % palette.size))
  image = Indexed { width, height, palette, indexes }
  expected = Picture { width, height, pixels: indexes.map(index => palette[index]) }
  expect decode(indexed_file(image, depth)) == expected
  expect decode(encode_indexed(image)) == expected
}

test "a large picture of two colors is packed" {
  palette: List<Color> = [clear, rgba(0, 0, 0, 255)]
  indexes = List.filled_by(200 * 200, i => u8(i / 200 / 100))
  file = encode_indexed(Indexed { width: 200, height: 200, palette, indexes })
  expect chunks.read_contents(file).header.depth == 1
}
