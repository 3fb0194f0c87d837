import ./looks { usual_backgrounds }
import ./picture { Picture, rgba }
import ./samples { Paint, SmallSide, badge, painted }
import ./palette

fn quantized(image: Picture, palette_size: Size, bit_price: F64) -> Indexed {
  canvas = Canvas(image, usual_backgrounds)
  quantize(
    canvas,
    palette.palettes(canvas.census.swatches, [palette_size], canvas.backgrounds)[0],
    bit_price,
  )
}

test "a higher price for bits gives a smaller file with more error" {
  image = badge(40)
  made = [0.0, 100.0, 3000.0].map(price => quantized(image, 64, price))
  sizes = made.map(indexed => encode.encode_indexed(indexed).size)
  errors = made.map(indexed => error_of(Canvas(image, usual_backgrounds), indexed))
  expect sizes[0] > sizes[1] > sizes[2]
  expect errors[0] < errors[1] < errors[2]
}

test "an entry that isn't worth its bits is dropped, and the one that's left moves over" {
  var pixels = List.filled(10, rgba(50, 50, 50, 255))
  pixels[4] = rgba(60, 60, 60, 255)
  image = Picture { width: 10, height: 1, pixels }
  expect quantized(image, 4, 0.0).palette.size == 2
  expect quantized(image, 4, 500.0).palette == [rgba(51, 51, 51, 255)]
}

test "clear and solid pixels stay so at any price" (
  width: SmallSide,
  height: SmallSide,
  paints: List<Paint>,
  price: u32,
) {
  image = painted(width, height, paints)
  indexed = quantized(image, 4, F64(price))
  for i, color in image.pixels {
    if color.alpha is 0 | 255 {
      expect indexed.palette[indexed.indexes[i]].alpha == color.alpha
    }
  }
}
