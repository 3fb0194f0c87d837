import ./looks { usual_backgrounds }
import ./picture { rgba }
import ./samples { Paint, SmallSide, badge, painted }

fn palette_for(image: Picture, size: Size) -> List<Color> {
  palette.palettes(image.pixels, [size], usual_backgrounds)[0]
}

test "a higher price for bits gives a smaller file with more error" {
  image = badge(40)
  colors = palette_for(image, 64)
  made = [0.0, 100.0, 3000.0].map(price => quantize(image, colors, price, usual_backgrounds))
  sizes = made.map(indexed => encode.encode_indexed(indexed).size)
  errors = made.map(indexed => error_of(image, indexed, usual_backgrounds))
  expect sizes[0] > sizes[1] > sizes[2]
  expect errors[0] < errors[1] < errors[2]
}

test "an entry that isn't worth its bits is dropped, and the one that's left moves over" {
  var pixels = List.filled(10, rgba(50, 50, 50, 255))
  pixels[4] = rgba(60, 60, 60, 255)
  image = Picture { width: 10, height: 1, pixels }
  expect quantize(image, palette_for(image, 4), 0.0, usual_backgrounds).palette.size == 2
  expect quantize(image, palette_for(image, 4), 500.0, usual_backgrounds).palette
    == [rgba(51, 51, 51, 255)]
}

test "clear and solid pixels stay so at any price" (
  width: SmallSide,
  height: SmallSide,
  paints: List<Paint>,
  price: u32,
) {
  image = painted(width, height, paints)
  indexed = quantize(image, palette_for(image, 4), F64(price), usual_backgrounds)
  for i, color in image.pixels {
    if color.alpha is 0 | 255 {
      expect indexed.palette[indexed.indexes[i]].alpha == color.alpha
    }
  }
}
