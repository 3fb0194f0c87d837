import random
import ./looks { Backgrounds, usual_backgrounds }
import ./picture { Picture, rgba }
import ./samples { Paint, SmallSide, badge, painted, patchwork }
import ./palette
import ./trials

fn quantized(image: Picture, palette_size: Size, bit_price: F64) -> Indexed {
  canvas = Canvas(image, usual_backgrounds)
  quantize(
    canvas,
    palette.palettes(canvas.census.swatches, [palette_size], canvas.backgrounds)[0],
    bit_price,
  )
}

test "a higher price for bits gives a smaller file with more error" {
  image = badge(40)
  made = [0.0, 100.0, 3000.0].map(price => quantized(image, 64, price))
  sizes = made.map(indexed => encode.encode_indexed(indexed).size)
  errors = made.map(indexed => error_of(Canvas(image, usual_backgrounds), indexed) else never)
  expect sizes[0] > sizes[1] > sizes[2]
  expect errors[0] < errors[1] < errors[2]
}

test "an entry that isn't worth its bits is dropped, and the one that's left moves over" {
  var pixels = List.filled(10, rgba(50, 50, 50, 255))
  pixels[4] = rgba(60, 60, 60, 255)
  image = Picture { width: 10, height: 1, pixels }
  expect quantized(image, 4, 0.0).palette.size == 2
  expect quantized(image, 4, 500.0).palette == [rgba(51, 51, 51, 255)]
}

test "when bits are free, a picture whose colors fit in a palette loses nothing" (
  seed: u32,
  size: u8,
  backgrounds: Backgrounds,
) {
  // Colors this close often look the same, most of all when they're nearly clear or nearly solid.
  var rng = random.new(seed)
  (first, spread) = (List.filled_by(4, _ => rng.below(256)), [2, 8, 256][rng.below(3)])
  colors = List.filled_by(1 + Int(size), _ => {
    levels = first.map(level => u8.wrap(level + rng.below(2)))
    alpha = u8.wrap(first[3] + rng.below(spread))
    if alpha == 0 { clear } else { rgba(levels[0], levels[1], levels[2], alpha) }
  })

  pixels = colors.flat_map(color => List.filled(1 + rng.below(4), color))
  image = Picture { width: pixels.size, height: 1, pixels }
  canvas = Canvas(image, each(usual_backgrounds, backgrounds))
  start = palette.palettes(canvas.census.swatches, [256], canvas.backgrounds)[0]
  expect error_of(canvas, quantize(canvas, start, 0.0)) == 0
}

test "clear and solid pixels stay so at any price" (
  width: SmallSide,
  height: SmallSide,
  paints: List<Paint>,
  price: u32,
) {
  image = painted(width, height, paints)
  indexed = quantized(image, 4, F64(price))
  for i, color in image.pixels {
    if color.alpha is 0 | 255 {
      expect indexed.palette[indexed.indexes[i]].alpha == color.alpha
    }
  }
}

// The search passes over a draft that fails this, so only a test would notice one.
test "no draft loses a clear or a solid pixel" (
  seed: u32,
  step: u8,
  size: u8,
  backgrounds: Backgrounds,
) {
  image = patchwork(1 + seed % 70, 1 + seed / 70 % 8, seed)
  canvas = Canvas(image, backgrounds)
  start = palette.palettes(canvas.census.swatches, [min(4 + Int(size), 256)], backgrounds)[0]
  expect error_of(canvas, quantize(canvas, start, trials.bit_price(step))) is not none
}

test "a draft that loses one has no error to give, even among clear pixels" {
  (before, after) = each((0, 1), (255, 254))
  around = rgba(0, 0, 0, u8(before))
  image = Picture { width: 300, height: 1, pixels: List.filled(300, around) }
  var indexed = Indexed {
    width: 300,
    height: 1,
    palette: [around, rgba(0, 0, 0, u8(after))],
    indexes: List.filled(300, u8(0)),
  }

  expect error_of(Canvas(image, usual_backgrounds), indexed) == 0
  indexed.indexes[each(0, 299)] = 1
  expect error_of(Canvas(image, usual_backgrounds), indexed) is none
}
