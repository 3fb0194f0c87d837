import ./looks { usual_backgrounds }
import ./samples { Paint, SmallSide, painted }

test "each color has one swatch, which counts its pixels" (
  width: SmallSide,
  height: SmallSide,
  paints: List<Paint>,
) {
  image = painted(width, height, paints)
  Census { swatches, numbers, .. } = Census(image, usual_backgrounds)
  expect numbers.map(number => swatches[number].color) == image.pixels
  for swatch in swatches {
    expect swatch.pixels == image.pixels.count(color => color == swatch.color)
  }
}
