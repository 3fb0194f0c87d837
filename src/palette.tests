import ./looks { usual_backgrounds }
import ./picture { Picture }
import ./plain_palette
import ./samples { Paint, SmallSide, painted, patchwork }

fn palettes_of(pixels: [Color], sizes: [Size]) -> List<List<Color>> {
  image = Picture { width: pixels.size, height: 1, pixels }
  palettes(canvas.Census(image, usual_backgrounds).swatches, sizes, usual_backgrounds)
}

fn palette_of(pixels: [Color], size: Size) -> Set<Color> { Set.of(palettes_of(pixels, [size])[0]) }

fn gray(level: u8, alpha: u8 = 255) -> Color { rgba(level, level, level, alpha) }

test "with room enough, the palette has exactly the picture's colors" (
  width: SmallSide,
  height: SmallSide,
  paints: List<Paint>,
) {
  pixels = painted(width, height, paints).pixels
  expected = pixels.map(color => if color.alpha == 0 { clear } else { color })
  expect palette_of(pixels, 256) == Set.of(expected)
}

test "even the smallest palette has a clear entry and a solid one" {
  pixels = [gray(9, 0), gray(9, 1), gray(9, 253), gray(9)]
  expect palette_of(pixels, 2) == Set.of([clear, gray(9, 127), gray(9)])
}

test "near colors share an entry, which leans toward the commoner one" {
  pixels = [gray(10), gray(10), gray(10), gray(14), gray(200)]
  expect palette_of(pixels, 2) == Set.of([gray(11), gray(200)])
}

test "colors that only one background tells apart get their own entries" {
  // On white the two glows look the same, and on the dark background the two shadows do.
  pixels = [gray(255, 40), gray(255, 200), gray(26, 40), gray(26, 200), gray(26, 202)]
  expect palette_of(pixels, 4)
    == Set.of([gray(255, 40), gray(255, 200), gray(26, 40), gray(26, 201)])
}

test "there are no more palettes once the colors run out" {
  pixels = List.filled_by(5, i => gray(u8(i * 50)))
  expect palettes_of(pixels, [2, 4, 8, 16]).map(found => found.size) == [2, 4, 5]
}

test "any picture gets the plain way's palettes" (seed: u32, backgrounds: Backgrounds) {
  image = patchwork(40, 6, seed)
  expect palettes(canvas.Census(image, backgrounds).swatches, [4, 16, 64], backgrounds)
    == plain_palette.palettes(image.pixels, [4, 16, 64], backgrounds)
}

expect List.filled_by(256, alpha => over_255(F64(alpha)))
  == List.filled_by(256, alpha => F64(alpha) / 255.0)
