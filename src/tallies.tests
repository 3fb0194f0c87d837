import ./picture { rgba }
import ./samples { patchwork }

fn expect_plain_tallies(image: Picture, indexes: [u8]) {
  var expected = [Tally(); 256]
  for i, color in image.pixels { expected[indexes[i]].add(color, 1) }
  expect tallies_of(image, indexes) == expected
}

test "the tallies are those of adding one pixel at a time" (width: u8, height: u8, seed: u32) {
  image = patchwork(1 + width % 50, 1 + height % 20, seed)
  expect_plain_tallies(image, image.pixels.map(color => color.green / 40))
}

test "tall columns of the brightest color don't overflow" {
  image = Picture {
    width: 17,
    height: 600,
    pixels: List.filled(17 * 600, rgba(255, 255, 255, 255)),
  }

  expect_plain_tallies(image, List.filled(17 * 600, u8(255)))
}
