import random
import ./looks { usual_backgrounds }
import ./palette
import ./picture { Picture, clear, rgba }
import ./plain_rows
import ./rows { Prices }
import ./samples { patchwork }

fn expect_plain_choice(image: Picture, colors: [Color]) {
  free = Prices { literals: List.filled(colors.size, F32(0)), run: 0.0, copies: [0.0; 3] }
  expect choose(Canvas(image, usual_backgrounds), colors)
    == plain_rows.choose(image, colors, free, usual_backgrounds, 1 << 18).indexes
}

test "any picture gets what the plain search gives it when bits are free" (seed: u32, size: u8) {
  image = patchwork(1 + seed % 60, 4, seed)
  colors = palette.palettes(
    canvas.Census(image, usual_backgrounds).swatches,
    [min(4 + Int(size), 256)],
    usual_backgrounds,
  )[0]
  expect_plain_choice(image, colors)
}

test "ties are settled as the plain search settles them" (seed: u32) {
  var rng = random.new(seed)
  grays = List.filled_by(40, _ => {
    level = u8(10 + rng.below(5))
    rgba(level, level, level, [u8(0), 1, 254, 255, 255, 255][rng.below(6)])
  })

  var colors = grays[..18].list() + [clear, rgba(10, 10, 10, 255)]
  colors.retain(color => color.red % 2 == 0)
  pixels = grays.flat_map(color => List.filled(1 + rng.below(3), color))
  expect_plain_choice(Picture { width: pixels.size, height: 1, pixels }, colors)
}
