// Pictures for the tests of several modules.

import random
import ./looks { Rgb }
import ./picture { Color, Picture, Side, clear, rgba }

pub type SmallSide = Int where 1 <= it <= 12

// Generated colors are seldom fully clear or solid, or equal to their neighbors, so this names
// those.
pub type Paint = hidden(u8) | solid(u8, u8, u8) | tinted(Color) | same_as_last

// Fills a picture with the paints, over and over.
pub fn painted(width: SmallSide, height: SmallSide, paints: [Paint]) -> Picture {
  var pixels = List<Color>()
  for i in 0..width * height {
    paint = if paints.is_empty() { Paint.same_as_last } else { paints[i % paints.size] }
    pixels.push(match paint {
      :hidden(level) => rgba(level, ~level, level, 0)
      :solid(red, green, blue) => rgba(red, green, blue, 255)
      :tinted(color) => color
      :same_as_last => pixels.last() else clear
    })
  }

  Picture { width, height, pixels }
}

// A solid disc of smooth color with a little grain, which fades out to a clear margin.
pub fn badge(side: Side) -> Picture {
  pixels = List.filled_by(side * side, i => {
    (x, y) = (i % side * 255 / side, i / side * 255 / side)
    from_center = ((x - 128) * (x - 128) + (y - 128) * (y - 128)).isqrt()
    rgba(u8(x / 2 + i * i % 7), u8(y / 2), 200, u8(((120 - from_center) * 6).clamp(0, 255)))
  })

  Picture { width: side, height: side, pixels }
}

// Overlapping patches of flat, shaded, grainy, see-through and clear paint, with hard edges.
pub fn patchwork(width: Side, height: Side, seed: u32) -> Picture {
  var rng = random.new(seed), pixels = List.filled(width * height, clear)
  for _ in 0..1 + rng.below(12) {
    (left, top, lean) = (rng.below(width), rng.below(height) - 2, rng.below(5) - 2)
    across = 1 + rng.below(if rng.below(2) == 0 { 4 } else { width })
    first = List.filled_by(4, _ => rng.below(256))
    slopes = List.filled_by(4, _ => rng.below(9) - 4)
    (steepness, grain, opacity) = (rng.below(3), [1, 1, 3, 30][rng.below(4)], rng.below(6))
    for y in max(top, 0)..min(top + 3 + rng.below(height), height) {
      for x in max(left + lean * y, 0)..min(left + lean * y + across, width) {
        levels = List.filled_by(4, channel => {
          level = first[channel] + slopes[channel] * steepness * (x - left + y) + rng.below(grain)
          u8(level.clamp(0, 255))
        })

        alpha: u8 = if opacity == 0 { 0 } else if opacity < 3 { levels[3] } else { 255 }
        pixels[y * width + x] = rgba(levels[0], levels[1], levels[2], alpha)
      }
    }
  }

  Picture { width, height, pixels }
}

pub fn flatten(image: Picture, background: Rgb) -> Picture {
  pixels = image.pixels.map(color => {
    shown = looks.shown_on(color, background)
    rgba(shown.red, shown.green, shown.blue, 255)
  })

  Picture { width: image.width, height: image.height, pixels }
}
