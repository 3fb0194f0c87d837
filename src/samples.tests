// Pictures for the tests of several modules.

import ./picture { Color, Picture, Side, clear, rgba }

pub type SmallSide = Int where 1 <= it <= 12

// Generated colors are seldom fully clear or solid, or equal to their neighbors, so this names
// those.
pub type Paint = hidden(u8) | solid(u8, u8, u8) | tinted(Color) | same_as_last

// Fills a picture with the paints, over and over.
pub fn painted(width: SmallSide, height: SmallSide, paints: [Paint]) -> Picture {
  var pixels = List<Color>()
  for i in 0..width * height {
    paint = if paints.is_empty() { Paint.same_as_last } else { paints[i % paints.size] }
    pixels.push(match paint {
      :hidden(level) => rgba(level, ~level, level, 0)
      :solid(red, green, blue) => rgba(red, green, blue, 255)
      :tinted(color) => color
      :same_as_last => pixels.last() else clear
    })
  }

  Picture { width, height, pixels }
}

// A solid disc of smooth color with a little grain, which fades out to a clear margin.
pub fn badge(side: Side) -> Picture {
  pixels = List.filled_by(side * side, i => {
    (x, y) = (i % side * 255 / side, i / side * 255 / side)
    from_center = ((x - 128) * (x - 128) + (y - 128) * (y - 128)).isqrt()
    rgba(u8(x / 2 + i * i % 7), u8(y / 2), 200, u8(((120 - from_center) * 6).clamp(0, 255)))
  })

  Picture { width: side, height: side, pixels }
}
