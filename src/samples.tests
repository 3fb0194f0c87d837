// Pictures for the tests of several modules.

import ./picture { Color, Picture, clear, rgba }

pub type SmallSide = Int where 1 <= it <= 12

// Generated colors are seldom fully clear or solid, or equal to their neighbors, so this names
// those.
pub type Paint = hidden(u8) | solid(u8, u8, u8) | tinted(Color) | same_as_last

// Fills a picture with the paints, over and over.
pub fn painted(width: SmallSide, height: SmallSide, paints: [Paint]) -> Picture {
  var pixels = List<Color>()
  for i in 0..width * height {
    paint = if paints.is_empty() { Paint.same_as_last } else { paints[i % paints.size] }
    pixels.push(match paint {
      :hidden(level) => rgba(level, ~level, level, 0)
      :solid(red, green, blue) => rgba(red, green, blue, 255)
      :tinted(color) => color
      :same_as_last => pixels.last() else clear
    })
  }

  Picture { width, height, pixels }
}
