// Pictures in memory.

// The channels are sRGB, and aren't multiplied by the alpha.
pub data Color { red: u8, green: u8, blue: u8, alpha: u8 }

pub const clear = Color { red: 0, green: 0, blue: 0, alpha: 0 }

pub fn rgba(red: u8, green: u8, blue: u8, alpha: u8) -> Color { Color { red, green, blue, alpha } }

// Has red in its lowest byte, and alpha in its highest.
pub inline fn Color.packed(self) -> u32 {
  u32(@red) | (u32(@green) << 8) | (u32(@blue) << 16) | (u32(@alpha) << 24)
}

// This is the range that PNG allows.
pub type Side = Int where 1 <= it < 1 << 31

// The pixels are in rows, from the top left.
pub data Picture { width: Side, height: Side, pixels: List<Color> }
  where pixels.size == width * height

pub type Opacity = clear | translucent | solid

pub fn Color.opacity(self) -> Opacity {
  match @alpha {
    0 => :clear
    255 => :solid
    else => :translucent
  }
}

// Whether a pixel of the first kind may be drawn with a color of the second.
pub fn Opacity.may_become(self, other: Opacity) -> Bool { self == :translucent or self == other }

// Whether every clear pixel is still clear, and every solid one still solid.
pub spec fn keeps_clear_and_solid(original: [Color], changed: [Color]) -> Bool {
  changed.size == original.size and every i, color in original {
    if color.alpha == 0 or color.alpha == 255 { changed[i].alpha == color.alpha }
  }
}

pub spec fn is_same_shape(original: Picture, changed: Picture) -> Bool {
  changed.width == original.width
    and changed.height == original.height
    and keeps_clear_and_solid(original.pixels, changed.pixels)
}

pub inline fn keeps_opacities(original: [Color], changed: [Color]) -> Bool {
  require original.size == changed.size

  claim result == keeps_clear_and_solid(original, changed)

  var lost = u32(0)
  for i, color in original {
    invariant (lost == 0) == keeps_clear_and_solid(original[..i], changed[..i])

    alpha = color.packed() >> 24
    lost |= if (alpha == 0) | (alpha == 255) { alpha ^ (changed[i].packed() >> 24) } else { 0 }
  }

  lost == 0
}
