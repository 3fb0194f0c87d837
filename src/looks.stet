// How a picture looks on the chat's backgrounds, and how far one picture looks from another.

import cpu/simd512
import ./formula
import ./picture { Color, Opacity, clear, rgba }

pub data Rgb { red: u8, green: u8, blue: u8 }

pub data Backgrounds { light: Rgb, dark: Rgb }

pub const usual_backgrounds = Backgrounds {
  light: Rgb { red: 255, green: 255, blue: 255 },
  dark: Rgb { red: 26, green: 26, blue: 26 },
}

// The eye notices an error in green most, and one in blue least.
pub const channel_weights: [u32; 3] = [3, 4, 2]
pub const total_weight = 9

// An error, in the 255 steps of a color channel. A gray that's off by 3 has an error of 3.
pub type Level = Decimal(2)

// Blends the sRGB values themselves, as phones and browsers do.
pub inline fn shown_on(color: Color, background: Rgb) -> Rgb {
  claim result.red == formula.shown(color.red, background.red, color.alpha)
  claim result.green == formula.shown(color.green, background.green, color.alpha)
  claim result.blue == formula.shown(color.blue, background.blue, color.alpha)
  claim if color.alpha == 0 { result == background }
  claim if color.alpha == 255 {
    result == Rgb { red: color.red, green: color.green, blue: color.blue }
  }

  Rgb {
    red: blend(color.red, background.red, color.alpha),
    green: blend(color.green, background.green, color.alpha),
    blue: blend(color.blue, background.blue, color.alpha),
  }
}

fn blend(front: u8, back: u8, alpha: u8) -> u8 {
  u8((u16(front) * alpha + u16(back) * (255 - alpha) + 127) / 255)
}

pub inline fn solid_on(color: Color, background: Rgb) -> Color {
  shown = shown_on(color, background)
  rgba(shown.red, shown.green, shown.blue, 255)
}

// A color as it's shown on each background, with red in the lowest byte. The top byte of `light` is
// its alpha, and that of `dark` has a bit for its opacity.
pub data Look { light: u32, dark: u32 }

pub fn Look.new(color: Color, backgrounds: Backgrounds) -> Look {
  (light, dark) = (shown_on(color, backgrounds.light), shown_on(color, backgrounds.dark))
  Look {
    light: rgba(light.red, light.green, light.blue, color.alpha).packed(),
    dark: rgba(dark.red, dark.green, dark.blue, u8(1) << Int(color.opacity())).packed(),
  }
}

// Puts a palette entry's index in place of its alpha, and adds the bit for translucent pixels, so
// that it shares a bit with each pixel that may become it.
pub fn Look.as_entry(self, index: u8) -> Look {
  Look {
    light: (@light & 0xff_ffff) | (u32(index) << 24),
    dark: @dark | (u32(1) << (24 + Int(Opacity.translucent))),
  }
}

pub fn Look.opacity(self) -> Opacity { rgba(0, 0, 0, u8(@light >> 24)).opacity() }

// Channels 0 to 2 are on the light background, and 3 to 5 on the dark one.
pub inline fn Look.level(self, channel: Int) -> u8 {
  require 0 <= channel < 6

  u8.wrap((if channel < 3 { @light } else { @dark }) >> (8 * (channel % 3)))
}

pub inline fn weight_of(channel: Int) -> F32 { F32(channel_weights[channel % 3]) }

// Counts the visible pixels that a viewer could tell apart, and stops at `enough`.
pub fn count_looks(pixels: [Color], backgrounds: Backgrounds, enough: Size) -> Size {
  var seen = Set<(Rgb, Rgb)>(), last = clear
  for color in pixels {
    if color == last or color.alpha == 0 { continue }
    last = color
    _ = seen.add((shown_on(color, backgrounds.light), shown_on(color, backgrounds.dark)))
    if seen.size >= enough { break }
  }

  seen.size
}

type SquaredError = u32 where it <= total_weight * 255 * 255

inline fn squared_error_on(background: Rgb, wanted: Color, got: Color) -> SquaredError {
  a = shown_on(wanted, background)
  b = shown_on(got, background)
  channel_weights[0] * squared_gap(a.red, b.red)
    + channel_weights[1] * squared_gap(a.green, b.green)
    + channel_weights[2] * squared_gap(a.blue, b.blue)
}

fn squared_gap(a: u8, b: u8) -> u16 {
  gap = u16(max(a, b) - min(a, b))
  gap * gap
}

// A pixel is judged on whichever background makes it look worse.
pub inline fn squared_error(wanted: Color, got: Color, backgrounds: Backgrounds) -> SquaredError {
  claim result == formula.pixel_error(wanted, got, backgrounds)

  max(
    squared_error_on(backgrounds.light, wanted, got),
    squared_error_on(backgrounds.dark, wanted, got),
  )
}

// `average` is a root mean square. Both are rounded up, so neither ever flatters a sticker.
pub data Errors { average: Level, worst: Level }

// Leaves out the original's clear pixels, so that a wider margin doesn't excuse more damage.
pub fn errors(original: [Color], changed: [Color], backgrounds: Backgrounds) -> Errors {
  require original.size == changed.size

  claim never panics
  claim formula.is_average(result.average, original, changed, backgrounds)

  var sums = ErrorSums {}
  for start in 0..original.size by batch_size {
    invariant sums.is_possible()
    invariant sums.total == formula.total(original, changed, backgrounds, min(start, original.size))
    invariant sums.visible == formula.visible(original[..min(start, original.size)])

    end = min(start + batch_size, original.size)
    sums.add(original[start..end], changed[start..end], backgrounds)
  }

  prove sums.total == formula.total(original, changed, backgrounds, original.size)
  prove sums.visible == formula.visible(original)
  sums.errors()
}

// A batch's squared errors add up within 32 bits, which vectors can hold twice as many of.
pub const batch_size = 256

pub data ErrorSums { total: i128 = 0, worst: SquaredError = 0, visible: Int = 0 }

// No pixel adds more than the largest error.
pub spec fn ErrorSums.is_possible(self) -> Bool {
  0 <= @total <= @visible * total_weight * 255 * 255
}

pub simd fn ErrorSums.add(
  edit self,
  original: [Color],
  changed: [Color],
  backgrounds: Backgrounds,
) {
  require original.size == changed.size, original.size <= batch_size

  claim if (old self).is_possible() { @is_possible() }
  claim @total == old @total + formula.total(original, changed, backgrounds, original.size)
  claim @visible == old @visible + formula.visible(original)

  simd512.enable()
  var total = u32(0), worst = u32(0), visible = u32(0)
  for i, wanted in original {
    invariant total <= visible * total_weight * 255 * 255

    error = if wanted.alpha == 0 { 0 } else { squared_error(wanted, changed[i], backgrounds) }
    total += error
    worst = max(worst, error)
    visible += if wanted.alpha == 0 { 0 } else { 1 }
  }

  @total += total
  @worst = max(@worst, worst)
  @visible += visible
}

pub fn ErrorSums.errors(self) -> Errors {
  claim formula.is_root(result.average, @total, max(@visible, 1))

  Errors { average: level_of(@total, max(@visible, 1)), worst: level_of(@worst, 1) }
}

fn level_of(total: i128, pixels: Size) -> Level {
  require pixels > 0, 0 <= total <= i128(pixels) * total_weight * 255 * 255

  claim formula.is_root(result, total, pixels)

  divisor = i128(pixels) * total_weight
  square = Int((total * 100 * 100 + divisor - 1) / divisor)
  root = square.isqrt()
  Level.units(if root * root < square { root + 1 } else { root })
}
