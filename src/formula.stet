// What README.md says that a sticker's error is, for claims to use. It shares no code or constant
// with the code that measures it.

import ./looks { Backgrounds, Level, Rgb }
import ./picture { Color }

// One channel of a color over a background, to the nearest step.
pub spec fn shown(front: Int, back: Int, alpha: Int) -> Int {
  (front * alpha + back * (255 - alpha) + 127) / 255
}

// Nine times the square of a pixel's error on one background.
pub spec fn error_on(background: Rgb, wanted: Color, got: Color) -> Int {
  red = shown(wanted.red, background.red, wanted.alpha) - shown(got.red, background.red, got.alpha)
  green = shown(wanted.green, background.green, wanted.alpha)
    - shown(got.green, background.green, got.alpha)
  blue =
    shown(wanted.blue, background.blue, wanted.alpha) - shown(got.blue, background.blue, got.alpha)
  3 * red * red + 4 * green * green + 2 * blue * blue
}

// The same on whichever background is worse.
pub spec fn pixel_error(wanted: Color, got: Color, backgrounds: Backgrounds) -> Int {
  opaque

  claim result >= 0

  max(error_on(backgrounds.light, wanted, got), error_on(backgrounds.dark, wanted, got))
}

// Adds that up over the pixels before `end` that aren't clear in the original.
pub spec fn total(original: [Color], changed: [Color], backgrounds: Backgrounds, end: Int) -> Int {
  require 0 <= end <= original.size, original.size == changed.size

  range_list(0, end).sum(i => if original[i].alpha == 0 {
    0
  } else {
    pixel_error(original[i], changed[i], backgrounds)
  })
}

pub spec fn visible(pixels: [Color]) -> Int { pixels.count(color => color.alpha != 0) }

// Whether the root mean square of this many pixels' errors is at most `hundredths` / 100.
pub spec fn covers(hundredths: Int, total: Int, pixels: Int) -> Bool {
  total * 100 * 100 <= hundredths * hundredths * 9 * pixels
}

// Whether it's the smallest level that the true one doesn't exceed.
pub spec fn is_root(level: Level, total: Int, pixels: Int) -> Bool {
  level.units >= 0
    and covers(level.units, total, pixels)
    and (level.units == 0 or not covers(level.units - 1, total, pixels))
}

pub spec fn is_average(
  level: Level,
  original: [Color],
  changed: [Color],
  backgrounds: Backgrounds,
) -> Bool {
  original.size == changed.size
    and is_root(
      level,
      total(original, changed, backgrounds, original.size),
      max(visible(original), 1),
    )
}

pub proof fn unchanged_has_no_error(pixels: [Color], backgrounds: Backgrounds) {
  claim is_average(0, pixels, pixels, backgrounds)
}

pub proof fn has_one_root(a: Level, b: Level, total: Int, pixels: Int) {
  require pixels > 0, is_root(a, total, pixels), is_root(b, total, pixels)

  claim a == b
}
