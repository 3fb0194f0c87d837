// Looks for the draft with the least error that meets the artist's limits.

import parallel
import ./canvas { Canvas }
import ./drafts
import ./looks { Backgrounds, Level }
import ./palette
import ./picture { Color, Picture }
import ./png/encode

pub data Limits { cap: Int, max_error: Level } where max_error >= 0

pub data Draft { file: List<u8>, error: Level }

// `smallest` is the size of the smallest draft that was within the error limit.
pub data Refused { smallest: Int }

// A large palette sheds entries as bits get dearer, but starting smaller often does better still.
const palette_sizes: [Size; 6] = [4, 16, 32, 64, 128, 256]

// The prices of a bit that are tried, by step. The first is 0, and the rest run from 1/8 to 2^18.
const price_steps = 256

fn bit_price(step: Int) -> F64 {
  if step == 0 { 0.0 } else { (F64(step) / 12.0 - 3.0).exp2() }
}

pub fn best_draft(image: Picture, limits: Limits, backgrounds: Backgrounds) -> Draft fails Refused {
  tested claim if succeeds {
    result.file.size <= limits.cap and result.error <= limits.max_error
  }

  tested claim if fails Refused(refusal) { refusal.smallest > limits.cap }

  // A sticker that fits in full color has no need to lose anything. Then only a palette with an
  // entry for each of its looks could do better, by being as exact and smaller.
  exact = Draft { file: encode.encode_full_color(image), error: 0 }
  fewest_colors = if exact.file.size <= limits.cap {
    looks.count_looks(image.pixels, backgrounds, encode.max_colors + 1)
  } else {
    0
  }

  good_enough = try_palettes(image, fewest_colors, limits, backgrounds) + [exact]
  fitting = good_enough.filter(draft => draft.file.size <= limits.cap)
  if fitting.min_by(draft => (draft.error, draft.file.size)) is some(best) { return best }
  smallest = good_enough.min_by(draft => draft.file.size) else never
  fail Refused { smallest: smallest.file.size }
}

fn try_palettes(
  image: Picture,
  fewest_colors: Int,
  limits: Limits,
  backgrounds: Backgrounds,
) -> List<Draft> {
  if fewest_colors > encode.max_colors { return [] }
  canvas = Canvas(image, backgrounds)
  palettes = palette.palettes(canvas, palette_sizes).filter(colors => colors.size >= fewest_colors)
  parallel.map(palettes, colors => try_prices(canvas, colors, limits)).flatten()
}

// Bisects for the lowest price that meets both limits, and returns each draft that was within the
// error limit. The others are never compressed.
//
// Until a draft meets both, only the error limit steers this. So a refusal has tried the same
// drafts whatever the cap was, and a sticker is accepted exactly when the cap is at least the size
// that a refusal names.
fn try_prices(canvas: Canvas, colors: [Color], limits: Limits) -> List<Draft> {
  // Step 0 goes first, since it often settles the matter: it fits, or even it has too much error.
  var good_enough = List<Draft>(), low = 0, high = price_steps, step = 0
  while low < high {
    indexed = drafts.quantize(canvas, colors, bit_price(step))
    error = drafts.error_of(canvas, indexed)
    if error > limits.max_error {
      high = step
    } else {
      file = encode.encode_indexed(indexed)
      if file.size > limits.cap { low = step + 1 } else { high = step }
      good_enough.push(Draft { file, error })
    }

    step = (low + high) / 2
  }

  good_enough
}
