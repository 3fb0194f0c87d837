// Makes one file for the search to consider, or finds that it isn't worth finishing.

import ./canvas { Canvas }
import ./drafts
import ./formula
import ./looks { Backgrounds, Level }
import ./picture { Color, Picture, is_same_shape }
import ./png/encode { Filtering }
import ./zlib/deflate { TooLarge }

pub data Limits { cap: Int, max_error: Level } where max_error >= 0

// The prices of a bit that are tried, by step. The first is 0, and the rest run from 1/8 to 2^18.
pub const price_steps = 256

pub fn bit_price(step: Int) -> F64 {
  if step == 0 { 0.0 } else { (F64(step) / 12.0 - 3.0).exp2() }
}

// A draft that's over the error limit, or has lost a clear or a solid pixel, is never compressed.
// One that's `abandoned` is known to have at least that many bytes, which is over the cap.
pub type Outcome = too_rough | written(List<u8>) | abandoned(Int)

pub data Trial { step: Int, error: Level, outcome: Outcome }

// Whether the file was written from a picture that has the image's shape, and just this error.
pub spec fn is_sound(file: [u8], error: Level, image: Picture, backgrounds: Backgrounds) -> Bool {
  opaque

  any drafted: Picture {
    encode.is_written_from(file, drafted)
      and is_same_shape(image, drafted)
      and formula.is_average(error, image.pixels, drafted.pixels, backgrounds)
  }
}

pub spec fn Trial.is_sound(self, image: Picture, backgrounds: Backgrounds) -> Bool {
  if @outcome is :written(file) { is_sound(file, @error, image, backgrounds) }
}

pub fn Trial.is_too_large(self, limits: Limits) -> Bool {
  match @outcome {
    :too_rough => false
    :written(file) => file.size > limits.cap
    :abandoned(_) => true
  }
}

// The file has this many bytes, if it's written, and otherwise more.
pub fn Trial.least_size(self) -> Int {
  match @outcome {
    :too_rough => 0
    :written(file) => file.size
    :abandoned(at_least) => at_least
  }
}

pub fn try_full_color(image: Picture, filtering: Filtering, limit: Int?) -> Trial {
  claim result.error == 0
  claim if encode.encode_full_color(image, filtering, limit) returns file {
    result.outcome == :written(file)
  }

  claim every backgrounds: Backgrounds { result.is_sound(image, backgrounds) }

  file = encode.encode_full_color(image, filtering, limit) catch TooLarge { at_least } {
    return Trial { step: 0, error: 0, outcome: :abandoned(at_least) }
  }

  prove every backgrounds: Backgrounds { is_sound(file, 0, image, backgrounds) } by {
    formula.unchanged_has_no_error(image.pixels, backgrounds)
  }

  Trial { step: 0, error: 0, outcome: :written(file) }
}

// The trial that a bisection makes at this step.
pub fn try_step(canvas: Canvas, colors: [Color], step: Int, limits: Limits) -> Trial {
  claim result.step == step, result.is_sound(canvas.image, canvas.backgrounds)

  try_palette(canvas, colors, step, limits.max_error, error => {
    // One that's near the error limit may be the smallest, which a refusal would need.
    is_far_from_limit = step == 0 or error.units < limits.max_error.units / 8 * 7
    if is_far_from_limit { limits.cap } else { none }
  })
}

// `limit_for` gives the size past which a draft with that error isn't worth finishing.
pub fn try_palette(
  canvas: Canvas,
  colors: [Color],
  step: Int,
  max_error: Level,
  limit_for: fn(Level) -> Int?,
) -> Trial {
  claim result.step == step, result.is_sound(canvas.image, canvas.backgrounds)

  indexed = drafts.quantize(canvas, colors, bit_price(step))
  error = drafts.error_of(canvas, indexed)
    else return Trial { step, error: 255, outcome: :too_rough }
  if error > max_error { return Trial { step, error, outcome: :too_rough } }
  file = encode.encode_indexed(indexed, limit_for(error)) catch TooLarge { at_least } {
    return Trial { step, error, outcome: :abandoned(at_least) }
  }

  spec drafted = Picture { width: indexed.width, height: indexed.height, pixels: indexed.pixels() }
  prove indexed.shows(drafted)
  prove is_sound(file, error, canvas.image, canvas.backgrounds) by {
    unfold is_sound(file, error, canvas.image, canvas.backgrounds)
  }

  Trial { step, error, outcome: :written(file) }
}
