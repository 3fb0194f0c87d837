// Makes one file for the search to consider, or finds that it isn't worth finishing.

import ./canvas { Canvas }
import ./drafts
import ./looks { Level }
import ./picture { Color, Picture }
import ./png/encode { Filtering }
import ./zlib/deflate { TooLarge }

pub data Limits { cap: Int, max_error: Level } where max_error >= 0

// The prices of a bit that are tried, by step. The first is 0, and the rest run from 1/8 to 2^18.
pub const price_steps = 256

pub fn bit_price(step: Int) -> F64 {
  if step == 0 { 0.0 } else { (F64(step) / 12.0 - 3.0).exp2() }
}

// A draft that's over the error limit, or has lost a clear or a solid pixel, is never compressed.
// One that's `abandoned` is known to have at least that many bytes, which is over the cap.
pub type Outcome = too_rough | written(List<u8>) | abandoned(Int)

pub data Trial { step: Int, error: Level, outcome: Outcome }

pub fn Trial.is_too_large(self, limits: Limits) -> Bool {
  match @outcome {
    :too_rough => false
    :written(file) => file.size > limits.cap
    :abandoned(_) => true
  }
}

// The file has this many bytes, if it's written, and otherwise more.
pub fn Trial.least_size(self) -> Int {
  match @outcome {
    :too_rough => 0
    :written(file) => file.size
    :abandoned(at_least) => at_least
  }
}

pub fn try_full_color(image: Picture, filtering: Filtering, limit: Int?) -> Trial {
  file = encode.encode_full_color(image, filtering, limit) catch TooLarge { at_least } {
    return Trial { step: 0, error: 0, outcome: :abandoned(at_least) }
  }

  Trial { step: 0, error: 0, outcome: :written(file) }
}

// The trial that a bisection makes at this step.
pub fn try_step(canvas: Canvas, colors: [Color], step: Int, limits: Limits) -> Trial {
  try_palette(canvas, colors, step, limits.max_error, error => {
    // One that's near the error limit may be the smallest, which a refusal would need.
    is_far_from_limit = step == 0 or error.units < limits.max_error.units / 8 * 7
    if is_far_from_limit { limits.cap } else { none }
  })
}

// `limit_for` gives the size past which a draft with that error isn't worth finishing.
pub fn try_palette(
  canvas: Canvas,
  colors: [Color],
  step: Int,
  max_error: Level,
  limit_for: fn(Level) -> Int?,
) -> Trial {
  indexed = drafts.quantize(canvas, colors, bit_price(step))
  error = drafts.error_of(canvas, indexed)
    else return Trial { step, error: 255, outcome: :too_rough }
  if error > max_error { return Trial { step, error, outcome: :too_rough } }
  file = encode.encode_indexed(indexed, limit_for(error)) catch TooLarge { at_least } {
    return Trial { step, error, outcome: :abandoned(at_least) }
  }

  Trial { step, error, outcome: :written(file) }
}
