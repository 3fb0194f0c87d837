import random
import ./drafts
import ./looks { usual_backgrounds }
import ./picture { rgba }
import ./png/decode { decode }
import ./samples { Paint, SmallSide, badge, painted }
import ./trials { bit_price }

fn best(image: Picture, cap: Int, max_error: Level, cores: Size = 4) -> Draft {
  best_draft(image, Limits { cap, max_error }, usual_backgrounds, cores)
}

fn refused_size(image: Picture, cap: Int, max_error: Level) -> Int {
  _ = best(image, cap, max_error) catch refusal { return refusal.smallest.file.size }
  panic("it wasn't refused")
}

test "a larger cap is spent on less error" {
  tight = best(badge(32), 500, 30)
  loose = best(badge(32), 750, 30)
  expect 450 < tight.file.size <= 500 and 675 < loose.file.size <= 750
  expect loose.error < tight.error
}

test "a looser error limit reaches a smaller size" {
  expect refused_size(badge(32), 0, 12) < refused_size(badge(32), 0, 6)
}

test "the size that a refusal names is the lowest cap that's accepted" (
  width: SmallSide,
  height: SmallSide,
  paints: List<Paint>,
  max_error: u8,
) {
  image = painted(min(width, 6), min(height, 4), paints)
  limit = Level.units(Int(max_error) * 20)
  smallest = refused_size(image, 0, limit)
  expect refused_size(image, smallest - 1, limit) == smallest
  expect best(image, smallest, limit).file.size == smallest
}

test "a picture that fits in full color loses nothing, whatever error is allowed" {
  pixels = List.filled_by(32 * 32, i => rgba(u8(i % 32 * 8), u8(i / 32 * 8), 0, 255))
  image = Picture { width: 32, height: 32, pixels }
  expect decode(best(image, each(200, 5000), each(1, 50)).file) == image
}

test "flat art that only fits without filters loses nothing" {
  // There are too many colors for a palette, and each one comes back in other company.
  colors = List.filled_by(300, i => rgba(u8(i % 256), u8(i * i % 251), u8(i / 256), 255))
  var rng = random.new(1)
  pixels = List.filled_by(48 * 48, _ => colors[rng.below(300)])
  image = Picture { width: 48, height: 48, pixels }
  expect Set.of(pixels).size > encode.max_colors
  cap = encode.encode_full_color(image, :unfiltered).size
  expect cap < encode.encode_full_color(image, :filtered).size
  expect decode(best(image, cap, 50).file) == image
  expect refused_size(image, cap - 1, 0) == cap
}

test "a grainy glow of one color loses nothing in a palette" {
  var rng = random.new(5)
  pixels = List.filled_by(48 * 48, _ => rgba(188, 143, 143, u8(1 + rng.below(255))))
  image = Picture { width: 48, height: 48, pixels }

  // A palette file has about a byte for each pixel, and four for each entry.
  expect best(image, 48 * 48 + 4 * 255 + 200, 0).error == 0
}

// The plain search, which finishes every draft of every palette. It gives those that are within the
// error limit.
fn plain_drafts(image: Picture, limits: Limits) -> List<Draft> {
  canvas = Canvas(image, usual_backgrounds)
  var tried = List<Draft>()
  for colors in palette.palettes(
    canvas.census.swatches,
    [4, 16, 32, 64, 128, 256],
    canvas.backgrounds,
  ) {
    var low = 0, high = 256
    while low < high {
      step = if low == 0 { 0 } else { (low + high) / 2 }
      indexed = drafts.quantize(canvas, colors, bit_price(step))
      file = encode.encode_indexed(indexed)
      error = looks.errors(image.pixels, decode(file).pixels, usual_backgrounds).average
      if error <= limits.max_error and file.size > limits.cap {
        low = step + 1
      } else {
        high = step
      }

      tried.push(Draft { file, error })
    }
  }

  for filtering in Filtering.all {
    file = encode.encode_full_color(image, filtering)
    fits = file.size <= limits.cap
    tried.push(Draft { file, error: 0 })
    if fits { break }
  }

  tried.filter(draft => draft.error <= limits.max_error)
}

fn least_size(tried: [Draft]) -> Int { tried.map(draft => draft.file.size).min() else never }

// Gives the best draft that fits, if there is one, and the smallest size within the error limit.
fn plain_search(image: Picture, limits: Limits) -> (Draft?, Int) {
  var tried = plain_drafts(image, limits)
  if least_size(tried) > limits.cap {
    tried.append(plain_drafts(image, Limits { ..limits, cap: least_size(tried) }))
  }

  fitting = tried.filter(draft => draft.file.size <= limits.cap)
  (fitting.min_by(draft => (draft.error, draft.file.size)), least_size(tried))
}

fn expect_plain_answer(image: Picture, cap: Int, max_error: Level) {
  match plain_search(image, Limits { cap, max_error }) {
    (some(draft), _) => expect best(image, cap, max_error) == draft
    (none, smallest) => expect refused_size(image, cap, max_error) == smallest
  }
}

test "a sticker gets the plain search's answer" {
  expect_plain_answer(badge(20), each(100, 450, 5000), 12)
}

test "any picture gets the plain search's answer" (
  width: SmallSide,
  paints: List<Paint>,
  cap: u8,
  max_error: u8,
) {
  expect_plain_answer(painted(width, 3, paints), cap, Level.units(Int(max_error) * 20))
}

test "the number of cores doesn't change the answer" {
  expect best(badge(20), 400, 12, each(2, 4, 64)) == best(badge(20), 400, 12, 1)
}

test "a cap isn't refused when a slightly larger one would give a file that meets it" {
  expect least_size(plain_drafts(badge(14), Limits { cap: 0, max_error: 30 })) == 131
  expect best(badge(14), 127, 30).file.size == 127
  expect_plain_answer(badge(14), each(130, 131), 30)
  expect refused_size(badge(14), 126, 30) == 127
}
