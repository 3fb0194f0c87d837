import ./looks { usual_backgrounds }
import ./picture { rgba }
import ./png/decode { decode }
import ./samples { Paint, SmallSide, badge, painted }

fn best(image: Picture, cap: Int, max_error: Level) -> Draft {
  best_draft(image, Limits { cap, max_error }, usual_backgrounds)
}

fn smallest_size(image: Picture, cap: Int, max_error: Level) -> Int {
  _ = best(image, cap, max_error) catch refusal { return refusal.smallest }
  panic("it wasn't refused")
}

test "a larger cap is spent on less error" {
  tight = best(badge(32), 500, 30)
  loose = best(badge(32), 750, 30)
  expect 450 < tight.file.size <= 500 and 675 < loose.file.size <= 750
  expect loose.error < tight.error
}

test "a looser error limit reaches a smaller size" {
  expect smallest_size(badge(32), 0, 12) < smallest_size(badge(32), 0, 6)
}

test "the size that a refusal names is the lowest cap that's accepted" (
  width: SmallSide,
  height: SmallSide,
  paints: List<Paint>,
  max_error: u8,
) {
  image = painted(min(width, 6), min(height, 4), paints)
  limit = Level.units(Int(max_error) * 20)
  smallest = smallest_size(image, 0, limit)
  expect smallest_size(image, smallest - 1, limit) == smallest
  expect best(image, smallest, limit).file.size <= smallest
}

test "a picture that fits in full color loses nothing, whatever error is allowed" {
  pixels = List.filled_by(32 * 32, i => rgba(u8(i % 32 * 8), u8(i / 32 * 8), 0, 255))
  image = Picture { width: 32, height: 32, pixels }
  expect decode(best(image, each(200, 5000), each(1, 50)).file) == image
}
