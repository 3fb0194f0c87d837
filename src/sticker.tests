import ./looks { usual_backgrounds }
import ./picture { rgba }
import ./samples { Paint, SmallSide, badge, flatten, painted }

test "any picture is fitted at its smallest size, on any backgrounds" (
  width: SmallSide,
  paints: List<Paint>,
  max_error: u8,
  backgrounds: Backgrounds,
) {
  image = painted(width, 2, paints)
  limits = Limits { cap: 0, max_error: Level.units(Int(max_error) * 100) }
  :refused(Refused { smallest }) =
    outcome(image, limits, backgrounds, 1) else panic("no file is empty")
  fitted = decode(fit(image, Limits { ..limits, cap: smallest.file.size }, backgrounds).file)
  for i, color in image.pixels {
    if color.alpha is 0 | 255 { expect fitted.pixels[i].alpha == color.alpha }
  }
}

test "a picture of few colors is kept exactly, when there's room" {
  image = painted(9, 9, [:hidden(7), :solid(1, 2, 3), :same_as_last, :tinted(rgba(9, 8, 7, 6))])
  sticker = fit(image, Limits { cap: 1000, max_error: 0 }, usual_backgrounds)
  expect sticker.picture == without_hidden_colors(image)
  expect sticker.errors == Errors { average: 0, worst: 0 }
}

test "hidden colors reach neither a palette file nor a full-color one" {
  limits = each(Limits { cap: 600, max_error: 20 }, Limits { cap: 9000, max_error: 0 })
  var scribbled = badge(24)
  for i, edit color in scribbled.pixels {
    if color.alpha == 0 { color = rgba(u8(i % 256), 77, u8(i % 5), 0) }
  }

  expect fit(scribbled, limits, usual_backgrounds) == fit(badge(24), limits, usual_backgrounds)
}

test "the last check notices a changed shape" {
  (before, after, is_kept) = each((0, 1, false), (255, 254, false), (1, 0, true), (254, 255, true))
  original = painted(2, 1, [:solid(0, 0, 0), :tinted(rgba(0, 0, 0, u8(before)))])
  fitted = painted(2, 1, [:solid(9, 9, 9), :tinted(rgba(0, 0, 0, u8(after)))])
  expect keeps_shape(original, fitted) == is_kept
  expect not keeps_shape(original, Picture { width: 1, height: 2, pixels: original.pixels })
}

test "a preview shows the fitted sticker, and not the original" {
  sticker = fit(badge(24), Limits { cap: 300, max_error: 40 }, usual_backgrounds)
  dark = usual_backgrounds.dark
  expect decode(sticker.preview(dark)) == flatten(decode(sticker.file), dark)
  expect decode(sticker.preview(dark)) != flatten(badge(24), dark)
}
