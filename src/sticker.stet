// Fits a sticker, and keeps the promises that are made to the artist.

import ./looks { Backgrounds, Errors, Rgb }
import ./picture { Color, Picture, clear }
import ./png/decode { decode }
import ./png/encode
import ./search { Refused }
import ./trials { Limits }

// `picture` is what a reader gets from `file`.
pub type Sticker {
  pub readonly file: List<u8>,
  pub readonly picture: Picture,
  pub readonly errors: Errors,
}

// `cores` is how many to keep busy.
pub fn fit(
  take original: Picture,
  limits: Limits,
  backgrounds: Backgrounds,
  cores: Size = 1,
) -> Sticker fails Refused {
  claim if succeeds {
    result.file.size <= limits.cap and decode(result.file) == result.picture
  }

  claim if succeeds { is_same_shape(original, result.picture) }
  claim if succeeds {
    result.errors.average <= limits.max_error
      and result.errors
        == looks.errors(without_hidden_colors(original).pixels, result.picture.pixels, backgrounds)
  }

  claim if fails Refused(refusal) { refusal.smallest > limits.cap }

  fit_visible(without_hidden_colors(original), limits, backgrounds, cores)
}

// Whether the size is the same, every clear pixel is still clear, and every solid one still solid.
spec fn is_same_shape(original: Picture, fitted: Picture) -> Bool {
  fitted.width == original.width
    and fitted.height == original.height
    and every i, color in original.pixels {
      if color.alpha == 0 or color.alpha == 255 { fitted.pixels[i].alpha == color.alpha }
    }
}

// Pictures that differ only under their clear pixels get the same sticker, or the same refusal.
pub proof fn hidden_colors_change_nothing(
  a: Picture,
  b: Picture,
  limits: Limits,
  backgrounds: Backgrounds,
  cores: Size,
) {
  require a.width == b.width, a.height == b.height
  require every i, color in a.pixels {
    color == b.pixels[i] or (color.alpha == 0 and b.pixels[i].alpha == 0)
  }

  claim if outcome(a, limits, backgrounds, cores) returns first {
    if outcome(b, limits, backgrounds, cores) returns second { first == second }
  }

  prove without_hidden_colors(a) == without_hidden_colors(b)
}

type Outcome = fitted(Sticker) | refused(Refused)

fn outcome(original: Picture, limits: Limits, backgrounds: Backgrounds, cores: Size) -> Outcome {
  :fitted(fit(original, limits, backgrounds, cores) catch refusal { return :refused(refusal) })
}

fn without_hidden_colors(take image: Picture) -> Picture {
  Picture { width, height, pixels } = take image
  var visible = take pixels
  for edit color in visible {
    if color.alpha == 0 { color = clear }
  }

  Picture { width, height, pixels: visible }
}

// The search is trusted with nothing but the size: the file is read back and judged afresh.
fn fit_visible(image: Picture, limits: Limits, backgrounds: Backgrounds, cores: Size) -> Sticker
    fails Refused {
  file = search.best_draft(image, limits, backgrounds, cores).file
  fitted = decode(file) catch _ { panic("the fitted file can't be read back") }
  if not keeps_shape(image, fitted) { panic("the fitted sticker lost a clear or solid pixel") }
  errors = looks.errors(image.pixels, fitted.pixels, backgrounds)
  if errors.average > limits.max_error { panic("the fitted sticker is over the error limit") }
  Sticker { file, picture: fitted, errors }
}

fn keeps_shape(original: Picture, fitted: Picture) -> Bool {
  claim result == is_same_shape(original, fitted)

  if fitted.width != original.width or fitted.height != original.height { return false }
  for i, color in original.pixels {
    if not color.opacity().may_become(fitted.pixels[i].opacity()) { return false }
  }

  true
}

// Returns a PNG file of the sticker on this background.
pub fn Sticker.preview(self, background: Rgb) -> List<u8> {
  encode.encode_painted(@picture, color => looks.solid_on(color, background))
}
