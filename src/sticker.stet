// Fits a sticker, and keeps the promises that are made to the artist.

import ./formula
import ./looks { Backgrounds, Errors, Level, Rgb }
import ./picture { Color, Picture, clear, is_same_shape, keeps_opacities }
import ./png/decode { decode }
import ./png/encode
import ./search { Draft }
import ./trials { Limits }

// `picture` is what a reader gets from `file`.
pub type Sticker {
  pub readonly file: List<u8>,
  pub readonly picture: Picture,
  pub readonly errors: Errors,
}

// `smallest` meets all but the cap. It's the smallest such sticker that the search made.
pub data Refused { smallest: Sticker }

// `cores` is how many to keep busy.
pub fn fit(
  take original: Picture,
  limits: Limits,
  backgrounds: Backgrounds,
  cores: Size = 1,
) -> Sticker fails Refused {
  claim if succeeds {
    result.file.size <= limits.cap and result.is_true_to(original, limits.max_error, backgrounds)
  }

  claim if succeeds {
    result.errors
      == looks.errors(without_hidden_colors(original).pixels, result.picture.pixels, backgrounds)
  }

  claim if fails Refused(refusal) {
    refusal.smallest.file.size > limits.cap
      and refusal.smallest.is_true_to(original, limits.max_error, backgrounds)
  }

  claim if search.fits_in_full_color(without_hidden_colors(original), limits.cap) { succeeds }

  // Only a bug in the PNG writer or reader can trip the last check, and none in the search.
  claim before misread(file, _) { not reads_back(file) }

  proof hidden_colors_are_not_judged(original, limits.max_error, backgrounds)
  image = without_hidden_colors(original)
  best = search.best_draft(image, limits, backgrounds, cores) catch search.Refused { smallest } {
    fail Refused { smallest: read_back(smallest, image, limits.max_error, backgrounds) }
  }

  read_back(best, image, limits.max_error, backgrounds)
}

// Whether its file shows a picture of the original's size, with its clear and solid pixels, and
// within the error limit.
pub spec fn Sticker.is_true_to(
  self,
  original: Picture,
  max_error: Level,
  backgrounds: Backgrounds,
) -> Bool {
  opaque

  decode(@file) returns shown
    and shown == @picture
    and is_same_shape(original, @picture)
    and formula.is_average(@errors.average, original.pixels, @picture.pixels, backgrounds)
    and @errors.average <= max_error
}

proof fn hidden_colors_are_not_judged(
  original: Picture,
  max_error: Level,
  backgrounds: Backgrounds,
) {
  claim every sticker: Sticker {
    if sticker.is_true_to(without_hidden_colors(original), max_error, backgrounds) {
      sticker.is_true_to(original, max_error, backgrounds)
    }
  }

  (all, visible) = (original.pixels, without_hidden_colors(original).pixels)
  prove formula.visible(visible) == formula.visible(all)
  prove every changed: List<Color> {
    if changed.size == all.size {
      formula.total(visible, changed, backgrounds, all.size)
        == formula.total(all, changed, backgrounds, all.size)
    }
  }
}

// Pictures that differ only under their clear pixels get the same sticker, or the same refusal,
// on any numbers of cores.
pub proof fn hidden_colors_and_cores_change_nothing(
  a: Picture,
  b: Picture,
  limits: Limits,
  backgrounds: Backgrounds,
  a_cores: Size,
  b_cores: Size,
) {
  require a.width == b.width, a.height == b.height
  require every i, color in a.pixels {
    color == b.pixels[i] or (color.alpha == 0 and b.pixels[i].alpha == 0)
  }

  claim if outcome(a, limits, backgrounds, a_cores) returns first {
    if outcome(b, limits, backgrounds, b_cores) returns second { first == second }
  }

  prove without_hidden_colors(a) == without_hidden_colors(b)

  search.cores_change_nothing(without_hidden_colors(a), limits, backgrounds, a_cores, b_cores)
}

type Outcome = fitted(Sticker) | refused(Refused)

fn outcome(original: Picture, limits: Limits, backgrounds: Backgrounds, cores: Size) -> Outcome {
  :fitted(fit(original, limits, backgrounds, cores) catch refusal { return :refused(refusal) })
}

fn without_hidden_colors(take image: Picture) -> Picture {
  claim result.width == image.width, result.height == image.height
  claim result.pixels == image.pixels.map(color => if color.alpha == 0 { clear } else { color })

  Picture { width, height, pixels } = take image
  var visible = take pixels
  for edit color in visible {
    if color.alpha == 0 { color = clear }
  }

  Picture { width, height, pixels: visible }
}

// The writer isn't proved, so the file is read back and judged afresh.
fn read_back(
  take draft: Draft,
  image: Picture,
  max_error: Level,
  backgrounds: Backgrounds,
) -> Sticker {
  claim before misread(file, _) {
    if draft.is_sound(image, backgrounds) and draft.error <= max_error { not reads_back(file) }
  }

  claim result.file == draft.file and result.is_true_to(image, max_error, backgrounds)
  claim result.errors == looks.errors(image.pixels, result.picture.pixels, backgrounds)

  Draft { file, error } = take draft
  fitted = decode(file) catch _ { misread(file, "the fitted file can't be read back") }
  if not keeps_shape(image, fitted) {
    misread(file, "the fitted sticker lost a clear or solid pixel")
  }

  errors = looks.errors(image.pixels, fitted.pixels, backgrounds)
  proof if reads_back(file) and trials.is_sound(file, error, image, backgrounds) {
    prove formula.is_average(error, image.pixels, fitted.pixels, backgrounds)
    total = formula.total(image.pixels, fitted.pixels, backgrounds, image.pixels.size)
    formula.has_one_root(error, errors.average, total, max(formula.visible(image.pixels), 1))
  }

  if errors.average > max_error { misread(file, "the fitted sticker is over the error limit") }
  Sticker { file, picture: fitted, errors }
}

fn misread(_file: [u8], message: Str) -> never { panic("{message}") }

spec fn reads_back(file: [u8]) -> Bool {
  every drafted: Picture {
    if encode.is_written_from(file, drafted) { decode(file) returns shown and shown == drafted }
  }
}

fn keeps_shape(original: Picture, fitted: Picture) -> Bool {
  claim result == is_same_shape(original, fitted)

  fitted.width == original.width
    and fitted.height == original.height
    and keeps_opacities(original.pixels, fitted.pixels)
}

// Returns a PNG file of the sticker on this background.
pub fn Sticker.preview(self, background: Rgb) -> List<u8> {
  encode.encode_painted(@picture, color => looks.solid_on(color, background))
}
