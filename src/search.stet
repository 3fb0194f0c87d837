// Looks for the draft with the least error that meets the artist's limits.

import parallel
import ./bisection { Bisection, Limits, Trial, bit_price }
import ./canvas { Canvas, Census }
import ./drafts
import ./looks { Backgrounds, Level }
import ./palette
import ./picture { Color, Picture }
import ./png/encode { Filtering }
import ./zlib/deflate { TooLarge }

pub data Draft { file: List<u8>, error: Level }

// `smallest` is the size of the smallest draft that was within the error limit.
pub data Refused { smallest: Int }

// A large palette sheds entries as bits get dearer, but starting smaller often does better still.
const palette_sizes: [Size; 6] = [4, 16, 32, 64, 128, 256]

// `cores` only decides how many drafts are made ahead of need, and never changes the answer.
pub fn best_draft(image: Picture, limits: Limits, backgrounds: Backgrounds, cores: Size) -> Draft
    fails Refused {
  claim if succeeds {
    result.file.size <= limits.cap and result.error <= limits.max_error
  }

  claim if fails Refused(refusal) { refusal.smallest > limits.cap }

  tried = contenders(image, limits, backgrounds, cores)
  good_enough = tried.filter(draft => draft.error <= limits.max_error)
  fitting = good_enough.filter(draft => draft.file.size <= limits.cap)
  if fitting.min_by(draft => (draft.error, draft.file.size)) is some(best) { return best }
  smallest = good_enough.min_by(draft => draft.file.size) else panic("full color has no error")
  fail Refused { smallest: smallest.file.size }
}

// A draft that was given up for being over the cap.
data Abandoned { at_least: Int, source: Source }
type Source = full_color(Filtering) | indexed(Recipe)
data Recipe { palette: Int, step: Int }

// Returns every draft that might be the best one to fit, or if none fits, the smallest one.
fn contenders(
  image: Picture,
  limits: Limits,
  backgrounds: Backgrounds,
  cores: Size,
) -> List<Draft> {
  // A sticker that fits in full color has no need to lose anything. Then only a palette with an
  // entry for each of its looks could do better, by being as exact and smaller.
  (exact, searched) = if seems_roomy(image, limits.cap) {
    first = exact_trials(image, limits)
    var fewest_colors = 0
    for (_, trial) in first {
      if trial.outcome is :written(file) and file.size <= limits.cap {
        fewest_colors = looks.count_looks(image.pixels, backgrounds, encode.max_colors + 1)
        if fewest_colors > encode.max_colors { return [Draft { file, error: 0 }] }
      }
    }

    (first, search_palettes(image, fewest_colors, limits, backgrounds, cores))
  } else {
    parallel.both_complete(
      () => exact_trials(image, limits),
      () => search_palettes(image, 0, limits, backgrounds, cores),
    )
  }

  Searched { census, palettes, bisections } = take searched
  canvas = Canvas { image, backgrounds, census }
  var found = List<Draft>(), abandoned = List<Abandoned>()
  for number, bisection in bisections {
    for trial in bisection.path {
      sort_out(
        trial,
        :indexed(Recipe { palette: number, step: trial.step }),
        edit found,
        edit abandoned,
      )
    }
  }

  for (filtering, trial) in exact {
    sort_out(trial, :full_color(filtering), edit found, edit abandoned)
  }

  if found.any(draft => draft.file.size <= limits.cap) { return found }

  // A refusal names the smallest size, so whatever might have that has to be finished after all.
  for unfinished in abandoned.sorted_by(draft => draft.at_least) {
    smallest = found.map(draft => draft.file.size).min()
    if smallest is some(size) and unfinished.at_least >= size { break }
    trial = match unfinished.source {
      :indexed(recipe) =>
        try_step(canvas, palettes[recipe.palette], recipe.step, limits.max_error, _ => smallest)
      :full_color(filtering) => exact_trial(image, filtering, smallest)
    }

    if trial.outcome is :written(file) { found.push(Draft { file, error: trial.error }) }
  }

  found
}

// Full color takes about a byte for each pixel that's unlike those before and above it. A wrong
// guess only wastes time.
fn seems_roomy(image: Picture, cap: Int) -> Bool {
  var unlike = 0
  for at in image.width..image.pixels.size {
    color = image.pixels[at].packed()
    unlike += Int(
      (color != image.pixels[at - 1].packed()) & (color != image.pixels[at - image.width].packed())
    )
  }

  cap >= unlike
}

data Searched { census: Census, palettes: List<List<Color>>, bisections: List<Bisection> }

fn search_palettes(
  image: Picture,
  fewest_colors: Int,
  limits: Limits,
  backgrounds: Backgrounds,
  cores: Size,
) -> Searched {
  canvas = Canvas(image, backgrounds)
  palettes = palette.palettes(canvas.census.swatches, palette_sizes, backgrounds)
    .filter(colors => colors.size >= fewest_colors)

  bisections = bisect(canvas, palettes, limits, cores)
  Searched { census: take canvas.census, palettes, bisections }
}

fn sort_out(
  trial: Trial,
  source: Source,
  edit found: List<Draft>,
  edit abandoned: List<Abandoned>,
) {
  match trial.outcome {
    :too_rough => {}
    :written(file) => found.push(Draft { file, error: trial.error })
    :abandoned(at_least) => abandoned.push(Abandoned { at_least, source })
  }
}

// Stops at the first full-color file that fits.
fn exact_trials(image: Picture, limits: Limits) -> List<(Filtering, Trial)> {
  var trials = List<(Filtering, Trial)>()
  for filtering in Filtering.all {
    trial = exact_trial(image, filtering, limits.cap)
    fits = not trial.is_too_large(limits)
    trials.push((filtering, trial))
    if fits { break }
  }

  trials
}

fn exact_trial(image: Picture, filtering: Filtering, limit: Int?) -> Trial {
  file = encode.encode_full_color(image, filtering, limit) catch TooLarge { at_least } {
    return Trial { step: 0, error: 0, outcome: :abandoned(at_least) }
  }

  Trial { step: 0, error: 0, outcome: :written(file) }
}

// Takes all of the palettes' bisections forward together.
fn bisect(canvas: Canvas, palettes: [List<Color>], limits: Limits, cores: Size) -> List<Bisection> {
  var bisections = List.filled(palettes.size, Bisection())
  loop {
    recipes = next_recipes(bisections, cores, limits)
    if recipes.is_empty() { return bisections }
    trials = parallel.map(recipes, recipe => {
      try_step(canvas, palettes[recipe.palette], recipe.step, limits.max_error, error => {
        // One that's near the error limit may be the smallest, which a refusal would need.
        is_far_from_limit = recipe.step == 0 or error.units < limits.max_error.units / 8 * 7
        if is_far_from_limit { limits.cap } else { none }
      })
    })

    for i, trial in take trials { bisections[recipes[i].palette].add(trial, limits) }
  }
}

// Has each bisection's next step, and guesses at later ones until there are `at_once` in all. The
// largest palettes come first, since they take longest.
fn next_recipes(bisections: [Bisection], at_once: Size, limits: Limits) -> List<Recipe> {
  var unfinished = bisections.count(bisection => not bisection.is_done()), recipes = List<Recipe>()
  for number, bisection in reverse bisections {
    if bisection.is_done() { continue }
    share = max(at_once - recipes.size, 1).ceil_div(unfinished)
    for step in bisection.next_steps(share, limits) {
      recipes.push(Recipe { palette: number, step })
    }

    unfinished -= 1
  }

  // The first steps take little time but for compressing, so the likeliest next one joins them.
  if at_once > 1 and recipes.first() is some(Recipe { palette: largest, step: 0 }) {
    recipes.insert(0, Recipe { palette: largest, step: bisection.second_step })
  }

  recipes
}

// `limit_for` gives the size past which a draft with that error isn't worth finishing.
fn try_step(
  canvas: Canvas,
  colors: [Color],
  step: Int,
  max_error: Level,
  limit_for: fn(Level) -> Int?,
) -> Trial {
  indexed = drafts.quantize(canvas, colors, bit_price(step))
  error = drafts.error_of(canvas, indexed)
  if error > max_error { return Trial { step, error, outcome: :too_rough } }
  file = encode.encode_indexed(indexed, limit_for(error)) catch TooLarge { at_least } {
    return Trial { step, error, outcome: :abandoned(at_least) }
  }

  Trial { step, error, outcome: :written(file) }
}
