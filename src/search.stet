// Looks for the draft with the least error that meets the artist's limits.

part proofs/search

import parallel
import ./bisection { Bisection }
import ./canvas { Canvas, Census }
import ./looks { Backgrounds, Level }
import ./palette
import ./picture { Color, Picture }
import ./png/encode { Filtering }
import ./trials { Limits, Trial }

pub data Draft { file: List<u8>, error: Level }

pub spec fn Draft.is_sound(self, image: Picture, backgrounds: Backgrounds) -> Bool {
  trials.is_sound(@file, @error, image, backgrounds)
}

// `smallest` is the smallest draft that was within the error limit.
pub data Refused { smallest: Draft }

// A large palette sheds entries as bits get dearer, but starting smaller often does better still.
const palette_sizes: [Size; 6] = [4, 16, 32, 64, 128, 256]

// `cores` only decides how many drafts are made ahead of need, and never changes the answer.
pub fn best_draft(image: Picture, limits: Limits, backgrounds: Backgrounds, cores: Size) -> Draft
    fails Refused {
  claim if succeeds {
    result.file.size <= limits.cap
      and result.error <= limits.max_error
      and result.is_sound(image, backgrounds)
  }

  claim if fails Refused(refusal) {
    refusal.smallest.file.size > limits.cap
      and refusal.smallest.error <= limits.max_error
      and refusal.smallest.is_sound(image, backgrounds)
  }

  claim if fits_in_full_color(image, limits.cap) { succeeds and result.error <= 0 }

  best_of(contenders(image, limits, backgrounds, cores), limits)
}

fn best_of(tried: [Draft], limits: Limits) -> Draft fails Refused {
  spec good = tried.filter(draft => draft.error <= limits.max_error)
  claim succeeds == good.any(draft => draft.file.size <= limits.cap)
  claim if succeeds {
    good.has(result)
      and result.file.size <= limits.cap
      and every draft in good { draft.file.size > limits.cap or result.error <= draft.error }
  }

  claim if fails Refused(refusal) {
    good.has(refusal.smallest)
      and every draft in good { refusal.smallest.file.size <= draft.file.size }
  }

  good_enough = tried.filter(draft => draft.error <= limits.max_error)
  fitting = good_enough.filter(draft => draft.file.size <= limits.cap)
  if fitting.min_by(draft => (draft.error, draft.file.size)) is some(best) { return best }
  smallest = good_enough.min_by(draft => draft.file.size) else panic("full color has no error")
  fail Refused { smallest }
}

// A trial, with what it takes to make it again.
data Attempt { source: Source, trial: Trial }
type Source = full_color(Filtering) | palette(List<Color>)

fn Attempt.draft(self) -> Draft? {
  :written(file) = @trial.outcome else return none
  Draft { file, error: @trial.error }
}

pub spec fn fits_in_full_color(image: Picture, cap: Int) -> Bool {
  opaque

  any filtering: Filtering {
    encode.encode_full_color(image, filtering, cap) returns file and file.size <= cap
  }
}

spec fn has_exact(drafts: [Draft], cap: Int) -> Bool {
  any draft in drafts { draft.error == 0 and draft.file.size <= cap }
}

spec fn exact_one_fits(attempts: [Attempt], cap: Int) -> Bool {
  any attempt in attempts { attempt.trial.error == 0 and attempt.fits(cap) }
}

spec fn are_sound(attempts: [Attempt], image: Picture, backgrounds: Backgrounds) -> Bool {
  every attempt in attempts { attempt.trial.is_sound(image, backgrounds) }
}

fn Attempt.fits(self, cap: Int) -> Bool { @trial.outcome is :written(file) and file.size <= cap }

// Returns every draft that might be the best one to fit, or if none fits, the smallest one.
fn contenders(
  image: Picture,
  limits: Limits,
  backgrounds: Backgrounds,
  cores: Size,
) -> List<Draft> {
  claim if fits_in_full_color(image, limits.cap) { has_exact(result, limits.cap) }
  claim every draft in result { draft.is_sound(image, backgrounds) }

  (exact, searched) = first_attempts(image, limits, backgrounds, cores)
  gather(searched, exact, image, limits, backgrounds)
}

// Tries full color, and then the palettes unless none could do better.
fn first_attempts(
  image: Picture,
  limits: Limits,
  backgrounds: Backgrounds,
  cores: Size,
) -> (List<Attempt>, Searched?) {
  claim if fits_in_full_color(image, limits.cap) { exact_one_fits(result.0, limits.cap) }
  claim are_sound(result.0, image, backgrounds)
  claim if result.1 is some(searched) { are_sound(searched.attempts, image, backgrounds) }

  if not seems_roomy(image, limits.cap) {
    (exact, searched) = try_side_by_side(image, limits, backgrounds, cores)
    return (exact, searched)
  }

  exact = try_full_colors(image, limits.cap)
  fewest_colors = colors_to_compete(exact, image, limits.cap, backgrounds)
  if fewest_colors > encode.max_colors { return (exact, none) }
  (exact, search_palettes(image, fewest_colors, limits, backgrounds, cores))
}

fn try_side_by_side(
  image: Picture,
  limits: Limits,
  backgrounds: Backgrounds,
  cores: Size,
) -> (List<Attempt>, Searched) {
  claim try_full_colors(image, limits.cap) returns _, result.0 == try_full_colors(image, limits.cap)
  claim search_palettes(image, 0, limits, backgrounds, cores) returns _
  claim identical(result.1, search_palettes(image, 0, limits, backgrounds, cores))

  parallel.both_complete(
    () => try_full_colors(image, limits.cap),
    () => search_palettes(image, 0, limits, backgrounds, cores),
  )
}

fn any_fits(attempts: [Attempt], cap: Int) -> Bool { attempts.any(attempt => attempt.fits(cap)) }

// A sticker that fits in full color has no need to lose anything. Then only a palette with an entry
// for each of its looks could do better, by being as exact and smaller.
fn colors_to_compete(exact: [Attempt], image: Picture, cap: Int, backgrounds: Backgrounds) -> Int {
  if not any_fits(exact, cap) { return 0 }
  looks.count_looks(image.pixels, backgrounds, encode.max_colors + 1)
}

fn gather(
  take searched: Searched?,
  exact: [Attempt],
  image: Picture,
  limits: Limits,
  backgrounds: Backgrounds,
) -> List<Draft> {
  claim if exact_one_fits(exact, limits.cap) { has_exact(result, limits.cap) }
  claim if are_sound(exact, image, backgrounds)
      and (if searched is some(palettes) { are_sound(palettes.attempts, image, backgrounds) }) {
    every draft in result { draft.is_sound(image, backgrounds) }
  }

  some(Searched { census, attempts }) = take searched else return drafts_of(exact)
  all = attempts + exact
  if any_fits(all, limits.cap) { return drafts_of(all) }
  canvas = Canvas { image, backgrounds, census }
  finished = finish_smallest(canvas, all, limits.max_error)
  drafts_of(finished + below_smallest(canvas, finished, limits.max_error))
}

fn drafts_of(attempts: [Attempt]) -> List<Draft> { attempts.filter_map(attempt => attempt.draft()) }

// Stops at the first file that fits.
fn try_full_colors(image: Picture, cap: Int) -> List<Attempt> {
  claim if fits_in_full_color(image, cap) { exact_one_fits(result, cap) }
  claim every backgrounds: Backgrounds { are_sound(result, image, backgrounds) }

  var attempts = List<Attempt>()
  for filtering in Filtering.all {
    trial = trials.try_full_color(image, filtering, cap)
    attempts.push(Attempt { source: :full_color(filtering), trial })
    if any_fits(attempts, cap) { break }
  }

  attempts
}

// A refusal names the smallest size, so whatever might have that has to be finished after all.
fn finish_smallest(canvas: Canvas, attempts: [Attempt], max_error: Level) -> List<Attempt> {
  claim if are_sound(attempts, canvas.image, canvas.backgrounds) {
    are_sound(result, canvas.image, canvas.backgrounds)
  }

  var finished = attempts.filter(attempt => attempt.trial.outcome is :written(_))
  for attempt in attempts.sorted_by(attempt => attempt.trial.least_size()) {
    :abandoned(at_least) = attempt.trial.outcome else continue
    smallest = smallest_size(finished)
    if smallest is some(size) and at_least >= size { break }
    trial = match attempt.source {
      :full_color(filtering) => trials.try_full_color(canvas.image, filtering, smallest)
      :palette(colors) =>
        trials.try_palette(canvas, colors, attempt.trial.step, max_error, _ => smallest)
    }

    if trial.outcome is :written(_) { finished.push(Attempt { source: attempt.source, trial }) }
  }

  finished
}

// If the cap were the smallest size so far, that draft would fit, and its bisection would go on to
// lower prices. Now and then one of those gives a smaller file, so they're tried before refusing.
fn below_smallest(canvas: Canvas, finished: [Attempt], max_error: Level) -> List<Attempt> {
  claim are_sound(result, canvas.image, canvas.backgrounds)

  cap = smallest_size(finished) else return []
  limits = Limits { cap, max_error }
  var more = List<Attempt>()
  for attempt in finished {
    :palette(colors) = attempt.source else continue
    if not attempt.fits(cap) { continue }
    var rest = Bisection.below(attempt.trial.step)
    while not rest.is_done() {
      invariant every trial: Trial {
        if rest.has(trial) { trial.is_sound(canvas.image, canvas.backgrounds) }
      }

      rest.add(trials.try_step(canvas, colors, rest.next_step(), limits), limits)
    }

    more.append(attempts_along(rest.path, colors))
  }

  more
}

fn smallest_size(finished: [Attempt]) -> Int? {
  finished.map(attempt => attempt.trial.least_size()).min()
}

// Full color takes about a byte for each pixel that's unlike those before and above it. A wrong
// guess only wastes time.
fn seems_roomy(image: Picture, cap: Int) -> Bool {
  claim never panics

  var unlike = 0
  for at in image.width..image.pixels.size {
    color = image.pixels[at].packed()
    unlike += Int(
      (color != image.pixels[at - 1].packed()) & (color != image.pixels[at - image.width].packed())
    )
  }

  cap >= unlike
}

data Searched { census: Census, attempts: List<Attempt> }

fn search_palettes(
  image: Picture,
  fewest_colors: Int,
  limits: Limits,
  backgrounds: Backgrounds,
  cores: Size,
) -> Searched {
  claim are_sound(result.attempts, image, backgrounds)

  canvas = Canvas(image, backgrounds)
  palettes = palettes_for(canvas, fewest_colors)
  attempts = attempts_along_all(bisect(canvas, palettes, limits, cores), palettes)
  Searched { census: take canvas.census, attempts }
}

fn palettes_for(canvas: Canvas, fewest_colors: Int) -> List<List<Color>> {
  palette.palettes(canvas.census.swatches, palette_sizes, canvas.backgrounds)
    .filter(colors => colors.size >= fewest_colors)
}

fn attempts_along_all(paths: [List<Trial>], palettes: [List<Color>]) -> List<Attempt> {
  require paths.size == palettes.size

  claim every attempt in result {
    any path in paths { path.has(attempt.trial) }
  }

  var attempts = List<Attempt>()
  for number, path in paths { attempts.append(attempts_along(path, palettes[number])) }
  attempts
}

fn attempts_along(path: [Trial], colors: [Color]) -> List<Attempt> {
  path.map(trial => Attempt { source: :palette(colors), trial })
}

data Recipe { palette: Int, step: Int }

// Takes all of the palettes' bisections forward together, and returns their paths.
fn bisect(
  canvas: Canvas,
  palettes: [List<Color>],
  limits: Limits,
  cores: Size,
) -> List<List<Trial>> {
  claim result.size == palettes.size
  claim every number, path in result { is_path_for(path, canvas, palettes[number], limits) }

  var bisections = List.filled(palettes.size, Bisection())
  while bisections.any(each_one => not each_one.is_done()) {
    invariant are_on_course(bisections, canvas, palettes, limits)

    recipes = next_recipes(bisections, cores, limits)
    made = parallel.map(recipes, recipe => {
      trials.try_step(canvas, palettes[recipe.palette], recipe.step, limits)
    })

    prove every i, trial in made {
      is_made_from(trial, canvas, palettes[recipes[i].palette], limits)
    }

    for i, trial in take made { bisections[recipes[i].palette].add(trial, limits) }
  }

  bisections.map(finished => finished.path)
}

spec fn is_made_from(trial: Trial, canvas: Canvas, colors: [Color], limits: Limits) -> Bool {
  trials.try_step(canvas, colors, trial.step, limits) returns _
    and trials.try_step(canvas, colors, trial.step, limits) == trial
}

spec fn is_path_for(path: [Trial], canvas: Canvas, colors: [Color], limits: Limits) -> Bool {
  bisection.is_whole(path, limits)
    and every trial in path { is_made_from(trial, canvas, colors, limits) }
}

spec fn are_on_course(
  bisections: [Bisection],
  canvas: Canvas,
  palettes: [List<Color>],
  limits: Limits,
) -> Bool {
  bisections.size == palettes.size and every number, one in bisections {
    one.is_on_course(limits) and every trial: Trial {
      if one.has(trial) { is_made_from(trial, canvas, palettes[number], limits) }
    }
  }
}

// Has each bisection's next step, and guesses at later ones until there are `at_once` in all. The
// largest palettes come first, since they take longest.
fn next_recipes(bisections: [Bisection], at_once: Size, limits: Limits) -> List<Recipe> {
  var unfinished = bisections.count(bisection => not bisection.is_done()), recipes = List<Recipe>()
  for number, bisection in reverse bisections {
    if bisection.is_done() { continue }
    share = max(at_once - recipes.size, 1).ceil_div(unfinished)
    for step in bisection.next_steps(share, limits) {
      recipes.push(Recipe { palette: number, step })
    }

    unfinished -= 1
  }

  // The first steps take little time but for compressing, so the likeliest next one joins them.
  if at_once > 1 and recipes.first() is some(Recipe { palette: largest, step: 0 }) {
    recipes.insert(0, Recipe { palette: largest, step: bisection.second_step })
  }

  recipes
}
