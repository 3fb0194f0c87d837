// Why the number of cores never changes the answer.

part of search

// The guesses that idle cores make leave no trace in the drafts that are chosen from.
pub proof fn cores_change_nothing(
  image: Picture,
  limits: Limits,
  backgrounds: Backgrounds,
  few: Size,
  many: Size,
) {
  claim if contenders(image, limits, backgrounds, few) returns first {
    if contenders(image, limits, backgrounds, many) returns second { first == second }
  }

  first_attempts_agree(image, limits, backgrounds, few, many)
}

proof fn first_attempts_agree(
  image: Picture,
  limits: Limits,
  backgrounds: Backgrounds,
  few: Size,
  many: Size,
) {
  claim if first_attempts(image, limits, backgrounds, few) returns first {
    if first_attempts(image, limits, backgrounds, many) returns second { identical(first, second) }
  }

  searches_agree(image, 0, limits, backgrounds, few, many)
  if seems_roomy(image, limits.cap) {
    fewest_colors =
      colors_to_compete(try_full_colors(image, limits.cap), image, limits.cap, backgrounds)
    if fewest_colors <= encode.max_colors {
      searches_agree(image, fewest_colors, limits, backgrounds, few, many)
    }
  }
}

proof fn searches_agree(
  image: Picture,
  fewest_colors: Int,
  limits: Limits,
  backgrounds: Backgrounds,
  few: Size,
  many: Size,
) {
  claim if search_palettes(image, fewest_colors, limits, backgrounds, few) returns first {
    if search_palettes(image, fewest_colors, limits, backgrounds, many) returns second {
      identical(first, second)
    }
  }

  canvas = Canvas(image, backgrounds)
  bisections_agree(canvas, palettes_for(canvas, fewest_colors), limits, few, many)
}

proof fn bisections_agree(
  canvas: Canvas,
  palettes: [List<Color>],
  limits: Limits,
  few: Size,
  many: Size,
) {
  claim if bisect(canvas, palettes, limits, few) returns first {
    if bisect(canvas, palettes, limits, many) returns second { first == second }
  }

  if bisect(canvas, palettes, limits, few) returns first {
    if bisect(canvas, palettes, limits, many) returns second {
      prove every number in 0..palettes.size { first[number] == second[number] } by {
        bisection.whole_paths_agree(first[number], second[number], limits)
      }
    }
  }
}
