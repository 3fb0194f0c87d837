fn average(original: [Color], changed: [Color]) -> Text {
  errors(original, changed, usual_backgrounds).average.text()
}

fn gray(level: u8, alpha: u8 = 255) -> Color { rgba(level, level, level, alpha) }

expect shown_on(rgba(255, 0, 100, 128), usual_backgrounds.dark)
  == Rgb { red: 141, green: 13, blue: 63 }

test "an error is in steps of a channel, and green counts most" {
  expect average([gray(100)], [gray(103)]) == "3.00"
  expect average([gray(0)], [rgba(0, 3, 0, 255)]) == "2.00"
  expect average([gray(0)], [rgba(0, 0, 3, 255)]) == "1.42"
}

test "an error that shows on only one background counts in full" {
  expect average([gray(255, 128)], [clear]) == "115.00"  // A white glow is unseen on white.
  expect average([gray(26, 128)], [clear]) == "115.00"   // A shadow is unseen on the dark one.
}

test "a clear margin doesn't thin out the error" {
  expect average([gray(100), clear, clear], [gray(103), clear, clear]) == "3.00"
  expect average([clear], [clear]) == "0.00"
}

test "one wrong step among many pixels isn't rounded away" {
  original = List.filled(100_000, gray(9))
  var changed = copy original
  changed[5].blue = 10
  expect errors(original, changed, usual_backgrounds) == Errors { average: 0.01, worst: 0.48 }
}

test "colors that look alike on both backgrounds count as one look" {
  pixels = [clear, gray(100, 1), gray(101, 1), gray(100), gray(101), gray(100)]
  expect count_looks(pixels, usual_backgrounds, 9) == 3
  expect count_looks(pixels, usual_backgrounds, 2) == 2
}
