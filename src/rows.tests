import random
import ./looks { Backgrounds, usual_backgrounds }
import ./palette
import ./plain_rows
import ./samples { badge, patchwork }
import ./picture { Picture, clear, rgba }

fn gray(level: u8, alpha: u8 = 255) -> Color { rgba(level, level, level, alpha) }

fn flat_prices(palette: [Color], literal: F32, repeat: F32) -> Prices {
  Prices { literals: List.filled(palette.size, literal), run: repeat, copies: [repeat; 3] }
}

// Draws grays with a palette of the levels 10, 12 and 200.
fn choose_grays(width: Int, levels: [u8], price: F32) -> Choice {
  palette = [gray(10), gray(12), gray(200)]
  image = Picture { width, height: levels.size / width, pixels: levels.map(level => gray(level)) }
  choose(Canvas(image, usual_backgrounds), palette, flat_prices(palette, price, price))
}

test "when bits are free, each pixel gets its nearest color" {
  expect choose_grays(7, [10, 10, 10, 12, 10, 10, 199], 0.0).indexes == [0, 0, 0, 1, 0, 0, 2]
}

test "a slightly worse color is taken to extend a run, and a much worse one isn't" {
  choice = choose_grays(8, [10, 10, 10, 12, 10, 10, 10, 200], 50.0)
  expect choice.indexes == [0, 0, 0, 0, 0, 0, 0, 2]
  expect choice.usage == Usage { literals: [1, 0, 1], runs: 1 }
}

test "a slightly worse color is taken to match the row above" {
  choice = choose_grays(4, [10, 200, 10, 200, 10, 200, 12, 200], 50.0)
  expect choice.indexes[4..] == [0, 2, 0, 2]
  expect choice.usage.copies == [1, 0, 0]
}

test "a slanted edge is copied from the side" {
  choice = choose_grays(5, [200, 10, 200, 200, 10, 10, 200, 12, 200, 200], 50.0)
  expect choice.indexes[5..] == [0, 2, 0, 2, 2]
  expect choice.usage.copies == [0, 1, 0]
}

test "no price is high enough to run through a clear or a solid pixel" {
  palette = [clear, gray(9, 1), gray(9, 254), gray(9)]
  (around, index) = each((1, 0), (2, 3), (0, 3), (3, 0))
  var pixels = List.filled(18, palette[around])
  pixels[13] = palette[index]
  prices = flat_prices(palette, 1e9, 1e9)
  choice =
    choose(Canvas(Picture { width: 9, height: 2, pixels }, usual_backgrounds), palette, prices)
  expect choice.indexes[13] == index
}

// Ten entries, so that they take two groups of lanes.
const mixed_palette = [
  clear,
  gray(200, 3),
  gray(0, 3),
  rgba(90, 20, 20, 128),
  rgba(80, 30, 20, 131),
  gray(10),
  gray(11),
  gray(13),
  rgba(10, 14, 10, 255),
  rgba(14, 10, 12, 255),
]

type Entry = u8 where it < 10

fn plain_error(pixels: [Color], indexes: [u8]) -> Int {
  var total = 0
  for x, wanted in pixels {
    got = mixed_palette[indexes[x]]
    is_banned = wanted.alpha is 0 | 255 and got.alpha != wanted.alpha
    total += if is_banned { 1 << 40 } else { looks.squared_error(wanted, got, usual_backgrounds) }
  }

  total
}

// The cheapest path when every step has one price, found by trying every step from every pixel. A
// run here has a literal of its own, so the real search has to do at least as well.
fn plain_cheapest(row: [Color], above: [u8], price: Int) -> Int {
  var cheapest = List.filled(row.size + 1, 1 << 50)
  cheapest[0] = 0
  for start in 0..row.size {
    for end in start + 1..=row.size {
      var options = List<(Int, List<u8>)>()
      for index in 0..mixed_palette.size {
        if end - start == 1 { options.push((price, [u8(index)])) }
        if end - start >= 4 {
          options.push((2 * price, List.filled(end - start, u8(index))))
        }
      }

      for shift in -1..=1 {
        if end - start >= 3 and above.slice(start + shift, end + shift) is some(copied) {
          options.push((price, copied.list()))
        }
      }

      for (cost, indexes) in options {
        total = cheapest[start] + cost + plain_error(row[start..end], indexes)
        cheapest[end] = min(cheapest[end], total)
      }
    }
  }

  cheapest[row.size]
}

test "no plain path is cheaper than the one that's found" (entries: [Entry; 20], price: u8) {
  pixels = entries.map(entry => mixed_palette[entry])
  prices = flat_prices(mixed_palette, F32(price), F32(price))
  image = Picture { width: 10, height: 2, pixels }
  Choice { indexes, usage } = choose(Canvas(image, usual_backgrounds), mixed_palette, prices)
  steps = usage.literals.sum() + usage.runs + usage.copies.sum()
  plain =
    plain_cheapest(pixels[..10], [], price) + plain_cheapest(pixels[10..], indexes[..10], price)
  expect plain_error(pixels, indexes) + steps * price <= plain
}

test "bands are joined in order, and each starts afresh" {
  palette = [gray(10), gray(200)]
  indexes: List<u8> = [0, 1, 0, 0, 1, 0, 0, 1, 0, 0, 1, 0, 1, 1, 0]
  image = Picture { width: 3, height: 5, pixels: indexes.map(index => palette[index]) }
  choice =
    choose(Canvas(image, usual_backgrounds), palette, flat_prices(palette, 9.0, 9.0), band_size: 7)
  expect choice == Choice { indexes, usage: Usage { literals: [5, 4], copies: [2, 0, 0] } }
}

// Each step's price is from 1 to `most_bits` times `bit_price`.
fn expect_plain_choice(
  canvas: Canvas,
  size: Size,
  bit_price: F32,
  most_bits: Int,
  band_size: Size,
) {
  colors = palette.palettes(canvas.census.swatches, [size], canvas.backgrounds)[0]
  var rng = random.new(size)
  all = List.filled_by(4 + colors.size, _ => F32(1 + rng.below(most_bits)) * bit_price)
  prices = Prices { literals: all[4..], run: all[0], copies: [all[1], all[2], all[3]] }
  expect choose(canvas, colors, prices, band_size)
    == plain_rows.choose(canvas.image, colors, prices, canvas.backgrounds, band_size)
}

test "a sticker's rows are chosen as the plain search chooses them" {
  image = badge(36)
  canvas = Canvas(image, usual_backgrounds)
  expect_plain_choice(canvas, 256, each(0.0, 0.13, 7.7, 203.2), each(1, 40), 1000)
}

test "any picture's rows are chosen as the plain search chooses them" (
  seed: u32,
  size: u8,
  price_step: u8,
  backgrounds: Backgrounds,
) {
  var rng = random.new(seed)
  image = patchwork(1 + rng.below(100), 1 + rng.below(6), seed)
  bit_price = if price_step == 0 { 0.0 } else { (F32(price_step) / 12.0 - 3.0).exp2() }
  canvas = Canvas(image, if seed % 2 == 0 { usual_backgrounds } else { backgrounds })
  expect_plain_choice(canvas, min(4 + Int(size), 256), bit_price, 1 + 20 * rng.below(3), 300)
}

// With a gap between the two groups, each sleeps as much as it may, and runs have to cross it.
test "a group that sleeps is on no cheapest path" {
  colors = List.filled_by(32, i => gray(u8(if i < 16 { i + 4 } else { i + 28 })))

  // A run may cross a far stretch if a new one is dear, or start early if literals are.
  (before, after, run_price) = each((40, 40, 20_000.0), (0, 3, 10.0))
  levels =
    List.filled(before, u8(19)) + List.filled(9, u8(each(34..46))) + List.filled(after, u8(19))
  image = Picture { width: levels.size, height: 1, pixels: levels.map(level => gray(level)) }
  prices = flat_prices(colors, 1500.0, F32(run_price))
  expect choose(Canvas(image, usual_backgrounds), colors, prices)
    == plain_rows.choose(image, colors, prices, usual_backgrounds, 600)
}
