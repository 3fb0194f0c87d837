// Makes one version of a sticker, from a starting palette and a price for each bit.

import ./canvas { Canvas }
import ./formula
import ./looks { ErrorSums, Level }
import ./nearest
import ./picture { Color, clear, keeps_clear_and_solid, keeps_opacities }
import ./png/encode { Indexed }
import ./rows { Choice, Prices, Usage }
import ./tallies

const rounds = 3

// Gives `looks.errors`' average, with no need for the whole picture in color. It's none if a clear
// or a solid pixel was lost, which no error limit allows.
pub simd fn error_of(canvas: Canvas, indexed: Indexed) -> Level? {
  require indexed.indexes.size == canvas.image.pixels.size

  claim never panics
  spec wanted = canvas.image.pixels
  spec got = indexed.pixels()
  claim (result is not none) == keeps_clear_and_solid(wanted, got)
  claim if result is some(error) { formula.is_average(error, wanted, got, canvas.backgrounds) }

  var palette = [clear; 256], colors = [clear; looks.batch_size], sums = ErrorSums {}
  palette[..indexed.palette.size].copy_from(indexed.palette)
  for start in 0..indexed.indexes.size by looks.batch_size {
    spec done = min(start, wanted.size)

    invariant keeps_clear_and_solid(wanted[..done], got[..done])
    invariant sums.is_possible()
    invariant sums.total == formula.total(wanted, got, canvas.backgrounds, done)
    invariant sums.visible == formula.visible(wanted[..done])

    indexes = indexed.indexes[start..].first_items(looks.batch_size)
    original = canvas.image.pixels[start..start + indexes.size]
    for i, index in indexes { colors[i] = palette[index] }
    prove colors[..indexes.size] == got[start..start + indexes.size]
    if not keeps_opacities(original, colors[..indexes.size]) { return none }
    if is_clear(original) { continue }
    sums.add(original, colors[..indexes.size], canvas.backgrounds)
  }

  prove sums.total == formula.total(wanted, got, canvas.backgrounds, wanted.size)
  prove sums.visible == formula.visible(wanted)
  sums.errors().average
}

inline fn is_clear(pixels: [Color]) -> Bool {
  claim if result {
    every color in pixels { color.alpha == 0 }
  }

  var bits = u32(0)
  for color in pixels { bits |= color.packed() }
  bits >> 24 == 0
}

// `bit_price` is how much squared error a saved bit is worth.
//
// The rows and the palette take turns. Entries that form runs get cheaper, and move to the middle
// of the pixels that they were given. Those that don't get dearer, until no pixel uses them.
pub fn quantize(canvas: Canvas, start: [Color], bit_price: F64) -> Indexed {
  claim result.width == canvas.image.width, result.height == canvas.image.height
  claim every index in result.indexes { index < result.palette.size }

  image = canvas.image
  var colors = start.list(), indexes = List<u8>()
  var usage = Usage {
    literals: List.filled(start.size, 1),
    runs: start.size,
    copies: [start.size; 3],
  }

  // If every pixel can have its own color, moving an entry can only do harm. Colors that look the
  // same share one, and their middle may look different once it's rounded.
  is_exact = bit_price == 0.0 and canvas.census.swatches.all(swatch => start.has(swatch.color))

  for round in 1..=rounds {
    if bit_price == 0.0 {
      indexes = nearest.choose(canvas, colors)
    } else {
      Choice { indexes: chosen, usage: used } =
        rows.choose(canvas, colors, prices_for(usage, image.width, bit_price))

      (indexes, usage) = (chosen, used)
    }

    kept = entries_in_use(canvas, colors, indexes, recenter: not is_exact)
    colors = kept.map(entry => entry.color)
    usage.literals = kept.map(entry => usage.literals[entry.old_index])
    if round == rounds { renumber(edit indexes, kept) } else { indexes = [] }
  }

  Indexed { width: image.width, height: image.height, palette: colors, indexes }
}

// About what a match's length takes, beyond saying that it's a match.
const length_bits = 5.0

// About what an entry takes in the palette and the Huffman code. Its literals share that cost.
const entry_bits = 32.0

// Estimates the bits that each step would take, under a Huffman code for the last round's steps.
fn prices_for(usage: Usage, width: Size, bit_price: F64) -> Prices {
  steps = F64(usage.literals.sum() + usage.runs + usage.copies.sum())
  distance_bits = max(F64(width).log2().floor() - 1.0, 0.0)

  // The three copies' distances nearly always share a symbol.
  copy_price = price_of(usage.copies.sum(), steps, length_bits + distance_bits, bit_price)
  Prices {
    literals: usage.literals.map(
      count => price_of(count, steps, entry_bits / F64(count + 1), bit_price)
    ),
    run: price_of(usage.runs, steps, length_bits, bit_price),
    copies: [copy_price; 3],
  }
}

fn price_of(count: Int, steps: F64, extra_bits: F64, bit_price: F64) -> F32 {
  F32((max((steps / (F64(count) + 0.5)).log2(), 1.0) + extra_bits) * bit_price)
}

data Kept { old_index: Int, color: Color }

// With `recenter`, each is moved to suit its pixels. A clear entry stays clear and a solid one
// solid. They come out in order of alpha, which is how a PNG file holds them most cheaply.
fn entries_in_use(canvas: Canvas, colors: [Color], indexes: [u8], recenter: Bool) -> List<Kept> {
  var kept = List<Kept>()
  for index, tally in tallies.tallies_of(canvas.image, indexes) {
    if tally.pixels == 0 { continue }
    alpha = if colors[index].opacity() == :translucent {
      tally.mean_alpha()
    } else {
      colors[index].alpha
    }

    color = if recenter { tally.best_color(alpha, canvas.backgrounds) } else { colors[index] }
    kept.push(Kept { old_index: index, color })
  }

  kept.sort_by(entry => entry.color.alpha)
  kept
}

fn renumber(edit indexes: [u8], kept: [Kept]) {
  claim every index in indexes { index < max(kept.size, 1) }

  var renumbered = [u8(0); 256]
  for new_index, entry in kept { renumbered[entry.old_index] = u8(new_index) }
  for edit index in indexes { index = renumbered[index] }
}
