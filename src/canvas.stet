// A picture with its different colors numbered, so that work on a color is only done once.

import ./cells { CellBlock, Cells }
import ./looks { Backgrounds, Look }
import ./numbering { Numbering }
import ./picture { Color, Picture }

// One of the picture's colors, and how many pixels have it.
pub data Swatch { color: Color, look: Look, cell: u32, pixels: Int }

pub type Census {
  pub readonly swatches: List<Swatch>,
  pub readonly numbers: List<u32>,  // Each pixel's position in `swatches`.
  pub readonly cells: List<CellBlock>,
}

// All that a draft is made from, apart from its palette and its price.
pub data Canvas { image: read Picture, backgrounds: Backgrounds, census: Census }

pub fn Canvas.new(image: Picture, backgrounds: Backgrounds) -> Canvas {
  Canvas { image, backgrounds, census: Census(image, backgrounds) }
}

pub fn Census.new(image: Picture, backgrounds: Backgrounds) -> Census {
  var numbering = Numbering(), swatches = List<Swatch>()
  var numbers = List.filled(image.pixels.size, u32(0)), start = 0
  while start < image.pixels.size {
    color = image.pixels[start]
    number = numbering.number_of(color.packed())
    var end = start
    while end < image.pixels.size and image.pixels[end].packed() == color.packed() {
      numbers[end] = number
      end += 1
    }

    if number == swatches.size {
      swatches.push(Swatch { color, look: Look(color, backgrounds), cell: 0, pixels: 0 })
    }

    swatches[number].pixels += end - start
    start = end
  }

  // A cell takes about as long to prepare as two pixels do to search.
  cells = Cells(swatches.map(swatch => swatch.look), max(image.pixels.size / 16, 256))
  for number, edit swatch in swatches { swatch.cell = cells.numbers[number] }
  Census { swatches, numbers, cells: cells.blocks }
}
