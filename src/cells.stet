// Gathers a picture's colors into small cells, so that what's far from a cell can be ruled out for
// all of its colors at once.

import ./looks { Look }
import ./numbering { Numbering }
import ./picture { Opacity }
import ./vectors { Lanes, lanes }

// Sixteen cells of one opacity. No color's error from its cell's center is above radius squared.
pub data CellBlock { opacity: Opacity, center: [Lanes; 6], radius: Lanes }

// `numbers` has each color's cell, counting through the blocks' lanes.
pub data Cells { blocks: List<CellBlock>, numbers: List<u32> }

// The cells are as small as they can be without there being more than about `most` of them.
pub fn Cells.new(colors: [Look], most: Size) -> Cells {
  var dropped_bits = 2
  loop {
    if cells_with(colors, dropped_bits, most) is some(cells) { return cells }
    dropped_bits += 1
  }
}

// The lowest and highest level of each channel.
data Bounds { low: [u8; 6] = [255; 6], high: [u8; 6] = [0; 6] }

fn cells_with(colors: [Look], dropped_bits: Int, most: Size) -> Cells? {
  kept_bits = u32(u8(0xff) <<% dropped_bits) * 0x0101_0101
  var numberings = [Numbering(), Numbering(), Numbering()]
  var numbers = List.filled(colors.size, u32(0))
  for i, look in colors {
    numbers[i] = numberings[Int(look.opacity())].number_of(look.light & kept_bits)
    if numbers[i] >= most and dropped_bits < 7 { return none }
  }

  var blocks = List<CellBlock>(), firsts = [0; 3]
  for opacity in Opacity.all {
    firsts[Int(opacity)] = blocks.size * lanes
    empty = CellBlock { opacity, center: [[0.0; lanes]; 6], radius: [1.0; lanes] }
    blocks.grow_by(numberings[Int(opacity)].keys.size.ceil_div(lanes), empty)
  }

  var bounds = List.filled(blocks.size * lanes, Bounds {})
  for i, look in colors {
    numbers[i] += u32(firsts[Int(look.opacity())])
    edit box = bounds[numbers[i]]
    for channel in 0..6 {
      box.low[channel] = min(box.low[channel], look.level(channel))
      box.high[channel] = max(box.high[channel], look.level(channel))
    }
  }

  for number, box in bounds {
    if box.low[0] <= box.high[0] { blocks[number / lanes].enclose(number % lanes, box) }
  }

  Cells { blocks, numbers }
}

fn CellBlock.enclose(edit self, lane: Int, box: Bounds) {
  var corner_errors = [F32(0); 2]
  for channel in 0..6 {
    half = F32(box.high[channel] - box.low[channel]) / 2.0
    @center[channel][lane] = F32(box.low[channel]) + half
    corner_errors[channel / 3] += looks.weight_of(channel) * half * half
  }

  // The extra 1 covers rounding, in a square root of an error near 0.
  @radius[lane] = vectors.greater(corner_errors[0], corner_errors[1]).sqrt() + 1.0
}
