// Reads a PNG file of any color type and depth, interlaced or not.

must not panic

import ./chunks { Contents, Depth, Header, Unreadable }
import ./format { Filter }
import /src/picture { Color, Picture, Side, clear, rgba }
import /src/zlib/inflate

pub fn decode(file: [u8]) -> Picture fails Unreadable {
  // `stet prove` covers these two, and leaves the `must` line to a release.
  claim never panics
  claim terminates

  contents = chunks.read_contents(file)
  Header { width, height, .. } = contents.header
  passes = passes_of(contents.header)

  // The pixels get their memory only once the file has shown that it holds them all.
  stored = unpack(contents.stream, passes)
  var pixels = List.filled(Size.of(width * height) else fail Unreadable.bad_pixels, clear)
  var start = 0
  for pass in passes {
    end = Int(start + pass.size())
    read_pass(contents, pass, stored[start..end], edit pixels)
    start = end
  }

  Picture { width, height, pixels }
}

fn read_pass(contents: Contents, pass: Pass, stored: [u8], edit pixels: [Color]) {
  require stored.size == pass.size(), pass.lies_in(contents.header)
  require pixels.size == contents.header.width * contents.header.height

  row_size = pass.row_size()
  var row = List.filled(row_size, u8(0)), above = List.filled(row_size, u8(0))
  for number in 0..pass.rows {
    start = number * (1 + row_size)
    filter = Filter.all.get(stored[start]) else fail Unreadable.bad_pixels
    above.copy_from(row)
    row.copy_from(stored[start + 1..start + 1 + row_size])
    unfilter(filter, edit row, above, pass.pixel_bits.ceil_div(8))
    first = (pass.grid.top + number * pass.grid.down) * contents.header.width + pass.grid.left
    if pass.grid.across == 1
        and read_usual_row(contents, row, edit pixels[first..first + pass.columns]) {
      continue
    }

    for column in 0..pass.columns {
      pixels[first + column * pass.grid.across] = color_at(contents, row, column)
    }
  }
}

// Does what `color_at` does for a whole row, and returns false if it isn't of a common kind.
simd fn read_usual_row(contents: Contents, row: [u8], edit pixels: [Color]) -> Bool {
  Header { depth, color_type, .. } = contents.header
  if depth != 8 or not contents.clear_samples.is_empty() { return false }
  if color_type == :rgba and row.size == 4 * pixels.size {
    for x, edit pixel in pixels {
      pixel = rgba(row[4 * x], row[4 * x + 1], row[4 * x + 2], row[4 * x + 3])
    }
  } else if color_type == :rgb and row.size == 3 * pixels.size {
    for x, edit pixel in pixels {
      pixel = rgba(row[3 * x], row[3 * x + 1], row[3 * x + 2], 255)
    }
  } else if color_type == :indexed and row.size == pixels.size {
    palette = contents.palette[..]
    for x, edit pixel in pixels { pixel = palette.get(row[x]) else fail Unreadable.bad_palette }
  } else {
    return false
  }

  true
}

type Offset = Int where 0 <= it < 8
type Step = Int where 1 <= it <= 8

// The pixels that one pass over the picture has.
data Grid { left: Offset, top: Offset, across: Step, down: Step }

const whole_grid = [Grid { left: 0, top: 0, across: 1, down: 1 }]

const interlaced_grids = [
  Grid { left: 0, top: 0, across: 8, down: 8 },
  Grid { left: 4, top: 0, across: 8, down: 8 },
  Grid { left: 0, top: 4, across: 4, down: 8 },
  Grid { left: 2, top: 0, across: 4, down: 4 },
  Grid { left: 0, top: 2, across: 2, down: 4 },
  Grid { left: 1, top: 0, across: 2, down: 2 },
  Grid { left: 0, top: 1, across: 1, down: 2 },
]

data Pass { grid: Grid, columns: Side, rows: Side, pixel_bits: PixelBits }

type PixelBits = Int where 1 <= it <= 64

fn Pass.row_size(self) -> Size { (@columns * @pixel_bits + 7) / 8 }

// Each row has a filter's code before it.
fn Pass.size(self) -> i128 { i128(@rows) * (1 + @row_size()) }

fn Pass.lies_in(self, header: Header) -> Bool {
  @pixel_bits == bits_per_pixel(header)
    and @grid.left + (@columns - 1) * @grid.across < header.width
    and @grid.top + (@rows - 1) * @grid.down < header.height
}

// Leaves out the passes that have no pixels, as the file does.
fn passes_of(header: Header) -> List<Pass> {
  claim every pass in result { pass.lies_in(header) }

  grids = if header.is_interlaced { interlaced_grids[..] } else { whole_grid[..] }
  grids.filter_map(grid => {
    if grid.left >= header.width or grid.top >= header.height { return none }
    columns = (header.width - 1 - grid.left) / grid.across + 1
    rows = (header.height - 1 - grid.top) / grid.down + 1
    Pass { grid, columns, rows, pixel_bits: bits_per_pixel(header) }
  })
}

fn bits_per_pixel(header: Header) -> Int { header.depth * header.color_type.channels }

// Returns the stored rows of each pass in turn.
fn unpack(stream: [u8], passes: [Pass]) -> List<u8> {
  claim if succeeds { result.size == passes.sum(pass => pass.size()) }

  var size: Size = 0
  for pass in passes {
    size = Size.of(size + pass.size()) else fail Unreadable.bad_pixels
  }

  inflate.inflate(stream, size) catch _ { fail Unreadable.bad_pixels }
}

simd fn unfilter(filter: Filter, edit row: [u8], above: [u8], pixel_size: Int) {
  require above.size == row.size, pixel_size >= 1

  match filter {
    :plain => {}
    :above => for i in 0..row.size { row[i] +%= above[i] }
    :left => add_predictions(:left, edit row, above, pixel_size)
    :average => add_predictions(:average, edit row, above, pixel_size)
    :paeth => add_predictions(:paeth, edit row, above, pixel_size)
  }
}

inline fn add_predictions(filter: Filter, edit row: [u8], above: [u8], pixel_size: Int) {
  require above.size == row.size, pixel_size >= 1

  if pixel_size == 4 and row.size % 4 == 0 { return add_to_quads(filter, edit row, above) }
  for i in 0..row.size {
    (left, corner) = if i < pixel_size {
      (u8(0), u8(0))
    } else {
      (row[i - pixel_size], above[i - pixel_size])
    }

    row[i] +%= filter.predict(left, above[i], corner)
  }
}

// Each pixel waits for the one before, but its four channels can go side by side in a vector.
inline fn add_to_quads(filter: Filter, edit row: [u8], above: [u8]) {
  require above.size == row.size

  var left = [i32(0); 4], corner = [i32(0); 4]
  for x in 0..row.size / 4 {
    var up = [i32(0); 4], stored = [i32(0); 4]
    for k in 0..4 { up[k] = above[4 * x + k] }
    for k in 0..4 { stored[k] = row[4 * x + k] }
    for k in 0..4 {
      left[k] = (stored[k] +% filter.predict_wide(left[k], up[k], corner[k])) & 0xff
    }

    for k in 0..4 { row[4 * x + k] = u8.wrap(left[k]) }
    corner = up
  }
}

fn color_at(contents: Contents, row: [u8], column: Size) -> Color {
  require column < 1 << 31, (column + 1) * bits_per_pixel(contents.header) <= 8 * row.size

  Header { depth, color_type, .. } = contents.header
  var samples = [u16(0); 4], levels = [u8(0); 4]
  for channel in 0..color_type.channels {
    samples[channel] = sample_at(row, column * color_type.channels + channel, depth)
    levels[channel] = to_eight_bits(samples[channel], depth)
  }

  [first, second, third, fourth] = levels
  alpha: u8 = if contents.clear_samples == samples[..color_type.channels] { 0 } else { 255 }
  match color_type {
    :indexed => contents.palette.get(samples[0]) else fail Unreadable.bad_palette
    :gray => rgba(first, first, first, alpha)
    :gray_alpha => rgba(first, first, first, second)
    :rgb => rgba(first, second, third, alpha)
    :rgba => rgba(first, second, third, fourth)
  }
}

fn sample_at(row: [u8], index: Size, depth: Depth) -> u16 {
  require (index + 1) * depth <= 8 * row.size

  claim Int(result) < 1 << depth

  if depth == 16 { return row.load_be16(2 * index) }
  bit = index * depth
  (u16(row[bit / 8]) >> (8 - depth - bit % 8)) & ((u16(1) << depth) - 1)
}

// Scales to the nearest level, so that fully clear and fully solid stay so at every depth.
fn to_eight_bits(sample: u16, depth: Depth) -> u8 {
  require Int(sample) < 1 << depth

  if depth == 8 { return u8(sample) }
  largest = (1 << depth) - 1
  u8((Int(sample) * 255 + largest / 2) / largest)
}
