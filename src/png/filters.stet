// Turns a picture into the rows that a full-color PNG file stores.

import ./format { Channels, Filter }
import /src/picture { Color, Picture }

const bytes_at_once = 1 << 17

// Each row has the code of the filter that leaves it least rough, and then its differences from
// that filter's predictions. `paint` changes each pixel first.
pub fn filtered_rows(
  image: Picture,
  channels: Channels,
  paint: pure fn(Color) -> Color,
) -> List<u8> {
  require channels >= 3

  claim never panics

  stored_size = 1 + image.width * channels
  var stored = List.filled(stored_size * image.height, u8(0))
  stored.parallel_chunks(bytes_at_once.round_up(stored_size), (start, edit band) => {
    // These start with a pixel of zeros, which is what a filter sees to the left of a row.
    var row = List.filled(stored_size - 1 + channels, u8(0)), above = copy row
    first = start / stored_size
    if first > 0 {
      unpack(image.pixels.chunk(first - 1, image.width), paint, edit row[channels..])
    }

    for number in 0..band.size / stored_size {
      swap(edit row, edit above)
      unpack(image.pixels.chunk(first + number, image.width), paint, edit row[channels..])
      filter_row(row, above, channels, edit band.chunk(number, stored_size))
    }
  })

  stored
}

// Each row has the code for no filter, and then its pixels as they are.
pub fn unfiltered_rows(image: Picture, channels: Channels) -> List<u8> {
  require channels >= 3

  claim never panics

  stored_size = 1 + image.width * channels
  var stored = List.filled(stored_size * image.height, u8(Int(Filter.plain)))
  for y in 0..image.height {
    unpack(
      image.pixels.chunk(y, image.width),
      color => color,
      edit stored.chunk(y, stored_size)[1..],
    )
  }

  stored
}

// Leaves out alpha if there's no room for it.
simd fn unpack(colors: [Color], paint: pure fn(Color) -> Color, edit bytes: [u8]) {
  if bytes.size == 4 * colors.size {
    for x, color in colors { bytes.store_le32(4 * x, paint(color).packed()) }
  } else if bytes.size == 3 * colors.size {
    for x, color in colors {
      Color { red, green, blue, .. } = paint(color)
      (bytes[3 * x], bytes[3 * x + 1], bytes[3 * x + 2]) = (red, green, blue)
    }
  } else {
    panic("a pixel has three bytes or four")
  }
}

simd fn filter_row(row: [u8], above: [u8], pixel_size: Channels, edit stored: [u8]) {
  proved require stored.size >= 1, row.size == stored.size - 1 + pixel_size, above.size == row.size

  claim never panics

  size = stored.size - 1
  around = Around {
    bytes: row[pixel_size..pixel_size + size],
    left: row[..size],
    above: above[pixel_size..pixel_size + size],
    corner: above[..size],
  }

  // The usual guess at how badly a row will compress is the sum of its differences' sizes.
  var roughness = [0; 5]
  for start in 0..size by 4096 {
    var sums = [u32(0); 5]
    for i in start..min(start + 4096, size) {
      sums[0] +%= magnitude(around.difference(:plain, i))
      sums[1] +%= magnitude(around.difference(:left, i))
      sums[2] +%= magnitude(around.difference(:above, i))
      sums[3] +%= magnitude(around.difference(:average, i))
      sums[4] +%= magnitude(around.difference(:paeth, i))
    }

    for code in 0..5 { roughness[code] += sums[code] }
  }

  code = roughness.find_min_by(sum => sum) else never
  stored[0] = u8(code)
  edit out = stored[1..size + 1]
  match Filter.all[code] {
    :plain => out.copy_from(around.bytes)
    :left => for i in 0..size { out[i] = around.difference(:left, i) }
    :above => for i in 0..size { out[i] = around.difference(:above, i) }
    :average => for i in 0..size { out[i] = around.difference(:average, i) }
    :paeth => for i in 0..size { out[i] = around.difference(:paeth, i) }
  }
}

// A row's bytes, and each one's neighbors.
data Around { bytes: [u8], left: [u8], above: [u8], corner: [u8] }

inline fn Around.difference(self, filter: Filter, i: Int) -> u8 {
  @bytes[i] -% filter.predict(@left[i], @above[i], @corner[i])
}

inline fn magnitude(difference: u8) -> u32 { min(difference, 0 -% difference) }
