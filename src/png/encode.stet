// Writes PNG files, with no chunk that a viewer doesn't need.

import crc
import ./chunks { Depth }
import ./filters
import ./format { ColorType, Filter }
import /src/picture { Color, Picture, Side, clear }
import /src/zlib/deflate { TooLarge, deflate, deflate_within }

pub const max_colors = 256

// A picture whose pixels are positions in a palette.
pub data Indexed { width: Side, height: Side, palette: List<Color>, indexes: List<u8> }
  where indexes.size == width * height and 1 <= palette.size <= max_colors

pub spec fn Indexed.pixels(self) -> [Color] {
  @indexes.map(index => @palette.get(index) else clear)
}

// Whether this module wrote the file from that picture, in full color or with a palette.
pub spec fn is_written_from(file: [u8], picture: Picture) -> Bool {
  any limit: Int? {
    (any filtering: Filtering {
      encode_full_color(picture, filtering, limit) returns made and made == file
    })
      or any indexed: Indexed {
        indexed.shows(picture) and encode_indexed(indexed, limit) returns made and made == file
      }
  }
}

pub spec fn Indexed.shows(self, picture: Picture) -> Bool {
  @width == picture.width
    and @height == picture.height
    and @pixels() == picture.pixels
    and every index in @indexes { index < @palette.size }
}

// Solid colors should come last in the palette, since those at its end need no alpha in the file.
// This may give up on a file that would be over `limit` bytes, or it may finish it.
pub fn encode_indexed(image: Indexed, limit: Int? = none) -> List<u8> fails TooLarge {
  proved require every index in image.indexes { index < image.palette.size }

  claim if fails TooLarge(given_up) { limit is some(most) and most < given_up.at_least }

  depth: Depth = match image.palette.size {
    1..=2 => 1
    3..=4 => 2
    5..=16 => 4
    else => 8
  }

  if depth == 8 { return indexed_file(image, 8, limit) }

  // Packing several pixels into a byte helps some pictures, and breaks up the runs of others.
  (unpacked, packed) = (indexed_file(image, 8), indexed_file(image, depth))
  if packed.size < unpacked.size { packed } else { unpacked }
}

// The rows aren't filtered, as the differences between indexes mean nothing.
fn indexed_file(image: Indexed, depth: Depth, limit: Int? = none) -> List<u8> {
  proved require depth <= 8, every index in image.indexes { Int(index) < 1 << depth }

  var rows = List<u8>()
  rows.reserve(image.indexes.size + image.height)
  for row in image.indexes.chunks(image.width) {
    rows.push(u8(Int(Filter.plain)))
    pack(row, depth, edit rows)
  }

  var file = start_file(image.width, image.height, depth, :indexed)
  channels = image.palette.flat_map(color => [color.red, color.green, color.blue])
  add_chunk(edit file, "PLTE", channels)
  if image.palette.find_last_where(color => color.alpha < 255) is some(last) {
    add_chunk(edit file, "tRNS", image.palette[..last + 1].map(color => color.alpha))
  }

  finish_file(file, deflate_within(rows, rows.size / image.height, limit))
}

fn pack(indexes: [u8], depth: Depth, edit out: List<u8>) {
  proved require depth <= 8, every index in indexes { Int(index) < 1 << depth }

  claim never panics

  if depth == 8 { return out.extend(indexes) }
  for group in indexes.chunks(8 / depth) {
    var byte = u8(0)
    for i, index in group { byte |= index << (8 - depth * (i + 1)) }
    out.push(byte)
  }
}

// Filters suit shading. They hurt flat art, whose colors come back exactly.
pub type Filtering = filtered | unfiltered

// Keeps every color exactly, and leaves out alpha if every pixel is solid.
// This may give up on a file that would be over `limit` bytes, or it may finish it.
pub fn encode_full_color(
  image: Picture,
  filtering: Filtering = :filtered,
  limit: Int? = none,
) -> List<u8> fails TooLarge {
  claim if fails TooLarge(given_up) { limit is some(most) and most < given_up.at_least }

  color_type: ColorType = if image.pixels.all(color => color.alpha == 255) { :rgb } else { :rgba }
  rows = match filtering {
    :filtered => filters.filtered_rows(image, color_type.channels, color => color)
    :unfiltered => filters.unfiltered_rows(image, color_type.channels)
  }

  stream = deflate_within(rows, rows.size / image.height, limit)
  finish_file(start_file(image.width, image.height, 8, color_type), stream)
}

// Writes what `paint` makes of each pixel, as a solid color.
pub fn encode_painted(image: Picture, paint: pure fn(Color) -> Color) -> List<u8> {
  rows = filters.filtered_rows(image, ColorType.rgb.channels, paint)
  stream = deflate(rows, rows.size / image.height)
  finish_file(start_file(image.width, image.height, 8, :rgb), stream)
}

fn start_file(width: Side, height: Side, depth: Depth, color_type: ColorType) -> List<u8> {
  claim never panics

  var file = format.signature.list()
  sides = concat([u32(width).be_bytes(), u32(height).be_bytes()])
  add_chunk(edit file, "IHDR", concat([sides, [u8(depth), color_type.code, 0, 0, 0]]))
  file
}

const max_chunk_size = (1 << 31) - 1

fn finish_file(take file: List<u8>, stream: [u8]) -> List<u8> {
  claim never panics

  for part in stream.chunks(max_chunk_size) { add_chunk(edit file, "IDAT", part) }
  add_chunk(edit file, "IEND", [])
  file
}

fn add_chunk(edit file: List<u8>, name: Str, body: [u8]) {
  require body.size <= max_chunk_size

  file.put_be32(u32(body.size))
  file.extend(name)
  file.extend(body)
  file.put_be32(crc.crc32(crc.crc32(0, name), body))
}
