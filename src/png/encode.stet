// Writes PNG files, with no chunk that a viewer doesn't need.

import crc
import ./chunks { Depth }
import ./format { ColorType, Filter }
import /src/picture { Color, Picture, Side }
import /src/zlib/deflate { deflate }

pub const max_colors = 256

// A picture whose pixels are positions in a palette.
pub data Indexed { width: Side, height: Side, palette: List<Color>, indexes: List<u8> }
  where indexes.size == width * height and 1 <= palette.size <= max_colors

// Solid colors should come last in the palette, since those at its end need no alpha in the file.
pub fn encode_indexed(image: Indexed) -> List<u8> {
  // Packing several pixels into a byte helps some pictures, and breaks up the runs of others.
  unpacked = indexed_file(image, 8)
  depth: Depth = match image.palette.size {
    1..=2 => 1
    3..=4 => 2
    5..=16 => 4
    else => 8
  }

  if depth == 8 { return unpacked }
  packed = indexed_file(image, depth)
  if packed.size < unpacked.size { packed } else { unpacked }
}

// The rows aren't filtered, as the differences between indexes mean nothing.
fn indexed_file(image: Indexed, depth: Depth) -> List<u8> {
  var rows = List<u8>()
  for row in image.indexes.chunks(image.width) {
    rows.push(u8(Int(Filter.plain)))
    pack(row, depth, edit rows)
  }

  var file = start_file(image.width, image.height, depth, :indexed)
  channels = image.palette.flat_map(color => [color.red, color.green, color.blue])
  add_chunk(edit file, "PLTE", channels)
  if image.palette.find_last_where(color => color.alpha < 255) is some(last) {
    add_chunk(edit file, "tRNS", image.palette[..last + 1].map(color => color.alpha))
  }

  finish_file(file, rows, image.height)
}

fn pack(indexes: [u8], depth: Depth, edit out: List<u8>) {
  if depth == 8 { return out.extend(indexes) }
  for group in indexes.chunks(8 / depth) {
    var byte = u8(0)
    for i, index in group { byte |= index << (8 - depth * (i + 1)) }
    out.push(byte)
  }
}

// Keeps every color exactly, and leaves out alpha if every pixel is solid.
pub fn encode_full_color(image: Picture) -> List<u8> {
  color_type: ColorType = if image.pixels.all(color => color.alpha == 255) { :rgb } else { :rgba }
  var rows = List<u8>(), above = List.filled(image.width * color_type.channels, u8(0))
  for colors in image.pixels.chunks(image.width) {
    var row = List<u8>()
    for color in colors {
      row.extend([color.red, color.green, color.blue, color.alpha][..color_type.channels])
    }

    choices = Filter.all.map(filter => filtered(filter, row, above, color_type.channels))
    rows.extend(choices.min_by(choice => roughness(choice[1..])) else never)
    above = row
  }

  finish_file(start_file(image.width, image.height, 8, color_type), rows, image.height)
}

// Returns the filter's code, and then the row's differences from its predictions.
fn filtered(filter: Filter, row: [u8], above: [u8], pixel_size: Size) -> List<u8> {
  var out: List<u8> = [u8(Int(filter))]
  for i, byte in row {
    left = if i < pixel_size { 0 } else { row[i - pixel_size] }
    corner = if i < pixel_size { 0 } else { above[i - pixel_size] }
    out.push(byte -% filter.predict(left, above[i], corner))
  }

  out
}

// The usual guess at how badly a row will compress.
fn roughness(differences: [u8]) -> Int { differences.sum(byte => Int(i8.wrap(byte)).abs()) }

fn start_file(width: Side, height: Side, depth: Depth, color_type: ColorType) -> List<u8> {
  var file = format.signature.list()
  sides = concat([u32(width).be_bytes(), u32(height).be_bytes()])
  add_chunk(edit file, "IHDR", concat([sides, [u8(depth), color_type.code, 0, 0, 0]]))
  file
}

const max_chunk_size = (1 << 31) - 1

fn finish_file(take file: List<u8>, rows: [u8], height: Side) -> List<u8> {
  stream = deflate(rows, rows.size / height)
  for part in stream.chunks(max_chunk_size) { add_chunk(edit file, "IDAT", part) }
  add_chunk(edit file, "IEND", [])
  file
}

fn add_chunk(edit file: List<u8>, name: Str, body: [u8]) {
  file.put_be32(u32(body.size))
  file.extend(name)
  file.extend(body)
  file.put_be32(crc.crc32(crc.crc32(0, name), body))
}
