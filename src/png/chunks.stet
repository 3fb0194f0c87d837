// Splits a PNG file into its chunks, and gathers the ones that say what the pixels are.

must not panic

import crc
import cursor
import ./format { ColorType }
import /src/picture { Color, Side, rgba }

pub table Unreadable | message: Str {
  not_png            | "it isn't a PNG file"
  truncated          | "the file is cut short"
  bad_checksum       | "the file is damaged: a checksum is wrong"
  bad_header         | "the file is damaged: its header is impossible"
  bad_palette        | "the file is damaged: its palette or transparency doesn't suit its pixels"
  bad_pixels         | "the file is damaged: its pixels can't be unpacked"
  unknown_chunk      | "it needs a part that standard PNG doesn't have"
  animated           | "it's animated, and only still stickers can be fitted"
}

pub type Depth = Int where it is 1 | 2 | 4 | 8 | 16

pub data Header {
  width: Side,
  height: Side,
  depth: Depth,
  color_type: ColorType,
  is_interlaced: Bool,
}

pub data Contents {
  header: Header,
  palette: List<Color> = [],
  clear_samples: List<u16> = [],  // The one gray or RGB color that stands for clear, if any.
  stream: List<u8> = [],
  has_transparency: Bool = false,
  has_color_profile: Bool = false,
}

pub fn read_contents(file: [u8]) -> Contents fails Unreadable {
  var input = cursor.new(file.strip_prefix(format.signature) else fail Unreadable.not_png)
  first = read_chunk(edit input)
  if first.name != "IHDR".bytes { fail Unreadable.bad_header }
  var contents = Contents { header: parse_header(first.body) else fail Unreadable.bad_header }
  loop {
    chunk = read_chunk(edit input)
    match chunk.name.utf8() else fail Unreadable.unknown_chunk {
      "IEND" => return contents
      "IDAT" => contents.stream.extend(chunk.body)
      "PLTE" => contents.add_palette(chunk.body)
      "tRNS" => contents.add_transparency(chunk.body)
      "iCCP" | "cICP" => contents.has_color_profile = true
      "acTL" => fail Unreadable.animated

      // A name that starts with a capital marks a chunk that can't be skipped.
      else => if chunk.name.first() is some('A'..='Z') { fail Unreadable.unknown_chunk }
    }
  }
}

pub fn has_color_profile(file: [u8]) -> Bool fails Unreadable {
  claim never panics
  claim terminates

  read_contents(file).has_color_profile
}

data Chunk { name: [u8], body: [u8] }

fn read_chunk(edit input: cursor.Cursor) -> Chunk {
  {
    size = input.be32()
    name = input.bytes(4)
    body = input.bytes(size)
    if input.be32() != crc.crc32(crc.crc32(0, name), body) { fail Unreadable.bad_checksum }
    Chunk { name, body }
  } catch cursor.Error(_) {
    fail Unreadable.truncated
  }
}

fn parse_header(body: [u8]) -> Header? {
  [depth, code, 0, 0, interlace] = try body.slice(8, body.size) else return none
  color_type = try ColorType.all.first_where(each_type => each_type.code == code)
  if not allows_depth(color_type, depth) or interlace > 1 { return none }
  Header {
    width: try Side.of(try body.be32(0)),
    height: try Side.of(try body.be32(4)),
    depth: try Depth.of(depth),
    color_type,
    is_interlaced: interlace == 1,
  }
}

table allows_depth(color_type: ColorType, depth: u8) -> Bool {
  :gray or :indexed | 1 or 2 or 4 => true
  :indexed          | 16          => false
  _                 | 8 or 16     => true
  _                 | _           => false
}

fn Contents.add_palette(edit self, body: [u8]) {
  if not @palette.is_empty() or body.size > 3 * 256 { fail Unreadable.bad_palette }
  for entry in body.chunks(3) {
    [red, green, blue] = entry else fail Unreadable.bad_palette
    @palette.push(rgba(red, green, blue, 255))
  }
}

fn Contents.add_transparency(edit self, body: [u8]) {
  Header { depth, color_type, .. } = @header

  // These have alpha already. Some editors write the chunk anyway, and viewers ignore it.
  if color_type is :gray_alpha | :rgba { return }

  // PNG allows one, before the pixels. Otherwise there's no telling which are meant to be clear.
  if @has_transparency or not @stream.is_empty() { fail Unreadable.bad_palette }
  @has_transparency = true
  if color_type == :indexed {
    for index, alpha in body {
      edit entry = @palette.get(index) else fail Unreadable.bad_palette
      entry.alpha = alpha
    }
  } else {
    if body.size != 2 * color_type.channels { fail Unreadable.bad_palette }

    // A sample has sixteen bits here, of which only as many count as a pixel's has.
    mask = u16.max_value() >> (16 - depth)
    @clear_samples = body.chunks(2).filter_map(sample => (try sample.be16(0)) & mask)
  }
}
