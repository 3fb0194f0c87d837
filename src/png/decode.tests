import crc
import /src/zlib/symbols

fn chunk(name: Str, body: [u8]) -> List<u8> {
  named = concat([name, body])
  concat([u32(body.size).be_bytes(), named, crc.crc32(0, named).be_bytes()])
}

fn header(width: u32, height: u32, depth: u8, color_type: u8, interlace: u8 = 0) -> List<u8> {
  chunk("IHDR", concat([width.be_bytes(), height.be_bytes(), [depth, color_type, 0, 0, interlace]]))
}

// Makes a file with the rows between these chunks. It stores the rows without compressing them.
fn file_of(first_chunks: [u8], rows: [u8], last_chunks: [u8] = []) -> List<u8> {
  size = u16(rows.size)
  checksum = symbols.adler32(rows).be_bytes()
  stream = concat([[0x78, 1, 1], size.le_bytes(), (~size).le_bytes(), rows, checksum])
  split = concat([chunk("IDAT", stream[..4]), chunk("IDAT", stream[4..])])
  concat([format.signature, first_chunks, split, last_chunks, chunk("IEND", [])])
}

fn pixels_of(first_chunks: [u8], rows: [u8]) -> List<Color> {
  decode(file_of(first_chunks, rows)).pixels
}

fn gray(level: u8, alpha: u8 = 255) -> Color { rgba(level, level, level, alpha) }

test "reads each color type" {
  expect pixels_of(header(1, 1, 8, 0), [0, 7]) == [gray(7)]
  expect pixels_of(header(1, 1, 8, 2), [0, 1, 2, 3]) == [rgba(1, 2, 3, 255)]
  expect pixels_of(header(1, 1, 8, 4), [0, 7, 9]) == [gray(7, 9)]
  expect pixels_of(header(1, 1, 8, 6), [0, 1, 2, 3, 4]) == [rgba(1, 2, 3, 4)]
  indexed = header(2, 1, 8, 3) + chunk("PLTE", [1, 2, 3, 4, 5, 6]) + chunk("tRNS", [9])
  expect pixels_of(indexed, [0, 1, 0]) == [rgba(4, 5, 6, 255), rgba(1, 2, 3, 9)]
}

test "scales each depth to eight bits" {
  expect pixels_of(header(2, 1, 1, 0), [0, 0b10_000000]) == [gray(255), gray(0)]
  expect pixels_of(header(2, 1, 2, 0), [0, 0b01_11_0000]) == [gray(85), gray(255)]
  expect pixels_of(header(3, 1, 4, 0), [0, 0x1f, 0x20]) == [gray(17), gray(255), gray(34)]
  expect pixels_of(header(1, 1, 16, 4), [0, 0x01, 0xff, 0xff, 0xff]) == [gray(2, 255)]
}

test "a color that stands for clear is matched at its full depth" {
  keyed = header(2, 1, 16, 0) + chunk("tRNS", [7, 7])
  expect pixels_of(keyed, [0, 7, 7, 7, 8]) == [gray(7, 0), gray(7, 255)]
}

test "an eight-bit file's white is clear, even if it's named with sixteen bits" {
  keyed = header(2, 1, 8, 2) + chunk("tRNS", [255; 6])
  expect pixels_of(keyed, [0, 255, 255, 255, 7, 7, 7]) == [gray(255, 0), gray(7)]
}

test "transparency that comes twice, or after the pixels, is damage" {
  indexed = header(1, 1, 8, 3) + chunk("PLTE", [1, 2, 3])
  twice = indexed + chunk("tRNS", [0]) + chunk("tRNS", [255])
  expect pixels_of(twice, [0, 0]) fails :bad_palette
  expect decode(file_of(indexed, [0, 0], chunk("tRNS", [0]))) fails :bad_palette
}

// A row with one pixel, which has the lowest `depth` bits of each sample.
fn row_of(samples: [u16], depth: u8) -> List<u8> {
  concat([
    [0],
    samples.flat_map(sample => {
      (sample <<% (16 - depth)).be_bytes().first_items(Int(depth).ceil_div(8)).list()
    }),
  ])
}

test "a pixel is clear just when the file's one tRNS chunk names it, before the pixels" (
  named: [u16; 3],
  flipped_bit: u8?,
) {
  (code, depth) = each((0, 1), (0, 2), (0, 4), (0, 8), (0, 16), (2, 8), (2, 16))
  key = named[..code + 1]
  var samples = key.list()
  if flipped_bit is some(bit) { samples[bit / 16 % key.size] ^= u16(1) << (Int(bit) % depth) }

  (early, late) = (each(0..3), each(0..2))
  transparency = chunk("tRNS", key.flat_map(sample => sample.be_bytes().list()))
  file = file_of(
    header(1, 1, u8(depth), u8(code)) + concat(List.filled(early, transparency)),
    row_of(samples, u8(depth)),
    concat(List.filled(late, transparency)),
  )

  if early > 1 or late > 0 {
    expect decode(file) fails :bad_palette
  } else {
    expect decode(file).pixels[0].alpha == if early == 1 and flipped_bit is none { 0 } else { 255 }
  }
}

test "undoes each filter" {
  (filter, expected) = each((0, [1, 2]), (1, [1, 3]), (2, [11, 52]), (3, [6, 30]), (4, [11, 52]))
  pixels = pixels_of(header(2, 2, 8, 0), [0, 10, 50, u8(filter), 1, 2])
  expect pixels[2..] == expected.map(level => gray(u8(level)))
}

test "four channels at a time are unfiltered as each one is by itself" (
  filter: Filter,
  stored: [u8; 12],
  above: [u8; 12],
) {
  var row = copy stored
  unfilter(filter, edit row, above, 4)
  for channel in 0..4 {
    var alone = List.filled_by(3, x => stored[4 * x + channel])
    unfilter(filter, edit alone, List.filled_by(3, x => above[4 * x + channel]), 1)
    expect alone == List.filled_by(3, x => row[4 * x + channel])
  }
}

test "puts an interlaced picture's passes in their places" {
  rows: List<u8> = [0, 1, 0, 3, 0, 7, 9, 0, 2, 0, 8, 0, 4, 5, 6]
  expect pixels_of(header(3, 3, 8, 0, interlace: 1), rows)
    == List.filled_by(9, i => gray(u8(i + 1)))
}

test "says why a file can't be read" {
  plain = header(1, 1, 8, 0)
  expect decode("GIF89a") fails :not_png
  expect pixels_of(header(0, 1, 8, 0), [0]) fails :bad_header
  expect pixels_of(header(1, 1, 4, 2), [0, 0, 0]) fails :bad_header
  expect pixels_of(header(1, 1, 8, 3) + chunk("PLTE", [1, 2, 3]), [0, 1]) fails :bad_palette
  expect pixels_of(plain, [5, 0]) fails :bad_pixels
  expect pixels_of(plain + chunk("acTL", [0; 8]), [0, 0]) fails :animated
  expect pixels_of(plain + chunk("CgBI", []), [0, 0]) fails :unknown_chunk
  expect pixels_of(plain + chunk("tEXt", "a note"), [0, 0]) == [gray(0)]
}

test "a huge size with no pixels behind it takes no memory" {
  side = each(u32(100_000), 0x7fff_ffff)
  expect pixels_of(header(side, side, 16, 6), [0; 9]) fails :bad_pixels
}

test "a file that's cut short or changed anywhere is refused" {
  file = file_of(header(1, 1, 8, 6), [0, 1, 2, 3, 4])
  for at in 0..file.size {
    var changed = copy file
    changed[at] ^= 1
    expect decode(changed) fails _
    expect decode(file[..at]) fails _
  }
}
