// Writes a zlib stream, with the cheapest sequence of literals and matches that it can find.

import parallel
import cursor/low_bits { Writer }
import ./blocks { max_distance }
import ./matches
import ./parse { parse }
import ./symbols

const usual_block_size = 1 << 18

// About what a block of a busy picture takes.
const guessed_block_bits = 1 << 18

// The work was given up, since the result would have had at least this many bytes.
pub data TooLarge { at_least: Int }

// `stride` is the distance from a byte to the one above it in the picture.
pub fn deflate(bytes: [u8], stride: Size, block_size: Size = usual_block_size) -> List<u8> {
  deflate_within(bytes, stride, none, block_size) catch _ { panic("there was no limit") }
}

// Gives up if there's still work to do once the stream is known to be over `limit` bytes. So a
// stream that it returns may be over the limit too.
pub fn deflate_within(
  bytes: [u8],
  stride: Size,
  limit: Int?,
  block_size: Size = usual_block_size,
) -> List<u8> fails TooLarge {
  require 0 < block_size <= usual_block_size

  // A sticker's middle is its busiest part, so starting there reaches the limit soonest.
  count = max(bytes.size, 1).ceil_div(block_size)
  order = List
    .filled_by(count, number => number)
    .sorted_by(number => { ((2 * number + 1) * block_size - bytes.size).abs() })

  var written = List<(Int, Writer)>(), bits = 0
  while written.size < count {
    var wanted = count
    if limit is some(most) {
      if not written.is_empty() and bits / 8 > most { fail TooLarge { at_least: bits / 8 } }
      usual = if written.is_empty() { guessed_block_bits } else { bits / written.size }
      wanted = max(most - bits / 8, 0) / usual.ceil_div(8) + 1
    }

    more = parallel.map(order[written.size..].first_items(wanted), number => {
      (number, write_block(bytes, number * block_size, block_size, stride))
    })

    bits += more.sum(((_, block)) => 8 * block.out.size + block.pending)
    written.append(more)
  }

  written.sort_by(((number, _)) => number)
  var writer = Writer.append_to([0x78, 0xda])
  for (_, block) in written { add_bits(edit writer, block) }
  concat([writer.finish(), symbols.adler32(bytes).be_bytes()])
}

fn write_block(bytes: [u8], start: Size, block_size: Size, stride: Size) -> Writer {
  end = min(start + block_size, bytes.size)
  history = min(start, max_distance)
  tokens = parse(bytes[start..end], matches.find(bytes[start - history..end], history, stride))
  var writer = Writer.new()
  blocks.write_block(edit writer, tokens, end == bytes.size)
  writer
}

fn add_bits(edit writer: Writer, more: Writer) {
  for byte in more.out { writer.put(byte, 8) }
  writer.put(Int.wrap(more.buffer), more.pending)
}
