// Writes a zlib stream, with the cheapest sequence of literals and matches that it can find.

import parallel
import cursor/low_bits { Writer }
import ./blocks { max_distance }
import ./matches
import ./parse { parse }
import ./symbols

const usual_block_size = 1 << 18

// `stride` is the distance from a byte to the one above it in the picture.
pub fn deflate(bytes: [u8], stride: Size, block_size: Size = usual_block_size) -> List<u8> {
  require 0 < block_size <= usual_block_size

  parsed = parallel.filled_by(max(bytes.size, 1).ceil_div(block_size), number => {
    start = number * block_size
    end = min(start + block_size, bytes.size)
    history = min(start, max_distance)
    parse(bytes[start..end], matches.find(bytes[start - history..end], history, stride))
  })

  var writer = Writer.append_to([0x78, 0xda])
  for number, tokens in parsed {
    blocks.write_block(edit writer, tokens, number == parsed.size - 1)
  }

  concat([writer.finish(), symbols.adler32(bytes).be_bytes()])
}
