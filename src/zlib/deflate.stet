// Writes a zlib stream, with the cheapest sequence of literals and matches that it can find.

import parallel
import cursor/low_bits { Writer }
import ./blocks { max_distance }
import ./buckets
import ./matches
import ./parse { parse }
import ./symbols

const usual_block_size = 1 << 18

// About what a block of a busy picture takes.
const guessed_block_bits = 1 << 18

// The work was given up, since the result would have had at least this many bytes.
pub data TooLarge { at_least: Int }

// `stride` is the distance from a byte to the one above it in the picture.
pub fn deflate(bytes: [u8], stride: Size, block_size: Size = usual_block_size) -> List<u8> {
  deflate_within(bytes, stride, none, block_size) catch _ { panic("there was no limit") }
}

// Gives up if there's still work to do once the stream is known to be over `limit` bytes. So a
// stream that it returns may be over the limit too.
pub fn deflate_within(
  bytes: [u8],
  stride: Size,
  limit: Int?,
  block_size: Size = usual_block_size,
) -> List<u8> fails TooLarge {
  require 0 < block_size <= usual_block_size

  claim if limit is none { succeeds }

  // What's given up would have been over the limit, whatever other limit it were finished under.
  spec all_bits = bits_in(range_list(0, block_count(bytes, block_size)), bytes, block_size, stride)
  claim if succeeds { all_bits < 8 * result.size }
  claim if fails TooLarge(given_up) {
    limit is some(most) and most < given_up.at_least and 8 * given_up.at_least <= all_bits
  }

  order = middle_first(bytes, block_size)
  prove bits_in(order, bytes, block_size, stride) == all_bits
  var written = List<(Int, Writer)>(), bits = 0
  while written.size < order.size {
    invariant written.size <= order.size, 3 * written.size <= bits <= all_bits
    invariant bits == written.sum(((_, block)) => block.position())
    invariant bits == bits_in(order[..written.size], bytes, block_size, stride)

    var wanted = order.size
    if limit is some(most) {
      if not written.is_empty() and bits / 8 > most { fail TooLarge { at_least: bits / 8 } }
      usual = if written.is_empty() { guessed_block_bits } else { bits / written.size }
      wanted = min(max(most - bits / 8, 0) / usual.ceil_div(8), order.size) + 1
    }

    next = order[written.size..].first_items(wanted)
    more = write_blocks(bytes, next, block_size, stride)
    proof bits_add_up(order, written.size, more.size, bytes, block_size, stride)
    bits += more.sum(((_, block)) => 8 * block.out.size + block.pending)
    written.append(more)
  }

  written.sort_by(((number, _)) => number)
  var writer = Writer.append_to([0x78, 0xda])
  for done, (_, block) in written {
    invariant writer.position() == 16 + written[..done].sum(((_, earlier)) => earlier.position())

    add_bits(edit writer, block)
  }

  stream = writer.finish()
  prove 8 * stream.size >= all_bits - 16
  concat([stream, symbols.adler32(bytes).be_bytes()])
}

fn block_count(bytes: [u8], block_size: Size) -> Size {
  require block_size > 0

  max(bytes.size, 1).ceil_div(block_size)
}

// A sticker's middle is its busiest part, so starting there reaches the limit soonest.
fn middle_first(bytes: [u8], block_size: Size) -> List<Int> {
  require 0 < block_size <= usual_block_size

  claim is_permutation(result, range_list(0, block_count(bytes, block_size)))

  List
    .filled_by(block_count(bytes, block_size), number => number)
    .sorted_by(number => { ((2 * number + 1) * block_size - bytes.size).abs() })
}

spec fn bits_in(numbers: [Int], bytes: [u8], block_size: Size, stride: Size) -> Int {
  opaque

  claim result >= 0

  numbers.sum(number => block_bits(bytes, number, block_size, stride) else 0)
}

proof fn bits_add_up(
  numbers: [Int],
  done: Int,
  more: Int,
  bytes: [u8],
  block_size: Size,
  stride: Size,
) {
  require 0 <= done, 0 <= more, done + more <= numbers.size

  spec so_far = bits_in(numbers[..done + more], bytes, block_size, stride)
  claim so_far
    == bits_in(numbers[..done], bytes, block_size, stride)
      + bits_in(numbers[done..done + more], bytes, block_size, stride)
  claim so_far <= bits_in(numbers, bytes, block_size, stride)
}

fn is_block(bytes: [u8], number: Int, block_size: Size) -> Bool {
  0 < block_size <= usual_block_size and 0 <= number < block_count(bytes, block_size)
}

// To a proof, this is none if the block can't be written.
fn block_bits(bytes: [u8], number: Int, block_size: Size, stride: Size) -> Int? {
  if not is_block(bytes, number, block_size) { return none }
  block = write_block(bytes, number, block_size, stride)
  8 * block.out.size + block.pending
}

fn write_blocks(
  bytes: [u8],
  numbers: [Int],
  block_size: Size,
  stride: Size,
) -> List<(Int, Writer)> {
  claim result.size == numbers.size
  claim every (_, block) in result { block.position() >= 3 }
  claim result.sum(((_, block)) => block.position()) == bits_in(numbers, bytes, block_size, stride)

  made = parallel.map(numbers, number => (number, write_block(bytes, number, block_size, stride)))
  prove every i, (_, block) in made {
    block_bits(bytes, numbers[i], block_size, stride) == block.position()
  }

  made
}

fn write_block(bytes: [u8], number: Int, block_size: Size, stride: Size) -> Writer {
  require is_block(bytes, number, block_size)

  // The guards in these functions are only tested.
  claim never panics except [
    buckets.Buckets.prepare,
    buckets.Buckets.file,
    buckets.Buckets.latest,
    buckets.match_end,
    matches.Test.passes,
    matches.Finder.add_repeat,
    matches.Finder.close_stretch,
    matches.Finder.try_twin,
    matches.Repeat.length_at,
    parse.follow,
    parse.longest_match,
    parse.cheapest_match,
    parse.for_each_match,
    parse.find_costs_to_end,
    parse.costs_of_leaving,
    parse.with_matches,
  ]
  claim result.position() >= 3

  start = number * block_size
  end = min(start + block_size, bytes.size)
  history = min(start, max_distance)
  tokens = parse(bytes[start..end], matches.find(bytes[start - history..end], history, stride))
  var writer = Writer.new()
  blocks.write_block(edit writer, tokens, end == bytes.size)
  writer
}

fn add_bits(edit writer: Writer, more: Writer) {
  claim writer.position() == (old writer).position() + more.position()

  for byte in more.out { writer.put(byte, 8) }
  writer.put(Int.wrap(more.buffer), more.pending)
}
