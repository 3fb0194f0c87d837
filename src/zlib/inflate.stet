// Reads a zlib stream.

must not panic

import cursor
import cursor/low_bits { Reader }
import ./symbols { CodeLength, Span, end_of_block, first_length_symbol, max_code_bits }

pub type Damaged = truncated | bad_header | bad_code | bad_distance | wrong_size | bad_checksum

// Returns the `size` bytes that the stream holds. Memory is only taken as they arrive, so a false
// size costs nothing.
pub fn inflate(stream: [u8], size: Size) -> List<u8> fails Damaged {
  claim if succeeds { result.size == size }

  var reader = low_bits.reader(stream), output = List<u8>()
  checksum = {
    read_header(edit reader)
    read_blocks(edit reader, size, edit output)
    _ = reader.align()
    u32(reader.unsigned(32)).swap_bytes()
  } catch cursor.Error(_) {
    fail Damaged.truncated
  }

  if output.size != size { fail Damaged.wrong_size }
  if checksum != symbols.adler32(output) { fail Damaged.bad_checksum }
  output
}

fn read_header(edit reader: Reader) {
  method = reader.unsigned(8)
  flags = reader.unsigned(8)
  is_deflate = method % 16 == 8 and method / 16 <= 7
  needs_dictionary = flags & 32 != 0
  if not is_deflate or needs_dictionary or (method * 256 + flags) % 31 != 0 {
    fail Damaged.bad_header
  }
}

fn read_blocks(edit reader: Reader, size: Size, edit output: List<u8>) {
  loop {
    decreases reader.remaining()

    is_last = reader.unsigned(1) == 1
    match reader.unsigned(2) {
      0 => read_stored(edit reader, size, edit output)
      1 => read_tokens(edit reader, fixed_codes, size, edit output)
      2 => {
        codes = read_codes(edit reader)
        read_tokens(edit reader, codes, size, edit output)
      }
      else => fail Damaged.bad_header
    }

    if is_last { return }
  }
}

fn read_stored(edit reader: Reader, size: Size, edit output: List<u8>) {
  claim reader.remaining() <= old reader.remaining()

  _ = reader.align()
  count = reader.unsigned(16)
  if reader.unsigned(16) != 0xffff - count { fail Damaged.bad_header }
  if count > size - output.size { fail Damaged.wrong_size }
  for _ in 0..count { output.push(u8(reader.unsigned(8))) }
}

fn read_tokens(edit reader: Reader, codes: Codes, size: Size, edit output: List<u8>) {
  claim reader.remaining() <= old reader.remaining()

  loop {
    decreases reader.remaining()

    symbol = codes.literals.read_symbol(edit reader)
    if symbol == end_of_block { return }
    if symbol < end_of_block {
      if output.size >= size { fail Damaged.wrong_size }
      output.push(u8(symbol))
      continue
    }

    length = read_number(edit reader, symbols.length_spans, symbol - first_length_symbol)
    distance_symbol = codes.distances.read_symbol(edit reader)
    distance = read_number(edit reader, symbols.distance_spans, distance_symbol)
    if not (1 <= distance <= output.size) { fail Damaged.bad_distance }
    if length > size - output.size { fail Damaged.wrong_size }
    repeat(edit output, distance, length)
  }
}

// What's been copied repeats too, so each piece can be twice as long as the last.
inline fn repeat(edit output: List<u8>, distance: Size, length: Size) {
  require 1 <= distance <= output.size

  from = output.size - distance
  var at = output.size
  output.grow_by(length, output[from])
  while distance > 1 and at < output.size {
    piece = min(at - from, output.size - at)
    output.copy_items(from, at, piece)
    at += piece
  }
}

fn read_number(edit reader: Reader, spans: [Span], symbol: Int) -> Int {
  span = spans.get(symbol) else fail Damaged.bad_code
  span.first + reader.unsigned(span.extra_bits)
}

data Codes { literals: Decoder, distances: Decoder }

const fixed_codes = Codes {
  literals: Decoder.new(symbols.fixed_literal_lengths()),
  distances: Decoder.new(symbols.fixed_distance_lengths()),
}

fn read_codes(edit reader: Reader) -> Codes {
  claim reader.remaining() <= old reader.remaining()

  literal_count = reader.unsigned(5) + first_length_symbol
  count = literal_count + reader.unsigned(5) + 1
  var header_lengths = List.filled(19, CodeLength(0))
  for symbol in symbols.header_order.first_items(reader.unsigned(4) + 4) {
    header_lengths[symbol] = CodeLength(reader.unsigned(3))
  }

  header = checked_decoder(header_lengths)
  var lengths = List<CodeLength>()
  while lengths.size < count {
    symbol = header.read_symbol(edit reader)
    match symbol {
      0..=15 => lengths.push(CodeLength(symbol))
      16 => lengths.grow_by(3 + reader.unsigned(2), lengths.last() else fail Damaged.bad_code)
      17 => lengths.grow_by(3 + reader.unsigned(3), 0)
      else => lengths.grow_by(11 + reader.unsigned(7), 0)
    }
  }

  if lengths.size != count { fail Damaged.bad_code }
  Codes {
    literals: checked_decoder(lengths[..literal_count]),
    distances: checked_decoder(lengths[literal_count..]),
  }
}

// Refuses lengths that ask for more codes than there are.
fn checked_decoder(lengths: [CodeLength]) -> Decoder {
  var room = 1 << max_code_bits
  for length in lengths {
    if length > 0 { room -= 1 << (max_code_bits - length) }
    if room < 0 { fail Damaged.bad_code }
  }

  Decoder.new(lengths)
}

// A length of 0 marks bits that start no code.
data Slot { symbol: Size, length: CodeLength }

// Has a slot for every value of as many bits as the longest code, so a symbol takes one lookup.
type Decoder { slots: List<Slot> } where slots.size > 0

fn Decoder.new(lengths: [CodeLength]) -> Decoder {
  var longest = CodeLength(0)
  for length in lengths { longest = max(longest, length) }
  var slots = List.filled(1 << longest, Slot { symbol: 0, length: 0 })
  for symbol, code in symbols.codes_for(lengths) {
    length = lengths[symbol]
    if length == 0 { continue }
    for bits in Int(code)..slots.size by 1 << length { slots[bits] = Slot { symbol, length } }
  }

  Decoder { slots }
}

inline fn Decoder.read_symbol(self, edit reader: Reader) -> Int {
  slot = @slots[Int(reader.peek() & u64(@slots.size - 1))]
  if slot.length == 0 { fail Damaged.bad_code }
  reader.skip(slot.length)
  slot.symbol
}
