// Writes literals and matches as a DEFLATE block.

import cursor/low_bits { Writer }
import ./huffman
import ./symbols { CodeLength, Span, distance_spans, first_length_symbol, length_spans }

pub const min_match = 3
pub const max_match = 258
pub const max_distance = 32768

pub type Length = u16 where min_match <= it <= max_match
pub type Distance = u16 where 1 <= it <= max_distance

// Repeats the `length` bytes that start `distance` bytes back.
pub data Match { length: Length, distance: Distance }

pub type Token = literal(u8) | repeat(Match)

const spans_by_length: List<u8> = span_indexes(length_spans, max_match)
const spans_by_distance: List<u8> = span_indexes(distance_spans, max_distance)

// Returns the index of the span that holds each number up to `largest`.
fn span_indexes(spans: [Span], largest: Size) -> List<u8> {
  List.filled_by(largest + 1, n => u8(spans.find_last_where(span => span.first <= n) else 0))
}

pub fn length_span(length: Length) -> Int { spans_by_length[length] }
pub fn distance_span(distance: Distance) -> Int { spans_by_distance[distance] }

// How often a block uses each symbol.
pub data Counts { literals: List<Int>, distances: List<Int> }

pub fn Counts.new(tokens: [Token]) -> Counts {
  claim result.are_within(tokens.size + 1)

  var literals = List.filled(symbols.literal_symbols, 0)
  var distances = List.filled(symbols.distance_symbols, 0)
  literals[symbols.end_of_block] = 1
  for done, token in tokens {
    invariant are_counts(literals, done + 1), are_counts(distances, done)

    match token {
      :literal(byte) => literals[byte] += 1
      :repeat(found) => {
        literals[first_length_symbol + length_span(found.length)] += 1
        distances[distance_span(found.distance)] += 1
      }
    }
  }

  Counts { literals, distances }
}

pub spec fn Counts.are_within(self, most: Int) -> Bool {
  @literals.size == symbols.literal_symbols
    and @distances.size == symbols.distance_symbols
    and are_counts(@literals, most)
    and are_counts(@distances, most)
}

spec fn are_counts(counts: [Int], most: Int) -> Bool {
  every count in counts { 0 <= count <= most }
}

type Code { lengths: List<CodeLength>, words: List<u16> } where words.size == lengths.size

fn Code.new(take lengths: List<CodeLength>) -> Code {
  Code { words: symbols.codes_for(lengths), lengths }
}

fn Code.write(self, edit writer: Writer, symbol: Int) {
  writer.put(@words[symbol], @lengths[symbol])
}

// Leaves out the extra bits, which are the same under any code.
fn Code.bits_for(self, counts: [Int]) -> Int {
  proved require counts.size <= min(@lengths.size, 286), are_counts(counts, huffman.max_count)

  claim never panics
  claim 0 <= result <= 1 << 50

  var bits = 0
  for symbol, count in counts {
    invariant 0 <= bits <= symbol * 15 * huffman.max_count

    bits += count * @lengths[symbol]
  }

  bits
}

data Codes { literals: Code, distances: Code }

spec fn Codes.have_every_symbol(self) -> Bool {
  @literals.lengths.size >= symbols.literal_symbols
    and @distances.lengths.size >= symbols.distance_symbols
}

fn Codes.bits_for(self, counts: Counts) -> Int {
  proved require @have_every_symbol(), counts.are_within(huffman.max_count)

  claim never panics
  claim 0 <= result <= 1 << 51

  @literals.bits_for(counts.literals) + @distances.bits_for(counts.distances)
}

const fixed_codes = Codes {
  literals: Code(symbols.fixed_literal_lengths()),
  distances: Code(symbols.fixed_distance_lengths()),
}

pub const max_header_bits = 1 << 14

// Uses the fixed codes or codes of the block's own, whichever is shorter.
pub fn write_block(edit writer: Writer, tokens: [Token], is_last: Bool) {
  require tokens.size < huffman.max_count

  claim never panics
  claim 3 <= writer.position() - (old writer).position() <= max_header_bits + 64 * (tokens.size + 1)

  counts = Counts(tokens)
  own_codes = Codes {
    literals: Code(huffman.code_lengths(counts.literals, symbols.max_code_bits)),
    distances: Code(huffman.code_lengths(counts.distances, symbols.max_code_bits)),
  }

  var header = Writer.new()
  write_header(edit header, own_codes)
  own_bits = 8 * header.out.size + header.pending + own_codes.bits_for(counts)

  writer.put(Int(is_last), 1)
  if fixed_codes.bits_for(counts) <= own_bits {
    writer.put(1, 2)
    write_tokens(edit writer, tokens, fixed_codes)
  } else {
    writer.put(2, 2)
    write_header(edit writer, own_codes)
    write_tokens(edit writer, tokens, own_codes)
  }
}

fn write_tokens(edit writer: Writer, tokens: [Token], codes: Codes) {
  proved require codes.have_every_symbol()

  claim never panics
  claim 0 <= writer.position() - (old writer).position() <= 64 * tokens.size + 15

  for token in tokens {
    match token {
      :literal(byte) => codes.literals.write(edit writer, byte)
      :repeat(Match { length, distance }) => {
        codes.literals.write(edit writer, first_length_symbol + length_span(length))
        write_extra_bits(edit writer, length, length_spans[length_span(length)])
        codes.distances.write(edit writer, distance_span(distance))
        write_extra_bits(edit writer, distance, distance_spans[distance_span(distance)])
      }
    }
  }

  codes.literals.write(edit writer, symbols.end_of_block)
}

fn write_extra_bits(edit writer: Writer, number: Int, span: Span) {
  writer.put(number - span.first, span.extra_bits)
}

// A code length, or a number of repeats, in a block's header.
data HeaderItem { symbol: Int, extra: Int = 0, extra_bits: Int = 0 }
  where 0 <= symbol < 19 and 0 <= extra_bits <= 7

fn write_header(edit writer: Writer, codes: Codes) {
  proved require codes.literals.lengths.size == 286, codes.distances.lengths.size == 30
  proved require any length in codes.literals.lengths { length > 0 }
  proved require any length in codes.distances.lengths { length > 0 }

  claim never panics
  claim 0 <= writer.position() - (old writer).position() <= max_header_bits

  literal_lengths = without_last_zeros(codes.literals.lengths)
  distance_lengths = without_last_zeros(codes.distances.lengths)
  items = header_items(literal_lengths + distance_lengths)
  var counts = List.filled(symbols.header_order.size, 0)
  for done, item in items {
    invariant are_counts(counts, done)

    counts[item.symbol] += 1
  }

  code = Code(huffman.code_lengths(counts, 7))

  // A length from 1 to 15 is always in use, and those come after the four that have to be listed.
  in_order = symbols.header_order.map(symbol => code.lengths[symbol])
  listed = without_last_zeros(in_order)
  writer.put(literal_lengths.size - first_length_symbol, 5)
  writer.put(distance_lengths.size - 1, 5)
  writer.put(listed.size - 4, 4)
  for done, length in listed {
    invariant writer.position() == (old writer).position() + 14 + 3 * done

    writer.put(length, 3)
  }

  for done, item in items {
    invariant 0 <= writer.position() - (old writer).position() <= 14 + 3 * listed.size + 22 * done

    code.write(edit writer, item.symbol)
    writer.put(item.extra, item.extra_bits)
  }
}

fn without_last_zeros(lengths: [CodeLength]) -> [CodeLength] {
  last = lengths.find_last_where(length => length > 0) else panic("a code has two symbols or more")
  lengths[..last + 1]
}

fn header_items(lengths: [CodeLength]) -> List<HeaderItem> {
  claim never panics
  claim result.size <= lengths.size

  var items = List<HeaderItem>(), at = 0
  while at < lengths.size {
    length = lengths[at]
    same = lengths[at..].find_where(other => other != length) else (lengths.size - at)
    if length == 0 and same >= 11 {
      items.push(HeaderItem { symbol: 18, extra: min(same, 138) - 11, extra_bits: 7 })
      at += min(same, 138)
    } else if length == 0 and same >= 3 {
      items.push(HeaderItem { symbol: 17, extra: same - 3, extra_bits: 3 })
      at += same
    } else if at > 0 and lengths[at - 1] == length and same >= 3 {
      items.push(HeaderItem { symbol: 16, extra: min(same, 6) - 3, extra_bits: 2 })
      at += min(same, 6)
    } else {
      items.push(HeaderItem { symbol: length })
      at += 1
    }
  }

  items
}
