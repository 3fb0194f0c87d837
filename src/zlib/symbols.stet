// What the reader and the writer of zlib streams have in common (RFC 1950 and RFC 1951).

pub const end_of_block = 256
pub const first_length_symbol = 257
pub const literal_symbols = 286  // Literals, the end of a block and lengths share one alphabet.
pub const distance_symbols = 30
pub const max_code_bits = 15

pub type CodeLength = u8 where it <= max_code_bits
pub type ExtraBits = Int where 0 <= it <= 13

// A symbol stands for `first` plus the number in the extra bits that follow it.
pub data Span { first: u16, extra_bits: ExtraBits }

pub const length_spans: [Span; 29] = make_length_spans()
pub const distance_spans: [Span; distance_symbols] = make_distance_spans()

// The order in which a block's header lists the code that its other code lengths are written in.
pub const header_order: [u8; 19] = [
  16, 17, 18, 0, 8, 7, 9, 6, 10, 5, 11, 4, 12, 3, 13, 2, 14, 1, 15,
]

fn make_length_spans() -> [Span; 29] {
  // The last symbol breaks the pattern: it stands for the longest match alone.
  var spans = [Span { first: 258, extra_bits: 0 }; 29], first = 3
  for symbol in 0..28 {
    extra_bits = max(symbol / 4 - 1, 0)
    spans[symbol] = Span { first: u16(first), extra_bits }
    first += 1 << extra_bits
  }

  spans
}

fn make_distance_spans() -> [Span; distance_symbols] {
  var spans = [Span { first: 0, extra_bits: 0 }; distance_symbols], first = 1
  for symbol in 0..distance_symbols {
    extra_bits = max(symbol / 2 - 1, 0)
    spans[symbol] = Span { first: u16(first), extra_bits }
    first += 1 << extra_bits
  }

  spans
}

pub fn fixed_literal_lengths() -> List<CodeLength> {
  var lengths = List<CodeLength>()
  for symbol in 0..288 {
    lengths.push(match symbol {
      144..=255 => 9
      256..=279 => 7
      else => 8
    })
  }

  lengths
}

pub fn fixed_distance_lengths() -> List<CodeLength> { List.filled(32, CodeLength(5)) }

// Returns each symbol's canonical Huffman code, with its first bit lowest, as the stream has it.
// If the lengths ask for more codes than there are, some codes come out the same.
pub fn codes_for(lengths: [CodeLength]) -> List<u16> {
  claim result.size == lengths.size

  // The next code is kept in the highest bits, so it needs no shift when the codes get longer.
  var codes = List.filled(lengths.size, u16(0)), next = u16(0)
  for bits in 1..=max_code_bits {
    for symbol, length in lengths {
      if length != bits { continue }
      codes[symbol] = next.reverse_bits()
      next +%= u16(1) << (16 - bits)
    }
  }

  codes
}

pub simd fn adler32(bytes: [u8]) -> u32 {
  var low = u32(1), high = u32(0)

  // 5,552 is the most bytes that can be added before a sum could wrap. `high` adds up every value
  // that `low` takes, so it gets each byte once for every byte from there to the end.
  for chunk in bytes.chunks(5552) {
    high +%= low *% u32(chunk.size)
    for i, byte in chunk {
      low +%= u32(byte)
      high +%= u32(byte) *% u32.wrap(chunk.size - i)
    }

    low %= 65521
    high %= 65521
  }

  (high <<% 16) | low
}

expect adler32("Wikipedia") == 0x11e6_0398
expect adler32(List.filled(20_000, u8(255))) == 0x9f51d664
expect length_spans[27] == Span { first: 227, extra_bits: 5 }
expect distance_spans[29] == Span { first: 24577, extra_bits: 13 }

// RFC 1951's example has the codes 010, 011, 100, 101, 110, 00, 1110 and 1111.
expect codes_for([3, 3, 3, 3, 3, 2, 4, 4]) == [0b010, 0b110, 0b001, 0b101, 0b011, 0, 0b0111, 0b1111]
