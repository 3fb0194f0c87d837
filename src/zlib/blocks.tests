import ./inflate { inflate }

// Writes the tokens as a whole stream, and expects the reader to get the bytes that they stand for.
fn expect_round_trip(tokens: [Token]) -> List<u8> {
  var bytes = List<u8>()
  for token in tokens {
    match token {
      :literal(byte) => bytes.push(byte)
      :repeat(found) => for _ in 0..found.length { bytes.push(bytes[bytes.size - found.distance]) }
    }
  }

  var writer = Writer.append_to([0x78, 0x01])
  write_block(edit writer, tokens, true)
  stream = concat([writer.finish(), symbols.adler32(bytes).be_bytes()])
  expect inflate(stream, bytes.size) == bytes
  stream
}

fn block_type(stream: [u8]) -> u8 { (stream[2] >> 1) & 3 }

test "a short block uses the fixed codes, and a long one has its own" {
  expect block_type(expect_round_trip([])) == 1
  expect block_type(expect_round_trip(List.filled(200, Token.literal(7)))) == 2
}

test "every length, and the ends of every span of distances, read back" {
  var tokens = List.filled_by(max_distance, i => Token.literal(u8(i * i % 251)))
  for length in min_match..=max_match {
    tokens.push(:repeat(Match { length: Length(length), distance: 300 }))
  }

  for span in distance_spans {
    last = Distance(Int(span.first) + (1 << span.extra_bits) - 1)
    tokens.push(:repeat(Match { length: 3, distance: span.first }))
    tokens.push(:repeat(Match { length: 3, distance: last }))
  }

  _ = expect_round_trip(tokens)
}

test "any mix of literals reads back" (runs: List<(u8, u8)>) {
  _ = expect_round_trip(runs.flat_map(((byte, count)) => List.filled(count, Token.literal(byte))))
}
