// Writes a zlib stream, with the cheapest sequence of literals and matches that it can find.

import parallel
import cursor/low_bits { Writer }
import ./blocks { Counts, Length, Match, Token, max_distance, max_match, min_match }
import ./matches { Matches }
import ./symbols { distance_spans, first_length_symbol, length_spans }

const usual_block_size = 1 << 18
const cost_per_bit = 16

// `stride` is the distance from a byte to the one above it in the picture.
pub fn deflate(bytes: [u8], stride: Size, block_size: Size = usual_block_size) -> List<u8> {
  require block_size > 0

  parsed = parallel.filled_by(max(bytes.size, 1).ceil_div(block_size), number => {
    start = number * block_size
    end = min(start + block_size, bytes.size)
    history = min(start, max_distance)
    parse(bytes[start..end], matches.find(bytes[start - history..end], history, stride))
  })

  var writer = Writer.append_to([0x78, 0xda])
  for number, tokens in parsed {
    blocks.write_block(edit writer, tokens, number == parsed.size - 1)
  }

  concat([writer.finish(), symbols.adler32(bytes).be_bytes()])
}

// The costs depend on the tokens, and the tokens on the costs, so this starts from a greedy guess.
fn parse(block: [u8], found: Matches) -> List<Token> {
  var tokens = greedy_tokens(block, found)
  for _ in 0..2 {
    tokens = cheapest_tokens(block, found, Costs(Counts(tokens)))
  }

  tokens
}

fn greedy_tokens(block: [u8], found: Matches) -> List<Token> {
  follow(block, at => found.at(at).last())
}

// Walks through the block, and takes a literal wherever `choose` gives no match.
inline fn follow(block: [u8], choose: fn(Int) -> Match?) -> List<Token> {
  var tokens = List<Token>(), at = 0
  while at < block.size {
    if choose(at) is some(chosen) {
      tokens.push(:repeat(chosen))
      at += chosen.length
    } else {
      tokens.push(:literal(block[at]))
      at += 1
    }
  }

  tokens
}

// What each choice costs, with its extra bits. `lengths` is by length, and `distances` by span.
data Costs { literals: [u16; 256], lengths: [u16; max_match + 1], distances: List<u16> }

fn Costs.new(counts: Counts) -> Costs {
  by_symbol = symbol_costs(counts.literals)
  var costs = Costs {
    literals: [0; 256],
    lengths: [0; max_match + 1],
    distances: symbol_costs(counts.distances),
  }

  costs.literals.copy_from(by_symbol[..256])
  for length in min_match..=max_match {
    span = blocks.length_span(Length(length))
    extra = u16(length_spans[span].extra_bits * cost_per_bit)
    costs.lengths[length] = by_symbol[first_length_symbol + span] + extra
  }

  for span, edit cost in costs.distances {
    cost += u16(distance_spans[span].extra_bits * cost_per_bit)
  }

  costs
}

// A symbol takes at least a bit. One that wasn't used is priced as if it had been used half a time.
fn symbol_costs(counts: [Int]) -> List<u16> {
  total = F64(counts.sum() + 1)
  counts.map(count => {
    bits = (total / max(F64(count), 0.5)).log2()
    u16((bits * F64(cost_per_bit)).to_int_clamped(cost_per_bit, 20 * cost_per_bit))
  })
}

// A shortest path, worked out from the end of the block. The lengths of one span cost the same, so
// only the longest of each is tried.
fn cheapest_tokens(block: [u8], found: Matches, costs: Costs) -> List<Token> {
  var cost_to_end = List.filled(block.size + 1, u32(0))
  var choices = List<Match?>.filled(block.size, none)
  for at, byte in reverse block {
    var best = Int(costs.literals[byte]) + cost_to_end[at + 1], choice: Match? = none
    var length = min_match - 1
    for candidate in found.at(at) {
      distance_cost = Int(costs.distances[blocks.distance_span(candidate.distance)])

      // In the middle of a very long repeat, there's nothing to gain by stopping early.
      if candidate.length == max_match { length = max_match - 1 }
      while length < candidate.length {
        length = min(Int(span_ends[length + 1]), Int(candidate.length))
        cost = distance_cost + costs.lengths[length] + cost_to_end[at + length]
        if cost < best {
          best = cost
          choice = Match { ..candidate, length: Length(length) }
        }
      }
    }

    cost_to_end[at] = u32(best)
    choices[at] = choice
  }

  follow(block, at => choices[at])
}

// For each length, the longest that has the same symbol.
const span_ends: List<u16> = List.filled_by(max_match + 1, length => {
  next_span = length_spans.first_where(span => span.first > length) else return u16(max_match)
  next_span.first - 1
})
