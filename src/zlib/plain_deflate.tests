// The plain compressor, which looks for matches and prices them one position at a time.
// deflate.stet has to write exactly the same bytes.

import cursor/low_bits { Writer }
import ./blocks { Counts, Distance, Length, Match, Token, max_distance, max_match, min_match }
import ./symbols { distance_spans, first_length_symbol, length_spans }

const cost_per_bit = 16

// `stride` is the distance from a byte to the one above it in the picture.
pub fn deflate(bytes: [u8], stride: Size, block_size: Size) -> List<u8> {
  require block_size > 0

  parsed = List.filled_by(max(bytes.size, 1).ceil_div(block_size), number => {
    start = number * block_size
    end = min(start + block_size, bytes.size)
    history = min(start, max_distance)
    parse(bytes[start..end], find(bytes[start - history..end], history, stride))
  })

  var writer = Writer.append_to([0x78, 0xda])
  for number, tokens in parsed {
    blocks.write_block(edit writer, tokens, number == parsed.size - 1)
  }

  concat([writer.finish(), symbols.adler32(bytes).be_bytes()])
}

// The costs depend on the tokens, and the tokens on the costs, so this starts from a greedy guess.
fn parse(block: [u8], found: Matches) -> List<Token> {
  var tokens = greedy_tokens(block, found)
  for _ in 0..2 {
    tokens = cheapest_tokens(block, found, Costs(Counts(tokens)))
  }

  tokens
}

fn greedy_tokens(block: [u8], found: Matches) -> List<Token> {
  follow(block, at => found.at(at).last())
}

// Walks through the block, and takes a literal wherever `choose` gives no match.
inline fn follow(block: [u8], choose: fn(Int) -> Match?) -> List<Token> {
  var tokens = List<Token>(), at = 0
  while at < block.size {
    if choose(at) is some(chosen) {
      tokens.push(:repeat(chosen))
      at += chosen.length
    } else {
      tokens.push(:literal(block[at]))
      at += 1
    }
  }

  tokens
}

// What each choice costs, with its extra bits. `lengths` is by length, and `distances` by span.
data Costs { literals: [u16; 256], lengths: [u16; max_match + 1], distances: List<u16> }

fn Costs.new(counts: Counts) -> Costs {
  by_symbol = symbol_costs(counts.literals)
  var costs = Costs {
    literals: [0; 256],
    lengths: [0; max_match + 1],
    distances: symbol_costs(counts.distances),
  }

  costs.literals.copy_from(by_symbol[..256])
  for length in min_match..=max_match {
    span = blocks.length_span(Length(length))
    extra = u16(length_spans[span].extra_bits * cost_per_bit)
    costs.lengths[length] = by_symbol[first_length_symbol + span] + extra
  }

  for span, edit cost in costs.distances {
    cost += u16(distance_spans[span].extra_bits * cost_per_bit)
  }

  costs
}

// A symbol takes at least a bit. One that wasn't used is priced as if it had been used half a time.
fn symbol_costs(counts: [Int]) -> List<u16> {
  total = F64(counts.sum() + 1)
  counts.map(count => {
    bits = (total / max(F64(count), 0.5)).log2()
    u16((bits * F64(cost_per_bit)).to_int_clamped(cost_per_bit, 20 * cost_per_bit))
  })
}

// A shortest path, worked out from the end of the block. The lengths of one span cost the same, so
// only the longest of each is tried.
fn cheapest_tokens(block: [u8], found: Matches, costs: Costs) -> List<Token> {
  var cost_to_end = List.filled(block.size + 1, u32(0))
  var choices = List<Match?>.filled(block.size, none)
  for at, byte in reverse block {
    var best = Int(costs.literals[byte]) + cost_to_end[at + 1], choice: Match? = none
    var length = min_match - 1
    for candidate in found.at(at) {
      distance_cost = Int(costs.distances[blocks.distance_span(candidate.distance)])

      // In the middle of a very long repeat, there's nothing to gain by stopping early.
      if candidate.length == max_match { length = max_match - 1 }
      while length < candidate.length {
        length = min(Int(span_ends[length + 1]), Int(candidate.length))
        cost = distance_cost + costs.lengths[length] + cost_to_end[at + length]
        if cost < best {
          best = cost
          choice = Match { ..candidate, length: Length(length) }
        }
      }
    }

    cost_to_end[at] = u32(best)
    choices[at] = choice
  }

  follow(block, at => choices[at])
}

// For each length, the longest that has the same symbol.
const span_ends: List<u16> = List.filled_by(max_match + 1, length => {
  next_span = length_spans.first_where(span => span.first > length) else return u16(max_match)
  next_span.first - 1
})

const hash_bits = 16
const max_chain_steps = 24

// The matches at a position are in `found[starts[position]..starts[position + 1]]`, and each is
// longer than the one before.
type Matches { starts: List<u32>, found: List<Match> }

fn Matches.at(self, position: Int) -> [Match] { @found[@starts[position]..@starts[position + 1]] }

// A distance that's always tried. The bytes from the current position to `end` are known to match.
data Probe { distance: Distance, end: Int = 0 }

// Finds the matches in `bytes[start..]`, which may reach back into the bytes before that.
// Positions in the result count from `start`.
fn find(bytes: [u8], start: Size, stride: Size) -> Matches {
  require start <= bytes.size < 1 << 30

  distances = [1, stride, stride - 1, stride + 1].filter_map(distance => Distance.of(distance))
  var probes = distances.map(distance => Probe { distance })
  var starts = List<u32>(), found = List<Match>(), run_end = 0
  var latest = List.filled(1 << hash_bits, i32(-1)), earlier = List.filled(bytes.size, i32(-1))
  for at in 0..bytes.size {
    while run_end < bytes.size and (run_end <= at or bytes[run_end] == bytes[at]) { run_end += 1 }
    limit = min(bytes.size - at, max_match)
    if limit >= min_match and run_end - at <= max_match {
      earlier[at] = replace(edit latest[hash_at(bytes, at, run_end)], i32(at))
    }

    if at < start { continue }
    starts.push(u32(found.size))
    var longest = min_match - 1
    for edit probe in probes {
      if probe.distance > at { continue }
      probe.end = match_end(bytes, max(probe.end, at), at + limit, probe.distance)
      if probe.end - at > longest {
        longest = probe.end - at
        found.push(Match { length: Length(longest), distance: probe.distance })
      }
    }

    var other = Int(earlier[at])
    for _ in 0..max_chain_steps {
      if longest >= limit or other < 0 or at - other > max_distance { break }
      if bytes[other + longest] == bytes[at + longest] {
        length = match_end(bytes, at, at + limit, at - other) - at
        if length > longest {
          longest = length
          found.push(Match { length: Length(length), distance: Distance(at - other) })
        }
      }

      other = earlier[other]
    }
  }

  starts.push(u32(found.size))
  Matches { starts, found }
}

fn hash_at(bytes: [u8], at: Int, run_end: Int) -> Int {
  key = if run_end - at >= min_match {
    ending = if run_end < bytes.size { bytes[run_end] } else { bytes[at] }
    (u64(run_end - at) << 24) | (u64(ending) << 8) | u64(bytes[at])
  } else {
    (u64(bytes[at + 2]) << 16) | (u64(bytes[at + 1]) << 8) | u64(bytes[at])
  }

  Int((key *% 0x9e37_79b9_7f4a_7c15) >> (64 - hash_bits))
}

// Returns the first position from `from` whose byte isn't the one `distance` back, or else `to`.
inline fn match_end(bytes: [u8], from: Int, to: Int, distance: Int) -> Int {
  var at = from
  while at + 8 <= to {
    difference = bytes.load_le64(at) ^ bytes.load_le64(at - distance)
    if difference != 0 { return at + difference.trailing_zeros() / 8 }
    at += 8
  }

  while at < to and bytes[at] == bytes[at - distance] { at += 1 }
  at
}
