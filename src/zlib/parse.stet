// Chooses the cheapest sequence of literals and matches that it can find for a block.

import cpu/simd
import cpu/simd512
import ./blocks { Counts, Length, Match, Token, max_match, min_match }
import ./huffman
import ./matches { Matches, Repeat }
import ./symbols { distance_spans, first_length_symbol, length_spans }

const cost_per_bit = 16

// The costs depend on the tokens, and the tokens on the costs, so this starts from a greedy guess.
pub fn parse(block: [u8], found: Matches) -> List<Token> {
  require block.size < huffman.max_count

  claim result.size <= block.size

  var tokens = follow(block, found, (at, repeats) => longest_match(at, repeats))
  var to_end = List.filled(lanes + block.size + max_match + lanes, u32(0))
  for _ in 0..2 {
    // Without this, the proof that the counts are small takes half a minute.
    invariant tokens.size <= block.size

    costs = Costs(Counts(tokens))
    find_costs_to_end(block, found, costs, edit to_end)
    tokens = follow(block, found, (at, repeats) => {
      cheapest_match(at, block[at], repeats, costs, to_end[lanes..])
    })
  }

  tokens
}

// Walks through the block, and takes a literal wherever `choose` gives no match.
inline fn follow(block: [u8], found: Matches, choose: fn(Int, [Repeat]) -> Match?) -> List<Token> {
  claim result.size <= block.size

  var tokens = List<Token>(), at = 0, stretches = 0, stretch_end = 0, first = 0, last = 0
  while at < block.size {
    while stretch_end <= at {
      stretch = found.stretches[stretches]
      stretches += 1
      stretch_end += stretch.positions
      (first, last) = (last, last + stretch.repeats)
    }

    if choose(at, found.repeats[first..last]) is some(chosen) {
      tokens.push(:repeat(chosen))
      at += chosen.length
    } else {
      tokens.push(:literal(block[at]))
      at += 1
    }
  }

  tokens
}

inline fn longest_match(at: Int, repeats: [Repeat]) -> Match? {
  longest =
    repeats.first_where(repeat => repeat.length_at(at) >= max_match) else (try repeats.last())
  Match { length: Length(min(longest.length_at(at), max_match)), distance: longest.distance }
}

// Of the steps that are on a cheapest path, this prefers a literal, and then the shortest match.
inline fn cheapest_match(
  at: Int,
  byte: u8,
  repeats: [Repeat],
  costs: Costs,
  to_end: [u32],
) -> Match? {
  if costs.literals[byte] +% to_end[at + 1] == to_end[at] { return none }
  var chosen: Match? = none
  for_each_match(at, repeats, costs, to_end, (repeat, length, cost) => {
    if cost == to_end[at] and chosen is none {
      chosen = Match { length: Length(length), distance: repeat.distance }
    }
  })

  chosen
}

// What each choice costs, with its extra bits. `lengths` and `distances` are by span.
data Costs {
  literals: [u32; 256],
  lengths: [u32; 32],
  distances: [u32; 32],
  shortfalls: [u32; max_match + 2 * lanes],  // The lengths again, from `max_match` + `lanes` down.
  cheapest_length: u32,
}

fn Costs.new(counts: Counts) -> Costs {
  proved require counts.are_within(huffman.max_count)

  claim never panics

  by_symbol = symbol_costs(counts.literals)
  var costs = Costs {
    literals: [0; 256],
    lengths: [0; 32],
    distances: [0; 32],
    shortfalls: [0; max_match + 2 * lanes],
    cheapest_length: unknown,
  }

  costs.literals.copy_from(by_symbol[..256])
  for number, span in length_spans {
    cost = by_symbol[first_length_symbol + number] + u32(span.extra_bits * cost_per_bit)
    costs.lengths[number] = cost
    costs.cheapest_length = min(costs.cheapest_length, cost)
  }

  for number, cost in symbol_costs(counts.distances) {
    costs.distances[number] = cost + u32(distance_spans[number].extra_bits * cost_per_bit)
  }

  for length in min_match..=max_match {
    costs.shortfalls[max_match + lanes - length] = costs.lengths[spans[length]]
  }

  costs
}

// A symbol takes at least a bit. One that wasn't used is priced as if it had been used half a time.
fn symbol_costs(counts: [Int]) -> List<u32> {
  require counts.size <= symbols.literal_symbols
  require every count in counts { 0 <= count <= huffman.max_count }

  claim never panics
  claim result.size == counts.size, every cost in result { cost <= 20 * cost_per_bit }

  total = F64(counts.sum() + 1)
  counts.map(count => {
    bits = (total / max(F64(count), 0.5)).log2()
    u32((bits * F64(cost_per_bit)).to_int_clamped(cost_per_bit, 20 * cost_per_bit))
  })
}

type SpanNumber = u8 where it < length_spans.size

// Each length's span, and each span's longest length.
const spans: List<SpanNumber> = List.filled_by(max_match + 1, length => {
  SpanNumber(blocks.length_span(Length(max(length, min_match))))
})

const span_ends: List<Length> = List.filled_by(length_spans.size, number => {
  Length((length_spans.get(number + 1)?.first else (max_match + 1)) - 1)
})

// Passes on each match that's worth trying, shortest first, with the cost of the cheapest path that
// starts with it. A repeat only serves the lengths that those before it can't. The lengths of one
// span cost the same, so only the longest of each is tried.
inline fn for_each_match(
  at: Int,
  repeats: [Repeat],
  costs: Costs,
  to_end: [u32],
  visit: fn(Repeat, Int, u32),
) {
  ahead = to_end[at..at + max_match + 1]
  var span = 0
  for repeat in repeats {
    length = repeat.length_at(at)
    distance_cost = costs.distances[repeat.distance_span()]

    // In the middle of a very long repeat, there's nothing to gain by stopping early.
    if length >= max_match {
      visit(repeat, max_match, distance_cost +% costs.lengths[spans[max_match]] +% ahead[max_match])
      return
    }

    last_span = Int(spans[length])
    for shorter in span..last_span {
      end = span_ends[shorter]
      visit(repeat, end, distance_cost +% costs.lengths[shorter] +% ahead[end])
    }

    visit(repeat, length, distance_cost +% costs.lengths[last_span] +% ahead[length])
    span = spans[length + 1]
  }
}

const lanes = 16

// More than any path through a block costs, and small enough that adding a step to it can't wrap.
const unknown: u32 = 1 << 30

// A shortest path, worked out from the end of the block. `padded` has `lanes` spare items first.
simd fn find_costs_to_end(block: [u8], found: Matches, costs: Costs, edit padded: [u32]) {
  simd512.enable()
  simd.enable_gathers()
  padded.fill(unknown)
  padded[lanes + block.size] = 0
  var end = block.size, next = u32(0), repeats_left = found.repeats.size
  for stretch in reverse found.stretches {
    start = end - stretch.positions
    repeats = found.repeats[repeats_left - stretch.repeats..repeats_left]
    repeats_left -= stretch.repeats

    // A stretch of more than two positions is the inside of a run.
    while end - start > 2 {
      first = max(end - lanes, start)
      literal = costs.literals[block[first]]
      best = with_literals(costs_of_leaving(first, end, repeats, costs, padded), literal, next)
      var lowest = unknown, highest = u32(0)
      edit to_end = padded[end..end + lanes]
      for k in 0..lanes {
        counts = i32(k) >= i32.wrap(first + lanes - end)
        to_end[k] = if counts { best[k] } else { unknown }
        lowest = min(lowest, if counts { best[k] } else { unknown })
        highest = max(highest, if counts { best[k] } else { 0 })
      }

      // A match that ends among these same positions seldom saves as much as it costs.
      var cheapest_distance = unknown
      for repeat in repeats {
        cheapest_distance = min(cheapest_distance, costs.distances[repeat.distance_span()])
      }

      if highest > lowest +% cheapest_distance +% costs.cheapest_length {
        for at in reverse first..end {
          next = with_matches(next +% literal, at, repeats, costs, padded[lanes..])
          padded[lanes + at] = next
        }
      }

      (next, end) = (padded[lanes + first], first)
    }

    for at in reverse start..end {
      next = with_matches(next +% costs.literals[block[at]], at, repeats, costs, padded[lanes..])
      padded[lanes + at] = next
    }

    end = start
  }
}

// Lets each of sixteen positions reach a later one, or the one after them all, by literals.
inline fn with_literals(leaving: [u32; lanes], literal: u32, next: u32) -> [u32; lanes] {
  var best = copy leaving
  for level in 0..4 {
    var later = [u32(0); lanes]
    for k in 0..lanes { later[k] = best[min(k + (1 << level), lanes - 1)] }
    for k in 0..lanes { best[k] = min(best[k], later[k] +% (literal <<% level)) }
  }

  for k in 0..lanes { best[k] = min(best[k], next +% literal *% u32(lanes - k)) }
  best
}

// Returns the least of `cost` and what `for_each_match` would pass on.
inline fn with_matches(cost: u32, at: Int, repeats: [Repeat], costs: Costs, to_end: [u32]) -> u32 {
  var best = cost
  longest = repeats.last() else return best
  if longest.length_at(at) < 12 or longest.length_at(at) >= max_match {
    for_each_match(at, repeats, costs, to_end, (_, _, total) => { best = min(best, total) })
    return best
  }

  // There are many spans to try, so each takes a lane, with the first repeat that reaches its end.
  ahead = to_end[at..at + max_match + 1]
  var steps = [[unknown; lanes]; 2]
  for repeat in reverse repeats {
    length = repeat.length_at(at)
    distance_cost = costs.distances[repeat.distance_span()]
    best = min(best, distance_cost +% costs.lengths[spans[length]] +% ahead[length])
    for half in 0..2 {
      for k in 0..lanes {
        is_reached = lane_ends[half][k] <= i32.wrap(length)
        steps[half][k] = if is_reached { distance_cost } else { steps[half][k] }
      }
    }
  }

  var totals = [[unknown; lanes]; 2]
  for half in 0..2 {
    var ends = [u32(0); lanes]
    for k in 0..lanes { ends[k] = u32(lane_ends[half][k]) }
    for k in 0..lanes { totals[half][k] = ahead[Int(ends[k])] }
    for k in 0..lanes {
      totals[half][k] +%= steps[half][k] +% costs.lengths[half * lanes + k]
    }
  }

  for k in 0..lanes { best = min(best, min(totals[0][k], totals[1][k])) }
  best
}

type LaneEnd = i32 where 0 <= it <= max_match

const lane_ends: [[LaneEnd; lanes]; 2] = make_lane_ends()

fn make_lane_ends() -> [[LaneEnd; lanes]; 2] {
  var ends = [[LaneEnd(max_match); lanes]; 2]
  for span, end in span_ends { ends[span / lanes][span % lanes] = LaneEnd(end) }
  ends
}

// Does what `with_matches` does for the sixteen positions before `end`, of which those from `first`
// count. Their own costs are still unknown, so it only finds the matches that reach `end`.
inline fn costs_of_leaving(
  first: Int,
  end: Int,
  repeats: [Repeat],
  costs: Costs,
  padded: [u32],
) -> [u32; lanes] {
  ahead = padded[end..end + max_match + lanes]
  var best = [unknown; lanes], served = [i32(0); lanes], span = 0
  for repeat in repeats {
    distance_cost = costs.distances[repeat.distance_span()]
    shortest = repeat.length_at(end - 1)
    var lengths = [i32(0); lanes]
    for k in 0..lanes { lengths[k] = i32.wrap(shortest + lanes - 1) -% i32(k) }
    longest = shortest + (end - 1 - first)
    if longest >= max_match {
      step = distance_cost +% costs.lengths[spans[max_match]]
      for k in 0..lanes {
        is_served = (lengths[k] >= max_match) & (served[k] < max_match)
        best[k] = min(best[k], if is_served { step +% ahead[max_match + k] } else { unknown })
      }

      if shortest >= max_match { break }
    }

    rest = distance_cost +% padded[lanes + end - 1 + shortest]
    from = max_match + 1 - shortest
    length_costs = costs.shortfalls[from..from + lanes]

    // A lane's `limit` is 0 if it took the longest match, so that it tries no other.
    var limits = [i32(0); lanes]
    for k in 0..lanes {
      limits[k] = if lengths[k] < max_match { lengths[k] } else { 0 }
      best[k] = min(best[k], if lengths[k] < max_match { rest +% length_costs[k] } else { unknown })
    }

    for shorter in span..Int(spans[min(longest, max_match - 1)]) {
      length = span_ends[shorter]
      step = distance_cost +% costs.lengths[shorter]
      targets = ahead[length..length + lanes]
      for k in 0..lanes {
        is_served = (served[k] < i32(length)) & (i32(length) < limits[k])
        best[k] = if is_served { min(best[k], step +% targets[k]) } else { best[k] }
      }
    }

    served = lengths
    span = spans[shortest + 1]
  }

  best
}
