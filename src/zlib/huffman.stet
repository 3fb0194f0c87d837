// Chooses the lengths of Huffman codes.

import ./symbols { CodeLength }

// No block has nearly this many symbols.
pub const max_count = 1 << 32

// Either one symbol, or a package of two items from the level below.
data Item { weight: Int, is_symbol: Bool }

// Returns the lengths, of at most `max_bits`, that code these counts in the fewest bits. This is
// the package-merge algorithm. At least two symbols get a code, since some readers refuse a code
// that has only one.
pub fn code_lengths(counts: [Int], max_bits: CodeLength) -> List<CodeLength> {
  require 2 <= counts.size <= 1 << max_bits
  proved require every count in counts { 0 <= count <= max_count }

  claim never panics
  claim result.size == counts.size
  claim any length in result { length > 0 }

  used = coded_symbols(counts)
  leaves = used.map(symbol => Item { weight: counts[symbol], is_symbol: true })
  levels = levels_of(leaves, max_bits)

  // A symbol's length is the number of levels at which it's among the items that are taken.
  var lengths = List.filled(counts.size, CodeLength(0)), taken = 2 * used.size - 2
  for depth, level in reverse levels {
    invariant depth == 0 or 0 <= taken <= levels[depth - 1].size
    invariant every length in lengths { length <= levels.size - depth }
    invariant if depth == levels.size { taken == 2 * used.size - 2 } else { lengths[used[0]] > 0 }

    symbols_taken = level[..taken].count(item => item.is_symbol)
    prove symbols_taken <= used.size
    prove taken - symbols_taken <= level.size - used.size
    spec before = lengths
    for done, symbol in used[..symbols_taken] {
      invariant every other in 0..lengths.size {
        lengths[other] == before[other] + if used[..done].has(other) { 1 } else { 0 }
      }

      lengths[symbol] += 1
    }

    taken = 2 * (taken - symbols_taken)
  }

  lengths
}

// Returns the symbols that get a code, from the rarest to the commonest.
fn coded_symbols(counts: [Int]) -> List<Int> {
  require counts.size >= 2

  claim 2 <= result.size <= counts.size
  claim every i, symbol in result { 0 <= symbol < counts.size and not result[..i].has(symbol) }

  var used = List.filled_by(counts.size, symbol => symbol).filter(symbol => counts[symbol] > 0)
  for spare in 0..2 {
    if used.size < 2 { _ = used.push_unique(spare) }
  }

  used.sort_by(symbol => counts[symbol])
  used
}

// Each level is about half as far as the one below from having twice as many items as leaves.
fn levels_of(leaves: [Item], max_bits: CodeLength) -> List<List<Item>> {
  proved require 2 <= leaves.size <= 1 << max_bits
  proved require every leaf in leaves { leaf.is_symbol and 0 <= leaf.weight <= max_count }

  claim never panics
  claim result.size == max_bits, result[max_bits - 1].size >= 2 * leaves.size - 2
  claim are_levels(result, leaves.size)

  var levels: List<List<Item>> = [leaves]
  for below in 0..Int(max_bits) - 1 {
    invariant 2 * leaves.size - levels[below].size <= 1 << (max_bits - below)
    invariant are_within(levels[below], max_count << below)

    levels.push(merge_packages(leaves, levels[below]))
  }

  levels
}

spec fn are_within(items: [Item], most: Int) -> Bool {
  every item in items { 0 <= item.weight <= most }
}

spec fn are_levels(levels: [List<Item>], leaves: Int) -> Bool {
  every depth, level in levels {
    level.count(item => item.is_symbol) == leaves
      and level.size < 2 * leaves
      and level.size == leaves + if depth == 0 { 0 } else { levels[depth - 1].size / 2 }
  }
}

// Returns the leaves, and a package for each pair of `below`, from the lightest to the heaviest.
fn merge_packages(leaves: [Item], below: [Item]) -> List<Item> {
  proved require every leaf in leaves { leaf.is_symbol }

  claim result.size == leaves.size + below.size / 2
  claim result.count(item => item.is_symbol) == leaves.size
  claim every most: Int {
    if are_within(leaves, 2 * most) and are_within(below, most) { are_within(result, 2 * most) }
  }

  var merged = List<Item>(), next = 0
  for pair in 0..below.size / 2 {
    invariant merged.size == next + pair, merged.count(item => item.is_symbol) == next

    weight = below[2 * pair].weight + below[2 * pair + 1].weight
    while next < leaves.size and leaves[next].weight <= weight {
      merged.push(leaves[next])
      next += 1
    }

    merged.push(Item { weight, is_symbol: false })
  }

  merged.extend(leaves[next..])
  merged
}
