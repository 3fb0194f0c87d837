// Chooses the lengths of Huffman codes.

import ./symbols { CodeLength }

// Either one symbol, or a package of two items from the level below.
data Item { weight: Int, is_symbol: Bool }

// Returns the lengths, of at most `max_bits`, that code these counts in the fewest bits. This is
// the package-merge algorithm. At least two symbols get a code, since some readers refuse a code
// that has only one.
pub fn code_lengths(counts: [Int], max_bits: CodeLength) -> List<CodeLength> {
  require 2 <= counts.size <= 1 << max_bits

  var used = List.filled_by(counts.size, symbol => symbol).filter(symbol => counts[symbol] > 0)
  for spare in 0..2 {
    if used.size < 2 { _ = used.push_unique(spare) }
  }

  used.sort_by(symbol => counts[symbol])
  leaves = used.map(symbol => Item { weight: counts[symbol], is_symbol: true })
  var levels: List<List<Item>> = [leaves]
  for below in 0..Int(max_bits) - 1 { levels.push(merge_packages(leaves, levels[below])) }

  // A symbol's length is the number of levels at which it's among the items that are taken.
  var lengths = List.filled(counts.size, CodeLength(0)), taken = 2 * used.size - 2
  for level in reverse levels {
    symbols_taken = level[..taken].count(item => item.is_symbol)
    for symbol in used[..symbols_taken] { lengths[symbol] += 1 }
    taken = 2 * (taken - symbols_taken)
  }

  lengths
}

// Returns the leaves, and a package for each pair of `below`, from the lightest to the heaviest.
fn merge_packages(leaves: [Item], below: [Item]) -> List<Item> {
  var merged = List<Item>(), next = 0
  for pair in 0..below.size / 2 {
    weight = below[2 * pair].weight + below[2 * pair + 1].weight
    while next < leaves.size and leaves[next].weight <= weight {
      merged.push(leaves[next])
      next += 1
    }

    merged.push(Item { weight, is_symbol: false })
  }

  merged.extend(leaves[next..])
  merged
}
