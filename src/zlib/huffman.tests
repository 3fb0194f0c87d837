expect code_lengths([1, 1, 2, 0, 4, 8], 15) == [4, 4, 3, 0, 2, 1]
expect code_lengths([1, 1, 2, 0, 4, 8], 3) == [3, 3, 3, 0, 3, 1]
expect code_lengths([0, 0, 5], 15) == [1, 0, 1]

test "the code is complete, within its limit, and has every symbol that's used" (
  exponents: [u8; 19],
) {
  counts = exponents.map(exponent => (1 << (exponent % 32)) / 2)
  lengths = code_lengths(counts, 7)
  expect lengths.all(length => length <= 7)
  expect lengths.sum(length => if length == 0 { 0 } else { 1 << (7 - length) }) == 1 << 7
  for symbol, count in counts { expect count == 0 or lengths[symbol] > 0 }
}
