import random
import ./inflate { inflate }

fn noise(size: Size) -> List<u8> {
  var rng = random.new(1)
  List.filled_by(size, _ => u8(rng.below(256)))
}

test "any bytes read back" (bytes: List<u8>, stride: Size) {
  expect inflate(deflate(bytes, stride), bytes.size) == bytes
}

test "runs of a few values read back, across blocks" (runs: List<(u8, u16)>, stride: u8, size: u8) {
  bytes = runs.first_items(8).flat_map(((byte, count)) => List.filled(count % 300, byte % 3))
  expect inflate(deflate(bytes, stride, block_size: 200 + size), bytes.size) == bytes
}

test "a run, a repeated row and a repeat from far back each cost next to nothing" {
  expect deflate(List.filled(10_000, u8(9)), 100).size < 40
  expect deflate(noise(100).repeat(100), 100).size < 100 + 100
  expect deflate(noise(3000).repeat(2), 100).size < 3000 + 120
}

test "a repeat is used up to the edge of the window, and no further" {
  (gap, is_used) = each((max_distance, true), (max_distance + 1, false))
  bytes = noise(200) + List.filled(gap - 200, u8(0)) + noise(200)
  stream = deflate(bytes, gap, block_size: 20_000)
  expect inflate(stream, bytes.size) == bytes
  expect (stream.size < 400) == is_used
}
