import random
import ./inflate { inflate }
import ./plain_deflate

fn noise(size: Size) -> List<u8> {
  var rng = random.new(1)
  List.filled_by(size, _ => u8(rng.below(256)))
}

test "any bytes read back" (bytes: List<u8>, stride: Size) {
  expect inflate(deflate(bytes, stride), bytes.size) == bytes
}

test "runs of a few values read back, across blocks" (runs: List<(u8, u16)>, stride: u8, size: u8) {
  bytes = runs.first_items(8).flat_map(((byte, count)) => List.filled(count % 300, byte % 3))
  expect inflate(deflate(bytes, stride, block_size: 200 + size), bytes.size) == bytes
}

test "a run, a repeated row and a repeat from far back each cost next to nothing" {
  expect deflate(List.filled(10_000, u8(9)), 100).size < 40
  expect deflate(noise(100).repeat(100), 100).size < 100 + 100
  expect deflate(noise(3000).repeat(2), 100).size < 3000 + 120
}

test "a repeat is used up to the edge of the window, and no further" {
  (gap, is_used) = each((max_distance, true), (max_distance + 1, false))
  bytes = noise(200) + List.filled(gap - 200, u8(0)) + noise(200)
  stream = deflate(bytes, gap, block_size: 20_000)
  expect inflate(stream, bytes.size) == bytes
  expect (stream.size < 400) == is_used
}

// Rows of runs of a few values. Each row is the one above, with some of its edges moved.
fn drifting_rows(seed: u32, stride: Size, size: Size) -> List<u8> {
  var rng = random.new(seed), row = List<u8>(), bytes = List<u8>()
  (values, longest) = (2 + rng.below(4), [2, 6, 40, 600][rng.below(4)])
  while row.size < stride { row.grow_by(1 + rng.below(longest), u8(rng.below(values))) }
  row.truncate(stride)
  while bytes.size < size {
    for _ in 0..rng.below(4) {
      at = rng.below(stride)
      row[at..].first_items(1 + rng.below(4)).fill(row[max(at - 1, 0)])
      if rng.below(4) == 0 { row[rng.below(stride)] = u8(rng.below(values)) }
    }

    if rng.below(8) == 0 { row.rotate_left(1) }
    bytes.extend(row)
  }

  bytes.truncate(size)
  bytes
}

fn expect_plain_bytes(bytes: [u8], stride: Size, block_size: Size) {
  expect deflate(bytes, stride, block_size) == plain_deflate.deflate(bytes, stride, block_size)
}

test "any bytes get the plain compressor's stream" (bytes: List<u8>, stride: u8) {
  expect_plain_bytes(bytes, stride, 50)
}

test "any rows get the plain compressor's stream" (seed: u32, width: u16, size: u16) {
  stride = 1 + width % (if seed % 2 == 0 { 40 } else { 700 })
  expect_plain_bytes(drifting_rows(seed, stride, size % 2500), stride, 1500)
}

test "rows that fill the window, and whose hashes collide, get the plain compressor's stream" {
  bytes = drifting_rows(u32(each(0..4)), 300, 30_000) + noise(6000) + drifting_rows(1, 300, 9000)
  expect_plain_bytes(bytes, 300, 40_000)
}

test "it only gives up on a stream that would be over the limit" (seed: u32, limit: u8) {
  bytes = drifting_rows(seed, 30, 1000)
  whole = deflate(bytes, 30, 150)
  stream = deflate_within(bytes, 30, Int(limit), 150) catch TooLarge { at_least } {
    expect limit < at_least < whole.size
    return
  }

  expect stream == whole
}

expect deflate_within(noise(900), 30, 200, 300) fails TooLarge { .. }

test "runs longer than a stretch get the plain compressor's stream" {
  run = List.filled(each(1282, 1283, 1284, 5000), u8(7))
  expect_plain_bytes(run + noise(9) + run + noise(20), run.size + 9, 9000)
}
