import codec

fn unhex(digits: Str) -> List<u8> { codec.from_hex(digits) else panic("not hex") }

// The C library zlib wrote these three streams, which have a block of each kind.
const stored = "7801010700f8ff737469636b65720bfa02f6"
const fixed = "78dacb4854c88022450018d703a6"

const dynamic = "780115c1010100300cc230ad50eadfc2f7244959b012470f3358c968beb260258e1e66b092d1"
  + "7c65c14a1c3dcc6025a3f9ca8295387a98c14a46f395052b71f43083958ce62b0b56e2e861860748574d20"

test "reads each kind of block" {
  expect inflate(unhex(stored), 7) == "sticker".bytes
  expect inflate(unhex(fixed), 12) == "ha ha ha ha!".bytes
  expect inflate(unhex(dynamic), 200) == List.filled_by(200, i => u8(97 + i * i / 7 % 5))
}

test "a stream that's cut short anywhere is refused" {
  (digits, size) = each((stored, 7), (fixed, 12), (dynamic, 200))
  stream = unhex(digits)
  for end in 0..stream.size { expect inflate(stream[..end], size) fails _ }
}

test "a stream of another size is refused" {
  expect inflate(unhex(each(stored, fixed, dynamic)), each(0, 6, 11, 1 << 40)) fails :wrong_size
}

test "a failure says what's wrong" {
  expect inflate(unhex("7800"), 0) fails :bad_header
  expect inflate(unhex("780107"), 0) fails :bad_header        // There's no block of type 3.
  expect inflate(unhex("7801030200"), 3) fails :bad_distance  // It starts with a match.
  expect inflate(unhex("780105009204"), 3) fails :bad_code    // It has four codes of one bit.
  expect inflate(unhex("7801030000000002"), 0) fails :bad_checksum
}
