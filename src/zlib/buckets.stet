// Files the positions of a block by a hash of what starts there.
//
// A picture's rows are mostly runs, which would fill ordinary hash chains with copies of the same
// three bytes. So a position in a run is filed by how long the run goes on and by the byte that
// ends it. A bucket's positions lie side by side, so that reading one needn't wait for the one
// before.

import ./blocks { max_match, min_match }

// How many of a bucket's latest positions are tried.
pub const depth = 24

pub const max_size = 1 << 19

const hash_bits = 16
const hash_factor: u64 = 0x9e37_79b9_7f4a_7c15

// A cursor is a bucket's next slot in `entries`, and an entry is a position. Above those, both have
// a tag that differs from those of the buckets nearby. So the difference between two entries is
// their distance if they share a bucket, and is otherwise at least `max_size`.
pub type Buckets { cursors: [u32; 1 << hash_bits], entries: List<u32> }

const tag_step: u32 = 2 * max_size

// Makes room for every position, and files none.
pub inline fn Buckets.prepare(edit self, padded: [u8], size: Size) {
  require size <= max_size

  bytes = padded[..size]
  var at = 0
  while at + min_match <= bytes.size {
    if not starts_run(bytes, at) {
      @cursors[plain_hash(bytes, at)] += 1
      at += 1
      continue
    }

    end = match_end(padded, at + min_match, bytes.size, 1)
    key = run_key(bytes, end)
    for left in min_match..=min(end - at, max_match) { @cursors[run_hash(key, left)] +%= 1 }
    at = end - (min_match - 1)
  }

  var slot = u32(depth), tag = u32(0)
  for edit cursor in @cursors {
    count = cursor
    tag +%= if count == 0 { 0 } else { tag_step }

    // The top bit tells every entry from a slot that's still empty.
    cursor = (1 << 31) | tag | slot
    slot +%= count
  }

  @entries = List.filled(slot, u32(0))
}

pub inline fn Buckets.new() -> Buckets { Buckets { cursors: [0; 1 << hash_bits], entries: [] } }

// Returns the slot that the position was put in.
pub inline fn Buckets.file(edit self, hash: u16, at: Int) -> Int {
  cursor = @cursors[hash]
  @cursors[hash] = cursor +% 1
  slot = Int(cursor % tag_step)
  @entries[slot] = (cursor & ~(tag_step - 1)) | u32.wrap(at)
  slot
}

// The entries before a slot, and then its own.
pub inline fn Buckets.latest(self, slot: Int) -> [u32] {
  claim result.size == depth + 1

  @entries[slot - depth..slot + 1]
}

// The distance to the position that was filed `steps` before. It's huge if there's none.
pub inline fn distance_back(latest: [u32], steps: Int) -> Int {
  latest[depth] -% latest[depth - steps]
}

pub inline fn starts_run(bytes: [u8], at: Int) -> Bool {
  bytes.load_le16(at) == bytes.load_le16(at + 1)
}

pub inline fn plain_hash(bytes: [u8], at: Int) -> u16 {
  hash_of((u64(bytes[at + 2]) << 16) | u64(bytes.load_le16(at)))
}

// Has the byte of the run that stops at `end`, and the one after it.
pub inline fn run_key(bytes: [u8], end: Int) -> u64 {
  (u64(bytes[min(end, bytes.size - 1)]) << 8) | u64(bytes[end - 1])
}

// `left` is how much of the run is left.
pub inline fn run_hash(key: u64, left: Int) -> u16 { hash_of((u64.wrap(left) <<% 24) | key) }

inline fn hash_of(key: u64) -> u16 { u16((key *% hash_factor) >> (64 - hash_bits)) }

// Returns the first position from `from` whose byte isn't the one `distance` back, or else `to`.
// `padded` has 32 bytes after that.
pub inline fn match_end(padded: [u8], from: Int, to: Int, distance: Int) -> Int {
  var at = from
  loop {
    (here, there) = (padded[at..at + 32], padded[at - distance..at - distance + 32])
    var different = u32(0)
    for k in 0..32 {
      different |= if here[k] != there[k] { u32(1) << k } else { 0 }
    }

    at += different.trailing_zeros()
    if different != 0 or at >= to { return min(at, to) }
  }
}
