// Finds the calms in a row: the pixels where a search sees just what it saw at the pixel before.

// A bit for each pixel that's the same as the one before, with the same entry above it.
pub type Calms { still: List<u16> }

// A search looks at the pixels from x − 3 to x + 3.
const seen_before = 3
const seen_after = 3

// The paths take a few pixels to settle, so a shorter calm would save nothing.
const shortest = 6

pub fn Calms.new(width: Size) -> Calms { Calms { still: List.filled(width / 16 + 5, u16(0)) } }

// `above` may be empty. The last few pixels of a row are never marked.
pub inline fn Calms.find(edit self, row: [u32], above: [u8]) {
  for block in 0..(row.size - 1) / 16 {
    pixels = row[16 * block..16 * block + 17]
    var same = u16(0), same_above = u16(0)
    for k in 0..16 {
      same |= if pixels[k + 1] == pixels[k] { u16(1) << k } else { 0 }
    }

    if not above.is_empty() {
      entries = above[16 * block..16 * block + 17]
      for k in 0..16 {
        same_above |= if entries[k + 1] == entries[k] { u16(1) << k } else { 0 }
      }

      same &= same_above
    }

    @still[block] = same
  }
}

// The bits for at least 49 pixels, from pixel `x` + 1 on.
inline fn Calms.after(self, x: Size) -> u64 {
  var bits = u64(0)
  for i, part in @still[x / 16..x / 16 + 4] { bits |= u64(part) << (16 * i) }
  bits >> (x % 16)
}

// Returns the start and the end of the first calm that starts after `x`.
pub inline fn Calms.next(self, x: Size) -> (Size, Size)? {
  needed = seen_before + shortest + seen_after
  for from in x..16 * (@still.size - 4) by 32 {
    bits = @after(from)
    var starts = bits & 0xffff_ffff
    for shift in 1..needed { starts &= bits >> shift }
    if starts == 0 { continue }
    first = from + starts.trailing_zeros()
    var last = first
    loop {
      more = (~@after(last)).trailing_zeros()
      last += more
      if more < 48 { return (first + 1 + seen_before, last + 1 - seen_after) }
    }
  }

  none
}

test "a calm leaves out the pixels that can see an edge" {
  row = List.filled(9, u32(1)) + List.filled(71, u32(2)) + List.filled(40, u32(3))
  above = List.filled(100, u8(0)) + List.filled(20, u8(1))
  var calms = Calms(120)
  calms.find(row, above)
  expect [0, 77, 97, 110].map(x => calms.next(x)) == [(13, 77), (84, 97), (104, 110), none]
}
