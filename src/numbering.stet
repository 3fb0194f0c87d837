// Gives each different key a number, counting from 0 in the order that they're first seen.

// It's an open hash table of positions in `keys`, each plus one, so that 0 marks an empty slot.
pub type Numbering { pub readonly keys: List<u32>, slots: List<u32>, bits: Int }

pub fn Numbering.new() -> Numbering {
  Numbering { keys: [], slots: List.filled(1 << 6, u32(0)), bits: 6 }
}

pub inline fn Numbering.number_of(edit self, key: u32) -> u32 {
  slot = @slot_for(key)
  if @slots[slot] != 0 { return @slots[slot] - 1 }
  @keys.push(key)
  @slots[slot] = u32(@keys.size)
  if 3 * @keys.size > @slots.size { @grow() }
  u32(@keys.size - 1)
}

inline fn Numbering.slot_for(self, key: u32) -> Int {
  var slot = Int((u64(key) *% 0x9e37_79b9_7f4a_7c15) >> (64 - @bits))
  while @slots[slot] != 0 and @keys[@slots[slot] - 1] != key {
    slot = (slot + 1) & (@slots.size - 1)
  }

  slot
}

fn Numbering.grow(edit self) {
  @bits += 1
  @slots = List.filled(1 << @bits, u32(0))
  for number in 0..@keys.size { @slots[@slot_for(@keys[number])] = u32(number + 1) }
}

test "a key's number is its position among the different keys" (keys: List<u8>) {
  var numbering = Numbering(), seen = List<u32>()
  for key in keys + keys {
    _ = seen.push_unique(key)
    expect seen.find(key) == Int(numbering.number_of(key))
  }

  expect numbering.keys == seen
}
