// Rows of numbers that a `simd fn` keeps in vector registers.

pub const lanes = 16
pub const impossible = F32.infinity()

pub type Lanes = [F32; lanes]

pub inline fn lesser(a: F32, b: F32) -> F32 {
  if a < b { a } else { b }
}

pub inline fn greater(a: F32, b: F32) -> F32 {
  if a > b { a } else { b }
}

// Returns the least value, in every lane.
pub inline fn least_of(values: Lanes) -> Lanes {
  var least = copy values
  for level in 0..4 {
    var other = [F32(0); lanes]
    for k in 0..lanes { other[k] = least[k ^ (1 << level)] }
    for k in 0..lanes { least[k] = lesser(other[k], least[k]) }
  }

  least
}

// Has a bit for each lane in which the two are equal.
pub inline fn equal_lanes(a: Lanes, b: Lanes) -> u16 {
  var found = u16(0)
  for k in 0..lanes {
    found |= if a[k] == b[k] { u16(1) << k } else { 0 }
  }

  found
}

// Has a bit for each lane in which the first is less.
pub inline fn lesser_lanes(a: Lanes, b: Lanes) -> u16 {
  var found = u16(0)
  for k in 0..lanes {
    found |= if a[k] < b[k] { u16(1) << k } else { 0 }
  }

  found
}
