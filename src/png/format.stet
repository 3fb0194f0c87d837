// What the reader and the writer of PNG files have in common.

pub const signature: [u8; 8] = [0x89, 'P', 'N', 'G', '\r', '\n', 0x1a, '\n']

pub type Channels = Int where 1 <= it <= 4

pub table ColorType | code: u8 | channels: Channels {
  gray              | 0        | 1
  rgb               | 2        | 3
  indexed           | 3        | 1
  gray_alpha        | 4        | 2
  rgba              | 6        | 4
}

// A row is stored as each byte's difference from a prediction. A filter's position is its code.
pub type Filter = plain | left | above | average | paeth

pub inline fn Filter.predict(self, left: u8, above: u8, corner: u8) -> u8 {
  match self {
    :plain => 0
    :left => left
    :above => above
    :average => u8((Int(left) + above) / 2)
    :paeth => paeth(left, above, corner)
  }
}

// The guess is left + above − corner, and this returns whichever of the three is nearest to it.
inline fn paeth(left: u8, above: u8, corner: u8) -> u8 {
  (down, across) = (i16(above) - i16(corner), i16(left) - i16(corner))
  (from_left, from_above) = (max(down, -down), max(across, -across))
  from_corner = max(down + across, -(down + across))
  other = if from_above <= from_corner { above } else { corner }
  if from_left <= min(from_above, from_corner) { left } else { other }
}

// The same as `predict`, for bytes that are kept in wider lanes. With bytes, nothing wraps.
pub inline fn Filter.predict_wide(self, left: i32, above: i32, corner: i32) -> i32 {
  match self {
    :plain => 0
    :left => left
    :above => above
    :average => (left +% above) >> 1
    :paeth => {
      (down, across) = (above -% corner, left -% corner)
      (from_left, from_above) = (max(down, 0 -% down), max(across, 0 -% across))
      from_corner = max(down +% across, 0 -% (down +% across))
      other = if from_above <= from_corner { above } else { corner }
      if from_left <= min(from_above, from_corner) { left } else { other }
    }
  }
}

test "a wide prediction is the same" (filter: Filter, left: u8, above: u8, corner: u8) {
  expect filter.predict_wide(left, above, corner) == filter.predict(left, above, corner)
}
