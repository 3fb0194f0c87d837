// What the reader and the writer of PNG files have in common.

pub const signature: [u8; 8] = [0x89, 'P', 'N', 'G', '\r', '\n', 0x1a, '\n']

pub type Channels = Int where 1 <= it <= 4

pub table ColorType | code: u8 | channels: Channels {
  gray              | 0        | 1
  rgb               | 2        | 3
  indexed           | 3        | 1
  gray_alpha        | 4        | 2
  rgba              | 6        | 4
}

// A row is stored as each byte's difference from a prediction. A filter's position is its code.
pub type Filter = plain | left | above | average | paeth

pub inline fn Filter.predict(self, left: u8, above: u8, corner: u8) -> u8 {
  match self {
    :plain => 0
    :left => left
    :above => above
    :average => u8((Int(left) + above) / 2)
    :paeth => paeth(left, above, corner)
  }
}

fn paeth(left: u8, above: u8, corner: u8) -> u8 {
  guess = Int(left) + above - corner
  from_left = (guess - left).abs()
  from_above = (guess - above).abs()
  from_corner = (guess - corner).abs()
  if from_left <= from_above and from_left <= from_corner { return left }
  if from_above <= from_corner { above } else { corner }
}
