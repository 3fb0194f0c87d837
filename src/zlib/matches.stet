// Finds repeats in the rows of a picture.
//
// Such data is mostly runs, which would fill ordinary hash chains with copies of the same three
// bytes. So a position in a run is filed by how long the run goes on and by the byte that ends it.
// The byte before and the row above are always tried as well.

import ./blocks { Distance, Length, Match, max_distance, max_match, min_match }

const hash_bits = 16
const max_chain_steps = 24

// The matches at a position are in `found[starts[position]..starts[position + 1]]`, and each is
// longer than the one before.
pub type Matches { starts: List<u32>, found: List<Match> }

pub fn Matches.at(self, position: Int) -> [Match] {
  @found[@starts[position]..@starts[position + 1]]
}

// A distance that's always tried. The bytes from the current position to `end` are known to match.
data Probe { distance: Distance, end: Int = 0 }

// Finds the matches in `bytes[start..]`, which may reach back into the bytes before that.
// Positions in the result count from `start`.
pub fn find(bytes: [u8], start: Size, stride: Size) -> Matches {
  require start <= bytes.size < 1 << 30

  distances = [1, stride, stride - 1, stride + 1].filter_map(distance => Distance.of(distance))
  var probes = distances.map(distance => Probe { distance })
  var starts = List<u32>(), found = List<Match>(), run_end = 0
  var latest = List.filled(1 << hash_bits, i32(-1)), earlier = List.filled(bytes.size, i32(-1))
  for at in 0..bytes.size {
    while run_end < bytes.size and (run_end <= at or bytes[run_end] == bytes[at]) { run_end += 1 }
    limit = min(bytes.size - at, max_match)
    if limit >= min_match and run_end - at <= max_match {
      earlier[at] = replace(edit latest[hash_at(bytes, at, run_end)], i32(at))
    }

    if at < start { continue }
    starts.push(u32(found.size))
    var longest = min_match - 1
    for edit probe in probes {
      if probe.distance > at { continue }
      probe.end = match_end(bytes, max(probe.end, at), at + limit, probe.distance)
      if probe.end - at > longest {
        longest = probe.end - at
        found.push(Match { length: Length(longest), distance: probe.distance })
      }
    }

    var other = Int(earlier[at])
    for _ in 0..max_chain_steps {
      if longest >= limit or other < 0 or at - other > max_distance { break }
      if bytes[other + longest] == bytes[at + longest] {
        length = match_end(bytes, at, at + limit, at - other) - at
        if length > longest {
          longest = length
          found.push(Match { length: Length(length), distance: Distance(at - other) })
        }
      }

      other = earlier[other]
    }
  }

  starts.push(u32(found.size))
  Matches { starts, found }
}

fn hash_at(bytes: [u8], at: Int, run_end: Int) -> Int {
  key = if run_end - at >= min_match {
    ending = if run_end < bytes.size { bytes[run_end] } else { bytes[at] }
    (u64(run_end - at) << 24) | (u64(ending) << 8) | u64(bytes[at])
  } else {
    (u64(bytes[at + 2]) << 16) | (u64(bytes[at + 1]) << 8) | u64(bytes[at])
  }

  Int((key *% 0x9e37_79b9_7f4a_7c15) >> (64 - hash_bits))
}

// Returns the first position from `from` whose byte isn't the one `distance` back, or else `to`.
inline fn match_end(bytes: [u8], from: Int, to: Int, distance: Int) -> Int {
  var at = from
  while at + 8 <= to {
    difference = bytes.load_le64(at) ^ bytes.load_le64(at - distance)
    if difference != 0 { return at + difference.trailing_zeros() / 8 }
    at += 8
  }

  while at < to and bytes[at] == bytes[at - distance] { at += 1 }
  at
}
