// Finds repeats in the rows of a picture.
//
// At each position, it tries the byte before, the row above, and then the latest positions in the
// same bucket, and keeps each match that's longer than all before it. Inside a run, only an earlier
// run that ends in the same way can beat the byte before, so those are found once for the whole
// run.

import ./blocks { Distance, Match, max_distance, max_match, min_match }
import ./buckets {
  Buckets, depth, distance_back, match_end, plain_hash, run_hash, run_key, starts_run,
}

// The bytes up to its end are the same as those `distance` back. A block has so many of these that
// they're kept small: `packed` has the distance's span, and above that just the end's lowest bits.
pub type Repeat { pub readonly distance: Distance, packed: u16 }

pub inline fn Repeat.distance_span(self) -> Int { @packed % 32 }

// This may be more than `max_match`. The position has to be in the repeat's stretch.
pub inline fn Repeat.length_at(self, at: Int) -> Int { (Int(@packed / 32) - at) & 2047 }

// Even with two of the longest matches after it, this is short enough for a repeat's bits.
const longest_stretch = 1024

// Positions in a row that have the same repeats. Each of those ends later than the one before, and
// has room for a match at all of the positions. If there are more than two, they're inside a run.
pub data Stretch { positions: u16, repeats: u16 }

// The stretches cover the block, and have their repeats in turn.
pub type Matches { pub readonly stretches: List<Stretch>, pub readonly repeats: List<Repeat> }

// A distance that's always tried. The bytes from the current position to `end` are known to match.
data Probe { distance: Distance, end: Int = 0 }

// An earlier run that ends as the current one does. It's a match wherever no more than `length` of
// the current one is left. `reach_needed` is its distance, or 0 if it's always tried.
data Twin { distance: Int, length: Int, end: Int, reach_needed: Int }

type Finder {
  padded: [u8],  // The bytes, and then enough zeros that a vector can be read at any of them.
  size: Size,
  start: Size,
  found: Matches = Matches { stretches: [], repeats: [] },
  closed_repeats: Size = 0,  // Those after this many belong to the next stretch.
  probes: List<Probe>,
  run_lengths: List<u16>,  // By where each run of three or more stops, up to `max_match`.

  // These are about the current run, and the arrays are by how much of it is left.
  twins: List<Twin> = [],
  slots: [u32; max_match + 1] = [0; max_match + 1],
  reaches: [u32; max_match + 1] = [0; max_match + 1],  // How far back its bucket is searched.
  best_ends: [u32; max_match + 1] = [0; max_match + 1],
}

// Finds the matches in `bytes[start..]`, which may reach back into the bytes before that.
// Positions in the result count from `start`.
pub simd fn find(bytes: [u8], start: Size, stride: Size) -> Matches {
  require start <= bytes.size <= buckets.max_size

  distances = [1, stride, stride - 1, stride + 1].filter_map(distance => Distance.of(distance))
  padded = concat([bytes, [0; 32]])
  var finder = Finder {
    padded,
    size: bytes.size,
    start,
    probes: distances.map(distance => Probe { distance }),
    run_lengths: List.filled(bytes.size + 1, u16(0)),
  }

  var table = Buckets(), at = 0
  table.prepare(padded, bytes.size)
  while at + min_match <= bytes.size {
    if starts_run(bytes, at) {
      end = match_end(padded, at + min_match, bytes.size, 1)
      finder.add_run(edit table, at, end)
      at = end - (min_match - 1)
    } else {
      slot = table.file(plain_hash(bytes, at), at)
      if at >= start { finder.add_position(at, table.latest(slot)) }
      at += 1
    }
  }

  finder.close_stretch(bytes.size - max(at, start))
  take finder.found
}

inline fn Finder.close_stretch(edit self, positions: Int) {
  repeats = @found.repeats.size - replace(edit @closed_repeats, @found.repeats.size)
  @found.stretches.push(Stretch { positions: u16(positions), repeats: u16(repeats) })
}

inline fn Finder.add_repeat(edit self, distance: Int, end: Int) {
  span = blocks.distance_span(Distance(distance))
  packed = u16.wrap((end - @start) * 32 + span)
  @found.repeats.push(Repeat { distance: Distance(distance), packed })
}

// `latest` is from the position's bucket, and is empty if it has none.
inline fn Finder.add_position(edit self, at: Int, latest: [u32]) {
  @add_repeats_at(at, latest)
  @close_stretch(1)
}

inline fn Finder.add_repeats_at(edit self, at: Int, latest: [u32]) {
  bytes = @padded
  limit = min(@size, at + max_match)
  var best_end = at + min_match - 1
  for number in 0..@probes.size {
    distance = Int(@probes[number].distance)
    if distance > at or bytes[best_end] != bytes[best_end - distance] { continue }
    end = match_end(bytes, max(@probes[number].end, at), limit, distance)
    @probes[number].end = end
    if end <= best_end { continue }
    best_end = end
    @add_repeat(distance, end)
    if end == limit { return }
  }

  if latest.size != depth + 1 { return }

  var test = Test(bytes, at, best_end)
  for steps in 1..=depth {
    distance = distance_back(latest, steps)
    if distance > max_distance { return }
    if not test.passes(bytes, distance) { continue }
    end = match_end(bytes, at, limit, distance)
    if end <= best_end { continue }
    best_end = end
    @add_repeat(distance, end)
    if end == limit { return }
    test = Test(bytes, at, best_end)
  }
}

// Up to eight of the last bytes that a match needs if it's to be longer than the best so far.
data Test { from: Int, wanted: u64, mask: u64 }

inline fn Test.new(bytes: [u8], at: Int, best_end: Int) -> Test {
  from = max(at, best_end - 7)
  Test { from, wanted: bytes.load_le64(from), mask: u64.max_value() >> (8 * (from + 7 - best_end)) }
}

inline fn Test.passes(self, bytes: [u8], distance: Int) -> Bool {
  (bytes.load_le64(@from - distance) ^ @wanted) & @mask == 0
}

// Files and searches all of a run but its last two positions.
inline fn Finder.add_run(edit self, edit table: Buckets, first: Int, end: Int) {
  key = run_key(@padded[..@size], end)
  filed = min(end - first, max_match)
  for left in reverse min_match..=filed {
    @slots[left] = u32.wrap(table.file(run_hash(key, left), end - left))
  }

  @run_lengths[end] = u16(filed)
  if first >= @start {
    @add_position(first, if filed < end - first { [] } else { table.latest(@slots[filed]) })
  }

  inside = end - max(first + 1, @start)
  for at in end - inside..end - max_match by longest_stretch {
    positions = min(end - max_match - at, longest_stretch)
    @add_repeat(1, at + positions + max_match)
    @close_stretch(positions)
  }

  if inside < min_match { return }
  most_left = min(inside, max_match)
  @find_twins(table, end, most_left)
  @add_inside(end, most_left)
}

// Lists the twins that beat all those before them, at some position in the run.
inline fn Finder.find_twins(edit self, table: Buckets, end: Int, most_left: Int) {
  @twins.clear()
  if end == @size { return }
  @best_ends[..most_left + 1].fill(u32(end))
  for number in 1..@probes.size {
    distance = Int(@probes[number].distance)
    if distance < end { @try_twin(end, most_left, distance, 0) }
  }

  // A twin is in the bucket for each length up to its own. Long runs are rarer, so their buckets
  // reach further back, and only that further part is new.
  var searched = 0
  for left in min_match..=most_left {
    latest = table.latest(@slots[left])
    reach = min(distance_back(latest, depth), max_distance)
    @reaches[left] = u32(reach)
    if reach <= searched { continue }
    var steps = 1
    for back in 1..depth { steps += Int(distance_back(latest, back) <= searched) }
    while steps <= depth and distance_back(latest, steps) <= reach {
      @try_twin(end, most_left, distance_back(latest, steps), distance_back(latest, steps))
      steps += 1
    }

    searched = reach

    // Once the whole window is searched, the reaches only matter to a twin that a bucket found.
    if reach == max_distance and not (@twins.last()?.reach_needed is some(1..)) { return }
  }
}

inline fn Finder.try_twin(
  edit self,
  run_end: Int,
  most_left: Int,
  distance: Int,
  reach_needed: Int,
) {
  bytes = @padded
  length = min(Int(@run_lengths[run_end - distance]), most_left)
  best_end = Int(@best_ends[length])
  limit = min(@size, run_end - min_match + max_match)
  if best_end >= limit or bytes[best_end] != bytes[best_end - distance] { return }
  if length < min_match { return }
  end = match_end(bytes, run_end - 1, limit, distance)
  if end <= best_end { return }
  @twins.push(Twin { distance, length, end, reach_needed })
  for edit best in @best_ends[..length + 1] { best = max(best, u32.wrap(end)) }
}

// Starts a stretch wherever a twin comes into play, or into or out of reach.
inline fn Finder.add_inside(edit self, end: Int, most_left: Int) {
  var left = most_left
  while left >= min_match {
    first_left = left
    @add_repeat(1, end)
    reach = Int(@reaches[left])
    var best_end = end, next_twin = min_match - 1, least_reach = 0, most_reach = max_distance
    for number in 0..@twins.size {
      twin = @twins[number]
      if twin.end <= best_end { continue }
      if twin.length < left {
        next_twin = max(next_twin, twin.length)
      } else if twin.reach_needed > reach {
        most_reach = min(most_reach, twin.reach_needed - 1)
      } else {
        least_reach = twin.reach_needed
        best_end = twin.end
        @add_repeat(twin.distance, twin.end)
      }
    }

    left -= 1
    while left > next_twin and least_reach <= @reaches[left] <= most_reach { left -= 1 }
    @close_stretch(first_left - left)
  }
}
