// Chooses palettes of colors with transparency.

import parallel
import cpu/simd512
import ./canvas { Swatch }
import ./looks { Backgrounds }
import ./picture { Color, clear, rgba }

// Returns a palette for each of the sizes, until the picture's colors run out. Each has a clear
// entry if any pixel is clear, and a solid one if any is solid.
//
// It starts with one cluster of the solid colors and one of the translucent ones, and keeps
// splitting whichever cluster has the most error on the two backgrounds.
pub fn palettes(colors: [Swatch], sizes: [Size], backgrounds: Backgrounds) -> List<List<Color>> {
  require sizes.is_sorted()

  visible = Swatches(colors, backgrounds)
  solid_start = visible.colors.partition_point(color => color >> 24 < 255)
  var clusters = List<Cluster>()
  for (start, end) in [(0, solid_start), (solid_start, visible.colors.size)] {
    if start < end { clusters.push(Cluster(visible.part(start, end))) }
  }

  has_clear = colors.any(swatch => swatch.color.alpha == 0)
  reserved: List<Color> = if has_clear { [clear] } else { [] }
  var found = List<List<Color>>(), can_split = true
  for size in sizes {
    while can_split and reserved.size + clusters.size < size {
      can_split = split_worst(edit clusters)
    }

    palette = reserved + clusters.map(cluster => cluster.swatches.color(backgrounds))
    if found.last()?.size != palette.size { found.push(palette) }
  }

  found
}

// The sums that give the best color for a group of pixels. Channels are multiplied by alpha.
pub data Tally { pixels: Int = 0, alpha: Int = 0, channels: [Int; 3] = [0; 3] }

pub fn Tally.new() -> Tally { Tally {} }

pub fn Tally.add(edit self, color: Color, pixels: Int) {
  coverage = pixels * color.alpha
  @pixels += pixels
  @alpha += coverage
  @channels[0] += coverage * color.red
  @channels[1] += coverage * color.green
  @channels[2] += coverage * color.blue
}

pub inline fn Tally.merge(edit self, other: Tally) {
  @pixels += other.pixels
  @alpha += other.alpha
  for channel in 0..3 { @channels[channel] += other.channels[channel] }
}

pub fn Tally.mean_alpha(self) -> u8 {
  require @pixels > 0

  u8((@alpha + @pixels / 2) / @pixels)
}

// Returns the color of this alpha that's nearest to the pixels, on both backgrounds together. Where
// it covers more or less than they do, its channels make up for the background that shows through.
pub fn Tally.best_color(self, alpha: u8, backgrounds: Backgrounds) -> Color {
  require @pixels > 0

  if alpha == 0 { return clear }
  Backgrounds { light, dark } = backgrounds
  rgba(
    @best_channel(0, alpha, Int(light.red) + dark.red),
    @best_channel(1, alpha, Int(light.green) + dark.green),
    @best_channel(2, alpha, Int(light.blue) + dark.blue),
    alpha,
  )
}

fn Tally.best_channel(self, channel: Int, alpha: u8, both_backgrounds: Int) -> u8 {
  coverage = @pixels * alpha
  level = F64(2 * @channels[channel] + both_backgrounds * (coverage - @alpha)) / F64(2 * coverage)
  u8(level.round().to_int_clamped(0, 255))
}

// A color's channels on the light background and on the dark one, scaled by how much they count.
// The last two lanes only fill out a vector, and are 0.
type Point = [F64; 8]

const axes = 6

// Where each axis's channel is in a packed color, and how much the axis counts.
const axis_shifts: [u32; 8] = [0, 8, 16, 0, 8, 16, 0, 0]
const axis_scales: Point = [scale(0), scale(1), scale(2), scale(0), scale(1), scale(2), 0.0, 0.0]

fn scale(channel: Int) -> F64 { F64(looks.channel_weights[channel]).sqrt() }

// The picture's visible colors, packed, and how many pixels have each. A point takes less time to
// work out again than to move about, so none is kept.
data Swatches { colors: List<u32>, pixels: List<F64>, backs: Point }

// They start in order of alpha.
fn Swatches.new(all: [Swatch], backgrounds: Backgrounds) -> Swatches {
  var visible = all.filter_map(swatch => {
    if swatch.color.alpha == 0 { none } else { (swatch.color, swatch.pixels) }
  })

  visible.sort_by_int(((color, _)) => {
    ((Int(color.alpha) * 256 + color.red) * 256 + color.green) * 256 + color.blue
  })

  Backgrounds { light, dark } = backgrounds
  var backs = [0.0; 8]
  for axis, level in [light.red, light.green, light.blue, dark.red, dark.green, dark.blue] {
    backs[axis] = F64(level)
  }

  Swatches {
    colors: visible.map(((color, _)) => color.packed()),
    pixels: visible.map(((_, pixels)) => F64(pixels)),
    backs,
  }
}

// This doesn't round, so that colors which are nearly the same can still be told apart.
inline fn coordinate(color: u32, axis: Int, backs: Point) -> F64 {
  opacity = over_255(F64(i32(color >> 24)))
  front = F64(i32((color >> (axis_shifts[axis] & 31)) & 0xff))
  (front * opacity + backs[axis] * (1.0 - opacity)) * axis_scales[axis]
}

// Corrects a product by its remainder, which is as exact as dividing and much quicker.
inline fn over_255(alpha: F64) -> F64 {
  rough = alpha * (1.0 / 255.0)
  rough.mul_add(-255.0, alpha).mul_add(1.0 / 255.0, rough)
}

fn Swatches.part(self, start: Int, end: Int) -> Swatches {
  Swatches { colors: @colors[start..end], pixels: @pixels[start..end], backs: @backs }
}

fn Swatches.color(self, backgrounds: Backgrounds) -> Color {
  var tally = Tally()
  for i, color in @colors {
    [red, green, blue, alpha] = color.le_bytes()
    tally.add(rgba(red, green, blue, alpha), @pixels[i].to_int() else panic("it's a count"))
  }

  tally.best_color(tally.mean_alpha(), backgrounds)
}

// `spread` is the swatches' squared error along each axis, and `error` is the sum of those.
// `halves` is empty until the cluster's split has been worked out.
data Cluster {
  swatches: Swatches,
  center: Point,
  spread: Point,
  error: F64,
  halves: List<Cluster> = [],
}

simd fn Cluster.new(take swatches: Swatches) -> Cluster {
  simd512.enable()
  center = swatches.center_of(0, swatches.colors.size)
  backs = copy swatches.backs
  var spread = [0.0; 8]
  for i, color in swatches.colors {
    for axis in 0..8 {
      gap = coordinate(color, axis, backs) - center[axis]
      spread[axis] += swatches.pixels[i] * (gap * gap)
    }
  }

  Cluster { swatches, center, spread, error: spread[..axes].sum() }
}

fn Cluster.can_split(self) -> Bool { @swatches.colors.size > 1 }

inline fn Swatches.center_of(self, start: Int, end: Int) -> Point {
  (pixels, backs) = (@pixels[start..end], copy @backs)
  var center = [0.0; 8], total = 0.0
  for i, color in @colors[start..end] {
    total += pixels[i]
    for axis in 0..8 { center[axis] += pixels[i] * coordinate(color, axis, backs) }
  }

  for axis in 0..8 { center[axis] /= total }
  center
}

const splits_at_once = 8

// Returns false if every cluster is down to one color.
fn split_worst(edit clusters: List<Cluster>) -> Bool {
  worst = clusters.find_max_by(cluster => (cluster.can_split(), cluster.error)) else return false
  if not clusters[worst].can_split() { return false }

  // A split doesn't depend on the others, so those that will come next are worked out beside it.
  if clusters[worst].halves.is_empty() {
    var waiting = List.filled_by(clusters.size, at => at)
    waiting.retain(at => clusters[at].can_split() and clusters[at].halves.is_empty())
    waiting.sort_by(at => (at != worst, -clusters[at].error))
    waiting.truncate(splits_at_once)
    for i, halves in take parallel.map(waiting, at => halves_of(clusters[at])) {
      clusters[waiting[i]].halves = halves
    }
  }

  var halves = clusters[worst].halves.take()
  clusters.push(halves.remove(1))
  clusters[worst] = halves.remove(0)
  true
}

fn halves_of(cluster: Cluster) -> List<Cluster> {
  var swatches = copy cluster.swatches
  middle = split(edit swatches, cluster.center, cluster.spread)
  [Cluster(swatches.part(0, middle)), Cluster(swatches.part(middle, swatches.colors.size))]
}

// Sorts the swatches into two groups, and returns the size of the first. It cuts across the widest
// axis, and then lets each swatch move to the nearer group.
simd fn split(edit swatches: Swatches, center: Point, spread: Point) -> Int {
  simd512.enable()
  end = swatches.colors.size
  backs = copy swatches.backs
  axis = spread[..axes].find_max_by(error => error) else never
  var middle = swatches.partition(color => coordinate(color, axis, backs) < center[axis])
  for _ in 0..3 {
    if middle == 0 or middle == end { break }
    (first, second) = (swatches.center_of(0, middle), swatches.center_of(middle, end))
    middle = swatches.partition(color => {
      distance(color, first, backs) < distance(color, second, backs)
    })
  }

  // Colors that look exactly alike can be split anywhere.
  if middle == 0 or middle == end { end / 2 } else { middle }
}

inline fn Swatches.partition(edit self, goes_first: fn(u32) -> Bool) -> Int {
  edit colors = @colors[..]
  edit pixels = @pixels[..colors.size]
  var firsts = List.filled(colors.size, u32(0)), size = 0
  for i, color in colors {
    firsts[i] = if goes_first(color) { 1 } else { 0 }
  }

  for i, is_first in firsts {
    // One that stays is swapped with itself, so that there's no branch.
    place = i + (size - i) * is_first
    colors.swap(i, place)
    pixels.swap(i, place)
    size += is_first
  }

  size
}

inline fn distance(color: u32, point: Point, backs: Point) -> F64 {
  var sum = 0.0
  for axis in 0..axes {
    gap = coordinate(color, axis, backs) - point[axis]
    sum += gap * gap
  }

  sum
}
