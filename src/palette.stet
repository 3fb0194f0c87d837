// Chooses palettes of colors with transparency.

import cpu/simd512
import ./canvas { Swatch }
import ./looks { Backgrounds }
import ./picture { Color, clear, rgba }

// Returns a palette for each of the sizes, until the picture's colors run out. Each has a clear
// entry if any pixel is clear, and a solid one if any is solid.
//
// It starts with one cluster of the solid colors and one of the translucent ones, and keeps
// splitting whichever cluster has the most error on the two backgrounds.
pub fn palettes(colors: [Swatch], sizes: [Size], backgrounds: Backgrounds) -> List<List<Color>> {
  require sizes.is_sorted()

  var swatches = Swatches(colors, backgrounds)
  solid_start = swatches.colors.partition_point(color => color >> 24 < 255)
  var clusters = List<Cluster>()
  for (start, end) in [(0, solid_start), (solid_start, swatches.colors.size)] {
    if start < end { clusters.push(Cluster(swatches, start, end)) }
  }

  has_clear = colors.any(swatch => swatch.color.alpha == 0)
  reserved: List<Color> = if has_clear { [clear] } else { [] }
  var found = List<List<Color>>(), can_split = true
  for size in sizes {
    while can_split and reserved.size + clusters.size < size {
      can_split = split_worst(edit clusters, edit swatches)
    }

    palette = reserved + clusters.map(cluster => cluster.color(swatches, backgrounds))
    if found.last()?.size != palette.size { found.push(palette) }
  }

  found
}

// The sums that give the best color for a group of pixels. Channels are multiplied by alpha.
pub data Tally { pixels: Int = 0, alpha: Int = 0, channels: [Int; 3] = [0; 3] }

pub fn Tally.new() -> Tally { Tally {} }

pub fn Tally.add(edit self, color: Color, pixels: Int) {
  coverage = pixels * color.alpha
  @pixels += pixels
  @alpha += coverage
  @channels[0] += coverage * color.red
  @channels[1] += coverage * color.green
  @channels[2] += coverage * color.blue
}

pub inline fn Tally.merge(edit self, other: Tally) {
  @pixels += other.pixels
  @alpha += other.alpha
  for channel in 0..3 { @channels[channel] += other.channels[channel] }
}

pub fn Tally.mean_alpha(self) -> u8 {
  require @pixels > 0

  u8((@alpha + @pixels / 2) / @pixels)
}

// Returns the color of this alpha that's nearest to the pixels, on both backgrounds together. Where
// it covers more or less than they do, its channels make up for the background that shows through.
pub fn Tally.best_color(self, alpha: u8, backgrounds: Backgrounds) -> Color {
  require @pixels > 0

  if alpha == 0 { return clear }
  Backgrounds { light, dark } = backgrounds
  rgba(
    @best_channel(0, alpha, Int(light.red) + dark.red),
    @best_channel(1, alpha, Int(light.green) + dark.green),
    @best_channel(2, alpha, Int(light.blue) + dark.blue),
    alpha,
  )
}

fn Tally.best_channel(self, channel: Int, alpha: u8, both_backgrounds: Int) -> u8 {
  coverage = @pixels * alpha
  level = F64(2 * @channels[channel] + both_backgrounds * (coverage - @alpha)) / F64(2 * coverage)
  u8(level.round().to_int_clamped(0, 255))
}

// A color's channels on the light background and on the dark one, scaled by how much they count.
// The last two lanes only fill out a vector, and are 0.
type Point = [F64; 8]

const axes = 6

// Where each axis's channel is in a packed color, and how much the axis counts.
const axis_shifts: [u32; 8] = [0, 8, 16, 0, 8, 16, 0, 0]
const axis_scales: Point = [scale(0), scale(1), scale(2), scale(0), scale(1), scale(2), 0.0, 0.0]

fn scale(channel: Int) -> F64 { F64(looks.channel_weights[channel]).sqrt() }

// The picture's visible colors, packed, and how many pixels have each. A point takes less time to
// work out again than to move about, so none is kept.
data Swatches { colors: List<u32>, pixels: List<F64>, backs: Point }

// They start in order of alpha.
fn Swatches.new(all: [Swatch], backgrounds: Backgrounds) -> Swatches {
  var visible = all.filter_map(swatch => {
    if swatch.color.alpha == 0 { none } else { (swatch.color, swatch.pixels) }
  })

  visible.sort_by_int(((color, _)) => {
    ((Int(color.alpha) * 256 + color.red) * 256 + color.green) * 256 + color.blue
  })

  Backgrounds { light, dark } = backgrounds
  var backs = [0.0; 8]
  for axis, level in [light.red, light.green, light.blue, dark.red, dark.green, dark.blue] {
    backs[axis] = F64(level)
  }

  Swatches {
    colors: visible.map(((color, _)) => color.packed()),
    pixels: visible.map(((_, pixels)) => F64(pixels)),
    backs,
  }
}

// This doesn't round, so that colors which are nearly the same can still be told apart.
inline fn coordinate(color: u32, axis: Int, backs: Point) -> F64 {
  opacity = over_255(F64(i32(color >> 24)))
  front = F64(i32((color >> (axis_shifts[axis] & 31)) & 0xff))
  (front * opacity + backs[axis] * (1.0 - opacity)) * axis_scales[axis]
}

// Corrects a product by its remainder, which is as exact as dividing and much quicker.
inline fn over_255(alpha: F64) -> F64 {
  rough = alpha * (1.0 / 255.0)
  rough.mul_add(-255.0, alpha).mul_add(1.0 / 255.0, rough)
}

// The swatches from `start` to `end`. `spread` is their squared error along each axis.
data Cluster { start: Int, end: Int, center: Point, spread: Point, error: F64 }

simd fn Cluster.new(swatches: Swatches, start: Int, end: Int) -> Cluster {
  simd512.enable()
  center = swatches.center_of(start, end)
  (pixels, backs) = (swatches.pixels[start..end], copy swatches.backs)
  var spread = [0.0; 8]
  for i, color in swatches.colors[start..end] {
    for axis in 0..8 {
      gap = coordinate(color, axis, backs) - center[axis]
      spread[axis] += pixels[i] * (gap * gap)
    }
  }

  Cluster { start, end, center, spread, error: spread[..axes].sum() }
}

fn Cluster.color(self, swatches: Swatches, backgrounds: Backgrounds) -> Color {
  var tally = Tally()
  for i in @start..@end {
    [red, green, blue, alpha] = swatches.colors[i].le_bytes()
    tally.add(rgba(red, green, blue, alpha), swatches.pixels[i].to_int() else panic("it's a count"))
  }

  tally.best_color(tally.mean_alpha(), backgrounds)
}

inline fn Swatches.center_of(self, start: Int, end: Int) -> Point {
  (pixels, backs) = (@pixels[start..end], copy @backs)
  var center = [0.0; 8], total = 0.0
  for i, color in @colors[start..end] {
    total += pixels[i]
    for axis in 0..8 { center[axis] += pixels[i] * coordinate(color, axis, backs) }
  }

  for axis in 0..8 { center[axis] /= total }
  center
}

// Returns false if every cluster is down to one color.
fn split_worst(edit clusters: List<Cluster>, edit swatches: Swatches) -> Bool {
  worst = clusters.find_max_by(cluster => (cluster.end - cluster.start > 1, cluster.error))
    else return false

  Cluster { start, end, .. } = clusters[worst]
  if end - start == 1 { return false }
  middle = split(edit swatches, clusters[worst])
  clusters[worst] = Cluster(swatches, start, middle)
  clusters.push(Cluster(swatches, middle, end))
  true
}

// Sorts the cluster into two groups, and returns where the second starts. It cuts across the widest
// axis, and then lets each swatch move to the nearer group.
simd fn split(edit swatches: Swatches, cluster: Cluster) -> Int {
  simd512.enable()
  Cluster { start, end, center, spread, .. } = cluster
  backs = copy swatches.backs
  axis = spread[..axes].find_max_by(error => error) else never
  var middle =
    swatches.partition(start, end, color => coordinate(color, axis, backs) < center[axis])
  for _ in 0..3 {
    if middle == start or middle == end { break }
    (first, second) = (swatches.center_of(start, middle), swatches.center_of(middle, end))
    middle = swatches.partition(start, end, color => {
      distance(color, first, backs) < distance(color, second, backs)
    })
  }

  // Colors that look exactly alike can be split anywhere.
  if middle == start or middle == end { start + (end - start) / 2 } else { middle }
}

inline fn Swatches.partition(edit self, start: Int, end: Int, goes_first: fn(u32) -> Bool) -> Int {
  edit colors = @colors[start..end]
  edit pixels = @pixels[start..end]
  var firsts = List.filled(colors.size, u32(0)), size = 0
  for i, color in colors {
    firsts[i] = if goes_first(color) { 1 } else { 0 }
  }

  for i, is_first in firsts {
    // One that stays is swapped with itself, so that there's no branch.
    place = i + (size - i) * is_first
    colors.swap(i, place)
    pixels.swap(i, place)
    size += is_first
  }

  start + size
}

inline fn distance(color: u32, point: Point, backs: Point) -> F64 {
  var sum = 0.0
  for axis in 0..axes {
    gap = coordinate(color, axis, backs) - point[axis]
    sum += gap * gap
  }

  sum
}
