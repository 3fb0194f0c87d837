// Chooses palettes of colors with transparency.

import ./canvas
import ./looks { Backgrounds }
import ./picture { Color, clear, rgba }

// Returns a palette for each of the sizes, until the picture's colors run out. Each has a clear
// entry if any pixel is clear, and a solid one if any is solid.
//
// It starts with one cluster of the solid colors and one of the translucent ones, and keeps
// splitting whichever cluster has the most error on the two backgrounds.
pub fn palettes(
  colors: [canvas.Swatch],
  sizes: [Size],
  backgrounds: Backgrounds,
) -> List<List<Color>> {
  require sizes.is_sorted()

  var swatches = swatches_of(colors, backgrounds)
  solid_start = swatches.partition_point(swatch => swatch.color.alpha < 255)
  var clusters = List<Cluster>()
  for (start, end) in [(0, solid_start), (solid_start, swatches.size)] {
    if start < end { clusters.push(Cluster(swatches, start, end)) }
  }

  has_clear = colors.any(swatch => swatch.color.alpha == 0)
  reserved: List<Color> = if has_clear { [clear] } else { [] }
  var found = List<List<Color>>(), can_split = true
  for size in sizes {
    while can_split and reserved.size + clusters.size < size {
      can_split = split_worst(edit clusters, edit swatches)
    }

    palette = reserved + clusters.map(cluster => cluster.color(swatches, backgrounds))
    if found.last()?.size != palette.size { found.push(palette) }
  }

  found
}

// The sums that give the best color for a group of pixels. Channels are multiplied by alpha.
pub data Tally { pixels: Int = 0, alpha: Int = 0, channels: [Int; 3] = [0; 3] }

pub fn Tally.new() -> Tally { Tally {} }

pub fn Tally.add(edit self, color: Color, pixels: Int) {
  coverage = pixels * color.alpha
  @pixels += pixels
  @alpha += coverage
  @channels[0] += coverage * color.red
  @channels[1] += coverage * color.green
  @channels[2] += coverage * color.blue
}

pub inline fn Tally.merge(edit self, other: Tally) {
  @pixels += other.pixels
  @alpha += other.alpha
  for channel in 0..3 { @channels[channel] += other.channels[channel] }
}

pub fn Tally.mean_alpha(self) -> u8 {
  require @pixels > 0

  u8((@alpha + @pixels / 2) / @pixels)
}

// Returns the color of this alpha that's nearest to the pixels, on both backgrounds together. Where
// it covers more or less than they do, its channels make up for the background that shows through.
pub fn Tally.best_color(self, alpha: u8, backgrounds: Backgrounds) -> Color {
  require @pixels > 0

  if alpha == 0 { return clear }
  Backgrounds { light, dark } = backgrounds
  rgba(
    @best_channel(0, alpha, Int(light.red) + dark.red),
    @best_channel(1, alpha, Int(light.green) + dark.green),
    @best_channel(2, alpha, Int(light.blue) + dark.blue),
    alpha,
  )
}

fn Tally.best_channel(self, channel: Int, alpha: u8, both_backgrounds: Int) -> u8 {
  coverage = @pixels * alpha
  level = F64(2 * @channels[channel] + both_backgrounds * (coverage - @alpha)) / F64(2 * coverage)
  u8(level.round().to_int_clamped(0, 255))
}

// A color's channels on the light background and on the dark one, scaled by how much they count.
type Point = [F64; 6]

// One of the picture's colors, and how many pixels have it.
data Swatch { color: Color, pixels: Int, point: Point }

// Returns the visible colors, in order of alpha.
fn swatches_of(colors: [canvas.Swatch], backgrounds: Backgrounds) -> List<Swatch> {
  var visible = colors.filter(swatch => swatch.color.alpha > 0)
  visible.sort_by_int(swatch => {
    Color { red, green, blue, alpha } = swatch.color
    ((Int(alpha) * 256 + red) * 256 + green) * 256 + blue
  })

  visible.map(swatch => {
    Swatch {
      color: swatch.color,
      pixels: swatch.pixels,
      point: point_of(swatch.color, backgrounds),
    }
  })
}

// This doesn't round, so that colors which are nearly the same can still be told apart.
fn point_of(color: Color, backgrounds: Backgrounds) -> Point {
  var point = [0.0; 6]
  opacity = F64(color.alpha) / 255.0
  front = [color.red, color.green, color.blue]
  for side, background in [backgrounds.light, backgrounds.dark] {
    for channel, back in [background.red, background.green, background.blue] {
      shown = F64(front[channel]) * opacity + F64(back) * (1.0 - opacity)
      point[3 * side + channel] = shown * F64(looks.channel_weights[channel]).sqrt()
    }
  }

  point
}

// The swatches from `start` to `end`. `spread` is their squared error along each axis.
data Cluster { start: Int, end: Int, center: Point, spread: Point }

fn Cluster.new(swatches: [Swatch], start: Int, end: Int) -> Cluster {
  center = center_of(swatches[start..end])
  var spread = [0.0; 6]
  for swatch in swatches[start..end] {
    for axis in 0..6 {
      spread[axis] += F64(swatch.pixels) * (swatch.point[axis] - center[axis]).powi(2)
    }
  }

  Cluster { start, end, center, spread }
}

fn Cluster.color(self, swatches: [Swatch], backgrounds: Backgrounds) -> Color {
  var tally = Tally()
  for swatch in swatches[@start..@end] { tally.add(swatch.color, swatch.pixels) }
  tally.best_color(tally.mean_alpha(), backgrounds)
}

fn center_of(swatches: [Swatch]) -> Point {
  var center = [0.0; 6], pixels = 0.0
  for swatch in swatches {
    pixels += F64(swatch.pixels)
    for axis in 0..6 { center[axis] += F64(swatch.pixels) * swatch.point[axis] }
  }

  for edit sum in center { sum /= pixels }
  center
}

// Returns false if every cluster is down to one color.
fn split_worst(edit clusters: List<Cluster>, edit swatches: [Swatch]) -> Bool {
  worst = clusters.find_max_by(cluster => (cluster.end - cluster.start > 1, cluster.spread.sum()))
    else return false

  Cluster { start, end, center, spread } = clusters[worst]
  if end - start == 1 { return false }
  middle = start + split(edit swatches[start..end], center, spread)
  clusters[worst] = Cluster(swatches, start, middle)
  clusters.push(Cluster(swatches, middle, end))
  true
}

// Sorts the swatches into two groups, and returns the size of the first. It cuts across the widest
// axis, and then lets each swatch move to the nearer group.
fn split(edit swatches: [Swatch], center: Point, spread: Point) -> Int {
  axis = spread.find_max_by(error => error) else never
  var size = partition(edit swatches, point => point[axis] < center[axis])
  for _ in 0..3 {
    if size == 0 or size == swatches.size { break }
    first = center_of(swatches[..size])
    second = center_of(swatches[size..])
    size = partition(edit swatches, point => distance(point, first) < distance(point, second))
  }

  // Colors that look exactly alike can be split anywhere.
  if size == 0 or size == swatches.size { swatches.size / 2 } else { size }
}

inline fn partition(edit swatches: [Swatch], goes_first: fn(Point) -> Bool) -> Int {
  var size = 0
  for i in 0..swatches.size {
    if goes_first(swatches[i].point) {
      swatches.swap(i, size)
      size += 1
    }
  }

  size
}

fn distance(a: Point, b: Point) -> F64 {
  var sum = 0.0
  for axis in 0..6 { sum += (a[axis] - b[axis]) * (a[axis] - b[axis]) }
  sum
}
