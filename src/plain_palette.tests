// The plain way to build palettes, which keeps each color's point. palette.stet has to give exactly
// the same ones.

import ./looks { Backgrounds }
import ./palette { Tally }
import ./picture { Color, clear }

pub fn palettes(pixels: [Color], sizes: [Size], backgrounds: Backgrounds) -> List<List<Color>> {
  require sizes.is_sorted()

  var swatches = swatches_of(pixels, backgrounds)
  solid_start = swatches.partition_point(swatch => swatch.color.alpha < 255)
  var clusters = List<Cluster>()
  for (start, end) in [(0, solid_start), (solid_start, swatches.size)] {
    if start < end { clusters.push(Cluster(swatches, start, end)) }
  }

  reserved: List<Color> = if pixels.any(color => color.alpha == 0) { [clear] } else { [] }
  var found = List<List<Color>>(), can_split = true
  for size in sizes {
    while can_split and reserved.size + clusters.size < size {
      can_split = split_worst(edit clusters, edit swatches)
    }

    palette = reserved + clusters.map(cluster => cluster.color(swatches, backgrounds))
    if found.last()?.size != palette.size { found.push(palette) }
  }

  found
}

// A color's channels on the light background and on the dark one, scaled by how much they count.
type Point = [F64; 6]

// One of the picture's colors, and how many pixels have it.
data Swatch { color: Color, pixels: Int, point: Point }

// Returns the visible colors, in order of alpha.
fn swatches_of(pixels: [Color], backgrounds: Backgrounds) -> List<Swatch> {
  var visible = pixels.filter(color => color.alpha > 0)
  visible.sort_by_int(color => {
    ((Int(color.alpha) * 256 + color.red) * 256 + color.green) * 256 + color.blue
  })

  visible.chunks_by(color => color).map(same => {
    Swatch { color: same[0], pixels: same.size, point: point_of(same[0], backgrounds) }
  })
}

// This doesn't round, so that colors which are nearly the same can still be told apart.
fn point_of(color: Color, backgrounds: Backgrounds) -> Point {
  var point = [0.0; 6]
  opacity = F64(color.alpha) / 255.0
  front = [color.red, color.green, color.blue]
  for side, background in [backgrounds.light, backgrounds.dark] {
    for channel, back in [background.red, background.green, background.blue] {
      shown = F64(front[channel]) * opacity + F64(back) * (1.0 - opacity)
      point[3 * side + channel] = shown * F64(looks.channel_weights[channel]).sqrt()
    }
  }

  point
}

// The swatches from `start` to `end`. `spread` is their squared error along each axis.
data Cluster { start: Int, end: Int, center: Point, spread: Point }

fn Cluster.new(swatches: [Swatch], start: Int, end: Int) -> Cluster {
  center = center_of(swatches[start..end])
  var spread = [0.0; 6]
  for swatch in swatches[start..end] {
    for axis in 0..6 {
      spread[axis] += F64(swatch.pixels) * (swatch.point[axis] - center[axis]).powi(2)
    }
  }

  Cluster { start, end, center, spread }
}

fn Cluster.color(self, swatches: [Swatch], backgrounds: Backgrounds) -> Color {
  var tally = Tally()
  for swatch in swatches[@start..@end] { tally.add(swatch.color, swatch.pixels) }
  tally.best_color(tally.mean_alpha(), backgrounds)
}

fn center_of(swatches: [Swatch]) -> Point {
  var center = [0.0; 6], pixels = 0.0
  for swatch in swatches {
    pixels += F64(swatch.pixels)
    for axis in 0..6 { center[axis] += F64(swatch.pixels) * swatch.point[axis] }
  }

  for edit sum in center { sum /= pixels }
  center
}

// Returns false if every cluster is down to one color.
fn split_worst(edit clusters: List<Cluster>, edit swatches: [Swatch]) -> Bool {
  worst = clusters.find_max_by(cluster => (cluster.end - cluster.start > 1, cluster.spread.sum()))
    else return false

  Cluster { start, end, center, spread } = clusters[worst]
  if end - start == 1 { return false }
  middle = start + split(edit swatches[start..end], center, spread)
  clusters[worst] = Cluster(swatches, start, middle)
  clusters.push(Cluster(swatches, middle, end))
  true
}

// Sorts the swatches into two groups, and returns the size of the first. It cuts across the widest
// axis, and then lets each swatch move to the nearer group.
fn split(edit swatches: [Swatch], center: Point, spread: Point) -> Int {
  axis = spread.find_max_by(error => error) else never
  var size = partition(edit swatches, point => point[axis] < center[axis])
  for _ in 0..3 {
    if size == 0 or size == swatches.size { break }
    first = center_of(swatches[..size])
    second = center_of(swatches[size..])
    size = partition(edit swatches, point => distance(point, first) < distance(point, second))
  }

  // Colors that look exactly alike can be split anywhere.
  if size == 0 or size == swatches.size { swatches.size / 2 } else { size }
}

inline fn partition(edit swatches: [Swatch], goes_first: fn(Point) -> Bool) -> Int {
  var size = 0
  for i in 0..swatches.size {
    if goes_first(swatches[i].point) {
      swatches.swap(i, size)
      size += 1
    }
  }

  size
}

fn distance(a: Point, b: Point) -> F64 {
  var sum = 0.0
  for axis in 0..6 { sum += (a[axis] - b[axis]) * (a[axis] - b[axis]) }
  sum
}
