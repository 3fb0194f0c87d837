// Chooses each pixel's palette entry, by a shortest path along each row.
//
// A path is made of the steps that DEFLATE has: a literal pixel, a run that repeats the pixel
// before it, and a copy from the row above. A step costs its pixels' squared errors, plus its price
// for the bits that it takes. paths.stet searches a row, and this follows the cheapest path back.

import parallel
import cpu/simd512
import ./canvas { Canvas }
import ./groups
import ./looks { Look }
import ./paths { Field, Trail, no_copy }
import ./picture { Color }
import ./strips { Plan, copy_shifts }

// What each kind of step costs, in squared error. `literals` has a price for each palette entry.
pub data Prices { literals: List<F32>, run: F32, copies: [F32; 3] }

// How many steps of each kind were taken.
pub data Usage { literals: List<Int>, runs: Int = 0, copies: [Int; 3] = [0; 3] }

pub data Choice { indexes: List<u8>, usage: Usage }

// A picture with more pixels than this is cut into bands, which are searched on all cores. A band's
// first row can't copy from above, so an ordinary sticker is left whole.
const usual_band_size = 1 << 18

// The palette needs an entry that each pixel may become.
pub fn choose(
  canvas: Canvas,
  palette: [Color],
  prices: Prices,
  band_size: Size = usual_band_size,
) -> Choice {
  require 1 <= palette.size <= 256, prices.literals.size == palette.size

  plan = plan_for(canvas, palette, prices)
  width = canvas.image.width
  band_pixels = max(band_size / width, 1) * width
  var indexes = List.filled(canvas.census.numbers.size, u8(0))
  var usage = Usage { literals: List.filled(palette.size, 0) }
  var parts = List.filled(indexes.size.ceil_div(band_pixels), usage)
  parallel.each_index(parts.size, band => {
    numbers = canvas.census.numbers.chunk_up_to(band, band_pixels)
    choose_band(plan, numbers, width, edit indexes.chunk_up_to(band, band_pixels), edit parts[band])
  })

  for part in parts { usage.add(part) }
  Choice { indexes, usage }
}

fn plan_for(canvas: Canvas, palette: [Color], prices: Prices) -> Plan {
  grouped = groups.groups_of(palette, prices.literals, canvas.backgrounds)
  near = groups.near_groups(grouped, canvas.census.cells, prices.run)
  var entries = [Look { light: 0, dark: 0 }; 256]
  for index, color in palette {
    entries[index] = Look(color, canvas.backgrounds).as_entry(u8(index))
  }

  Plan {
    swatches: canvas.census.swatches,
    groups: grouped,
    near,
    entries,
    run_price: prices.run,
    copy_prices: prices.copies,
  }
}

fn Usage.add(edit self, other: Usage) {
  for index, count in other.literals { @literals[index] += count }
  for which, count in other.copies { @copies[which] += count }
  @runs += other.runs
}

simd fn choose_band(
  plan: Plan,
  numbers: [u32],
  width: Size,
  edit indexes: [u8],
  edit usage: Usage,
) {
  simd512.enable()

  var field = Field(plan), trail = Trail(width), above = List<u8>()
  for start in 0..numbers.size by width {
    stops = trail.search(plan, edit field, numbers[start..start + width], above)
    follow_back(plan, trail, stops, above, edit indexes[start..start + width], edit usage)
    above.clear()
    above.extend(indexes[start..start + width])
  }
}

type StepKind = literal | run | copy_above

// How the cheapest path through a pixel ends. `place` is a copy's number, or an entry's lane.
data Ending { kind: StepKind, index: u8, group: Int, place: Int }

simd fn follow_back(
  plan: Plan,
  trail: Trail,
  stop_count: Size,
  above: [u8],
  edit row: [u8],
  edit usage: Usage,
) {
  stops = trail.stops[..stop_count]
  var end = row.size, at = stops.size - 1
  while end > 0 {
    while stops[at].x >= end { at -= 1 }
    Ending { kind, index, group, place } = ending_at(plan, trail, at, above, end - 1)
    var start = end - 1
    match kind {
      :copy_above => {
        while stops[at].new_copies & (u16(1) << place) == 0 {
          start = stops[at].x - 1
          at -= 1
        }

        start -= 2
        shift = copy_shifts[place]
        row[start..end].copy_from(above[start + shift..end + shift])
        usage.copies[place] += 1
      }
      :literal => {
        row[start] = index
        usage.literals[index] += 1
      }
      :run => {
        earlier_groups = (u32(1) << group) - 1
        loop {
          mark = trail.marks[stops[at].first_mark + (stops[at].awake & earlier_groups).count_ones()]
          if mark.new_runs & (u16(1) << place) != 0 { break }
          start = stops[at].x - 1
          at -= 1
        }

        start -= 3
        row[start..end].fill(index)
        usage.runs += 1

        // If the cheapest path through the first pixel gives it this color, it needs no literal.
        while stops[at].x > start { at -= 1 }
        if ending_at(plan, trail, at, above, start).index == index {
          start += 1
        } else {
          usage.literals[index] += 1
        }
      }
    }

    end = start
  }
}

inline fn ending_at(plan: Plan, trail: Trail, at: Int, above: [u8], x: Int) -> Ending {
  stop = trail.stops[at]
  if stop.best_copy != no_copy {
    place = Int(stop.best_copy)
    return Ending { kind: :copy_above, index: above[x + copy_shifts[place]], group: 0, place }
  }

  var best = Ending { kind: :literal, index: 0, group: 0, place: 0 }, best_rank = 256
  next = trail.stops[at + 1]
  var awake = next.awake
  for mark in trail.marks[next.first_mark..next.first_mark + awake.count_ones()] {
    group = awake.trailing_zeros()
    awake &= awake -% 1
    var rest = mark.best_runs | mark.best_literals
    while rest != 0 {
      place = rest.trailing_zeros()
      rest &= rest -% 1
      index = u8(plan.groups[group].indexes[place])
      if tie_rank(index) >= best_rank { continue }
      best_rank = tie_rank(index)
      is_run = mark.best_runs & (u16(1) << place) != 0
      best = Ending { kind: if is_run { :run } else { :literal }, index, group, place }
    }
  }

  best
}

// Of entries that cost the same, the one with the lowest rank is chosen. Any order would do as
// well, but another would change the bytes that a picture gets.
pub fn tie_rank(index: u8) -> Int { index.rotate_right(3) }
