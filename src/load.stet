// Works out how many of a row's tucked spans cover each pixel, without visiting each span.

part proofs/load

import ./ends { count_running }
import ./entry { Entry }
import ./row { Row }
import ./view { Pixels, Scale, View, later_is_further_right }

// Pixels of a row that are each covered by `load` tucked spans.
pub data Stretch { row: Size, pixels: Pixels, load: Size }

// Returns a row's stretches, from left to right. `number` is which row it is.
pub fn stretches_of(row: Row, number: Size, scale: Scale) -> List<Stretch> {
  claim every stretch in result {
    stretch.row == number and has_right_load(stretch, row.entries, scale)
  }

  claim leave_none_out(result, number, row.entries, scale, scale.width)
  claim are_in_reading_order(result)

  var stretches = List<Stretch>(), x = 0
  if not row.has_tucked() { return stretches }
  while x < scale.width {
    invariant every stretch in stretches {
      stretch.row == number
        and stretch.pixels.end() <= x
        and has_right_load(stretch, row.entries, scale)
    }

    (load, next) = load_from(x, row, scale)
    if edit stretches.last() is some(last) and last.load == load and last.pixels.end() == x {
      last.pixels = Pixels { x: last.pixels.x, width: next - last.pixels.x }
    } else if load > 0 {
      stretches.push(Stretch { row: number, pixels: Pixels { x, width: next - x }, load })
    }

    x = next
  }

  stretches
}

// Returns a pixel's load, and the next pixel whose load may differ. So a few spans take a few
// steps, however wide the drawing is.
fn load_from(x: Int, row: Row, scale: Scale) -> (Size, Int) {
  proved require 0 <= x < scale.width
  claim x < result.1 <= scale.width
  claim every pixel in x..result.1 { load_at(pixel, row.entries, scale) == result.0 }

  // The entries from..to start in this pixel, and so cover it however short they are. The last
  // pixel also gets the instants at the window's end.
  (left, right) = (scale.time_at(x), scale.time_at(x + 1))
  from = row.entries.partition_point(entry => entry.start < left)
  to = row.entries.partition_point(
    entry => entry.start < right or (x == scale.width - 1 and entry.end <= right)
  )

  // Ends are rounded down, so an earlier span has to last through the whole pixel. But the first
  // pixel has every span that lasts into the window.
  earlier = row.running_at(if x == 0 { left } else { right - 1 }, 0, from)
  load = earlier.count + row.count_tucked(from, to)
  proof load_has_two_parts(row.entries, scale, x, from, to, if x == 0 { left } else { right - 1 })
  if x == 0 or from < to { return (load, x + 1) }

  next_change = min(earlier.next_end, row.entries.get(to)?.start else scale.end)
  next = max(scale.pixels(next_change, next_change).x, x + 1)
  proof load_is_level(row.entries, scale, x, next_change)
  (load, next)
}

// The claims about loads are written in these terms.

// True if these are the stretches of those rows above `end_row` that a view asks for.
pub spec fn is_load(
  stretches: [Stretch],
  rows: [Row],
  end_row: Int,
  view: View,
  scale: Scale,
) -> Bool {
  require end_row <= rows.size

  (every stretch in stretches {
    stretch.row < end_row
      and view.has_row(stretch.row)
      and has_right_load(stretch, rows[stretch.row].entries, scale)
  })
    and every row in 0..end_row {
      if view.has_row(row) {
        leave_none_out(stretches, row, rows[row].entries, scale, view.width)
      }
    }
}

// How many of a row's tucked spans in the window would cover a pixel, if each were drawn alone.
spec fn load_at(x: Int, entries: [Entry], scale: Scale) -> Int {
  entries.count(entry => adds_to_load(entry, x, scale))
}

spec fn adds_to_load(entry: Entry, x: Int, scale: Scale) -> Bool {
  view = scale.view()
  entry.is_tucked
    and entry.is_in_window(scale)
    and view.first_pixel(entry.start) <= x < view.end_pixel(entry.start, entry.end)
}

spec fn has_right_load(stretch: Stretch, entries: [Entry], scale: Scale) -> Bool {
  Stretch { pixels, load, .. } = stretch
  load > 0
    and pixels.end() <= scale.width
    and every x in pixels.x..pixels.end() { load_at(x, entries, scale) == load }
}

// True if each of a row's first `width` pixels that has a load is in a stretch.
spec fn leave_none_out(
  stretches: [Stretch],
  row: Int,
  entries: [Entry],
  scale: Scale,
  width: Int,
) -> Bool {
  every x in 0..width {
    load_at(x, entries, scale) == 0
      or any stretch in stretches { stretch.row == row and stretch.pixels.has(x) }
  }
}

// True if they go from top to bottom and left to right, and no two that touch have the same load.
pub spec fn are_in_reading_order(stretches: [Stretch]) -> Bool {
  every at in 1..stretches.size { stretches[at - 1].is_listed_before(stretches[at]) }
}

spec fn Stretch.is_listed_before(self, next: Stretch) -> Bool {
  gap = next.pixels.x - @pixels.end()
  @row < next.row or (@row == next.row and (gap > 0 or (gap == 0 and @load != next.load)))
}
