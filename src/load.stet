// Works out how many of a row's tucked spans cover each pixel, without visiting each span.

import ./entry { Entry }
import ./row { Row }
import ./view { Pixels, Scale }

// Pixels of a row that are each covered by `load` tucked spans.
pub data Stretch { row: Size, pixels: Pixels, load: Size }

// Returns a row's stretches, from left to right. `number` is which row it is.
pub fn stretches_of(row: Row, number: Size, scale: Scale) -> List<Stretch> {
  var stretches = List<Stretch>(), x = 0
  if not row.has_tucked() { return stretches }
  while x < scale.width {
    (load, next) = load_from(x, row, scale)
    if edit stretches.last() is some(last) and last.load == load and last.pixels.end() == x {
      last.pixels = Pixels { x: last.pixels.x, width: next - last.pixels.x }
    } else if load > 0 {
      stretches.push(Stretch { row: number, pixels: Pixels { x, width: next - x }, load })
    }

    x = next
  }

  stretches
}

// Returns a pixel's load, and the next pixel whose load may differ. So a few spans take a few
// steps, however wide the drawing is.
fn load_from(x: Int, row: Row, scale: Scale) -> (Size, Int) {
  proved require 0 <= x < scale.width

  // The entries from..to start in this pixel, and so cover it however short they are. The last
  // pixel also gets the instants at the window's end.
  (left, right) = (scale.time_at(x), scale.time_at(x + 1))
  from = row.entries.partition_point(entry => entry.start < left)
  to = row.entries.partition_point(
    entry => entry.start < right or (x == scale.width - 1 and entry.end <= right)
  )

  // Ends are rounded down, so an earlier span has to last through the whole pixel. But the first
  // pixel has every span that lasts into the window.
  earlier = row.running_at(if x == 0 { left } else { right - 1 }, 0, from)
  load = earlier.count + row.count_tucked(from, to)
  if x == 0 or from < to { return (load, x + 1) }

  next_change = min(earlier.next_end, row.entries.get(to)?.start else scale.end)
  (load, max(scale.pixels(next_change, next_change).x, x + 1))
}
