// Points out the hits that are hidden in clumps, or under other marks.

import ./entry { Entry }
import ./marks { Bar, Clump, barely_overlap }
import ./row { bar_length }
import ./span { Span }
import ./view { Scale, View }

// Marks the hits whose first pixel in this row is `x`. `span` is the lowest of their indexes.
pub data Pin { span: Size, row: Size, x: Int }

// It holds the index that names no span.
pub type BadHit = missing_hit(Int)

BadHit is Shown {
  fn text(self) -> Text {
    match self {
      :missing_hit(index) => "there's no span {index} to point out"
    }
  }
}

// Returns the pins for some hits. `rows` and `tucked` have an item for each span, and `hidden` has
// the spans whose bars don't show. Hits that start in one pixel share a pin, so that the drawing
// stays small however many there are.
pub fn pins_of(
  hits: [Int],
  spans: [Span],
  rows: [Size],
  tucked: [Bool],
  hidden: Set<Size>,
  view: View,
  scale: Scale,
) -> List<Pin> {
  proved require scale.is_of(view) and rows.size == tucked.size == spans.size
  proved require every span in spans { span.start <= span.end }
  proved require every hit in hits { 0 <= hit < spans.size }
  claim every hit in hits {
    if needs_pin(hit, spans, rows, tucked, hidden, view) {
      any pin in result {
        pin.span <= hit and starts_at(hit, pin.row, pin.x, spans, rows, view)
      }
    }
  }

  claim every pin in result {
    hits.has(pin.span)
      and needs_pin(pin.span, spans, rows, tucked, hidden, view)
      and starts_at(pin.span, pin.row, pin.x, spans, rows, view)
  }

  claim are_in_order(result, view.width)

  visible_time = scale.time_for(view.min_bar_width)
  var lowest_hits = Map<(Size, Int), Size>()
  for done, hit in hits {
    invariant every earlier in hits[..done] {
      if needs_pin(earlier, spans, rows, tucked, hidden, view) {
        any (row, x), lowest in lowest_hits {
          lowest <= earlier and starts_at(earlier, row, x, spans, rows, view)
        }
      }
    }

    invariant every (row, x), lowest in lowest_hits {
      hits.has(lowest)
        and needs_pin(lowest, spans, rows, tucked, hidden, view)
        and starts_at(lowest, row, x, spans, rows, view)
    }

    row = rows[hit]
    if not view.asks_for(row) { continue }
    Span { start, end, .. } = spans[hit]
    entry = Entry { span: hit, start, end, is_tucked: tucked[hit] }
    if entry.is_too_early_for(view.start) or entry.is_too_late_for(view.end) { continue }
    if bar_length(entry) >= visible_time and not hidden.has(hit) { continue }

    edit lowest = lowest_hits.get_or_insert((row, scale.pixels(start, end).x), hit)
    lowest = min(lowest, hit)
  }

  lowest_hits.map(((row, x), hit) => Pin { span: hit, row, x }).sorted_by(pin => (pin.row, pin.x))
}

// Returns the spans whose bars have no pixel to themselves. Marks barely overlap, so this looks at
// no more than two pixels of a bar, and only its neighbors can cover them.
pub fn hidden_bars(bars: [Bar], clumps: [Clump]) -> Set<Size> {
  proved require barely_overlap(bars, clumps)
  claim every at, bar in bars {
    if hides_bar(at, bars, clumps) { result.has(bar.span) }
  }

  claim every index in result {
    any at, bar in bars { bar.span == index and hides_bar(at, bars, clumps) }
  }

  // `next` is the first clump that the search hasn't passed.
  var hidden = Set<Size>(), next = 0
  for at, bar in bars {
    invariant if at < bars.size {
      every clump in clumps[..next] { ends_by(clump, bars[at].row, bars[at].pixels.x) }
    }

    var x = bar.pixels.x
    while x < bar.pixels.x + bar.pixels.width {
      invariant every left in bar.pixels.x..x { covers_bar(at, left, bars, clumps) }
      invariant every clump in clumps[..next] {
        ends_by(clump, bar.row, min(x, bar.pixels.x + bar.pixels.width - 1))
      }

      while next < clumps.size and ends_by(clumps[next], bar.row, x) { next += 1 }
      is_covered = (clumps.get(next) is some(clump)
          and clump.row == bar.row
          and clump.pixels.x <= x)
        or is_bar_at(at - 1, bar.row, x, bars)
        or is_bar_at(at + 1, bar.row, x, bars)
      prove is_covered == covers_bar(at, x, bars, clumps)
      if not is_covered { break }
      x += 1
    }

    if x == bar.pixels.x + bar.pixels.width { hidden.add(bar.span) }
  }

  hidden
}

// True if a clump is wholly above this row, or to the left of pixel x in it.
fn ends_by(clump: Clump, row: Size, x: Int) -> Bool {
  (clump.row, clump.pixels.x + clump.pixels.width) <= (row, x)
}

fn is_bar_at(at: Int, row: Size, x: Int, bars: [Bar]) -> Bool {
  bars.get(at) is some(bar)
    and bar.row == row
    and bar.pixels.x <= x < bar.pixels.x + bar.pixels.width
}

// The claims about pins are written in these terms.

// True if they go from top to bottom and left to right, each at a pixel of its own in the drawing.
pub spec fn are_in_order(pins: [Pin], width: Int) -> Bool {
  (every pin in pins { 0 <= pin.x < width }) and every at in 1..pins.size {
    (pins[at - 1].row, pins[at - 1].x) < (pins[at].row, pins[at].x)
  }
}

pub spec fn is_in_view(index: Int, spans: [Span], rows: [Size], view: View) -> Bool {
  rows.size == spans.size
    and spans.get(index) is some(span)
    and view.has_row(rows[index])
    and view.has_time(span.start, span.end)
}

// True if a span is in this row, and would start at pixel x if it were drawn alone.
pub spec fn starts_at(
  index: Int,
  row: Int,
  x: Int,
  spans: [Span],
  rows: [Size],
  view: View,
) -> Bool {
  rows.size == spans.size
    and spans.get(index) is some(span)
    and rows[index] == row
    and view.first_pixel(span.start) == x
}

// True if a span is in view, and is either in a clump or a hidden bar.
spec fn needs_pin(
  index: Int,
  spans: [Span],
  rows: [Size],
  tucked: [Bool],
  hidden: Set<Size>,
  view: View,
) -> Bool {
  tucked.size == spans.size
    and is_in_view(index, spans, rows, view)
    and (tucked[index]
      or not view.can_see(spans[index].end - spans[index].start)
      or hidden.has(index))
}

// True if a span is a bar, with a pixel that no other mark covers.
pub spec fn shows_bar_of(index: Int, bars: [Bar], clumps: [Clump]) -> Bool {
  any at, bar in bars { bar.span == index and not hides_bar(at, bars, clumps) }
}

spec fn hides_bar(at: Int, bars: [Bar], clumps: [Clump]) -> Bool {
  require 0 <= at < bars.size

  pixels = bars[at].pixels
  every x in pixels.x..pixels.x + pixels.width { covers_bar(at, x, bars, clumps) }
}

// True if a clump or another bar has pixel x of a bar's row.
spec fn covers_bar(at: Int, x: Int, bars: [Bar], clumps: [Clump]) -> Bool {
  require 0 <= at < bars.size

  row = bars[at].row
  (any clump in clumps { clump.row == row and clump.pixels.has(x) })
    or any other, bar in bars { other != at and bar.row == row and bar.pixels.has(x) }
}
