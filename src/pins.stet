// Points out the hits that are hidden in clumps, or under other marks.

import ./marks { Bar, Clump, barely_overlap }
import ./span { Span }
import ./view { Scale, View, time_between }

// Marks the hits whose first pixel in this row is `x`. `span` is the lowest of their indexes.
pub data Pin { span: Size, row: Size, x: Int }

// It holds the index that names no span.
pub type BadHit = missing_hit(Int)

BadHit is Shown {
  fn text(self) -> Text {
    match self {
      :missing_hit(index) => "there's no span {index} to point out"
    }
  }
}

// Returns the pins for some hits. `rows` and `tucked` have an item for each span, and `hidden` has
// the spans whose bars don't show. Hits that start in one pixel share a pin, so that the drawing
// stays small however many there are.
pub fn pins_of(
  hits: [Int],
  spans: [Span],
  rows: [Size],
  tucked: [Bool],
  hidden: Set<Size>,
  view: View,
  scale: Scale,
) -> List<Pin> {
  proved require scale.is_of(view) and rows.size == tucked.size == spans.size
  proved require every span in spans { span.start <= span.end }
  proved require every hit in hits { 0 <= hit < spans.size }
  claim every hit in hits {
    if needs_pin(hit, spans, rows, tucked, hidden, view) {
      any pin in result {
        pin.span <= hit and starts_at(hit, pin.row, pin.x, spans, rows, view)
      }
    }
  }

  claim every pin in result {
    hits.has(pin.span)
      and needs_pin(pin.span, spans, rows, tucked, hidden, view)
      and starts_at(pin.span, pin.row, pin.x, spans, rows, view)
  }

  claim are_in_order(result, view.width)

  visible_time = scale.time_for(view.min_bar_width)
  var lowest_hits = Map<(Size, Int), Size>()
  for done, hit in hits {
    invariant every earlier in hits[..done] {
      if needs_pin(earlier, spans, rows, tucked, hidden, view) {
        any (row, x), lowest in lowest_hits {
          lowest <= earlier and starts_at(earlier, row, x, spans, rows, view)
        }
      }
    }

    invariant every (row, x), lowest in lowest_hits {
      hits.has(lowest)
        and needs_pin(lowest, spans, rows, tucked, hidden, view)
        and starts_at(lowest, row, x, spans, rows, view)
    }

    // Finding a hit among the marks would take a search, so its row and its times decide. The
    // claims on `draw_with_hits` prove that this agrees with what was drawn.
    row = rows[hit]
    if not view.shows_row(row) { continue }
    Span { start, end, .. } = spans[hit]
    if not view.shows_time(start, end) { continue }
    is_bar = not tucked[hit] and time_between(start, end) >= visible_time
    if is_bar and not hidden.has(hit) { continue }

    edit lowest = lowest_hits.get_or_insert((row, scale.pixels(start, end).x), hit)
    lowest = min(lowest, hit)
  }

  lowest_hits.map(((row, x), hit) => Pin { span: hit, row, x }).sorted_by(pin => (pin.row, pin.x))
}

// Returns the spans whose bars have no pixel to themselves.
pub fn hidden_bars(bars: [Bar], clumps: [Clump]) -> Set<Size> {
  proved require barely_overlap(bars, clumps)
  claim every at, bar in bars {
    if hides_bar(at, bars, clumps) { result.has(bar.span) }
  }

  claim every index in result {
    any at, bar in bars { bar.span == index and hides_bar(at, bars, clumps) }
  }

  // Both lists are in order, so one pass over the clumps serves all the bars.
  var hidden = Set<Size>(), next_clump = Size(0)
  for at, bar in bars {
    invariant if at < bars.size {
      every clump in clumps[..next_clump] { ends_by(clump, bars[at].row, bars[at].pixels.x) }
    }

    // Marks share at most one pixel, so only a bar's first and last can be covered.
    (first, last) = (bar.pixels.x, bar.pixels.end() - 1)
    prove if bar.pixels.width > 2 { not covers_bar(at, first + 1, bars, clumps) }
    if bar.pixels.width > 2 { continue }

    is_hidden = is_covered(at, first, bars, clumps, edit next_clump)
      and (last == first or is_covered(at, last, bars, clumps, edit next_clump))
    if is_hidden { hidden.add(bar.span) }
  }

  hidden
}

// True if another mark has pixel x of a bar. Only the bars beside it can, or the first clump that
// reaches that far. It moves `next_clump` on to that clump.
fn is_covered(at: Size, x: Int, bars: [Bar], clumps: [Clump], edit next_clump: Size) -> Bool {
  proved require barely_overlap(bars, clumps) and at < bars.size and bars[at].pixels.has(x)
  proved require next_clump <= clumps.size
    and every clump in clumps[..next_clump] { ends_by(clump, bars[at].row, x) }
  claim result == covers_bar(at, x, bars, clumps)
  claim next_clump <= clumps.size
    and every clump in clumps[..next_clump] { ends_by(clump, bars[at].row, x) }

  row = bars[at].row
  while next_clump < clumps.size and ends_by(clumps[next_clump], row, x) { next_clump += 1 }
  (clumps.get(next_clump) is some(clump) and clump.row == row and clump.pixels.contains(x))
    or is_bar_at(at - 1, row, x, bars)
    or is_bar_at(at + 1, row, x, bars)
}

// True if a clump is wholly above this row, or to the left of pixel x in it.
fn ends_by(clump: Clump, row: Size, x: Int) -> Bool { (clump.row, clump.pixels.end()) <= (row, x) }

fn is_bar_at(at: Int, row: Size, x: Int, bars: [Bar]) -> Bool {
  bars.get(at) is some(bar) and bar.row == row and bar.pixels.contains(x)
}

// The claims about pins are written in these terms.

// True if they go from top to bottom and left to right, each at a pixel of its own in the drawing.
pub spec fn are_in_order(pins: [Pin], width: Int) -> Bool {
  (every pin in pins { 0 <= pin.x < width }) and every at in 1..pins.size {
    (pins[at - 1].row, pins[at - 1].x) < (pins[at].row, pins[at].x)
  }
}

pub spec fn is_in_view(index: Int, spans: [Span], rows: [Size], view: View) -> Bool {
  rows.size == spans.size
    and spans.get(index) is some(span)
    and view.has_row(rows[index])
    and view.has_time(span.start, span.end)
}

// True if a span is in this row, and would start at pixel x if it were drawn alone.
pub spec fn starts_at(
  index: Int,
  row: Int,
  x: Int,
  spans: [Span],
  rows: [Size],
  view: View,
) -> Bool {
  rows.size == spans.size
    and spans.get(index) is some(span)
    and rows[index] == row
    and view.first_pixel(span.start) == x
}

// True if a span is in view, and is either in a clump or a hidden bar.
spec fn needs_pin(
  index: Int,
  spans: [Span],
  rows: [Size],
  tucked: [Bool],
  hidden: Set<Size>,
  view: View,
) -> Bool {
  tucked.size == spans.size
    and is_in_view(index, spans, rows, view)
    and (tucked[index]
      or not view.can_see(spans[index].end - spans[index].start)
      or hidden.has(index))
}

// True if a span is a bar, with a pixel that no other mark covers.
pub spec fn shows_bar_of(index: Int, bars: [Bar], clumps: [Clump]) -> Bool {
  any at, bar in bars { bar.span == index and not hides_bar(at, bars, clumps) }
}

spec fn hides_bar(at: Int, bars: [Bar], clumps: [Clump]) -> Bool {
  require 0 <= at < bars.size

  every x: Int {
    if bars[at].pixels.has(x) { covers_bar(at, x, bars, clumps) }
  }
}

// True if a clump or another bar has pixel x of a bar's row.
spec fn covers_bar(at: Int, x: Int, bars: [Bar], clumps: [Clump]) -> Bool {
  require 0 <= at < bars.size

  row = bars[at].row
  (any clump in clumps { clump.row == row and clump.pixels.has(x) })
    or any other, bar in bars { other != at and bar.row == row and bar.pixels.has(x) }
}
