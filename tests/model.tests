// Compares a layout's bars, clumps, load and pins with a model that looks at every span.
// src/packing.tests has the model of its rows.

import random
import spanstack { Drawing, Layout, Pin, Pixels, Span, Stretch, View }

import ./helpers { covering }
import /src/samples { Folds, Length, Picks, Rows, Sketch, Small, Zoom, folds_of, trace_of }

// A span that's in view.
data Seen { index: Size, start: Int, end: Int, row: Size, is_tucked: Bool }

// Returns the spans in view, by row, then start, then end, then index.
fn seen_in(view: View, spans: [Span], folds: Folds, layout: Layout) -> List<Seen> {
  var seen = List<Seen>()
  for index, each in spans {
    row = layout.row_of(index) else panic("every span has a row")
    if row < view.first_row or (view.max_rows is some(most) and row - view.first_row >= most) {
      continue
    }

    shared_time = min(each.end, view.end) - i128(max(each.start, view.start))
    if shared_time > 0 or (shared_time == 0 and each.start == each.end) {
      is_tucked = folds.that_tucks(index, spans) is not none
      seen.push(Seen { index, start: each.start, end: each.end, row, is_tucked })
    }
  }

  seen.sorted_by(each => (each.row, each.start, each.end, each.index))
}

fn pixels_between(start: Int, end: Int, view: View) -> i128 {
  (i128(end) - start) * view.width / (i128(view.end) - view.start)
}

fn model_pixels(start: Int, end: Int, view: View) -> Pixels {
  left = Int(pixels_between(view.start, max(start, view.start), view))
  right = Int(pixels_between(view.start, min(end, view.end), view))
  Pixels { x: min(left, view.width - 1), width: max(right - left, 1) }
}

fn Seen.is_bar(self, view: View) -> Bool {
  not @is_tucked and pixels_between(@start, @end, view) >= view.min_bar_width
}

fn latest_end(members: [Seen]) -> Int {
  members.map(each => each.end).max() else panic("a clump has a span")
}

fn model_clumps(seen: [Seen], view: View) -> List<List<Seen>> {
  var clumps = List<List<Seen>>()
  for at, each in seen {
    if each.is_bar(view) { continue }
    joins = at > 0
      and seen[at - 1].row == each.row
      and not seen[at - 1].is_bar(view)
      and pixels_between(latest_end(clumps[clumps.size - 1]), each.start, view) < view.min_bar_width
    if joins { clumps[clumps.size - 1].push(each) } else { clumps.push([each]) }
  }

  clumps
}

// Starts from the pixels of a clump's times, and adds one if some span would stick out alone.
fn model_clump_pixels(members: [Seen], view: View) -> Pixels {
  Pixels { x, width } = model_pixels(members[0].start, latest_end(members), view)
  alone = members.map(each => model_pixels(each.start, each.end, view))
  Pixels { x, width: width + Int(alone.any(pixels => pixels.x + pixels.width > x + width)) }
}

// This doesn't go by the model of which spans merge, so it holds even if that's wrong.
fn expect_shown_once(layout: Layout, seen: [Seen], view: View) {
  drawing = layout.draw(view)
  as_bars = drawing.bars.map(bar => (bar.span, bar.row, true))
  in_clumps =
    drawing.clumps.flat_map(clump => layout.spans_in(clump).map(index => (index, clump.row, false)))
  expect (as_bars + in_clumps).sorted()
    == seen.map(each => (each.index, each.row, each.is_bar(view))).sorted()
  expect drawing.bars.size + drawing.clumps.sum(clump => clump.count) == seen.size
}

fn expect_drawing(layout: Layout, seen: [Seen], view: View) {
  drawing = layout.draw(view)
  expect drawing.bars.map(bar => (bar.span, bar.row, bar.pixels))
    == seen
      .filter(each => each.is_bar(view))
      .map(each => (each.index, each.row, model_pixels(each.start, each.end, view)))

  expected = model_clumps(seen, view)
  expect drawing.clumps.map(clump => layout.spans_in(clump))
    == expected.map(members => members.map(each => each.index))
  for at, clump in drawing.clumps {
    members = expected[at]
    expect clump.count == members.size and clump.tucked == members.count(each => each.is_tucked)
    expect clump.start == members[0].start and clump.end == latest_end(members)
    expect clump.row == members[0].row and clump.pixels == model_clump_pixels(members, view)
  }
}

// Draws each tucked span alone, and counts them between each two pixels where one starts or stops.
fn model_load(seen: [Seen], view: View) -> List<Stretch> {
  var stretches = List<Stretch>()
  for row, tucked in seen.filter(each => each.is_tucked).group_by(each => each.row) {
    drawn = tucked.map(each => model_pixels(each.start, each.end, view))
    edges = Set.of(drawn.flat_map(pixels => [pixels.x, pixels.x + pixels.width])).keys().sorted()
    changes = edges.filter(x => covering(x, drawn) != covering(x - 1, drawn))
    for at, x in changes {
      load = covering(x, drawn)
      if load > 0 {
        stretches.push(Stretch { row, pixels: Pixels { x, width: changes[at + 1] - x }, load })
      }
    }
  }

  stretches
}

// True if a span is a bar, and is the only one of its row's marks at some pixel.
fn Seen.shows(self, marks: [(Size, Pixels)], view: View) -> Bool {
  if not @is_bar(view) { return false }
  drawn = marks.filter(mark => mark.0 == @row).map(mark => mark.1)
  own = model_pixels(@start, @end, view)
  for x in own.x..own.x + own.width {
    if covering(x, drawn) == 1 { return true }
  }

  false
}

// Looks through every span for hits that don't show, draws each alone, and keeps the lowest at each
// pixel.
fn model_pins(seen: [Seen], hits: [Int], view: View) -> List<Pin> {
  bars = seen.filter(each => each.is_bar(view))
  marks = bars.map(each => (each.row, model_pixels(each.start, each.end, view)))
    + model_clumps(seen, view).map(members => (members[0].row, model_clump_pixels(members, view)))

  alone = seen
    .filter(each => hits.has(each.index) and not each.shows(marks, view))
    .map(each => Pin {
      span: each.index,
      row: each.row,
      x: model_pixels(each.start, each.end, view).x,
    })

  var pins = alone.sorted_by(pin => (pin.row, pin.x, pin.span))
  pins.dedup_by(pin => (pin.row, pin.x))
  pins
}

// Tries no hits, some and nearly all, in any order and with repeats.
fn expect_pins(layout: Layout, span_count: Size, seen: [Seen], view: View, seed: u8) {
  var rng = random.new(seed)
  for hit_count in [0, span_count / 3, 2 * span_count] {
    hits: List<Int> = List.filled_by(hit_count, _ => rng.below(span_count))
    expect layout.draw_with_hits(view, hits)
      == Drawing { ..layout.draw(view), pins: model_pins(seen, hits, view) }
  }
}

// Checks every answer for one view. `layout` has to be of these spans, with these folds.
fn expect_model(layout: Layout, spans: [Span], folds: Folds, view: View, seed: u8) {
  seen = seen_in(view, spans, folds, layout)
  expect_shown_once(layout, seen, view)
  expect_drawing(layout, seen, view)
  expect layout.load(view) == model_load(seen, view)
  expect_pins(layout, spans.size, seen, view, seed)
}

test "an unfolded layout answers as the model does" (sketches: List<Sketch>, seed: u8, zoom: Zoom) {
  spans = trace_of(sketches, seed)
  expect_model(Layout.new(spans), spans, Folds {}, zoom.view(), seed)
}

test "a folded layout answers as the model does, whatever was folded before" (
  sketches: List<Sketch>,
  seed: u8,
  earlier_picks: Picks,
  picks: Picks,
  zoom: Zoom,
  rows: Rows,
) {
  (spans, view) = (trace_of(sketches, seed), zoom.view(rows))
  (earlier, folds) = (folds_of(spans, earlier_picks), folds_of(spans, picks))
  unfolded = Layout.new(spans)
  layout =
    unfolded.folded(earlier.track_ids, earlier.indexes).folded(folds.track_ids, folds.indexes)
  expect_model(layout, spans, folds, view, seed)
  expect layout.overview(9) == unfolded.overview(9)
  expect layout.folded().draw(view) == unfolded.draw(view)
}

test "the model agrees for any times and any view" (
  times: List<(Int, Int)>,
  any_view: View,
  seed: u8,
) {
  spans = times.map(((a, b)) => Span { start: min(a, b), end: max(a, b) })

  // Few generated views ask for the rows that there are.
  view = each(any_view, View { ..any_view, first_row: 0, max_rows: none })
  for folds in [Folds {}, Folds { track_ids: if spans.is_empty() { [] } else { [0] } }] {
    layout = Layout.new(spans).folded(folds.track_ids)
    if view.end <= view.start {
      expect layout.draw(view) fails :empty_window
      expect layout.load(view) fails :empty_window
    } else if view.width < 1 {
      expect layout.draw(view) fails :no_width
      expect layout.load(view) fails :no_width
    } else {
      expect_model(layout, spans, folds, view, seed)
    }
  }
}

// Most generated spans overlap, which leaves few marks side by side to hide one another.
test "the model agrees on a crowded row" (
  steps: List<(Length, Length)>,
  seed: u8,
  start: Length,
  width: Length,
  min_bar_width: Small,
) {
  var spans = List<Span>(), now = 0
  for (length, gap) in steps {
    spans.push(Span { start: now, end: now + length })
    now += length + gap / 6
  }

  layout = Layout.new(spans)
  for length in [5, 12, 30] {
    view = View { start, end: start + length, width: width + 1, min_bar_width }
    expect_model(layout, spans, Folds {}, view, seed)
  }
}

// Generated lists are too short to fill more than a batch of the index in src/ends.stet.
test "the model agrees on long rows, in which folded families and open ones take turns" (seed: u8) {
  var rng = random.new(seed), spans = List<Span>(), folds = Folds {}
  for family in 0..30 {
    (head, start, is_folded) = (spans.size, 100 * family, rng.chance(0.7))
    spans.push(Span { start, end: start + 100 })
    if is_folded { folds.indexes.push(head) }
    for _ in 0..rng.below(if is_folded { 140 } else { 10 }) {
      called = start + rng.below(70)
      spans.push(Span {
        start: called,
        end: called + rng.below(1 << rng.below(6)),
        place: :under(head),
      })
    }
  }

  if rng.chance(0.3) { folds.track_ids.push(0) }
  layout = Layout.new(spans).folded(folds.track_ids, folds.indexes)
  for length in [3, 40, 500, 3000] {
    start = rng.below(3010 - length)
    view = View { start, end: start + length, width: rng.between(1, 200) }
    expect_model(layout, spans, folds, view, seed)
  }
}
