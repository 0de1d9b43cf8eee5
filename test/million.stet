// Lays out, folds and draws a million spans in each of several shapes, and prints how long that
// took. Most of the shapes would take a simpler design quadratic time, or overflow its stack.

import random
import spanstack { BadHit, BadView, Drawing, Layout, Pin, Pixels, Span, Stretch, View }

const million = 1_000_000
const width = 2000
const rows_on_screen = 60

type Shape = requests | one_row | all_at_once | deep | ragged | many_tracks | random_tree

fn spans_of(shape: Shape) -> List<Span> {
  var rng = random.new(1)
  match shape {
    :requests => requests(edit rng)
    :one_row => List.filled_by(million, at => Span { start: 3 * at, end: 3 * at + 2 })
    :all_at_once =>
      List.filled_by(million, at => Span { start: at, end: million + rng.below(million) })
    :deep => List.filled_by(million, deep_span)
    :ragged => List.filled_by(million, ragged_span)
    :many_tracks => List.filled_by(million, at => Span { start: 0, end: at, place: :on_track(-at) })
    :random_tree => List.filled_by(million, at => {
      start = rng.below(million)
      Span {
        start,
        end: start + rng.below(1000),
        place: if at == 0 { :on_track(0) } else { :under(rng.below(at)) },
      }
    })
  }
}

// Overlapping requests on four tracks, each of which makes nine calls.
fn requests(edit rng: random.Rng) -> List<Span> {
  var spans = List<Span>()
  while spans.size < million {
    (root, start) = (spans.size, rng.below(50 * million))
    spans.push(Span { start, end: start + 1000, place: :on_track(rng.below(4)) })
    for call in 0..9 {
      called = start + 100 * call
      spans.push(Span { start: called, end: called + rng.below(150), place: :under(root) })
    }
  }

  spans
}

// A chain that's half a million deep, with a leaf beside each link.
fn deep_span(at: Int) -> Span {
  Span {
    start: at,
    end: 3 * million - at,
    place: if at < 2 { :on_track(0) } else { :under(at / 2 * 2 - 2) },
  }
}

// The first half leaves every other row free, and the second has families too tall for those gaps.
fn ragged_span(at: Int) -> Span {
  if at < million / 2 {
    return Span { start: at, end: if at % 2 == 0 { million } else { 3 * million } }
  }

  Span {
    start: million + at,
    end: 3 * million,
    place: if at % 2 == 0 { :on_track(0) } else { :under(at - 1) },
  }
}

fn check(holds: Bool, rule: Str) {
  if not holds { panic("it isn't true that {rule}") }
}

fn check_small(drawing: Drawing, view: View) {
  var marks_by_row = Map<Size, Int>()
  for bar in drawing.bars { marks_by_row.increment(bar.row) }
  for clump in drawing.clumps { marks_by_row.increment(clump.row) }
  most = 2 * (view.width / view.min_bar_width) + 3
  check(marks_by_row.all((_, marks) => marks <= most), "each row's drawing stays small")
}

fn check_rules(spans: [Span], layout: Layout, is_tucked: fn(Span) -> Bool) {
  overview = layout.overview(width)
  drawing = layout.draw(overview)
  check_small(drawing, overview)

  var times_shown = List.filled(spans.size, 0), rows = List.filled(spans.size, 0)
  for bar in drawing.bars {
    times_shown[bar.span] += 1
    rows[bar.span] = bar.row
  }

  for clump in drawing.clumps {
    for index in layout.spans_in(clump) {
      times_shown[index] += 1
      rows[index] = clump.row
    }
  }

  check(times_shown.all(times => times == 1), "every span is shown once")
  check(
    drawing.clumps.sum(clump => clump.tucked) == spans.count(is_tucked),
    "every tucked span is counted",
  )
  for index, span in spans {
    if span.place is :under(parent) {
      if is_tucked(spans[parent]) {
        check(rows[index] == rows[parent], "a child shares its tucked parent's row")
      } else {
        check(rows[index] > rows[parent], "a child is below its parent")
      }
    }
  }
}

// Halves the window until it's one unit long, and returns the most time and marks that a frame
// took.
fn zoom_in(layout: Layout) -> (Duration, Int) {
  var view = View { ..layout.overview(width), max_rows: rows_on_screen }
  var slowest = 0s, most_marks = 0
  while view.start < view.end {
    began = Clock.monotonic()
    drawing = layout.draw(view)
    stretches = layout.load(view)
    slowest = max(slowest, Clock.monotonic() - began)
    check_small(drawing, view)
    check(
      stretches.is_empty() == drawing.clumps.all(clump => clump.tucked == 0),
      "just the tucked spans have a load",
    )
    most_marks = max(most_marks, drawing.bars.size + drawing.clumps.size)
    length = view.end - view.start
    view.start += length / 4
    view.end = view.start + length / 2
  }

  check(most_marks <= rows_on_screen * (width + 3), "the drawing stays small")
  (slowest, most_marks)
}

// Makes every span a hit, and returns the time for a frame of all the rows.
fn pin_everything(span_count: Size, layout: Layout) -> Duration {
  var hits: List<Int> = List.filled_by(span_count, index => index), rng = random.new(1)
  rng.shuffle(edit hits)
  view = layout.overview(width)
  began = Clock.monotonic()
  drawing = layout.draw_with_hits(view, hits)
  took = Clock.monotonic() - began

  places = drawing.pins.map(pin => (pin.row, pin.x))
  pinned = Set.of(places)
  check(places.is_sorted() and pinned.size == places.size, "pins are in order, one to a pixel")
  check(
    drawing.clumps.all(clump => pinned.has((clump.row, clump.pixels.x))),
    "each clump starts with a pin",
  )
  took
}

// Returns the time for a hundred frames. It's the best of many tries, so that a busy machine
// doesn't count.
fn time_frames(draw_frame: fn(Int) fails BadView | BadHit) -> Duration {
  times = List.filled_by(30, _ => {
    began = Clock.monotonic()
    for frame in 0..100 { draw_frame(frame) }
    Clock.monotonic() - began
  })

  times.min() else panic("there was a try")
}

// Each of these draws as much of a million spans as of a thousand.
type Scene =
  | one_clump
  | middle_of_long_row
  | middle_of_tall_trace
  | overlapping_tucked
  | nested_tucked
  | under_one_long_tucked
  | hits_among_slivers
  | hits_among_tucked

// Returns the end of the span that starts at a time.
fn Scene.end_of(self, start: Int, count: Int) -> Int {
  match self {
    :one_clump | :middle_of_long_row | :hits_among_slivers => start + 1
    :middle_of_tall_trace => 2 * count
    :overlapping_tucked | :hits_among_tucked => start + count
    :nested_tucked => 2 * count - start
    :under_one_long_tucked => if start == 0 { 2 * count } else { start + 1 }
  }
}

fn time_scene(scene: Scene, count: Int) -> Duration {
  var layout =
    Layout.new(List.filled_by(count, at => Span { start: at, end: scene.end_of(at, count) }))
  if scene is :overlapping_tucked | :nested_tucked | :under_one_long_tucked | :hits_among_tucked {
    layout = layout.folded([0])
  }

  time_frames(frame => {
    middle = count / 2 + frame
    match scene {
      :one_clump => {
        drawing = layout.draw(layout.overview(100 + frame))
        check(drawing.clumps.map(clump => clump.count) == [count], "the slivers are one clump")
      }
      :middle_of_long_row => {
        view = View { start: middle, end: middle + 10, width }
        check(layout.draw(view).bars.size == 10, "ten spans are in the window")
      }
      :middle_of_tall_trace => {
        view = View { start: 0, end: count, width, first_row: middle, max_rows: 10 }
        check(layout.draw(view).bars.size == 10, "ten rows are drawn")
      }
      :overlapping_tucked | :nested_tucked | :under_one_long_tucked => {
        view = View { start: middle, end: middle + count, width: 10 }
        check(layout.draw(view).clumps.size == 1, "the tucked spans are one clump")
        check(layout.load(view).sum(stretch => stretch.pixels.width) == 10, "each pixel has a load")
      }
      :hits_among_slivers | :hits_among_tucked => {
        view = View { start: 0, end: count, width: 100 }
        drawing = layout.draw_with_hits(view, [0, middle, count - 1])
        check(drawing.clumps.size == 1 and drawing.pins.size == 3, "one clump has three pins")
      }
    }
  })
}

// A frame that visited each sliver, or what's out of view, would take about a thousand times as
// long for a million spans as for a thousand.
fn check_spans_are_skipped(scene: Scene) {
  (few, many) = (time_scene(scene, 1000), time_scene(scene, million))
  Console.print("{scene}: 100 frames took {few} for a thousand spans, and {many} for a million")
  check(many <= few * 30, "a frame doesn't visit each span")
}

// This is the yardstick for packing, so that its limit suits any machine.
fn time_sort() -> Duration {
  var spans = spans_of(:all_at_once)
  began = Clock.monotonic()
  spans.sort_by(span => (span.end, span.start))
  took = Clock.monotonic() - began
  check(spans[0].end <= spans[1].end, "the spans were sorted")
  took
}

// Which of a shape's tracks and spans to fold.
type Folding = nothing | every_track | every_root

fn Folding.tucks(self, span: Span) -> Bool {
  match self {
    :nothing => false
    :every_track => true
    :every_root => span.place is :under(_)
  }
}

fn check_folding(folding: Folding, spans: [Span], layout: Layout, pack_time: Duration) {
  track_ids = if folding == :every_track {
    layout.tracks.map(track => track.id)
  } else {
    List<Int>()
  }

  var indexes = List<Int>()
  for index, span in spans {
    if folding == :every_root and span.place is :on_track(_) { indexes.push(index) }
  }

  // It gets a few tries, so that a busy machine doesn't count.
  for _ in 0..5 {
    began = Clock.monotonic()
    folded = layout.folded(track_ids, indexes)
    fold_time = Clock.monotonic() - began
    if fold_time > pack_time * 4 { continue }

    check_rules(spans, folded, span => folding.tucks(span))
    (slowest, _) = zoom_in(folded)
    Console.print("  folding {folding} took {fold_time}, and then a frame at most {slowest}")
    Console.print("    pinning every span took {pin_everything(spans.size, folded)}")
    return
  }

  check(false, "folding takes about as long as packing")
}

fn check_million_overlap() {
  spans = List.filled_by(million, at => Span { start: at, end: at + million })
  layout = Layout.new(spans).folded([0])
  check(layout.row_count() == 1, "a folded track is one row")

  view = View { start: 1_500_000, end: 1_500_010, width: 10 }
  drawing = layout.draw(view)
  check(drawing.bars.is_empty() and drawing.clumps.size == 1, "its spans are one clump")

  clump = drawing.clumps[0]
  check(clump.count == 499_999 and clump.tucked == 499_999, "only those in the window count")
  check((clump.start, clump.end) == (500_001, 1_999_999), "the clump has their times")
  check(clump.pixels == Pixels { x: 0, width: 10 }, "the clump fills the window")
  check(
    layout.spans_in(clump) == List.filled_by(499_999, at => Size(500_001 + at)),
    "just those are listed",
  )
  check(
    layout.load(view) == List.filled_by(10, x => Stretch {
      row: 0,
      pixels: Pixels { x, width: 1 },
      load: 499_999 - x,
    }),
    "the load falls by one at each pixel",
  )
}

fn check_million_pins() {
  var spans = List.filled_by(million, at => Span { start: 10 * at, end: 10 * at + 10 })
  spans.push(Span { start: 10 * million, end: 10 * million })
  (layout, view) = (Layout.new(spans), View { start: 0, end: 10 * million, width: 1000 })

  drawing = layout.draw_with_hits(view, [million, 123_956])
  check(drawing.clumps.map(clump => clump.count) == [million + 1], "hits don't split a clump")
  check(
    drawing.pins == [Pin { span: 123_956, row: 0, x: 123 }, Pin { span: million, row: 0, x: 999 }],
    "both hits are pinned",
  )
  check(
    layout.draw_with_hits(view, List.filled_by(spans.size, at => million - at)).pins
      == List.filled_by(1000, x => Pin { span: 1000 * x, row: 0, x }),
    "a million hits take one pin for each pixel",
  )
}

// Returns the span that's blamed for a circle of parents, or none if the spans are accepted.
fn blamed_in(spans: [Span]) -> Int? {
  _ = Layout.new(spans) catch :circular_parents(index) { return index }
  none
}

// Each span is under the next, and the last is under the one that starts the circle.
fn check_million_in_chain(first_in_circle: Int) {
  var spans = List.filled_by(million, at => Span { start: 0, end: 1, place: :under(at + 1) })
  spans[million - 1].place = :on_track(0)
  var began = Clock.monotonic()
  check(blamed_in(spans) is none, "a chain is packed")
  pack_time = Clock.monotonic() - began

  // It's the best of a few tries, so that a busy machine doesn't count.
  spans[million - 1].place = :under(first_in_circle)
  var refusal_time = 24h
  for _ in 0..5 {
    began = Clock.monotonic()
    check(blamed_in(spans) == first_in_circle, "the lowest span in a circle is blamed")
    refusal_time = min(refusal_time, Clock.monotonic() - began)
  }

  Console.print("a chain was packed in {pack_time}, and refused with a circle in {refusal_time}")
  check(refusal_time <= pack_time * 2, "refusing takes about as long as packing, or less")
}

fn main() {
  for first_in_circle in [million - 1, million / 2, 0] { check_million_in_chain(first_in_circle) }
  check_million_overlap()
  check_million_pins()
  for scene in Scene.all { check_spans_are_skipped(scene) }

  sort_time = time_sort()
  Console.print("sorting a million spans took {sort_time}")
  for shape in Shape.all {
    spans = spans_of(shape)
    began = Clock.monotonic()
    layout = Layout.new(spans)
    pack_time = Clock.monotonic() - began
    Console.print("{shape}: {layout.row_count()} rows in {pack_time}")
    check(pack_time <= sort_time * 500, "packing is far from quadratic")
    check_rules(spans, layout, _ => false)
    (slowest, most_marks) = zoom_in(layout)
    Console.print("  a frame took at most {slowest} and {most_marks} marks")
    for folding in Folding.all { check_folding(folding, spans, layout, pack_time) }
  }
}
