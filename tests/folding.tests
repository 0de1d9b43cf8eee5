// Worked examples of folded layouts, as a caller sees them.

import spanstack { Layout, Pixels, Span, Track, View }

pub fn unfolded() -> Layout {
  Layout.new([
    Span { start: 0, end: 100 },
    Span { start: 10, end: 60, place: :under(0) },
    Span { start: 20, end: 40, place: :under(0) },
    Span { start: 25, end: 30, place: :under(2) },
    Span { start: 80, end: 120, place: :under(0) },
    Span { start: 110, end: 150 },
    Span { start: 0, end: 200, place: :on_track(7) },
  ])
}

pub const whole = View { start: 0, end: 200, width: 200 }

fn rows(layout: Layout) -> List<Size> {
  List.filled_by(7, index => layout.row_of(index) else panic("every span has a row"))
}

fn bars(layout: Layout, view: View) -> List<Size> { layout.draw(view).bars.map(bar => bar.span) }

fn shown(pixels: Pixels) -> Text { "{pixels.x}+{pixels.width}" }

fn clumps(layout: Layout, view: View) -> List<Text> {
  layout.draw(view).clumps.map(clump => {
    place = "{clump.start}..{clump.end} at {shown(clump.pixels)}"
    "row {clump.row}: {clump.tucked} of {clump.count} tucked, {place}"
  })
}

fn members(layout: Layout, view: View) -> List<List<Size>> {
  layout.draw(view).clumps.map(clump => layout.spans_in(clump))
}

fn loads(layout: Layout, view: View) -> List<Text> {
  layout.load(view).map(stretch => "row {stretch.row}: {stretch.load} at {shown(stretch.pixels)}")
}

test "a folded span's descendants are clumps in the row below it" {
  layout = unfolded().folded(indexes: [0])
  expect rows(layout) == [0, 1, 1, 1, 1, 2, 3]
  expect layout.tracks
    == [Track { id: 0, first_row: 0, row_count: 3 }, Track { id: 7, first_row: 3, row_count: 1 }]
  expect bars(layout, whole) == [0, 5, 6]
  expect clumps(layout, whole)
    == ["row 1: 3 of 3 tucked, 10..60 at 10+50", "row 1: 1 of 1 tucked, 80..120 at 80+40"]
  expect members(layout, whole) == [[1, 2, 3], [4]]
  expect layout.draw(whole).clumps.filter_map(clump => clump.label).map(shown) == ["14+42", "84+32"]
  expect loads(layout, whole) == [
    "row 1: 1 at 10+10", "row 1: 2 at 20+5", "row 1: 3 at 25+5", "row 1: 2 at 30+10",
    "row 1: 1 at 40+20", "row 1: 1 at 80+40",
  ]
}

test "a clump leaves out the tucked spans that ended before the window" {
  (layout, view) = (unfolded().folded(indexes: [0]), View { start: 40, end: 90, width: 50 })
  expect bars(layout, view) == [0, 6]
  expect clumps(layout, view)
    == ["row 1: 1 of 1 tucked, 10..60 at 0+20", "row 1: 1 of 1 tucked, 80..120 at 40+10"]
  expect members(layout, view) == [[1], [4]]
  expect loads(layout, view) == ["row 1: 1 at 0+20", "row 1: 1 at 40+10"]
}

test "from afar, tucked spans merge across a gap" {
  (layout, view) = (unfolded().folded(indexes: [0]), View { ..whole, width: 10 })
  expect clumps(layout, view) == ["row 1: 4 of 4 tucked, 10..120 at 0+6"]
  expect members(layout, view) == [[1, 2, 3, 4]]
  expect loads(layout, view)
    == ["row 1: 1 at 0+1", "row 1: 3 at 1+1", "row 1: 1 at 2+1", "row 1: 1 at 4+2"]

  lower = View { ..view, first_row: 2 }
  expect bars(layout, lower) == [5, 6] and clumps(layout, lower).is_empty()
  expect loads(layout, lower).is_empty()
}

test "a folded track is one row, whatever is folded inside it" {
  layout = unfolded().folded([0], [2])
  expect layout.row_count() == 2 and rows(layout) == [0, 0, 0, 0, 0, 0, 1]
  expect bars(layout, whole) == [6]
  expect clumps(layout, whole) == ["row 0: 6 of 6 tucked, 0..150 at 0+150"]
  expect members(layout, whole) == [[0, 1, 2, 3, 4, 5]]
  expect layout.overview(200) == whole
}

fn expect_same_answers(a: Layout, b: Layout) {
  expect rows(a) == rows(b) and a.row_count() == b.row_count() and a.tracks == b.tracks
  expect a.overview(200) == b.overview(200)
  for view in [whole, View { start: 40, end: 90, width: 50 }, View { ..whole, width: 10 }] {
    expect a.draw(view) == b.draw(view) and members(a, view) == members(b, view)
    expect a.load(view) == b.load(view)
  }
}

test "folds replace the earlier ones, whose layout stays as it was" {
  first = unfolded().folded([0], [2])
  second = first.folded(indexes: [0])
  expect_same_answers(second, unfolded().folded(indexes: [0]))
  expect_same_answers(second.folded(), unfolded())
  expect_same_answers(second.folded(indexes: [6, 6]), unfolded())
  expect rows(second.folded()) == [0, 1, 2, 3, 1, 4, 5] and second.folded().load(whole).is_empty()
  expect_same_answers(first, unfolded().folded([0], [2]))
}

test "a fold that names nothing is refused" {
  expect unfolded().folded([3]) fails :missing_track(3)
  expect unfolded().folded(indexes: [7]) fails :missing_span(7)
  expect unfolded().folded(indexes: [-1]) fails :missing_span(-1)
  expect Layout.new([]).folded([0]) fails :missing_track(0)
}

test "a load is refused as its drawing is" {
  layout = unfolded().folded(indexes: [0])
  expect layout.load(View { start: 5, end: 5, width: each(0, 200) }) fails :empty_window
  expect layout.load(View { ..whole, width: 0 }) fails :no_width
}

test "of several bad folds, the same one is named in any order" {
  (a, b) = each((8, 9), (9, 8))
  expect unfolded().folded([a, 0, b], [-1]) fails :missing_track(8)
  expect unfolded().folded([7], [a, 0, b]) fails :missing_span(8)
}

test "tucked spans merge with the slivers of other families" {
  spans = List.filled_by(2000, at => {
    start = 10 * (at % 1000)
    Span { start, end: start + 10, place: if at < 1000 { :on_track(0) } else { :under(at - 1000) } }
  })

  layout = Layout.new(spans).folded(indexes: List.filled_by(500, half => 2 * half))
  view = View { start: 0, end: 10_000, width: 100 }
  expect layout.row_count() == 2 and bars(layout, view).is_empty()
  expect clumps(layout, view) == [
    "row 0: 0 of 1000 tucked, 0..10000 at 0+100",
    "row 1: 500 of 1000 tucked, 0..10000 at 0+100",
  ]

  expect loads(layout, view) == ["row 1: 5 at 0+100"]
}

test "a clump reaches the load of its last span, and grows only if that needs it" {
  view = View { start: 0, end: 100, width: 10 }
  late = Layout.new([Span { start: 0, end: 9 }, Span { start: 21, end: 29 }]).folded([0])
  expect clumps(late, view) == ["row 0: 2 of 2 tucked, 0..29 at 0+3"]
  expect loads(late, view) == ["row 0: 1 at 0+1", "row 0: 1 at 2+1"]

  early = Layout.new([Span { start: 0, end: 9 }, Span { start: 19, end: 29 }]).folded([0])
  expect clumps(early, view) == ["row 0: 2 of 2 tucked, 0..29 at 0+2"]
}

test "a label follows a clump that grew, as in the README's first example" {
  var spans: List<Span> = [Span { start: 0, end: 10_000 }]
  for query in 0..1000 {
    spans.push(Span { start: 5 * query, end: 5 * query + 4, place: :under(0) })
  }

  layout = Layout.new(spans)
  expect clumps(layout, layout.overview(800)) == ["row 1: 0 of 1000 tucked, 0..4999 at 0+400"]
  expect layout.draw(layout.overview(800)).clumps[0].label == Pixels { x: 4, width: 392 }
}
