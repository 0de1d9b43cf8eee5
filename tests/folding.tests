// What folding does to rows and clumps, and which folds are refused.

import spanstack { Layout, Span, Track, View }

import ./helpers { bars_of, clumps_of, loads_of, members_of, rows_of, shown, unfolded, whole }
import /src/samples { Picks, Rows, Sketch, Zoom, folds_of, trace_of }

test "a folded span's descendants are clumps in the row below it" {
  layout = unfolded().folded(indexes: [0])
  expect rows_of(layout) == [0, 1, 1, 1, 1, 2, 3]
  expect layout.tracks
    == [Track { id: 0, first_row: 0, row_count: 3 }, Track { id: 7, first_row: 3, row_count: 1 }]
  expect bars_of(layout, whole) == [0, 5, 6]
  expect clumps_of(layout, whole)
    == ["row 1: 3 of 3 tucked, 10..60 at 10+50", "row 1: 1 of 1 tucked, 80..120 at 80+40"]
  expect members_of(layout, whole) == [[1, 2, 3], [4]]
  expect layout.draw(whole).clumps.filter_map(clump => clump.label).map(shown) == ["14+42", "84+32"]
}

test "a clump leaves out the tucked spans that ended before the window" {
  (layout, view) = (unfolded().folded(indexes: [0]), View { start: 40, end: 90, width: 50 })
  expect bars_of(layout, view) == [0, 6]
  expect clumps_of(layout, view)
    == ["row 1: 1 of 1 tucked, 10..60 at 0+20", "row 1: 1 of 1 tucked, 80..120 at 40+10"]
  expect members_of(layout, view) == [[1], [4]]
}

test "from afar, tucked spans merge across a gap" {
  (layout, view) = (unfolded().folded(indexes: [0]), View { ..whole, width: 10 })
  expect clumps_of(layout, view) == ["row 1: 4 of 4 tucked, 10..120 at 0+6"]
  expect members_of(layout, view) == [[1, 2, 3, 4]]

  lower = View { ..view, first_row: 2 }
  expect bars_of(layout, lower) == [5, 6] and clumps_of(layout, lower).is_empty()
}

test "a folded track is one row, whatever is folded inside it" {
  layout = unfolded().folded([0], [2])
  expect layout.row_count() == 2 and rows_of(layout) == [0, 0, 0, 0, 0, 0, 1]
  expect bars_of(layout, whole) == [6]
  expect clumps_of(layout, whole) == ["row 0: 6 of 6 tucked, 0..150 at 0+150"]
  expect members_of(layout, whole) == [[0, 1, 2, 3, 4, 5]]
  expect layout.overview(200) == whole
}

test "folding a family can make its track taller" {
  layout = Layout.new([
    Span { start: 0, end: 1 },
    Span { start: 0, end: 1, place: :under(0) },
    Span { start: 0, end: 1, place: :under(1) },
    Span { start: 0, end: 4 },
    Span { start: 1, end: 5 },
    Span { start: 2, end: 3 },
    Span { start: 2, end: 3, place: :under(5) },
  ])
  expect rows_of(layout) == [0, 1, 2, 3, 0, 1, 2] and layout.row_count() == 4

  folded = layout.folded(indexes: [0])
  expect rows_of(folded) == [0, 1, 1, 2, 0, 3, 4] and folded.row_count() == 5
}

test "late children make a trace tall, and only folding their track makes it short" {
  layout = Layout.new([
    Span { start: 0, end: 10 },
    Span { start: 10, end: 20 },
    Span { start: 20, end: 30 },
    Span { start: 40, end: 41, place: :under(0) },
    Span { start: 50, end: 51, place: :under(1) },
    Span { start: 60, end: 61, place: :under(2) },
  ])
  expect rows_of(layout) == [0, 2, 4, 1, 3, 5]
  expect rows_of(layout.folded(indexes: [0, 1, 2])) == [0, 2, 4, 1, 3, 5]
  expect rows_of(layout.folded([0])) == [0, 0, 0, 0, 0, 0]
}

fn expect_same_answers(a: Layout, b: Layout) {
  expect rows_of(a) == rows_of(b) and a.row_count() == b.row_count() and a.tracks == b.tracks
  expect a.overview(200) == b.overview(200)
  for view in [whole, View { start: 40, end: 90, width: 50 }, View { ..whole, width: 10 }] {
    expect a.draw(view) == b.draw(view) and members_of(a, view) == members_of(b, view)
    expect a.load(view) == b.load(view)
  }
}

test "folds replace the earlier ones, whose layout stays as it was" {
  first = unfolded().folded([0], [2])
  second = first.folded(indexes: [0])
  expect_same_answers(second, unfolded().folded(indexes: [0]))
  expect_same_answers(second.folded(), unfolded())
  expect_same_answers(second.folded(indexes: [6, 6]), unfolded())
  expect rows_of(second.folded()) == [0, 1, 2, 3, 1, 4, 5]
    and second.folded().load(whole).is_empty()
  expect_same_answers(first, unfolded().folded([0], [2]))
}

test "the order and repeats of folds don't matter" (
  sketches: List<Sketch>,
  seed: u8,
  picks: Picks,
  zoom: Zoom,
  rows: Rows,
) {
  (spans, view) = (trace_of(sketches, seed), zoom.view(rows))
  (folds, repeated) = (folds_of(spans, picks), folds_of(spans, picks.reversed() + picks))
  a = Layout.new(spans).folded(folds.track_ids, folds.indexes)
  b = a.folded(repeated.track_ids, repeated.indexes)
  expect a.tracks == b.tracks and a.draw(view) == b.draw(view) and a.load(view) == b.load(view)
}

test "a fold that names nothing is refused" {
  expect unfolded().folded([3]) fails :missing_track(3)
  expect unfolded().folded(indexes: [7]) fails :missing_span(7)
  expect unfolded().folded(indexes: [-1]) fails :missing_span(-1)
  expect Layout.new([]).folded([0]) fails :missing_track(0)
}

test "of several bad folds, the same one is named in any order" {
  (a, b) = each((8, 9), (9, 8))
  expect unfolded().folded([a, 0, b], [-1]) fails :missing_track(8)
  expect unfolded().folded([7], [a, 0, b]) fails :missing_span(8)
}

test "tucked spans merge with the slivers of other families" {
  spans = List.filled_by(2000, at => {
    start = 10 * (at % 1000)
    Span { start, end: start + 10, place: if at < 1000 { :on_track(0) } else { :under(at - 1000) } }
  })

  layout = Layout.new(spans).folded(indexes: List.filled_by(500, half => 2 * half))
  view = View { start: 0, end: 10_000, width: 100 }
  expect layout.row_count() == 2 and bars_of(layout, view).is_empty()
  expect clumps_of(layout, view) == [
    "row 0: 0 of 1000 tucked, 0..10000 at 0+100",
    "row 1: 500 of 1000 tucked, 0..10000 at 0+100",
  ]

  expect loads_of(layout, view) == ["row 1: 5 at 0+100"]
}
