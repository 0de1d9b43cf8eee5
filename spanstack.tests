// Overviews, defaults and the wording of refusals. tests/ has a file for each larger subject.

import ./src/samples { Sketch, trace_of }

test "an overview runs from the first start to the last end" {
  layout = Layout.new([Span { start: 3, end: 5 }, Span { start: -2, end: 9, place: :under(0) }])
  expect layout.overview(80) == View { start: -2, end: 9, width: 80 }
}

test "a trace that takes no time has an overview" {
  time = each(Int.min_value(), 0, Int.max_value())
  layout = Layout.new(List.filled(3, Span { start: time, end: time }))
  expect layout.draw(layout.overview(10)).clumps.map(clump => clump.count) == [3]
}

test "the overview of no spans, or of one instant, is one unit long" {
  last = Int.max_value()
  expect Layout.new([]).overview(10) == View { start: 0, end: 1, width: 10 }
  expect Layout.new([Span { start: 5, end: 5 }]).overview(10)
    == View { start: 5, end: 6, width: 10 }
  expect Layout.new([Span { start: last, end: last }]).overview(10)
    == View { start: last - 1, end: last, width: 10 }
}

test "an overview shows every span" (sketches: List<Sketch>, seed: u8, width: Width) {
  layout = Layout.new(trace_of(sketches, seed))
  drawing = layout.draw(layout.overview(width))
  expect drawing.bars.size + drawing.clumps.sum(clump => clump.count) == sketches.size
}

test "a layout may have no spans" {
  layout = Layout.new([])
  expect layout.row_count() == 0 and layout.tracks.is_empty() and layout.row_of(0) is none
  expect layout.draw(View { start: 0, end: 1, width: 1 }) == Drawing { bars: [], clumps: [] }
}

test "the defaults are those in the README" {
  expect Span { start: 0, end: 1 }.place == :on_track(0)

  plain = View { start: 0, end: 1, width: 1 }
  expect plain.first_row == 0 and plain.max_rows is none
  expect (plain.min_bar_width, plain.label_padding, plain.min_label_width) == (2, 4, 16)
}

test "a refusal says what's wrong" {
  expect "{BadSpan.ends_before_start(3)}" == "span 3 ends before it starts"
  expect "{BadSpan.missing_parent(3)}" == "the parent of span 3 isn't in the list"
  expect "{BadSpan.circular_parents(3)}" == "the ancestors of span 3 go in a circle"
  expect "{BadFold.missing_track(3)}" == "there's no track 3 to fold"
  expect "{BadFold.missing_span(3)}" == "there's no span 3 to fold"
  expect "{BadHit.missing_hit(3)}" == "there's no span 3 to point out"
  expect "{BadClump {}}" == "this clump was drawn by another layout"
  expect "{BadView.empty_window}" == "the window has to end after it starts"
  expect "{BadView.no_width}" == "the drawing has to be at least one pixel wide"
}
