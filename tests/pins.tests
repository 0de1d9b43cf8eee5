// Which hits get a pin, where it goes, and which hits are refused.

import spanstack { Drawing, Layout, Pin, Span, View }

import ./helpers { layout_of, marks_of, unfolded, whole }

test "a hit is pinned while it's a sliver, and not once it's a bar that shows" {
  expect unfolded().draw_with_hits(View { ..whole, width: 20 }, [3, 5]).pins
    == [Pin { span: 3, row: 3, x: 2 }]
  expect unfolded().draw_with_hits(whole, [3, 5]).pins.is_empty()
}

test "tucked hits are pinned from left to right, and change nothing else" {
  layout = unfolded().folded(indexes: [0])
  drawing = layout.draw_with_hits(whole, [4, 3, 0, 1, 3])
  expect drawing.pins == [
    Pin { span: 1, row: 1, x: 10 },
    Pin { span: 3, row: 1, x: 25 },
    Pin { span: 4, row: 1, x: 80 },
  ]
  expect layout.draw(whole) == Drawing { ..drawing, pins: [] }
}

test "a hit that began before the window is pinned at its edge, unless it only touches it" {
  drawing = unfolded()
    .folded(indexes: [0])
    .draw_with_hits(View { start: 40, end: 90, width: 50 }, [1, 2, 4])
  expect drawing.pins == [Pin { span: 1, row: 1, x: 0 }, Pin { span: 4, row: 1, x: 40 }]
}

test "pins go from top to bottom, in just the rows that are asked for" {
  layout = unfolded().folded([0, 7])
  (upper, lower) = (Pin { span: 5, row: 0, x: 110 }, Pin { span: 6, row: 1, x: 0 })
  expect layout.draw_with_hits(whole, [6, 5]).pins == [upper, lower]
  expect layout.draw_with_hits(View { ..whole, first_row: 1 }, [6, 5]).pins == [lower]
  expect layout.draw_with_hits(View { ..whole, max_rows: 1 }, [6, 5]).pins == [upper]
}

test "the lowest hit that has no span is refused, unless the view is bad too" {
  expect unfolded().draw_with_hits(whole, [3, 7]) fails :missing_hit(7)
  expect unfolded().draw_with_hits(whole, [7, -1]) fails :missing_hit(-1)
  expect unfolded().draw_with_hits(View { ..whole, max_rows: 0 }, [7]) fails :missing_hit(7)
  expect Layout.new([]).draw_with_hits(whole, [0]) fails :missing_hit(0)
  expect unfolded().draw_with_hits(View { ..whole, start: 5, end: 5 }, [7]) fails :empty_window
  expect unfolded().draw_with_hits(View { ..whole, width: 0 }, [7]) fails :no_width
}

test "hits that start in one pixel share a pin, which names the lowest" {
  layout = Layout.new([14, 12, 10, 16].map(start => Span { start, end: start + 1 }))
  hits = each([1, 2, 3], [3, 2, 1], [2, 1, 3])
  expect layout.draw_with_hits(View { ..whole, width: 20 }, hits).pins
    == [Pin { span: 1, row: 0, x: 1 }]
}

test "hits that start together share a pin at every zoom" {
  layout = layout_of([(0, 100), (0, 50)]).folded([0])
  view = each(View { start: 0, end: 100, width: 10 }, View { start: 0, end: 1, width: 1000 })
  expect layout.draw_with_hits(view, [0, 1]).pins == [Pin { span: 0, row: 0, x: 0 }]
  expect layout.draw_with_hits(view, [1]).pins == [Pin { span: 1, row: 0, x: 0 }]
  expect layout.draw_with_hits(View { start: 60, end: 100, width: 10 }, [1]).pins.is_empty()
}

test "an instant on either edge is pinned, but not a sliver that starts at the window's end" {
  layout = Layout.new([
    Span { start: 0, end: 0 },
    Span { start: 200, end: 201 },
    Span { start: 200, end: 200 },
  ])
  expect layout.draw_with_hits(whole, [0, 1, 2]).pins
    == [Pin { span: 0, row: 0, x: 0 }, Pin { span: 2, row: 0, x: 199 }]
}

const wide = View { start: 0, end: 1000, width: 100 }

test "a bar that a clump hides is pinned, until it has a pixel of its own" {
  layout = layout_of([(-100_000, 5), (5, 6)])
  expect layout.draw_with_hits(wide, [0]).pins == [Pin { span: 0, row: 0, x: 0 }]
  expect layout.draw_with_hits(wide, [1, 0]).pins == [Pin { span: 0, row: 0, x: 0 }]

  wider = View { ..wide, width: 1000 }
  expect marks_of(layout, wider) == "bar 0 at 0+5, clump at 5+1"
  expect layout.draw_with_hits(wider, [0]).pins.is_empty()
}

test "a bar that another bar hides is pinned" {
  layout = layout_of([(-100_000, 5), (5, 500)])
  expect marks_of(layout, wide) == "bar 0 at 0+1, bar 1 at 0+50"
  expect layout.draw_with_hits(wide, [0, 1]).pins == [Pin { span: 0, row: 0, x: 0 }]
}

test "a bar is pinned if two clumps hide it between them, but not if one hides half" {
  layout = layout_of([(980, 980), (980, 1000), (1000, 1000)])
  expect marks_of(layout, wide) == "bar 1 at 98+2, clump at 98+1, clump at 99+1"
  expect layout.draw_with_hits(wide, [1]).pins == [Pin { span: 1, row: 0, x: 98 }]
  expect layout.draw_with_hits(wide, [0, 1, 2]).pins
    == [Pin { span: 0, row: 0, x: 98 }, Pin { span: 2, row: 0, x: 99 }]
  expect layout_of([(980, 980), (980, 1000)]).draw_with_hits(wide, [1]).pins.is_empty()
}

test "a bar is pinned if a clump has grown over it" {
  layout = layout_of([(975, 985), (991, 992), (992, 2000)])
  expect marks_of(layout, wide) == "bar 2 at 99+1, clump at 97+3"
  expect layout.spans_in(layout.draw(wide).clumps[0]) == [0, 1]
  expect layout.draw_with_hits(wide, [2]).pins == [Pin { span: 2, row: 0, x: 99 }]
}
