// Lists a clump with a layout other than the one that drew it, as a tooltip does after a fold.

import json { Json }
import spanstack { BadClump, Clump, Layout, Place, Span, View }

import ./helpers { layout_of, rows_of }
import /src/samples { Picks, Sketch, folds_of, trace_of }

const view = View { start: 0, end: 100, width: 10 }

// Returns none if the layout refuses the clump.
fn listed(layout: Layout, clump: Clump) -> List<Size>? {
  some(layout.spans_in(clump)) catch _ { none }
}

fn clump_in(row: Int, layout: Layout) -> Clump {
  layout.draw(view).clumps.first_where(clump => clump.row == row) else panic("that row has a clump")
}

test "a clump is refused while its track is folded, and listed again once it isn't" {
  var spans = List.filled(2, Span { start: 0, end: 1 })
  if each(false, true) { spans.push(Span { start: 0, end: 1, place: :on_track(1) }) }
  layout = Layout.new(spans)
  (clump, folded) = (clump_in(1, layout), layout.folded([0]))
  expect listed(layout, clump) == [1]
  expect listed(folded, clump) is none
  expect listed(folded.folded(), clump) == [1]
  expect listed(Layout.new([]), clump) is none
}

test "a clump is refused when a fold has swapped a span in its middle" {
  var spans = List.filled_by(9, at => Span {
    start: at / 3 * 2,
    end: at / 3 * 2 + 1,
    place: if at % 3 == 0 { Place.on_track(0) } else { Place.under(at - 1) },
  })

  spans.push(Span { start: 2, end: 3 })

  layout = Layout.new(spans)
  clump = clump_in(2, layout)
  expect listed(layout, clump) == [2, 5, 8]
  expect listed(layout.folded(indexes: [3]), clump) is none
}

test "a clump that was drawn before a span was added isn't given that span" {
  slivers: List<Span> = [Span { start: 500, end: 501 }, Span { start: 501, end: 502 }]
  stale = Layout.new(slivers).draw(View { start: 0, end: 1000, width: 100 }).clumps[0]
  layout = Layout.new(slivers + [Span { start: 0, end: 400 }])
  expect layout.spans_in(stale) fails BadClump {}
}

test "a clump that was drawn before a fold changed isn't given spans with other times" {
  unfolded = Layout.new([
    Span { start: 0, end: 900 },
    Span { start: 1, end: 2 },
    Span { start: 900, end: 901 },
  ])
  (folded, late) = (unfolded.folded([0]), View { start: 500, end: 1000, width: 100 })
  expect folded.spans_in(unfolded.draw(late).clumps[0]) fails BadClump {}
  expect unfolded.spans_in(folded.draw(late).clumps[0]) fails BadClump {}
}

test "a fold on another track refuses a clump, unless it tucks nothing" {
  layout = Layout.new(
    List.filled(2, Span { start: 0, end: 1 }) + [Span { start: 0, end: 1, place: :on_track(1) }]
  )
  clump = clump_in(1, layout)
  expect listed(layout.folded(indexes: [2]), clump) == [1]

  folded = layout.folded([1])
  expect rows_of(folded) == rows_of(layout) and listed(folded, clump) is none
}

test "another list of spans accepts a clump if those in its place have its times" {
  layout = layout_of([(0, 1), (1, 2)])
  [clump] = layout.draw(view).clumps else panic("there's one clump")
  expect listed(layout, clump) == [0, 1]
  expect listed(layout_of([(1, 2), (0, 1)]), clump) == [1, 0]
  expect listed(layout_of([(0, 1), (1, 3)]), clump) is none
}

data Tooltip { clump: Clump }

Tooltip is Json

test "a clump of a folded layout can be sent away, and listed when it comes back" {
  layout = Layout.new(List.filled(2, Span { start: 0, end: 1 })).folded([0])
  clump = clump_in(0, layout)
  expect listed(layout, json.decode<Tooltip>(json.encode(Tooltip { clump })).clump) == [0, 1]
}

// The spans of the next test all lie within these times.
type WindowStart = Int where 0 <= it <= 3

test "whatever is folded since, a clump gives its own spans or is refused" (
  sketches: List<Sketch>,
  seed: u8,
  picks: Picks,
  later_picks: Picks,
  window_start: WindowStart,
) {
  // With so few times, the span that a fold moves into another's place often looks just like it.
  spans = trace_of(sketches, seed)
    .map(each => Span { ..each, start: each.start % 3, end: each.start % 3 + each.end % 2 })

  (folds, later_folds) = (folds_of(spans, picks), folds_of(spans, later_picks))
  layout = Layout.new(spans).folded(folds.track_ids, folds.indexes)
  later = layout.folded(later_folds.track_ids, later_folds.indexes)
  restored = later.folded(folds.track_ids, folds.indexes)
  rebuilt = Layout.new(spans).folded(folds.track_ids.reversed(), folds.indexes.reversed())
  for clump in layout.draw(View { ..view, start: window_start }).clumps {
    counted = layout.spans_in(clump)
    if listed(later, clump) is some(indexes) { expect indexes == counted }
    expect listed(restored, clump) == counted and listed(rebuilt, clump) == counted
  }
}
