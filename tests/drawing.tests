// Which bars and clumps are drawn, and where they and their labels go.

import spanstack { Clump, Layout, Pin, Pixels, Span, View }

import ./helpers { clumps_of, covering, layout_of, loads_of, marks_of, members_of, whole }
import /src/samples { Picks, Rows, Sketch, Zoom, folds_of, trace_of }

// A request that makes a hundred short queries, and then one long call.
fn request() -> Layout {
  var spans: List<Span> = [Span { start: 0, end: 1000 }]
  for query in 0..100 {
    spans.push(Span { start: 4 * query, end: 4 * query + 3, place: :under(0) })
  }

  spans.push(Span { start: 500, end: 900, place: :under(0) })
  Layout.new(spans)
}

test "from afar, the queries are one clump" {
  drawing = request().draw(View { start: 0, end: 1000, width: 100 })
  expect drawing.bars.map(bar => (bar.span, bar.row, bar.pixels.x, bar.pixels.width))
    == [(0, 0, 0, 100), (101, 1, 50, 40)]
  expect drawing.clumps == [
    Clump {
      count: 100,
      row: 1,
      pixels: Pixels { x: 0, width: 40 },
      label: Pixels { x: 4, width: 32 },
      start: 0,
      end: 399,
      first: 0,
    },
  ]
}

test "up close they're bars, and the request's label stays in sight" {
  drawing = request().draw(View { start: 200, end: 210, width: 100 })
  expect drawing.bars.map(bar => bar.span) == [0, 51, 52, 53] and drawing.clumps.is_empty()
  expect drawing.bars[0].label == Pixels { x: 4, width: 92 }
  expect drawing.bars[3].pixels == Pixels { x: 80, width: 20 } and drawing.bars[3].label is none
}

test "bars go from top to bottom and from left to right, however their spans are listed" {
  layout = Layout.new([
    Span { start: 6, end: 8, place: :under(2) },
    Span { start: 1, end: 3, place: :under(3) },
    Span { start: 5, end: 9 },
    Span { start: 0, end: 4 },
  ])

  expect layout.draw(layout.overview(90)).bars.map(bar => bar.span) == [3, 2, 1, 0]
}

test "only the rows that are asked for are drawn, and they keep their numbers" {
  layout = Layout.new(List.filled(5, Span { start: 0, end: 9 }))
  all = layout.overview(100)
  expect layout.draw(View { ..all, first_row: 1, max_rows: 2 }).bars.map(bar => bar.row) == [1, 2]
  expect layout.draw(View { ..all, first_row: 3, max_rows: 9 }).bars.map(bar => bar.row) == [3, 4]
  expect layout.draw(View { ..all, first_row: 4 }).bars.map(bar => bar.row) == [4]
  expect layout.draw(View { ..all, first_row: 7 }).bars.is_empty()
  expect layout.draw(View { ..all, max_rows: 0 }).bars.is_empty()
}

test "a view's options decide which spans are bars, and which get labels" {
  (layout, plain) =
    (layout_of([(0, 40), (44, 48), (50, 100)]), View { start: 0, end: 100, width: 100 })
  expect marks_of(layout, plain) == "bar 0 at 0+40, bar 1 at 44+4, bar 2 at 50+50"
  expect layout.draw(plain).bars.map(bar => bar.label)
    == [some(Pixels { x: 4, width: 32 }), none, some(Pixels { x: 54, width: 42 })]

  fine = View { ..plain, label_padding: 0, min_label_width: 1, min_bar_width: 5 }
  expect marks_of(layout, fine) == "bar 0 at 0+40, bar 2 at 50+50, clump at 44+4"
  expect members_of(layout, fine) == [[1]]
  expect layout.draw(fine).clumps[0].label == Pixels { x: 44, width: 4 }

  coarse = View { ..fine, min_bar_width: 41 }
  expect marks_of(layout, coarse) == "bar 2 at 50+50, clump at 0+48"
  expect members_of(layout, coarse) == [[0, 1]]
}

test "a row can have as many marks as its limit allows" {
  // Bars that are just wide enough, with an instant between each two, and one cut off at each edge.
  var spans = List<Span>()
  for at in 0..12 {
    start = 10 * at - 9
    spans.extend([Span { start, end: start + 10 }, Span { start, end: start }])
  }

  drawing = Layout.new(spans).draw(View { start: 0, end: 102, width: 21 })
  expect drawing.bars.size + drawing.clumps.size == 2 * (21 / 2) + 3
}

// Counts the pixels that end by a time. It doesn't divide, as the code and the model both do.
fn pixels_over_by(time: Int, zoom: Zoom) -> Int {
  pixel_ends = List.filled_by(zoom.width, x => zoom.start * zoom.width + (x + 1) * zoom.length)
  pixel_ends.count(edge => edge <= time * zoom.width)
}

// Finds a mark's place by counting the pixels that are over by its spans' starts, and by their
// ends.
fn expect_placed(pixels: Pixels, label: Pixels?, members: [Span], zoom: Zoom) {
  var left = Int(zoom.width), right = 0
  for each in members {
    first = min(pixels_over_by(each.start, zoom), zoom.width - 1)
    left = min(left, first)
    right = max(right, max(pixels_over_by(each.end, zoom), first + 1))
  }

  expect pixels == Pixels { x: left, width: right - left }
  if right - left >= 4 {
    expect label == Pixels { x: left + 1, width: right - left - 2 }
  } else {
    expect label is none
  }
}

test "marks and labels are where their times put them" (
  sketches: List<Sketch>,
  seed: u8,
  zoom: Zoom,
) {
  spans = trace_of(sketches, seed)
  layout = Layout.new(spans)
  drawing = layout.draw(zoom.view())
  for bar in drawing.bars {
    expect_placed(bar.pixels, bar.label, [spans[bar.span]], zoom)
  }

  for clump in drawing.clumps {
    members = layout.spans_in(clump).map(index => spans[index])
    expect members.first()?.start == clump.start and members.last()?.end == clump.end
    expect_placed(clump.pixels, clump.label, members, zoom)
  }
}

test "a row has few marks, and two only share a lone pixel or the one that a clump grew by" (
  sketches: List<Sketch>,
  seed: u8,
  zoom: Zoom,
) {
  layout = Layout.new(trace_of(sketches, seed))
  drawing = layout.draw(zoom.view())
  for row in 0..layout.row_count() {
    // Each mark has its pixels, and whether they go past its rounded end.
    marks = drawing.bars.filter(bar => bar.row == row).map(bar => (bar.pixels, false))
      + drawing.clumps.filter(clump => clump.row == row).map(clump => {
        (clump.pixels, clump.pixels.x + clump.pixels.width > pixels_over_by(clump.end, zoom))
      })

    expect marks.size <= 2 * (zoom.width / zoom.min_bar_width) + 3
    for at, (a, has_a_grown) in marks {
      expect a.x + a.width <= zoom.width
      for (b, has_b_grown) in marks[..at] {
        overlap = min(a.x + a.width, b.x + b.width) - max(a.x, b.x)
        may_share = min(a.width, b.width) == 1 or if a.x < b.x { has_a_grown } else { has_b_grown }
        expect overlap <= Int(may_share)
      }
    }
  }
}

// The rest are about the extra pixel that a clump takes when a span starts where its end falls.

test "a clump takes the pixel that its end falls in, if a span starts there" {
  layout = Layout.new([Span { start: 0, end: 11 }, Span { start: 11, end: 12 }])
  drawing = layout.draw_with_hits(View { ..whole, width: 20 }, [1])
  expect drawing.clumps.map(clump => clump.pixels) == [Pixels { x: 0, width: 2 }]
  expect drawing.pins == [Pin { span: 1, row: 0, x: 1 }]
}

test "a clump reaches the pin of its last span" {
  layout = layout_of([(0, 9), (11, 12), (12, 100)])
  drawing = layout.draw_with_hits(View { start: 0, end: 100, width: 10 }, [1, 2])
  expect drawing.clumps.map(clump => (layout.spans_in(clump), clump.start, clump.end, clump.pixels))
    == [([0, 1], 0, 12, Pixels { x: 0, width: 2 })]
  expect drawing.bars.map(bar => (bar.span, bar.pixels)) == [(2, Pixels { x: 1, width: 9 })]
  expect drawing.pins == [Pin { span: 1, row: 0, x: 1 }]
}

test "a clump reaches the load of its last span, and grows only if that needs it" {
  view = View { start: 0, end: 100, width: 10 }
  late = Layout.new([Span { start: 0, end: 9 }, Span { start: 21, end: 29 }]).folded([0])
  expect clumps_of(late, view) == ["row 0: 2 of 2 tucked, 0..29 at 0+3"]
  expect loads_of(late, view) == ["row 0: 1 at 0+1", "row 0: 1 at 2+1"]

  early = Layout.new([Span { start: 0, end: 9 }, Span { start: 19, end: 29 }]).folded([0])
  expect clumps_of(early, view) == ["row 0: 2 of 2 tucked, 0..29 at 0+2"]
}

test "a label follows a clump that grew, as in the README's first example" {
  var spans: List<Span> = [Span { start: 0, end: 10_000 }]
  for query in 0..1000 {
    spans.push(Span { start: 5 * query, end: 5 * query + 4, place: :under(0) })
  }

  layout = Layout.new(spans)
  expect clumps_of(layout, layout.overview(800)) == ["row 1: 0 of 1000 tucked, 0..4999 at 0+400"]
  expect layout.draw(layout.overview(800)).clumps[0].label == Pixels { x: 4, width: 392 }
}

test "a clump covers the pins and the load of all its spans" (
  sketches: List<Sketch>,
  seed: u8,
  picks: Picks,
  zoom: Zoom,
  rows: Rows,
) {
  (spans, view) = (trace_of(sketches, seed), zoom.view(rows))
  folds = folds_of(spans, picks)
  layout = Layout.new(spans).folded(folds.track_ids, folds.indexes)
  clumps = layout.draw(view).clumps
  for clump in clumps {
    hits: List<Int> = layout.spans_in(clump).map(index => index)
    expect layout.draw_with_hits(view, hits).pins.all(pin => covering(pin.x, [clump.pixels]) == 1)
  }

  for stretch in layout.load(view) {
    drawn = clumps.filter(clump => clump.row == stretch.row).map(clump => clump.pixels)
    for x in stretch.pixels.x..stretch.pixels.x + stretch.pixels.width {
      expect covering(x, drawn) > 0
    }
  }
}
