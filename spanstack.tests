import ./src/samples { Sketch, Zoom, trace_of }

// A request that makes a hundred short queries, and then one long call.
fn request() -> Layout {
  var spans: List<Span> = [Span { start: 0, end: 1000 }]
  for query in 0..100 {
    spans.push(Span { start: 4 * query, end: 4 * query + 3, place: :under(0) })
  }

  spans.push(Span { start: 500, end: 900, place: :under(0) })
  Layout.new(spans)
}

test "from afar, the queries are one clump" {
  drawing = request().draw(View { start: 0, end: 1000, width: 100 })
  expect drawing.bars.map(bar => (bar.span, bar.row, bar.pixels.x, bar.pixels.width))
    == [(0, 0, 0, 100), (101, 1, 50, 40)]
  expect drawing.clumps == [
    Clump {
      count: 100,
      row: 1,
      pixels: Pixels { x: 0, width: 40 },
      label: Pixels { x: 4, width: 32 },
      start: 0,
      end: 399,
      first: 0,
    },
  ]
}

test "up close they're bars, and the request's label stays in sight" {
  drawing = request().draw(View { start: 200, end: 210, width: 100 })
  expect drawing.bars.map(bar => bar.span) == [0, 51, 52, 53] and drawing.clumps.is_empty()
  expect drawing.bars[0].label == Pixels { x: 4, width: 92 }
  expect drawing.bars[3].pixels == Pixels { x: 80, width: 20 } and drawing.bars[3].label is none
}

test "bars go from top to bottom and from left to right, however their spans are listed" {
  layout = Layout.new([
    Span { start: 6, end: 8, place: :under(2) },
    Span { start: 1, end: 3, place: :under(3) },
    Span { start: 5, end: 9 },
    Span { start: 0, end: 4 },
  ])

  expect layout.draw(layout.overview(90)).bars.map(bar => bar.span) == [3, 2, 1, 0]
}

test "only the rows that are asked for are drawn, and they keep their numbers" {
  layout = Layout.new(List.filled(5, Span { start: 0, end: 9 }))
  whole = layout.overview(100)
  expect layout.draw(View { ..whole, first_row: 1, max_rows: 2 }).bars.map(bar => bar.row) == [1, 2]
  expect layout.draw(View { ..whole, first_row: 3, max_rows: 9 }).bars.map(bar => bar.row) == [3, 4]
  expect layout.draw(View { ..whole, first_row: 4 }).bars.map(bar => bar.row) == [4]
  expect layout.draw(View { ..whole, first_row: 7 }).bars.is_empty()
  expect layout.draw(View { ..whole, max_rows: 0 }).bars.is_empty()
}

test "a clump that was drawn before a span was added isn't given that span" {
  slivers: List<Span> = [Span { start: 500, end: 501 }, Span { start: 501, end: 502 }]
  stale = Layout.new(slivers).draw(View { start: 0, end: 1000, width: 100 }).clumps[0]
  layout = Layout.new(slivers + [Span { start: 0, end: 400 }])
  expect layout.spans_in(stale) fails BadClump {}
}

test "a clump that was drawn before a fold changed isn't given spans with other times" {
  unfolded = Layout.new([
    Span { start: 0, end: 900 },
    Span { start: 1, end: 2 },
    Span { start: 900, end: 901 },
  ])
  (folded, view) = (unfolded.folded([0]), View { start: 500, end: 1000, width: 100 })
  expect folded.spans_in(unfolded.draw(view).clumps[0]) fails BadClump {}
  expect unfolded.spans_in(folded.draw(view).clumps[0]) fails BadClump {}
}

test "an overview runs from the first start to the last end" {
  layout = Layout.new([Span { start: 3, end: 5 }, Span { start: -2, end: 9, place: :under(0) }])
  expect layout.overview(80) == View { start: -2, end: 9, width: 80 }
}

test "a trace that takes no time has an overview" {
  time = each(Int.min_value(), 0, Int.max_value())
  layout = Layout.new(List.filled(3, Span { start: time, end: time }))
  expect layout.draw(layout.overview(10)).clumps.map(clump => clump.count) == [3]
}

test "an overview shows every span" (sketches: List<Sketch>, seed: u8, width: Width) {
  layout = Layout.new(trace_of(sketches, seed))
  drawing = layout.draw(layout.overview(width))
  expect drawing.bars.size + drawing.clumps.sum(clump => clump.count) == sketches.size
}

test "a layout may have no spans" {
  layout = Layout.new([])
  expect layout.row_count() == 0 and layout.tracks.is_empty() and layout.row_of(0) is none
  expect layout.draw(View { start: 0, end: 1, width: 1 }) == Drawing { bars: [], clumps: [] }
}

test "the defaults are those in the README" {
  expect Span { start: 0, end: 1 }.place == :on_track(0)

  plain = View { start: 0, end: 1, width: 1 }
  expect plain.first_row == 0 and plain.max_rows is none
  expect (plain.min_bar_width, plain.label_padding, plain.min_label_width) == (2, 4, 16)
}

test "a refusal says what's wrong" {
  expect "{BadSpan.ends_before_start(3)}" == "span 3 ends before it starts"
  expect "{BadSpan.missing_parent(3)}" == "the parent of span 3 isn't in the list"
  expect "{BadSpan.circular_parents(3)}" == "the ancestors of span 3 go in a circle"
  expect "{BadFold.missing_track(3)}" == "there's no track 3 to fold"
  expect "{BadFold.missing_span(3)}" == "there's no span 3 to fold"
  expect "{BadHit.missing_hit(3)}" == "there's no span 3 to point out"
  expect "{BadClump {}}" == "this clump was drawn by another layout"
  expect "{BadView.empty_window}" == "the window has to end after it starts"
  expect "{BadView.no_width}" == "the drawing has to be at least one pixel wide"
}

test "a row has few marks, and two only share a lone pixel or the one that a clump grew by" (
  sketches: List<Sketch>,
  seed: u8,
  zoom: Zoom,
) {
  layout = Layout.new(trace_of(sketches, seed))
  drawing = layout.draw(zoom.view())
  for row in 0..layout.row_count() {
    // Each mark has its pixels, and whether they go past its rounded end.
    marks = drawing.bars.filter(bar => bar.row == row).map(bar => (bar.pixels, false))
      + drawing.clumps.filter(clump => clump.row == row).map(clump => {
        (clump.pixels, clump.pixels.x + clump.pixels.width > zoom.pixels_over_by(clump.end))
      })

    expect marks.size <= 2 * (zoom.width / zoom.min_bar_width) + 3
    for at, (a, has_a_grown) in marks {
      expect a.x + a.width <= zoom.width
      for (b, has_b_grown) in marks[..at] {
        overlap = min(a.x + a.width, b.x + b.width) - max(a.x, b.x)
        may_share = min(a.width, b.width) == 1 or if a.x < b.x { has_a_grown } else { has_b_grown }
        expect overlap <= Int(may_share)
      }
    }
  }
}

test "a row can have as many marks as its limit allows" {
  // Bars that are just wide enough, with an instant between each two, and one cut off at each edge.
  var spans = List<Span>()
  for at in 0..12 {
    start = 10 * at - 9
    spans.extend([Span { start, end: start + 10 }, Span { start, end: start }])
  }

  drawing = Layout.new(spans).draw(View { start: 0, end: 102, width: 21 })
  expect drawing.bars.size + drawing.clumps.size == 2 * (21 / 2) + 3
}

fn Zoom.pixels_over_by(self, time: Int) -> Int {
  pixel_ends = List.filled_by(@width, x => @start * @width + (x + 1) * @length)
  pixel_ends.count(edge => edge <= time * @width)
}

// Finds a mark's place by counting the pixels that are over by its spans' starts, and by their
// ends.
fn expect_placed(pixels: Pixels, label: Pixels?, members: [Span], zoom: Zoom) {
  var left = Int(zoom.width), right = 0
  for each in members {
    first = min(zoom.pixels_over_by(each.start), zoom.width - 1)
    left = min(left, first)
    right = max(right, max(zoom.pixels_over_by(each.end), first + 1))
  }

  expect pixels == Pixels { x: left, width: right - left }
  if right - left >= 4 {
    expect label == Pixels { x: left + 1, width: right - left - 2 }
  } else {
    expect label is none
  }
}

test "marks and labels are where their times put them" (
  sketches: List<Sketch>,
  seed: u8,
  zoom: Zoom,
) {
  spans = trace_of(sketches, seed)
  layout = Layout.new(spans)
  drawing = layout.draw(zoom.view())
  for bar in drawing.bars {
    expect_placed(bar.pixels, bar.label, [spans[bar.span]], zoom)
  }

  for clump in drawing.clumps {
    members = layout.spans_in(clump).map(index => spans[index])
    expect members.first()?.start == clump.start and members.last()?.end == clump.end
    expect_placed(clump.pixels, clump.label, members, zoom)
  }
}
