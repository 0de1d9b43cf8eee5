// Stacks nested and concurrent time spans into rows, and merges those that are too thin to see.
//
// Make a Layout once, and draw it again for each zoom or pan.

pub module

part proofs/spanstack

import ./src/entry { Entry }
import ./src/packing
import ./src/row { Row, Run, are_apart, is_right_kind, is_whole, runs_holding, spread_at }
import ./src/span { are_good }
import ./src/view { Scale, label_within }

pub type Span = span.Span
pub type Place = span.Place
pub type BadSpan = span.BadSpan
pub type Track = packing.Track
pub type View = view.View
pub type BadView = view.BadView
pub type Pixels = view.Pixels
pub type Width = view.Width

// A span that's wide enough to see. `span` is its index in the list that the layout was made from,
// `pixels` is its visible part, and `label` is the room for text there.
pub data Bar { span: Size, row: Size, pixels: Pixels, label: Pixels? }

// One or more slivers in a row, with no bar or visible gap between them. It counts only those in
// the window. `start` and `end` are their times, and `first` is the first one's position in its
// row.
pub data Clump {
  count: Size,
  row: Size,
  pixels: Pixels,
  label: Pixels?,
  start: Int,
  end: Int,
  first: Size,
}

// Both lists go from top to bottom, and from left to right in each row.
pub data Drawing { bars: List<Bar>, clumps: List<Clump> }

// `spans` is the list that it was made from, and `tucked` says whether each of them is tucked. Only
// claims can read those, and they take no memory.
pub type Layout {
  pub readonly tracks: List<Track>,
  spans: ProofOnly<List<Span>>,
  tucked: ProofOnly<List<Bool>>,
  row_by_span: List<Size>,
  rows: List<Row>,
}
  claim are_filed(@rows, @spans, @row_by_span)

// Gives each span its row for good. The spans can be in any order.
pub fn Layout.new(spans: [Span]) -> Layout fails BadSpan {
  // Good spans are accepted, and a refusal names a span that's at fault.
  claim succeeds == are_good(spans)
  claim if fails problem { problem.is_true_of(spans) }

  claim if succeeds { result.spans == spans and not result.tucked.has(true) }

  // No list of spans can crash or hang it. Its one recursion goes down a tree of at most 49 levels.
  claim never panics except ["deep recursion"]
  claim terminates

  // A child is below its parent.
  claim if succeeds {
    every index, each in spans {
      if each.place is :under(parent) {
        result.row_of(index) is some(row) and result.row_of(parent) is some(above) and row > above
      }
    }
  }

  // Two spans in one row never overlap.
  claim if succeeds {
    packing.never_overlap(spans, result.row_by_span, result.tucked)
  }

  // A family stays together, on its root's track.
  claim if succeeds {
    packing.families_stay_together(spans, result.row_by_span, result.tucked)
  }

  claim if succeeds {
    packing.are_on_their_tracks(spans, result.row_by_span, result.tracks)
  }

  claim if succeeds { packing.are_in_order(result.tracks, result.row_count()) }

  // There are never more rows than spans.
  claim if succeeds { result.row_count() <= spans.size }

  packed = packing.pack(spans)
  rows = rows_of(spans, packed.row_by_span, proof_only(packed.tucked), packed.row_count)
  Layout {
    tracks: packed.tracks,
    spans: proof_only(spans),
    tucked: proof_only(packed.tucked),
    row_by_span: packed.row_by_span,
    rows,
  }
}

fn rows_of(
  spans: [Span],
  row_by_span: [Size],
  tucked: ProofOnly<List<Bool>>,
  row_count: Size,
) -> List<Row> {
  proved require are_good(spans) and packing.never_overlap(spans, row_by_span, tucked)
  proved require row_count <= spans.size and every row in row_by_span { row < row_count }
  claim result.size == row_count and are_filed(result, spans, row_by_span)

  var unsorted = List.filled(row_count, List<Entry>())
  for index, each in spans {
    invariant every number, entries in unsorted {
      are_apart(entries) and is_row_of(entries, number, spans[..index], row_by_span)
    }

    unsorted[row_by_span[index]].push(Entry { span: index, start: each.start, end: each.end })
  }

  var rows = List<Row>()
  for entries in take unsorted {
    invariant every number, row in rows {
      row.entries.all_distinct(entry => entry.span)
        and is_row_of(row.entries, number, spans, row_by_span)
    }

    rows.push(Row.new(entries))
  }

  rows
}

pub fn Layout.row_count(self) -> Size { @rows.size }

// Returns the row of the span at an index, or none if there's no such span. The top row is 0.
pub fn Layout.row_of(self, index: Int) -> Size? {
  claim result == if 0 <= index < @spans.size { some(@row_by_span[index]) } else { none }

  try @row_by_span.get(index)
}

// Returns a view that's just long enough to show every span.
pub fn Layout.overview(self, width: Int) -> View {
  claim never panics
  claim result.start < result.end and result == View { start: result.start, end: result.end, width }
  claim every index, each in @spans {
    result.has_row(@row_by_span[index]) and result.start <= each.start and each.end <= result.end
  }

  // It's no longer than the trace, unless that takes no time.
  claim result.end - result.start == 1
    or ((any each in @spans { each.start == result.start })
      and any each in @spans { each.end == result.end })

  start = @rows.filter_map(row => row.entries.first()?.start).min() else 0
  end = @rows.filter_map(row => row.entries.last()?.end).max() else 0
  prove every index, each in @spans { start <= each.start and each.end <= end } by {
    spec row = @rows[@row_by_span[index]]
    prove row.entries.first() is some(first) and first.start <= each.start and start <= first.start

    // The same goes for the row's other end.
    prove row.entries.last() is some(last) and each.end <= last.end and last.end <= end
  }

  prove every row in @rows {
    every entry in row.entries {
      any each in @spans { each.start == entry.start and each.end == entry.end }
    }
  }

  if start < end { return View { start, end, width } }

  // A window can't be empty, so a trace that takes no time gets one unit.
  if end < Int.max_value() {
    View { start, end: end + 1, width }
  } else {
    View { start: start - 1, end, width }
  }
}

// Returns what to draw. The time that it takes follows the rows that are asked for and the size of
// the drawing. It barely depends on how many spans are in each clump, or out of view.
pub fn Layout.draw(self, view: View) -> Drawing fails BadView {
  claim fails == (view.end <= view.start or view.width < 1)
  claim if fails problem { problem.is_true_of(view) }
  claim never panics
  claim terminates

  // Each span in view is one bar if it's wide enough to see, and otherwise is in one clump. No
  // other span is in either.
  claim if succeeds {
    every index, each in @spans {
      @is_shown(
        index,
        view.has_row(@row_by_span[index]) and view.has_time(each.start, each.end),
        view,
        result,
      )
    }
  }

  // Whatever the view, each span is in its own row, and each label is within what's visible.
  claim if succeeds {
    every bar in result.bars {
      @row_of(bar.span) == bar.row and is_in_sight(bar.pixels, bar.label, view)
    }
  }

  claim if succeeds {
    every clump in result.clumps {
      @is_in_own_row(clump) and is_in_sight(clump.pixels, clump.label, view)
    }
  }

  // Each bar and clump is where its spans' times put it, and so is its label.
  claim if succeeds {
    every bar in result.bars { @places_bar(bar, view) }
  }

  claim if succeeds {
    every clump in result.clumps { @places_clump(clump, view) }
  }

  // Slivers merge unless a bar or a visible gap is between them.
  claim if succeeds {
    every clump in result.clumps { @is_whole(clump, view) }
  }

  // `spans_in` accepts every clump.
  claim if succeeds {
    every clump in result.clumps { @matches(clump) }
  }

  // However many spans a row has, it has few bars and clumps.
  claim if succeeds {
    every row in 0..@rows.size {
      result.marks_in(row) <= 2 * (view.width / view.min_bar_width) + 3
    }
  }

  // Both lists go from top to bottom, and from left to right in each row.
  claim if succeeds { @is_in_order(result) }

  scale = Scale.new(view)
  var drawing = Drawing { bars: [], clumps: [] }
  end_row = min(view.first_row + (view.max_rows else @rows.size), @rows.size)
  for row in view.first_row..end_row {
    // The rows above this one are drawn, and nothing else is.
    invariant @are_right(drawing, view) and @stops_by(drawing, row, 0)
    invariant every other in 0..@rows.size {
      drawing.marks_in(other)
        <= if other < row { 2 * (view.width / view.min_bar_width) + 3 } else { 0 }
    }

    invariant every index, each in @spans {
      @is_shown(
        index,
        view.first_row <= @row_by_span[index] < row and view.has_time(each.start, each.end),
        view,
        drawing,
      )
    }

    @draw_row(row, view, scale, edit drawing)
  }

  drawing
}

fn Layout.draw_row(self, row: Size, view: View, scale: Scale, edit drawing: Drawing) {
  proved require row < @rows.size and scale.is_of(view) and @are_right(drawing, view)
  proved require @stops_by(drawing, row, 0)
  claim @are_right(drawing, view) and @stops_by(drawing, row + 1, 0)
  claim every other in 0..@rows.size {
    drawing.marks_in(other) - (old drawing).marks_in(other)
      <= if other == row { 2 * (view.width / view.min_bar_width) + 3 } else { 0 }
  }

  claim every index, each in @spans {
    @adds(
      index,
      Int(@row_by_span[index] == row and view.has_time(each.start, each.end)),
      view,
      old drawing,
      drawing,
    )
  }

  runs = @rows[row].runs(scale, view.min_bar_width)
  for done, run in runs {
    invariant @are_right(drawing, view) and @stops_by(drawing, row, runs[..done].last()?.to else 0)
    invariant every other in 0..@rows.size {
      drawing.marks_in(other) == (old drawing).marks_in(other) + if other == row { done } else { 0 }
    }

    invariant every index in 0..@spans.size {
      @adds(index, @times_in(runs[..done], row, index), view, old drawing, drawing)
    }

    @draw_run(run, row, view, scale, edit drawing)
  }

  proof row_is_shown(self, row, runs, view, scale)
}

fn Layout.draw_run(self, run: Run, row: Size, view: View, scale: Scale, edit drawing: Drawing) {
  proved require row < @rows.size and scale.is_of(view) and @are_right(drawing, view)
  proved require is_right_kind(run, @rows[row].entries, scale, view.min_bar_width)
  proved require run.is_bar or is_whole(run, @rows[row].entries, scale, view.min_bar_width)
  proved require @stops_by(drawing, row, run.from)
  claim @are_right(drawing, view) and @stops_by(drawing, row, run.to)
  claim every other in 0..@rows.size {
    drawing.marks_in(other) == (old drawing).marks_in(other) + Int(other == row)
  }

  claim every index in 0..@spans.size {
    @adds(index, Int(@is_among(index, row, run.from, run.to)), view, old drawing, drawing)
  }

  entries = @rows[row].entries
  (start, end) = (entries[run.from].start, entries[run.to - 1].end)
  pixels = scale.pixels(start, end)
  label = label_within(pixels, view)
  if run.is_bar {
    drawing.bars.push(Bar { span: entries[run.from].span, row, pixels, label })
  } else {
    count = run.to - run.from
    clump = Clump { count, row, pixels, label, start, end, first: run.from }
    proof clump_is_whole(self, clump, run, view, scale)
    drawing.clumps.push(clump)
  }
}

// Returns the indexes of the spans that a clump counts, earliest first. The clump has to be one
// that this layout drew.
pub fn Layout.spans_in(self, clump: Clump) -> List<Size> {
  require @matches(clump)
  claim result.size == clump.count and every index in result { @row_of(index) == clump.row }
  claim never panics
  claim result.all_distinct(index => index)
  claim every at in 1..result.size { @spans[result[at - 1]].end <= @spans[result[at]].start }
  claim every index in 0..@spans.size { result.has(index) == @counts(clump, index) }

  // Wherever the clump came from, the spans that are listed take just the time that it shows.
  claim result.first() is some(first) and @spans[first].start == clump.start
  claim result.last() is some(last) and @spans[last].end == clump.end

  @rows[clump.row].entries[clump.first..clump.first + clump.count].map(entry => entry.span)
}

// True if the spans at a clump's position start and end when it does. The position alone could name
// other spans, if the clump is from an older layout.
fn Layout.matches(self, clump: Clump) -> Bool {
  clump.count > 0
    and @rows.get(clump.row) is some(row)
    and row.entries.get(clump.first)?.start == clump.start
    and row.entries.get(clump.first + clump.count - 1)?.end == clump.end
}

// The claims above are written in these terms.

// Each span is filed once, in its own row and with its own times.
spec fn are_filed(rows: [Row], spans: [Span], row_by_span: [Size]) -> Bool {
  row_by_span.size == spans.size
    and (every row in row_by_span { row < rows.size })
    and every number, row in rows {
      row.entries.all_distinct(entry => entry.span)
        and is_row_of(row.entries, number, spans, row_by_span)
    }
}

spec fn is_row_of(entries: [Entry], row: Int, spans: [Span], row_by_span: [Size]) -> Bool {
  spans.size <= row_by_span.size
    and (every entry in entries {
      entry.span < spans.size
        and row_by_span[entry.span] == row
        and entry.start == spans[entry.span].start
        and entry.end == spans[entry.span].end
    })
    and every index in 0..spans.size {
      if row_by_span[index] == row {
        any entry in entries { entry.span == index }
      }
    }
}

// True if a span is drawn just once, in the way that its width calls for, or if it isn't in view,
// isn't drawn at all.
spec fn Layout.is_shown(self, index: Int, is_in_view: Bool, view: View, drawing: Drawing) -> Bool {
  require 0 <= index < @spans.size

  is_wide = view.can_see(@spans[index].end - @spans[index].start)
  drawing.bars.count(bar => bar.span == index) == Int(is_in_view and is_wide)
    and drawing.clumps.count(clump => @counts(clump, index)) == Int(is_in_view and not is_wide)
}

// True if `spans_in` lists this span for the clump.
spec fn Layout.counts(self, clump: Clump, index: Int) -> Bool {
  @is_among(index, clump.row, clump.first, clump.first + clump.count)
}

spec fn Layout.is_among(self, index: Int, row: Int, from: Int, to: Int) -> Bool {
  0 <= row < @rows.size
    and any at, entry in @rows[row].entries { from <= at < to and entry.span == index }
}

spec fn Layout.is_in_own_row(self, clump: Clump) -> Bool {
  clump.row < @rows.size
    and clump.first + clump.count <= @rows[clump.row].entries.size
    and every at in clump.first..clump.first + clump.count {
      @row_of(@rows[clump.row].entries[at].span) == clump.row
    }
}

spec fn Layout.places_bar(self, bar: Bar, view: View) -> Bool {
  @spans.get(bar.span) is some(each)
    and view.puts_at(each.start, each.end, bar.pixels)
    and view.is_label_of(bar.label, bar.pixels)
}

spec fn Layout.places_clump(self, clump: Clump, view: View) -> Bool {
  @is_in_own_row(clump)
    and clump.count > 0
    and clump.start == @member(clump, 0).start
    and clump.end == @member(clump, clump.count - 1).end
    and view.puts_at(clump.start, clump.end, clump.pixels)
    and view.is_label_of(clump.label, clump.pixels)
}

// One of the spans that a clump counts.
spec fn Layout.member(self, clump: Clump, at: Int) -> Span {
  require @is_in_own_row(clump), 0 <= at < clump.count

  @spans[@rows[clump.row].entries[clump.first + at].span]
}

// True if no visible gap is inside a clump, and the next span in its row couldn't join it.
spec fn Layout.is_whole(self, clump: Clump, view: View) -> Bool {
  if not @is_in_own_row(clump) { return false }
  entries = @rows[clump.row].entries
  (every at in 1..clump.count {
    not view.can_see(@member(clump, at).start - @member(clump, at - 1).end)
  })
    and if entries.get(clump.first + clump.count) is some(next) {
      not view.has_time(next.start, next.end)
        or view.can_see(next.end - next.start)
        or view.can_see(next.start - clump.end)
    } else {
      true
    }
}

spec fn Drawing.marks_in(self, row: Int) -> Int {
  @bars.count(bar => bar.row == row) + @clumps.count(clump => clump.row == row)
}

spec fn Layout.is_in_order(self, drawing: Drawing) -> Bool {
  (every at in 1..drawing.bars.size { @is_before(drawing.bars[at - 1], drawing.bars[at]) })
    and every at in 1..drawing.clumps.size { drawing.clumps[at - 1].is_before(drawing.clumps[at]) }
}

spec fn Layout.is_before(self, a: Bar, b: Bar) -> Bool {
  a.row < b.row
    or (a.row == b.row
      and max(a.span, b.span) < @spans.size
      and @spans[a.span].end <= @spans[b.span].start)
}

spec fn Clump.is_before(self, other: Clump) -> Bool {
  @row < other.row or (@row == other.row and @end <= other.start)
}

spec fn is_in_sight(pixels: Pixels, label: Pixels?, view: View) -> Bool {
  pixels.x + pixels.width <= view.width and (label else pixels).is_within(pixels)
}
