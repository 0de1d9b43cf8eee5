// Stacks nested and concurrent time spans into rows, and merges those that are too thin to see.
//
// Make a Layout once, and draw it again for each zoom or pan. Folding it gives another Layout.

pub module

part proofs/spanstack

import ./src/entry { Entry, reach_at }
import ./src/folds { Stamp, are_tucked_by, digests_collide, stamp_of }
import ./src/load { are_in_reading_order, has_right_load, leave_none_out, stretches_of }
import ./src/marks { barely_overlap, limit_of }
import ./src/packing
import ./src/pins { hidden_bars, is_in_view, pins_of, shows_bar_of, starts_at }
import ./src/row {
  Row, Run, are_apart, is_right_kind, is_longest_run, keeps_to_window, runs_holding, spread_at,
}
import ./src/span { are_good }
import ./src/view { Scale, label_within, later_is_further_right }

pub type Span = span.Span
pub type Place = span.Place
pub type BadSpan = span.BadSpan
pub type BadFold = folds.BadFold
pub type Track = packing.Track
pub type View = view.View
pub type BadView = view.BadView
pub type Pixels = view.Pixels
pub type Bar = marks.Bar
pub type Clump = marks.Clump
pub type Stretch = load.Stretch
pub type Pin = pins.Pin
pub type BadHit = pins.BadHit
pub type Width = view.Width

// A clump can't be listed by a layout with other spans or other folds.
pub data BadClump {}

BadClump is Shown {
  fn text(self) -> Text { "this clump was drawn by another layout" }
}

// Each list goes from top to bottom, and from left to right in each row.
pub data Drawing { bars: List<Bar>, clumps: List<Clump>, pins: List<Pin> = [] }

// `spans` is the list that it was made from, which the layouts that are folded from it share.
// `tucked` says whether each of them is tucked.
pub type Layout {
  pub readonly tracks: List<Track>,
  spans: Frozen<List<Span>>,
  tucked: List<Bool>,
  stamp: Stamp?,
  row_by_span: List<Size>,
  rows: List<Row>,
}
  claim @stamp == stamp_of(@tucked)
  claim are_filed(@rows, @spans, @row_by_span, @tucked)
  claim are_good(@spans) and packing.are_in_order(@tracks, @rows.size)

// Gives each span its row, with nothing folded. The spans can be in any order.
pub fn Layout.new(spans: [Span]) -> Layout fails BadSpan {
  // Good spans are accepted, and a refusal names a span that's at fault.
  claim succeeds == are_good(spans)
  claim if fails problem { problem.is_true_of(spans) }

  claim if succeeds { result.spans == spans and not result.tucked.has(true) }

  // It's the layout that folding nothing gives.
  claim if succeeds { identical(result, Layout.pack(result.spans, [], [])) }

  // No list of spans can crash or hang it. Its one recursion goes down a tree of at most 49 levels.
  claim never panics except ["deep recursion"]
  claim terminates

  // A child is below its parent, spans in a row never overlap, and a family stays together.
  claim if succeeds { result.is_well_packed() }

  Layout.pack(Frozen.of(copy spans), [], [])
}

// Returns a layout of the same spans, with just these tracks and the spans at these indexes folded.
pub fn Layout.folded(self, track_ids: [Int] = [], indexes: [Int] = []) -> Layout fails BadFold {
  // Only an id or an index that names nothing is refused, and the refusal says which.
  claim succeeds
    == ((every id in track_ids { @has_track(id) })
      and every index in indexes { 0 <= index < @spans.size })
  claim if fails problem {
    match problem {
      :missing_track(id) => track_ids.has(id) and not @has_track(id)
      :missing_span(index) => indexes.has(index) and not (0 <= index < @spans.size)
    }
  }

  claim never panics except ["deep recursion"]
  claim terminates

  // These folds alone decide which spans are tucked.
  claim if succeeds {
    result.spans == @spans and are_tucked_by(result.tucked, @spans, track_ids, indexes)
  }

  // Nothing in the answer comes from the folds that this layout has.
  claim if succeeds { identical(result, Layout.pack(@spans, track_ids, indexes)) }

  // A folded track takes one row.
  claim if succeeds {
    every track in result.tracks {
      if track_ids.has(track.id) { track.row_count <= 1 }
    }
  }

  // The rules on `Layout.new` hold too, and only tucked spans are excused from any.
  claim if succeeds { result.is_well_packed() }

  if track_ids.filter(id => not @has_track(id)).min() is some(id) { fail :missing_track(id) }
  if @lowest_missing(indexes) is some(index) { fail :missing_span(index) }

  Layout.pack(@spans, track_ids, indexes) catch _ { panic("these spans were accepted before") }
}

fn Layout.has_track(self, id: Int) -> Bool {
  claim result == any track in @tracks { track.id == id }

  @tracks.get(@tracks.partition_point(track => track.id < id))?.id == id
}

// Returns the lowest of these indexes that has no span.
fn Layout.lowest_missing(self, indexes: [Int]) -> Int? {
  indexes.filter(index => not (0 <= index < @spans.size)).min()
}

fn Layout.pack(take spans: Frozen<List<Span>>, track_ids: [Int], indexes: [Int]) -> Layout
    fails BadSpan {
  proved require every index in indexes { 0 <= index < spans.size }

  packed = packing.pack(spans, track_ids, indexes)
  rows = rows_of(spans, packed.row_by_span, packed.tucked, packed.row_count)
  Layout {
    tracks: packed.tracks,
    spans,
    stamp: stamp_of(packed.tucked),
    tucked: packed.tucked,
    row_by_span: packed.row_by_span,
    rows,
  }
}

fn rows_of(spans: [Span], row_by_span: [Size], tucked: [Bool], row_count: Size) -> List<Row> {
  proved require are_good(spans) and packing.never_overlap(spans, row_by_span, tucked)
  proved require row_count <= spans.size and every row in row_by_span { row < row_count }
  claim result.size == row_count and are_filed(result, spans, row_by_span, tucked)

  var unsorted = List.filled(row_count, List<Entry>())
  for index, each in spans {
    invariant every number, entries in unsorted {
      are_apart(entries) and is_row_of(entries, number, spans[..index], row_by_span, tucked)
    }

    unsorted[row_by_span[index]].push(Entry {
      span: index,
      start: each.start,
      end: each.end,
      is_tucked: tucked[index],
    })
  }

  var rows = List<Row>()
  for entries in take unsorted {
    invariant every number, row in rows {
      row.entries.all_distinct(entry => entry.span)
        and is_row_of(row.entries, number, spans, row_by_span, tucked)
    }

    rows.push(Row.new(entries))
  }

  rows
}

pub fn Layout.row_count(self) -> Size { @rows.size }

// Returns the row of the span at an index, or none if there's no such span. The top row is 0.
pub fn Layout.row_of(self, index: Int) -> Size? {
  claim result == if 0 <= index < @spans.size { some(@row_by_span[index]) } else { none }

  try @row_by_span.get(index)
}

// Returns a view that's just long enough to show every span.
pub fn Layout.overview(self, width: Int) -> View {
  claim never panics
  claim result.start < result.end and result == View { start: result.start, end: result.end, width }
  claim every index, each in @spans {
    result.has_row(@row_by_span[index]) and result.start <= each.start and each.end <= result.end
  }

  // It's no longer than the trace, unless that takes no time.
  claim result.end - result.start == 1
    or ((any each in @spans { each.start == result.start })
      and any each in @spans { each.end == result.end })

  start = @rows.filter_map(row => row.entries.first()?.start).min() else 0
  end = @rows.filter_map(row => row.end()).max() else 0
  prove every index, each in @spans { start <= each.start and each.end <= end } by {
    spec row = @rows[@row_by_span[index]]
    prove row.entries.first() is some(first) and first.start <= each.start and start <= first.start

    // The same goes for the row's other end.
    prove row.end() is some(last) and each.end <= last and last <= end
  }

  prove every row in @rows {
    every entry in row.entries {
      any each in @spans { each.start == entry.start and each.end == entry.end }
    }
  }

  if start < end { return View { start, end, width } }

  // A window can't be empty, so a trace that takes no time gets one unit.
  if end < Int.max_value() {
    View { start, end: end + 1, width }
  } else {
    View { start: start - 1, end, width }
  }
}

// Returns what to draw. The time that it takes follows the rows that are asked for and the size of
// the drawing. It barely depends on how many spans are in each clump, or out of view.
pub fn Layout.draw(self, view: View) -> Drawing fails BadView {
  claim fails == (view.end <= view.start or view.width < 1)
  claim if fails problem { problem.is_true_of(view) }
  claim never panics
  claim terminates

  // Each span in view is one bar if it's wide enough to see and isn't tucked, and otherwise is in
  // one clump. No other span is in either.
  claim if succeeds {
    every index, each in @spans {
      @is_shown(
        index,
        view.has_row(@row_by_span[index]) and view.has_time(each.start, each.end),
        view,
        result,
      )
    }
  }

  // Whatever the view, each span is in its own row, and each label is within what's visible.
  claim if succeeds {
    every bar in result.bars {
      @row_of(bar.span) == bar.row and is_in_sight(bar.pixels, bar.label, view)
    }
  }

  claim if succeeds {
    every clump in result.clumps {
      @is_in_own_row(clump) and is_in_sight(clump.pixels, clump.label, view)
    }
  }

  // Each bar and clump is where its spans' times put it, and so is its label.
  claim if succeeds {
    every bar in result.bars { @places_bar(bar, view) }
  }

  claim if succeeds {
    every clump in result.clumps { @places_clump(clump, view) }
  }

  // A clump has every pixel that its spans would alone, and so is under their pins and their load.
  claim if succeeds {
    every clump in result.clumps { @covers_its_spans(clump, view) }
  }

  // A clump says how many of its spans are tucked.
  claim if succeeds {
    every clump in result.clumps { @counts_tucked(clump) }
  }

  // Slivers and tucked spans merge unless a bar or a visible gap is between them.
  claim if succeeds {
    every clump in result.clumps { @is_fully_merged(clump, view) }
  }

  // `spans_in` accepts every clump.
  claim if succeeds {
    every clump in result.clumps { @can_list(clump) }
  }

  // However many spans a row has, it has few bars and clumps.
  claim if succeeds {
    every row in 0..@rows.size {
      result.marks_in(row) <= 2 * (view.width / view.min_bar_width) + 3
    }
  }

  // Both lists go from top to bottom, and from left to right in each row.
  claim if succeeds { @is_in_order(result) }

  // Two marks never share more than one pixel.
  claim if succeeds { barely_overlap(result.bars, result.clumps) }

  claim if succeeds { result.pins.is_empty() }

  scale = Scale.new(view)
  var drawing = Drawing { bars: [], clumps: [] }
  for row in view.first_row..@end_row(view) {
    // The rows above this one are drawn, and nothing else is.
    invariant @marks_keep_the_rules(drawing, view) and @stops_by(drawing, row, 0)
    invariant every other in 0..@rows.size {
      drawing.marks_in(other)
        <= if other < row { 2 * (view.width / view.min_bar_width) + 3 } else { 0 }
    }

    invariant every index, each in @spans {
      @is_shown(
        index,
        view.first_row <= @row_by_span[index] < row and view.has_time(each.start, each.end),
        view,
        drawing,
      )
    }

    @draw_row(row, view, scale, edit drawing)
  }

  drawing
}

// Returns the row that comes after the last one that a view shows.
fn Layout.end_row(self, view: View) -> Size {
  min(view.first_row + (view.max_rows else @rows.size), @rows.size)
}

fn Layout.draw_row(self, row: Size, view: View, scale: Scale, edit drawing: Drawing) {
  proved require row < @rows.size and scale.is_of(view) and @marks_keep_the_rules(drawing, view)
  proved require @stops_by(drawing, row, 0)
  claim @marks_keep_the_rules(drawing, view) and @stops_by(drawing, row + 1, 0)
  claim every other in 0..@rows.size {
    drawing.marks_in(other) - (old drawing).marks_in(other)
      <= if other == row { 2 * (view.width / view.min_bar_width) + 3 } else { 0 }
  }

  claim every index, each in @spans {
    @is_in_more_marks(
      index,
      Int(@row_by_span[index] == row and view.has_time(each.start, each.end)),
      view,
      old drawing,
      drawing,
    )
  }

  runs = @rows[row].runs(scale, view.min_bar_width)
  for done, run in runs {
    invariant @marks_keep_the_rules(drawing, view)
      and @stops_by(drawing, row, runs[..done].last()?.to else 0)
    invariant every other in 0..@rows.size {
      drawing.marks_in(other) == (old drawing).marks_in(other) + if other == row { done } else { 0 }
    }

    invariant every index in 0..@spans.size {
      @is_in_more_marks(
        index,
        @times_in(runs[..done], row, index, view),
        view,
        old drawing,
        drawing,
      )
    }

    @draw_run(run, row, view, scale, edit drawing)
  }

  proof row_is_shown(self, row, runs, view, scale)
}

fn Layout.draw_run(self, run: Run, row: Size, view: View, scale: Scale, edit drawing: Drawing) {
  proved require row < @rows.size and scale.is_of(view) and @marks_keep_the_rules(drawing, view)
  proved require is_right_kind(run, @rows[row].entries, scale, view.min_bar_width)
  proved require keeps_to_window(run, @rows[row].entries, scale)
  proved require run.is_bar or is_longest_run(run, @rows[row].entries, scale, view.min_bar_width)
  proved require @stops_by(drawing, row, run.from)
  proved require every clump in drawing.clumps {
    clump.row < row or clump.end <= @rows[row].entries[run.from].start
  }

  claim @marks_keep_the_rules(drawing, view) and @stops_by(drawing, row, run.to)
  claim every other in 0..@rows.size {
    drawing.marks_in(other) == (old drawing).marks_in(other) + Int(other == row)
  }

  claim every index in 0..@spans.size {
    @is_in_more_marks(index, Int(@is_drawn_by(run, row, index, view)), view, old drawing, drawing)
  }

  proof marks_end_by(self, drawing, row, run.from, view)
  if run.is_bar {
    entry = @rows[row].entries[run.from]
    pixels = scale.pixels(entry.start, entry.end)
    drawing.bars.push(Bar { span: entry.span, row, pixels, label: label_within(pixels, view) })
  } else {
    drawing.clumps.push(@clump_of(run, row, view, scale))
  }
}

fn Layout.clump_of(self, run: Run, row: Size, view: View, scale: Scale) -> Clump {
  proved require row < @rows.size and scale.is_of(view)
  proved require keeps_to_window(run, @rows[row].entries, scale)
  proved require is_longest_run(run, @rows[row].entries, scale, view.min_bar_width)
  claim result.row == row and result.first == run.from and limit_of(result) == run.to
  claim is_in_sight(result.pixels, result.label, view) and @places_clump(result, view)
  claim @counts_tucked(result) and result.stamp == @stamp
  claim @is_fully_merged(result, view) and @covers_its_spans(result, view)
  claim every index in 0..@spans.size {
    @counts(result, index) == @is_drawn_by(run, row, index, view)
  }

  (start, end) = (@rows[row].entries[run.from].start, @rows[row].reach(run.to - 1))
  last = @rows[row].entries[run.to - 1]
  pixels = scale.clump_pixels(start, last.start, end)
  skipped = @rows[row].count_too_early(run.from, run.to, view.start)
  proof skipped_are_tucked(@rows[row].entries[run.from..run.to], view.start)
  clump = Clump {
    count: run.to - run.from - skipped,
    tucked: @rows[row].count_tucked(run.from, run.to) - skipped,
    row,
    pixels,
    label: label_within(pixels, view),
    start,
    end,
    first: run.from,
    skipped,
    cutoff: if skipped > 0 { view.start } else { Int.min_value() },
    stamp: @stamp,
  }

  prove every at in run.from..run.to {
    @rows[row].entries[at].is_too_early_for(clump.cutoff)
      == not @rows[row].entries[at].is_in_window(scale)
  }

  // It only grows for its last span, which it counts unless that began before the window.
  prove last.start <= view.start or @counts(clump, last.span)

  // Its spans all start from `start` to `last.start`, and end by `end`. So the pixels of those
  // three times bound theirs.
  proof later_is_further_right(view, start)
  proof later_is_further_right(view, last.start)
  proof later_is_further_right(view, end)
  proof clump_is_fully_merged(self, clump, run, view, scale)
  clump
}

// Returns what `draw` does, with pins for the hits that are in its clumps or are hidden bars. A hit
// is the index of a span to point out. Finding the pins takes time for each hit and each mark, and
// visits no other span.
//
// It's a call of its own so that callers of `draw` needn't handle a `BadHit`.
pub fn Layout.draw_with_hits(self, view: View, hits: [Int]) -> Drawing fails BadView | BadHit {
  spec is_bad_view = view.end <= view.start or view.width < 1

  // A bad view is refused first, and then the lowest hit that has no span.
  claim fails == (is_bad_view or any hit in hits { not (0 <= hit < @spans.size) })
  claim if fails BadView(problem) { problem.is_true_of(view) }
  claim if fails :missing_hit(index) {
    not is_bad_view
      and hits.has(index)
      and not (0 <= index < @spans.size)
      and every hit in hits { hit >= index or 0 <= hit < @spans.size }
  }

  claim never panics
  claim terminates

  // Hits change no bar, clump or label.
  claim if succeeds {
    result.bars == @draw(view).bars and result.clumps == @draw(view).clumps
  }

  // Every hit in view shows, by a pixel that its bar has to itself, or else by a pin at its first
  // pixel that names it or a lower hit.
  claim if succeeds {
    every hit in hits {
      if is_in_view(hit, @spans, @row_by_span, view)
          and not shows_bar_of(hit, result.bars, result.clumps) {
        any pin in result.pins {
          pin.span <= hit and starts_at(hit, pin.row, pin.x, @spans, @row_by_span, view)
        }
      }
    }
  }

  // Every pin names a hit that needs one, and is at that hit's first pixel.
  claim if succeeds {
    every pin in result.pins {
      hits.has(pin.span)
        and is_in_view(pin.span, @spans, @row_by_span, view)
        and not shows_bar_of(pin.span, result.bars, result.clumps)
        and starts_at(pin.span, pin.row, pin.x, @spans, @row_by_span, view)
    }
  }

  // They're in order, and however many hits there are, a row has at most one for each pixel.
  claim if succeeds { pins.are_in_order(result.pins, view.width) }

  scale = Scale.new(view)
  if @lowest_missing(hits) is some(index) { fail BadHit.missing_hit(index) }

  var drawing = @draw(view)
  hidden = hidden_bars(drawing.bars, drawing.clumps)
  drawing.pins = pins_of(hits, @spans, @row_by_span, @tucked, hidden, view, scale)
  drawing
}

// Returns how many tucked spans cover each pixel of a view, from top to bottom and left to right.
// The time that it takes follows the rows and pixels that are asked for.
pub fn Layout.load(self, view: View) -> List<Stretch> fails BadView {
  claim fails == (view.end <= view.start or view.width < 1)
  claim if fails problem { problem.is_true_of(view) }
  claim never panics
  claim terminates

  // Each stretch has the load of each of its pixels, and each pixel in view that has a load is in
  // one.
  claim if succeeds { @is_load(result, @rows.size, view, Scale.new(view)) }

  // They're in order, and pixels that touch are one stretch if their loads are equal.
  claim if succeeds { are_in_reading_order(result) }

  scale = Scale.new(view)
  var stretches = List<Stretch>()
  for row in view.first_row..@end_row(view) {
    invariant @is_load(stretches, min(row, @rows.size), view, scale)

    stretches.append(stretches_of(@rows[row], row, scale))
  }

  stretches
}

// Returns the indexes of the spans that a clump counts, by start, then end, then index. It refuses
// a clump that was drawn while other spans were tucked.
pub fn Layout.spans_in(self, clump: Clump) -> List<Size> fails BadClump {
  // No clump can crash it, wherever that came from.
  claim never panics
  claim terminates

  claim succeeds == @can_list(clump)
  claim if succeeds {
    result.size == clump.count and every index in result { @row_of(index) == clump.row }
  }

  claim if succeeds { result.all_distinct(index => index) }
  claim if succeeds {
    every at in 1..result.size { @can_follow(result[at - 1], result[at]) }
  }

  claim if succeeds {
    every index in 0..@spans.size { result.has(index) == @counts(clump, index) }
  }

  // Wherever the clump came from, the spans that are listed take just the time that it shows.
  claim if succeeds {
    result.first() is some(first)
      and @spans[first].start == clump.start
      and (every index in result { @spans[index].end <= clump.end })
      and any index in result { @spans[index].end == clump.end }
  }

  if not @can_list(clump) { fail BadClump {} }
  entries = @rows[clump.row].entries[clump.first..limit_of(clump)]

  // Any two are in order, whichever are skipped between them.
  prove every later in 0..entries.size {
    every earlier in 0..later { @can_follow(entries[earlier].span, entries[later].span) }
  }

  // No span is among them twice.
  prove entries.all_distinct(entry => entry.span)

  // Each of these is either skipped or counted.
  prove entries.count(entry => not entry.is_too_early_for(clump.cutoff)) == clump.count
  entries.filter_map(entry => if entry.is_too_early_for(clump.cutoff) { none } else { entry.span })
}

// Whatever has been folded since a clump was drawn, it gives the spans that it counted or is
// refused. While the same spans are tucked, it's never refused.
pub proof fn folds_never_change_a_list(
  unfolded: Layout,
  folds: (List<Int>, List<Int>),
  later_folds: (List<Int>, List<Int>),
  view: View,
  clump: Clump,
) {
  claim if unfolded.folded(folds.0, folds.1) returns layout
      and unfolded.folded(later_folds.0, later_folds.1) returns later
      and layout.draw(view) returns drawing
      and drawing.clumps.has(clump) {
    if later.tucked == layout.tucked {
      later.spans_in(clump) == layout.spans_in(clump)
    } else {
      not (later.spans_in(clump) returns _) or digests_collide(later.tucked, layout.tucked)
    }
  }
}

// True if a clump was drawn with these folds, and the spans at its position start and end when it
// does. They might not, if it's from another list of spans.
fn Layout.can_list(self, clump: Clump) -> Bool {
  claim result == (clump.stamp == @stamp and @has_spans_of(clump))
  claim never panics
  claim terminates

  clump.stamp == @stamp
    and clump.count > 0
    and @rows.get(clump.row) is some(row)
    and limit_of(clump) <= row.entries.size
    and row.entries[clump.first].start == clump.start
    and not row.entries[clump.first].is_too_early_for(clump.cutoff)
    and row.count_too_early(clump.first, limit_of(clump), clump.cutoff) == clump.skipped
    and row.latest_end(clump.first, limit_of(clump)) == clump.end
}

// The claims above are written in these terms.

// True if each child is below its parent, no spans in a row overlap, each family stays together on
// its root's track, and there are no more rows than spans. Only tucked spans are excused from any.
spec fn Layout.is_well_packed(self) -> Bool {
  (every index in 0..@spans.size {
    packing.is_below_parent(index, @spans, @row_by_span, @tucked)
  })
    and packing.never_overlap(@spans, @row_by_span, @tucked)
    and packing.families_stay_together(@spans, @row_by_span, @tucked)
    and packing.are_on_their_tracks(@spans, @row_by_span, @tracks)
    and packing.are_in_order(@tracks, @row_count())
    and @row_count() <= @spans.size
}

// Each span is filed once, in its own row and with its own times.
spec fn are_filed(rows: [Row], spans: [Span], row_by_span: [Size], tucked: [Bool]) -> Bool {
  row_by_span.size == tucked.size == spans.size
    and (every row in row_by_span { row < rows.size })
    and every number, row in rows {
      row.entries.all_distinct(entry => entry.span)
        and is_row_of(row.entries, number, spans, row_by_span, tucked)
    }
}

spec fn is_row_of(
  entries: [Entry],
  row: Int,
  spans: [Span],
  row_by_span: [Size],
  tucked: [Bool],
) -> Bool {
  spans.size <= row_by_span.size == tucked.size
    and (every entry in entries {
      entry.span < spans.size
        and row_by_span[entry.span] == row
        and entry.start == spans[entry.span].start
        and entry.end == spans[entry.span].end
        and entry.is_tucked == tucked[entry.span]
    })
    and every index in 0..spans.size {
      if row_by_span[index] == row {
        any entry in entries { entry.span == index }
      }
    }
}

// True if a span is drawn just once, in the way that its width calls for, or if it isn't in view,
// isn't drawn at all.
spec fn Layout.is_shown(self, index: Int, is_seen: Bool, view: View, drawing: Drawing) -> Bool {
  require 0 <= index < @spans.size

  is_bar = @is_bar(index, view)
  drawing.bars.count(bar => bar.span == index) == Int(is_seen and is_bar)
    and drawing.clumps.count(clump => @counts(clump, index)) == Int(is_seen and not is_bar)
}

spec fn Layout.is_bar(self, index: Int, view: View) -> Bool {
  require 0 <= index < @spans.size

  not @tucked[index] and view.can_see(@spans[index].end - @spans[index].start)
}

// True if `spans_in` lists this span for the clump.
spec fn Layout.counts(self, clump: Clump, index: Int) -> Bool {
  clump.row < @rows.size and any at, entry in @rows[clump.row].entries {
    clump.first <= at < limit_of(clump)
      and entry.span == index
      and not entry.is_too_early_for(clump.cutoff)
  }
}

// True if two spans are in order, and don't overlap unless both are tucked.
spec fn Layout.can_follow(self, earlier: Size, later: Size) -> Bool {
  @spans.get(earlier) is some(a)
    and @spans.get(later) is some(b)
    and (a.start, a.end, earlier) < (b.start, b.end, later)
    and (a.end <= b.start or (@tucked[earlier] and @tucked[later]))
}

spec fn Layout.is_among(self, index: Int, row: Int, from: Int, to: Int) -> Bool {
  0 <= row < @rows.size
    and any at, entry in @rows[row].entries { from <= at < to and entry.span == index }
}

spec fn Layout.is_in_own_row(self, clump: Clump) -> Bool {
  clump.row < @rows.size
    and limit_of(clump) <= @rows[clump.row].entries.size
    and every at in clump.first..limit_of(clump) {
      @row_of(@rows[clump.row].entries[at].span) == clump.row
    }
}

spec fn Layout.places_bar(self, bar: Bar, view: View) -> Bool {
  @spans.get(bar.span) is some(each)
    and view.puts_at(each.start, each.end, bar.pixels)
    and view.is_label_of(bar.label, bar.pixels)
}

// A clump is placed as a bar with its times would be. It takes the next pixel too only if one of
// its spans starts there.
spec fn Layout.places_clump(self, clump: Clump, view: View) -> Bool {
  next = view.end_pixel(clump.start, clump.end)
  growth = clump.pixels.x + clump.pixels.width - next
  @has_spans_of(clump)
    and clump.pixels.x == view.first_pixel(clump.start)
    and (growth == 0
      or (growth == 1 and any index, each in @spans {
        @counts(clump, index) and view.first_pixel(each.start) == next
      }))
    and view.is_label_of(clump.label, clump.pixels)
}

spec fn Layout.covers_its_spans(self, clump: Clump, view: View) -> Bool {
  every index, each in @spans {
    if @counts(clump, index) {
      clump.pixels.x <= view.first_pixel(each.start)
        and view.end_pixel(each.start, each.end) <= clump.pixels.x + clump.pixels.width
    }
  }
}

// True if a clump's count is right, and it runs from the earliest start of those spans to their
// latest end.
spec fn Layout.has_spans_of(self, clump: Clump) -> Bool {
  if not @is_in_own_row(clump) or clump.count == 0 { return false }
  entries = @rows[clump.row].entries
  clump.skipped
      == entries[clump.first..limit_of(clump)].count(entry => entry.is_too_early_for(clump.cutoff))
    and not entries[clump.first].is_too_early_for(clump.cutoff)
    and entries[clump.first].start == clump.start
    and (any at in clump.first..limit_of(clump) {
      not entries[at].is_too_early_for(clump.cutoff) and entries[at].end == clump.end
    })
    and every at in clump.first..limit_of(clump) {
      clump.start <= entries[at].start and entries[at].end <= clump.end
    }
}

spec fn Layout.counts_tucked(self, clump: Clump) -> Bool {
  if not @is_in_own_row(clump) { return false }
  entries = @rows[clump.row].entries[clump.first..limit_of(clump)]
  clump.tucked
    == entries.count(entry => entry.is_tucked and not entry.is_too_early_for(clump.cutoff))
}

// True if no visible gap is inside a clump, and the next span in its row couldn't join it.
spec fn Layout.is_fully_merged(self, clump: Clump, view: View) -> Bool {
  if not @is_in_own_row(clump) { return false }
  entries = @rows[clump.row].entries
  (every at in clump.first + 1..limit_of(clump) {
    not view.can_see(entries[at].start - reach_at(entries, at - 1))
  })
    and if entries.get(limit_of(clump)) is some(next) {
      (view.end <= next.start and not view.has_time(next.start, next.end))
        or @is_bar(next.span, view)
        or view.can_see(next.start - clump.end)
    } else {
      true
    }
}

// True if these are the stretches of those rows above `end_row` that a view asks for.
spec fn Layout.is_load(self, stretches: [Stretch], end_row: Int, view: View, scale: Scale) -> Bool {
  require end_row <= @rows.size

  (every stretch in stretches {
    stretch.row < end_row
      and view.has_row(stretch.row)
      and has_right_load(stretch, @rows[stretch.row].entries, scale)
  })
    and every row in 0..end_row {
      if view.has_row(row) {
        leave_none_out(stretches, row, @rows[row].entries, scale, view.width)
      }
    }
}

spec fn Drawing.marks_in(self, row: Int) -> Int {
  @bars.count(bar => bar.row == row) + @clumps.count(clump => clump.row == row)
}

spec fn Layout.is_in_order(self, drawing: Drawing) -> Bool {
  (every at in 1..drawing.bars.size {
    @bar_is_listed_before(drawing.bars[at - 1], drawing.bars[at])
  })
    and every at in 1..drawing.clumps.size {
      clump_is_listed_before(drawing.clumps[at - 1], drawing.clumps[at])
    }
}

spec fn Layout.bar_is_listed_before(self, a: Bar, b: Bar) -> Bool {
  a.row < b.row
    or (a.row == b.row
      and max(a.span, b.span) < @spans.size
      and @spans[a.span].end <= @spans[b.span].start)
}

spec fn clump_is_listed_before(a: Clump, b: Clump) -> Bool {
  a.row < b.row or (a.row == b.row and a.end <= b.start)
}

spec fn is_in_sight(pixels: Pixels, label: Pixels?, view: View) -> Bool {
  pixels.x + pixels.width <= view.width and (label else pixels).is_within(pixels)
}
