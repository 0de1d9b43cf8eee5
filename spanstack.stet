// Stacks nested and concurrent time spans into rows, and merges those that are too thin to see.
//
// Make a Layout once, and draw it again for each zoom or pan. Folding it gives another Layout.
//
// This file has the public calls, and what each is proved to do. Their work is in src/, and each
// file there ends with the terms that the claims about it use.

pub module

part src/layout/building, src/layout/drawing, src/layout/listing
part proofs/spanstack

import ./src/entry { Entry, reach_at }
import ./src/folds { Stamp, are_tucked_by, digests_collide, stamp_of }
import ./src/load { are_in_reading_order, is_load, stretches_of }
import ./src/marks { barely_overlap, limit_of }
import ./src/packing
import ./src/pins { hidden_bars, is_in_view, pins_of, shows_bar_of, starts_at }
import ./src/row {
  Row, Run, are_apart, is_right_kind, is_longest_run, keeps_to_window, runs_holding, spread_at,
}
import ./src/span { are_good }
import ./src/view { Scale, label_within, later_is_further_right }

pub type Span = span.Span
pub type Place = span.Place
pub type BadSpan = span.BadSpan
pub type BadFold = folds.BadFold
pub type Track = packing.Track
pub type View = view.View
pub type BadView = view.BadView
pub type Pixels = view.Pixels
pub type Bar = marks.Bar
pub type Clump = marks.Clump
pub type Stretch = load.Stretch
pub type Pin = pins.Pin
pub type BadHit = pins.BadHit
pub type Width = view.Width

// A clump can't be listed by a layout with other spans or other folds.
pub data BadClump {}

BadClump is Shown {
  fn text(self) -> Text { "this clump was drawn by another layout" }
}

// Each list goes from top to bottom, and from left to right in each row.
pub data Drawing { bars: List<Bar>, clumps: List<Clump>, pins: List<Pin> = [] }

// `spans` is the list that it was made from, which the layouts that are folded from it share.
// `tucked` says whether each of them is tucked.
pub type Layout {
  pub readonly tracks: List<Track>,
  spans: Frozen<List<Span>>,
  tucked: List<Bool>,
  stamp: Stamp?,
  row_by_span: List<Size>,
  rows: List<Row>,
}
  claim @stamp == stamp_of(@tucked)
  claim are_filed(@rows, @spans, @row_by_span, @tucked)
  claim are_good(@spans) and packing.are_in_order(@tracks, @rows.size)

// Gives each span its row, with nothing folded. The spans can be in any order.
pub fn Layout.new(spans: [Span]) -> Layout fails BadSpan {
  // Good spans are accepted, and a refusal names a span that's at fault.
  claim succeeds == are_good(spans)
  claim if fails problem { problem.is_true_of(spans) }

  claim if succeeds { result.spans == spans and not result.tucked.has(true) }

  // It's the layout that folding nothing gives.
  claim if succeeds { identical(result, Layout.pack(result.spans, [], [])) }

  // No list of spans can crash or hang it. Its one recursion goes down a tree of at most 49 levels.
  claim never panics except ["deep recursion"]
  claim terminates

  // A child is below its parent, spans in a row never overlap, and a family stays together.
  claim if succeeds { result.is_well_packed() }

  Layout.pack(Frozen.of(copy spans), [], [])
}

// Returns a layout of the same spans, with just these tracks and the spans at these indexes folded.
pub fn Layout.folded(self, track_ids: [Int] = [], indexes: [Int] = []) -> Layout fails BadFold {
  // Only an id or an index that names nothing is refused, and the refusal says which.
  claim succeeds
    == ((every id in track_ids { @has_track(id) })
      and every index in indexes { 0 <= index < @spans.size })
  claim if fails problem {
    match problem {
      :missing_track(id) => track_ids.has(id) and not @has_track(id)
      :missing_span(index) => indexes.has(index) and not (0 <= index < @spans.size)
    }
  }

  claim never panics except ["deep recursion"]
  claim terminates

  // These folds alone decide which spans are tucked.
  claim if succeeds {
    result.spans == @spans and are_tucked_by(result.tucked, @spans, track_ids, indexes)
  }

  // Nothing in the answer comes from the folds that this layout has.
  claim if succeeds { identical(result, Layout.pack(@spans, track_ids, indexes)) }

  // A folded track takes one row.
  claim if succeeds {
    every track in result.tracks {
      if track_ids.has(track.id) { track.row_count <= 1 }
    }
  }

  // The rules on `Layout.new` hold too, and only tucked spans are excused from any.
  claim if succeeds { result.is_well_packed() }

  if track_ids.filter(id => not @has_track(id)).min() is some(id) { fail :missing_track(id) }
  if @lowest_missing(indexes) is some(index) { fail :missing_span(index) }

  Layout.pack(@spans, track_ids, indexes) catch _ { panic("these spans were accepted before") }
}

pub fn Layout.row_count(self) -> Size { @rows.size }

// Returns the row of the span at an index, or none if there's no such span. The top row is 0.
pub fn Layout.row_of(self, index: Int) -> Size? {
  claim result == if 0 <= index < @spans.size { some(@row_by_span[index]) } else { none }

  try @row_by_span.get(index)
}

// Returns a view that's just long enough to show every span.
pub fn Layout.overview(self, width: Int) -> View {
  claim never panics
  claim result.start < result.end and result == View { start: result.start, end: result.end, width }
  claim every index, each in @spans {
    result.has_row(@row_by_span[index]) and result.start <= each.start and each.end <= result.end
  }

  // It's no longer than the trace, unless that takes no time.
  claim result.end - result.start == 1
    or ((any each in @spans { each.start == result.start })
      and any each in @spans { each.end == result.end })

  start = @rows.filter_map(row => row.entries.first()?.start).min() else 0
  end = @rows.filter_map(row => row.end()).max() else 0
  prove every index, each in @spans { start <= each.start and each.end <= end } by {
    spec row = @rows[@row_by_span[index]]
    prove row.entries.first() is some(first) and first.start <= each.start and start <= first.start

    // The same goes for the row's other end.
    prove row.end() is some(last) and each.end <= last and last <= end
  }

  prove every row in @rows {
    every entry in row.entries {
      any each in @spans { each.start == entry.start and each.end == entry.end }
    }
  }

  if start < end { return View { start, end, width } }

  // A window can't be empty, so a trace that takes no time gets one unit.
  if end < Int.max_value() {
    View { start, end: end + 1, width }
  } else {
    View { start: start - 1, end, width }
  }
}

// Returns what to draw. The time that it takes follows the rows that are asked for and the size of
// the drawing. It barely depends on how many spans are in each clump, or out of view.
pub fn Layout.draw(self, view: View) -> Drawing fails BadView {
  claim fails == (view.end <= view.start or view.width < 1)
  claim if fails problem { problem.is_true_of(view) }
  claim never panics
  claim terminates

  // Each span in view is one bar if it's wide enough to see and isn't tucked, and otherwise is in
  // one clump. No other span is in either.
  claim if succeeds {
    every index, each in @spans {
      @is_shown(
        index,
        view.has_row(@row_by_span[index]) and view.has_time(each.start, each.end),
        view,
        result,
      )
    }
  }

  // Whatever the view, each span is in its own row, and each label is within what's visible.
  claim if succeeds {
    every bar in result.bars {
      @row_of(bar.span) == bar.row and is_in_sight(bar.pixels, bar.label, view)
    }
  }

  claim if succeeds {
    every clump in result.clumps {
      @is_in_own_row(clump) and is_in_sight(clump.pixels, clump.label, view)
    }
  }

  // Each bar and clump is where its spans' times put it, and so is its label.
  claim if succeeds {
    every bar in result.bars { @places_bar(bar, view) }
  }

  claim if succeeds {
    every clump in result.clumps { @places_clump(clump, view) }
  }

  // A clump has every pixel that its spans would alone, and so is under their pins and their load.
  claim if succeeds {
    every clump in result.clumps { @covers_its_spans(clump, view) }
  }

  // A clump says how many of its spans are tucked.
  claim if succeeds {
    every clump in result.clumps { @counts_tucked(clump) }
  }

  // Slivers and tucked spans merge unless a bar or a visible gap is between them.
  claim if succeeds {
    every clump in result.clumps { @is_fully_merged(clump, view) }
  }

  // `spans_in` accepts every clump.
  claim if succeeds {
    every clump in result.clumps { @can_list(clump) }
  }

  // However many spans a row has, it has few bars and clumps.
  claim if succeeds {
    every row in 0..@rows.size {
      result.marks_in(row) <= 2 * (view.width / view.min_bar_width) + 3
    }
  }

  // Both lists go from top to bottom, and from left to right in each row.
  claim if succeeds { @is_in_order(result) }

  // Two marks never share more than one pixel.
  claim if succeeds { barely_overlap(result.bars, result.clumps) }

  claim if succeeds { result.pins.is_empty() }

  @draw_rows(view, Scale.new(view))
}

// Returns what `draw` does, with pins for the hits that are in its clumps or are hidden bars. A hit
// is the index of a span to point out. Finding the pins takes time for each hit and each mark, and
// visits no other span.
//
// It's a call of its own so that callers of `draw` needn't handle a `BadHit`.
pub fn Layout.draw_with_hits(self, view: View, hits: [Int]) -> Drawing fails BadView | BadHit {
  spec is_bad_view = view.end <= view.start or view.width < 1

  // A bad view is refused first, and then the lowest hit that has no span.
  claim fails == (is_bad_view or any hit in hits { not (0 <= hit < @spans.size) })
  claim if fails BadView(problem) { problem.is_true_of(view) }
  claim if fails :missing_hit(index) {
    not is_bad_view
      and hits.has(index)
      and not (0 <= index < @spans.size)
      and every hit in hits { hit >= index or 0 <= hit < @spans.size }
  }

  claim never panics
  claim terminates

  // Hits change no bar, clump or label.
  claim if succeeds {
    result.bars == @draw(view).bars and result.clumps == @draw(view).clumps
  }

  // Every hit in view shows, by a pixel that its bar has to itself, or else by a pin at its first
  // pixel that names it or a lower hit.
  claim if succeeds {
    every hit in hits {
      if is_in_view(hit, @spans, @row_by_span, view)
          and not shows_bar_of(hit, result.bars, result.clumps) {
        any pin in result.pins {
          pin.span <= hit and starts_at(hit, pin.row, pin.x, @spans, @row_by_span, view)
        }
      }
    }
  }

  // Every pin names a hit that needs one, and is at that hit's first pixel.
  claim if succeeds {
    every pin in result.pins {
      hits.has(pin.span)
        and is_in_view(pin.span, @spans, @row_by_span, view)
        and not shows_bar_of(pin.span, result.bars, result.clumps)
        and starts_at(pin.span, pin.row, pin.x, @spans, @row_by_span, view)
    }
  }

  // They're in order, and however many hits there are, a row has at most one for each pixel.
  claim if succeeds { pins.are_in_order(result.pins, view.width) }

  scale = Scale.new(view)
  if @lowest_missing(hits) is some(index) { fail BadHit.missing_hit(index) }

  var drawing = @draw(view)
  hidden = hidden_bars(drawing.bars, drawing.clumps)
  drawing.pins = pins_of(hits, @spans, @row_by_span, @tucked, hidden, view, scale)
  drawing
}

// Returns how many tucked spans cover each pixel of a view, from top to bottom and left to right.
// The time that it takes follows the rows and pixels that are asked for.
pub fn Layout.load(self, view: View) -> List<Stretch> fails BadView {
  claim fails == (view.end <= view.start or view.width < 1)
  claim if fails problem { problem.is_true_of(view) }
  claim never panics
  claim terminates

  // Each stretch has the load of each of its pixels, and each pixel in view that has a load is in
  // one.
  claim if succeeds { is_load(result, @rows, @rows.size, view, Scale.new(view)) }

  // They're in order, and pixels that touch are one stretch if their loads are equal.
  claim if succeeds { are_in_reading_order(result) }

  scale = Scale.new(view)
  var stretches = List<Stretch>()
  for row in view.first_row..@end_row(view) {
    invariant is_load(stretches, @rows, min(row, @rows.size), view, scale)

    stretches.append(stretches_of(@rows[row], row, scale))
  }

  stretches
}

// Returns the indexes of the spans that a clump counts, by start, then end, then index. It refuses
// a clump that was drawn while other spans were tucked.
pub fn Layout.spans_in(self, clump: Clump) -> List<Size> fails BadClump {
  // No clump can crash it, wherever that came from.
  claim never panics
  claim terminates

  claim succeeds == @can_list(clump)
  claim if succeeds {
    result.size == clump.count and every index in result { @row_of(index) == clump.row }
  }

  claim if succeeds { result.all_distinct(index => index) }
  claim if succeeds {
    every at in 1..result.size { @can_follow(result[at - 1], result[at]) }
  }

  claim if succeeds {
    every index in 0..@spans.size { result.has(index) == @counts(clump, index) }
  }

  // Wherever the clump came from, the spans that are listed take just the time that it shows.
  claim if succeeds {
    result.first() is some(first)
      and @spans[first].start == clump.start
      and (every index in result { @spans[index].end <= clump.end })
      and any index in result { @spans[index].end == clump.end }
  }

  if not @can_list(clump) { fail BadClump {} }
  entries = @rows[clump.row].entries[clump.first..limit_of(clump)]

  // Any two are in order, whichever are skipped between them.
  prove every later in 0..entries.size {
    every earlier in 0..later { @can_follow(entries[earlier].span, entries[later].span) }
  }

  // No span is among them twice.
  prove entries.all_distinct(entry => entry.span)

  // Each of these is either skipped or counted.
  prove entries.count(entry => not entry.is_too_early_for(clump.cutoff)) == clump.count
  entries.filter_map(entry => if entry.is_too_early_for(clump.cutoff) { none } else { entry.span })
}

// Whatever has been folded since a clump was drawn, it gives the spans that it counted or is
// refused. While the same spans are tucked, it's never refused.
pub proof fn folds_never_change_a_list(
  unfolded: Layout,
  folds: (List<Int>, List<Int>),
  later_folds: (List<Int>, List<Int>),
  view: View,
  clump: Clump,
) {
  claim if unfolded.folded(folds.0, folds.1) returns layout
      and unfolded.folded(later_folds.0, later_folds.1) returns later
      and layout.draw(view) returns drawing
      and drawing.clumps.has(clump) {
    if later.tucked == layout.tucked {
      later.spans_in(clump) == layout.spans_in(clump)
    } else {
      not (later.spans_in(clump) returns _) or digests_collide(later.tucked, layout.tucked)
    }
  }
}
