// Draws a layout row by row, turning each of a row's runs into a bar or a clump.

part of spanstack

fn Layout.draw_rows(self, view: View, scale: Scale) -> Drawing {
  proved require scale.is_of(view)

  var drawing = Drawing { bars: [], clumps: [] }
  for row in view.first_row..@end_row(view) {
    // The rows above this one are drawn, and nothing else is.
    invariant @marks_keep_the_rules(drawing, view) and @stops_by(drawing, row, 0)
    invariant every other in 0..@rows.size {
      drawing.marks_in(other)
        <= if other < row { 2 * (view.width / view.min_bar_width) + 3 } else { 0 }
    }

    invariant every index, each in @spans {
      @is_shown(
        index,
        view.first_row <= @row_by_span[index] < row and view.has_time(each.start, each.end),
        view,
        drawing,
      )
    }

    @draw_row(row, view, scale, edit drawing)
  }

  drawing
}

// Returns the row that comes after the last one that a view shows.
fn Layout.end_row(self, view: View) -> Size {
  min(view.first_row + (view.max_rows else @rows.size), @rows.size)
}

fn Layout.draw_row(self, row: Size, view: View, scale: Scale, edit drawing: Drawing) {
  proved require row < @rows.size and scale.is_of(view) and @marks_keep_the_rules(drawing, view)
  proved require @stops_by(drawing, row, 0)
  claim @marks_keep_the_rules(drawing, view) and @stops_by(drawing, row + 1, 0)
  claim every other in 0..@rows.size {
    drawing.marks_in(other) - (old drawing).marks_in(other)
      <= if other == row { 2 * (view.width / view.min_bar_width) + 3 } else { 0 }
  }

  claim every index, each in @spans {
    @is_in_more_marks(
      index,
      Int(@row_by_span[index] == row and view.has_time(each.start, each.end)),
      view,
      old drawing,
      drawing,
    )
  }

  runs = @rows[row].runs(scale, view.min_bar_width)
  for done, run in runs {
    invariant @marks_keep_the_rules(drawing, view)
      and @stops_by(drawing, row, runs[..done].last()?.to else 0)
    invariant every other in 0..@rows.size {
      drawing.marks_in(other) == (old drawing).marks_in(other) + if other == row { done } else { 0 }
    }

    invariant every index in 0..@spans.size {
      @is_in_more_marks(
        index,
        @times_in(runs[..done], row, index, view),
        view,
        old drawing,
        drawing,
      )
    }

    @draw_run(run, row, view, scale, edit drawing)
  }

  proof row_is_shown(self, row, runs, view, scale)
}

fn Layout.draw_run(self, run: Run, row: Size, view: View, scale: Scale, edit drawing: Drawing) {
  proved require row < @rows.size and scale.is_of(view) and @marks_keep_the_rules(drawing, view)
  proved require is_right_kind(run, @rows[row].entries, scale, view.min_bar_width)
  proved require keeps_to_window(run, @rows[row].entries, scale)
  proved require run.is_bar or is_longest_run(run, @rows[row].entries, scale, view.min_bar_width)
  proved require @stops_by(drawing, row, run.from)
  proved require every clump in drawing.clumps {
    clump.row < row or clump.end <= @rows[row].entries[run.from].start
  }

  claim @marks_keep_the_rules(drawing, view) and @stops_by(drawing, row, run.to)
  claim every other in 0..@rows.size {
    drawing.marks_in(other) == (old drawing).marks_in(other) + Int(other == row)
  }

  claim every index in 0..@spans.size {
    @is_in_more_marks(index, Int(@is_drawn_by(run, row, index, view)), view, old drawing, drawing)
  }

  proof marks_end_by(self, drawing, row, run.from, view)
  if run.is_bar {
    entry = @rows[row].entries[run.from]
    pixels = scale.pixels(entry.start, entry.end)
    drawing.bars.push(Bar { span: entry.span, row, pixels, label: label_within(pixels, view) })
  } else {
    drawing.clumps.push(@clump_of(run, row, view, scale))
  }
}

fn Layout.clump_of(self, run: Run, row: Size, view: View, scale: Scale) -> Clump {
  proved require row < @rows.size and scale.is_of(view)
  proved require keeps_to_window(run, @rows[row].entries, scale)
  proved require is_longest_run(run, @rows[row].entries, scale, view.min_bar_width)
  claim result.row == row and result.first == run.from and limit_of(result) == run.to
  claim is_in_sight(result.pixels, result.label, view) and @places_clump(result, view)
  claim @counts_tucked(result) and result.stamp == @stamp
  claim @is_fully_merged(result, view) and @covers_its_spans(result, view)
  claim every index in 0..@spans.size {
    @counts(result, index) == @is_drawn_by(run, row, index, view)
  }

  (start, end) = (@rows[row].entries[run.from].start, @rows[row].reach(run.to - 1))
  last = @rows[row].entries[run.to - 1]
  pixels = scale.clump_pixels(start, last.start, end)
  skipped = @rows[row].count_too_early(run.from, run.to, view.start)
  proof skipped_are_tucked(@rows[row].entries[run.from..run.to], view.start)
  clump = Clump {
    count: run.to - run.from - skipped,
    tucked: @rows[row].count_tucked(run.from, run.to) - skipped,
    row,
    pixels,
    label: label_within(pixels, view),
    start,
    end,
    first: run.from,
    skipped,
    cutoff: if skipped > 0 { view.start } else { Int.min_value() },
    stamp: @stamp,
  }

  prove every at in run.from..run.to {
    @rows[row].entries[at].is_too_early_for(clump.cutoff)
      == not @rows[row].entries[at].is_in_window(scale)
  }

  // It only grows for its last span, which it counts unless that began before the window.
  prove last.start <= view.start or @counts(clump, last.span)

  // Its spans all start from `start` to `last.start`, and end by `end`. So the pixels of those
  // three times bound theirs.
  proof later_is_further_right(view, start)
  proof later_is_further_right(view, last.start)
  proof later_is_further_right(view, end)
  proof clump_is_fully_merged(self, clump, run, view, scale)
  clump
}

// The claims about drawings are written in these terms.

// True if a span is drawn just once, in the way that its width calls for, or if it isn't in view,
// isn't drawn at all.
spec fn Layout.is_shown(self, index: Int, is_seen: Bool, view: View, drawing: Drawing) -> Bool {
  require 0 <= index < @spans.size

  is_bar = @is_bar(index, view)
  drawing.bars.count(bar => bar.span == index) == Int(is_seen and is_bar)
    and drawing.clumps.count(clump => @counts(clump, index)) == Int(is_seen and not is_bar)
}

spec fn Layout.is_bar(self, index: Int, view: View) -> Bool {
  require 0 <= index < @spans.size

  not @tucked[index] and view.can_see(@spans[index].end - @spans[index].start)
}

spec fn is_in_sight(pixels: Pixels, label: Pixels?, view: View) -> Bool {
  pixels.x + pixels.width <= view.width and (label else pixels).is_within(pixels)
}

spec fn Layout.places_bar(self, bar: Bar, view: View) -> Bool {
  @spans.get(bar.span) is some(each)
    and view.puts_at(each.start, each.end, bar.pixels)
    and view.is_label_of(bar.label, bar.pixels)
}

// A clump is placed as a bar with its times would be. It takes the next pixel too only if one of
// its spans starts there.
spec fn Layout.places_clump(self, clump: Clump, view: View) -> Bool {
  next = view.end_pixel(clump.start, clump.end)
  growth = clump.pixels.x + clump.pixels.width - next
  @has_spans_of(clump)
    and clump.pixels.x == view.first_pixel(clump.start)
    and (growth == 0
      or (growth == 1 and any index, each in @spans {
        @counts(clump, index) and view.first_pixel(each.start) == next
      }))
    and view.is_label_of(clump.label, clump.pixels)
}

spec fn Layout.covers_its_spans(self, clump: Clump, view: View) -> Bool {
  every index, each in @spans {
    if @counts(clump, index) {
      clump.pixels.x <= view.first_pixel(each.start)
        and view.end_pixel(each.start, each.end) <= clump.pixels.x + clump.pixels.width
    }
  }
}

spec fn Layout.counts_tucked(self, clump: Clump) -> Bool {
  if not @is_in_own_row(clump) { return false }
  entries = @rows[clump.row].entries[clump.first..limit_of(clump)]
  clump.tucked
    == entries.count(entry => entry.is_tucked and not entry.is_too_early_for(clump.cutoff))
}

// True if no visible gap is inside a clump, and the next span in its row couldn't join it.
spec fn Layout.is_fully_merged(self, clump: Clump, view: View) -> Bool {
  if not @is_in_own_row(clump) { return false }
  entries = @rows[clump.row].entries
  (every at in clump.first + 1..limit_of(clump) {
    not view.can_see(entries[at].start - reach_at(entries, at - 1))
  })
    and if entries.get(limit_of(clump)) is some(next) {
      (view.end <= next.start and not view.has_time(next.start, next.end))
        or @is_bar(next.span, view)
        or view.can_see(next.start - clump.end)
    } else {
      true
    }
}

spec fn Drawing.marks_in(self, row: Int) -> Int {
  @bars.count(bar => bar.row == row) + @clumps.count(clump => clump.row == row)
}

spec fn Layout.is_in_order(self, drawing: Drawing) -> Bool {
  (every at in 1..drawing.bars.size {
    @bar_is_listed_before(drawing.bars[at - 1], drawing.bars[at])
  })
    and every at in 1..drawing.clumps.size {
      clump_is_listed_before(drawing.clumps[at - 1], drawing.clumps[at])
    }
}

spec fn Layout.bar_is_listed_before(self, a: Bar, b: Bar) -> Bool {
  a.row < b.row
    or (a.row == b.row
      and max(a.span, b.span) < @spans.size
      and @spans[a.span].end <= @spans[b.span].start)
}

spec fn clump_is_listed_before(a: Clump, b: Clump) -> Bool {
  a.row < b.row or (a.row == b.row and a.end <= b.start)
}
