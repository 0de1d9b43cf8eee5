// Why a drawing keeps its rules: what each run and each row adds to it.

part of spanstack

// True if the marks that are drawn so far are each right and are in order. Others may be missing.
spec fn Layout.marks_keep_the_rules(self, drawing: Drawing, view: View) -> Bool {
  @is_in_order(drawing)
    and barely_overlap(drawing.bars, drawing.clumps)
    and drawing.pins.is_empty()
    and (every bar in drawing.bars {
      @row_of(bar.span) == bar.row
        and is_in_sight(bar.pixels, bar.label, view)
        and @places_bar(bar, view)
        and not @tucked[bar.span]
    })
    and every clump in drawing.clumps {
      is_in_sight(clump.pixels, clump.label, view)
        and @places_clump(clump, view)
        and @covers_its_spans(clump, view)
        and @counts_tucked(clump)
        and clump.stamp == @stamp
        and @is_fully_merged(clump, view)
    }
}

// True if the drawing has nothing from this entry of this row on.
spec fn Layout.stops_by(self, drawing: Drawing, row: Int, at: Int) -> Bool {
  (every bar in drawing.bars {
    bar.row < row or (bar.row == row and @is_among(bar.span, row, 0, at))
  })
    and every clump in drawing.clumps {
      clump.row < row or (clump.row == row and limit_of(clump) <= at)
    }
}

// True if a span is in this many more marks than it was, all of the kind that its width calls for.
spec fn Layout.is_in_more_marks(
  self,
  index: Int,
  times: Int,
  view: View,
  before: Drawing,
  after: Drawing,
) -> Bool {
  require 0 <= index < @spans.size

  more_bars =
    after.bars.count(bar => bar.span == index) - before.bars.count(bar => bar.span == index)
  more_clumps = after.clumps.count(clump => @counts(clump, index))
    - before.clumps.count(clump => @counts(clump, index))
  if @is_bar(index, view) {
    more_bars == times and more_clumps == 0
  } else {
    more_bars == 0 and more_clumps == times
  }
}

spec fn Layout.is_among(self, index: Int, row: Int, from: Int, to: Int) -> Bool {
  0 <= row < @rows.size
    and any at, entry in @rows[row].entries { from <= at < to and entry.span == index }
}

spec fn Layout.is_drawn_by(self, run: Run, row: Int, index: Int, view: View) -> Bool {
  @is_among(index, row, run.from, run.to)
    and @spans.get(index) is some(each)
    and view.has_time(each.start, each.end)
}

spec fn Layout.times_in(self, runs: [Run], row: Int, index: Int, view: View) -> Int {
  runs.count(run => @is_drawn_by(run, row, index, view))
}

// A span is in a row's runs as often as its one entry is.
proof fn row_is_shown(layout: Layout, row: Int, runs: [Run], view: View, scale: Scale) {
  require 0 <= row < layout.rows.size, scale.is_of(view)
  require every at, entry in layout.rows[row].entries {
    if entry.is_in_window(scale) { runs_holding(runs, at) == 1 }
  }

  claim every index, each in layout.spans {
    layout.times_in(runs, row, index, view)
      == Int(layout.row_by_span[index] == row and view.has_time(each.start, each.end))
  }
}

// What's drawn so far ends by the pixel in which the next entry starts.
proof fn marks_end_by(layout: Layout, drawing: Drawing, row: Int, at: Int, view: View) {
  spec start = layout.rows[row].entries[at].start

  require 0 <= row < layout.rows.size, 0 <= at < layout.rows[row].entries.size
  require view.start < view.end, view.width >= 1
  require layout.marks_keep_the_rules(drawing, view), layout.stops_by(drawing, row, at)
  require every clump in drawing.clumps { clump.row < row or clump.end <= start }

  claim every bar in drawing.bars {
    bar.row < row or bar.pixels.x + bar.pixels.width - 1 <= view.first_pixel(start)
  }

  claim every clump in drawing.clumps {
    clump.row < row or clump.pixels.x + clump.pixels.width - 1 <= view.first_pixel(start)
  }

  later_is_further_right(view, start)
}

proof fn clump_is_fully_merged(layout: Layout, clump: Clump, run: Run, view: View, scale: Scale) {
  spec entries = layout.rows[clump.row].entries

  require clump.row < layout.rows.size, clump.first == run.from, limit_of(clump) == run.to
  require scale.is_of(view), is_longest_run(run, entries, scale, view.min_bar_width)
  require clump.end == reach_at(entries, run.to - 1)

  claim layout.is_fully_merged(clump, view)
}

proof fn skipped_are_tucked(entries: [Entry], time: Int) {
  require every entry in entries { entry.is_tucked or not entry.is_too_early_for(time) }
  claim entries.count(entry => entry.is_tucked and not entry.is_too_early_for(time))
    == entries.count(entry => entry.is_tucked)
      - entries.count(entry => entry.is_too_early_for(time))
}
