// Stacks nested and concurrent time spans into rows, and merges those that are too thin to see.
//
// Make a Layout once, and draw it again for each zoom or pan.

pub module

import ./src/packing
import ./src/row { Entry, Row }
import ./src/span
import ./src/view { Scale, label_within }

pub type Span = span.Span
pub type Place = span.Place
pub type BadSpan = span.BadSpan
pub type Track = packing.Track
pub type View = view.View
pub type BadView = view.BadView
pub type Pixels = view.Pixels
pub type Width = view.Width

// A span that's wide enough to see. `span` is its index in the list that the layout was made from,
// `pixels` is its visible part, and `label` is the room for text there.
pub data Bar { span: Size, row: Size, pixels: Pixels, label: Pixels? }

// One or more slivers in a row, with no bar or visible gap between them. It counts only those in
// the window. `start` and `end` are their times, and `first` is the first one's position in its
// row.
pub data Clump {
  count: Size,
  row: Size,
  pixels: Pixels,
  label: Pixels?,
  start: Int,
  end: Int,
  first: Size,
}

// Both lists go from top to bottom, and from left to right in each row.
pub data Drawing { bars: List<Bar>, clumps: List<Clump> }

pub type Layout { pub readonly tracks: List<Track>, row_by_span: List<Size>, rows: List<Row> }

// Gives each span its row for good. The spans can be in any order.
pub fn Layout.new(spans: [Span]) -> Layout fails BadSpan {
  packed = packing.pack(spans)
  var entries_by_row = List.filled(packed.row_count, List<Entry>())
  for index, each in spans {
    entries_by_row[packed.row_by_span[index]].push(Entry {
      span: index,
      start: each.start,
      end: each.end,
    })
  }

  var rows = List<Row>()
  for entries in take entries_by_row { rows.push(Row.new(entries)) }
  Layout { tracks: packed.tracks, row_by_span: packed.row_by_span, rows }
}

pub fn Layout.row_count(self) -> Size { @rows.size }

// Returns the row of the span at an index, or none if there's no such span. The top row is 0.
pub fn Layout.row_of(self, index: Int) -> Size? { try @row_by_span.get(index) }

// Returns a view that's just long enough to show every span.
pub fn Layout.overview(self, width: Int) -> View {
  start = @rows.filter_map(row => row.entries.first()?.start).min() else 0
  end = @rows.filter_map(row => row.entries.last()?.end).max() else 0
  if start < end { return View { start, end, width } }

  // A window can't be empty, so a trace that takes no time gets one unit.
  if end < Int.max_value() {
    View { start, end: end + 1, width }
  } else {
    View { start: start - 1, end, width }
  }
}

// Returns what to draw. The time that it takes follows the size of the drawing, and barely depends
// on how many spans are in each clump.
pub fn Layout.draw(self, view: View) -> Drawing fails BadView {
  scale = Scale.new(view)
  var drawing = Drawing { bars: [], clumps: [] }
  end_row = min(view.first_row + (view.max_rows else @rows.size), @rows.size)
  for row in view.first_row..end_row {
    entries = @rows[row].entries
    for run in @rows[row].runs(scale, view.min_bar_width) {
      (start, end) = (entries[run.from].start, entries[run.to - 1].end)
      pixels = scale.pixels(start, end)
      label = label_within(pixels, view)
      if run.is_bar {
        drawing.bars.push(Bar { span: entries[run.from].span, row, pixels, label })
      } else {
        count = run.to - run.from
        drawing.clumps.push(Clump { count, row, pixels, label, start, end, first: run.from })
      }
    }
  }

  drawing
}

// Returns the indexes of the spans that a clump counts, earliest first. The clump has to be one
// that this layout drew.
pub fn Layout.spans_in(self, clump: Clump) -> List<Size> {
  require clump.row < @rows.size, clump.first + clump.count <= @rows[clump.row].entries.size

  @rows[clump.row].entries[clump.first..clump.first + clump.count].map(entry => entry.span)
}
