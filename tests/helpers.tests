// The layouts that the examples share, and short ways to write what a layout answers.

import spanstack { Layout, Pixels, Span, View }

// Seven spans on two tracks. Span 0 has children and a grandchild, and span 4 outlasts it.
pub fn unfolded() -> Layout {
  Layout.new([
    Span { start: 0, end: 100 },
    Span { start: 10, end: 60, place: :under(0) },
    Span { start: 20, end: 40, place: :under(0) },
    Span { start: 25, end: 30, place: :under(2) },
    Span { start: 80, end: 120, place: :under(0) },
    Span { start: 110, end: 150 },
    Span { start: 0, end: 200, place: :on_track(7) },
  ])
}

// All of their time, at one unit to a pixel.
pub const whole = View { start: 0, end: 200, width: 200 }

// Lays out spans that have no parents, on track 0.
pub fn layout_of(times: [(Int, Int)]) -> Layout {
  Layout.new(times.map(((start, end)) => Span { start, end }))
}

pub fn rows_of(layout: Layout) -> List<Size> {
  var rows = List<Size>()
  while layout.row_of(rows.size) is some(row) { rows.push(row) }
  rows
}

pub fn bars_of(layout: Layout, view: View) -> List<Size> {
  layout.draw(view).bars.map(bar => bar.span)
}

pub fn shown(pixels: Pixels) -> Text { "{pixels.x}+{pixels.width}" }

pub fn clumps_of(layout: Layout, view: View) -> List<Text> {
  layout.draw(view).clumps.map(clump => {
    place = "{clump.start}..{clump.end} at {shown(clump.pixels)}"
    "row {clump.row}: {clump.tucked} of {clump.count} tucked, {place}"
  })
}

// Returns where the bars and then the clumps are.
pub fn marks_of(layout: Layout, view: View) -> Text {
  drawing = layout.draw(view)
  bars = drawing.bars.map(bar => "bar {bar.span} at {shown(bar.pixels)}")
  clumps = drawing.clumps.map(clump => "clump at {shown(clump.pixels)}")
  (bars + clumps).join(", ")
}

pub fn members_of(layout: Layout, view: View) -> List<List<Size>> {
  layout.draw(view).clumps.map(clump => layout.spans_in(clump))
}

pub fn loads_of(layout: Layout, view: View) -> List<Text> {
  layout.load(view).map(stretch => "row {stretch.row}: {stretch.load} at {shown(stretch.pixels)}")
}

// Counts those that have pixel x.
pub fn covering(x: Int, drawn: [Pixels]) -> Int {
  drawn.count(pixels => pixels.x <= x < pixels.x + pixels.width)
}
