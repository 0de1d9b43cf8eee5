// Prints an SVG picture of one trace at three zooms.

import markup
import spanstack { Layout, Pixels, View }

import ./build_trace

const width = 1200
const row_height = 20
const heading_height = 36
const char_width = 7
const bar_colors: List<Text> = ["#8ecae6", "#ffd166", "#95d5b2", "#f4a9a8", "#cdb4db"]
const clump_color = "#b4bcc6"

fn main() {
  build = build_trace.make()
  layout = Layout.new(build.spans)
  whole = layout.overview(width)
  views = [
    whole,
    View { ..whole, start: 3_400_000, end: 3_700_000 },
    View { ..whole, start: 3_500_000, end: 3_501_200 },
  ]

  panel_height = heading_height + layout.row_count() * row_height
  var panels = List<Html>()
  for at, view in views {
    panels.push(
      "<g transform='translate(0 {at * panel_height})'>{panel(layout, build.names, view)}</g>"
    )
  }

  picture: Html = """
    <svg xmlns="http://www.w3.org/2000/svg" width="{width}" height="{views.size * panel_height}"
      font-family="monospace" font-size="11" style="background: white">{panels}</svg>
    """

  Console.print(picture.text())
}

fn panel(layout: Layout, names: [Text], view: View) -> List<Html> {
  drawing = layout.draw(view)
  merged = drawing.clumps.sum(clump => clump.count)
  length = (view.end - view.start).with_commas()
  counts =
    "{drawing.bars.size} bars, and {merged.with_commas()} spans in {drawing.clumps.size} clumps"
  var parts: List<Html> = ["<text x='4' y='{heading_height - 8}'>{length} µs: {counts}</text>"]

  for track in layout.tracks {
    (y, height) = (top_of(track.first_row), track.row_count * row_height - 2)
    parts.push("<rect x='0' y='{y}' width='{width}' height='{height}' fill='#f1f3f5'/>")
  }

  for bar in drawing.bars {
    color = bar_colors[bar.span % bar_colors.size]
    parts.push(mark(bar.row, bar.pixels, color, bar.label, names[bar.span]))
  }

  // Clumps go last, since a thin one may share its pixel with a bar.
  for clump in drawing.clumps {
    parts.push(mark(clump.row, clump.pixels, clump_color, clump.label, "×{clump.count}"))
  }

  parts
}

// Draws a box, with its text if that fits the label's room.
fn mark(row: Int, pixels: Pixels, color: Str, label: Pixels?, text: Str) -> Html {
  (y, height) = (top_of(row), row_height - 2)

  // A gap tells neighbors of one color apart. Two pixels can't spare one, since a clump may cover
  // the first.
  painted = if pixels.width > 2 { pixels.width - 1 } else { pixels.width }
  box: Html = "<rect x='{pixels.x}' y='{y}' width='{painted}' height='{height}' fill='{color}'/>"
  if label is some(room) and text.char_count() * char_width <= room.width {
    return "{box}<text x='{room.x}' y='{y + 13}'>{text}</text>"
  }

  box
}

fn top_of(row: Int) -> Int { heading_height + row * row_height }
