// Prints an SVG picture of one trace at three zooms, and then at two of them with a track and a
// family folded. Each points out the hits of a search by name.

import markup
import spanstack { Layout, Pin, Pixels, Stretch, View }

import ./build_trace

const width = 1200
const row_height = 20
const heading_height = 36
const char_width = 7
const bar_colors: List<Text> = ["#8ecae6", "#ffd166", "#95d5b2", "#f4a9a8", "#cdb4db"]
const clump_color = "#b4bcc6"
const load_color = "#e8590c"
const hit_color = "#d946ef"
const searched_name = "step 2952"

fn main() {
  build = build_trace.make()
  layout = Layout.new(build.spans)
  whole = layout.overview(width)
  views = [
    whole,
    View { ..whole, start: 3_400_000, end: 3_700_000 },
    View { ..whole, start: 3_500_000, end: 3_501_200 },
  ]

  folded_job = build.names.find("compile storage") else panic("the build has that job")
  folded = layout.folded([build_trace.test_track], [folded_job])

  var hits = List<Int>()
  for index, name in build.names {
    if name == searched_name { hits.push(index) }
  }

  var page = Page {}
  for view in views { page.add(layout, build.names, view, hits) }
  for view in views[..2] { page.add(folded, build.names, view, hits) }

  picture: Html = """
    <svg xmlns="http://www.w3.org/2000/svg" width="{width}" height="{page.height}"
      font-family="monospace" font-size="11" style="background: white">{page.panels}</svg>
    """

  Console.print(picture.text())
}

type Page { panels: List<Html> = [], height: Int = 0 }

// Adds a panel at the bottom.
fn Page.add(edit self, layout: Layout, names: [Text], view: View, hits: [Int]) {
  @panels.push("<g transform='translate(0 {@height})'>{panel(layout, names, view, hits)}</g>")
  @height += top_of(layout.row_count())
}

fn panel(layout: Layout, names: [Text], view: View, hits: [Int] = []) -> List<Html> {
  drawing = layout.draw_with_hits(view, hits)
  merged = drawing.clumps.sum(clump => clump.count)
  tucked = drawing.clumps.sum(clump => clump.tucked)
  length = (view.end - view.start).with_commas()
  counts =
    "{drawing.bars.size} bars, and {merged.with_commas()} spans in {drawing.clumps.size} clumps"
  heading = "{length} µs: {counts}"
    + if tucked > 0 { " ({tucked.with_commas()} tucked)" } else { "" }
  var parts: List<Html> = ["<text x='4' y='{heading_height - 8}'>{heading}</text>"]

  for track in layout.tracks {
    (y, height) = (top_of(track.first_row), track.row_count * row_height - 2)
    parts.push("<rect x='0' y='{y}' width='{width}' height='{height}' fill='#f1f3f5'/>")
  }

  for bar in drawing.bars {
    color = if hits.has(bar.span) { hit_color } else { bar_colors[bar.span % bar_colors.size] }
    parts.push(box(bar.row, less_gap(bar.pixels), color))
  }

  // Clumps go after bars, since one may share a pixel with a bar.
  parts.append(drawing.clumps.map(clump => box(clump.row, clump.pixels, clump_color)))

  stretches = layout.load(view)
  if stretches.map(stretch => stretch.load).max() is some(busiest) {
    parts.append(stretches.map(stretch => shade(stretch, busiest)))
  }

  parts.append(drawing.bars.filter_map(bar => caption(bar.row, bar.label, names[bar.span])))
  parts.append(
    drawing.clumps.filter_map(clump => caption(clump.row, clump.label, "×{clump.count}"))
  )
  parts.append(drawing.pins.map(pin => marker(pin, names[pin.span])))
  parts
}

fn box(row: Int, pixels: Pixels, color: Str) -> Html {
  (y, height) = (top_of(row), row_height - 2)
  "<rect x='{pixels.x}' y='{y}' width='{pixels.width}' height='{height}' fill='{color}'/>"
}

// A gap tells bars of one color apart. Two pixels can't spare one, since a clump may cover the
// first. Nor can a clump, whose last pixel may have a pin.
fn less_gap(pixels: Pixels) -> Pixels {
  if pixels.width > 2 { Pixels { ..pixels, width: pixels.width - 1 } } else { pixels }
}

// Tints a stretch by its share of the panel's greatest load. Even the least load gets enough to
// show.
fn shade(stretch: Stretch, busiest: Int) -> Html {
  (pixels, y, height) = (stretch.pixels, top_of(stretch.row), row_height - 2)
  opacity = (0.15 + 0.85 * F64(stretch.load) / F64(busiest)).to_fixed(2)
  """
    <rect x='{pixels.x}' y='{y}' width='{pixels.width}' height='{height}'
      fill='{load_color}' opacity='{opacity}'/>
    """
}

// Points down at a pin's pixel from the top of its row, and shows the hit's name on hover.
fn marker(pin: Pin, name: Str) -> Html {
  outline = "M{pin.x}.5 {top_of(pin.row) + 6} l-4 -8 h8 z"
  "<path d='{outline}' fill='{hit_color}'><title>{name}</title></path>"
}

// Returns none unless the text fits the label's room.
fn caption(row: Int, label: Pixels?, text: Str) -> Html? {
  room = try label
  if text.char_count() * char_width > room.width { return none }
  "<text x='{room.x}' y='{top_of(row) + 13}'>{text}</text>"
}

fn top_of(row: Int) -> Int { heading_height + row * row_height }
