import spanstack { Span }
import system { FakeLog, FakeStdout }

import /src/samples { Length }

test "the picture has names and counts, and is far smaller than its trace" {
  var stdout = FakeStdout.new()
  code = with Console = edit stdout, Log = FakeLog.new() { main() }
  picture = stdout.out.utf8_lossy()
  expect code == 0 and picture.starts_with("<svg")
  expect picture.contains(">compile core<")
    and picture.contains(">step ")
    and picture.contains(">×")

  // Two panels each have two rows of tucked spans, which take at most one shade for each pixel.
  shades = picture.count(load_color)
  expect picture.count(" tucked)") == 2 and 0 < shades <= 2 * 2 * width
  expect picture.count("<rect") - shades < build_trace.make().spans.size / 100

  // Its pins all name what was searched for, and up close one hit is a bar.
  pins = picture.count("<path")
  expect pins > 0 and picture.count("<title>{searched_name}<") == pins
  expect picture.count(hit_color) == pins + 1
}

fn attribute(element: Str, name: Str) -> Str {
  rest = element.cut_text(" {name}='").1 else panic("a box has that attribute")
  rest.cut('\'').0
}

// Returns the color that each pixel of the top row ends up with.
fn top_row_colors(layout: Layout, view: View, span_count: Size) -> List<Text> {
  var colors = List<Text>.filled(view.width, "white")
  for part in panel(layout, List<Text>.filled(span_count, "step"), view) {
    element = part.text()
    if not element.starts_with("<rect") or attribute(element, "y") != "{top_of(0)}" { continue }
    left = attribute(element, "x").to_int() else panic("it's a number")
    painted = attribute(element, "width").to_int() else panic("it's a number")
    for x in left..min(left + painted, view.width) { colors[x] = attribute(element, "fill") }
  }

  colors
}

test "a bar that's just wide enough to see isn't hidden by the sliver before it" {
  layout = Layout.new([Span { start: 10, end: 12 }, Span { start: 12, end: 32 }])
  colors = top_row_colors(layout, View { start: 0, end: 100, width: 10 }, 2)
  expect colors.has(clump_color) and colors.has(bar_colors[1])
}

test "all of each clump shows, and so does every bar with a pixel of its own" (
  lengths: List<Length>,
) {
  var spans = List<Span>(), now = -5
  for length in lengths {
    spans.push(Span { start: now, end: now + length })
    now += length
  }

  (layout, view) = (Layout.new(spans), View { start: 0, end: 60, width: 20 })
  drawing = layout.draw(view)
  colors = top_row_colors(layout, view, spans.size)
  for clump in drawing.clumps {
    expect colors[clump.pixels.x..][..clump.pixels.width].all(color => color == clump_color)
  }

  var marks_at = List.filled(view.width, 0)
  for pixels in drawing.bars.map(bar => bar.pixels) + drawing.clumps.map(clump => clump.pixels) {
    for x in pixels.x..pixels.x + pixels.width { marks_at[x] += 1 }
  }

  for bar in drawing.bars {
    (left, right) = (bar.pixels.x, bar.pixels.x + bar.pixels.width)
    if marks_at[left..right].has(1) {
      expect colors[left..right].has(bar_colors[bar.span % bar_colors.size])
    }
  }
}

test "a folded track is shaded by its load, under its label" {
  layout = Layout.new([Span { start: 0, end: 60 }, Span { start: 20, end: 30 }]).folded([0])
  parts =
    panel(layout, ["a", "b"], View { start: 0, end: 100, width: 100 }).map(part => part.text())
  shades = parts
    .filter(part => part.contains(load_color))
    .map(part => ["x", "width", "opacity"].map(name => attribute(part, name)).join(" "))
  expect shades == ["0 20 0.57", "20 10 1.00", "30 30 0.57"]
  expect parts.last() is some(last) and last.contains(">×2<")
}

test "a hit is colored if it's a bar, and otherwise is pinned on top" {
  layout = Layout.new([Span { start: 0, end: 60 }, Span { start: 70, end: 71 }])
  parts = panel(layout, ["a", "b"], View { start: 0, end: 100, width: 100 }, [0, 1])
    .map(part => part.text())
  [bar, pin] = parts.filter(part => part.contains(hit_color)) else panic("each hit shows once")
  expect bar.starts_with("<rect") and attribute(bar, "x") == "0"
  expect attribute(pin, "d").starts_with("M70.5 {top_of(0) + 6} ") and pin.contains(">b<")
  expect parts.last() == pin
}
