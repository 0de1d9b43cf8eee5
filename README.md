# spanstack
A Stet package that stacks nested and concurrent time spans into rows, as in a trace viewer. It packs the rows once. Then, for any window of time and any width, it returns a bar for each span that's wide enough to see, and a counted clump for each run of slivers. You do the painting.

## Using it
Add it to your project with `stet add PATH/TO/THIS/FOLDER local/spanstack`.

```stet
import local/spanstack { Layout, Span, View }

fn main() {
  // A request, and a thousand short queries under it.
  var spans: List<Span> = [Span { start: 0, end: 10_000, place: :on_track(0) }]
  for query in 0..1000 {
    spans.push(Span { start: 5 * query, end: 5 * query + 4, place: :under(0) })
  }

  layout = Layout.new(spans)
  for view in [layout.overview(800), View { start: 100, end: 110, width: 800 }] {
    Console.print("from {view.start} to {view.end}")
    drawing = layout.draw(view)
    for bar in drawing.bars {
      Console.print("  row {bar.row}: span {bar.span} at {bar.pixels.x}, {bar.pixels.width} wide")
    }

    for clump in drawing.clumps {
      Console.print("  row {clump.row}: {clump.count} spans, {clump.pixels.width} wide")
    }
  }
}
```
```text
from 0 to 10000
  row 0: span 0 at 0, 800 wide
  row 1: 1000 spans, 399 wide
from 100 to 110
  row 0: span 0 at 0, 800 wide
  row 1: span 21 at 0, 320 wide
  row 1: span 22 at 400, 320 wide
```

demo/ paints a build of 100,000 spans at three zooms, with tracks and labels:

    stet build demo/main.stet -o tmp/demo && tmp/demo > tmp/build.svg

| Call | What it does |
|-|-|
| `Layout.new(spans)` | Packs the spans, which can be in any order. It fails with a `BadSpan` if one ends before it starts, its parent is missing, or its ancestors go in a circle. |
| `layout.draw(view)` | Returns the `bars` and `clumps`. It fails with a `BadView` if the window is empty or the width is under 1. |
| `layout.overview(width)` | Returns a view of the whole trace. |
| `layout.spans_in(clump)` | Lists a clump's spans, as for a tooltip. |
| `layout.row_of(index)`, `layout.row_count()` | Give a span's row, from 0 at the top, and how many rows there are. |
| `layout.tracks` | Each track's `id`, `first_row` and `row_count`, in the order of their ids. |

**Spans.** Times are Ints in any unit, and nanoseconds since 1970 stay exact. A span is known by its index in your list, so keep names and colors in a list beside it. Its place is `:on_track(id)` or `:under(parent_index)`. A child may start before its parent, or outlast it. To add spans, make a new layout.

**Views.** Besides `start`, `end` and `width`, a `View` has these options. Widths are in pixels.

| Option | Default | Meaning |
|-|-|-|
| `first_row`, `max_rows` | all rows | The rows to draw. Pass those on screen if the trace can be tall, since merging never crosses rows. |
| `min_bar_width` | 2 | A span that's narrower is a sliver. Slivers merge unless a bar, or a gap this wide, is between them. A lone sliver is a clump of one. |
| `label_padding` | 4 | The space on each side of a label. |
| `min_label_width` | 16 | With less room than this, `label` is none. |

**Drawings.** Each bar and clump has a `row`, its visible `pixels`, and a `label`, which is the room for its text. Those two have an `x` and a `width`. Everything is at least one pixel wide, and something that had to be widened to that may share its pixel with a neighbor, so paint clumps last. A row has at most `2 * (width / min_bar_width) + 3` bars and clumps.

**Speed.** On one core, a million spans of requests were packed in 0.2 s, and 60 rows at 2,000 pixels were drawn in under 1 ms at each zoom. The slowest shape in test/million.stet, where all million run at once, took 2 s to pack. That whole script needs under 300 MB.

## What's proved, and what isn't
Proved, for every call that returns:
- A child is below its parent.
- At any zoom, a bar or a clump is in the row that the layout gave its spans.
- A label is within its bar's or clump's pixels, and those are within the drawing's width.
- When a row is split into bars and clumps, each of its spans in the window goes in exactly one, and none from outside does. A span is a bar of its own exactly when it's wide enough to see. The steps around that, which file each span in its row and copy the pieces into the drawing, are only tested not to lose or change any.
- `draw` refuses only an empty window or a width under 1.

Checked each time that a layout is made, and also tested: spans in a row never overlap.

Only tested, on examples and generated traces:
- Families stay together, on their own track, and no row is empty.
- Good spans are accepted, and bad ones are refused.
- Bars and clumps are at the right pixels, and a clump takes in all the slivers that it should.
- The drawing stays small, with a million spans too.
