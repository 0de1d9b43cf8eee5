# spanstack
spanstack is a Stet package that lays out a trace for a viewer. A trace is a list of *spans*, such as requests, build steps or factory jobs, each with a start and an end. It can hold a million of them, most far narrower than a pixel.

The package stacks the spans into rows once, with each child below its parent. Then, for any window of time and any width, it tells you what to paint. A span that's wide enough to see is a *bar*. One that's too thin is a *sliver*, and slivers that are close together merge into a *clump*, which counts them. That keeps each row's drawing small, however many spans it has. You do the painting.

## Drawing a trace
Add the package to your project with `stet add PATH/TO/THIS/FOLDER local/spanstack`. Make a `Layout` from your spans once, and call `draw` for each zoom or pan. This program draws a whole trace, and then zooms in.

```stet
import local/spanstack { Layout, Span, View }

fn main() {
  // A request, and a thousand short queries under it.
  var spans: List<Span> = [Span { start: 0, end: 10_000, place: :on_track(0) }]
  for query in 0..1000 {
    spans.push(Span { start: 5 * query, end: 5 * query + 4, place: :under(0) })
  }

  layout = Layout.new(spans)
  for view in [layout.overview(800), View { start: 100, end: 110, width: 800 }] {
    Console.print("from {view.start} to {view.end}")
    drawing = layout.draw(view)
    for bar in drawing.bars {
      Console.print("  row {bar.row}: span {bar.span} at {bar.pixels.x}, {bar.pixels.width} wide")
    }

    for clump in drawing.clumps {
      Console.print("  row {clump.row}: {clump.count} spans, {clump.pixels.width} wide")
    }
  }
}
```
```text
from 0 to 10000
  row 0: span 0 at 0, 800 wide
  row 1: 1000 spans, 400 wide
from 100 to 110
  row 0: span 0 at 0, 800 wide
  row 1: span 21 at 0, 320 wide
  row 1: span 22 at 400, 320 wide
```

For a fuller example, demo/ paints a build of 100,000 spans as an SVG picture, at several zooms, with folds and a search. Run this in the package's folder:

    stet build demo/main.stet -o tmp/demo && tmp/demo > tmp/build.svg

### Spans
Times are Ints in any unit, and nanoseconds since 1970 stay exact. A span is known by its index in your list, so keep names and colors in a list beside it. Its place is either `:under(parent_index)` or `:on_track(id)`, and by default it's on track 0. A *track* is a band of rows, such as for one thread or one machine. A span and its descendants are a *family*, which stays together on the track of its root. A child may start before its parent, or outlast it.

### Views
A `View` is the window of time from `start` to `end`, drawn `width` pixels wide. It also has these options, whose widths are in pixels.

| Option | Default | Meaning |
|-|-|-|
| `first_row`, `max_rows` | all rows | These choose the rows to draw. Pass those on screen if the trace can be tall. |
| `min_bar_width` | 2 | A span that's narrower is a sliver. Slivers merge unless a bar, or a gap this wide, is between them. A lone sliver is a clump of one. |
| `label_padding` | 4 | This much space is left on each side of a label. |
| `min_label_width` | 16 | With less room than this, `label` is none. |

### Drawings
A drawing lists its bars and its clumps from top to bottom, and from left to right. Each has a `row`, its visible `pixels`, and a `label`, which is the room for its text. Those last two have an `x` and a `width`. A bar names its `span`. A clump has a `count` of its spans that are in the window, with their earliest `start` and latest `end`.

Everything is at least one pixel wide, and a clump has every pixel that one of its spans would cover alone. So neighbors can share one pixel, and you should paint clumps last. A row has at most `2 * (width / min_bar_width) + 3` bars and clumps.

To list a clump's spans, as for a tooltip, pass it to `spans_in`. Any layout with the same spans and folds as the one that drew it can do that. If `spans_in` fails after a fold, catch that and draw again.

## Folding
`layout.folded` returns a new layout in which some tracks or spans are folded. A fold *tucks* spans away. A folded track takes one row, which holds all its spans. A folded span is drawn as usual, with all its descendants in the row below it. Other families may move as a result. The folds replace any earlier ones, so keep your own lists of what's folded, and `layout.folded()` unfolds everything. A tucked span is never a bar. It merges like a sliver, and a clump's `tucked` says how many of its spans are tucked.

To show when the tucked spans were busy, shade them by their *load*. A pixel's load is how many of its row's tucked spans would cover it, if each were drawn alone. `layout.load` returns *stretches*, which are the longest runs of pixels with one load, in the same order as a drawing. Pixels with no load are left out. Add these lines to the end of `main` above:

```stet
folded = layout.folded(track_ids: [0])
for stretch in folded.load(folded.overview(100)) {
  pixels = stretch.pixels
  Console.print("row {stretch.row}: load {stretch.load} at {pixels.x}, {pixels.width} wide")
}
```
```text
row 0: load 21 at 0, 50 wide
row 0: load 1 at 50, 50 wide
```

## Pointing out spans
To point out a selection or a search's results, pass their indexes to `draw_with_hits`, in any order. Those spans are the *hits*. Color the bars that are hits yourself. A hit gets a *pin* if a clump counts it, or if it's a bar whose pixels are all covered by clumps or other bars. Paint the pins on top.

A pin's `x` is the first pixel that the hit would cover in its `row`, and its `span` is the one to select on a click. Hits that need a pin in the same pixel share one, which names the lowest index, so a row has at most `width` pins. They come in the same order as a drawing. Add these lines to `main` too. Span 0 is a bar, and spans 21 and 22 share a pixel.

```stet
found = layout.draw_with_hits(layout.overview(800), [0, 900, 22, 21])
for pin in found.pins { Console.print("row {pin.row}: span {pin.span} at {pin.x}") }
```
```text
row 1: span 21 at 8
row 1: span 900 at 359
```

## All the calls
| Call | What it does |
|-|-|
| `Layout.new(spans)` | Packs the spans, which can be in any order. It fails with a `BadSpan` if one ends before it starts, its parent is missing, or it's its own ancestor. |
| `layout.folded(track_ids, indexes)` | Returns a new layout with just those tracks and spans folded. Either list can be left out. It fails with a `BadFold` if an id has no track or an index has no span. |
| `layout.draw(view)` | Returns the `bars` and `clumps`. It fails with a `BadView` if the window is empty or the width is under 1. |
| `layout.draw_with_hits(view, hits)` | Returns the same drawing, with `pins` for the hits that no bar shows. It refuses the same views, and otherwise fails with a `BadHit` if an index has no span. |
| `layout.load(view)` | Returns how many tucked spans cover each pixel, as a list of `Stretch`. It covers the same rows and refuses the same views as `draw`. |
| `layout.overview(width)` | Returns a view of the whole trace, from its first start to its last end. |
| `layout.spans_in(clump)` | Lists a clump's spans by start, then end, then index. It fails with a `BadClump` if other spans were tucked when the clump was drawn. |
| `layout.row_of(index)`, `layout.row_count()` | Give a span's row, from 0 at the top, and how many rows there are. There are never more rows than spans. |
| `layout.tracks` | Holds each track's `id`, `first_row` and `row_count`, in the order of their ids, which is also their order from the top. |

## Speed
On one core, a million spans of requests were packed in 0.2 s and folded in about the same time, and 60 rows at 2,000 pixels were drawn in about 1 ms or less at each zoom. With every request folded, their load took up to 10 ms. Where a million tucked spans overlap at random, it took 13 ms for one row and 90 ms for 60. `spans_in` can take a few ms for a small clump, since it passes over the tucked spans among them that ended before the window. With all million spans as hits and every row in view, a frame took 60 to 120 ms for most shapes, and at most 0.4 s.

The slowest shape in test/million.stet, where all million run at once, took 2 s to pack. A layout keeps a copy of its spans, which those folded from it share. That whole script, which holds two layouts at a time, needs about 700 MB.

## Limits
- A layout's spans are fixed. To add spans, make a new layout.
- Slivers in different rows never merge, so the limits on bars, clumps and pins are for one row. A million spans that all run at once take a million rows unless they're tucked. Set `max_rows` to keep the whole drawing small.
- Children that run long after their parents make a trace tall, since a family keeps its rows for all of its time. If 1,000 requests follow each other, and each has one child that runs after them all, they take 2,000 rows. Folding the requests doesn't help, but folding the track does.
- Folding a family can make its track taller, since the families are packed again and may fit together less well.
- Load counts spans and not time, so many short spans can shade darker than a few long ones.
- Hits that start together in a row share a pin at every zoom, so a click on it can only select the lowest.
- Any change in which spans are tucked makes `spans_in` refuse every earlier clump, even one on another track. Draw again to get new clumps.
- `spans_in` can't always tell that a clump is from another list of spans, so don't keep one once the list changes. If the same indexes are tucked, and the new spans at the clump's position start and end when it does, you get those spans.
- Building a `View` panics if an option is negative, or if `min_bar_width` or `min_label_width` is 0.
- A caller that says `must not panic` can't be released, but one that says `must only panic explicitly` can.

## What's proved, and what's only tested
These things are proved for any spans, folds and view. The claims in spanstack.stet give the detail, and `stet prove --list-claims` lists them.
- Packing, folding, drawing, finding pins and load, and listing a clump all finish without a panic. Just the bad spans, folds, views and hits are refused.
- A child is below its parent, spans in a row never overlap, and a family stays together on its track. Only tucked spans are excused, and earlier folds make no difference.
- Each span in view is one bar or is counted in one clump, in the same row at every zoom. A span that's wide enough to see is only merged if it's tucked.
- Bars, clumps and labels are where their times put them, and a row keeps to its limit on bars and clumps.
- Every hit in view shows, by its bar or by a pin, and every pixel's load is right.
- The layout that drew a clump lists just the spans that it counted. After a fold you get the same ones, or a refusal if other spans are tucked.
- An overview holds every span.

The proofs take some things on trust:
- They assume that Stet's own library, such as its sort, works as it says.
- They don't cover running out of memory, or out of stack in the packing's one recursion, which is at most 49 calls deep.
- They assume that two SHA-256 digests never collide, since a clump carries a digest of which spans were tucked.
- They only cover views that can be built, as Limits explains.

These things are only tested, on examples and against plain models:
- Each family goes as high as it fits, in the order that NOTES.md gives, and no row is empty.
- The order and repeats of folds change no row, and the lowest of several bad folds is named.
- The defaults have the values above, and refusals have the right wording.
- A frame doesn't visit each sliver, and packing and folding stay fast. test/million.stet checks that on a million spans. The times and the memory under Speed were only measured.

A program that adds the package proves some of the claims again, the first time that it's proved. That took 26 to 30 seconds for the three examples above together.
