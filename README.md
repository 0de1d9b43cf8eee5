# spanstack
A Stet package that stacks nested and concurrent time spans into rows, as in a trace viewer. It packs the rows once. Then, for any window of time and any width, it returns a bar for each span that's wide enough to see, and a counted clump for each run of slivers. Tracks and families can be folded away, and still show when they were busy. Pins show where a search's hits are when no bar does. You do the painting.

## Using it
Add it to your project with `stet add PATH/TO/THIS/FOLDER local/spanstack`.

```stet
import local/spanstack { Layout, Span, View }

fn main() {
  // A request, and a thousand short queries under it.
  var spans: List<Span> = [Span { start: 0, end: 10_000, place: :on_track(0) }]
  for query in 0..1000 {
    spans.push(Span { start: 5 * query, end: 5 * query + 4, place: :under(0) })
  }

  layout = Layout.new(spans)
  for view in [layout.overview(800), View { start: 100, end: 110, width: 800 }] {
    Console.print("from {view.start} to {view.end}")
    drawing = layout.draw(view)
    for bar in drawing.bars {
      Console.print("  row {bar.row}: span {bar.span} at {bar.pixels.x}, {bar.pixels.width} wide")
    }

    for clump in drawing.clumps {
      Console.print("  row {clump.row}: {clump.count} spans, {clump.pixels.width} wide")
    }
  }
}
```
```text
from 0 to 10000
  row 0: span 0 at 0, 800 wide
  row 1: 1000 spans, 400 wide
from 100 to 110
  row 0: span 0 at 0, 800 wide
  row 1: span 21 at 0, 320 wide
  row 1: span 22 at 400, 320 wide
```

demo/ paints a build of 100,000 spans at three zooms, with tracks and labels, and then with a track and a family folded and shaded by load. Each panel points out the hits of a search:

    stet build demo/main.stet -o tmp/demo && tmp/demo > tmp/build.svg

| Call | What it does |
|-|-|
| `Layout.new(spans)` | Packs the spans, which can be in any order. It fails with a `BadSpan` if one ends before it starts, its parent is missing, or it's its own ancestor. |
| `layout.folded(track_ids, indexes)` | Returns a new layout with just those tracks and spans folded. Either list can be left out. It fails with a `BadFold` if an id has no track or an index has no span. |
| `layout.draw(view)` | Returns the `bars` and `clumps`. It fails with a `BadView` if the window is empty or the width is under 1. |
| `layout.draw_with_hits(view, hits)` | Returns the same drawing, with `pins` for the hits that no bar shows. It refuses the same views, and otherwise fails with a `BadHit` if an index has no span. |
| `layout.load(view)` | Returns how many tucked spans cover each pixel, as a list of `Stretch`. It covers the same rows and refuses the same views as `draw`. |
| `layout.overview(width)` | Returns a view of the whole trace. |
| `layout.spans_in(clump)` | Lists a clump's spans, as for a tooltip, by start, then end, then index. It fails with a `BadClump` if other spans were tucked when the clump was drawn. |
| `layout.row_of(index)`, `layout.row_count()` | Give a span's row, from 0 at the top, and how many rows there are. |
| `layout.tracks` | Each track's `id`, `first_row` and `row_count`, in the order of their ids. |

**Spans.** Times are Ints in any unit, and nanoseconds since 1970 stay exact. A span is known by its index in your list, so keep names and colors in a list beside it. Its place is `:on_track(id)` or `:under(parent_index)`, and by default track 0. A span and its descendants are a *family*, which is drawn on the track of its root. A child may start before its parent, or outlast it.

**Views.** Besides `start`, `end` and `width`, a `View` has these options. Widths are in pixels.

| Option | Default | Meaning |
|-|-|-|
| `first_row`, `max_rows` | all rows | The rows to draw. Pass those on screen if the trace can be tall. |
| `min_bar_width` | 2 | A span that's narrower is a sliver. Slivers merge unless a bar, or a gap this wide, is between them. A lone sliver is a clump of one. |
| `label_padding` | 4 | The space on each side of a label. |
| `min_label_width` | 16 | With less room than this, `label` is none. |

**Drawings.** Each bar and clump has a `row`, its visible `pixels`, and a `label`, which is the room for its text. Those two have an `x` and a `width`. Everything is at least one pixel wide, and a clump has every pixel that one of its spans would cover alone. Either can make it share one pixel with a neighbor, so paint clumps last. A row has at most `2 * (width / min_bar_width) + 3` bars and clumps.

**Folding.** A fold *tucks* spans away. A folded track takes one row, which holds all its spans. A folded span is drawn as usual, with all its descendants in the row below it. Other families may move as a result. The folds replace any earlier ones, so keep your own lists of what's folded, and `layout.folded()` unfolds everything. A tucked span is never a bar. It merges like a sliver, and a clump's `tucked` says how many of its spans are tucked.

**Keeping a clump.** Any layout with the same spans and folds as the one that drew a clump can list it. While other spans are tucked, `spans_in` fails, so catch that and draw again.

**Load.** A pixel's load is how many of its row's tucked spans would cover it, if each were drawn alone. A stretch is a run of pixels with one load, and those with none are left out. With the layout above:

```stet
folded = layout.folded(track_ids: [0])
for stretch in folded.load(folded.overview(100)) {
  pixels = stretch.pixels
  Console.print("row {stretch.row}: load {stretch.load} at {pixels.x}, {pixels.width} wide")
}
```
```text
row 0: load 21 at 0, 50 wide
row 0: load 1 at 50, 50 wide
```

**Hits.** To point out a selection or a search's results, pass their indexes to `draw_with_hits`, in any order. Color the bars that are hits yourself. A hit gets a pin if a clump counts it, or if it's a bar whose pixels are all covered by clumps or other bars. Paint the pins on top. A pin's `x` is the first pixel that the hit would cover in its `row`, and its `span` is the one to select on a click. Hits that need a pin in the same pixel share one, which names the lowest index, so a row has at most `width` pins. With the first layout, span 0 is a bar, and spans 21 and 22 share a pixel:

```stet
found = layout.draw_with_hits(layout.overview(800), [0, 900, 22, 21])
for pin in found.pins { Console.print("row {pin.row}: span {pin.span} at {pin.x}") }
```
```text
row 1: span 21 at 8
row 1: span 900 at 359
```

**Speed.** On one core, a million spans of requests were packed in 0.2 s and folded in about the same time, and 60 rows at 2,000 pixels were drawn in about 1 ms or less at each zoom. With every request folded, their load took up to 10 ms. Where a million tucked spans overlap at random, it took 13 ms for one row and 90 ms for 60. `spans_in` can take a few ms for a small clump, since it passes over the tucked spans among them that ended before the window. With all million spans as hits and every row in view, a frame took 60 to 120 ms for most shapes, and at most 0.4 s.

The slowest shape in test/million.stet, where all million run at once, took 2 s to pack. A layout keeps a copy of its spans, which those folded from it share. That whole script, which holds two layouts at a time, needs about 700 MB.

## Limits
- A layout's spans are fixed. To add spans, make a new layout.
- Slivers in different rows never merge, so the limits on bars, clumps and pins are for one row. A million spans that all run at once take a million rows unless they're tucked. Set `max_rows` to keep the whole drawing small.
- Children that run long after their parents make a trace tall, since a family keeps its rows for all of its time. If 1,000 requests follow each other, and each has one child that runs after them all, they take 2,000 rows. Folding the requests doesn't help, but folding the track does.
- Folding a family can make its track taller, since the families are packed again and may fit together less well.
- Load counts spans and not time, so many short spans can shade darker than a few long ones.
- Hits that start together in a row share a pin at every zoom, so a click on it can only select the lowest.
- Any change in which spans are tucked makes `spans_in` refuse every earlier clump, even one on another track. Draw again to get new clumps.
- `spans_in` can't always tell that a clump is from another list of spans, so don't keep one once the list changes. If the same indexes are tucked, and the new spans at the clump's position start and end when it does, you get those spans.
- Building a `View` panics if an option is negative, or if `min_bar_width` or `min_label_width` is 0.
- A caller that says `must not panic` can't be released, but one that says `must only panic explicitly` can.

## What's proved, and what isn't
The claims are on the functions in spanstack.stet, apart from one on shared pixels in src/view.stet and one on finding a clump's end in src/row.stet. `stet prove --list-claims` lists them. They're about the spans that you pass in and the drawing that you get back. A program that adds the package proves some of them again, which takes up to twenty seconds the first time.

`Layout.new`, `folded`, `draw`, `draw_with_hits`, `load` and `spans_in` are each proved to finish, and not to panic.

Proved of `Layout.new`, for any list of spans:
- It accepts all good spans and no bad ones, and a refusal names a span that has that fault. For a circle of parents, that's the lowest span that's its own ancestor, and no span has another fault.
- A child is below its parent, and two spans in a row never overlap.
- A family stays together: no other span comes inside its box of rows and time. It's in the rows of its root's track, and the tracks follow each other in the order of their ids.
- There are never more rows than spans.

Proved of `folded`, for any layout and any folds:
- It refuses just the ids that have no track and the indexes that have no span, and a refusal names one of them.
- Its answer is what packing the spans afresh with those folds gives, whatever was folded before. `Layout.new` is that same packing with no folds.
- The tucked spans are exactly those on a folded track or below a folded span.
- A folded track takes one row. A tucked child is in the row just below its parent, or in its parent's row if that's tucked too.
- Otherwise the rules of `Layout.new` on rows still hold, except that spans tucked by the same fold may overlap, and may come inside each other's families.

Proved of `draw`, for any layout, folded or not, and any view:
- It refuses just the views with an empty window or a width under 1, and a refusal names a fault that the view has.
- Each span that's in the window, and in a row that you asked for, is exactly one bar if it's wide enough to see and isn't tucked, and otherwise is counted in exactly one clump. No other span is drawn or counted.
- At any zoom, a bar or a clump is in the row that the layout gave its spans.
- A clump's times run from its spans' earliest start to their latest end, and its `count` and `tucked` are right.
- A bar or a clump is drawn from its start to its end, within the drawing's width. Both ends are rounded down, and it's at least one pixel wide. A clump takes one more pixel on the right just when one of its spans starts there.
- A clump has every pixel that one of its spans would cover alone, and so is under their pins and their load.
- A label gets the pixels of its bar or clump less the padding, or is none if that's too few.
- No two marks share more than one pixel. Two bars only share one if either is a single pixel wide.
- Slivers and tucked spans in a row merge unless a bar or a visible gap is between them.
- A row has at most `2 * (width / min_bar_width) + 3` bars and clumps.
- Bars and clumps are each listed from top to bottom, and in a row from earliest to latest.
- Finding where a clump ends takes at most 3,249 steps, however many slivers it has. That nothing else in a frame visits each sliver is only tested.

Proved of `draw_with_hits`, for any layout, view and hits:
- It refuses the views that `draw` does, naming a fault that the view has. Otherwise it refuses just the hits that have no span, and names the lowest.
- Its bars and clumps, with their rows and labels, are those of `draw`, which gives no pins.
- Every hit in view shows. Either it's a bar with a pixel that no other mark covers, or there's a pin in its row at its first pixel.
- Every pin names the lowest hit that needs one there.
- Pins go from top to bottom and left to right, within the drawing's width, and no two in a row share a pixel.

Proved of `load`, for any layout and any view:
- It refuses the views that `draw` does, and a refusal names a fault that the view has.
- In the rows that you asked for, every pixel that has a load is in a stretch with that load. No other pixel is in a stretch.
- Stretches go from top to bottom and left to right, never overlap, and have different loads if they touch.

Proved of `spans_in`, for any layout and any clump:
- It accepts every clump that its layout drew, and lists just the spans that the clump counts, once each and in the order above.
- After any folding or unfolding, it gives that same list while the same spans are tucked, and otherwise fails.
- Even for a clump from another list of spans, any spans that it lists are this layout's, and take just the time that the clump shows.

An overview is proved to hold every span and to have the default options. It runs from the first start to the last end, or for one unit if the trace takes no time.

Where the proofs stop:
- They take Stet's own library, such as its sort, on trust. They don't cover running out of memory, or out of stack in the packing's one recursion, which is at most 49 calls deep.
- "Any view" means any that can be built.
- `spans_in` tells folds apart by a SHA-256 digest of which spans are tucked, which each clump carries. So it takes on trust that two digests never collide.

Only tested, on examples, generated traces and plain models:
- Which row a family gets: each goes as high as it fits, in the order that NOTES.md gives, and no row is empty. That goes for folded layouts too.
- That the order and repeats of folds change no row, and which of several bad folds is named.
- The defaults' values, and the wording of refusals.

test/million.stet runs a million spans in seven shapes, each unfolded and with three sets of folds. It checks the limit on marks in every row that it draws, that packing takes no longer than 500 sorts of a million spans, that folding takes at most four times as long as packing, and that refusing a chain with a circle takes at most twice as long as packing it without. It also checks that a frame takes at most 30 times as long for a million spans as for a thousand, whether it shows one clump, ten spans of a long row, ten rows of a tall trace, a folded track and its load, or three hits in a clump. The times and the memory under Speed are only measured, and no test holds the package to them.
