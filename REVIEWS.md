# Reviews

## 2027-01-07, of 7c40a2c
No bug found.

### What was tried
The package was called from a separate program that adds it with `stet add`.
- The README's three examples print what it shows. The demo prints a well-formed SVG with five panels, which wasn't looked at as a picture.
- 6,000 random traces and 120,000 views matched a separate plain model, in every row, track, overview, bar, clump, label, pin, load and list of a clump's spans, and in the refusals of folds, views and hits. They had many ties, instants, children outside their parents or listed before them, nested and repeated folds, and times, ids, widths and options at the limits of their types.
- Thirteen shapes of a million spans, unfolded and folded. Among them were identical spans, instants at one time, a chain a million deep, and a million tracks whose ids differ only in their high bits. Packing or folding took at most about 2 s, and a frame with every span a hit took under 0.4 s.
- A span that ends before it starts, a missing parent, and parents in a circle were each refused, naming the right span.

### Gaps for the owner to decide
Each was seen, and each is allowed by README.md, NOTES.md or the types. Spans are numbered from 0 and are on track 0, unless it says otherwise.

1. **A clump from before a fold can crash `spans_in`, or get the wrong spans with no warning.** A tooltip that stays open during a fold would meet this. Take two spans of 0..1, draw 0..100 at 10 pixels, and keep the clump in row 1, which counts span 1. After folding track 0, `spans_in` panics on it. With a third span of 0..1 on track 1, it returns `[2]` instead. Should both be a failure that the caller can catch?
2. **A bar can be wholly hidden by clumps.** Take 980..980, 980..1000 and 1000..1000, and draw 0..1000 at 100 pixels. Span 1 is a bar on pixels 98 and 99, and a clump is painted over each. If it's a hit, it gets no pin because it's a bar, so nothing shows the hit. The same goes for -100,000..5 beside 5..6, at pixel 0.
3. **A pin or a load can fall outside its clump, and onto a neighbor.** Take 0..9, 11..12 and 12..100, and draw 0..100 at 10 pixels with the hit 1. The clump has only pixel 0, and the pin is at pixel 1, on span 2's bar. Load does the same, which NOTES.md doesn't say: with 0..9 and 21..29 on a folded track, the clump has pixels 0 and 1, and pixel 2 has a load. Should a clump reach its last span's pixel?
4. **Some hits can't be selected by a pin at any zoom.** Take 0..100 and 0..50 on a folded track, both hits. They start together, so the one pin always names span 0, and nothing says that it stands for two. This bears on the open question in NOTES.md.
5. **Late children make a trace very tall, and its drawing large.** Take 500,000 requests that run one at a time, each with one short child that runs after them all. No two spans overlap, yet they take a million rows, and the overview has a million clumps. Folding the requests doesn't help, but folding the track or setting `max_rows` does.
6. **A view's option that's out of range panics, where a bad window or width is a failure.** A `first_row` of -1, as from scrolling past the top, or a `min_bar_width` of 0 stops the caller as it builds the `View`.

## 2027-01-07, of e7ffeb4
No bug found. This review looked where the one above didn't, and that one's gaps still stand.

### What was tried
The package was called from separate programs that add it with `stet add`.
- 124 random traces of 3,000 or 80,000 spans, each unfolded and with three sets of folds, matched a new plain model in every row. So did the bars, clumps, pins, loads and lists of spans of 1,984 views. The layouts had up to 74,000 rows, and up to 46,000 spans in one row.
- 24 of those traces matched too when the caller was built as JavaScript and as WebAssembly and run in node, with times across 2^53 and in nanoseconds since 1970. Packing and drawing a million spans took 2 to 8 s and up to 1.4 GB in JavaScript, and at most about 1 s in WebAssembly.
- Nine folded shapes of a million spans were timed, among them spans that end at the last Int, one fold given a million times, and rows that mix tucked spans with bars. No call took more than 2 s, even at the greatest width that an Int holds, and none took more than 25 ms for 60 rows at 2,000 pixels.
- 64 tasks that each folded and drew one shared layout got the same answers as a plain loop.
- `stet release` passes for the package, and for a program that calls it.
- The demo's rectangles and pins were painted by a script and looked at. Every pin is on a clump, and every caption fits at the demo's 7 pixels a character. There was no browser to see its real text in.

### Gaps for the owner to decide
Each was seen, and each is allowed by README.md, NOTES.md or a ticket. Spans are numbered and placed as above.

1. **Folding a family can make its track taller.** The demo shows it: folding "compile storage" takes the compile track from 6 rows to 8. Or take 0..1, 0..1 under span 0, 0..1 under span 1, 0..4, 1..5, 2..3, and 2..3 under span 5. They take 4 rows, and 5 with span 0 folded. README.md says only that other families may move. People fold to save room, so should a fold ever add rows?
2. **Load can shade nearly idle time as the busiest.** On a folded track, take ten spans 0..1, 100..101 and so on, and two of 1000..2000. The first half is 1% busy, and the second has two spans running throughout. At 20 pixels the overview gives the halves loads of 1 and 2, but at 2 pixels it gives 10 and 2. In the demo, too, a run of short steps is darker than one long step. Should load count spans, as it does, or the time that they take?
3. **A caller that says `must not panic` can't be released,** though README.md says that the calls are proved not to panic, apart from the stack. Take such a `main` that calls `Layout.new`, `folded`, `overview`, `draw_with_hits` and `load`. `stet prove` rejects the packing's recursion, and also says that each of the five may panic. With `must only panic explicitly`, it's released.
4. **A circle of parents can be blamed on a span that isn't in it.** Put span 0 under 1, 1 under 2, and 2 under 1. The refusal names span 0, whose own parent may well be right. A caller that mends a trace by making the named span a root cuts a good link, and still has the circle. Should it name a span in the circle?
