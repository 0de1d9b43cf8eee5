# Reviews

## 2027-01-07, of 7c40a2c
No bug found.

### What was tried
The package was called from a separate program that adds it with `stet add`.
- The README's three examples print what it shows. The demo prints a well-formed SVG with five panels, which wasn't looked at as a picture.
- 6,000 random traces and 120,000 views matched a separate plain model, in every row, track, overview, bar, clump, label, pin, load and list of a clump's spans, and in the refusals of folds, views and hits. They had many ties, instants, children outside their parents or listed before them, nested and repeated folds, and times, ids, widths and options at the limits of their types.
- Thirteen shapes of a million spans, unfolded and folded. Among them were identical spans, instants at one time, a chain a million deep, and a million tracks whose ids differ only in their high bits. Packing or folding took at most about 2 s, and a frame with every span a hit took under 0.4 s.
- A span that ends before it starts, a missing parent, and parents in a circle were each refused, naming the right span.

### Gaps for the owner to decide
Each was seen, and each is allowed by README.md, NOTES.md or the types. Spans are numbered from 0 and are on track 0, unless it says otherwise.

1. **A clump from before a fold can crash `spans_in`, or get the wrong spans with no warning.** A tooltip that stays open during a fold would meet this. Take two spans of 0..1, draw 0..100 at 10 pixels, and keep the clump in row 1, which counts span 1. After folding track 0, `spans_in` panics on it. With a third span of 0..1 on track 1, it returns `[2]` instead. Should both be a failure that the caller can catch?
2. **A bar can be wholly hidden by clumps.** Take 980..980, 980..1000 and 1000..1000, and draw 0..1000 at 100 pixels. Span 1 is a bar on pixels 98 and 99, and a clump is painted over each. If it's a hit, it gets no pin because it's a bar, so nothing shows the hit. The same goes for -100,000..5 beside 5..6, at pixel 0.
3. **A pin or a load can fall outside its clump, and onto a neighbor.** Take 0..9, 11..12 and 12..100, and draw 0..100 at 10 pixels with the hit 1. The clump has only pixel 0, and the pin is at pixel 1, on span 2's bar. Load does the same, which NOTES.md doesn't say: with 0..9 and 21..29 on a folded track, the clump has pixels 0 and 1, and pixel 2 has a load. Should a clump reach its last span's pixel?
4. **Some hits can't be selected by a pin at any zoom.** Take 0..100 and 0..50 on a folded track, both hits. They start together, so the one pin always names span 0, and nothing says that it stands for two. This bears on the open question in NOTES.md.
5. **Late children make a trace very tall, and its drawing large.** Take 500,000 requests that run one at a time, each with one short child that runs after them all. No two spans overlap, yet they take a million rows, and the overview has a million clumps. Folding the requests doesn't help, but folding the track or setting `max_rows` does.
6. **A view's option that's out of range panics, where a bad window or width is a failure.** A `first_row` of -1, as from scrolling past the top, or a `min_bar_width` of 0 stops the caller as it builds the `View`.
