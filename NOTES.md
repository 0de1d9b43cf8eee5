# Notes

## Open questions
None.

## Rules that must always hold
These hold however a layout is folded. A fold *tucks* away all of a track's spans, or all of a span's descendants. Only tucked spans are excused from a rule, and only where it says so.

1. A child is always below its parent, unless the parent is tucked. Then they share a row.
2. Two spans in one row never overlap, unless the same fold tucks both.
3. A family stays together: no other span comes inside the box of rows and time that it takes. If its head is tucked, others that the same fold tucks may.
4. Zooming or panning never moves a span to another row.
5. Every span in the window is drawn, or counted in exactly one clump. One that's wide enough to see is never merged, unless it's tucked. A tucked span is never a bar.
6. A label stays within the visible part of its bar.
7. A row's drawing grows with its width in pixels, and not with how many spans or hits it has.
8. A layout's answers depend only on its spans and its folds, never on what was folded before.
9. Every hit in view shows, by a pixel of its bar that nothing else covers, or else by a pin at its first pixel. Every pin names a hit that needs one there.
10. Hits change no bar, clump, label, load or row, and their order and repeats don't matter.
11. Listing a clump never crashes, and no fold makes it give spans other than those that it counted. A layout with the same spans and folds as the one that drew it always gives them.
12. A clump covers the pins and the load of all its spans.
13. Two marks never share more than one pixel.
14. Hits that need a pin in the same pixel of a row share one, which names the lowest index.

## Other rules that a user would notice
- A span names either a parent or a track, and a family is drawn on the track of its root.
- Sibling families are placed in the order that they start, each as high as it fits. On a tie the one that ends first is placed first, and then the one that's listed first. This doesn't always take the fewest rows.
- A child that runs long after its parent keeps the rows between them clear, by rule 3. So 1,000 requests in a row, each with one child that runs after them all, take 2,000 rows.
- Spans that only touch share a row. So do instants at one time, which stay in one clump at every zoom.
- Slivers in different rows never merge. A million spans that all run at once take a million rows unless they're tucked, and the caller keeps that drawing small by asking for just the rows on screen.
- A span's whole length decides whether it's wide enough to see, even if the window cuts off all but a sliver. So panning never turns a bar into a clump.
- A span that only touches the window's edge is outside it, but an instant on either edge is inside.
- Both ends of a bar or a clump are rounded down to a whole pixel. A clump then grows by one pixel on the right if one of its spans starts there.
- Other marks may hide a bar with one pixel in view, or one with two at the window's right edge. If it's a hit it gets a pin, even where the order of painting would leave it on top of another bar.
- A fold that changes which spans are tucked makes `spans_in` refuse every earlier clump, even one on another track. One that leaves the same spans tucked refuses none.
- When parents go in a circle, the refusal names the lowest index of any span that's its own ancestor. Any other fault in the spans is reported first.
- When several folds are bad, the refusal names the lowest id that has no track, or else the lowest index that has no span. So their order doesn't matter there either.
- When several hits have no span, the refusal names the lowest. A bad view is refused before any hit.
- The overview of a trace that's empty, or takes no time, is one unit long.
