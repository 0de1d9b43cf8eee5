# Notes

## Open questions
None.

## Rules that must always hold
These hold however a layout is folded. A fold *tucks* away all of a track's spans, or all of a span's descendants. Only tucked spans are excused from a rule, and only where it says so.

1. A child is always below its parent, unless the parent is tucked. Then they share a row.
2. Two spans in one row never overlap, unless the same fold tucks both.
3. A family stays together: no other span comes inside the box of rows and time that it takes. If its head is tucked, others that the same fold tucks may.
4. A layout's answers depend only on its spans and its folds, never on what was folded before. Zooming or panning never moves a span to another row.
5. Every span in the window is drawn, or counted in exactly one clump. One that's wide enough to see is never merged, unless it's tucked. A tucked span is never a bar.
6. A label stays within the visible part of its bar.
7. A row's drawing grows with its width in pixels, and not with how many spans or hits it has.
8. A clump covers the pins and the load of all its spans, and no two bars or clumps share more than one pixel.
9. Every hit in view shows, by a pixel of its bar that nothing else covers, or else by a pin at its first pixel. Every pin names the lowest hit that needs one in its pixel. Hits change nothing but the pins, and their order and repeats don't matter.
10. Listing a clump never crashes. A layout of the same spans gives just those that the clump counted if the same spans are tucked as when it was drawn, and otherwise refuses it.

## Other rules that a user would notice
- Sibling families are placed in the order that they start, each as high as it fits. On a tie the one that ends first is placed first, and then the one that's listed first. This doesn't always take the fewest rows, but it leaves no row empty.
- Spans that only touch share a row. So do instants at one time, which stay in one clump at every zoom.
- A span's whole length decides whether it's wide enough to see, even if the window cuts off all but a sliver. So panning never turns a bar into a clump.
- A span that only touches the window's edge is outside it, but an instant on either edge is inside.
- Both ends of a bar or a clump are rounded down to a whole pixel. A clump then grows by one pixel on the right if one of its spans starts there. Two bars only share a pixel if one of them is a single pixel wide.
- Its neighbors may hide a bar with one pixel in view, or one with two at the window's right edge. It counts as hidden even where the order of painting would leave it on top of another bar.
- When parents go in a circle, the refusal names the lowest index of any span that's its own ancestor. Any other fault in the spans is reported first.
- When several folds or hits name nothing, the refusal names the lowest. A missing track is refused before a missing span, and a bad view before any hit.
- The overview of a trace that's empty, or takes no time, is one unit long. It starts at the trace's one time, or at 0 if there are no spans, but at the greatest Int it ends there instead.
