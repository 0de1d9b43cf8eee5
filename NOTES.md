# Notes

## Open questions
- **Can a child be on another track than its parent?** Not here. That would split a family, and could put a child above its parent. So a span names either a parent or a track, and a family is drawn on the track of its root.
- **Should slivers in different rows merge?** They don't, since a span would then seem to change its row with the zoom. So a million spans that all run at once take a million rows, and the caller keeps that drawing small by asking for just the rows on screen.
- **Is a span "wide enough to see" if the window cuts off all but a sliver of it?** Here it is. Its whole length decides, so panning never turns a bar into a clump.
- **Should a child that runs long after its parent keep the rows between them clear?** Here it does, by rule 3. So 1,000 requests in a row, each with one child that runs after them all, take 2,000 rows and never merge. If families could interleave, they'd take 2.
- **May a clump hide a thin bar?** Here it may, since every mark gets a pixel and clumps are painted last. That can hide a bar with one pixel in view, or one with two at the window's right edge. Painting bars last would hide clumps instead, and moving marks apart would put them at the wrong times.
- **Should `spans_in` refuse every clump from another layout?** It panics unless the clump's position and times match this layout's spans. Refusing the rest too would take an id in each layout and clump.

## Rules that must always hold
1. A child is always below its parent.
2. Two spans in one row never overlap.
3. A family stays together: no other span comes inside the box of rows and time that it takes.
4. Zooming or panning never moves a span to another row.
5. Every span in the window is drawn, or counted in exactly one clump, and one that's wide enough to see is never merged.
6. A label stays within the visible part of its bar.
7. A row's drawing grows with its width in pixels, and not with how many spans it has.

## Other rules that a user would notice
- Sibling families are placed in the order that they start, each as high as it fits. On a tie the one that ends first is placed first, and then the one that's listed first. This doesn't always take the fewest rows.
- Spans that only touch share a row. So do instants at one time, which stay in one clump at every zoom.
- A span that only touches the window's edge is outside it, but an instant on either edge is inside.
- Both ends of a bar or a clump are rounded down to a whole pixel.
- When parents go in a circle, the refusal names the first span that has no root. That span may only hang below the circle.
- The overview of a trace that's empty, or takes no time, is one unit long.
