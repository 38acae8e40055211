# Notes

## Rules that must always hold
With regions to avoid, only a *clear rectangle* counts as room. That's one that covers no region, is inside its side's room, and is of a size that I allow. Its near edge is where it would be with nothing to avoid. If it would face the anchor then, even at a corner, it still does, along at least half that length. A region that holds the whole anchor is ignored everywhere.

1. If any permitted side has room, my panel is wholly inside the visible area, on a permitted side, and off its anchor. Even if no side is clear, regions never put it out of view or over its anchor.
2. My panel is shrunk only if it fits whole on no permitted side, and never below the smallest size that I allow. It's then as large as its side allows: the largest in area, then the widest, then the tallest.
3. My panel has width exactly if I ask for some, and the same goes for height. A smallest width or height of 0 gives just the answer that 1 does.
4. My panel keeps its previous side while it's at full size there, which means whole, or only cut down to the visible area. On that side it moves no further than its anchor does, except in a step where, before or after, its usual rectangle there covers a region. Passing a placement back, with nothing else changed, gives the same rectangle, side, arrow and flags.
5. My submenu opens in its parent's direction if it fits there, unless that would break rule 4. A parent on the top or bottom gives a direction only if the first of my `sides` is the top or bottom. Otherwise my submenu is placed just as it would be with no parent.
6. Unless I set its smallest size myself, my submenu is narrower than I asked for only when the visible area is. If I change its size or clips, it gets the same answer as a new request made with them.
7. While its anchor is in the visible area or touches it, and a side has room, my panel is right next to the anchor, and faces it, if only at a corner. It's shifted first, and then slides no further than it must to stay in view and clear at its size. If I ask for an arrow that the panel's edge can hold, a shift stops at the last spot from which the arrow can point at the anchor and stay off the corners. Otherwise it stops at the anchor's corner, even at a pointer. It stops at the same spot for a forced panel, and for an anchor that's out of view.
8. With nothing to avoid, a shift changes neither my panel's side, nor its size, nor the reasons, and never moves it further than I asked, or the other way.
9. The arrow points at the anchor and stays off the rounded corners. A panel that isn't forced, and hasn't moved to be clear, goes without its arrow only if no position on its side would allow one. So with nothing to avoid, no shift costs it its arrow.
10. If any permitted side has a clear rectangle, my panel covers no region. Otherwise `place` fails, and `place_or_cover` gives the answer that it would give with nothing to avoid, and tells me exactly which regions that covers. Regions that my panel wouldn't have covered anyway don't change its rectangle, side or arrow.
11. Even a forced panel doesn't cover its anchor if a permitted side could hold it without its gap and arrow.
12. I'm told why each other side lost, and the reason is true.
13. An anchor that has width and height is in view exactly when some of its area shows.

## Other rules
- If the anchor has left the visible area, the panel's arrow may stick out of that area, toward it. A panel that doesn't face its anchor may slide the whole length of its side to be clear.
- With no clips, everything is visible. A side that's listed twice counts where it first appears.
- A shrunk panel with no width or height shows nothing on any side, so the sides tie.
- A previous side, or a parent's, is ignored if it isn't permitted.
- An arrow may point at the anchor's very edge.
- A panel doesn't change sides to keep its arrow.
- The arrow's length is kept clear even when the arrow is left out, so that the panel doesn't jump.
- A middle that falls between two coordinates is rounded toward the left or the top.
- A rejection gives its side's room even if that side isn't permitted. The room may have no width or height.
- A `min_size` that's larger than `size` doesn't make the panel grow.
- Half of an odd facing length is rounded up, so a panel that would face 81 of its anchor has to face 41.
- A region that's listed twice is reported at both positions.
- Clear rectangles are measured from where the shift stops for a panel of their own length. So for one that's too short to hold the arrow, that can be the anchor's corner.
