// Keeps a panel off the regions that its request asks it to avoid.

import ./geometry { Rect }
import ./popover { Request }

// A region that holds the anchor is the toolbar or the menu that the panel opens from.
fn counts(request: Request, region: Rect) -> Bool { not region.holds(request.anchor) }

// Returns the positions in `avoid` of the regions that a panel at `rect` would cover.
pub fn covered(request: Request, rect: Rect) -> List<Int> {
  var positions = List<Int>()
  for at, region in request.avoid {
    if rect.covers(region) and counts(request, region) { positions.push(at) }
  }

  positions
}
