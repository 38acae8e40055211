import popover { Extent, Placement, Reason, Rect, Request, Side }

// A panel of 200 by 100 on a screen of 800 by 600, for an anchor of 80 by 20 at (x, y).
pub fn menu_at(x: Int, y: Int) -> Request {
  Request {
    anchor: Rect.at(x, y, 80, 20),
    size: Extent { width: 200, height: 100 },
    clips: [Rect.at(0, 0, 800, 600)],
  }
}

// A list of 200 by 500 on the same screen, which only opens below or above its anchor.
pub fn long_list_at(y: Int) -> Request {
  Request { ..menu_at(300, y), size: Extent { width: 200, height: 500 }, sides: [:bottom, :top] }
}

pub fn reasons(placement: Placement) -> List<(Side, Reason)> {
  placement.rejections.map(each => (each.side, each.reason))
}
