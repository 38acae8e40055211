import popover { ArrowSize, Extent, Placement, Reason, Rect, Request, Side, place, place_or_cover }

pub const small_arrow = ArrowSize { width: 12, length: 6 }

// A panel of 200 by 100 on a screen of 800 by 600, for an anchor of 80 by 20 at (x, y).
pub fn menu_at(x: Int, y: Int) -> Request {
  Request {
    anchor: Rect.at(x, y, 80, 20),
    size: Extent { width: 200, height: 100 },
    clips: [Rect.at(0, 0, 800, 600)],
  }
}

// A list of 200 by 500 on the same screen, which only opens below or above its anchor.
pub fn long_list_at(y: Int) -> Request {
  Request { ..menu_at(300, y), size: Extent { width: 200, height: 500 }, sides: [:bottom, :top] }
}

// With no regions and no shift, this gives (240, 220, 200, 100), on the bottom.
pub fn dropdown(avoid: [Rect] = [], shift: Int = 0) -> Request {
  Request { ..menu_at(300, 200), sides: [:bottom, :top], avoid, shift }
}

// The middle of this arrow has to stay 14 from each end of the panel's edge.
pub fn with_arrow(request: Request) -> Request {
  Request { ..request, arrow: small_arrow, corner_radius: 8 }
}

// Both calls have to agree, and to cover nothing.
pub fn place_by_both(request: Request) -> Placement {
  placement = place(request)
  expect place_or_cover(request) == placement and placement.covered.is_empty()
  placement
}

pub fn reasons(placement: Placement) -> List<(Side, Reason)> {
  placement.rejections.map(each => (each.side, each.reason))
}

// Why `place` fails, or none if it succeeds.
pub fn reasons_for_failing(request: Request) -> List<(Side, Reason)>? {
  _ = place(request) catch no_room {
    return no_room.rejections.map(each => (each.side, each.reason))
  }

  none
}
