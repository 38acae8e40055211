// Positions a panel and its arrow, once the panel's side and size have been chosen.

import ./geometry { Extent, Length, Point, Rect, Side, Span }
import ./popover { Arrow, ArrowSize, Request }

// Returns how far the panel stands off from its anchor. The arrow's length counts even when the
// arrow is left out, so that the panel doesn't jump as the arrow comes and goes.
pub fn distance(request: Request) -> Size { request.gap + (request.arrow?.length else 0) }

// Lines the panel up with its anchor, shifts it, and then slides it as little as will get it inside
// `area`.
pub fn position(request: Request, side: Side, size: Extent, area: Rect) -> Rect {
  require area.can_hold(size)

  anchor = request.anchor
  x = match side {
    :left => anchor.left - distance(request) - size.width
    :right => anchor.right + distance(request)
    :top | :bottom => shifted_start(request, side, size.width)
  }

  y = match side {
    :top => anchor.top - distance(request) - size.height
    :bottom => anchor.bottom + distance(request)
    :left | :right => shifted_start(request, side, size.height)
  }

  area.slide_in(x, y, size)
}

// Returns where a panel of this length aims to start, along its anchor. A shift stops at the last
// spot from which the arrow can reach the anchor, or with no arrow, where the two meet at a corner.
pub fn shifted_start(request: Request, side: Side, length: Length) -> Int {
  anchor = request.anchor.along(side)
  inset = if request.arrow is some(size) and 2 * arrow_inset(request, size) <= length {
    arrow_inset(request, size)
  } else {
    0
  }

  // It overhangs a small anchor by enough for the arrow to clear the corner and still reach the
  // anchor's middle.
  aligned = match request.align {
    :start => min(anchor.start, anchor.middle() - inset)
    :center => anchor.middle() - length / 2
    :end => max(anchor.end, anchor.middle() + inset) - length
  }

  (aligned + request.shift).clamp(anchor.start + inset - length, anchor.end - inset)
}

// Aims the arrow at the middle of the stretch where the panel and the anchor face each other, or as
// near to that as the corners allow.
pub fn arrow(request: Request, side: Side, rect: Rect) -> Arrow? {
  // This keeps the tip within the range of a coordinate.
  proved require stands_off(request, side, rect)

  size = try request.arrow
  anchor = request.anchor.along(side)
  panel = rect.along(side)

  low = max(anchor.start, panel.start + arrow_inset(request, size))
  high = min(anchor.end, panel.end - arrow_inset(request, size))
  if low > high { return none }

  facing = Span { start: max(anchor.start, panel.start), end: min(anchor.end, panel.end) }
  aim = facing.middle().clamp(low, high)
  tip = match side {
    :top => Point { x: aim, y: rect.bottom + size.length }
    :right => Point { x: rect.left - size.length, y: aim }
    :bottom => Point { x: aim, y: rect.top - size.length }
    :left => Point { x: rect.right + size.length, y: aim }
  }

  Arrow { offset: aim - panel.start, tip }
}

// Returns the closest that the middle of the arrow may come to either end of the panel's edge.
fn arrow_inset(request: Request, size: ArrowSize) -> Int {
  request.corner_radius + size.width.ceil_div(2)
}

// Whether `rect` is on this side of the anchor, with space between them for the gap and the arrow.
pub spec fn stands_off(request: Request, side: Side, rect: Rect) -> Bool {
  match side {
    :top => rect.bottom + distance(request) <= request.anchor.top
    :right => rect.left - distance(request) >= request.anchor.right
    :bottom => rect.top - distance(request) >= request.anchor.bottom
    :left => rect.right + distance(request) <= request.anchor.left
  }
}
