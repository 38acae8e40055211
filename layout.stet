// Positions a panel once its side and size have been chosen.

import ./geometry { Extent, Rect, Side }
import ./popover { Request }

// Lines the panel up with its anchor, and then slides it as little as will get it inside `area`.
pub fn position(request: Request, side: Side, size: Extent, area: Rect) -> Rect {
  require area.can_hold(size)

  anchor = request.anchor
  x = match side {
    :left => anchor.left - request.gap - size.width
    :right => anchor.right + request.gap
    :top | :bottom => aligned_start(request, anchor.left, anchor.right, size.width)
  }

  y = match side {
    :top => anchor.top - request.gap - size.height
    :bottom => anchor.bottom + request.gap
    :left | :right => aligned_start(request, anchor.top, anchor.bottom, size.height)
  }

  area.slide_in(x, y, size)
}

// Returns where a panel of this length starts, along an anchor that runs from `start` to `end`.
fn aligned_start(request: Request, start: Int, end: Int, length: Int) -> Int {
  match request.align {
    :start => start
    :center => middle(start, end) - length / 2
    :end => end - length
  }
}

// Halving the length, and not the sum, rounds the same way on both sides of zero.
fn middle(start: Int, end: Int) -> Int { start + (end - start) / 2 }
