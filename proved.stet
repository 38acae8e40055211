// The rules in NOTES.md, proved for every request. The claims are in proved/, and the terms that
// they share are here. All are written from the spec, without calling the code that they judge.

part proved/fitting, proved/sides, proved/arrows, proved/reasons, proved/covering

import ./choice
import ./geometry { Extent, Rect, Side }
import ./popover { Arrow, Rejection, Request, place, place_or_cover }

spec fn is_visible(request: Request, rect: Rect) -> Bool {
  every clip in request.clips {
    clip.left <= rect.left
      and rect.right <= clip.right
      and clip.top <= rect.top
      and rect.bottom <= clip.bottom
  }
}

// How far `rect` is from the anchor, on one side of it. It's negative if it isn't on that side.
spec fn clearance(anchor: Rect, side: Side, rect: Rect) -> Int {
  match side {
    :top => anchor.top - rect.bottom
    :right => rect.left - anchor.right
    :bottom => rect.top - anchor.bottom
    :left => anchor.left - rect.right
  }
}

// Whether a panel could go at `rect`, on a permitted side, with space for its gap and arrow.
spec fn is_free(request: Request, side: Side, rect: Rect) -> Bool {
  request.sides.has(side)
    and is_visible(request, rect)
    and clearance(request.anchor, side, rect) >= request.gap + (request.arrow?.length else 0)
}

spec fn is_whole(request: Request, rect: Rect) -> Bool {
  rect.right - rect.left == request.size.width and rect.bottom - rect.top == request.size.height
}

spec fn is_allowed_size(request: Request, rect: Rect) -> Bool {
  min(request.min_size.width, request.size.width) <= rect.right - rect.left <= request.size.width
    and min(request.min_size.height, request.size.height)
      <= rect.bottom - rect.top
      <= request.size.height
}

spec fn overlaps(a: Rect, b: Rect) -> Bool {
  a.left < b.right and b.left < a.right and a.top < b.bottom and b.top < a.bottom
}
