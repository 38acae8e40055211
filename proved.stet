// The rules in NOTES.md, proved for every request.
// - Each rule is a `pub proof fn` in proved/, beside any term or lemma that only its topic needs.
// - The terms that several topics' claims share are here. They're worded from the spec, and only
//   `usual_rect` and its two parts use the package's helpers.
// - The general lemmas are in proved/lemmas/. Only steps use those, so you can tell what's proved
//   without reading them.

part proved/fitting, proved/vanishing, proved/sides, proved/holding_steady, proved/position
part proved/shifting, proved/arrows, proved/regions, proved/covering, proved/reasons
part proved/requests
part proved/lemmas/offers, proved/lemmas/fallbacks, proved/lemmas/sizes
part proved/lemmas/equivalent_requests

import ./avoiding
import ./choice { Offer, Survey }
import ./geometry { Extent, Rect, Side }
import ./layout
import ./popover { Arrow, NoRoom, Placement, Reason, Rejection, Request, place, place_or_cover }

// What a call returns or fails with, as a value that a claim can compare.
type Answer = placed(Placement) | failed(NoRoom)

fn answer_from_place(request: Request) -> Answer {
  (Answer.placed(place(request))) catch no_room { :failed(no_room) }
}

fn answer_from_cover(request: Request) -> Answer {
  (Answer.placed(place_or_cover(request))) catch no_room { :failed(no_room) }
}

// Whether two placements differ only in their reasons.
spec fn looks_the_same(a: Placement, b: Placement) -> Bool {
  a == Placement { ..b, rejections: a.rejections }
}

spec fn width_of(rect: Rect) -> Int { rect.right - rect.left }
spec fn height_of(rect: Rect) -> Int { rect.bottom - rect.top }
spec fn area_of(rect: Rect) -> Int { width_of(rect) * height_of(rect) }

spec fn is_same_size(a: Rect, b: Rect) -> Bool {
  width_of(a) == width_of(b) and height_of(a) == height_of(b)
}

spec fn is_no_larger(a: Rect, b: Rect) -> Bool {
  width_of(a) <= width_of(b) and height_of(a) <= height_of(b)
}

// Where a rectangle starts and ends, along one of its sides.
spec fn start_of(rect: Rect, side: Side) -> Int {
  if side is :top | :bottom { rect.left } else { rect.top }
}

spec fn end_of(rect: Rect, side: Side) -> Int {
  if side is :top | :bottom { rect.right } else { rect.bottom }
}

spec fn halfway(from: Int, to: Int) -> Int { (from + to).floor_div(2) }

spec fn contains(outer: Rect, inner: Rect) -> Bool {
  outer.left <= inner.left
    and inner.right <= outer.right
    and outer.top <= inner.top
    and inner.bottom <= outer.bottom
}

// Whether no edge has moved further than `dx` or `dy`, or the other way.
spec fn follows(from: Rect, to: Rect, dx: Int, dy: Int) -> Bool {
  goes_no_further(to.left - from.left, dx)
    and goes_no_further(to.right - from.right, dx)
    and goes_no_further(to.top - from.top, dy)
    and goes_no_further(to.bottom - from.bottom, dy)
}

// Whether `step` goes the same way as `limit`, and no further.
spec fn goes_no_further(step: Int, limit: Int) -> Bool { min(0, limit) <= step <= max(0, limit) }

spec fn is_visible(request: Request, rect: Rect) -> Bool {
  every clip in request.clips { contains(clip, rect) }
}

// How far `rect` is from the anchor, on one side of it. It's negative if `rect` isn't on that side.
spec fn clearance(request: Request, side: Side, rect: Rect) -> Int {
  anchor = request.anchor
  match side {
    :top => anchor.top - rect.bottom
    :right => rect.left - anchor.right
    :bottom => rect.top - anchor.bottom
    :left => anchor.left - rect.right
  }
}

// How much further that is than the gap and the arrow call for. It's negative if it's too close.
spec fn extra_gap(request: Request, side: Side, rect: Rect) -> Int {
  clearance(request, side, rect) - request.gap - (request.arrow?.length else 0)
}

// Whether a panel could go at `rect`, on a permitted side, with space for its gap and arrow.
spec fn is_free(request: Request, side: Side, rect: Rect) -> Bool {
  request.sides.has(side) and is_visible(request, rect) and extra_gap(request, side, rect) >= 0
}

spec fn is_whole(request: Request, rect: Rect) -> Bool {
  width_of(rect) == request.size.width and height_of(rect) == request.size.height
}

// Whether the panel has all of its width, or else all of the visible area's.
spec fn is_full_width(request: Request, rect: Rect) -> Bool {
  fills_width = any clip in request.clips { clip.left == rect.left }
    and any clip in request.clips { clip.right == rect.right }
  width_of(rect) == request.size.width or fills_width
}

spec fn is_full_height(request: Request, rect: Rect) -> Bool {
  fills_height = any clip in request.clips { clip.top == rect.top }
    and any clip in request.clips { clip.bottom == rect.bottom }
  height_of(rect) == request.size.height or fills_height
}

spec fn is_allowed_size(request: Request, rect: Rect) -> Bool {
  least = request.min_size else Extent { width: 1, height: 1 }
  min(least.width, request.size.width) <= width_of(rect) <= request.size.width
    and min(least.height, request.size.height) <= height_of(rect) <= request.size.height
    and (width_of(rect) > 0) == (request.size.width > 0)
    and (height_of(rect) > 0) == (request.size.height > 0)
    and if request.min_size is none { is_full_width(request, rect) }
}

// Whether the panel is whole, except in a direction in which it fills the visible area.
spec fn is_full_size(request: Request, rect: Rect) -> Bool {
  is_allowed_size(request, rect) and is_full_width(request, rect) and is_full_height(request, rect)
}

spec fn overlaps(a: Rect, b: Rect) -> Bool {
  a.left < b.right and b.left < a.right and a.top < b.bottom and b.top < a.bottom
}

spec fn has_area(rect: Rect) -> Bool { width_of(rect) > 0 and height_of(rect) > 0 }

// Whether a panel at `rect` covers this region, and the region counts.
spec fn hides(request: Request, rect: Rect, region: Rect) -> Bool {
  overlaps(rect, region)
    and has_area(rect)
    and has_area(region)
    and not contains(region, request.anchor)
}

spec fn hides_nothing(request: Request, rect: Rect) -> Bool {
  every region in request.avoid { not hides(request, rect, region) }
}

spec fn without_regions(request: Request) -> Request { Request { ..request, avoid: [] } }

// Where the panel would be on this side with nothing to avoid. It's made of the
// package's helpers, so `usual_rect_is_where_it_would_go` vouches for it.
spec fn usual_rect(request: Request, side: Side) -> Rect? {
  opaque
  placed_at(request, usual_of(request, side))
}

spec fn usual_of(request: Request, side: Side) -> Offer? {
  choice.usual_offer(request, geometry.visible_area(request.clips), side)
}

spec fn placed_at(request: Request, offered: Offer?) -> Rect? {
  offer = try offered
  if offer.bounds.can_hold(offer.size) { avoiding.rect_of(request, offer) } else { none }
}

// Whether no region is in the way of the usual rectangle on this side. With no regions, none is.
spec fn is_unhindered(request: Request, side: Side) -> Bool {
  usual = usual_rect(request, side) else return true
  hides_nothing(request, usual)
}

// The length along which `rect` faces the anchor. It's 0 at a corner, and negative beyond that.
spec fn facing(request: Request, side: Side, rect: Rect) -> Int {
  min(end_of(rect, side), end_of(request.anchor, side))
    - max(start_of(rect, side), start_of(request.anchor, side))
}

// Whether `spot` is one of the clear rectangles that NOTES.md defines, on a permitted side.
spec fn is_clear_rect(request: Request, side: Side, spot: Rect) -> Bool {
  usual = usual_rect(request, side) else return false
  is_free(request, side, spot)
    and is_allowed_size(request, spot)
    and hides_nothing(request, spot)
    and clearance(request, side, spot) == clearance(request, side, usual)
    and (facing(request, side, usual) < 0
      or 2 * facing(request, side, spot) >= facing(request, side, usual))
}

// Whether `spot` counts as room for the panel. Where regions are in the way, it has to be clear.
spec fn is_room(request: Request, side: Side, spot: Rect) -> Bool {
  is_free(request, side, spot)
    and is_allowed_size(request, spot)
    and (is_unhindered(request, side) or is_clear_rect(request, side, spot))
}

// Whether there's a parent on this side that gives the panel a direction. One on the top or bottom
// does so only for a panel whose first choice is the top or bottom.
spec fn is_led_to(request: Request, side: Side) -> Bool {
  request.parent?.side == side
    and (side is :left | :right or request.sides.first() is some(:top | :bottom))
}

// The previous side comes first, then the parent's direction, and then the order of `sides`.
spec fn comes_before(request: Request, a: Side, b: Side) -> Bool {
  previous = request.previous?.side
  if previous == a or previous == b { return previous == a }
  if is_led_to(request, a) or is_led_to(request, b) { return is_led_to(request, a) }
  request.sides.find(a) is some(first) and request.sides.find(b) is some(later) and first < later
}

// How far along its side `rect` is from the shifted spot. That's never past the last spot from
// which an arrow could point at the anchor, or past the anchor's corner if the edge holds no arrow.
spec fn slide(request: Request, side: Side, rect: Rect) -> Int {
  (start, end) = (start_of(rect, side), end_of(rect, side))
  inset = first_arrow_offset(request, end - start) else 0
  past_the_end = start + inset - end_of(request.anchor, side)
  past_the_start = end - inset - start_of(request.anchor, side)
  max(past_the_end, min(past_the_start, misalignment(request, side, rect) - request.shift))
}

// How far along its side `rect` is from where `align` would have it. To line up at one end, it
// mustn't start inside the anchor, nor so late that its arrow can't reach the anchor's middle.
spec fn misalignment(request: Request, side: Side, rect: Rect) -> Int {
  (start, end) = (start_of(rect, side), end_of(rect, side))
  (from, to) = (start_of(request.anchor, side), end_of(request.anchor, side))
  target = halfway(from, to)
  inset = first_arrow_offset(request, end - start) else 0
  match request.align {
    :start => max(start - from, start + inset - target)
    :center => halfway(start, end) - target
    :end => min(end - to, end - inset - target)
  }
}

// The nearest that an arrow can be to the end of an edge of this length, if it fits there at all.
spec fn first_arrow_offset(request: Request, length: Int) -> Int? {
  offset = request.corner_radius + ((try request.arrow).width + 1) / 2
  if offset <= length - offset { offset } else { none }
}

// Whether an arrow whose tip is level with `aim` would point at the anchor and miss the corners.
// The lengths are doubled, so that half of an odd width is exact.
spec fn is_good_aim(request: Request, side: Side, rect: Rect, aim: Int) -> Bool {
  size = request.arrow else return false
  anchor = request.anchor
  margin = 2 * request.corner_radius + size.width
  match side {
    :top | :bottom => anchor.left <= aim <= anchor.right
      and 2 * (aim - rect.left) >= margin
      and 2 * (rect.right - aim) >= margin
    :left | :right => anchor.top <= aim <= anchor.bottom
      and 2 * (aim - rect.top) >= margin
      and 2 * (rect.bottom - aim) >= margin
  }
}
