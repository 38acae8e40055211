// Decides which side of the anchor a panel goes on, and says why the others lost.

import ./avoiding
import ./geometry { Extent, Rect, Side }
import ./layout
import ./popover { Reason, Rejection, Request }

// A way to place the panel on one side. `layout.position` turns it into a rectangle.
pub data Offer {
  side: Side,
  // The area that the panel has to stay inside as it slides. That's usually the side's room.
  // Regions narrow it to a clear part of that, and a forced panel has the whole visible area.
  bounds: Rect,
  size: Extent,
}

// What each side offers, clockwise from the top.
pub type Offers = [Offer?; 4]

// What's known of the four sides before one is chosen. Finding it is most of a call's work, so
// that's only done once.
pub data Survey {
  visible: Rect?,
  // What they would offer if there were nothing to avoid.
  usual: Offers,
  // What they offer that's clear of the regions.
  clear: Offers,
}

// Whether each offer is listed under its own side, fits its bounds, and stands off from the anchor.
pub spec fn are_usable(request: Request, offers: Offers) -> Bool {
  every side: Side {
    if offers[Int(side)] is some(offer) {
      offer.side == side
        and offer.bounds.can_hold(offer.size)
        and layout.stands_off(request, side, offer.bounds)
    }
  }
}

pub fn survey(request: Request) -> Survey {
  claim are_usable(request, result.usual) and are_usable(request, result.clear)
  claim result.visible == geometry.visible_area(request.clips)
  claim every side: Side {
    result.usual[Int(side)] == usual_offer(request, result.visible, side)
  }

  claim every side: Side {
    clear = result.clear[Int(side)]
    if result.visible is some(visible) and usual_offer(request, visible, side) is some(usual) {
      smallest = smallest_size(request, visible)
      avoiding.is_best(request, usual, smallest, clear)
        and if clear is some(offer) { avoiding.is_no_more_than(usual, smallest, offer) }
    } else {
      clear is none
    }
  }

  visible = geometry.visible_area(request.clips)
  usual = [
    usual_offer(request, visible, :top),
    usual_offer(request, visible, :right),
    usual_offer(request, visible, :bottom),
    usual_offer(request, visible, :left),
  ]

  if request.avoid.is_empty() { return Survey { visible, usual, clear: usual } }

  clear = [
    clear_offer(request, visible, usual[0]),
    clear_offer(request, visible, usual[1]),
    clear_offer(request, visible, usual[2]),
    clear_offer(request, visible, usual[3]),
  ]

  Survey { visible, usual, clear }
}

pub fn winner(request: Request, visible: Rect?, offered: Offers) -> Offer? {
  proved require every side: Side {
    if offered[Int(side)] is some(offer) { offer.side == side }
  }

  claim if result is some(best) { offered[Int(best.side)] == best }
  claim every side: Side {
    if offered[Int(side)] is some(other) {
      result is some(best) and score(request, visible, best) >= score(request, visible, other)
    }
  }

  try offered.filter_map(offer => offer).max_by(each => score(request, visible, each))
}

// The side with the highest score wins. The parts are compared in order.
fn score(request: Request, visible: Rect?, offer: Offer) -> (Bool, Int, Int) {
  // No side can help a panel that's larger than the visible area, so that isn't held against any.
  is_full_size = visible?.limit(request.size) == offer.size

  // The previous side counts double. Without that head start, a shrunk panel would flicker between
  // sides with about the same room. If that side always won, the panel could dwindle to a sliver.
  area = offer.size.area()
  weighted_area = if request.previous?.side == offer.side { 2 * area } else { area }

  (is_full_size, weighted_area, preference(request, offer.side))
}

// Breaks a tie between permitted sides, in favor of the higher number.
fn preference(request: Request, side: Side) -> Int {
  if request.previous?.side == side { return 2 }
  if parent_direction(request) == side { return 1 }
  -(request.sides.find(side) else request.sides.size)
}

// Returns the side that the panel's parent leads it to. A parent that dropped down, or up, doesn't
// lead a submenu that prefers to open sideways, which would then cover that parent's other rows.
pub fn parent_direction(request: Request) -> Side? {
  side = try request.parent?.side
  first_choice = try request.sides.first()
  if side is :top | :bottom and first_choice is :left | :right { none } else { side }
}

// Gives the panel the whole visible area, for when no side has room.
pub fn forced_winner(request: Request, visible: Rect) -> Offer? {
  if not visible.can_hold(smallest_size(request, visible)) { return none }

  size = visible.limit(request.size)
  permitted = Side.all.filter(side => request.sides.has(side))
  best = try permitted.max_by(side => forced_score(request, visible, size, side))
  Offer { side: best, bounds: visible, size }
}

// A forced panel of this size takes the side with the highest score. The parts are compared in
// order.
fn forced_score(
  request: Request,
  visible: Rect,
  size: Extent,
  side: Side,
) -> (Bool, Bool, Int, Int) {
  // It may still miss its anchor, by giving up its gap and arrow.
  can_miss_anchor = visible.beside(request.anchor, side, distance: 0)?.can_hold(size) else false
  is_previous = request.previous?.side == side
  area_with_room = room_on(request, visible, side)?.limit(size).area() else 0
  (can_miss_anchor, is_previous, area_with_room, preference(request, side))
}

fn clear_offer(request: Request, visible: Rect?, usual: Offer?) -> Offer? {
  proved require if usual is some(offer) { usual_offer(request, visible, offer.side) == offer }

  avoiding.keep_clear(request, try usual, smallest_size(request, try visible))
}

pub fn usual_offer(request: Request, visible: Rect?, side: Side) -> Offer? {
  if not request.sides.has(side) { return none }
  room = try room_on(request, visible, side)
  if not room.can_hold(smallest_size(request, try visible)) { return none }
  Offer { side, bounds: room, size: room.limit(request.size) }
}

fn room_on(request: Request, visible: Rect?, side: Side) -> Rect? {
  (try visible).beside(request.anchor, side, layout.distance(request))
}

// Returns the smallest size that the panel may be shrunk to. It's never more than the size that was
// asked for, so an area has room for the panel exactly if it can hold this.
pub fn smallest_size(request: Request, visible: Rect) -> Extent {
  // With no `min_size`, as for a submenu, the panel keeps all the width that the visible area
  // allows.
  least = request.min_size else Extent { width: visible.limit(request.size).width, height: 1 }

  // A length of 0 counts as 1, so that a panel never shrinks to nothing.
  Extent {
    width: min(max(least.width, 1), request.size.width),
    height: min(max(least.height, 1), request.size.height),
  }
}

// Says why each side but the winner's lost.
pub fn rejections(request: Request, survey: Survey, winner: Offer?) -> List<Rejection> {
  Side.all.filter(side => winner?.side != side).map(side => Rejection {
    side,
    reason: reason(request, survey, side, winner),
    room: room_on(request, survey.visible, side),
  })
}

pub fn reason(request: Request, survey: Survey, side: Side, winner: Offer?) -> Reason {
  if not request.sides.has(side) { return :not_permitted }
  if survey.usual[Int(side)] is none { return :no_room }

  // If there's no winner, that's because no side has a clear offer.
  (some(loser), some(best)) = (survey.clear[Int(side)], winner) else return :blocked
  if is_smaller(loser.size, best.size) { return :less_room }
  if request.previous?.side == best.side { return :kept_previous }
  if parent_direction(request) == best.side { return :followed_parent }
  :less_preferred
}

// Areas alone would miss the difference between two panels that have no width, or no height.
pub fn is_smaller(a: Extent, b: Extent) -> Bool {
  a.area() < b.area() or (a != b and a.width <= b.width and a.height <= b.height)
}
