// Decides which side of the anchor a panel goes on, and says why the others lost.

import ./avoiding
import ./geometry { Extent, Rect, Side }
import ./layout
import ./popover { Reason, Rejection, Request }

// A way to place the panel on one side. `layout.position` turns it into a rectangle.
pub data Offer {
  side: Side,
  // The area that the panel has to stay inside as it slides. That's usually the side's room.
  // Regions narrow it to a clear part of that, and a forced panel has the whole visible area.
  bounds: Rect,
  size: Extent,
}

// What each side offers, clockwise from the top. Finding that among many regions is most of a
// call's work, so it's only done once.
pub type Offers = [Offer?; 4]

pub fn offers(request: Request, visible: Rect?) -> Offers {
  claim every side: Side {
    if visible is some(area) and usual_offer(request, visible, side) is some(usual) {
      smallest = smallest_size(request, area)
      avoiding.is_best(request, usual, smallest, result[Int(side)])
        and if result[Int(side)] is some(offer) { avoiding.is_within(usual, smallest, offer) }
    } else {
      result[Int(side)] is none
    }
  }

  [
    clear_offer(request, visible, :top),
    clear_offer(request, visible, :right),
    clear_offer(request, visible, :bottom),
    clear_offer(request, visible, :left),
  ]
}

pub fn winner(request: Request, visible: Rect?, offered: Offers) -> Offer? {
  proved require every side: Side {
    if offered[Int(side)] is some(offer) { offer.side == side }
  }

  claim if result is some(best) { offered[Int(best.side)] == best }
  claim every side: Side {
    if offered[Int(side)] is some(other) {
      result is some(best) and score(request, visible, best) >= score(request, visible, other)
    }
  }

  try offered.filter_map(offer => offer).max_by(each => score(request, visible, each))
}

// The side with the highest score wins. The parts are compared in order.
fn score(request: Request, visible: Rect?, offer: Offer) -> (Bool, Int, Int) {
  // No side can help a panel that's larger than the visible area, so that isn't held against any.
  is_full_size = visible?.limit(request.size) == offer.size

  // The previous side counts double. Without that head start, a shrunk panel would flicker between
  // sides with about the same room. If that side always won, the panel could dwindle to a sliver.
  area = offer.size.area()
  weighted_area = if request.previous?.side == offer.side { 2 * area } else { area }

  (is_full_size, weighted_area, preference(request, offer.side))
}

// Breaks a tie between permitted sides, in favor of the higher number.
fn preference(request: Request, side: Side) -> Int {
  if request.previous?.side == side { return 2 }
  if parent_direction(request) == side { return 1 }
  -(request.sides.find(side) else request.sides.size)
}

// Returns the side that the panel's parent leads it to. A parent that dropped down, or up, doesn't
// lead a submenu that prefers to open sideways, which would then cover that parent's other rows.
pub fn parent_direction(request: Request) -> Side? {
  side = try request.parent?.side
  first_choice = try request.sides.first()
  if side is :top | :bottom and first_choice is :left | :right { none } else { side }
}

// Gives the panel the whole visible area, for when no side has room. A side where it can stay off
// the anchor by giving up its gap comes first, then its previous side, and then the roomiest.
pub fn forced_winner(request: Request) -> Offer? {
  visible = try geometry.visible_area(request.clips)
  if not visible.can_hold(smallest_size(request, visible)) { return none }

  size = visible.limit(request.size)
  permitted = Side.all.filter(side => request.sides.has(side))
  best = try permitted.max_by(
    side => (
      visible.beside(request.anchor, side, distance: 0)?.can_hold(size) else false,
      request.previous?.side == side,
      room_on(request, visible, side)?.limit(size).area() else 0,
      preference(request, side),
    )
  )

  Offer { side: best, bounds: visible, size }
}

fn clear_offer(request: Request, visible: Rect?, side: Side) -> Offer? {
  usual = try usual_offer(request, visible, side)
  avoiding.keep_clear(request, usual, smallest_size(request, try visible))
}

// What the side would offer if there were nothing to avoid.
pub fn usual_offer(request: Request, visible: Rect?, side: Side) -> Offer? {
  if not request.sides.has(side) { return none }
  room = try room_on(request, visible, side)
  if not room.can_hold(smallest_size(request, try visible)) { return none }
  Offer { side, bounds: room, size: room.limit(request.size) }
}

fn room_on(request: Request, visible: Rect?, side: Side) -> Rect? {
  (try visible).beside(request.anchor, side, layout.distance(request))
}

// Returns the smallest size that the panel may be shrunk to. It's never more than the size that was
// asked for, so an area has room for the panel exactly if it can hold this.
pub fn smallest_size(request: Request, visible: Rect) -> Extent {
  // With no `min_size`, as for a submenu, the panel keeps all the width that the visible area
  // allows.
  least = request.min_size else Extent { width: visible.limit(request.size).width, height: 1 }

  // A length of 0 counts as 1, so that a panel never shrinks to nothing.
  Extent {
    width: min(max(least.width, 1), request.size.width),
    height: min(max(least.height, 1), request.size.height),
  }
}

// Says why each side but the winner's lost.
pub fn rejections(
  request: Request,
  visible: Rect?,
  offered: Offers,
  winner: Offer?,
) -> List<Rejection> {
  Side.all.filter(side => winner?.side != side).map(side => Rejection {
    side,
    reason: reason(request, visible, side, offered[Int(side)], winner),
    room: room_on(request, visible, side),
  })
}

pub fn reason(
  request: Request,
  visible: Rect?,
  side: Side,
  offer: Offer?,
  winner: Offer?,
) -> Reason {
  if not request.sides.has(side) { return :not_permitted }

  // If there's no winner, that's because no side has an offer.
  (some(loser), some(best)) = (offer, winner) else {
    return if usual_offer(request, visible, side) is none { :no_room } else { :blocked }
  }

  if is_smaller(loser.size, best.size) { return :less_room }
  if request.previous?.side == best.side { return :kept_previous }
  if parent_direction(request) == best.side { return :followed_parent }
  :less_preferred
}

// Areas alone would miss the difference between two panels that have no width, or no height.
pub fn is_smaller(a: Extent, b: Extent) -> Bool {
  a.area() < b.area() or (a != b and a.width <= b.width and a.height <= b.height)
}
