// Decides which side of the anchor a panel goes on, and says why the others lost.

import ./avoiding
import ./geometry { Extent, Length, Rect, Side }
import ./layout
import ./popover { Reason, Rejection, Request }

// A permitted side that has room, the area that the panel may slide in, and its size there.
pub data Candidate { side: Side, room: Rect, size: Extent }

// What each side offers, clockwise from the top. Finding that among many regions is most of a
// call's work, so it's only done once.
pub type Offers = [Candidate?; 4]

pub fn offers(request: Request, visible: Rect?) -> Offers {
  claim every side: Side {
    if usual_candidate(request, visible, side) is some(usual) {
      avoiding.is_best(request, usual, result[Int(side)])
        and if result[Int(side)] is some(offer) { avoiding.is_within(request, usual, offer) }
    } else {
      result[Int(side)] is none
    }
  }

  [
    candidate(request, visible, :top),
    candidate(request, visible, :right),
    candidate(request, visible, :bottom),
    candidate(request, visible, :left),
  ]
}

pub fn winner(request: Request, visible: Rect?, offered: Offers) -> Candidate? {
  proved require every side: Side {
    if offered[Int(side)] is some(offer) { offer.side == side }
  }

  claim if result is some(best) { offered[Int(best.side)] == best }
  claim every side: Side {
    if offered[Int(side)] is some(other) {
      result is some(best) and score(request, visible, best) >= score(request, visible, other)
    }
  }

  try offered.filter_map(offer => offer).max_by(each => score(request, visible, each))
}

// The side with the highest score wins. The parts are compared in order.
fn score(request: Request, visible: Rect?, candidate: Candidate) -> (Bool, Int, Int) {
  // No side can help a panel that's larger than the visible area, so that isn't held against any.
  is_full_size = visible?.limit(request.size) == candidate.size

  // The previous side counts double. Without that head start, a shrunk panel would flicker between
  // sides with about the same room. If that side always won, the panel could dwindle to a sliver.
  area = candidate.size.area()
  weighted_area = if request.previous?.side == candidate.side { 2 * area } else { area }

  (is_full_size, weighted_area, preference(request, candidate.side))
}

// Breaks a tie between permitted sides, in favor of the higher number.
fn preference(request: Request, side: Side) -> Int {
  if request.previous?.side == side { return 2 }
  if parent_direction(request) == side { return 1 }
  -(request.sides.find(side) else request.sides.size)
}

// Returns the side that the panel's parent leads it to. A parent that dropped down, or up, doesn't
// lead a submenu that prefers to open sideways, which would then cover that parent's other rows.
pub fn parent_direction(request: Request) -> Side? {
  side = try request.parent?.side
  first_choice = try request.sides.first()
  if side is :top | :bottom and first_choice is :left | :right { none } else { side }
}

// Gives the panel the whole visible area, for when no side has room. A side where it can stay off
// the anchor by giving up its gap comes first, then its previous side, and then the roomiest.
pub fn forced_winner(request: Request) -> Candidate? {
  visible = try geometry.visible_area(request.clips)
  size = try size_in(request, visible, visible)
  permitted = Side.all.filter(side => request.sides.has(side))
  best = try permitted.max_by(
    side => (
      visible.beside(request.anchor, side, distance: 0)?.can_hold(size) else false,
      request.previous?.side == side,
      room_on(request, visible, side)?.limit(size).area() else 0,
      preference(request, side),
    )
  )

  Candidate { side: best, room: visible, size }
}

fn candidate(request: Request, visible: Rect?, side: Side) -> Candidate? {
  avoiding.keep_clear(request, try usual_candidate(request, visible, side))
}

// What the side would offer if there were nothing to avoid.
pub fn usual_candidate(request: Request, visible: Rect?, side: Side) -> Candidate? {
  if not request.sides.has(side) { return none }
  room = try room_on(request, visible, side)
  Candidate { side, room, size: try size_in(request, try visible, room) }
}

fn room_on(request: Request, visible: Rect?, side: Side) -> Rect? {
  (try visible).beside(request.anchor, side, layout.distance(request))
}

// Returns the size that the panel would have in this part of the visible area, or none if that's
// too small for it.
fn size_in(request: Request, visible: Rect, area: Rect) -> Extent? {
  size = area.limit(request.size)
  if is_large_enough(request, size, visible.limit(request.size).width) { size } else { none }
}

// `full_width` is what the visible area leaves of the panel's width. With no `min_size`, it has to
// keep all of that. A smallest length of 0 counts as 1, so that a panel never shrinks to nothing.
pub fn is_large_enough(request: Request, size: Extent, full_width: Length) -> Bool {
  least = request.min_size else Extent { width: full_width, height: 1 }
  is_wide_enough = size.width >= min(max(least.width, 1), request.size.width)
  is_tall_enough = size.height >= min(max(least.height, 1), request.size.height)
  is_wide_enough and is_tall_enough
}

// Says why each side but the winner's lost.
pub fn rejections(
  request: Request,
  visible: Rect?,
  offered: Offers,
  winner: Candidate?,
) -> List<Rejection> {
  Side.all.filter(side => winner?.side != side).map(side => Rejection {
    side,
    reason: reason(request, visible, side, offered[Int(side)], winner),
    room: room_on(request, visible, side),
  })
}

pub fn reason(
  request: Request,
  visible: Rect?,
  side: Side,
  offer: Candidate?,
  winner: Candidate?,
) -> Reason {
  if not request.sides.has(side) { return :not_permitted }

  // If there's no winner, that's because no side has an offer.
  (some(loser), some(best)) = (offer, winner) else {
    return if usual_candidate(request, visible, side) is none { :no_room } else { :blocked }
  }

  if is_smaller(loser.size, best.size) { return :less_room }
  if request.previous?.side == best.side { return :kept_previous }
  if parent_direction(request) == best.side { return :followed_parent }
  :less_preferred
}

// Areas alone would miss the difference between two panels that have no width, or no height.
pub fn is_smaller(a: Extent, b: Extent) -> Bool {
  a.area() < b.area() or (a != b and a.width <= b.width and a.height <= b.height)
}
