// Decides which side of the anchor a panel goes on.

import ./geometry { Extent, Rect, Side }
import ./popover { Request }

// A permitted side that has room, and the size that the panel would have there.
pub data Candidate { side: Side, room: Rect, size: Extent }

pub fn winner(request: Request, visible: Rect) -> Candidate? {
  candidates = sides_to_try(request).filter_map(side => candidate(request, visible, side))

  // No side can help a panel that's larger than the visible area, so that isn't held against any.
  full_size = visible.limit(request.size)
  if candidates.first_where(each => each.size == full_size) is some(full) { return full }
  try candidates.max_by(each => shrunk_score(request, each))
}

// Returns the permitted sides, starting with the one that wins a tie. A side may be repeated.
fn sides_to_try(request: Request) -> List<Side> {
  var sides = List<Side>()
  if request.previous?.side is some(side) and request.sides.has(side) { sides.push(side) }
  if request.parent?.side is some(side) and request.sides.has(side) { sides.push(side) }
  sides + request.sides
}

// The previous side counts double. Without that head start, a panel would flicker between two sides
// that have about the same room. If that side always won, the panel could dwindle to a sliver.
fn shrunk_score(request: Request, candidate: Candidate) -> Int {
  area = candidate.size.area()
  if request.previous?.side == candidate.side { 2 * area } else { area }
}

fn candidate(request: Request, visible: Rect, side: Side) -> Candidate? {
  room = try visible.beside(request.anchor, side, request.gap)
  Candidate { side, room, size: try size_in(request, room) }
}

// Returns the size that the panel would have in this area, or none if that's too small for it.
fn size_in(request: Request, area: Rect) -> Extent? {
  size = area.limit(request.size)
  is_wide_enough = size.width >= min(request.min_size.width, request.size.width)
  is_tall_enough = size.height >= min(request.min_size.height, request.size.height)
  if is_wide_enough and is_tall_enough { size } else { none }
}
