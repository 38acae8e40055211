// Decides which side of the anchor a panel goes on.

import ./geometry { Extent, Rect, Side }
import ./popover { Request }

// A permitted side that has room, and the size that the panel would have there.
pub data Candidate { side: Side, room: Rect, size: Extent }

pub fn winner(request: Request, visible: Rect) -> Candidate? {
  request.sides.filter_map(side => candidate(request, visible, side)).first()
}

fn candidate(request: Request, visible: Rect, side: Side) -> Candidate? {
  room = try visible.beside(request.anchor, side, request.gap)
  if not room.can_hold(request.size) { return none }
  Candidate { side, room, size: request.size }
}
