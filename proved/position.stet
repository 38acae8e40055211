// Where on its side a panel goes. These hold for a forced panel too, unless they call `place`.

part of proved

// If the anchor even touches the visible area, the panel is exactly the gap away, and faces it.
pub proof fn is_next_to_its_anchor(request: Request, point: Rect) {
  require is_visible(request, point) and contains(request.anchor, point)

  claim if place(request) returns placement {
    extra_gap(request, placement.side, placement.rect) == 0
      and start_of(placement.rect, placement.side) <= end_of(request.anchor, placement.side)
      and start_of(request.anchor, placement.side) <= end_of(placement.rect, placement.side)
  }

  is_placed_on_a_clear_rect(request)
  if place(request) returns placement {
    usual_is_next_to_its_anchor(request, placement.side, point)
  }
}

// `spot` is any other place in view that the panel could be moved to. If it has moved to be clear,
// `takes_the_best_clear_rect` says how far.
pub proof fn slides_no_further_than_it_must(request: Request, side: Side, spot: Rect) {
  require is_visible(request, spot)
  require is_unhindered(request, side) or not (place(request) returns _)

  claim if place_or_cover(request) returns placement
      and placement.side == side
      and is_same_size(placement.rect, spot) {
    is_nearest(request, side, placement.rect, spot)
  }

  if place(request) returns _ {
    stays_put_if_unhindered(request, side)
  } else {
    falls_back(request)
  }

  best_slides_least(request, side, spot)
}

spec fn is_nearest(request: Request, side: Side, rect: Rect, spot: Rect) -> Bool {
  opaque
  extra_gap(request, side, rect).abs() <= extra_gap(request, side, spot).abs()
    and slide(request, side, rect).abs() <= slide(request, side, spot).abs()
}

proof fn best_slides_least(request: Request, side: Side, spot: Rect) {
  require is_visible(request, spot)

  claim if usual_rect(request, side) is some(rect) and is_same_size(rect, spot) {
    is_nearest(request, side, rect, spot)
  }

  claim if choice.forced_winner(request) is some(best)
      and best.side == side
      and placed_at(request, best) is some(rect)
      and is_same_size(rect, spot) {
    is_nearest(request, side, rect, spot)
  }

  if usual_of(request, side) is some(usual) {
    slides_least(request, side, usual.size, usual.room, spot)
  }

  if choice.forced_winner(request) is some(best) {
    slides_least(request, side, best.size, best.room, spot)
  }
}

proof fn slides_least(request: Request, side: Side, size: Extent, room: Rect, spot: Rect) {
  require room.can_hold(size)

  spec rect = layout.position(request, side, size, room)

  claim if is_same_size(rect, spot)
      and start_of(room, side) <= start_of(spot, side)
      and end_of(spot, side) <= end_of(room, side) {
    slide(request, side, rect).abs() <= slide(request, side, spot).abs()
  }
}

// How far along its side `rect` is from the shifted spot. That's never past the last spot from
// which an arrow could point at the anchor, or past the anchor's corner if the edge holds no arrow.
spec fn slide(request: Request, side: Side, rect: Rect) -> Int {
  (start, end) = (start_of(rect, side), end_of(rect, side))
  inset = first_arrow_offset(request, end - start) else 0
  past_the_end = start + inset - end_of(request.anchor, side)
  past_the_start = end - inset - start_of(request.anchor, side)
  max(past_the_end, min(past_the_start, misalignment(request, side, rect) - request.shift))
}

// How far along its side `rect` is from where `align` would have it. To line up at one end, it
// mustn't start inside the anchor, nor so late that its arrow can't reach the anchor's middle.
spec fn misalignment(request: Request, side: Side, rect: Rect) -> Int {
  (start, end) = (start_of(rect, side), end_of(rect, side))
  (from, to) = (start_of(request.anchor, side), end_of(request.anchor, side))
  target = halfway(from, to)
  inset = first_arrow_offset(request, end - start) else 0
  match request.align {
    :start => max(start - from, start + inset - target)
    :center => halfway(start, end) - target
    :end => min(end - to, end - inset - target)
  }
}

// The nearest that an arrow can be to the end of an edge of this length, if it fits there at all.
spec fn first_arrow_offset(request: Request, length: Int) -> Int? {
  offset = request.corner_radius + ((try request.arrow).width + 1) / 2
  if offset <= length - offset { offset } else { none }
}
