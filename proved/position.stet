// Where on its side a panel goes. These hold for a forced panel too, unless they call `place`.

part of proved

// If the anchor even touches the visible area, the panel is exactly the gap away, and faces it.
pub proof fn is_next_to_its_anchor(request: Request, point: Rect) {
  require is_visible(request, point) and contains(request.anchor, point)

  claim if place(request) returns placement {
    extra_gap(request, placement.side, placement.rect) == 0
      and start_of(placement.rect, placement.side) <= end_of(request.anchor, placement.side)
      and start_of(request.anchor, placement.side) <= end_of(placement.rect, placement.side)
  }

  is_placed_on_a_clear_rect(request)
  if place(request) returns placement {
    usual_is_next_to_its_anchor(request, placement.side, point)
  }
}

// `spot` is any other place in view that the panel could be moved to. If it has moved to be clear,
// `takes_the_best_clear_rect` says how far.
pub proof fn slides_no_further_than_it_must(request: Request, side: Side, spot: Rect) {
  require is_visible(request, spot)
  require is_unhindered(request, side) or not (place(request) returns _)

  claim if place_or_cover(request) returns placement
      and placement.side == side
      and is_same_size(placement.rect, spot) {
    is_nearest(request, side, placement.rect, spot)
  }

  if place(request) returns _ {
    stays_put_if_unhindered(request, side)
  } else {
    falls_back(request)
  }

  best_slides_least(request, side, spot)
}

spec fn is_nearest(request: Request, side: Side, rect: Rect, spot: Rect) -> Bool {
  opaque
  extra_gap(request, side, rect).abs() <= extra_gap(request, side, spot).abs()
    and slide(request, side, rect).abs() <= slide(request, side, spot).abs()
}

proof fn best_slides_least(request: Request, side: Side, spot: Rect) {
  require is_visible(request, spot)

  claim if usual_rect(request, side) is some(rect) and is_same_size(rect, spot) {
    is_nearest(request, side, rect, spot)
  }

  claim if forced_winner_of(request) is some(best)
      and best.side == side
      and placed_at(request, best) is some(rect)
      and is_same_size(rect, spot) {
    is_nearest(request, side, rect, spot)
  }

  if usual_of(request, side) is some(usual) {
    slides_least(request, side, usual.size, usual.bounds, spot)
  }

  if forced_winner_of(request) is some(best) {
    slides_least(request, side, best.size, best.bounds, spot)
  }
}

proof fn slides_least(request: Request, side: Side, size: Extent, bounds: Rect, spot: Rect) {
  require bounds.can_hold(size)

  spec rect = layout.position(request, side, size, bounds)

  claim if is_same_size(rect, spot)
      and start_of(bounds, side) <= start_of(spot, side)
      and end_of(spot, side) <= end_of(bounds, side) {
    slide(request, side, rect).abs() <= slide(request, side, spot).abs()
  }
}
