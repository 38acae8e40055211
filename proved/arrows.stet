// The arrow points at the anchor and stays off the corners.

part of proved

spec fn is_good_arrow(request: Request, side: Side, rect: Rect, arrow: Arrow) -> Bool {
  size = request.arrow else return false
  tip = arrow.tip
  sticks_out_toward_anchor = match side {
    :top => tip.y == rect.bottom + size.length and tip.y + request.gap <= request.anchor.top
    :right => tip.x == rect.left - size.length and tip.x - request.gap >= request.anchor.right
    :bottom => tip.y == rect.top - size.length and tip.y - request.gap >= request.anchor.bottom
    :left => tip.x == rect.right + size.length and tip.x + request.gap <= request.anchor.left
  }

  sticks_out_toward_anchor and match side {
    :top | :bottom => tip.x == rect.left + arrow.offset and is_good_aim(request, side, rect, tip.x)
    :left | :right => tip.y == rect.top + arrow.offset and is_good_aim(request, side, rect, tip.y)
  }
}

pub proof fn arrow_points_at_the_anchor(request: Request) {
  claim if place_or_cover(request) returns placement and placement.arrow is some(arrow) {
    is_good_arrow(request, placement.side, placement.rect, arrow)
  }
}

// If the panel could have had an arrow anywhere on the side that it took, then it has one. That
// leaves out a panel that has moved to be clear, which needn't slide for its arrow.
// `arrow_aims_at_the_middle` says that it has one if it can where it is.
pub proof fn has_an_arrow_if_it_can(request: Request, side: Side, spot: Rect, aim: Int) {
  require is_free(request, side, spot) and is_allowed_size(request, spot)
  require is_good_aim(request, side, spot, aim) and is_unhindered(request, side)

  claim if place(request).side == side { place(request).arrow is not none }

  is_placed_if_there_is_room(request, side, spot)
  stays_put_if_unhindered(request, side)
  usual_has_an_arrow_if_it_can(request, side, spot, aim)
}

proof fn usual_has_an_arrow_if_it_can(request: Request, side: Side, spot: Rect, aim: Int) {
  require is_free(request, side, spot) and is_allowed_size(request, spot)
  require is_good_aim(request, side, spot, aim)

  claim usual_rect(request, side) is some(usual) and layout.arrow(request, side, usual) is not none

  // The usual panel is at least as long as `spot`, and may slide wherever that is.
  if usual_of(request, side) is some(usual) {
    keeps_an_arrow_as_it_slides(request, usual, spot, aim)
  }
}

proof fn keeps_an_arrow_as_it_slides(request: Request, offer: Offer, spot: Rect, aim: Int) {
  require offer.bounds.can_hold(offer.size) and contains(offer.bounds, spot)
  require width_of(spot) <= offer.size.width and height_of(spot) <= offer.size.height
  require layout.stands_off(request, offer.side, offer.bounds)
  require is_good_aim(request, offer.side, spot, aim)

  claim layout.arrow(request, offer.side, avoiding.rect_of(request, offer)) is not none
}

// `aim` is any other point that the arrow could have aimed at.
pub proof fn arrow_aims_at_the_middle(request: Request, side: Side, aim: Int) {
  claim if place(request) returns placement
      and placement.side == side
      and is_good_aim(request, side, placement.rect, aim) {
    start = start_of(placement.rect, side)
    target = halfway(
      max(start, start_of(request.anchor, side)),
      min(end_of(placement.rect, side), end_of(request.anchor, side)),
    )

    placement.arrow is some(arrow) and (start + arrow.offset - target).abs() <= (aim - target).abs()
  }
}
