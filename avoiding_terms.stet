// The terms of the claims in avoiding.stet. None of this runs. A *spot* is any rectangle that the
// panel might have had.

part of avoiding

pub spec fn is_clear(request: Request, rect: Rect) -> Bool {
  every region in request.avoid { not (rect.covers(region) and counts(request, region)) }
}

spec fn misses(rect: Rect, regions: [Rect]) -> Bool {
  every region in regions { not rect.covers(region) }
}

// A spot with no area covers nothing even in the middle of a region, where no clear area holds it.
// The search can leave those out, since only a panel with some area can have covered a region, and
// that never shrinks to nothing.
spec fn has_area(spot: Rect) -> Bool { spot.width() > 0 and spot.height() > 0 }

// Whether `rect` is inside the area, and at its near edge.
spec fn is_at_near_edge(area: Rect, side: Side, rect: Rect) -> Bool {
  area.holds(rect) and near_edge(rect, side) == near_edge(area, side)
}

pub spec fn rect_of(request: Request, offer: Offer) -> Rect {
  require offer.bounds.can_hold(offer.size)

  layout.position(request, offer.side, offer.size, offer.bounds)
}

spec fn facing_of(request: Request, side: Side, rect: Rect) -> Int {
  rect.along(side).overlap(request.anchor.along(side))
}

// Whether the limits are those of a panel with some area, and `area` is far enough from its anchor.
spec fn can_search(request: Request, limits: Limits, area: Rect) -> Bool {
  Limits { side, smallest, largest, facing } = limits
  0 < smallest.width <= largest.width
    and 0 < smallest.height <= largest.height
    and facing <= facing_of(request, side, request.anchor)
    and layout.stands_off(request, side, area)
}

// Whether `spot` is in the area and keeps to the limits, whatever it covers.
spec fn is_allowed_spot(request: Request, limits: Limits, area: Rect, spot: Rect) -> Bool {
  Limits { side, smallest, largest, facing } = limits
  is_at_near_edge(area, side, spot)
    and smallest.width <= spot.width() <= largest.width
    and smallest.height <= spot.height() <= largest.height
    and (facing < 0 or 2 * facing_of(request, side, spot) >= facing)
}

spec fn is_allowed_offer(request: Request, limits: Limits, area: Rect, offer: Offer) -> Bool {
  offer.side == limits.side
    and offer.bounds.can_hold(offer.size)
    and is_at_near_edge(area, limits.side, offer.bounds)
    and is_allowed_spot(request, limits, area, rect_of(request, offer))
}

spec fn is_clear_spot(request: Request, limits: Limits, room: Rect, spot: Rect) -> Bool {
  is_allowed_spot(request, limits, room, spot) and is_clear(request, spot)
}

spec fn is_clear_offer(request: Request, limits: Limits, room: Rect, offer: Offer) -> Bool {
  is_allowed_offer(request, limits, room, offer) and is_clear(request, rect_of(request, offer))
}

// Whether the panel may slide and shrink from its usual place to `spot`, and would be clear there.
pub spec fn is_clear_rect(request: Request, usual: Offer, smallest: Extent, spot: Rect) -> Bool {
  require usual.bounds.can_hold(usual.size)

  facing = facing_of(request, usual.side, rect_of(request, usual))
  limits = Limits { side: usual.side, smallest, largest: usual.size, facing }
  is_clear_spot(request, limits, usual.bounds, spot)
}

// Whether `offer` keeps to the room and the size that the panel would usually have.
pub spec fn is_no_more_than(usual: Offer, smallest: Extent, offer: Offer) -> Bool {
  offer.side == usual.side
    and is_at_near_edge(usual.bounds, usual.side, offer.bounds)
    and offer.bounds.can_hold(offer.size)
    and smallest.width <= offer.size.width <= usual.size.width
    and smallest.height <= offer.size.height <= usual.size.height
}

// Whether `offer` gives the best clear rectangle, or is none if there isn't one.
pub spec fn is_best(request: Request, usual: Offer, smallest: Extent, offer: Offer?) -> Bool {
  opaque
  if not usual.bounds.can_hold(usual.size) { return false }
  if is_clear(request, rect_of(request, usual)) and offer != usual { return false }
  best = offer else return every spot: Rect { not is_clear_rect(request, usual, smallest, spot) }
  is_no_more_than(usual, smallest, best)
    and is_clear_rect(request, usual, smallest, rect_of(request, best))
    and every spot: Rect {
      if is_clear_rect(request, usual, smallest, spot) { is_as_good(request, best, spot) }
    }
}

// Whether `spot` would rank no higher than the offer.
pub spec fn is_as_good(request: Request, offer: Offer, spot: Rect) -> Bool {
  opaque
  if not offer.bounds.can_hold(offer.size) { return false }

  Offer { side, size, .. } = offer
  area = spot.width() * spot.height()
  if area != size.area() { return area < size.area() }
  if spot.width() != size.width { return spot.width() < size.width }
  if spot.height() != size.height { return spot.height() < size.height }

  shifted = layout.shifted_start(request, side, size.along(side))
  (start, other) = (rect_of(request, offer).along(side).start, spot.along(side).start)
  ((start - shifted).abs(), start) <= ((other - shifted).abs(), other)
}
