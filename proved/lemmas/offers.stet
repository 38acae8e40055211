// Lemmas that tie the claims' terms to what the code finds on each side.

part of proved

fn offer_of(request: Request, side: Side) -> Offer? { choice.survey(request).clear[Int(side)] }

fn winner_of(request: Request) -> Offer? {
  survey = choice.survey(request)
  choice.winner(request, survey.visible, survey.clear)
}

proof fn means_the_same_by_clear(request: Request, rect: Rect) {
  claim hides_nothing(request, rect) == avoiding.is_clear(request, rect)
}

proof fn offers_the_usual_if_unhindered(request: Request, side: Side) {
  claim if is_unhindered(request, side) { offer_of(request, side) == usual_of(request, side) }

  if usual_rect(request, side) is some(usual) { means_the_same_by_clear(request, usual) }
}

proof fn means_the_same_by_clear_rect(request: Request, side: Side, spot: Rect) {
  claim is_clear_rect(request, side, spot)
    == (geometry.visible_area(request.clips) is some(visible)
      and usual_of(request, side) is some(usual)
      and avoiding.is_clear_rect(request, usual, choice.smallest_size(request, visible), spot))

  means_the_same_by_clear(request, spot)
}

proof fn offers_a_clear_rect(request: Request, side: Side) {
  claim if offer_of(request, side) is some(offer) {
    placed_at(request, offer) is some(rect) and is_clear_rect(request, side, rect)
  }

  if placed_at(request, offer_of(request, side)) is some(rect) {
    means_the_same_by_clear_rect(request, side, rect)
  }
}

proof fn offers_the_best_clear_rect(request: Request, side: Side, spot: Rect) {
  require is_clear_rect(request, side, spot)

  claim placed_at(request, offer_of(request, side)) is some(rect)
    and is_as_good(request, side, rect, spot)

  means_the_same_by_clear_rect(request, side, spot)
  if offer_of(request, side) is some(offer) { means_the_same_by_good(request, offer, spot) }
}

proof fn means_the_same_by_good(request: Request, offer: Offer, spot: Rect) {
  require avoiding.is_as_good(request, offer, spot)

  claim placed_at(request, offer) is some(rect) and is_as_good(request, offer.side, rect, spot)
}

// What a side offers doesn't depend on the other sides, the previous placement or the parent.
proof fn offers_the_same(a: Request, b: Request, side: Side) {
  require b == Request { ..a, sides: b.sides, previous: b.previous, parent: b.parent }
  require a.sides.has(side) == b.sides.has(side)

  claim offer_of(a, side) == offer_of(b, side)
}

proof fn offers_the_same_everywhere(a: Request, b: Request) {
  require b == Request { ..a, previous: b.previous, parent: b.parent }

  claim choice.survey(a) == choice.survey(b)
}

proof fn places_the_best_offer(request: Request) {
  claim if place(request) returns placement {
    winner_of(request) is some(best)
      and offer_of(request, placement.side) == best
      and best.side == placement.side
      and placed_at(request, best) == placement.rect
  }
}

// A side that has room offers at least as much. If `spot` is the usual size, so is the offer.
proof fn offers_no_less(request: Request, side: Side, spot: Rect) {
  require is_room(request, side, spot)

  claim usual_of(request, side) is some(usual)
    and offer_of(request, side) is some(offer)
    and offer.size.width <= usual.size.width
    and offer.size.height <= usual.size.height
    and area_of(spot) <= offer.size.area()
    and if width_of(spot) == usual.size.width and height_of(spot) == usual.size.height {
      offer.size == usual.size
    }

  if is_unhindered(request, side) {
    offers_the_usual_if_unhindered(request, side)
    if usual_of(request, side) is some(usual) {
      area_grows(width_of(spot), height_of(spot), usual.size.width, usual.size.height)
    }
  } else {
    offers_the_best_clear_rect(request, side, spot)
    if usual_of(request, side) is some(usual) and offer_of(request, side) is some(offer) {
      area_grows(offer.size.width, offer.size.height, usual.size.width, usual.size.height)
    }
  }
}

// Ties the areas that the code compares to those of the placed panel, and of any spot on `side`.
proof fn compares_true_areas(request: Request, side: Side, spot: Rect) {
  require is_room(request, side, spot)

  claim offer_of(request, side) is some(offer)
    and geometry.visible_area(request.clips)?.limit(request.size) is some(full)
    and 0 <= area_of(spot) <= offer.size.area() <= full.area()
    and (offer.size == full or offer.size.area() < full.area() or full.area() == 0)
    and if width_of(spot) == full.width and height_of(spot) == full.height { offer.size == full }
  claim if winner_of(request) is some(best) and place(request) returns placement {
    area_of(placement.rect) == best.size.area()
  }

  offers_no_less(request, side, spot)
}

// The search for a clear area could only fail to return by running out of memory.
proof fn returns_without_regions(request: Request) {
  require request.avoid.is_empty()

  claim answer_from_place(request) returns _
  claim answer_from_cover(request) returns _
}

proof fn usual_is_next_to_its_anchor(request: Request, side: Side, point: Rect) {
  require is_visible(request, point) and contains(request.anchor, point)

  claim if usual_rect(request, side) is some(usual) {
    extra_gap(request, side, usual) == 0 and facing(request, side, usual) >= 0
  }
}

// A placement on a side where nothing is in its way is at its usual rectangle.
proof fn stays_put_if_unhindered(request: Request, side: Side) {
  require is_unhindered(request, side)

  claim if place(request) returns placement and placement.side == side {
    usual_rect(request, side) == placement.rect
  }

  places_the_best_offer(request)
  offers_the_usual_if_unhindered(request, side)
}

proof fn is_unhindered_without_regions(request: Request, side: Side) {
  claim is_unhindered(without_regions(request), side)
  claim usual_rect(without_regions(request), side) == usual_rect(request, side)
  claim offer_of(without_regions(request), side) == usual_of(request, side)
}
