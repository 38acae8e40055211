// What `place_or_cover` does, with room and without it.

part of proved

pub proof fn covers_as_a_last_resort(request: Request) {
  claim if place(request) returns placement {
    not placement.is_forced and place_or_cover(request) == placement
  }

  claim if place_or_cover(request) returns placement {
    is_visible(request, placement.rect)
      and is_allowed_size(request, placement.rect)
      and placement.is_shrunk == not is_whole(request, placement.rect)
      and request.sides.has(placement.side)
      and placement.is_forced == not is_free(request, placement.side, placement.rect)
      and (placement.is_forced or not overlaps(placement.rect, request.anchor))
  }

  is_forced_only_without_room(request)
  if place(request) returns _ {
    is_visible_and_clear_of_its_anchor(request)
    has_an_allowed_size(request)
  } else {
    falls_back(request)
    if place_or_cover(request) returns placement { fallbacks_are_allowed(request, placement.side) }
  }
}

proof fn fallbacks_are_allowed(request: Request, side: Side) {
  claim if usual_rect(request, side) is some(rect) {
    is_free(request, side, rect) and is_allowed_size(request, rect)
  }

  claim if placed_at(request, forced_winner_of(request)) is some(rect) {
    is_visible(request, rect) and is_allowed_size(request, rect)
  }
}

proof fn is_forced_only_without_room(request: Request) {
  claim if place_or_cover(request) returns placement and placement.is_forced {
    usual_of(request, placement.side) is none
  }

  claim if forced_winner_of(request) is some(best)
      and usual_of(request, best.side) is none
      and placed_at(request, best) is some(rect) {
    not is_free(request, best.side, rect)
  }
}

pub proof fn is_shown_if_it_can_be(request: Request, spot: Rect) {
  require is_visible(request, spot) and is_allowed_size(request, spot) and request.sides.size > 0

  claim is_visible(request, place_or_cover(request).rect)

  opens_if_it_can_be_forced(request)
  covers_as_a_last_resort(request)
}

// `spot` is any place on a permitted side that's off the anchor, however close to it.
pub proof fn stays_off_its_anchor_if_it_can(request: Request, side: Side, spot: Rect) {
  require request.sides.has(side) and clearance(request, side, spot) >= 0
  require is_visible(request, spot) and is_full_size(request, spot)

  spec placement = place_or_cover(request)

  claim not overlaps(placement.rect, request.anchor)
    and clearance(request, placement.side, placement.rect) >= 0

  is_shown_if_it_can_be(request, spot)
  covers_as_a_last_resort(request)
  forced_winner_misses_its_anchor(request, side, spot)
}

proof fn forced_winner_misses_its_anchor(request: Request, side: Side, spot: Rect) {
  require request.sides.has(side) and clearance(request, side, spot) >= 0
  require is_visible(request, spot) and is_full_size(request, spot)

  claim if forced_winner_of(request) is some(best) and placed_at(request, best) is some(rect) {
    clearance(request, best.side, rect) >= 0
  }
}

pub proof fn is_forced_at_full_size_with_no_arrow(request: Request) {
  claim if place_or_cover(request) returns placement and placement.is_forced {
    is_full_size(request, placement.rect) and placement.arrow is none
  }
}

// It leaves that side only to get off its anchor. `spot` is any place in view that it could be.
pub proof fn is_forced_on_its_previous_side(request: Request, side: Side, spot: Rect) {
  require request.previous?.side == side and request.sides.has(side)
  require is_visible(request, spot) and is_full_size(request, spot)

  claim if place_or_cover(request) returns placement and placement.is_forced {
    placement.side == side or is_clearer(request, placement, side, spot)
  }
}

// Whether the placement clears the anchor on its own side, and `spot` doesn't on the other.
spec fn is_clearer(request: Request, placement: Placement, other: Side, spot: Rect) -> Bool {
  clearance(request, placement.side, placement.rect) >= 0 and clearance(request, other, spot) < 0
}

// Otherwise it takes the side that has room for the most of it, or the first of several that tie.
pub proof fn is_forced_from_the_roomiest_side(
  request: Request,
  side: Side,
  other: Side,
  spot: Rect,
) {
  require request.previous?.side != side
  require request.sides.has(other) and other != side
  require is_visible(request, spot) and is_full_size(request, spot)

  claim if place_or_cover(request) returns placement
      and placement.is_forced
      and placement.side == side {
    lead = room_for(request, side) - room_for(request, other)
    is_clearer(request, placement, other, spot)
      or lead > 0
      or (lead == 0 and comes_before(request, side, other))
  }

  if forced_winner_of(request) is some(best) and best.side == side {
    measures_true_room(request, best, side)
    measures_true_room(request, best, other)
    forced_winner_leads(request, best, other)
  }
}

// How much of the panel would show on this side, if it could shrink without limit and had nothing
// to avoid. `is_placed_if_there_is_room` and `is_as_large_as_its_side_allows` vouch for that.
spec fn room_for(request: Request, side: Side) -> Int {
  opaque
  unlimited = Request { ..request, sides: [side], min_size: Extent { width: 0, height: 0 } }
  if usual_rect(unlimited, side) is some(rect) { area_of(rect) } else { 0 }
}

// The same area, as the code measures it.
spec fn measured_room(request: Request, best: Offer, side: Side) -> Int {
  best.bounds.beside(request.anchor, side, layout.distance(request))?.limit(best.size).area() else 0
}

proof fn measures_true_room(request: Request, best: Offer, side: Side) {
  require forced_winner_of(request) == best

  claim room_for(request, side) == measured_room(request, best, side)
}

// Whether the code finds that the panel can stay off its anchor on this side.
spec fn can_clear(request: Request, best: Offer, side: Side) -> Bool {
  best.bounds.beside(request.anchor, side, distance: 0)?.can_hold(best.size) else false
}

proof fn forced_winner_leads(request: Request, best: Offer, other: Side) {
  require forced_winner_of(request) == best and request.previous?.side != best.side
  require request.sides.has(other) and other != best.side

  spec lead = measured_room(request, best, best.side) - measured_room(request, best, other)

  claim (can_clear(request, best, best.side) and not can_clear(request, best, other))
    or lead > 0
    or (lead == 0 and comes_before(request, best.side, other))
}
