// Which side a panel takes.

part of proved

pub proof fn keeps_its_previous_side(request: Request, side: Side, spot: Rect) {
  require request.previous?.side == side
  require is_room(request, side, spot) and is_full_size(request, spot)

  claim place(request).side == side

  offers_no_less(request, side, spot)
}

pub proof fn follows_its_parent(request: Request, side: Side, spot: Rect) {
  require is_led_to(request, side)
  require is_room(request, side, spot) and is_full_size(request, spot)

  claim place(request).side == side or place(request).side == request.previous?.side

  compares_true_areas(request, side, spot)
  places_the_best_offer(request)
  parent_wins_at_full_size(request, side)
}

proof fn parent_wins_at_full_size(request: Request, side: Side) {
  require is_led_to(request, side)

  claim if offer_of(request, side) is some(offer)
      and geometry.visible_area(request.clips)?.limit(request.size) == offer.size {
    winner_of(request) is some(best) and (best.side == side or best.side == request.previous?.side)
  }
}

// A dropdown makes no difference to a submenu that would rather open sideways.
pub proof fn is_not_led_up_or_down_if_it_prefers_sideways(request: Request) {
  require request.parent?.side is some(:top | :bottom)
  require request.sides.first() is not some(:top | :bottom)

  spec alone = Request { ..request, parent: none }

  claim answer_from_place(request) == answer_from_place(alone)
  claim answer_from_cover(request) == answer_from_cover(alone)

  equivalents_get_the_same_answers(request, alone)
}

// A panel that's shrunk on its previous side leaves only to be at full size, or to more than
// double.
pub proof fn holds_its_side_while_shrunk(request: Request, side: Side, spot: Rect) {
  require request.previous?.side == side
  require is_room(request, side, spot)

  claim if place(request) returns placement and placement.side != side {
    is_full_size(request, placement.rect) or area_of(placement.rect) > 2 * area_of(spot)
  }

  compares_true_areas(request, side, spot)
  if place(request) returns placement { cut_down_is_full_size(request, placement.rect) }
}

// No side would show more of the panel, or more than twice as much if it kept its previous side.
pub proof fn goes_where_most_of_it_shows(request: Request, side: Side, spot: Rect) {
  require is_room(request, side, spot)

  claim if place(request) returns placement {
    shown = area_of(placement.rect)
    area_of(spot) <= if request.previous?.side == placement.side { 2 * shown } else { shown }
  }

  compares_true_areas(request, side, spot)
}

// A side that would have been as good is passed over only for one that comes before it.
pub proof fn takes_the_first_of_equal_sides(request: Request, side: Side, spot: Rect) {
  require is_room(request, side, spot)

  claim if place(request) returns placement
      and placement.side != side
      and (is_same_size(spot, placement.rect) or area_of(spot) >= area_of(placement.rect) > 0) {
    comes_before(request, placement.side, side)
  }

  compares_true_areas(request, side, spot)
}
