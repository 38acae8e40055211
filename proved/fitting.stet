// A panel is visible, clear of its anchor, and no smaller than it has to be.

part of proved

pub proof fn is_visible_and_clear_of_its_anchor(request: Request) {
  claim if place(request) returns placement {
    is_free(request, placement.side, placement.rect)
      and not overlaps(placement.rect, request.anchor)
  }
}

pub proof fn has_an_allowed_size(request: Request) {
  claim if place(request) returns placement {
    is_allowed_size(request, placement.rect)
      and placement.is_shrunk == not is_whole(request, placement.rect)
  }
}

// `spot` is any place that the panel could have gone.
pub proof fn is_placed_if_there_is_room(request: Request, side: Side, spot: Rect) {
  require is_room(request, side, spot)

  claim is_visible(request, place(request).rect)

  offers_no_less(request, side, spot)
}

pub proof fn shrinks_as_a_last_resort(request: Request, side: Side, spot: Rect) {
  require is_room(request, side, spot) and is_whole(request, spot)

  claim is_whole(request, place(request).rect)

  offers_no_less(request, side, spot)
}

// The same, for a panel that's larger than the visible area.
pub proof fn is_cut_down_no_more_than_it_must_be(request: Request, side: Side, spot: Rect) {
  require is_room(request, side, spot) and is_full_size(request, spot)

  claim is_same_size(place(request).rect, spot)

  offers_no_less(request, side, spot)
}

// `takes_the_best_clear_rect` says how large it is if regions are in the way.
pub proof fn is_as_large_as_its_side_allows(request: Request, side: Side, spot: Rect) {
  require is_room(request, side, spot) and is_unhindered(request, side)

  claim if place(request) returns placement and placement.side == side {
    is_no_larger(spot, placement.rect)
  }

  offers_the_usual_if_unhindered(request, side)
}
