// A panel stays off the regions to avoid, or says which it covers.

part of proved

pub proof fn usual_rect_is_where_it_would_go(request: Request, side: Side) {
  spec alone = Request { ..request, sides: [side], avoid: [] }

  claim usual_rect(request, side)
    == if request.sides.has(side) and place(alone) returns placement {
      placement.rect
    } else {
      none
    }
}

// With `is_placed_if_there_is_room`, this says that it's clear whenever it can be.
pub proof fn is_placed_on_a_clear_rect(request: Request) {
  claim if place(request) returns placement {
    is_clear_rect(request, placement.side, placement.rect) and placement.covered.is_empty()
  }

  if place(request) returns placement {
    offers_a_clear_rect(request, placement.side)
    means_the_same_by_clear(request, placement.rect)
  }
}

// `spot` is any other clear rectangle on the side that the panel took.
pub proof fn takes_the_best_clear_rect(request: Request, side: Side, spot: Rect) {
  require is_clear_rect(request, side, spot)

  claim if place(request) returns placement and placement.side == side {
    is_as_good(request, side, placement.rect, spot)
  }

  offers_the_best_clear_rect(request, side, spot)
}

spec fn is_as_good(request: Request, side: Side, a: Rect, b: Rect) -> Bool {
  if area_of(a) != area_of(b) { return area_of(a) > area_of(b) }
  if width_of(a) != width_of(b) { return width_of(a) > width_of(b) }
  if height_of(a) != height_of(b) { return height_of(a) > height_of(b) }

  lead = slide(request, side, b).abs() - slide(request, side, a).abs()
  lead > 0 or (lead == 0 and start_of(a, side) <= start_of(b, side))
}

pub proof fn lists_exactly_the_regions_that_it_covers(request: Request) {
  claim if place_or_cover(request) returns placement {
    covered = placement.covered
    every at in covered { 0 <= at < request.avoid.size }
      and every at, region in request.avoid {
        covered.has(at) == hides(request, placement.rect, region)
      }
      and every at in 1..covered.size { covered[at - 1] < covered[at] }
  }
}

// If no side is clear, only `covered` shows that there were regions.
pub proof fn gives_up_the_regions_if_it_must(request: Request) {
  require not (place(request) returns _)

  claim match answer_from_cover(request) {
    :placed(placement) =>
      answer_from_cover(without_regions(request)) == :placed(Placement { ..placement, covered: [] })
    :failed(no_room) => answer_from_cover(without_regions(request)) == :failed(no_room)
  }

  fails_alike_unless_blocked(request)
}

// A toolbar that's out of the way never makes a panel move.
pub proof fn ignores_regions_that_it_would_miss(request: Request) {
  claim if place_or_cover(without_regions(request)) returns usual
      and hides_nothing(request, usual.rect) {
    looks_the_same(place_or_cover(request), usual)
  }

  if place(without_regions(request)) returns usual {
    if hides_nothing(request, usual.rect) { is_placed_as_usual(request) }
  }

  if place_or_cover(without_regions(request)) returns usual {
    means_the_same_by_clear(request, usual.rect)
  }
}

proof fn is_placed_as_usual(request: Request) {
  claim if place(without_regions(request)) returns usual and hides_nothing(request, usual.rect) {
    looks_the_same(place(request), usual)
  }

  places_the_best_offer(without_regions(request))
  if place(without_regions(request)) returns usual and hides_nothing(request, usual.rect) {
    is_unhindered_without_regions(request, usual.side)
    keeps_its_winner(request, usual.side)
    is_placed_on_a_clear_rect(request)
  }
}

// Regions only make the other sides' offers smaller.
proof fn keeps_its_winner(request: Request, side: Side) {
  require is_unhindered(request, side)

  claim if winner_of(without_regions(request)) is some(usual) and usual.side == side {
    winner_of(request) == usual
  }

  offers_the_usual_if_unhindered(request, side)
  is_unhindered_without_regions(request, side)
  if winner_of(request) is some(best) and usual_of(request, best.side) is some(usual) {
    is_unhindered_without_regions(request, best.side)
    area_grows(best.size.width, best.size.height, usual.size.width, usual.size.height)
  }
}

// Whatever the regions, a panel that would have opened still does, in view, and off its anchor if
// it would have been.
pub proof fn regions_do_no_harm(request: Request) {
  claim if place_or_cover(without_regions(request)) returns usual {
    placement = place_or_cover(request)
    is_visible(request, placement.rect)
      and placement.is_forced == usual.is_forced
      and (overlaps(usual.rect, request.anchor) or not overlaps(placement.rect, request.anchor))
  }

  covers_as_a_last_resort(request)
}
