// A panel moves no further than its anchor, and stays still when that does.

part of proved

// Whether `moved` is `request` with its anchor moved by `dx` and `dy`. Its regions and its previous
// placement may differ too, and so may its parent, since that's what moves a submenu's anchor.
spec fn is_anchor_moved(request: Request, moved: Request, dx: Int, dy: Int) -> Bool {
  Request { anchor, previous, parent, avoid, .. } = moved
  moved == Request { ..request, anchor, previous, parent, avoid }
    and anchor.left == request.anchor.left + dx
    and anchor.right == request.anchor.right + dx
    and anchor.top == request.anchor.top + dy
    and anchor.bottom == request.anchor.bottom + dy
}

pub proof fn moves_no_further_than_its_anchor(request: Request, moved: Request, dx: Int, dy: Int) {
  require is_anchor_moved(request, moved, dx, dy)

  claim if place(request) returns first
      and place(moved) returns second
      and first.side == second.side
      and is_unhindered(request, first.side)
      and is_unhindered(moved, first.side) {
    follows(first.rect, second.rect, dx, dy)
  }

  claim if place_or_cover(request) returns first
      and place_or_cover(moved) returns second
      and first.side == second.side
      and first.is_forced
      and second.is_forced {
    follows(first.rect, second.rect, dx, dy)
  }

  if place(request) returns first {
    if is_unhindered(request, first.side) and is_unhindered(moved, first.side) {
      // The panel is at its usual rectangle before and after the move, so only those need
      // comparing.
      stays_put_if_unhindered(request, first.side)
      stays_put_if_unhindered(moved, first.side)
      usual_follows(request, moved, first.side, dx, dy)
    }
  }
}

proof fn usual_follows(request: Request, moved: Request, side: Side, dx: Int, dy: Int) {
  require is_anchor_moved(request, moved, dx, dy)

  claim if usual_rect(request, side) is some(first) and usual_rect(moved, side) is some(second) {
    follows(first, second, dx, dy)
  }
}

// This adds the step that `moves_no_further_than_its_anchor` leaves out, in which a panel starts or
// stops being forced. If it keeps its size, no shift makes it jump then.
pub proof fn holds_steady_as_it_is_forced(request: Request, moved: Request, dx: Int, dy: Int) {
  require request.avoid.is_empty() and moved.avoid.is_empty()
  require is_anchor_moved(request, moved, dx, dy)

  claim if place_or_cover(request) returns first
      and place_or_cover(moved) returns second
      and first.side == second.side
      and is_same_size(first.rect, second.rect) {
    follows(first.rect, second.rect, dx, dy)
  }

  // Forced or not, the panel is where it would slide to in the whole visible area. That's so before
  // and after the move, so only those two rectangles need comparing.
  slides_into_view(request)
  slides_into_view(moved)
  if place_or_cover(request) returns first and place_or_cover(moved) returns second {
    prove if is_slid_into_view(request, first.side, first.rect)
        and is_slid_into_view(moved, first.side, second.rect)
        and is_same_size(first.rect, second.rect) {
      follows(first.rect, second.rect, dx, dy)
    }
  }
}

// Whether `rect` is where the code would put a panel of its size that had the whole visible area.
spec fn is_slid_into_view(request: Request, side: Side, rect: Rect) -> Bool {
  visible = geometry.visible_area(request.clips) else return false
  size = Extent { width: width_of(rect), height: height_of(rect) }
  placed_at(request, Offer { side, bounds: visible, size }) == rect
}

proof fn slides_into_view(request: Request) {
  require request.avoid.is_empty()

  claim if place_or_cover(request) returns placement {
    is_slid_into_view(request, placement.side, placement.rect)
  }
}

// Feeding a placement back in can't start it flickering. Only its reasons may change.
pub proof fn stays_still_if_nothing_changes(request: Request) {
  claim if place(request) returns first {
    looks_the_same(place(Request { ..request, previous: first }), first)
  }

  claim if place_or_cover(request) returns first {
    looks_the_same(place_or_cover(Request { ..request, previous: first }), first)
  }

  if place_or_cover(request) returns first {
    again = Request { ..request, previous: first }
    stays_on(request, first)
    if not (place(request) returns _) and not (place(again) returns _) {
      stays_on_with_no_clear_side(request, first)
    }
  }
}

// Only the side of a previous placement counts.
proof fn stays_on(request: Request, previous: Placement) {
  spec again = Request { ..request, previous }

  claim if place(request) returns first and first.side == previous.side {
    looks_the_same(place(again), first)
  }

  claim (answer_from_place(request) is :failed(_)) == (answer_from_place(again) is :failed(_))

  offers_the_same_everywhere(request, again)
}

proof fn stays_on_with_no_clear_side(request: Request, previous: Placement) {
  require not (place(request) returns _) and not (place(Request { ..request, previous }) returns _)

  spec again = Request { ..request, previous }

  claim if place_or_cover(request) returns first and first.side == previous.side {
    looks_the_same(place_or_cover(again), first)
  }

  gives_up_the_regions_if_it_must(request)
  returns_without_regions(without_regions(request))
  stays_on_without_regions(without_regions(request), previous)
}

proof fn stays_on_without_regions(request: Request, previous: Placement) {
  require request.avoid.is_empty()

  claim if place_or_cover(request) returns first and first.side == previous.side {
    looks_the_same(place_or_cover(Request { ..request, previous }), first)
  }

  stays_on(request, previous)
  returns_without_regions(request)
  returns_without_regions(Request { ..request, previous })
}
