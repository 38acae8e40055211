// Which side a panel takes, and how it holds steady there.

part of proved

pub proof fn keeps_its_previous_side(request: Request, side: Side, spot: Rect) {
  require request.previous?.side == side
  require is_room(request, side, spot) and is_full_size(request, spot)

  claim place(request).side == side

  offers_no_less(request, side, spot)
}

pub proof fn follows_its_parent(request: Request, side: Side, spot: Rect) {
  require is_led_to(request, side)
  require is_room(request, side, spot) and is_full_size(request, spot)

  claim place(request).side == side or place(request).side == request.previous?.side

  offers_no_less(request, side, spot)
}

// A dropdown makes no difference to a submenu that would rather open sideways.
pub proof fn is_not_led_up_or_down_if_it_prefers_sideways(request: Request) {
  require request.parent?.side is some(:top | :bottom)
  require request.sides.first() is not some(:top | :bottom)

  spec alone = Request { ..request, parent: none }

  claim answer_from_place(request) == answer_from_place(alone)
  claim answer_from_cover(request) == answer_from_cover(alone)

  places_alike(request, alone)
  places_alike(without_regions(request), without_regions(alone))
  prove choice.forced_winner(request) == choice.forced_winner(alone)
  covers_alike(request, alone)
}

proof fn covers_alike(request: Request, other: Request) {
  require other == Request { ..request, parent: other.parent, min_size: other.min_size }
  require choice.forced_winner(request) == choice.forced_winner(other)

  claim if answer_from_place(request) returns answer
      and answer_from_place(other) == answer
      and answer_from_place(without_regions(request)) == answer_from_place(without_regions(other)) {
    answer_from_cover(request) == answer_from_cover(other)
  }
}

proof fn places_alike(request: Request, alone: Request) {
  require alone == Request { ..request, parent: none } and choice.parent_direction(request) is none

  claim answer_from_place(request) == answer_from_place(alone)

  visible = geometry.visible_area(request.clips)
  if choice.offers(request, visible) returns offers {
    chooses_alike(request, alone, visible, offers)
  }
}

proof fn chooses_alike(request: Request, alone: Request, visible: Rect?, offers: choice.Offers) {
  require alone == Request { ..request, parent: none } and choice.parent_direction(request) is none
  require every side: Side {
    if offers[Int(side)] is some(offer) { offer.side == side }
  }

  spec winner = choice.winner(request, visible, offers)

  claim choice.winner(alone, visible, offers) == winner
  claim choice.rejections(alone, visible, offers, winner)
    == choice.rejections(request, visible, offers, winner)
}

// A panel that's shrunk on its previous side leaves only to be at full size, or to more than
// double.
pub proof fn holds_its_side_while_shrunk(request: Request, side: Side, spot: Rect) {
  require request.previous?.side == side
  require is_room(request, side, spot)

  claim if place(request) returns placement and placement.side != side {
    is_full_size(request, placement.rect) or area_of(placement.rect) > 2 * area_of(spot)
  }

  compares_true_areas(request, side, spot)
  if place(request) returns placement { cut_down_is_full_size(request, placement.rect) }
}

// No side would show more of the panel, or more than twice as much if it kept its previous side.
pub proof fn goes_where_most_of_it_shows(request: Request, side: Side, spot: Rect) {
  require is_room(request, side, spot)

  claim if place(request) returns placement {
    shown = area_of(placement.rect)
    area_of(spot) <= if request.previous?.side == placement.side { 2 * shown } else { shown }
  }

  compares_true_areas(request, side, spot)
}

// A side that would have been as good is passed over only for one that comes before it.
pub proof fn takes_the_first_of_equal_sides(request: Request, side: Side, spot: Rect) {
  require is_room(request, side, spot)

  claim if place(request) returns placement
      and placement.side != side
      and (is_same_size(spot, placement.rect) or area_of(spot) >= area_of(placement.rect) > 0) {
    comes_before(request, placement.side, side)
  }

  compares_true_areas(request, side, spot)
}

// `moved` differs from `request` only in where its anchor and its regions are, and in its previous
// placement and its parent's, since a submenu's anchor moves when its parent does.
pub proof fn moves_no_further_than_its_anchor(request: Request, moved: Request, dx: Int, dy: Int) {
  require moved == Request {
    ..request,
    anchor: moved.anchor,
    previous: moved.previous,
    parent: moved.parent,
    avoid: moved.avoid,
  }

  require moved.anchor.left == request.anchor.left + dx
    and moved.anchor.right == request.anchor.right + dx
  require moved.anchor.top == request.anchor.top + dy
    and moved.anchor.bottom == request.anchor.bottom + dy

  claim if place(request) returns first
      and place(moved) returns second
      and first.side == second.side
      and is_unhindered(request, first.side)
      and is_unhindered(moved, first.side) {
    follows(first.rect, second.rect, dx, dy)
  }

  claim if place_or_cover(request) returns first
      and place_or_cover(moved) returns second
      and first.side == second.side
      and first.is_forced
      and second.is_forced {
    follows(first.rect, second.rect, dx, dy)
  }

  if place(request) returns first {
    if is_unhindered(request, first.side) and is_unhindered(moved, first.side) {
      stays_put_if_unhindered(request, first.side)

      // The panel is at its usual rectangle after the move too, so only those need comparing.
      stays_put_if_unhindered(moved, first.side)
      usual_follows(request, moved, first.side, dx, dy)
    }
  }
}

proof fn usual_follows(request: Request, moved: Request, side: Side, dx: Int, dy: Int) {
  require moved == Request {
    ..request,
    anchor: moved.anchor,
    previous: moved.previous,
    parent: moved.parent,
    avoid: moved.avoid,
  }

  require moved.anchor.left == request.anchor.left + dx
    and moved.anchor.right == request.anchor.right + dx
  require moved.anchor.top == request.anchor.top + dy
    and moved.anchor.bottom == request.anchor.bottom + dy

  claim if usual_rect(request, side) is some(first) and usual_rect(moved, side) is some(second) {
    follows(first, second, dx, dy)
  }
}

// Feeding a placement back in can't start it flickering. Only its reasons may change.
pub proof fn stays_still_if_nothing_changes(request: Request) {
  claim if place(request) returns first {
    looks_the_same(place(Request { ..request, previous: first }), first)
  }

  claim if place_or_cover(request) returns first {
    looks_the_same(place_or_cover(Request { ..request, previous: first }), first)
  }

  if place_or_cover(request) returns first {
    again = Request { ..request, previous: first }
    stays_on(request, first)

    // These settle the case in which `place` succeeds, which is otherwise slow to prove.
    covers_as_a_last_resort(request)

    // The same holds for the second call.
    covers_as_a_last_resort(again)

    if not (place(request) returns _) and not (place(again) returns _) {
      stays_on_with_no_clear_side(request, first)
    }
  }
}

proof fn stays_on_with_no_clear_side(request: Request, previous: Placement) {
  require not (place(request) returns _) and not (place(Request { ..request, previous }) returns _)

  spec again = Request { ..request, previous }

  claim if place_or_cover(request) returns first and first.side == previous.side {
    looks_the_same(place_or_cover(again), first)
  }

  gives_up_the_regions_if_it_must(request)
  gives_up_the_regions_if_it_must(again)
  returns_without_regions(without_regions(request))
  returns_without_regions(without_regions(again))
  stays_on_without_regions(without_regions(request), previous)
}

// Only the side of a previous placement counts.
proof fn stays_on(request: Request, previous: Placement) {
  spec again = Request { ..request, previous }

  claim if place(request) returns first and first.side == previous.side {
    looks_the_same(place(again), first)
  }

  claim (answer_from_place(request) is :failed(_)) == (answer_from_place(again) is :failed(_))

  offers_the_same_everywhere(request, again)
}

proof fn stays_on_without_regions(request: Request, previous: Placement) {
  require request.avoid.is_empty()

  claim if place_or_cover(request) returns first and first.side == previous.side {
    looks_the_same(place_or_cover(Request { ..request, previous }), first)
  }

  stays_on(request, previous)
  returns_without_regions(request)
  returns_without_regions(Request { ..request, previous })
}
