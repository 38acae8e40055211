// A shift moves a panel along its side, and does nothing else.

part of proved

spec fn without_shift(request: Request) -> Request { Request { ..request, shift: 0 } }

// With no shift, the claims that speak of `slide` measure it from where the alignment puts the
// panel.
pub proof fn aims_for_its_alignment_with_no_shift(request: Request, side: Side, rect: Rect) {
  require request.shift == 0

  claim slide(request, side, rect) == misalignment(request, side, rect)
}

// Whether a panel at `rect` faces its anchor, if only at a corner. If it asks for an arrow, and its
// edge can hold one, that has to be able to point at the anchor, at `aim`.
spec fn is_attached(request: Request, side: Side, rect: Rect, aim: Int) -> Bool {
  if first_arrow_offset(request, end_of(rect, side) - start_of(rect, side)) is none {
    facing(request, side, rect) >= 0
  } else {
    is_good_aim(request, side, rect, aim)
  }
}

// `spot` is any other place in view that a shift may take the panel to.
pub proof fn is_shifted_as_far_as_it_may(request: Request, side: Side, spot: Rect, aim: Int) {
  require is_visible(request, spot)
  require is_unhindered(request, side) or not (place(request) returns _)
  require is_attached(request, side, spot, aim)

  claim if place_or_cover(request) returns placement
      and placement.side == side
      and is_same_size(placement.rect, spot) {
    (misalignment(request, side, placement.rect) - request.shift).abs()
      <= (misalignment(request, side, spot) - request.shift).abs()
  }

  slides_no_further_than_it_must(request, side, spot)
  if place_or_cover(request) returns placement and is_same_size(placement.rect, spot) {
    if is_nearest(request, side, placement.rect, spot) {
      is_nearest_to_the_shift(request, side, placement.rect, spot, aim)
    }
  }
}

proof fn is_nearest_to_the_shift(request: Request, side: Side, rect: Rect, spot: Rect, aim: Int) {
  require is_same_size(rect, spot) and is_nearest(request, side, rect, spot)
  require is_attached(request, side, spot, aim)

  claim (misalignment(request, side, rect) - request.shift).abs()
    <= (misalignment(request, side, spot) - request.shift).abs()
}

// Either call fails just as it would with no shift, or else only moves the panel and its arrow.
pub proof fn a_shift_only_moves_it_along_its_side(request: Request) {
  require request.avoid.is_empty()

  spec plain = without_shift(request)

  claim is_only_moved(answer_from_place(plain), answer_from_place(request), request.shift)
  claim is_only_moved(answer_from_cover(plain), answer_from_cover(request), request.shift)
}

spec fn is_only_moved(before: Answer, after: Answer, shift: Int) -> Bool {
  (:placed(first), :placed(second)) = (before, after) else return before == after
  (dx, dy) = if first.side is :top | :bottom { (shift, 0) } else { (0, shift) }
  second == Placement { ..first, rect: second.rect, arrow: second.arrow }
    and is_same_size(first.rect, second.rect)
    and follows(first.rect, second.rect, dx, dy)
}

// `place` gives the same answers, since a panel that has an arrow isn't forced.
pub proof fn a_shift_never_costs_it_its_arrow(request: Request) {
  require request.avoid.is_empty()

  claim if place_or_cover(without_shift(request)) returns plain and plain.arrow is not none {
    place_or_cover(request).arrow is not none
  }

  // It stays on the same side, where the unshifted panel shows that an arrow is possible.
  a_shift_only_moves_it_along_its_side(request)
  if place(without_shift(request)) returns plain and plain.arrow is some(arrow) {
    is_visible_and_clear_of_its_anchor(without_shift(request))
    has_an_allowed_size(without_shift(request))
    arrow_points_at_the_anchor(without_shift(request))
    aim = start_of(plain.rect, plain.side) + arrow.offset
    has_an_arrow_if_it_can(request, plain.side, plain.rect, aim)
  }
}
