// What a caller is told about the sides that lost.

part of proved

// What `place` says of the sides that lost, whether it succeeds or fails.
fn rejections_from_place(request: Request) -> List<Rejection> {
  (place(request).rejections) catch no_room { no_room.rejections }
}

fn rejections_from_cover(request: Request) -> List<Rejection> {
  (place_or_cover(request).rejections) catch no_room { no_room.rejections }
}

pub proof fn explains_each_other_side(request: Request, side: Side) {
  claim rejections_from_place(request).count(each => each.side == side)
    == if place(request) returns placement and placement.side == side { 0 } else { 1 }

  lists_each_loser_once(request, side)
}

proof fn lists_each_loser_once(request: Request, side: Side) {
  claim if choice.survey(request) returns survey {
    winner = winner_of(request)
    choice.rejections(request, survey, winner).count(each => each.side == side)
      == if winner?.side == side { 0 } else { 1 }
  }
}

// So all that's claimed here of `place` holds for `place_or_cover` too. If `place` fails, those are
// the reasons with nothing to avoid.
pub proof fn covering_gives_the_same_reasons(request: Request) {
  spec judged = if place(request) returns _ { request } else { without_regions(request) }

  claim rejections_from_cover(request)
    == if place_or_cover(request) returns placement and placement.is_forced {
      rejections_from_place(judged).filter(each => each.side != placement.side)
    } else {
      rejections_from_place(judged)
    }

  fails_alike_unless_blocked(request)
}

// `place` fails only if no permitted side has room, by `is_placed_if_there_is_room`.
pub proof fn fails_with_true_reasons(request: Request, loser: Rejection) {
  claim if not (place(request) returns _) and rejections_from_place(request).has(loser) {
    loser.reason
      == if not request.sides.has(loser.side) {
        Reason.not_permitted
      } else if usual_rect(request, loser.side) is none {
        Reason.no_room
      } else {
        Reason.blocked
      }
  }
}

// A rejection's room holds exactly the spots that are in view and far enough out on its side.
pub proof fn reports_the_true_room(request: Request, loser: Rejection, spot: Rect) {
  claim if rejections_from_place(request).has(loser) {
    (loser.room is some(room) and contains(room, spot))
      == (is_visible(request, spot) and extra_gap(request, loser.side, spot) >= 0)
  }
}

pub proof fn gives_true_reasons(request: Request, loser: Rejection) {
  claim if place(request) returns placement and placement.rejections.has(loser) {
    match loser.reason {
      :not_permitted => not request.sides.has(loser.side)
      :no_room | :blocked | :less_room => request.sides.has(loser.side)
      :kept_previous => request.previous?.side == placement.side
      :followed_parent => is_led_to(request, placement.side)
      :less_preferred => request.sides.find(placement.side) is some(first)
        and request.sides.find(loser.side) is some(later)
        and first < later
    }
  }
}

// This relies on the rejection's own room, which `reports_the_true_room` vouches for.
pub proof fn gives_the_first_reason_that_applies(request: Request, loser: Rejection) {
  // Where the panel would be if the side that lost were its only one.
  spec clear = rect_from_place(Request { ..request, sides: [loser.side] })

  claim if place(request) returns placement and placement.rejections.has(loser) {
    loser.reason == first_reason(request, placement, loser, clear)
  }

  is_judged_by_its_offer(request, loser)
  if request.sides.has(loser.side) {
    gets_its_offer_alone(request, loser.side)
    has_room_if_its_largest_is_allowed(request, loser.side)
  }
}

proof fn has_room_if_its_largest_is_allowed(request: Request, side: Side) {
  require request.sides.has(side)

  spec visible = geometry.visible_area(request.clips)

  claim (usual_of(request, side) is not none)
    == (visible?.beside(request.anchor, side, layout.distance(request)) is some(room)
      and is_allowed_size(request, largest_in(request, room)))
}

proof fn is_judged_by_its_offer(request: Request, loser: Rejection) {
  spec visible = geometry.visible_area(request.clips)

  claim if place(request) returns placement and placement.rejections.has(loser) {
    winner_of(request) is some(best)
      and best.side == placement.side
      and width_of(placement.rect) == best.size.width
      and height_of(placement.rect) == best.size.height
      and loser.reason == choice.reason(request, choice.survey(request), loser.side, best)
      and loser.room == visible?.beside(request.anchor, loser.side, layout.distance(request))
  }
}

proof fn gets_its_offer_alone(request: Request, side: Side) {
  require request.sides.has(side)

  spec alone = Request { ..request, sides: [side] }

  claim rect_from_place(alone) == placed_at(request, offer_of(request, side))

  offers_the_same(request, alone, side)
  places_the_best_offer(alone)
}

fn rect_from_place(request: Request) -> Rect? {
  placement = place(request) catch _ { return none }
  placement.rect
}

spec fn first_reason(
  request: Request,
  placement: Placement,
  loser: Rejection,
  clear: Rect?,
) -> Reason {
  if not request.sides.has(loser.side) { return :not_permitted }
  room = loser.room else return :no_room
  largest = largest_in(request, room)
  if not is_allowed_size(request, largest) { return :no_room }

  offer = clear else return :blocked
  if is_smaller(offer, placement.rect) { return :less_room }
  if request.previous?.side == placement.side { return :kept_previous }
  if is_led_to(request, placement.side) { :followed_parent } else { :less_preferred }
}

spec fn largest_in(request: Request, room: Rect) -> Rect {
  Rect {
    ..room,
    right: min(room.right, room.left + request.size.width),
    bottom: min(room.bottom, room.top + request.size.height),
  }
}

// `spot` is any place that the panel could have gone on the side that lost. With regions in the
// way, a side is judged by its best rectangle alone, so `spot` may be longer than a panel with no
// area.
pub proof fn blames_room_only_when_it_is_short(request: Request, loser: Rejection, spot: Rect) {
  require is_room(request, loser.side, spot)

  claim if place(request).rejections.has(loser) {
    loser.reason is not (:no_room | :blocked)
      and if loser.reason == :less_room
          and (is_unhindered(request, loser.side) or has_area(place(request).rect)) {
            is_smaller(spot, place(request).rect)
          }
  }

  // The code compared what the side offers, and `spot` is no larger.
  is_judged_by_its_offer(request, loser)
  offers_no_less(request, loser.side, spot)
  offers_the_usual_if_unhindered(request, loser.side)
  if place(request) returns placement
      and winner_of(request) is some(best)
      and offer_of(request, loser.side) is some(offer)
      and choice.is_smaller(offer.size, best.size) {
    if is_unhindered(request, loser.side) {
      is_still_smaller(spot, offer.size, best.size, placement.rect)
    }
  }
}

// Whether `a` has less area than `b`, or would fit inside it with some to spare.
spec fn is_smaller(a: Rect, b: Rect) -> Bool {
  area_of(a) < area_of(b) or (is_no_larger(a, b) and not is_same_size(a, b))
}
