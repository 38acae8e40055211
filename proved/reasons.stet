// What a caller is told about the sides that lost.

part of proved

// What `place` says of the sides that lost, whether it succeeds or fails.
fn rejections_from_place(request: Request) -> List<Rejection> {
  (place(request).rejections) catch no_room { no_room.rejections }
}

fn rejections_from_cover(request: Request) -> List<Rejection> {
  (place_or_cover(request).rejections) catch no_room { no_room.rejections }
}

pub proof fn explains_each_other_side(request: Request, side: Side) {
  claim rejections_from_place(request).count(each => each.side == side)
    == if place(request) returns placement and placement.side == side { 0 } else { 1 }
}

// So all that's claimed here of `place` holds for `place_or_cover` too.
pub proof fn covering_gives_the_same_reasons(request: Request) {
  claim rejections_from_cover(request)
    == if place_or_cover(request) returns placement and placement.is_forced {
      rejections_from_place(request).filter(each => each.side != placement.side)
    } else {
      rejections_from_place(request)
    }
}

// `place` fails only if no permitted side has room, by `is_placed_if_there_is_room`.
pub proof fn fails_with_true_reasons(request: Request, loser: Rejection) {
  claim if not (place(request) returns _) and rejections_from_place(request).has(loser) {
    loser.reason
      == if request.sides.has(loser.side) { Reason.no_room } else { Reason.not_permitted }
  }
}

// A rejection's room holds exactly the spots that are in view and far enough out on its side.
pub proof fn reports_the_true_room(request: Request, loser: Rejection, spot: Rect) {
  claim if rejections_from_place(request).has(loser) {
    (loser.room is some(room) and contains(room, spot))
      == (is_visible(request, spot) and extra_gap(request, loser.side, spot) >= 0)
  }
}

pub proof fn gives_true_reasons(request: Request, loser: Rejection) {
  claim if place(request) returns placement and placement.rejections.has(loser) {
    match loser.reason {
      :not_permitted => not request.sides.has(loser.side)
      :no_room | :blocked | :less_room => request.sides.has(loser.side)
      :kept_previous => request.previous?.side == placement.side
      :followed_parent => is_led_to(request, placement.side)
      :less_preferred => request.sides.find(placement.side) is some(first)
        and request.sides.find(loser.side) is some(later)
        and first < later
    }
  }
}

// This relies on the rejection's own room, which `reports_the_true_room` vouches for.
pub proof fn gives_the_first_reason_that_applies(request: Request, loser: Rejection) {
  claim if place(request) returns placement and placement.rejections.has(loser) {
    loser.reason == first_reason(request, placement, loser)
  }

  winner = winner_of(request)
  if place(request) returns placement and winner is some(best) and loser.room is some(room) {
    compares_true_sizes(
      largest_in(request, room),
      room.limit(request.size),
      placement.rect,
      best.size,
    )
  }
}

spec fn first_reason(request: Request, placement: Placement, loser: Rejection) -> Reason {
  if not request.sides.has(loser.side) { return :not_permitted }
  room = loser.room else return :no_room
  largest = largest_in(request, room)
  if not is_allowed_size(request, largest) { return :no_room }
  if is_smaller(largest, placement.rect) { return :less_room }
  if request.previous?.side == placement.side { return :kept_previous }
  if is_led_to(request, placement.side) { :followed_parent } else { :less_preferred }
}

spec fn largest_in(request: Request, room: Rect) -> Rect {
  Rect {
    ..room,
    right: min(room.right, room.left + request.size.width),
    bottom: min(room.bottom, room.top + request.size.height),
  }
}

// `spot` is any place that the panel could have gone on the side that lost.
pub proof fn blames_room_only_when_it_is_short(request: Request, loser: Rejection, spot: Rect) {
  require is_free(request, loser.side, spot) and is_allowed_size(request, spot)

  claim if place(request).rejections.has(loser) {
    loser.reason != :no_room
      and if loser.reason == :less_room { is_smaller(spot, place(request).rect) }
  }

  // The code compared the largest panel that the side could hold, and `spot` is no larger.
  winner = winner_of(request)
  if place(request).rejections.has(loser) and loser.reason == :less_room {
    if winner is some(best) and loser.room is some(room) {
      is_still_smaller(spot, room.limit(request.size), best.size, place(request).rect)
    }
  }
}

// Whether `a` has less area than `b`, or would fit inside it with some to spare.
spec fn is_smaller(a: Rect, b: Rect) -> Bool {
  area_of(a) < area_of(b) or (is_no_larger(a, b) and not is_same_size(a, b))
}

proof fn is_still_smaller(spot: Rect, largest: Extent, best: Extent, placed: Rect) {
  require spot.width() <= largest.width and spot.height() <= largest.height
  require placed.width() == best.width and placed.height() == best.height
  require choice.is_smaller(largest, best)

  claim is_smaller(spot, placed)
}

proof fn compares_true_sizes(a: Rect, a_size: Extent, b: Rect, b_size: Extent) {
  require width_of(a) == a_size.width and height_of(a) == a_size.height
  require width_of(b) == b_size.width and height_of(b) == b_size.height

  claim is_smaller(a, b) == choice.is_smaller(a_size, b_size)
}
