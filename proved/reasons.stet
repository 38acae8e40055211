// What a caller is told about the sides that lost.

part of proved

pub proof fn explains_each_other_side(request: Request, side: Side) {
  claim if place(request) returns placement {
    placement.rejections.count(each => each.side == side)
      == if side == placement.side { 0 } else { 1 }
  }
}

pub proof fn gives_true_reasons(request: Request, loser: Rejection) {
  claim if place(request) returns placement and placement.rejections.has(loser) {
    match loser.reason {
      :not_permitted => not request.sides.has(loser.side)
      :no_room | :less_room => request.sides.has(loser.side)
      :kept_previous => request.previous?.side == placement.side
      :followed_parent => request.parent?.side == placement.side
      :less_preferred => request.sides.find(placement.side) is some(first)
        and request.sides.find(loser.side) is some(later)
        and first < later
    }
  }
}

// `spot` is any place that the panel could have gone on the side that lost.
pub proof fn blames_room_only_when_it_is_short(request: Request, loser: Rejection, spot: Rect) {
  require is_free(request, loser.side, spot) and is_allowed_size(request, spot)

  claim if place(request).rejections.has(loser) {
    loser.reason != :no_room
      and if loser.reason == :less_room { is_smaller(spot, place(request).rect) }
  }

  // The code compared the largest panel that the side could hold, and `spot` is no larger.
  winner = choice.winner(request, geometry.visible_area(request.clips))
  if place(request).rejections.has(loser) and loser.reason == :less_room {
    if winner is some(best) and loser.room is some(room) {
      is_still_smaller(spot, room.limit(request.size), best.size, place(request).rect)
    }
  }
}

// Whether `a` has less area than `b`, or would fit inside it with some to spare.
spec fn is_smaller(a: Rect, b: Rect) -> Bool {
  (a_width, a_height) = (a.right - a.left, a.bottom - a.top)
  (b_width, b_height) = (b.right - b.left, b.bottom - b.top)
  a_width * a_height < b_width * b_height
    or (a_width <= b_width and a_height <= b_height and a_width + a_height < b_width + b_height)
}

proof fn is_still_smaller(spot: Rect, largest: Extent, best: Extent, placed: Rect) {
  require spot.width() <= largest.width and spot.height() <= largest.height
  require placed.width() == best.width and placed.height() == best.height
  require choice.is_smaller(largest, best)

  claim is_smaller(spot, placed)
}
