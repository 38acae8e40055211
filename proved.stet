// The rules in NOTES.md, proved for every request. This file is only here for its proofs, and its
// definitions are written from the spec, without calling the code that they judge.

import ./choice
import ./geometry { Extent, Rect, Side }
import ./popover { Arrow, Rejection, Request, place, place_or_cover }

spec fn is_visible(request: Request, rect: Rect) -> Bool {
  every clip in request.clips {
    clip.left <= rect.left
      and rect.right <= clip.right
      and clip.top <= rect.top
      and rect.bottom <= clip.bottom
  }
}

// How far `rect` is from the anchor, on one side of it. It's negative if it isn't on that side.
spec fn clearance(anchor: Rect, side: Side, rect: Rect) -> Int {
  match side {
    :top => anchor.top - rect.bottom
    :right => rect.left - anchor.right
    :bottom => rect.top - anchor.bottom
    :left => anchor.left - rect.right
  }
}

// Whether a panel could go at `rect`, on a permitted side, with space for its gap and arrow.
spec fn is_free(request: Request, side: Side, rect: Rect) -> Bool {
  request.sides.has(side)
    and is_visible(request, rect)
    and clearance(request.anchor, side, rect) >= request.gap + (request.arrow?.length else 0)
}

spec fn is_whole(request: Request, rect: Rect) -> Bool {
  rect.right - rect.left == request.size.width and rect.bottom - rect.top == request.size.height
}

spec fn is_allowed_size(request: Request, rect: Rect) -> Bool {
  min(request.min_size.width, request.size.width) <= rect.right - rect.left <= request.size.width
    and min(request.min_size.height, request.size.height)
      <= rect.bottom - rect.top
      <= request.size.height
}

spec fn overlaps(a: Rect, b: Rect) -> Bool {
  a.left < b.right and b.left < a.right and a.top < b.bottom and b.top < a.bottom
}

pub proof fn is_visible_and_clear_of_its_anchor(request: Request) {
  claim if place(request) returns placement {
    is_free(request, placement.side, placement.rect)
      and not overlaps(placement.rect, request.anchor)
  }
}

pub proof fn has_an_allowed_size(request: Request) {
  claim if place(request) returns placement {
    is_allowed_size(request, placement.rect)
      and placement.is_shrunk == not is_whole(request, placement.rect)
  }
}

// `spot` is any place that the panel could have gone.
pub proof fn is_placed_if_there_is_room(request: Request, side: Side, spot: Rect) {
  require is_free(request, side, spot) and is_allowed_size(request, spot)

  claim is_visible(request, place(request).rect)
}

pub proof fn shrinks_as_a_last_resort(request: Request, side: Side, spot: Rect) {
  require is_free(request, side, spot) and is_whole(request, spot)

  claim is_whole(request, place(request).rect)
}

pub proof fn covers_as_a_last_resort(request: Request) {
  claim if place(request) returns placement {
    not placement.is_forced and place_or_cover(request) == placement
  }

  claim if place_or_cover(request) returns placement {
    is_visible(request, placement.rect)
      and is_allowed_size(request, placement.rect)
      and request.sides.has(placement.side)
      and (placement.is_forced or not overlaps(placement.rect, request.anchor))
  }
}

pub proof fn is_shown_if_it_can_be(request: Request, spot: Rect) {
  require is_visible(request, spot) and is_allowed_size(request, spot) and request.sides.size > 0

  claim is_visible(request, place_or_cover(request).rect)
}

pub proof fn keeps_its_previous_side(request: Request, side: Side, spot: Rect) {
  require request.previous?.side == side
  require is_free(request, side, spot) and is_whole(request, spot)

  claim place(request).side == side
}

pub proof fn follows_its_parent(request: Request, side: Side, spot: Rect) {
  require request.parent?.side == side
  require is_free(request, side, spot) and is_whole(request, spot)

  claim place(request).side == side or place(request).side == request.previous?.side
}

// `moved` differs from `request` only in where its anchor is, and in its previous placement.
pub proof fn moves_no_further_than_its_anchor(request: Request, moved: Request, dx: Int, dy: Int) {
  require moved == Request { ..request, anchor: moved.anchor, previous: moved.previous }
  require moved.anchor.left == request.anchor.left + dx
    and moved.anchor.right == request.anchor.right + dx
  require moved.anchor.top == request.anchor.top + dy
    and moved.anchor.bottom == request.anchor.bottom + dy

  claim if place(request) returns first
      and place(moved) returns second
      and first.side == second.side {
    is_within(second.rect.left - first.rect.left, dx)
      and is_within(second.rect.right - first.rect.right, dx)
      and is_within(second.rect.top - first.rect.top, dy)
      and is_within(second.rect.bottom - first.rect.bottom, dy)
  }
}

// Whether `step` goes the same way as `limit`, and no further.
spec fn is_within(step: Int, limit: Int) -> Bool { min(0, limit) <= step <= max(0, limit) }

// Feeding a placement back in can't start it flickering.
pub proof fn stays_still_if_nothing_changes(request: Request) {
  claim if place(request) returns first {
    place(Request { ..request, previous: first }).rect == first.rect
  }
}

// Whether an arrow whose tip is level with `aim` would point at the anchor and miss the corners.
// The lengths are doubled, so that half of an odd width is exact.
spec fn is_good_aim(request: Request, side: Side, rect: Rect, aim: Int) -> Bool {
  size = request.arrow else return false
  anchor = request.anchor
  margin = 2 * request.corner_radius + size.width
  match side {
    :top | :bottom => anchor.left <= aim <= anchor.right
      and 2 * (aim - rect.left) >= margin
      and 2 * (rect.right - aim) >= margin
    :left | :right => anchor.top <= aim <= anchor.bottom
      and 2 * (aim - rect.top) >= margin
      and 2 * (rect.bottom - aim) >= margin
  }
}

spec fn is_good_arrow(request: Request, side: Side, rect: Rect, arrow: Arrow) -> Bool {
  size = request.arrow else return false
  tip = arrow.tip
  sticks_out_toward_anchor = match side {
    :top => tip.y == rect.bottom + size.length and tip.y + request.gap <= request.anchor.top
    :right => tip.x == rect.left - size.length and tip.x - request.gap >= request.anchor.right
    :bottom => tip.y == rect.top - size.length and tip.y - request.gap >= request.anchor.bottom
    :left => tip.x == rect.right + size.length and tip.x + request.gap <= request.anchor.left
  }

  sticks_out_toward_anchor and match side {
    :top | :bottom => tip.x == rect.left + arrow.offset and is_good_aim(request, side, rect, tip.x)
    :left | :right => tip.y == rect.top + arrow.offset and is_good_aim(request, side, rect, tip.y)
  }
}

pub proof fn arrow_points_at_the_anchor(request: Request) {
  claim if place_or_cover(request) returns placement and placement.arrow is some(arrow) {
    is_good_arrow(request, placement.side, placement.rect, arrow)
  }
}

// If the panel could have had an arrow anywhere on the side that it took, then it has one.
pub proof fn has_an_arrow_if_it_can(request: Request, side: Side, spot: Rect, aim: Int) {
  require is_free(request, side, spot) and is_allowed_size(request, spot)
  require is_good_aim(request, side, spot, aim)

  claim if place(request).side == side { place(request).arrow is not none }
}

pub proof fn explains_each_other_side(request: Request, side: Side) {
  claim if place(request) returns placement {
    placement.rejections.count(each => each.side == side)
      == if side == placement.side { 0 } else { 1 }
  }
}

pub proof fn gives_true_reasons(request: Request, loser: Rejection) {
  claim if place(request) returns placement and placement.rejections.has(loser) {
    match loser.reason {
      :not_permitted => not request.sides.has(loser.side)
      :no_room | :less_room => request.sides.has(loser.side)
      :kept_previous => request.previous?.side == placement.side
      :followed_parent => request.parent?.side == placement.side
      :less_preferred => request.sides.find(placement.side) is some(first)
        and request.sides.find(loser.side) is some(later)
        and first < later
    }
  }
}

// `spot` is any place that the panel could have gone on the side that lost.
pub proof fn blames_room_only_when_it_is_short(request: Request, loser: Rejection, spot: Rect) {
  require is_free(request, loser.side, spot) and is_allowed_size(request, spot)

  claim if place(request).rejections.has(loser) {
    loser.reason != :no_room
      and if loser.reason == :less_room { is_smaller(spot, place(request).rect) }
  }

  // The code compared the largest panel that the side could hold, and `spot` is no larger.
  winner = choice.winner(request, geometry.visible_area(request.clips))
  if place(request).rejections.has(loser) and loser.reason == :less_room {
    if winner is some(best) and loser.room is some(room) {
      is_still_smaller(spot, room.limit(request.size), best.size, place(request).rect)
    }
  }
}

// Whether `a` has less area than `b`, or would fit inside it with some to spare.
spec fn is_smaller(a: Rect, b: Rect) -> Bool {
  (a_width, a_height) = (a.right - a.left, a.bottom - a.top)
  (b_width, b_height) = (b.right - b.left, b.bottom - b.top)
  a_width * a_height < b_width * b_height
    or (a_width <= b_width and a_height <= b_height and a_width + a_height < b_width + b_height)
}

proof fn is_still_smaller(spot: Rect, largest: Extent, best: Extent, placed: Rect) {
  require spot.width() <= largest.width and spot.height() <= largest.height
  require placed.width() == best.width and placed.height() == best.height
  require choice.is_smaller(largest, best)

  claim is_smaller(spot, placed)
}
