// What the methods of a Request do.

part of proved

// It isn't enough for the anchor to meet each clip somewhere. One part has to be in all of them,
// with some width if the anchor has any, and some height if the anchor has any.
pub proof fn knows_when_its_anchor_is_in_view(request: Request) {
  claim request.is_anchor_in_view() == any piece: Rect {
    is_visible(request, piece)
      and contains(request.anchor, piece)
      and (width_of(piece) > 0) == (width_of(request.anchor) > 0)
      and (height_of(piece) > 0) == (height_of(request.anchor) > 0)
  }
}

// So a tooltip isn't left up for a row that can't be seen, nor hidden for one that can.
pub proof fn is_in_view_exactly_while_some_area_shows(request: Request) {
  require area_of(request.anchor) > 0

  claim request.is_anchor_in_view() == any piece: Rect {
    is_visible(request, piece) and contains(request.anchor, piece) and area_of(piece) > 0
  }
}

// `spot` is room for the submenu in its parent's direction, or to the right of a dropdown.
pub proof fn submenu_opens_beside_its_row(
  parent: Placement,
  row: Rect,
  size: Extent,
  clips: List<Rect>,
  spot: Rect,
) {
  spec request = Request.submenu(parent, row, size, clips)
  spec onward = if parent.side == :left { Side.left } else { Side.right }

  claim request.anchor == row and request.size == size and request.clips == clips
  claim request.shift == 0
  claim if is_visible(request, spot)
      and is_full_size(request, spot)
      and (if onward == :left { spot.right == row.left } else { spot.left == row.right }) {
    place(request).side == onward and if spot.top == row.top { place(request).rect == spot }
  }
}

// Nothing in the request remembers the size or the clips that it was made with, so every call
// answers as it would for a new one.
pub proof fn changed_submenu_is_the_same_as_a_new_one(
  parent: Placement,
  row: Rect,
  first_size: Extent,
  first_clips: List<Rect>,
  size: Extent,
  clips: List<Rect>,
) {
  claim Request { ..Request.submenu(parent, row, first_size, first_clips), size, clips }
    == Request.submenu(parent, row, size, clips)
}

// The caller may change all of the request but its `min_size`, even its size and its clips.
// `spot` is any place in view.
pub proof fn submenu_is_narrowed_only_by_the_visible_area(
  parent: Placement,
  row: Rect,
  first_size: Extent,
  first_clips: List<Rect>,
  request: Request,
  spot: Rect,
) {
  require request.min_size == Request.submenu(parent, row, first_size, first_clips).min_size
  require is_visible(request, spot)

  claim if place_or_cover(request) returns placement {
    width_of(placement.rect) >= min(request.size.width, width_of(spot))
  }

  // Nor does it keep its width by refusing to open.
  claim if width_of(spot) > 0 and height_of(spot) > 0 and request.sides.size > 0 {
    answer_from_cover(request) is :placed(_)
  }

  if width_of(spot) > 0 and height_of(spot) > 0 and request.sides.size > 0 {
    opens_if_it_can_be_forced(request)
  }
}
