// What the methods of a Request do.

part of proved

// It isn't enough for the anchor to meet each clip somewhere. One part has to be in all of them.
pub proof fn knows_when_its_anchor_is_in_view(request: Request) {
  claim request.is_anchor_in_view() == any point: Rect {
    is_visible(request, point) and contains(request.anchor, point)
  }
}

// `spot` is room for the submenu in its parent's direction, or to the right of a dropdown.
pub proof fn submenu_opens_beside_its_row(
  parent: Placement,
  row: Rect,
  size: Extent,
  clips: List<Rect>,
  spot: Rect,
) {
  spec request = Request.submenu(parent, row, size, clips)
  spec onward = if parent.side == :left { Side.left } else { Side.right }

  claim request.anchor == row and request.size == size and request.clips == clips
  claim if is_visible(request, spot)
      and is_full_size(request, spot)
      and (if onward == :left { spot.right == row.left } else { spot.left == row.right }) {
    place(request).side == onward and if spot.top == row.top { place(request).rect == spot }
  }
}

// The caller may change the rest of the request, such as its sides, gap or previous placement.
// `spot` is any place in view.
pub proof fn submenu_is_narrowed_only_by_the_visible_area(
  parent: Placement,
  row: Rect,
  request: Request,
  spot: Rect,
) {
  require request.min_size == Request.submenu(parent, row, request.size, request.clips).min_size
  require is_visible(request, spot)

  claim if place_or_cover(request) returns placement {
    width_of(placement.rect) >= min(request.size.width, width_of(spot))
  }

  // Nor does it keep its width by refusing to open.
  claim if width_of(spot) > 0 and height_of(spot) > 0 and request.sides.size > 0 {
    place_or_cover(request) returns _
  }
}
