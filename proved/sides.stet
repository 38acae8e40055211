// Which side a panel takes, and how it holds steady there.

part of proved

pub proof fn keeps_its_previous_side(request: Request, side: Side, spot: Rect) {
  require request.previous?.side == side
  require is_free(request, side, spot) and is_full_size(request, spot)

  claim place(request).side == side
}

pub proof fn follows_its_parent(request: Request, side: Side, spot: Rect) {
  require request.parent?.side == side
  require is_free(request, side, spot) and is_full_size(request, spot)

  claim place(request).side == side or place(request).side == request.previous?.side
}

// `moved` differs from `request` only in where its anchor is, and in its previous placement.
pub proof fn moves_no_further_than_its_anchor(request: Request, moved: Request, dx: Int, dy: Int) {
  require moved == Request { ..request, anchor: moved.anchor, previous: moved.previous }
  require moved.anchor.left == request.anchor.left + dx
    and moved.anchor.right == request.anchor.right + dx
  require moved.anchor.top == request.anchor.top + dy
    and moved.anchor.bottom == request.anchor.bottom + dy

  claim if place(request) returns first
      and place(moved) returns second
      and first.side == second.side {
    is_within(second.rect.left - first.rect.left, dx)
      and is_within(second.rect.right - first.rect.right, dx)
      and is_within(second.rect.top - first.rect.top, dy)
      and is_within(second.rect.bottom - first.rect.bottom, dy)
  }
}

// Whether `step` goes the same way as `limit`, and no further.
spec fn is_within(step: Int, limit: Int) -> Bool { min(0, limit) <= step <= max(0, limit) }

// Feeding a placement back in can't start it flickering.
pub proof fn stays_still_if_nothing_changes(request: Request) {
  claim if place(request) returns first {
    place(Request { ..request, previous: first }).rect == first.rect
  }
}
