// What `place_or_cover` does, with room and without it.

part of proved

pub proof fn covers_as_a_last_resort(request: Request) {
  claim if place(request) returns placement {
    not placement.is_forced and place_or_cover(request) == placement
  }

  claim if place_or_cover(request) returns placement {
    is_visible(request, placement.rect)
      and is_allowed_size(request, placement.rect)
      and request.sides.has(placement.side)
      and (placement.is_forced or not overlaps(placement.rect, request.anchor))
  }
}

pub proof fn is_shown_if_it_can_be(request: Request, spot: Rect) {
  require is_visible(request, spot) and is_allowed_size(request, spot) and request.sides.size > 0

  claim is_visible(request, place_or_cover(request).rect)
}
