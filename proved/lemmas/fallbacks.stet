// Lemmas about what `place_or_cover` does when `place` fails.

part of proved

fn forced_winner_of(request: Request) -> Offer? {
  choice.forced_winner(request, try geometry.visible_area(request.clips))
}

// Where `place_or_cover` puts a panel that `place` can't.
proof fn falls_back(request: Request) {
  require not (place(request) returns _)

  claim if place_or_cover(request) returns placement {
    if placement.is_forced {
      forced_winner_of(request) is some(best)
        and best.side == placement.side
        and placed_at(request, best) == placement.rect
    } else {
      usual_rect(request, placement.side) == placement.rect
    }
  }

  if place_or_cover(request) returns placement {
    is_unhindered_without_regions(request, placement.side)
    stays_put_if_unhindered(without_regions(request), placement.side)
  }
}

// The whole answer of `place_or_cover`, in terms of what `place` gives with and without the
// regions.
proof fn falls_back_in_order(request: Request) {
  claim if answer_from_place(request) is :placed(clear) {
    answer_from_cover(request) == :placed(clear)
  }

  claim if answer_from_place(request) is :failed(_)
      and answer_from_place(without_regions(request)) is :placed(usual) {
    answer_from_cover(request)
      == :placed(Placement { ..usual, covered: avoiding.covered(request, usual.rect) })
  }

  claim if answer_from_place(request) is :failed(no_room)
      and answer_from_place(without_regions(request)) is :failed(_) {
    if forced_winner_of(request) is some(best) and placed_at(request, best) is some(rect) {
      answer_from_cover(request) == :placed(Placement {
        rect,
        side: best.side,
        is_shrunk: best.size != request.size,
        is_forced: true,
        arrow: none,
        rejections: no_room.rejections.filter(each => each.side != best.side),
        covered: avoiding.covered(request, rect),
      })
    } else {
      answer_from_cover(request) == :failed(no_room)
    }
  }
}

proof fn fails_alike_unless_blocked(request: Request) {
  claim if answer_from_place(request) is :failed(no_room) {
    if no_room.rejections.any(each => each.reason == :blocked) {
      place(without_regions(request)) returns _
    } else {
      answer_from_place(without_regions(request)) == :failed(no_room)
    }
  }

  returns_without_regions(without_regions(request))
}

proof fn opens_if_it_can_be_forced(request: Request) {
  require forced_winner_of(request) is not none

  claim answer_from_cover(request) is :placed(_)
}
