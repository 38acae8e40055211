// A panel never shrinks to nothing.

part of proved

// Whatever its `min_size`, a panel has width and height exactly if it's asked to.
pub proof fn never_vanishes(request: Request) {
  claim if place_or_cover(request) returns placement {
    (width_of(placement.rect) > 0) == (request.size.width > 0)
      and (height_of(placement.rect) > 0) == (request.size.height > 0)
  }

  covers_as_a_last_resort(request)
}

pub proof fn a_smallest_length_of_0_is_the_same_as_1(request: Request, raised: Request) {
  require is_raised(request, raised)

  claim answer_from_place(request) == answer_from_place(raised)
  claim answer_from_cover(request) == answer_from_cover(raised)

  places_alike_if_raised(request, raised)
  places_alike_if_raised(without_regions(request), without_regions(raised))
  prove choice.forced_winner(request) == choice.forced_winner(raised)
  covers_alike(request, raised)

  // That lemma supposes that the calls with no regions return.
  returns_without_regions(without_regions(request))

  // It does so of both requests.
  returns_without_regions(without_regions(raised))
}

// Whether `raised` is the same request, with each smallest length of 0 changed to 1.
spec fn is_raised(request: Request, raised: Request) -> Bool {
  least = request.min_size else return false
  min_size = Extent { width: max(least.width, 1), height: max(least.height, 1) }
  raised == Request { ..request, min_size }
}

proof fn places_alike_if_raised(request: Request, raised: Request) {
  require is_raised(request, raised)

  claim answer_from_place(request) == answer_from_place(raised)

  offers_alike_if_raised(request, raised, :top)
  offers_alike_if_raised(request, raised, :right)
  offers_alike_if_raised(request, raised, :bottom)
  offers_alike_if_raised(request, raised, :left)

  visible = geometry.visible_area(request.clips)
  if choice.offers(request, visible) returns a and choice.offers(raised, visible) returns b {
    chooses_alike_if_raised(request, raised, visible, a, b)
  }

  places_the_best_offer(request)
  places_the_best_offer(raised)
}

proof fn chooses_alike_if_raised(
  request: Request,
  raised: Request,
  visible: Rect?,
  a: choice.Offers,
  b: choice.Offers,
) {
  require is_raised(request, raised)
  require every side: Side {
    a[Int(side)]?.size == b[Int(side)]?.size
      and if a[Int(side)] is some(offer) { offer.side == side and b[Int(side)]?.side == side }
  }

  spec first = choice.winner(request, visible, a)
  spec second = choice.winner(raised, visible, b)

  claim first?.side == second?.side and first?.size == second?.size
  claim choice.rejections(request, visible, a, first)
    == choice.rejections(raised, visible, b, second)
}

// Each offer is the best of the same clear rectangles.
proof fn offers_alike_if_raised(request: Request, raised: Request, side: Side) {
  require is_raised(request, raised)

  claim placed_at(request, offer_of(request, side)) == placed_at(raised, offer_of(raised, side))
  claim offer_of(request, side)?.size == offer_of(raised, side)?.size

  prove usual_rect(request, side) == usual_rect(raised, side)

  offers_a_clear_rect(request, side)
  offers_a_clear_rect(raised, side)
  if placed_at(request, offer_of(request, side)) is some(rect) {
    offers_the_best_clear_rect(raised, side, rect)
  }

  if placed_at(raised, offer_of(raised, side)) is some(rect) {
    offers_the_best_clear_rect(request, side, rect)
  }
}
