// A panel never shrinks to nothing.

part of proved

// Whatever its `min_size`, a panel has width and height exactly if it's asked to.
pub proof fn never_vanishes(request: Request) {
  claim if place_or_cover(request) returns placement {
    (width_of(placement.rect) > 0) == (request.size.width > 0)
      and (height_of(placement.rect) > 0) == (request.size.height > 0)
  }

  covers_as_a_last_resort(request)
}

pub proof fn a_smallest_length_of_0_is_the_same_as_1(request: Request, raised: Request) {
  require is_raised(request, raised)

  claim answer_from_place(request) == answer_from_place(raised)
  claim answer_from_cover(request) == answer_from_cover(raised)

  equivalents_get_the_same_answers(request, raised)
}

// Whether `raised` is the same request, with each smallest length of 0 changed to 1.
spec fn is_raised(request: Request, raised: Request) -> Bool {
  least = request.min_size else return false
  min_size = Extent { width: max(least.width, 1), height: max(least.height, 1) }
  raised == Request { ..request, min_size }
}
