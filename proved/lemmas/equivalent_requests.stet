// Lemmas that two requests get the same answers if they only say the same thing in different ways.

part of proved

// Whether they differ only in parents that give the same direction, and in smallest lengths of 0
// and 1.
spec fn are_equivalent(a: Request, b: Request) -> Bool {
  b == Request { ..a, parent: b.parent, min_size: b.min_size }
    and choice.parent_direction(a) == choice.parent_direction(b)
    and raised_min_size(a) == raised_min_size(b)
}

spec fn raised_min_size(request: Request) -> Extent? {
  least = try request.min_size
  Extent { width: max(least.width, 1), height: max(least.height, 1) }
}

proof fn equivalents_get_the_same_answers(a: Request, b: Request) {
  require are_equivalent(a, b)

  claim answer_from_place(a) == answer_from_place(b)
  claim answer_from_cover(a) == answer_from_cover(b)

  equivalents_get_the_same_from_place(a, b)
  equivalents_get_the_same_from_place(without_regions(a), without_regions(b))
  equivalents_get_the_same_fallback(a, b)
}

proof fn equivalents_get_the_same_fallback(a: Request, b: Request) {
  require are_equivalent(a, b)

  claim if answer_from_place(a) returns answer
      and answer_from_place(b) == answer
      and answer_from_place(without_regions(a)) == answer_from_place(without_regions(b)) {
    answer_from_cover(a) == answer_from_cover(b)
  }

  prove forced_winner_of(a) == forced_winner_of(b)

  falls_back_in_order(a)
  falls_back_in_order(b)
}

proof fn equivalents_get_the_same_from_place(a: Request, b: Request) {
  require are_equivalent(a, b)

  claim answer_from_place(a) == answer_from_place(b)

  equivalents_get_the_same_rect(a, b, :top)
  equivalents_get_the_same_rect(a, b, :right)
  equivalents_get_the_same_rect(a, b, :bottom)
  equivalents_get_the_same_rect(a, b, :left)

  if choice.survey(a) returns for_a and choice.survey(b) returns for_b {
    equivalents_get_the_same_side(a, b, for_a, for_b)
  }

  places_the_best_offer(a)
  places_the_best_offer(b)
}

proof fn equivalents_get_the_same_side(a: Request, b: Request, for_a: Survey, for_b: Survey) {
  require are_equivalent(a, b) and for_a.visible == for_b.visible and for_a.usual == for_b.usual
  require every side: Side {
    (to_a, to_b) = (for_a.clear[Int(side)], for_b.clear[Int(side)])
    to_a?.size == to_b?.size
      and if to_a is some(offer) { offer.side == side and to_b?.side == side }
  }

  spec first = choice.winner(a, for_a.visible, for_a.clear)
  spec second = choice.winner(b, for_b.visible, for_b.clear)

  claim first?.side == second?.side and first?.size == second?.size
  claim choice.rejections(a, for_a, first) == choice.rejections(b, for_b, second)
}

// A side offers each of them the best of the same clear rectangles.
proof fn equivalents_get_the_same_rect(a: Request, b: Request, side: Side) {
  require are_equivalent(a, b)

  claim placed_at(a, offer_of(a, side)) == placed_at(b, offer_of(b, side))
  claim offer_of(a, side)?.size == offer_of(b, side)?.size

  prove usual_rect(a, side) == usual_rect(b, side)

  offers_a_clear_rect(a, side)
  offers_a_clear_rect(b, side)
  if placed_at(a, offer_of(a, side)) is some(rect) { offers_the_best_clear_rect(b, side, rect) }
  if placed_at(b, offer_of(b, side)) is some(rect) { offers_the_best_clear_rect(a, side, rect) }
}
