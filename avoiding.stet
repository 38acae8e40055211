// Keeps a panel off the regions that its request asks it to avoid.

import ./choice { Offer }
import ./geometry { Extent, Rect, Side }
import ./layout
import ./popover { Request }

// A region that holds the anchor is the toolbar or the menu that the panel opens from.
fn counts(request: Request, region: Rect) -> Bool { not region.holds(request.anchor) }

// Returns the positions in `avoid` of the regions that a panel at `rect` would cover.
pub fn covered(request: Request, rect: Rect) -> List<Int> {
  claim result.is_empty() == is_clear(request, rect)
  claim every at in result { 0 <= at < request.avoid.size }
  claim every at, region in request.avoid {
    result.has(at) == (rect.covers(region) and counts(request, region))
  }

  claim every at in 1..result.size { result[at - 1] < result[at] }

  var positions = List<Int>()
  for at, region in request.avoid {
    if rect.covers(region) and counts(request, region) { positions.push(at) }
  }

  positions
}

// How far a panel may slide and shrink on one side.
data Limits {
  side: Side,
  smallest: Extent,
  largest: Extent,
  // The length along which the panel would usually face its anchor. It's negative if it wouldn't.
  facing: Int,
}

// Slides and shrinks a panel on its side until it's clear. Returns none if the side is blocked.
pub fn keep_clear(request: Request, usual: Offer, smallest: Extent) -> Offer? {
  proved require usual.bounds.can_hold(usual.size)
  proved require min(usual.size.width, 1) <= smallest.width <= usual.size.width
  proved require min(usual.size.height, 1) <= smallest.height <= usual.size.height
  proved require near_edge(usual.bounds, usual.side) >= near_limit(request, usual.side)

  claim is_best(request, usual, smallest, result)
  claim if result is some(best) { is_within(usual, smallest, best) }

  rect = layout.position(request, usual.side, usual.size, usual.bounds)
  if covered(request, rect).is_empty() { return usual }

  facing = rect.along(usual.side).overlap(request.anchor.along(usual.side))
  limits = Limits { side: usual.side, smallest, largest: usual.size, facing }
  try best_of(request, clear_offers(request, limits, usual.bounds))
}

// Returns the best fit in each of the side's clear areas.
fn clear_offers(request: Request, limits: Limits, room: Rect) -> List<Offer> {
  proved require 0 < limits.smallest.width <= limits.largest.width
  proved require 0 < limits.smallest.height <= limits.largest.height
  proved require limits.facing <= facing_of(request, limits.side, request.anchor)
  proved require near_edge(room, limits.side) >= near_limit(request, limits.side)

  claim every offer in result {
    is_fit(request, limits, room, offer) and is_clear(request, rect_of(request, offer))
  }

  claim every spot: Rect {
    if fits(request, limits, room, spot) and is_clear(request, spot) {
      any offer in result { is_as_good(request, offer, spot) }
    }
  }

  areas = clear_areas(room, limits.side, request.avoid.filter(region => counts(request, region)))
  offers = areas.filter_map(area => fit(request, limits, area))

  prove every spot: Rect {
    if fits(request, limits, room, spot) and is_clear(request, spot) {
      any offer in offers { is_as_good(request, offer, spot) }
    }
  } by {
    prove if fits(request, limits, room, spot) { spot.covers(spot) }
    if areas.first_where(area => area.holds(spot)) is some(area) {
      prove fits(request, limits, area, spot)
    }
  }

  offers
}

fn best_of(request: Request, offers: [Offer]) -> Offer? {
  proved require every offer in offers {
    offer.bounds.can_hold(offer.size) and offer.side == offers[0].side
  }

  claim if result is some(best) { offers.has(best) }
  claim every spot: Rect {
    if any offer in offers { is_as_good(request, offer, spot) } {
      result is some(best) and is_as_good(request, best, spot)
    }
  }

  try offers.max_by(offer => rank(request, offer))
}

// Cuts a side's room into clear areas, which may overlap. Each reaches the room's near edge, and
// any clear rectangle that does so too, and has some area, is inside one of them.
fn clear_areas(room: Rect, side: Side, regions: [Rect]) -> List<Rect> {
  claim every area in result { reaches(room, side, area) and misses(area, regions) }
  claim every spot: Rect {
    if reaches(room, side, spot) and spot.covers(spot) and misses(spot, regions) {
      any area in result { area.holds(spot) }
    }
  }

  var areas: List<Rect> = [room]

  // Any order would give the same panel. With the nearest first, an area that stops short of one
  // region stops short of the rest, so there are only a few areas for each region.
  nearest_first = regions.sorted_by(region => near_edge(region, side))
  for at, region in nearest_first {
    invariant every area in areas {
      reaches(room, side, area) and misses(area, nearest_first[..at])
    }

    // No cut loses a spot that's clear of all the regions.
    invariant every spot: Rect {
      if reaches(room, side, spot) and spot.covers(spot) and misses(spot, nearest_first) {
        any area in areas { area.holds(spot) }
      }
    }

    areas = cut_out(areas, side, region)
  }

  areas
}

// Replaces each area that covers the region with the parts of it that don't.
fn cut_out(areas: [Rect], side: Side, region: Rect) -> List<Rect> {
  claim every part in result {
    not part.covers(region) and any area in areas { reaches(area, side, part) }
  }

  claim every spot: Rect {
    if spot.covers(spot)
        and not spot.covers(region)
        and any area in areas { reaches(area, side, spot) } {
      any part in result { part.holds(spot) }
    }
  }

  var parts = List<Rect>()
  for area in areas {
    if area.covers(region) {
      parts.append(parts_around(area, side, region))
    } else {
      parts.push(area)
    }
  }

  parts
}

// Leaves out the part that's beyond the region, since a panel never stands further off.
fn parts_around(area: Rect, side: Side, region: Rect) -> List<Rect> {
  proved require area.covers(region)

  claim every part in result { not part.covers(region) and reaches(area, side, part) }
  claim every spot: Rect {
    if spot.covers(spot) and not spot.covers(region) and reaches(area, side, spot) {
      any part in result { part.holds(spot) }
    }
  }

  Side.all.filter_map(way => if way == side { none } else { area.beside(region, way, distance: 0) })
}

// Where a rectangle on this side of the anchor begins, as a number that grows with the distance.
fn near_edge(rect: Rect, side: Side) -> Int {
  match side {
    :top => -rect.bottom
    :right => rect.left
    :bottom => rect.top
    :left => -rect.right
  }
}

// Fits as much of the panel into the area as it can hold.
fn fit(request: Request, limits: Limits, area: Rect) -> Offer? {
  proved require limits.facing <= facing_of(request, limits.side, request.anchor)
  proved require near_edge(area, limits.side) >= near_limit(request, limits.side)
  proved require limits.smallest.width <= limits.largest.width
  proved require limits.smallest.height <= limits.largest.height

  claim if result is some(offer) { is_fit(request, limits, area, offer) }
  claim every spot: Rect {
    if fits(request, limits, area, spot) {
      result is some(offer) and is_as_good(request, offer, spot)
    }
  }

  Limits { side, smallest, largest, facing } = limits
  if not area.can_hold(smallest) { return none }

  size = area.limit(largest)
  if facing < 0 { return Offer { side, bounds: area, size } }

  // This is how far the panel may stick out past either end of the anchor.
  reach = size.along(side) - facing.ceil_div(2)
  anchor = request.anchor.along(side)
  bounds = try area.between(side, anchor.start - reach, anchor.end + reach)
  if reach >= 0 and bounds.can_hold(size) { Offer { side, bounds, size } } else { none }
}

// Of the ways to be clear on one side, the highest of these wins. The parts are compared in order.
fn rank(request: Request, offer: Offer) -> (Int, Int, Int, Int, Int) {
  require offer.bounds.can_hold(offer.size)

  Offer { side, bounds, size } = offer
  start = layout.position(request, side, size, bounds).along(side).start
  shifted = layout.shifted_start(request, side, size.along(side))
  (size.area(), size.width, size.height, -(start - shifted).abs(), -start)
}

// The rest are the terms of this file's claims.

pub spec fn is_clear(request: Request, rect: Rect) -> Bool {
  every region in request.avoid { not (rect.covers(region) and counts(request, region)) }
}

spec fn misses(rect: Rect, regions: [Rect]) -> Bool {
  every region in regions { not rect.covers(region) }
}

// Whether `rect` is inside the area, and at its near edge.
pub spec fn reaches(area: Rect, side: Side, rect: Rect) -> Bool {
  area.holds(rect) and near_edge(rect, side) == near_edge(area, side)
}

pub spec fn rect_of(request: Request, offer: Offer) -> Rect {
  require offer.bounds.can_hold(offer.size)

  layout.position(request, offer.side, offer.size, offer.bounds)
}

// The nearest that a panel's near edge may be to its anchor.
spec fn near_limit(request: Request, side: Side) -> Int {
  anchor = request.anchor
  layout.distance(request) + match side {
    :top => -anchor.top
    :right => anchor.right
    :bottom => anchor.bottom
    :left => -anchor.left
  }
}

spec fn facing_of(request: Request, side: Side, rect: Rect) -> Int {
  rect.along(side).overlap(request.anchor.along(side))
}

// Whether `spot` is one of the rectangles that `fit` chooses from.
spec fn fits(request: Request, limits: Limits, area: Rect, spot: Rect) -> Bool {
  Limits { side, smallest, largest, facing } = limits
  reaches(area, side, spot)
    and smallest.width <= spot.width() <= largest.width
    and smallest.height <= spot.height() <= largest.height
    and (facing < 0 or 2 * facing_of(request, side, spot) >= facing)
}

spec fn is_fit(request: Request, limits: Limits, area: Rect, offer: Offer) -> Bool {
  offer.side == limits.side
    and offer.bounds.can_hold(offer.size)
    and reaches(area, limits.side, offer.bounds)
    and fits(request, limits, area, rect_of(request, offer))
}

// Whether the panel may slide and shrink from its usual place to `spot`, and would be clear there.
pub spec fn is_clear_rect(request: Request, usual: Offer, smallest: Extent, spot: Rect) -> Bool {
  require usual.bounds.can_hold(usual.size)

  facing = facing_of(request, usual.side, rect_of(request, usual))
  limits = Limits { side: usual.side, smallest, largest: usual.size, facing }
  fits(request, limits, usual.bounds, spot) and is_clear(request, spot)
}

// Whether `offer` keeps to the room and the size that the panel would usually have.
pub spec fn is_within(usual: Offer, smallest: Extent, offer: Offer) -> Bool {
  offer.side == usual.side
    and reaches(usual.bounds, usual.side, offer.bounds)
    and offer.bounds.can_hold(offer.size)
    and smallest.width <= offer.size.width <= usual.size.width
    and smallest.height <= offer.size.height <= usual.size.height
}

// Whether `offer` gives the best clear rectangle, or is none if there isn't one.
pub spec fn is_best(request: Request, usual: Offer, smallest: Extent, offer: Offer?) -> Bool {
  opaque
  if not usual.bounds.can_hold(usual.size) { return false }
  if is_clear(request, rect_of(request, usual)) and offer != usual { return false }
  best = offer else return every spot: Rect { not is_clear_rect(request, usual, smallest, spot) }
  is_within(usual, smallest, best)
    and is_clear_rect(request, usual, smallest, rect_of(request, best))
    and every spot: Rect {
      if is_clear_rect(request, usual, smallest, spot) { is_as_good(request, best, spot) }
    }
}

// Whether `spot` would rank no higher than the offer.
pub spec fn is_as_good(request: Request, offer: Offer, spot: Rect) -> Bool {
  opaque
  if not offer.bounds.can_hold(offer.size) { return false }

  Offer { side, size, .. } = offer
  area = spot.width() * spot.height()
  if area != size.area() { return area < size.area() }
  if spot.width() != size.width { return spot.width() < size.width }
  if spot.height() != size.height { return spot.height() < size.height }

  shifted = layout.shifted_start(request, side, size.along(side))
  (start, other) = (rect_of(request, offer).along(side).start, spot.along(side).start)
  ((start - shifted).abs(), start) <= ((other - shifted).abs(), other)
}
