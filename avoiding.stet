// Keeps a panel off the regions that its request asks it to avoid.
//
// If the panel's usual rectangle on a side covers a region, `search` finds the best clear one:
// 1. `clear_areas` cuts the regions out of the side's room, which leaves some clear areas.
// 2. `offer_in` makes the panel as large as each of those allows, still facing its anchor.
// 3. `best_of` takes the largest of those offers, and of equals, the one that slides least.
//
// The claims say that no step loses a better rectangle. Their terms are in avoiding_terms.stet.

part avoiding_terms

import ./choice { Offer }
import ./geometry { Extent, Rect, Side }
import ./layout
import ./popover { Request }

// How far a panel may slide and shrink on one side.
data Limits {
  side: Side,
  smallest: Extent,
  largest: Extent,
  // The length along which the panel would usually face its anchor. It's negative if it wouldn't.
  facing: Int,
}

// Slides and shrinks a panel on its side until it's clear. Returns none if the side is blocked.
pub fn keep_clear(request: Request, usual: Offer, smallest: Extent) -> Offer? {
  proved require usual.bounds.can_hold(usual.size)
  proved require layout.stands_off(request, usual.side, usual.bounds)
  proved require min(usual.size.width, 1) <= smallest.width <= usual.size.width
  proved require min(usual.size.height, 1) <= smallest.height <= usual.size.height

  claim is_best(request, usual, smallest, result)
  claim if result is some(best) { is_no_more_than(usual, smallest, best) }

  Offer { side, bounds, size } = usual
  rect = layout.position(request, side, size, bounds)
  if not request.avoid.any(region => hides(request, rect, region)) { return usual }

  facing = rect.along(side).overlap(request.anchor.along(side))
  search(request, Limits { side, smallest, largest: size, facing }, bounds)
}

fn search(request: Request, limits: Limits, room: Rect) -> Offer? {
  proved require can_search(request, limits, room)

  claim if result is some(best) { is_clear_offer(request, limits, room, best) }
  claim every spot: Rect {
    if is_clear_spot(request, limits, room, spot) {
      result is some(best) and is_as_good(request, best, spot)
    }
  }

  areas = clear_areas(room, limits.side, request.avoid.filter(region => counts(request, region)))
  offers = areas.filter_map(area => offer_in(request, limits, area))

  prove every offer in offers { is_clear_offer(request, limits, room, offer) }

  // Each clear spot is inside one of the areas, whose offer is at least as good.
  prove every spot: Rect {
    if is_clear_spot(request, limits, room, spot) {
      any offer in offers { is_as_good(request, offer, spot) }
    }
  } by {
    // Only spots with some area are sure to be inside one, and the limits allow no others.
    prove if is_clear_spot(request, limits, room, spot) { has_area(spot) }
    if areas.first_where(area => area.holds(spot)) is some(area) {
      prove is_allowed_spot(request, limits, area, spot)
      prove offer_in(request, limits, area) is some(offer) and offers.has(offer)
    }
  }

  best_of(request, offers)
}

// Cuts a side's room into clear areas, which may overlap. Each reaches the room's near edge, and
// any clear rectangle that does so too, and has some area, is inside one of them.
fn clear_areas(room: Rect, side: Side, regions: [Rect]) -> List<Rect> {
  claim every area in result { is_at_near_edge(room, side, area) and misses(area, regions) }
  claim every spot: Rect {
    if is_at_near_edge(room, side, spot) and has_area(spot) and misses(spot, regions) {
      any area in result { area.holds(spot) }
    }
  }

  var areas: List<Rect> = [room]

  // Any order would give the same panel. With the nearest first, an area that stops short of one
  // region stops short of the rest, so there are only a few areas for each region.
  nearest_first = regions.sorted_by(region => near_edge(region, side))
  for at, region in nearest_first {
    invariant every area in areas {
      is_at_near_edge(room, side, area) and misses(area, nearest_first[..at])
    }

    // No cut loses a spot that's clear of all the regions.
    invariant every spot: Rect {
      if is_at_near_edge(room, side, spot) and has_area(spot) and misses(spot, nearest_first) {
        any area in areas { area.holds(spot) }
      }
    }

    areas = cut_out(areas, side, region)
  }

  areas
}

// Replaces each area that covers the region with the parts of it that don't.
fn cut_out(areas: [Rect], side: Side, region: Rect) -> List<Rect> {
  claim every part in result {
    not part.covers(region) and any area in areas { is_at_near_edge(area, side, part) }
  }

  claim every spot: Rect {
    if has_area(spot)
        and not spot.covers(region)
        and any area in areas { is_at_near_edge(area, side, spot) } {
      any part in result { part.holds(spot) }
    }
  }

  var parts = List<Rect>()
  parts.reserve(areas.size)
  for area in areas {
    if area.covers(region) {
      parts.append(parts_around(area, side, region))
    } else {
      parts.push(area)
    }
  }

  parts
}

// Leaves out the part that's beyond the region, since a panel never stands further off.
fn parts_around(area: Rect, side: Side, region: Rect) -> List<Rect> {
  proved require area.covers(region)

  claim every part in result {
    not part.covers(region) and is_at_near_edge(area, side, part)
  }

  claim every spot: Rect {
    if has_area(spot) and not spot.covers(region) and is_at_near_edge(area, side, spot) {
      any part in result { part.holds(spot) }
    }
  }

  Side.all.filter_map(way => if way == side { none } else { area.beside(region, way, distance: 0) })
}

// Where a rectangle on this side of the anchor begins, as a number that grows with the distance.
fn near_edge(rect: Rect, side: Side) -> Int {
  match side {
    :top => -rect.bottom
    :right => rect.left
    :bottom => rect.top
    :left => -rect.right
  }
}

// Offers as much of the panel as the area can hold. Returns none if that would be too small, or
// would face too little of the anchor.
fn offer_in(request: Request, limits: Limits, area: Rect) -> Offer? {
  proved require can_search(request, limits, area)

  claim if result is some(offer) { is_allowed_offer(request, limits, area, offer) }
  claim every spot: Rect {
    if is_allowed_spot(request, limits, area, spot) {
      result is some(offer) and is_as_good(request, offer, spot)
    }
  }

  Limits { side, smallest, largest, facing } = limits
  if not area.can_hold(smallest) { return none }

  size = area.limit(largest)
  if facing < 0 { return Offer { side, bounds: area, size } }

  // It may stick out this far past either end of the anchor, and still face half as much as usual.
  overhang = size.along(side) - facing.ceil_div(2)
  anchor = request.anchor.along(side)
  bounds = try area.between(side, anchor.start - overhang, anchor.end + overhang)
  if overhang >= 0 and bounds.can_hold(size) { Offer { side, bounds, size } } else { none }
}

fn best_of(request: Request, offers: [Offer]) -> Offer? {
  proved require every offer in offers {
    offer.bounds.can_hold(offer.size) and offer.side == offers[0].side
  }

  claim if result is some(best) { offers.has(best) }
  claim every spot: Rect {
    if any offer in offers { is_as_good(request, offer, spot) } {
      result is some(best) and is_as_good(request, best, spot)
    }
  }

  try offers.max_by(offer => rank(request, offer))
}

// Of the ways to be clear on one side, the highest of these wins. The parts are compared in order.
fn rank(request: Request, offer: Offer) -> (Int, Int, Int, Int, Int) {
  require offer.bounds.can_hold(offer.size)

  Offer { side, bounds, size } = offer
  start = layout.position(request, side, size, bounds).along(side).start
  shifted = layout.shifted_start(request, side, size.along(side))
  (size.area(), size.width, size.height, -(start - shifted).abs(), -start)
}

// Returns the positions in `avoid` of the regions that a panel at `rect` would cover.
pub fn covered(request: Request, rect: Rect) -> List<Int> {
  claim result.is_empty() == is_clear(request, rect)
  claim every at in result { 0 <= at < request.avoid.size }
  claim every at, region in request.avoid {
    result.has(at) == (rect.covers(region) and counts(request, region))
  }

  claim every at in 1..result.size { result[at - 1] < result[at] }

  var positions = List<Int>()
  for at, region in request.avoid {
    if hides(request, rect, region) { positions.push(at) }
  }

  positions
}

fn hides(request: Request, rect: Rect, region: Rect) -> Bool {
  rect.covers(region) and counts(request, region)
}

// A region that holds the anchor is the toolbar or the menu that the panel opens from.
fn counts(request: Request, region: Rect) -> Bool { not region.holds(request.anchor) }
