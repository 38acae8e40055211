// Keeps a panel off the regions that its request asks it to avoid.

import ./choice { Candidate }
import ./geometry { Extent, Rect, Side }
import ./layout
import ./popover { Request }

// A region that holds the anchor is the toolbar or the menu that the panel opens from.
fn counts(request: Request, region: Rect) -> Bool { not region.holds(request.anchor) }

// Returns the positions in `avoid` of the regions that a panel at `rect` would cover.
pub fn covered(request: Request, rect: Rect) -> List<Int> {
  var positions = List<Int>()
  for at, region in request.avoid {
    if rect.covers(region) and counts(request, region) { positions.push(at) }
  }

  positions
}

// Slides and shrinks a panel on its side until it's clear. Returns none if the side is blocked.
pub fn keep_clear(request: Request, usual: Candidate) -> Candidate? {
  if request.avoid.is_empty() { return usual }

  Candidate { side, room, size } = usual
  rect = layout.position(request, side, size, room)
  if covered(request, rect).is_empty() { return usual }

  facing = rect.along(side).overlap(request.anchor.along(side))
  areas = clear_areas(room, side, request.avoid.filter(region => counts(request, region)))
  var options = areas.filter_map(area => fit(request, side, area, size, facing))

  // A panel with no width or height is clear wherever it is, and `min_size` may allow one.
  for flat in [Extent { ..size, width: 0 }, Extent { ..size, height: 0 }] {
    if fit(request, side, room, flat, facing) is some(option) { options.push(option) }
  }

  try options.max_by(option => rank(request, option))
}

// Cuts a side's room into clear areas, which may overlap. Each reaches the room's near edge, and
// any clear rectangle that does so too, and has some area, is inside one of them.
fn clear_areas(room: Rect, side: Side, regions: [Rect]) -> List<Rect> {
  var areas: List<Rect> = [room]

  // Any order would give the same panel. With the nearest first, an area that stops short of one
  // region stops short of the rest, so there are only a few areas for each region.
  for region in regions.sorted_by(each => near_edge(each, side)) {
    var parts = List<Rect>()
    for area in areas {
      if not area.covers(region) {
        parts.push(area)
        continue
      }

      // The part that's beyond the region is of no use, since a panel never stands further off.
      for way in Side.all {
        if way != side and area.beside(region, way, distance: 0) is some(part) { parts.push(part) }
      }
    }

    areas = parts
  }

  areas
}

// Where a rectangle on this side of the anchor begins, as a number that grows with the distance.
fn near_edge(rect: Rect, side: Side) -> Int {
  match side {
    :top => -rect.bottom
    :right => rect.left
    :bottom => rect.top
    :left => -rect.right
  }
}

// Fits as much of `most` into the area as it can hold. `facing` is the length along which the panel
// would usually face its anchor, and is negative if it wouldn't face it at all.
fn fit(request: Request, side: Side, area: Rect, most: Extent, facing: Int) -> Candidate? {
  size = area.limit(most)
  if not choice.is_large_enough(request, size) { return none }
  if facing < 0 { return Candidate { side, room: area, size } }

  // This is how far the panel may stick out past either end of the anchor.
  reach = size.along(side) - facing.ceil_div(2)
  anchor = request.anchor.along(side)
  room = try area.between(side, anchor.start - reach, anchor.end + reach)
  if reach >= 0 and room.can_hold(size) { Candidate { side, room, size } } else { none }
}

// Of the ways to be clear on one side, the highest of these wins. The parts are compared in order.
fn rank(request: Request, option: Candidate) -> (Int, Int, Int, Int, Int) {
  Candidate { side, room, size } = option
  start = layout.position(request, side, size, room).along(side).start
  aligned = layout.aligned_start(request, request.anchor.along(side), size.along(side))
  (size.area(), size.width, size.height, -(start - aligned).abs(), -start)
}
