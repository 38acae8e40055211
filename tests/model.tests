// Compares the package with a slow model, which tries every rectangle on a small screen.
import popover {
  Align, ArrowSize, Extent, NoRoom, Placement, Reason, Rect, Rejection, Request, Side,
}
import random

const screen = 10
const point = Extent { width: 0, height: 0 }

// How much further the panel is from its anchor than the gap and the arrow call for.
fn extra_gap(request: Request, side: Side, rect: Rect) -> Int {
  anchor = request.anchor
  clearance = match side {
    :top => anchor.top - rect.bottom
    :right => rect.left - anchor.right
    :bottom => rect.top - anchor.bottom
    :left => anchor.left - rect.right
  }

  clearance - request.gap - (request.arrow?.length else 0)
}

fn contains(outer: Rect, inner: Rect) -> Bool {
  outer.left <= inner.left
    and inner.right <= outer.right
    and outer.top <= inner.top
    and inner.bottom <= outer.bottom
}

fn visible_spots(request: Request, size: Extent) -> List<Rect> {
  var found = List<Rect>()
  for x in 0..=screen - size.width {
    for y in 0..=screen - size.height {
      rect = Rect.at(x, y, size.width, size.height)
      if request.clips.all(clip => contains(clip, rect)) { found.push(rect) }
    }
  }

  found
}

// Everywhere that a panel could be on this side, ignoring how it lines up with the anchor.
fn spots(request: Request, side: Side, size: Extent) -> List<Rect> {
  visible_spots(request, size).filter(rect => extra_gap(request, side, rect) >= 0)
}

// A submenu's smallest width is its own or the visible area's. No smallest length is below 1.
fn smallest_size(request: Request) -> Extent {
  if request.min_size is some(own) {
    return Extent { width: max(own.width, 1), height: max(own.height, 1) }
  }

  for width in reverse 1..=request.size.width {
    if not visible_spots(request, Extent { width, height: 0 }).is_empty() {
      return Extent { width, height: 1 }
    }
  }

  Extent { width: 1, height: 1 }
}

fn largest_size_where(request: Request, fits: fn(Extent) -> Bool) -> Extent? {
  (least, wanted) = (smallest_size(request), request.size)
  for width in reverse min(least.width, wanted.width)..=wanted.width {
    for height in reverse min(least.height, wanted.height)..=wanted.height {
      size = Extent { width, height }
      if fits(size) { return size }
    }
  }

  none
}

fn largest_size(request: Request, side: Side) -> Extent? {
  if not request.sides.has(side) { return none }
  largest_size_where(request, size => not spots(request, side, size).is_empty())
}

// The panel's size if it's whole, or only cut down to the visible area.
fn full_size(request: Request) -> Extent? {
  largest_size_where(request, size => not visible_spots(request, size).is_empty())
}

fn area(size: Extent) -> Int { size.width * size.height }
fn size_of(rect: Rect) -> Extent { Extent { width: rect.width(), height: rect.height() } }

// Where the panel would be on this side with nothing to avoid.
fn usual_rect(request: Request, side: Side) -> Rect? {
  nearest(request, side, spots(request, side, try largest_size(request, side)))
}

fn has_a_pixel_in_common(a: Rect, b: Rect) -> Bool {
  for x in a.left..a.right {
    for y in a.top..a.bottom {
      if b.left <= x < b.right and b.top <= y < b.bottom { return true }
    }
  }

  false
}

fn expected_covered(request: Request, rect: Rect) -> List<Int> {
  var found = List<Int>()
  for at, region in request.avoid {
    if not contains(region, request.anchor) and has_a_pixel_in_common(rect, region) {
      found.push(at)
    }
  }

  found
}

// How many points along the side are level with both the panel and its anchor. At a corner, one is.
fn facing_points(request: Request, side: Side, rect: Rect) -> Int {
  (start, _, end) = landmarks(rect, side)
  (from, _, to) = landmarks(request.anchor, side)
  var count = 0
  for point_at in start..=end {
    if from <= point_at <= to { count += 1 }
  }

  count
}

// Tries every size at every position, and returns the best that's clear.
fn clear_rect(request: Request, side: Side) -> Rect? {
  usual = try usual_rect(request, side)
  usual_facing = facing_points(request, side, usual) - 1
  (least, wanted) = (smallest_size(request), request.size)

  var found = List<Rect>()
  for width in min(least.width, wanted.width)..=wanted.width {
    for height in min(least.height, wanted.height)..=wanted.height {
      found.append(spots(request, side, Extent { width, height }).filter(rect => {
        extra_gap(request, side, rect) == extra_gap(request, side, usual)
          and (usual_facing < 0 or 2 * (facing_points(request, side, rect) - 1) >= usual_facing)
          and expected_covered(request, rect).is_empty()
      }))
    }
  }

  try found.min_by(
    rect => (
      -area(size_of(rect)),
      -rect.width(),
      -rect.height(),
      slide(request, side, rect).abs(),
      rect.left + rect.top,
    )
  )
}

fn clear_size(request: Request, side: Side) -> Extent? {
  if request.avoid.is_empty() { return largest_size(request, side) }
  size_of(try clear_rect(request, side))
}

// The side that the panel's parent leads it to, if any.
fn direction(request: Request) -> Side? {
  side = try request.parent?.side
  if side is :left | :right or request.sides.first() is some(:top | :bottom) { side } else { none }
}

// The side with the lowest of these wins.
fn rank(request: Request, side: Side, size: Extent) -> (Bool, Int, Bool, Bool, Int) {
  is_previous = request.previous?.side == side
  (
    size != full_size(request),
    -area(size) * if is_previous { 2 } else { 1 },
    not is_previous,
    direction(request) != side,
    request.sides.find(side) else panic("the side isn't permitted"),
  )
}

fn expected_winner(request: Request) -> (Side, Extent)? {
  offers = Side.all.filter_map(side => (side, try clear_size(request, side)))
  try offers.min_by(((side, size)) => rank(request, side, size))
}

// The same, for a panel that may cover its anchor because no side has room.
fn expected_forced_winner(request: Request) -> (Side, Extent)? {
  size = try full_size(request)
  side = try request.sides.min_by(
    each => (
      spots(Request { ..request, gap: 0, arrow: none }, each, size).is_empty(),
      request.previous?.side != each,
      -area(largest_size(Request { ..request, min_size: point }, each) else point),
      direction(request) != each,
    )
  )

  (side, size)
}

fn expected_reason(request: Request, side: Side, winner: (Side, Extent)?) -> Reason {
  if not request.sides.has(side) { return :not_permitted }
  if largest_size(request, side) is none { return :no_room }
  size = clear_size(request, side) else return :blocked
  (best_side, best) = winner else panic("a side has room, but none has won")
  fits_inside = size != best and size.width <= best.width and size.height <= best.height
  if area(size) < area(best) or fits_inside { return :less_room }
  if request.previous?.side == best_side { return :kept_previous }
  if direction(request) == best_side { :followed_parent } else { :less_preferred }
}

// The smallest rectangle around every point that's free on this side.
fn expected_room(request: Request, side: Side) -> Rect? {
  points = spots(request, side, point)
  first = try points.first()
  last = try points.last()
  Rect { left: first.left, top: first.top, right: last.right, bottom: last.bottom }
}

fn expected_rejections(request: Request, winner: (Side, Extent)?) -> List<Rejection> {
  Side.all.filter(side => winner?.0 != side).map(side => Rejection {
    side,
    reason: expected_reason(request, side, winner),
    room: expected_room(request, side),
  })
}

// Where a rectangle starts along a side, its middle, and where it ends.
fn landmarks(rect: Rect, side: Side) -> (Int, Int, Int) {
  (start, end) = if side is :top | :bottom {
    (rect.left, rect.right)
  } else {
    (rect.top, rect.bottom)
  }

  (start, (start + end).floor_div(2), end)
}

// Every point along the panel's edge at which an arrow would miss the corners.
fn aims_off_the_corners(request: Request, side: Side, rect: Rect) -> List<Int> {
  arrow = request.arrow else return []
  (start, _, end) = landmarks(rect, side)

  var aims = List<Int>()
  for aim in start..=end {
    to_corner = F64(min(aim - start, end - aim)) - F64(arrow.width) / 2.0
    if to_corner >= F64(request.corner_radius) { aims.push(aim) }
  }

  aims
}

fn expected_arrow_offset(request: Request, side: Side, rect: Rect) -> Int? {
  (start, _, end) = landmarks(rect, side)
  (from, _, to) = landmarks(request.anchor, side)
  target = (max(start, from) + min(end, to)).floor_div(2)
  aims = aims_off_the_corners(request, side, rect).filter(aim => from <= aim <= to)
  (try aims.min_by(aim => (aim - target).abs())) - start
}

// How far along its side the panel is from where `align` would have it.
fn misalignment(request: Request, side: Side, rect: Rect) -> Int {
  (start, middle, end) = landmarks(rect, side)
  (from, target, to) = landmarks(request.anchor, side)
  aims = aims_off_the_corners(request, side, rect)
  match request.align {
    :start => max(start - from, (aims.first() else start) - target)
    :center => middle - target
    :end => min(end - to, (aims.last() else end) - target)
  }
}

// How far it is from the shifted spot. That's found a step at a time, from where `align` would have
// the panel, and a step that would part it or its arrow from its anchor isn't taken.
fn slide(request: Request, side: Side, rect: Rect) -> Int {
  (start, _, end) = landmarks(rect, side)
  (from, _, to) = landmarks(request.anchor, side)
  aims = aims_off_the_corners(request, side, rect)
  var to_spot = -misalignment(request, side, rect)
  for _ in 0..request.shift.abs() {
    next = to_spot + request.shift.sign()
    keeps_arrow = aims.is_empty() or aims.any(aim => from <= aim + next <= to)
    if keeps_arrow and start + next <= to and from <= end + next { to_spot = next }
  }

  -to_spot
}

fn nearest(request: Request, side: Side, choices: [Rect]) -> Rect? {
  try choices.min_by(
    rect => extra_gap(request, side, rect).abs() + slide(request, side, rect).abs()
  )
}

fn expect_agreement(request: Request) {
  some((side, size)) = expected_winner(request) else {
    expect_agreement_without_room(request)
    return
  }

  placement = popover.place(request)
  expect placement.side == side and placement.rect == clear_rect(request, side)
  expect placement.covered.is_empty()
  expect placement.is_shrunk == (size != request.size) and not placement.is_forced
  expect placement.rejections == expected_rejections(request, (side, size))
  expect popover.place_or_cover(request) == placement

  expect placement.arrow?.offset == expected_arrow_offset(request, side, placement.rect)

  usual = usual_rect(request, side) else panic("the winner has no room")
  if expected_covered(request, usual).is_empty() {
    expect placement.rect == usual
    if placement.arrow is none {
      // Sliding the panel elsewhere on this side wouldn't have saved the arrow.
      choices = spots(request, side, size)
      expect choices.all(rect => expected_arrow_offset(request, side, rect) is none)
    }
  }
}

fn expect_agreement_without_room(request: Request) {
  no_room = NoRoom { rejections: expected_rejections(request, none) }
  expect failure_of(() => popover.place(request)) == no_room

  if not request.avoid.is_empty() {
    expect_regions_are_given_up(request)
    return
  }

  some((side, size)) = expected_forced_winner(request) else {
    expect failure_of(() => popover.place_or_cover(request)) == no_room
    return
  }

  placement = popover.place_or_cover(request)
  expect placement.side == side
  expect placement.rect == nearest(request, side, visible_spots(request, size))
  expect placement.is_shrunk == (size != request.size) and placement.is_forced
  expect placement.rejections == expected_rejections(request, (side, size))
  expect placement.arrow is none and placement.covered.is_empty()
}

fn expect_regions_are_given_up(request: Request) {
  plain = Request { ..request, avoid: [] }
  expect_agreement(plain)

  usual = popover.place_or_cover(plain) catch no_room {
    expect failure_of(() => popover.place_or_cover(request)) == no_room
    return
  }

  expect popover.place_or_cover(request)
    == Placement { ..usual, covered: expected_covered(request, usual.rect) }
}

fn failure_of(call: fn() -> Placement fails NoRoom) -> NoRoom? {
  _ = call() catch no_room { return no_room }
  none
}

fn random_side(edit rng: random.Rng) -> Side { Side.all[rng.below(4)] }

fn maybe_placement(edit rng: random.Rng) -> Placement? {
  if rng.below(2) == 0 { return none }
  Placement {
    rect: Rect.at(0, 0, 1, 1),
    side: random_side(edit rng),
    is_shrunk: false,
    is_forced: false,
    arrow: none,
    rejections: [],
  }
}

// Generated values would seldom be close enough together for the sides to compete.
fn random_request(edit rng: random.Rng) -> Request {
  var clips: List<Rect> = [Rect.at(0, 0, screen, screen)], sides = List<Side>()
  for _ in 0..rng.below(3) {
    clips.push(Rect.at(rng.below(8) - 4, rng.below(8) - 4, 4 + rng.below(12), 4 + rng.below(12)))
  }

  // Now and then a box has collapsed, so that the visible area is a line or a point.
  if rng.below(10) == 0 {
    clips.push(Rect.at(rng.below(8), rng.below(8), 6 * rng.below(2), 6 * rng.below(2)))
  }

  for _ in 0..rng.below(7) { sides.push(random_side(edit rng)) }
  arrow = ArrowSize { width: rng.below(4), length: rng.below(2) }
  Request {
    anchor: Rect.at(rng.below(14) - 3, rng.below(14) - 3, rng.below(6), rng.below(6)),
    size: Extent { width: rng.below(12), height: rng.below(12) },
    clips,
    sides,
    align: Align.all[rng.below(3)],
    gap: rng.below(2),
    arrow: if rng.below(4) == 0 { none } else { arrow },
    corner_radius: rng.below(3),
    min_size: Extent { width: rng.below(5), height: rng.below(5) },
    previous: maybe_placement(edit rng),
    parent: maybe_placement(edit rng),
  }
}

test "it agrees with a search of every rectangle" (seed: u64) {
  var rng = random.new(seed)
  for _ in 0..20 { expect_agreement(random_request(edit rng)) }
}

fn random_regions(edit rng: random.Rng) -> List<Rect> {
  var regions = List<Rect>()
  for _ in 0..=rng.below(8) {
    longest = 2 + rng.below(8)
    (x, y) = (rng.below(13) - 2, rng.below(13) - 2)
    regions.push(Rect.at(x, y, rng.below(longest + 1), rng.below(longest + 1)))
  }

  regions
}

test "it agrees with a search of every rectangle, with regions to avoid" (seed: u64) {
  var rng = random.new(seed)
  for _ in 0..20 {
    expect_agreement(Request { ..random_request(edit rng), avoid: random_regions(edit rng) })
  }
}

// Most are small, and the rest may be enough to pass the anchor's corner or cross the screen.
fn random_shift(edit rng: random.Rng) -> Int {
  most = if rng.below(3) == 0 { 2 * screen } else { 3 }
  rng.below(2 * most + 1) - most
}

test "it agrees with a search of every rectangle, with a shift" (seed: u64) {
  var rng = random.new(seed)
  for _ in 0..10 {
    request = Request { ..random_request(edit rng), shift: random_shift(edit rng) }
    expect_agreement(request)
    expect_agreement(Request { ..request, avoid: random_regions(edit rng) })
  }
}

test "it agrees with a search of every rectangle, with a submenu's smallest size" (seed: u64) {
  var rng = random.new(seed)
  for _ in 0..10 {
    request = Request { ..random_request(edit rng), min_size: none, shift: random_shift(edit rng) }
    expect_agreement(request)
    expect_agreement(Request { ..request, avoid: random_regions(edit rng) })
  }
}

test "regions that a panel doesn't cover make no difference to it" (seed: u64) {
  var rng = random.new(seed)
  for round in 0..40 {
    shift = if round < 20 { 0 } else { random_shift(edit rng) }
    request = Request { ..random_request(edit rng), avoid: random_regions(edit rng), shift }
    before = popover.place_or_cover(request) catch _ { continue }
    more = random_regions(edit rng).filter(each => not has_a_pixel_in_common(before.rect, each))
    after = popover.place_or_cover(Request { ..request, avoid: request.avoid + more })
    expect after == Placement { ..before, rejections: after.rejections }
  }
}

test "an anchor is in view if a search finds a visible speck of it" (seed: u64) {
  var rng = random.new(seed)
  for _ in 0..20 {
    request = Request { ..random_request(edit rng), avoid: random_regions(edit rng) }
    anchor = request.anchor
    speck = Extent { width: min(anchor.width(), 1), height: min(anchor.height(), 1) }
    expect request.is_anchor_in_view()
      == visible_spots(request, speck).any(spot => contains(anchor, spot))
  }
}
