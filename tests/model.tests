// Compares the package with a slow model, which tries every rectangle on a small screen.
import popover { Align, ArrowSize, Extent, Placement, Reason, Rect, Request, Side }
import random

const screen = 10

// Whether a panel could be here, ignoring how it lines up with the anchor.
fn is_allowed(request: Request, side: Side, rect: Rect) -> Bool {
  anchor = request.anchor
  clearance = match side {
    :top => anchor.top - rect.bottom
    :right => rect.left - anchor.right
    :bottom => rect.top - anchor.bottom
    :left => anchor.left - rect.right
  }

  clearance >= request.gap + (request.arrow?.length else 0)
    and request.clips.all(
      clip => clip.left <= rect.left
        and rect.right <= clip.right
        and clip.top <= rect.top
        and rect.bottom <= clip.bottom
    )
}

fn spots(request: Request, side: Side, size: Extent) -> List<Rect> {
  var found = List<Rect>()
  for x in 0..=screen - size.width {
    for y in 0..=screen - size.height {
      rect = Rect.at(x, y, size.width, size.height)
      if is_allowed(request, side, rect) { found.push(rect) }
    }
  }

  found
}

fn largest_size(request: Request, side: Side) -> Extent? {
  if not request.sides.has(side) { return none }
  wanted = request.size
  for width in reverse min(request.min_size.width, wanted.width)..=wanted.width {
    for height in reverse min(request.min_size.height, wanted.height)..=wanted.height {
      size = Extent { width, height }
      if not spots(request, side, size).is_empty() { return size }
    }
  }

  none
}

// The size that the panel could have if its anchor were out of the way.
fn unhindered_size(request: Request) -> Extent? {
  largest_size(Request { ..request, anchor: Rect.at(0, -99, 0, 0), sides: [:bottom] }, :bottom)
}

fn area(size: Extent) -> Int { size.width * size.height }

// The side with the lowest of these wins.
fn rank(request: Request, side: Side, size: Extent) -> (Bool, Int, Bool, Bool, Int) {
  is_previous = request.previous?.side == side
  (
    size != unhindered_size(request),
    -area(size) * if is_previous { 2 } else { 1 },
    not is_previous,
    request.parent?.side != side,
    request.sides.find(side) else panic("the side isn't permitted"),
  )
}

fn expected_winner(request: Request) -> (Side, Extent)? {
  options = Side.all.filter_map(side => (side, try largest_size(request, side)))
  try options.min_by(((side, size)) => rank(request, side, size))
}

fn expected_reason(request: Request, side: Side, winner: Side, best: Extent) -> Reason {
  if not request.sides.has(side) { return :not_permitted }
  size = largest_size(request, side) else return :no_room
  if area(size) < area(best) { return :less_room }
  if request.previous?.side == winner { return :kept_previous }
  if request.parent?.side == winner { :followed_parent } else { :less_preferred }
}

// Every offset at which an arrow would point at the anchor and miss the corners.
fn arrow_offsets(request: Request, side: Side, rect: Rect) -> List<Int> {
  arrow = request.arrow else return []
  anchor = request.anchor
  (start, length, from, to) = if side is :top | :bottom {
    (rect.left, rect.width(), anchor.left, anchor.right)
  } else {
    (rect.top, rect.height(), anchor.top, anchor.bottom)
  }

  var offsets = List<Int>()
  for offset in 0..=length {
    to_corner = F64(min(offset, length - offset)) - F64(arrow.width) / 2.0
    if from <= start + offset <= to and to_corner >= F64(request.corner_radius) {
      offsets.push(offset)
    }
  }

  offsets
}

fn expect_agreement(request: Request) {
  some((side, size)) = expected_winner(request) else {
    expect popover.place(request) fails popover.NoRoom { .. }
    return
  }

  placement = popover.place(request)
  choices = spots(request, side, size)
  expect placement.side == side and choices.has(placement.rect)
  expect placement.is_shrunk == (size != request.size)

  losers = Side.all.filter(other => other != side)
  expect placement.rejections.map(each => (each.side, each.reason))
    == losers.map(loser => (loser, expected_reason(request, loser, side, size)))

  if placement.arrow is some(arrow) {
    expect arrow_offsets(request, side, placement.rect).has(arrow.offset)
  } else {
    // Sliding the panel elsewhere on this side wouldn't have saved the arrow.
    expect choices.all(rect => arrow_offsets(request, side, rect).is_empty())
  }
}

fn random_side(edit rng: random.Rng) -> Side { Side.all[rng.below(4)] }

fn maybe_placement(edit rng: random.Rng) -> Placement? {
  if rng.below(2) == 0 { return none }
  Placement {
    rect: Rect.at(0, 0, 1, 1),
    side: random_side(edit rng),
    is_shrunk: false,
    is_forced: false,
    arrow: none,
    rejections: [],
  }
}

// Generated values would seldom be close enough together for the sides to compete.
fn random_request(edit rng: random.Rng) -> Request {
  var clips: List<Rect> = [Rect.at(0, 0, screen, screen)], sides = List<Side>()
  for _ in 0..rng.below(3) {
    clips.push(Rect.at(rng.below(8) - 4, rng.below(8) - 4, 4 + rng.below(12), 4 + rng.below(12)))
  }

  for _ in 0..rng.below(7) { sides.push(random_side(edit rng)) }
  arrow = ArrowSize { width: rng.below(4), length: rng.below(2) }
  Request {
    anchor: Rect.at(rng.below(14) - 3, rng.below(14) - 3, rng.below(6), rng.below(6)),
    size: Extent { width: 1 + rng.below(11), height: 1 + rng.below(11) },
    clips,
    sides,
    align: Align.all[rng.below(3)],
    gap: rng.below(2),
    arrow: if rng.below(4) == 0 { none } else { arrow },
    corner_radius: rng.below(3),
    min_size: Extent { width: 1 + rng.below(4), height: 1 + rng.below(4) },
    previous: maybe_placement(edit rng),
    parent: maybe_placement(edit rng),
  }
}

test "it agrees with a search of every rectangle" (seed: u64) {
  var rng = random.new(seed)
  for _ in 0..20 { expect_agreement(random_request(edit rng)) }
}
