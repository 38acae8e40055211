// Rectangles and their sides. x grows to the right and y grows downward.

// Positions are 32-bit, as in window systems, which keeps every sum and area exact in an Int.
const min_coordinate = -0x8000_0000
const max_coordinate = 0x7fff_ffff

pub type Coordinate = Int where min_coordinate <= it <= max_coordinate
pub type Length = Int where 0 <= it <= max_coordinate

pub type Side = top | right | bottom | left

pub data Point { x: Coordinate, y: Coordinate }
pub data Extent { width: Length, height: Length }

internal fn Extent.area(self) -> Int { @width * @height }

internal fn Extent.along(self, side: Side) -> Length {
  if side is :top | :bottom { @width } else { @height }
}

// Edges lie between pixels, so two rectangles that share an edge don't overlap. A rectangle may be
// empty, as the one for a mouse pointer or a text caret is.
pub data Rect { left: Coordinate, top: Coordinate, right: Coordinate, bottom: Coordinate }
  where left <= right and top <= bottom, "a rectangle can't have a negative width or height"

// Makes a rectangle from its top left corner and its size.
export fn Rect.at(x: Coordinate, y: Coordinate, width: Length, height: Length) -> Rect {
  require x + width <= max_coordinate and y + height <= max_coordinate,
    "a rectangle's edges have to fit in 32 bits"

  Rect { left: x, top: y, right: x + width, bottom: y + height }
}

export fn Rect.width(self) -> Int { @right - @left }
export fn Rect.height(self) -> Int { @bottom - @top }

// A rectangle's range of x, or of y.
internal data Span { start: Coordinate, end: Coordinate }

// Halving the length, and not the sum, rounds the same way on both sides of zero.
internal fn Span.middle(self) -> Int { @start + (@end - @start) / 2 }

// Returns how long a stretch the two have in common. That's 0 if they touch, and less if they
// don't.
internal fn Span.overlap(self, other: Span) -> Int {
  min(@end, other.end) - max(@start, other.start)
}

// Returns the range that runs along one of the rectangle's sides.
internal fn Rect.along(self, side: Side) -> Span {
  match side {
    :top | :bottom => Span { start: @left, end: @right }
    :left | :right => Span { start: @top, end: @bottom }
  }
}

const everywhere = Rect {
  left: min_coordinate,
  top: min_coordinate,
  right: max_coordinate,
  bottom: max_coordinate,
}

// Returns the area that no clip hides, or none if the clips have no point in common.
internal fn visible_area(clips: [Rect]) -> Rect? {
  claim if result is some(area) { area.is_inside_all(clips) }
  claim every rect: Rect {
    if rect.is_inside_all(clips) { result is some(area) and rect.is_inside(area) }
  }

  claim if result is some(area) {
    if clips.is_empty() { area == everywhere } else { area.is_bounded_by(clips) }
  }

  var area = everywhere
  for clip in clips { area = try area.intersection(clip) }
  area
}

fn Rect.intersection(self, other: Rect) -> Rect? {
  left = max(@left, other.left)
  top = max(@top, other.top)
  right = min(@right, other.right)
  bottom = min(@bottom, other.bottom)
  if left <= right and top <= bottom { Rect { left, top, right, bottom } } else { none }
}

// Whether the two share some area. Touching doesn't count, and an empty rectangle shares none.
internal fn Rect.covers(self, other: Rect) -> Bool {
  max(@left, other.left) < min(@right, other.right)
    and max(@top, other.top) < min(@bottom, other.bottom)
}

internal fn Rect.holds(self, inner: Rect) -> Bool {
  @left <= inner.left and inner.right <= @right and @top <= inner.top and inner.bottom <= @bottom
}

// Returns the part of this area that's on one side of the anchor, and at least `distance` from it.
internal fn Rect.beside(self, anchor: Rect, side: Side, distance: Size) -> Rect? {
  var left: Int = @left, top: Int = @top, right: Int = @right, bottom: Int = @bottom
  match side {
    :top => bottom = min(bottom, anchor.top - distance)
    :right => left = max(left, anchor.right + distance)
    :bottom => top = max(top, anchor.bottom + distance)
    :left => right = min(right, anchor.left - distance)
  }

  if left <= right and top <= bottom { Rect { left, top, right, bottom } } else { none }
}

// Returns the part of this area that's between `start` and `end`, along one of its sides.
internal fn Rect.between(self, side: Side, start: Int, end: Int) -> Rect? {
  var left: Int = @left, top: Int = @top, right: Int = @right, bottom: Int = @bottom
  match side {
    :top | :bottom => (left, right) = (max(left, start), min(right, end))
    :left | :right => (top, bottom) = (max(top, start), min(bottom, end))
  }

  if left <= right and top <= bottom { Rect { left, top, right, bottom } } else { none }
}

internal fn Rect.can_hold(self, size: Extent) -> Bool {
  size.width <= @width() and size.height <= @height()
}

// Returns as much of `size` as this area can hold.
internal fn Rect.limit(self, size: Extent) -> Extent {
  Extent { width: min(size.width, @width()), height: min(size.height, @height()) }
}

// Returns the rectangle inside this area whose top left corner is nearest to (x, y).
internal fn Rect.slide_in(self, x: Int, y: Int, size: Extent) -> Rect {
  require @can_hold(size)

  left = x.clamp(@left, @right - size.width)
  top = y.clamp(@top, @bottom - size.height)
  Rect.at(left, top, size.width, size.height)
}

internal spec fn Rect.is_inside(self, outer: Rect) -> Bool {
  outer.left <= @left and @right <= outer.right and outer.top <= @top and @bottom <= outer.bottom
}

internal spec fn Rect.is_inside_all(self, clips: [Rect]) -> Bool {
  every clip in clips { @is_inside(clip) }
}

// Whether each of the rectangle's edges is on the same edge of some clip.
internal spec fn Rect.is_bounded_by(self, clips: [Rect]) -> Bool {
  any clip in clips { clip.left == @left }
    and any clip in clips { clip.top == @top }
    and any clip in clips { clip.right == @right }
    and any clip in clips { clip.bottom == @bottom }
}
