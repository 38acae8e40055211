// Positions tooltips, dropdowns and cascading submenus beside their anchors.

pub module

must not panic

import ./avoiding
import ./choice { Offer, Survey }
import ./geometry
import ./layout

pub type Coordinate = geometry.Coordinate
pub type Length = geometry.Length
pub type Point = geometry.Point
pub type Extent = geometry.Extent
pub type Rect = geometry.Rect
pub type Side = geometry.Side

// How a panel lines up with its anchor, if it doesn't have to slide. `start` lines up their left
// edges when the panel is above or below the anchor, and otherwise their top edges.
pub type Align = start | center | end

// The triangle that sticks out of a panel, `width` across its base and `length` from base to tip.
pub data ArrowSize { width: Length, length: Length }

pub data Request {
  anchor: Rect,
  // The size that the panel would like to have.
  size: Extent,
  // The regions that clip the panel, such as the screen and each scrolling box around it.
  clips: List<Rect>,
  // The sides of the anchor that the panel may be on, most preferred first.
  sides: List<Side> = [:bottom, :top, :right, :left],
  align: Align = :center,
  // The space to leave clear between the anchor and the panel, or the tip of its arrow.
  gap: Length = 0,
  // Leave this out for a panel that has no arrow.
  arrow: ArrowSize? = none,
  // The radius of the panel's corners, which the arrow stays off.
  corner_radius: Length = 0,
  // The smallest that the panel may be shrunk to. Set it to `size` for one that mustn't shrink.
  // A width or height of 0 counts as 1. If it's none, as for a submenu, only the visible area may
  // narrow the panel, and its smallest height is 1.
  min_size: Extent? = Extent { width: 1, height: 1 },
  // Where this panel was last placed, if it's already open. It keeps that side while it can.
  previous: Placement? = none,
  // For a submenu, where its parent menu is. It carries on in the same direction while it can.
  // A parent on the top or bottom is ignored, unless the first of `sides` is the top or bottom.
  parent: Placement? = none,
  // The regions to keep the panel off, such as toolbars and other menus. One that holds the whole
  // anchor is ignored.
  avoid: List<Rect> = [],
  // How far to move the panel along its side, from where `align` puts it. A positive shift is to
  // the right, or downward. It stops at the last spot from which the arrow can point at the anchor.
  // With no arrow, or an edge that's too short for one, it stops at the anchor's corner.
  shift: Coordinate = 0,
}

// Makes the request for a submenu that opens level with a row of its parent. It prefers the right,
// unless the parent opened to the left. Narrowing a menu cuts off its labels, so only the visible
// area may do that. Place it by `place_or_cover`, since neither side may be wide enough.
export fn Request.submenu(
  take parent: Placement,
  row: Rect,
  size: Extent,
  clips: [Rect],
) -> Request {
  Request {
    anchor: row,
    size,
    clips,
    sides: [:right, :left],
    align: :start,
    min_size: none,
    parent,
  }
}

// Whether some of the anchor shows. In a direction in which it has no length, as with a pointer or
// a caret, touching the visible area is enough. A panel stays in view when its anchor doesn't, so
// use this to hide one whose anchor has scrolled away.
export fn Request.is_anchor_in_view(self) -> Bool {
  shown = geometry.visible_area(@clips + [@anchor]) else return false
  (shown.width() > 0 or @anchor.width() == 0) and (shown.height() > 0 or @anchor.height() == 0)
}

pub data Placement {
  rect: Rect,
  // The side of the anchor that the panel is on.
  side: Side,
  // Whether `rect` is smaller than the size that was asked for, so its contents need to scroll.
  is_shrunk: Bool,
  // Whether no side had room, so that `place_or_cover` let the panel slide toward or over its
  // anchor.
  is_forced: Bool,
  // This is none if no arrow was asked for, or it can't point at the anchor and miss the corners.
  arrow: Arrow?,
  // Why the other three sides lost, clockwise from the top.
  rejections: List<Rejection>,
  // The positions in `avoid` of the regions that the panel covers, from 0 and in order.
  covered: List<Int> = [],
}

// An arrow on the edge of the panel that faces the anchor.
pub data Arrow {
  // How far along that edge the middle of its base is, from the panel's left or top.
  offset: Int,
  // Where it ends, in the same coordinates as the anchor.
  tip: Point,
}

pub data Rejection {
  side: Side,
  reason: Reason,
  // The part of the visible area that the panel could have used on that side, if there's any.
  room: Rect?,
}

// Why a side lost. If several reasons apply, the first is given.
pub type Reason =
  // It isn't one of the request's sides.
  | not_permitted
  // It can't hold the panel even at its smallest.
  | no_room
  // It would have room, but the panel can't be kept off the regions to avoid there.
  | blocked
  // The panel would be smaller there.
  | less_room
  // The panel stayed on its previous side.
  | kept_previous
  // The panel followed its parent.
  | followed_parent
  // The winner comes before it in the request's sides.
  | less_preferred

table explanation(reason: Reason) -> Str {
  :not_permitted   => "not permitted"
  :no_room         => "no room"
  :blocked         => "blocked by a region to avoid"
  :less_room       => "the panel would be smaller"
  :kept_previous   => "the panel kept its previous side"
  :followed_parent => "the panel followed its parent"
  :less_preferred  => "another side is preferred"
}

Rejection is Shown {
  fn text(self) -> Text { "{@side.name}: {explanation(@reason)}" }
}

// No permitted side has room for the panel, even at its smallest, that's clear of the regions.
pub data NoRoom {
  // Why each of the four sides lost, clockwise from the top.
  rejections: List<Rejection>,
}

NoRoom is Shown {
  fn text(self) -> Text {
    "can't place the panel ({@rejections.map(each => each.text()).join(", ")})"
  }
}

// Places the panel inside the visible area, and clear of its anchor and the regions to avoid.
export fn place(request: Request) -> Placement fails NoRoom {
  claim never panics
  claim terminates

  survey = choice.survey(request)
  take_best_offer(request, survey) else fail no_room(request, survey)
}

// Does the same as `place`, except that when no side has room, it lets the panel cover the regions
// to avoid, or if that wouldn't help, its anchor.
// It fails only if the visible area can't hold the panel at its smallest, or no side is permitted.
export fn place_or_cover(request: Request) -> Placement fails NoRoom {
  claim never panics
  claim terminates

  survey = choice.survey(request)
  take_best_offer(request, survey)
    else give_up_regions(request, survey)
    else force(request, survey)
    else fail no_room(request, survey)
}

// Returns none if no side has a clear offer.
fn take_best_offer(request: Request, survey: Survey) -> Placement? {
  proved require choice.are_usable(request, survey.clear)

  best = try choice.winner(request, survey.visible, survey.clear)
  placement_from(request, survey, best, is_forced: false)
}

// Places the panel as if there were nothing to avoid. Returns none if no side has room even then.
fn give_up_regions(request: Request, survey: Survey) -> Placement? {
  proved require choice.are_usable(request, survey.usual)

  take_best_offer(request, Survey { ..survey, clear: survey.usual })
}

// Lets the panel slide toward or over its anchor. Returns none if the visible area can't hold it at
// its smallest, or no side is permitted.
fn force(request: Request, survey: Survey) -> Placement? {
  best = try choice.forced_winner(request, try survey.visible)
  placement_from(request, survey, best, is_forced: true)
}

fn no_room(request: Request, survey: Survey) -> NoRoom {
  NoRoom { rejections: choice.rejections(request, survey, winner: none) }
}

fn placement_from(request: Request, survey: Survey, offer: Offer, is_forced: Bool) -> Placement {
  proved require offer.bounds.can_hold(offer.size)
  proved require is_forced or layout.stands_off(request, offer.side, offer.bounds)

  Offer { side, bounds, size } = offer
  rect = layout.position(request, side, size, bounds)
  Placement {
    rect,
    side,
    is_shrunk: size != request.size,
    is_forced,
    arrow: if is_forced { none } else { layout.arrow(request, side, rect) },
    rejections: choice.rejections(request, survey, offer),
    covered: avoiding.covered(request, rect),
  }
}
