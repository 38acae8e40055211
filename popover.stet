// Positions tooltips, dropdowns and cascading submenus beside their anchors.

pub module

import ./choice
import ./geometry
import ./layout

pub type Coordinate = geometry.Coordinate
pub type Length = geometry.Length
pub type Extent = geometry.Extent
pub type Rect = geometry.Rect
pub type Side = geometry.Side

// How a panel lines up with its anchor, if it doesn't have to slide. `start` lines up their left
// edges when the panel is above or below the anchor, and otherwise their top edges.
pub type Align = start | center | end

pub data Request {
  anchor: Rect,
  // The size that the panel would like to have.
  size: Extent,
  // The regions that clip the panel, such as the screen and each scrolling box around it.
  clips: List<Rect>,
  // The sides of the anchor that the panel may be on, most preferred first.
  sides: List<Side> = [:bottom, :top, :right, :left],
  align: Align = :center,
  // The space to leave clear between the anchor and the panel.
  gap: Length = 0,
  // The smallest that the panel may be shrunk to. Set it to `size` for one that mustn't shrink.
  min_size: Extent = Extent { width: 1, height: 1 },
  // Where this panel was last placed, if it's already open. It keeps that side while it can.
  previous: Placement? = none,
  // For a submenu, where its parent menu is. It carries on in the same direction while it can.
  parent: Placement? = none,
}

// Makes the request for a submenu that opens level with a row of its parent. It prefers the right,
// unless the parent opened to the left.
export fn Request.submenu(parent: Placement, row: Rect, size: Extent, clips: [Rect]) -> Request {
  Request { anchor: row, size, clips, sides: [:right, :left], align: :start, parent }
}

pub data Placement {
  rect: Rect,
  // The side of the anchor that the panel is on.
  side: Side,
  // Whether `rect` is smaller than the size that was asked for, so its contents need to scroll.
  is_shrunk: Bool,
}

// No permitted side has room for the panel, even at its smallest.
pub data NoRoom {}

NoRoom is Shown {
  fn text(self) -> Text { "there's no room for the panel" }
}

// Places the panel inside the visible area, and clear of its anchor.
export fn place(request: Request) -> Placement fails NoRoom {
  visible = geometry.visible_area(request.clips) else fail NoRoom {}
  winner = choice.winner(request, visible) else fail NoRoom {}
  rect = layout.position(request, winner.side, winner.size, winner.room)
  Placement { rect, side: winner.side, is_shrunk: winner.size != request.size }
}
