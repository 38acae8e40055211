import popover { Extent, NoRoom, Rect, Request, Side, place }
import ./helpers { menu_at }

test "a panel is centered on its first side, a gap away" {
  (side, x, y) = each(
    (Side.top, 240, 195),
    (Side.right, 385, 260),
    (Side.bottom, 240, 325),
    (Side.left, 95, 260),
  )

  placement = place(Request { ..menu_at(300, 300), sides: [side, :bottom], gap: 5 })
  expect placement.side == side and placement.rect == Rect.at(x, y, 200, 100)
}

test "a panel can line up with either end of its anchor" {
  menu = menu_at(300, 300)
  expect place(Request { ..menu, align: :start }).rect.left == 300
  expect place(Request { ..menu, align: :end }).rect.right == 380
  expect place(Request { ..menu, align: :start, sides: [:left] }).rect.top == 300
  expect place(Request { ..menu, align: :end, sides: [:left] }).rect.bottom == 320
}

test "a panel flips only when it's short of room" {
  expect place(menu_at(300, 480)).rect == Rect.at(240, 500, 200, 100)
  expect place(menu_at(300, 481)).rect == Rect.at(240, 381, 200, 100)
  expect place(Request { ..menu_at(300, 480), gap: 1 }).side == :top
}

test "a panel slides along its side before it tries another" {
  expect place(menu_at(0, 300)).rect == Rect.at(0, 320, 200, 100)
  expect place(menu_at(720, 300)).rect == Rect.at(600, 320, 200, 100)
  expect place(Request { ..menu_at(0, 0), sides: [:right, :bottom] }).rect
    == Rect.at(80, 0, 200, 100)
}

test "a panel stays inside every clip" {
  clips = [Rect.at(0, 0, 800, 600), Rect.at(280, -500, 900, 900)]
  expect place(Request { ..menu_at(300, 300), clips }).rect == Rect.at(280, 200, 200, 100)
}

test "a panel stays in view when its anchor doesn't" {
  expect place(menu_at(300, -500)).rect == Rect.at(240, 0, 200, 100)
  expect place(menu_at(5000, 5000)).rect == Rect.at(600, 500, 200, 100)
}

test "a panel is still right next to an anchor that only touches the visible area" {
  expect place(Request { ..menu_at(300, -20), gap: 5 }).rect == Rect.at(240, 5, 200, 100)
}

test "a context menu opens at the pointer" {
  request = Request { ..menu_at(0, 0), anchor: Rect.at(50, 590, 0, 0), align: :start }
  expect place(request).rect == Rect.at(50, 490, 200, 100)
}

test "centering rounds the same way on a screen that's left of the origin" {
  x = each(-1000, 1000)
  request = Request {
    anchor: Rect.at(x, 0, 5, 5),
    size: Extent { width: 10, height: 5 },
    clips: [],
  }

  expect place(request).rect.left == x - 3
}

test "it fails if no permitted side has room" {
  menu = menu_at(300, 0)
  expect place(Request { ..menu, sides: [:top] }) fails NoRoom { .. }
  expect place(Request { ..menu, sides: [] }) fails NoRoom { .. }
  expect place(Request { ..menu, clips: menu.clips + [Rect.at(900, 0, 500, 500)] }) fails NoRoom {
    ..,
  }
}
