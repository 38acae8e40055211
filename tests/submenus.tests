import popover {
  Extent, Length, NoRoom, Placement, Reason, Rect, Request, Side, place, place_or_cover,
}
import ./helpers { menu_at, reasons, reasons_for_failing }

// A submenu of the second row of its parent.
fn submenu_of(parent: Placement) -> Request {
  row = Rect.at(parent.rect.left, parent.rect.top + 20, parent.rect.width(), 20)
  Request.submenu(parent, row, Extent { width: 200, height: 100 }, [Rect.at(0, 0, 800, 600)])
}

fn opened_on(side: Side) -> Placement { place(Request { ..menu_at(420, 300), sides: [side] }) }

fn submenu_on(screen: Rect, row: Rect, width: Length, height: Length) -> Request {
  Request.submenu(opened_on(:bottom), row, Extent { width, height }, [screen])
}

// There's only 10 to spare on each side of this submenu's row.
fn phone_submenu(width: Length, height: Length) -> Request {
  submenu_on(Rect.at(0, 0, 320, 600), Rect.at(10, 100, 300, 20), width, height)
}

test "a dropdown's submenu opens to the right, level with its row" {
  expect place(submenu_of(opened_on(:bottom))).rect == Rect.at(560, 340, 200, 100)
}

test "a cascade turns around only at the edges of the screen" {
  var menu = place(menu_at(460, 0)), lefts = List<Int>()
  for _ in 0..6 {
    menu = place(submenu_of(menu))
    lefts.push(menu.rect.left)
  }

  expect lefts == [600, 400, 200, 0, 200, 400]
}

test "a submenu doesn't follow its parent to a side that isn't permitted" {
  expect place(Request { ..submenu_of(opened_on(:left)), sides: [:right] }).side == :right
}

test "an open submenu keeps its side when its parent turns around" {
  request = submenu_of(opened_on(:left))
  previous = place(Request { ..request, sides: [:right] })
  expect place(request).side == :left
  expect place(Request { ..request, previous }).side == :right
}

test "a submenu that's taller than the screen still follows its parent" {
  request = Request { ..submenu_of(opened_on(:left)), size: Extent { width: 200, height: 900 } }
  expect place(request).rect == Rect.at(20, 0, 200, 600)
}

test "a submenu that's too wide for both sides overlaps its parent" {
  request = phone_submenu(200, 100)
  expect_no_room_on_either_side(request)

  placement = place_or_cover(request)
  expect placement.rect == Rect.at(120, 100, 200, 100) and placement.side == :right
  expect placement.is_forced and not placement.is_shrunk
}

test "a submenu overlaps its parent from the roomier side" {
  placement =
    place_or_cover(submenu_on(Rect.at(0, 0, 375, 667), Rect.at(60, 200, 280, 40), 240, 200))
  expect placement.rect == Rect.at(0, 200, 240, 200) and placement.side == :left
  expect placement.is_forced and not placement.is_shrunk
}

test "a submenu that's larger than the screen fills it" {
  placement = place_or_cover(phone_submenu(400, 900))
  expect placement.rect == Rect.at(0, 0, 320, 600) and placement.side == :right
  expect placement.is_forced and placement.is_shrunk
}

test "a submenu that's only too tall is shortened, and not forced" {
  placement = place(submenu_on(Rect.at(0, 0, 800, 600), Rect.at(300, 100, 200, 20), 200, 900))
  expect placement.rect == Rect.at(500, 0, 200, 600) and placement.side == :right
  expect placement.is_shrunk and not placement.is_forced
}

fn answer_to(request: Request) -> Text {
  "{place_or_cover(request)}" catch no_room { "{no_room}" }
}

test "a submenu's smallest width is its own or the visible area's, and at least 1" {
  screen = Rect.at(0, 0, 320, 600)
  cases: List<(Length, List<Rect>, Length)> = [
    (200, [screen], 200),
    (400, [screen], 320),
    (400, [], 400),
    (200, [screen, Rect.at(170, 0, 320, 600)], 150),
    (0, [screen], 1),
    (200, [screen, Rect.at(320, 0, 320, 600)], 1),
    (200, [screen, Rect.at(321, 0, 320, 600)], 1),
  ]

  (width, clips, smallest) = each(cases)

  // This leaves just enough room on the left of the row, or 1 too little.
  row = Rect.at((clips.last()?.left else 0) + smallest - each(0, 1), 100, 400, 20)
  request = Request.submenu(opened_on(:bottom), row, Extent { width, height: 100 }, clips)
  expect request.min_size is none
  expect answer_to(request)
    == answer_to(Request { ..request, min_size: Extent { width: smallest, height: 1 } })
}

test "a submenu's smallest height is 1" {
  row = Rect.at(10, 0, 200, 20)
  expect place(submenu_on(Rect.at(0, 0, 800, 1), row, 200, 100)).rect == Rect.at(210, 0, 200, 1)
  expect place_or_cover(submenu_on(Rect.at(0, 0, 800, 0), row, 200, 100)) fails NoRoom { .. }
}

test "any other request's smallest size is 1 by 1, even if it has a parent" {
  Request { anchor, size, clips, sides, parent, .. } = phone_submenu(200, 100)
  request = Request { anchor, size, clips, sides, parent }
  expect request.min_size == Extent { width: 1, height: 1 }
  expect place(request).rect.width() == 10
}

test "a caller can still let a submenu be narrowed" {
  request = Request { ..phone_submenu(200, 100), min_size: Extent { width: 1, height: 1 } }
  expect place(request).rect == Rect.at(310, 100, 10, 100)
  expect place_or_cover(request) == place(request)
}

test "a submenu that's given a smallest height covers regions before it's a sliver" {
  request = Request {
    ..submenu_on(Rect.at(0, 0, 800, 600), Rect.at(400, 300, 200, 20), 200, 100),
    avoid: [Rect.at(0, 0, 800, 305), Rect.at(0, 315, 800, 300)],
  }

  sliver = place_or_cover(request)
  expect sliver.rect == Rect.at(600, 305, 200, 10) and sliver.is_shrunk

  whole = place_or_cover(Request { ..request, min_size: Extent { width: 200, height: 40 } })
  expect whole.rect == Rect.at(600, 300, 200, 100) and whole.covered == [0, 1]
}

test "on a narrower screen, the smallest width to give a submenu is the screen's" {
  request = phone_submenu(400, 100)
  filled = place_or_cover(Request { ..request, min_size: Extent { width: 320, height: 40 } })
  expect filled.rect == Rect.at(0, 100, 320, 100) and filled.is_forced and filled.is_shrunk

  sliver = place_or_cover(Request { ..request, min_size: Extent { width: 1, height: 40 } })
  expect sliver.rect == Rect.at(310, 100, 10, 100)

  too_wide = Request { ..request, min_size: Extent { width: 400, height: 40 } }
  expect place_or_cover(too_wide) fails NoRoom { .. }
}

// This was made before its items had loaded. There's 110 to the right of its row, and 10 to the
// left.
fn loading_submenu() -> Request {
  submenu_on(Rect.at(0, 0, 320, 600), Rect.at(10, 100, 200, 20), 100, 100)
}

fn expect_no_room_on_either_side(request: Request) {
  expect reasons_for_failing(request)
    == [(:top, :not_permitted), (:right, :no_room), (:bottom, :not_permitted), (:left, :no_room)]
}

test "a submenu whose size is changed isn't narrowed" {
  request = Request { ..loading_submenu(), size: Extent { width: 250, height: 100 } }
  placement = place_or_cover(request)
  expect placement.rect == Rect.at(70, 100, 250, 100) and placement.side == :right
  expect placement.is_forced and not placement.is_shrunk
  expect_no_room_on_either_side(request)
}

test "a submenu that's given a narrower clip still opens" {
  request = Request { ..loading_submenu(), clips: [Rect.at(0, 0, 99, 600)] }
  placement = place_or_cover(request)
  expect placement.rect == Rect.at(0, 100, 99, 100) and placement.side == :left
  expect placement.is_forced and placement.is_shrunk
  expect_no_room_on_either_side(request)
}

test "a submenu whose size is changed keeps to a smallest size that its caller sets" {
  (width, height, reason) = each((1, 1, Reason.less_room), (105, 20, :no_room), (100, 1, :no_room))
  request = Request {
    ..loading_submenu(),
    size: Extent { width: 250, height: 100 },
    min_size: Extent { width, height },
  }

  placement = place(request)
  expect placement.rect == Rect.at(210, 100, 110, 100) and placement.side == :right
  expect placement.is_shrunk and reasons(placement).has((:left, reason))
  expect place_or_cover(request) == placement
}

test "a dropdown's submenu opens beside its row, though it could open downward as a last resort" {
  placement = place(Request { ..submenu_of(opened_on(:bottom)), sides: [:right, :left, :bottom] })
  expect placement.rect == Rect.at(560, 340, 200, 100) and placement.side == :right
  expect reasons(placement)
    == [(:top, :not_permitted), (:bottom, :less_preferred), (:left, :less_preferred)]
}

test "a dropdown doesn't break a tie for its forced submenu" {
  // The row fills the screen, so no side has any room.
  screen = Rect.at(0, 0, 320, 600)
  request = Request { ..submenu_on(screen, screen, 200, 100), sides: [:right, :left, :bottom] }
  expect place_or_cover(request).side == :right and place_or_cover(request).is_forced
}

test "a submenu that prefers the top or bottom follows its parent up" {
  request = Request { ..submenu_of(opened_on(:bottom)), parent: opened_on(:top) }
  placement = place(Request { ..request, sides: [:bottom, :top] })
  expect placement.rect == Rect.at(360, 240, 200, 100) and placement.side == :top
  expect reasons(placement).has((:bottom, :followed_parent))
}

test "a parent on the left is followed, whatever its submenu prefers" {
  request = Request { ..submenu_of(opened_on(:bottom)), parent: opened_on(:left) }
  placement = place(Request { ..request, sides: [:bottom, :top, :right, :left] })
  expect placement.rect == Rect.at(160, 340, 200, 100) and placement.side == :left
}

test "a submenu that's allowed to shrink takes the roomier side over its parent's" {
  request = Request {
    ..submenu_of(opened_on(:right)),
    anchor: Rect.at(151, 100, 200, 20),
    clips: [Rect.at(0, 0, 501, 600)],
    min_size: Extent { width: 1, height: 1 },
  }

  expect place(request).rect == Rect.at(0, 100, 151, 100)
}
