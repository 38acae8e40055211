import popover { Extent, NoRoom, Rect, Request, Side, place, place_or_cover }
import ./helpers { long_list_at, menu_at, small_arrow }

// This list mustn't shrink, and in the middle of the screen it has room on neither side.
fn rigid_list_at(y: Int) -> Request {
  list = long_list_at(y)
  Request { ..list, min_size: list.size }
}

test "the anchor isn't covered while there's room, even for a shrunk panel" {
  request = each(menu_at(300, 300), long_list_at(290))
  expect place_or_cover(request) == place(request) and not place(request).is_forced
}

test "with no room, the panel slides in from the side where it covers least" {
  expect place_or_cover(rigid_list_at(280)).rect == Rect.at(240, 100, 200, 500)
  expect place_or_cover(rigid_list_at(300)).rect == Rect.at(240, 0, 200, 500)
}

test "a forced panel says so, has no arrow, and explains the other sides" {
  request = Request { ..rigid_list_at(280), arrow: small_arrow }
  placement = place_or_cover(request)
  expect placement.is_forced and not placement.is_shrunk and placement.arrow is none
  expect placement.rejections.map(each => "{each}")
    == ["top: no room", "right: not permitted", "left: not permitted"]
}

test "a forced panel keeps its previous side" {
  previous = place_or_cover(rigid_list_at(280))
  expect place_or_cover(Request { ..rigid_list_at(300), previous }).rect == previous.rect
}

test "an anchor that fills the screen still gets its panel" {
  screen = Rect.at(0, 0, 800, 600)
  request = Request { anchor: screen, size: Extent { width: 900, height: 100 }, clips: [screen] }
  expect place(request) fails NoRoom { .. }
  expect place_or_cover(request).rect == Rect.at(0, 500, 800, 100)
  expect place_or_cover(request).is_shrunk
}

test "it fails if covering the anchor wouldn't help" {
  list = rigid_list_at(280)
  expect place_or_cover(Request { ..list, clips: [Rect.at(0, 0, 800, 499)] }) fails NoRoom { .. }
  expect place_or_cover(Request { ..list, sides: [] }) fails NoRoom { .. }
}

test "a shrunk panel regains its size at the moment that it's forced" {
  min_size = Extent { width: 200, height: 300 }
  previous = place_or_cover(Request { ..long_list_at(280), min_size })
  forced = place_or_cover(Request { ..long_list_at(281), min_size, previous })
  expect previous.rect == Rect.at(240, 300, 200, 300) and not previous.is_forced
  expect forced.rect == Rect.at(240, 100, 200, 500) and forced.is_forced
}

test "a forced panel uses the space for its gap and arrow before it covers its anchor" {
  // There's 34 above the anchor, which holds the panel but not the 12 between them as well.
  size = Extent { width: 300, height: 30 }
  request = Request {
    anchor: Rect.at(0, 34, 560, 566),
    size,
    min_size: size,
    clips: [Rect.at(0, 0, 800, 600)],
    sides: [:top, :right],
    gap: 6,
    arrow: small_arrow,
  }

  placement = place_or_cover(request)
  expect placement.rect == Rect.at(130, 0, 300, 30) and placement.is_forced
}

test "a one-line hint takes the only row that its anchor leaves free" {
  request = Request {
    anchor: Rect.at(0, 1, 80, 23),
    size: Extent { width: 20, height: 1 },
    clips: [Rect.at(0, 0, 80, 24)],
    gap: 1,
  }

  expect place_or_cover(request).rect == Rect.at(30, 0, 20, 1)
}

test "a forced panel leaves its previous side to uncover its anchor, and doesn't flicker back" {
  var previous = place_or_cover(rigid_list_at(280)), sides = List<Side>()
  for y in [499, 500, 499, 500] {
    previous = place_or_cover(Request { ..rigid_list_at(y), gap: 6, previous })
    sides.push(previous.side)
  }

  expect sides == [:bottom, :top, :top, :top]
}
