import popover { Extent, Placement, Rect, Request, Side, place }
import ./helpers { long_list_at, menu_at, place_by_both, reasons }

// Moves the anchor to each y in turn, and returns the side that the panel takes there.
fn sides_along(request: Request, ys: [Int]) -> List<Side> {
  var previous: Placement? = none, sides = List<Side>()
  for y in ys {
    placement = place(Request { ..request, anchor: Rect.at(300, y, 80, 20), previous })
    sides.push(placement.side)
    previous = placement
  }

  sides
}

test "a panel that has flipped stays flipped until that side runs out of room" {
  expect sides_along(menu_at(0, 0), [480, 481, 480, 100, 99, 100])
    == [:bottom, :top, :top, :top, :bottom, :bottom]
}

test "a previous side that's no longer permitted is given up" {
  previous = place(menu_at(300, 300))
  expect place(Request { ..menu_at(300, 300), sides: [:left], previous }).side == :left
}

test "a shrunk panel moves to a side where it's whole" {
  expect sides_along(long_list_at(0), [290, 500]) == [:bottom, :top]
  request = Request { ..long_list_at(0), size: Extent { width: 200, height: 300 } }
  expect sides_along(request, [280, 299, 300]) == [:bottom, :bottom, :top]
}

test "a shrunk panel doesn't flicker between sides with about the same room" {
  expect sides_along(long_list_at(0), [289, 291, 289, 300]) == [:bottom, :bottom, :bottom, :bottom]
}

test "a shrunk panel moves once another side would show more than twice as much" {
  // On this screen, an anchor at 400 has 400 above it and 200 below.
  request = Request { ..long_list_at(0), clips: [Rect.at(0, 0, 800, 620)] }
  expect sides_along(request, [290, 400, 401, 400, 200, 199])
    == [:bottom, :bottom, :top, :top, :top, :bottom]
}

test "a menu that's taller than the screen keeps a side where it has the screen's full height" {
  request = Request { ..menu_at(300, 0), size: Extent { width: 200, height: 900 } }
  previous = place(Request { ..request, sides: [:left] })
  expect place(Request { ..request, previous }).rect == Rect.at(100, 0, 200, 600)
}

test "a menu that's taller than the screen moves to get the full height, however little it gains" {
  request = Request { ..menu_at(300, 0), size: Extent { width: 200, height: 900 } }
  previous = place(Request { ..request, sides: [:bottom] })
  expect previous.rect.height() == 580
  expect place(Request { ..request, previous }).rect == Rect.at(380, 0, 200, 600)
}

test "a panel flips as its anchor trembles across the point where it's whole on one side" {
  request = Request {
    ..menu_at(160, 80),
    clips: [Rect.at(0, 0, 400, 200)],
    sides: [:bottom, :right],
    min_size: Extent { width: 120, height: 100 },
  }

  first = place_by_both(request)
  expect first.rect == Rect.at(100, 100, 200, 100) and first.side == :bottom

  moved = place_by_both(Request { ..request, anchor: Rect.at(160, 81, 80, 20), previous: first })
  expect moved.rect == Rect.at(240, 41, 160, 100) and moved.side == :right and moved.is_shrunk

  back = place_by_both(Request { ..request, previous: moved })
  expect back.rect == first.rect and reasons(back).has((:right, :less_room))
}
