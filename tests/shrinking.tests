import popover { Extent, NoRoom, Rect, Request, place, place_or_cover }
import ./helpers { long_list_at, menu_at, reasons_for_failing }

test "a panel takes its last choice of side before it shrinks" {
  placement = place(Request { ..long_list_at(81), sides: [:bottom, :top, :left] })
  expect placement.side == :left and not placement.is_shrunk
}

test "a panel that has to shrink goes where most of it shows" {
  expect place(long_list_at(81)).rect == Rect.at(240, 101, 200, 499)
  expect place(long_list_at(291)).rect == Rect.at(240, 0, 200, 291)
  expect place(long_list_at(291)).is_shrunk
}

test "a tie goes to the preferred side" {
  expect place(long_list_at(290)).side == :bottom
  expect place(Request { ..long_list_at(290), sides: [:top, :bottom] }).side == :top
}

test "a panel that's wider than the screen keeps its height if it can" {
  placement = place(Request { ..menu_at(300, 490), size: Extent { width: 900, height: 100 } })
  expect placement.rect == Rect.at(0, 390, 800, 100) and placement.is_shrunk
}

test "a panel never shrinks below its smallest size" {
  list = long_list_at(290)
  expect place(Request { ..list, min_size: Extent { width: 0, height: 290 } }).rect.height() == 290
  expect place(Request { ..list, min_size: Extent { width: 0, height: 291 } }) fails NoRoom { .. }
}

test "a side that's too narrow loses, even if it would show more" {
  request = Request {
    ..long_list_at(290),
    anchor: Rect.at(190, 290, 600, 20),
    sides: [:left, :bottom],
  }

  expect place(request).side == :left
  expect place(Request { ..request, min_size: Extent { width: 191, height: 0 } }).side == :bottom
}

test "a smallest size that's larger than the panel doesn't make it grow" {
  request = Request { ..menu_at(300, 300), min_size: Extent { width: 900, height: 900 } }
  expect place(request).rect == Rect.at(240, 320, 200, 100)
}

// The anchor is on the screen's bottom edge, so the room below it has no height.
fn any_size_at_the_bottom() -> Request {
  Request { ..menu_at(300, 580), sides: [:bottom], min_size: Extent { width: 0, height: 0 } }
}

test "a panel whose smallest height is 0 is forced, and doesn't vanish" {
  request = any_size_at_the_bottom()
  expect reasons_for_failing(request) == [
    (:top, :not_permitted),
    (:right, :not_permitted),
    (:bottom, :no_room),
    (:left, :not_permitted),
  ]

  placement = place_or_cover(request)
  expect placement.rect == Rect.at(240, 500, 200, 100) and placement.is_forced
}

test "a panel whose smallest width is 0 doesn't vanish either" {
  anchor = Rect.at(720, 290, 80, 20)
  placement = place_or_cover(Request { ..any_size_at_the_bottom(), anchor, sides: [:right] })
  expect placement.rect == Rect.at(600, 250, 200, 100) and placement.is_forced
}

test "a panel that's asked to have no height still has none" {
  request = Request { ..any_size_at_the_bottom(), size: Extent { width: 200, height: 0 } }
  placement = place(request)
  expect placement.rect == Rect.at(240, 600, 200, 0)
  expect not placement.is_shrunk and not placement.is_forced
  expect place_or_cover(request) == placement
}

test "a panel that hasn't been measured yet can be placed" {
  placement = place(Request { ..menu_at(300, 300), size: Extent { width: 0, height: 0 } })
  expect placement.rect == Rect.at(340, 320, 0, 0) and not placement.is_shrunk
}

test "a panel with no width still flips to keep its height" {
  placement = place(Request { ..long_list_at(570), size: Extent { width: 0, height: 500 } })
  expect placement.rect == Rect.at(340, 70, 0, 500)
  expect placement.rejections.any(each => each.side == :bottom and each.reason == :less_room)
}

test "a shrunk panel with no width shows nothing anywhere, so it takes its preferred side" {
  placement = place(Request { ..long_list_at(570), size: Extent { width: 0, height: 900 } })
  expect placement.rect == Rect.at(340, 590, 0, 10)
}
