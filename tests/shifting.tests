import popover { Align, Extent, NoRoom, Point, Rect, Request, Side, place, place_or_cover }
import ./helpers { dropdown, place_by_both, reasons, reasons_for_failing, with_arrow }

test "a shift goes the same way for every alignment" {
  (align, shift, x) =
    each((Align.center, 30, 270), (:center, -30, 210), (:start, -12, 288), (:end, -12, 168))

  expect place_by_both(Request { ..dropdown(shift: shift), align }).rect
    == Rect.at(x, 220, 200, 100)
}

test "a padded submenu is shifted up, as far as the screen allows" {
  (side, row_y, x, y) =
    each((Side.right, 300, 600, 294), (:left, 300, 200, 294), (:right, 2, 600, 0))

  menu = dropdown()
  parent = place(Request { ..menu, sides: [side], shift: 30 })
  request = Request.submenu(parent, Rect.at(400, row_y, 200, 20), menu.size, menu.clips)
  expect request.shift == 0
  expect place_by_both(Request { ..request, shift: -6 }).rect == Rect.at(x, y, 200, 100)
}

test "a panel is shifted first, and then slides to stay in view" {
  (shift, x) = each((0, 600), (-30, 600), (-50, 590))
  placement = place_by_both(Request { ..dropdown(shift: shift), anchor: Rect.at(700, 550, 80, 20) })
  expect placement.rect == Rect.at(x, 450, 200, 100) and placement.side == :top
  expect reasons(placement).has((:bottom, :less_room))
}

test "a shifted panel's arrow aims at the real anchor" {
  placement = place_by_both(with_arrow(dropdown(shift: 30)))
  expect placement.rect == Rect.at(270, 226, 200, 100)
  expect placement.arrow?.offset == 70 and placement.arrow?.tip == Point { x: 340, y: 220 }
}

test "a shift counts from the overhang for the arrow" {
  placement = place_by_both(Request {
    ..with_arrow(dropdown(shift: -10)),
    anchor: Rect.at(300, 200, 16, 16),
    align: :start,
  })

  expect placement.rect == Rect.at(284, 222, 200, 100)
  expect placement.arrow?.offset == 24 and placement.arrow?.tip == Point { x: 308, y: 216 }
}

test "a small shift doesn't cost a caret or an icon its arrow" {
  (width, shift, x, tip_x) = each((0, 1, 286, 300), (16, 12, 302, 316))
  request = Request {
    ..with_arrow(dropdown(shift: shift)),
    anchor: Rect.at(300, 200, width, 16),
    align: :start,
  }

  placement = place_by_both(request)
  expect placement.rect == Rect.at(x, 222, 200, 100)
  expect placement.arrow?.offset == 14 and placement.arrow?.tip == Point { x: tip_x, y: 216 }
}

test "a shift stops at the last spot from which the arrow can point at the anchor" {
  (shift, x, offset, tip_x) =
    each((126, 366, 14, 380), (127, 366, 14, 380), (1000, 366, 14, 380), (-127, 114, 186, 300))

  placement = place_by_both(with_arrow(dropdown(shift: shift)))
  expect placement.rect == Rect.at(x, 226, 200, 100)
  expect placement.arrow?.offset == offset and placement.arrow?.tip == Point { x: tip_x, y: 220 }
}

test "a downward shift stops for the arrow too" {
  placement = place_by_both(Request { ..with_arrow(dropdown(shift: 1000)), sides: [:right] })
  expect placement.rect == Rect.at(386, 206, 200, 100)
  expect placement.arrow?.offset == 14 and placement.arrow?.tip == Point { x: 380, y: 220 }
}

test "a shift goes on to the anchor's corner if the panel's edge can't hold an arrow" {
  (width, x, has_arrow) = each((27, 380, false), (28, 366, true))
  placement = place_by_both(Request {
    ..with_arrow(dropdown(shift: 1000)),
    size: Extent { width, height: 100 },
  })

  expect placement.rect == Rect.at(x, 226, width, 100)
  expect (placement.arrow is not none) == has_arrow
}

test "a region beyond where a shift stops for the arrow isn't in the way" {
  placement = place_by_both(Request {
    ..with_arrow(dropdown(shift: 1000)),
    avoid: [Rect.at(570, 280, 60, 60)],
  })

  expect placement.rect == Rect.at(366, 226, 200, 100) and placement.arrow?.offset == 14
}

test "a panel's usual rectangle is the shifted one" {
  (region_x, shift, x) = each((450, 30, 250), (420, -30, 210))
  request = Request { ..dropdown(shift: shift), avoid: [Rect.at(region_x, 280, 60, 60)] }
  expect place_by_both(request).rect == Rect.at(x, 220, 200, 100)
}

test "of two clear rectangles, a panel takes the nearer to its shifted spot" {
  (shift, x) = each((0, 290), (1, 410))
  request = Request {
    ..dropdown(shift: shift),
    anchor: Rect.at(200, 200, 400, 20),
    size: Extent { width: 100, height: 100 },
    avoid: [Rect.at(390, 250, 20, 20)],
  }

  expect place_by_both(request).rect == Rect.at(x, 220, 100, 100)
}

test "with a region to avoid, a shift can change a panel's side" {
  request = dropdown(avoid: [Rect.at(0, 250, 341, 20)])
  flipped = place_by_both(Request { ..request, shift: 61 })
  expect flipped.rect == Rect.at(301, 100, 200, 100) and flipped.side == :top
  expect reasons(flipped).has((:bottom, :less_room))

  slid = place_by_both(Request { ..request, shift: 62 })
  expect slid.rect == Rect.at(341, 220, 200, 100) and slid.side == :bottom
}

test "a shrunk panel is shifted, and stays put when it's passed back" {
  request = Request { ..dropdown(shift: 30), size: Extent { width: 200, height: 500 } }
  previous = place_by_both(request)
  expect previous.rect == Rect.at(270, 220, 200, 380)
  expect previous.side == :bottom and previous.is_shrunk
  expect place_by_both(Request { ..request, previous }).rect == previous.rect
}

// This panel mustn't shrink, and only has room while its anchor is at the top of the screen.
fn on_a_low_screen(anchor_y: Int, shift: Int) -> Request {
  Request {
    ..dropdown(shift: shift),
    anchor: Rect.at(300, anchor_y, 80, 20),
    clips: [Rect.at(0, 0, 800, 120)],
    min_size: Extent { width: 200, height: 100 },
  }
}

test "a forced panel is shifted" {
  request = on_a_low_screen(50, 30)
  expect reasons_for_failing(request)
    == [(:top, :no_room), (:right, :not_permitted), (:bottom, :no_room), (:left, :not_permitted)]

  placement = place_or_cover(request)
  expect placement.rect == Rect.at(270, 20, 200, 100)
  expect placement.side == :bottom and placement.is_forced
}

test "a forced panel's shift stops at the same spot, though it has no arrow" {
  request = with_arrow(on_a_low_screen(50, 1000))
  expect place(request) fails NoRoom { .. }

  placement = place_or_cover(request)
  expect placement.rect == Rect.at(366, 20, 200, 100) and placement.side == :bottom
  expect placement.is_forced and placement.arrow is none
}

test "with no arrow, a shift stops where the panel meets its anchor at a corner" {
  (shift, x, y) = each(
    (59, 299, 219),
    (61, 301, 220),
    (139, 379, 220),
    (141, 380, 220),
    (1000, 380, 220),
    (0x7fff_ffff, 380, 220),
    (-139, 101, 100),
    (-141, 100, 100),
    (-0x8000_0000, 100, 100),
  )

  expect place_by_both(dropdown(shift: shift)).rect == Rect.at(x, 220, 200, 100)
  expect place_by_both(Request { ..dropdown(shift: shift), sides: [:right] }).rect
    == Rect.at(380, y, 200, 100)
}

test "a panel that already meets a pointer at a corner can only be shifted back" {
  (shift, x) = each((0, 300), (12, 300), (-12, 288))
  pointer = Rect.at(300, 200, 0, 0)
  request = Request { ..dropdown(), anchor: pointer, align: :start, gap: 16, shift }
  expect place_by_both(request).rect == Rect.at(x, 216, 200, 100)
}

test "a panel with a large shift doesn't jump as its anchor scrolls out of view" {
  (anchor_x, anchor_y, x) = each((-79, 200, 1), (-80, 200, 0), (-81, 200, 0), (300, -21, 380))
  request = Request { ..dropdown(shift: 400), anchor: Rect.at(anchor_x, anchor_y, 80, 20) }
  expect place_by_both(request).rect.left == x
}

test "a panel with a large shift doesn't jump as it stops being forced" {
  previous = place_or_cover(on_a_low_screen(1, 300))
  expect previous.is_forced and previous.rect == Rect.at(380, 20, 200, 100)
  expect place_by_both(Request { ..on_a_low_screen(0, 300), previous }).rect == previous.rect
}

test "a shift stops at the same spot for the arrow when the anchor is out of view" {
  request = Request { ..with_arrow(dropdown(shift: 1000)), anchor: Rect.at(300, -50, 80, 20) }
  expect not request.is_anchor_in_view()
  expect place_by_both(request).rect == Rect.at(366, 0, 200, 100)
}
