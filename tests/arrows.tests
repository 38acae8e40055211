import popover { Arrow, ArrowSize, Extent, Point, Rect, Request, Side, place }
import ./helpers { dropdown, menu_at, place_by_both, reasons, with_arrow }

fn tooltip_for(anchor: Rect) -> Request { with_arrow(Request { ..menu_at(0, 0), anchor, gap: 2 }) }

test "the arrow points at the middle of the anchor, from a gap away" {
  (side, rect, arrow) = each(
    (Side.top, Rect.at(240, 192, 200, 100), Arrow { offset: 100, tip: Point { x: 340, y: 298 } }),
    (Side.right, Rect.at(388, 260, 200, 100), Arrow { offset: 50, tip: Point { x: 382, y: 310 } }),
    (
      Side.bottom,
      Rect.at(240, 328, 200, 100),
      Arrow { offset: 100, tip: Point { x: 340, y: 322 } },
    ),
    (Side.left, Rect.at(92, 260, 200, 100), Arrow { offset: 50, tip: Point { x: 298, y: 310 } }),
  )

  placement = place(Request { ..tooltip_for(Rect.at(300, 300, 80, 20)), sides: [side] })
  expect placement.rect == rect and placement.arrow == arrow
}

test "there's no arrow unless one is asked for" { expect place(menu_at(300, 300)).arrow is none }

test "a side needs room for the arrow too" {
  expect place(tooltip_for(Rect.at(300, 472, 80, 20))).side == :bottom
  expect place(tooltip_for(Rect.at(300, 473, 80, 20))).side == :top
}

test "the arrow stays with the anchor when the panel slides" {
  expect place(tooltip_for(Rect.at(0, 300, 80, 20))).arrow?.offset == 40
  expect place(tooltip_for(Rect.at(720, 300, 80, 20))).arrow?.offset == 160
}

test "the arrow points at what's left of an anchor that's partly out of view" {
  expect place(tooltip_for(Rect.at(-40, 300, 80, 20))).arrow?.tip.x == 20
}

test "the arrow stops short of a corner, and is left out once it would miss the anchor" {
  expect place(tooltip_for(Rect.at(0, 300, 14, 20))).arrow?.offset == 14
  expect place(tooltip_for(Rect.at(786, 300, 14, 20))).arrow?.offset == 186

  placement = place(tooltip_for(Rect.at(0, 300, 13, 20)))
  expect placement.arrow is none and placement.rect == Rect.at(0, 328, 200, 100)
}

test "an arrow of odd width doesn't touch the corner" {
  request = Request {
    ..tooltip_for(Rect.at(0, 300, 20, 20)),
    arrow: ArrowSize { width: 13, length: 6 },
  }

  expect place(request).arrow?.offset == 15
}

test "a panel overhangs a small anchor so that its arrow can reach" {
  request = tooltip_for(Rect.at(300, 300, 10, 10))
  at_start = place(Request { ..request, align: :start })
  at_end = place(Request { ..request, align: :end })
  expect at_start.rect.left == 291 and at_start.arrow?.tip.x == 305
  expect at_end.rect.right == 319 and at_end.arrow?.tip.x == 305
}

test "a panel that's too small for an arrow has none, and lines up as usual" {
  request = Request { ..tooltip_for(Rect.at(300, 300, 10, 10)), align: :start }
  placement = place(Request { ..request, size: Extent { width: 27, height: 20 } })
  expect placement.arrow is none and placement.rect.left == 300
  expect place(Request { ..request, size: Extent { width: 28, height: 20 } }).arrow?.offset == 14
}

test "the arrow sticks out of view, toward an anchor that has scrolled away" {
  placement = place_by_both(Request { ..with_arrow(dropdown()), anchor: Rect.at(300, -50, 80, 20) })
  expect placement.rect == Rect.at(240, 0, 200, 100) and placement.side == :bottom
  expect placement.arrow == Arrow { offset: 100, tip: Point { x: 340, y: -6 } }
}

test "sliding clear of a region can cost a panel its arrow" {
  icon = Request { ..with_arrow(dropdown()), anchor: Rect.at(300, 200, 16, 16) }
  kept = place_by_both(Request { ..icon, avoid: [Rect.at(0, 250, 302, 20)] })
  expect kept.rect == Rect.at(302, 222, 200, 100) and kept.arrow?.offset == 14

  lost = place_by_both(Request { ..icon, avoid: [Rect.at(0, 250, 303, 20)] })
  expect lost.rect == Rect.at(303, 222, 200, 100) and lost.arrow is none
}

test "a panel doesn't change sides to keep its arrow" {
  icon = Request { ..with_arrow(dropdown()), anchor: Rect.at(0, 200, 12, 12) }
  below = place_by_both(Request { ..icon, sides: [:bottom, :right] })
  expect below.rect == Rect.at(0, 218, 200, 100) and below.side == :bottom
  expect below.arrow is none and reasons(below).has((:right, :less_preferred))

  beside = place_by_both(Request { ..icon, sides: [:right] })
  expect beside.rect == Rect.at(18, 156, 200, 100) and beside.arrow?.offset == 50
}
