import popover { Extent, Placement, Rect, Request, Side, place, place_or_cover }
import ./helpers { dropdown, place_by_both, reasons, reasons_for_failing, small_arrow, with_arrow }

test "a panel slides before it flips, and its arrow stays with the anchor" {
  request = dropdown(avoid: [Rect.at(420, 280, 60, 60)])
  plain = place_by_both(request)
  expect plain.rect == Rect.at(220, 220, 200, 100) and plain.side == :bottom
  expect reasons(plain).has((:top, :less_preferred))

  pointed = place_by_both(with_arrow(request))
  expect pointed.rect == Rect.at(220, 226, 200, 100) and pointed.arrow?.offset == 120
}

test "a region that only touches the panel, or has no area, doesn't move it" {
  expect place_by_both(dropdown(avoid: [Rect.at(440, 280, 60, 60), Rect.at(300, 250, 50, 0)])).rect
    == Rect.at(240, 220, 200, 100)
}

test "a panel slides only while it faces half as much of its anchor" {
  slid = place_by_both(dropdown(avoid: [Rect.at(0, 250, 340, 20)]))
  expect slid.rect == Rect.at(340, 220, 200, 100) and slid.side == :bottom

  request = dropdown(avoid: [Rect.at(0, 250, 341, 20)])
  flipped = place_by_both(request)
  expect flipped.rect == Rect.at(240, 100, 200, 100) and flipped.side == :top
  expect reasons(flipped).has((:bottom, :less_room))

  tall = place_by_both(Request { ..request, min_size: Extent { width: 200, height: 50 } })
  expect tall.rejections.any(each => {
    each.side == :bottom and each.reason == :blocked and each.room == Rect.at(0, 220, 800, 380)
  })
}

test "a panel shrinks to the largest area, and then the widest" {
  request = Request { ..dropdown(), sides: [:bottom] }
  left = Rect.at(0, 270, 290, 10)
  wide = place_by_both(Request { ..request, avoid: [left, Rect.at(390, 270, 410, 10)] })
  expect wide.rect == Rect.at(240, 220, 200, 50) and wide.is_shrunk

  tall = place_by_both(Request { ..request, avoid: [left, Rect.at(391, 270, 409, 10)] })
  expect tall.rect == Rect.at(290, 220, 101, 100) and tall.is_shrunk
}

test "a panel slides the shorter way, or else to the left" {
  (region_x, x) = each((390, 290), (389, 409))
  request = Request {
    ..dropdown(avoid: [Rect.at(region_x, 250, 20, 20)]),
    anchor: Rect.at(200, 200, 400, 20),
    size: Extent { width: 100, height: 100 },
  }

  expect place_by_both(request).rect == Rect.at(x, 220, 100, 100)
}

test "sides are compared by the sizes that the regions leave" {
  (below, above) = (Rect.at(0, 280, 800, 320), Rect.at(0, 0, 800, 110))
  fresh = place_by_both(dropdown(avoid: [below, above]))
  expect fresh.rect == Rect.at(240, 110, 200, 90) and fresh.side == :top and fresh.is_shrunk

  previous = place(dropdown())
  kept = place_by_both(Request { ..dropdown(avoid: [below, above]), previous })
  expect kept.rect == Rect.at(240, 220, 200, 60) and kept.is_shrunk
  expect reasons(kept).has((:top, :kept_previous))

  whole = place_by_both(Request { ..dropdown(avoid: [below]), previous })
  expect whole.rect == Rect.at(240, 100, 200, 100) and whole.side == :top
}

test "when every side is blocked, one call fails and the other says what it covers" {
  avoid = [
    Rect.at(0, 0, 800, 110),
    Rect.at(0, 280, 800, 320),
    Rect.at(0, 190, 800, 40),
    Rect.at(400, 300, 60, 60),
  ]

  request = Request { ..dropdown(avoid), min_size: Extent { width: 200, height: 100 } }
  expect reasons_for_failing(request)
    == [(:top, :blocked), (:right, :not_permitted), (:bottom, :blocked), (:left, :not_permitted)]

  placement = place_or_cover(request)
  expect placement.rect == Rect.at(240, 220, 200, 100) and placement.side == :bottom
  expect not placement.is_shrunk and not placement.is_forced and placement.covered == [1, 3]
  expect reasons(placement).has((:top, :less_preferred))
}

test "a region that holds the anchor is ignored" {
  expect place_by_both(dropdown(avoid: [Rect.at(0, 190, 800, 40)])).rect
    == Rect.at(240, 220, 200, 100)
}

test "one region that can't be avoided makes a panel give up on them all" {
  button = Rect.at(420, 280, 60, 60)
  held = Request { ..dropdown(avoid: [Rect.at(0, 190, 800, 40), button]), sides: [:bottom] }
  expect place_by_both(held).rect == Rect.at(220, 220, 200, 100)

  // The anchor sticks out of this toolbar by 1, so the toolbar counts.
  request = Request { ..held, avoid: [Rect.at(301, 190, 400, 40), button] }
  expect reasons_for_failing(request) is some(given) and given.has((:bottom, :blocked))

  placement = place_or_cover(request)
  expect placement.rect == Rect.at(240, 220, 200, 100) and placement.covered == [0, 1]
}

test "a panel may slide until it meets a pointer at a corner" {
  request = Request {
    ..dropdown(avoid: [Rect.at(340, 250, 100, 20)]),
    anchor: Rect.at(340, 220, 0, 0),
  }

  placement = place_by_both(request)
  expect placement.rect == Rect.at(140, 220, 200, 100) and placement.side == :bottom
}

test "a submenu slides past an earlier menu, or turns around if that blocks it" {
  menu = Rect.at(400, 200, 200, 200)
  parent = Placement { ..place(dropdown()), rect: menu, side: :left }
  size = Extent { width: 200, height: 100 }
  request = Request.submenu(parent, Rect.at(400, 300, 200, 20), size, [Rect.at(0, 0, 800, 600)])

  slid = place_by_both(Request { ..request, avoid: [menu, Rect.at(200, 100, 200, 210)] })
  expect slid.rect == Rect.at(200, 310, 200, 100) and slid.side == :left
  expect reasons(slid).has((:right, :followed_parent))

  turned = place_by_both(Request { ..request, avoid: [menu, Rect.at(200, 100, 200, 211)] })
  expect turned.rect == Rect.at(600, 300, 200, 100) and turned.side == :right
  expect reasons(turned).has((:left, :blocked))
}

test "a forced panel lists the regions that it covers too" {
  screen = Rect.at(0, 0, 800, 600)
  (button, touching, line) =
    (Rect.at(450, 550, 90, 20), Rect.at(500, 500, 50, 50), Rect.at(0, 550, 800, 0))

  placement = place_or_cover(Request {
    ..dropdown(avoid: [button, screen, touching, line, button]),
    anchor: screen,
  })

  expect placement.is_forced and placement.rect == Rect.at(300, 500, 200, 100)
  expect placement.covered == [0, 4]
}

test "half of an odd facing length is rounded up" {
  (region_width, side) = each((340, Side.bottom), (341, Side.top))
  request = Request {
    ..dropdown(avoid: [Rect.at(0, 250, region_width, 20)]),
    anchor: Rect.at(300, 200, 81, 20),
  }

  expect place_by_both(request).side == side
}

test "a panel that doesn't face its anchor may slide the whole length of its side" {
  request = Request {
    ..dropdown(avoid: [Rect.at(0, 220, 600, 20)]),
    anchor: Rect.at(-100, 200, 80, 20),
  }

  expect place_by_both(request).rect == Rect.at(600, 220, 200, 100)
}

test "a panel whose smallest height is 0 covers a region, and doesn't vanish" {
  request = Request {
    ..dropdown(avoid: [Rect.at(0, 220, 800, 40)]),
    sides: [:bottom],
    min_size: Extent { width: each(200, 0), height: each(0, 1) },
  }

  expect reasons_for_failing(request) == [
    (:top, :not_permitted),
    (:right, :not_permitted),
    (:bottom, :blocked),
    (:left, :not_permitted),
  ]

  placement = place_or_cover(request)
  expect placement.rect == Rect.at(240, 220, 200, 100) and placement.covered == [0]
}

test "a region may be under the gap and the arrow" {
  request = Request { ..dropdown(avoid: [Rect.at(0, 220, 800, 10)]), gap: 4, arrow: small_arrow }
  expect place_by_both(request).rect == Rect.at(240, 230, 200, 100)
}
