import popover { Rect, Request, place_or_cover }
import ./helpers { menu_at }

// With nothing to avoid, this gives (240, 220, 200, 100), on the bottom.
fn dropdown(avoid: [Rect]) -> Request {
  Request { ..menu_at(300, 200), sides: [:bottom, :top], avoid }
}

test "a panel that has to cover regions lists them in order, but not one that holds its anchor" {
  request = dropdown([
    Rect.at(0, 0, 800, 110),
    Rect.at(0, 280, 800, 320),
    Rect.at(0, 190, 800, 40),
    Rect.at(400, 300, 60, 60),
  ])

  expect place_or_cover(Request { ..request, min_size: request.size }).covered == [1, 3]
}

test "a forced panel lists the regions that it covers too" {
  screen = Rect.at(0, 0, 800, 600)
  (button, touching, line) =
    (Rect.at(450, 550, 90, 20), Rect.at(500, 500, 50, 50), Rect.at(0, 550, 800, 0))

  placement =
    place_or_cover(Request { ..dropdown([button, screen, touching, line, button]), anchor: screen })

  expect placement.is_forced and placement.rect == Rect.at(300, 500, 200, 100)
  expect placement.covered == [0, 4]
}
