import popover { Rect, Request }
import ./helpers { menu_at }

test "a caller can tell when the anchor has scrolled away" {
  expect menu_at(300, each(-19, 300, 599)).is_anchor_in_view()
  expect not menu_at(300, each(-21, -20, 600, 601)).is_anchor_in_view()
  expect menu_at(each(-79, 799), 300).is_anchor_in_view()
  expect not menu_at(each(-81, -80, 800, 801), 300).is_anchor_in_view()
}

test "an anchor is in view only if one part of it is inside every clip" {
  // The anchor runs from 300 to 380, so it meets each of these clips.
  clips = [Rect.at(0, 0, 800, 600), Rect.at(0, 0, 320, 600)]
  menu = menu_at(300, 300)
  expect Request { ..menu, clips: clips + [Rect.at(319, 0, 400, 600)] }.is_anchor_in_view()

  apart = Rect.at(each(320, 321), 0, 400, 600)
  expect not Request { ..menu, clips: clips + [apart] }.is_anchor_in_view()
}

test "any one clip can hide the anchor, and with no clips it's in view" {
  (screen, box) = (Rect.at(0, 0, 800, 600), Rect.at(0, 0, 800, 299))
  menu = menu_at(300, 300)
  expect not Request { ..menu, clips: [screen, box] }.is_anchor_in_view()
  expect not Request { ..menu, clips: [box, screen] }.is_anchor_in_view()
  expect Request { ..menu, clips: [] }.is_anchor_in_view()
}

fn is_in_view(anchor: Rect, clip: Rect) -> Bool {
  Request { ..menu_at(0, 0), anchor, clips: [clip] }.is_anchor_in_view()
}

const list_box = Rect.at(0, 100, 200, 200)

test "a row that only touches its list isn't in view" {
  row = each(Rect.at(0, 80, 200, 20), Rect.at(0, 300, 200, 20), Rect.at(200, 150, 50, 20))
  expect not is_in_view(row, list_box)
  expect is_in_view(Rect.at(0, 81, 200, 20), list_box)
}

test "a row in a collapsed box isn't in view" {
  expect not is_in_view(Rect.at(0, each(100, 90), 200, 20), Rect.at(0, 100, 200, 0))
}

test "a pointer or a caret on the edge is in view, unless the caret has scrolled away" {
  expect is_in_view(Rect.at(200, 300, 0, 0), list_box)
  expect is_in_view(Rect.at(200, 150, 0, 20), list_box)
  expect not is_in_view(Rect.at(50, 80, 0, 20), list_box)
}
