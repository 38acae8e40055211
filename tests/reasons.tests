import popover { Reason, Rect, Rejection, Request, place }
import ./helpers { long_list_at, menu_at, reasons }

test "each other side is given its own reason" {
  placement = place(Request { ..menu_at(720, 550), sides: [:right, :bottom, :top, :left] })
  expect placement.side == :top
  expect reasons(placement) == [(:right, :no_room), (:bottom, :less_room), (:left, :less_preferred)]
}

test "a rejection says what room the side had" {
  placement = place(Request { ..menu_at(720, 550), gap: 5 })
  expect placement.rejections.map(each => each.room)
    == [none, Rect.at(0, 575, 800, 25), Rect.at(0, 0, 715, 600)]
}

test "a side can lose to the previous one, or to the parent's" {
  request = Request { ..menu_at(300, 300), sides: [:right, :left] }
  on_left = place(Request { ..request, sides: [:left] })
  expect reasons(place(Request { ..request, previous: on_left }))
    == [(:top, :not_permitted), (:right, :kept_previous), (:bottom, :not_permitted)]
  expect reasons(place(Request { ..request, parent: on_left })).has((:right, :followed_parent))
}

test "a roomier side loses to a shrunk panel's previous one" {
  previous = place(long_list_at(280))
  expect reasons(previous).has((:top, :less_room))
  expect reasons(place(Request { ..long_list_at(300), previous })).has((:top, :kept_previous))
}

test "a side that's listed twice is reported once" {
  placement = place(Request { ..menu_at(300, 300), sides: [:top, :left, :top, :left] })
  expect reasons(placement)
    == [(:right, :not_permitted), (:bottom, :not_permitted), (:left, :less_preferred)]
}

test "a failure explains all four sides" {
  message = "{place(Request { ..menu_at(0, 0), sides: [:top, :left] }).side}" catch e { "{e}" }
  expect message
    == "can't place the panel (top: no room, right: not permitted, bottom: not permitted, left: no room)"
}

test "each reason is put in words" {
  (reason, words) = each(
    (Reason.not_permitted, "not permitted"),
    (Reason.no_room, "no room"),
    (Reason.blocked, "blocked by a region to avoid"),
    (Reason.less_room, "the panel would be smaller"),
    (Reason.kept_previous, "the panel kept its previous side"),
    (Reason.followed_parent, "the panel followed its parent"),
    (Reason.less_preferred, "another side is preferred"),
  )

  rejection = Rejection { side: :top, reason, room: none }
  expect "{rejection}" == "top: {words}"
}
