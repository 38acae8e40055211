import popover { ArrowSize, Extent, NoRoom, Rect, Request, Side, place, place_or_cover }

const most = 0x7fff_ffff
const least = -0x8000_0000

test "any request gets a panel inside its clips, or four reasons" (request: Request) {
  placement = place_or_cover(request) catch no_room {
    expect no_room.rejections.size == 4
    return
  }

  rect = placement.rect
  for clip in request.clips {
    expect clip.left <= rect.left and rect.right <= clip.right
    expect clip.top <= rect.top and rect.bottom <= clip.bottom
  }
}

test "the largest panel can be placed from each corner of the coordinates" {
  corner = Rect.at(each(least, most), each(least, most), 0, 0)
  request = Request {
    anchor: corner,
    size: Extent { width: most, height: most },
    clips: [],
    gap: most,
    arrow: ArrowSize { width: most, length: 1 },
    corner_radius: most,
  }

  placement = place(request)
  expect not placement.is_shrunk and placement.arrow is none
  expect placement.side == if corner.top == least { Side.bottom } else { Side.top }
}

test "the largest areas can be compared" {
  request = Request {
    anchor: Rect.at(0, 0, 0, 0),
    size: Extent { width: most, height: most },
    clips: [],
    gap: 2,
  }

  previous = place(Request { ..request, sides: [:bottom] })
  expect place(Request { ..request, previous }).side == :bottom
}

test "the largest panel can avoid a region that spans the coordinates" {
  request = Request {
    anchor: Rect.at(0, 0, 0, 0),
    size: Extent { width: most, height: most },
    clips: [],
    sides: [:bottom],
    avoid: [Rect { left: least, top: most - 1, right: most, bottom: most }, Rect.at(0, 1, most, 1)],
  }

  expect place(request).rect == Rect { left: -most, top: 0, right: 0, bottom: most - 1 }
}
