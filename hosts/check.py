from timeit import repeat

from stet_popover import Extent, Reason, Rect, Request, Side, place, place_or_cover

request = Request(
    anchor=Rect.at(700, 550, 80, 20),
    size=Extent(width=200, height=100),
    clips=[Rect.at(0, 0, 800, 600)],
)
menu = place(request)
assert menu.side == Side.top
assert menu.rect == Rect.at(600, 450, 200, 100)

# Regions are avoided, or else reported.
dropdown = request._replace(anchor=Rect.at(300, 200, 80, 20), sides=[Side.bottom, Side.top])
below = Rect.at(0, 220, 800, 40)
flipped = place(dropdown._replace(avoid=[below]))
assert flipped.side == Side.top and flipped.covered == []
assert Reason.blocked in [each.reason for each in flipped.rejections]
assert place_or_cover(dropdown._replace(avoid=[Rect.at(0, 0, 800, 200), below])).covered == [1]

# A shift can be set on any request, such as a submenu's.
assert place(dropdown._replace(shift=30)).rect == Rect.at(270, 220, 200, 100)
padded = Request.submenu(menu, Rect.at(400, 300, 200, 20), request.size, request.clips)
assert padded.shift == 0
assert place_or_cover(padded._replace(shift=-6)).rect == Rect.at(600, 294, 200, 100)

# A submenu's smallest width follows its size, unless its caller sets one.
phone = [Rect.at(0, 0, 320, 600)]
loading = Request.submenu(menu, Rect.at(10, 100, 200, 20), Extent(width=100, height=100), phone)
loaded = loading._replace(size=Extent(width=250, height=100))
assert place_or_cover(loaded).rect == Rect.at(70, 100, 250, 100)
assert request.min_size == Extent(width=1, height=1)
narrowed = place_or_cover(loaded._replace(min_size=request.min_size))
assert narrowed.rect == Rect.at(210, 100, 110, 100)

# The same slow case as in check.mjs.
crowded = Request(
    anchor=Rect.at(0, 0, 0, 0),
    size=Extent(width=4000, height=4000),
    clips=[],
    avoid=[Rect.at(10 + 9 * at, 2000 - 9 * at, 2, 2) for at in range(200)],
)
seconds = min(repeat(lambda: place_or_cover(crowded), number=1, repeat=100))
assert seconds < 0.010, f"200 regions took {seconds} s"
