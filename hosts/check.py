from stet_popover import Extent, Rect, Request, Side, place

request = Request(
    anchor=Rect.at(700, 550, 80, 20),
    size=Extent(width=200, height=100),
    clips=[Rect.at(0, 0, 800, 600)],
)
menu = place(request)
assert menu.side == Side.top
assert menu.rect == Rect.at(600, 450, 200, 100)
