# popover
This package decides where a tooltip, a dropdown or a submenu goes, so that it can be read even at the edge of the screen. You give it the size of that *panel*, and the rectangle that the panel opens from, which is its *anchor*. It flips the panel to another side of the anchor, slides it along that side, and shrinks it as a last resort. It holds the panel steady while the anchor moves, and can keep it off toolbars and other panels.

It only does the geometry, so it suits a web page, a canvas, a game or a terminal. Coordinates are whole numbers, and y grows downward.

## Placing a panel
Add the package to a Stet program with `stet add PATH/TO/THIS/FOLDER ui/popover`. Then describe your panel in a `Request`, and pass that to `place`.

```stet
import ui/popover { ArrowSize, Extent, Rect, Request }

fn main() {
  request = Request {
    anchor: Rect.at(700, 550, 80, 20),
    size: Extent { width: 200, height: 100 },
    min_size: Extent { width: 120, height: 60 },
    clips: [Rect.at(0, 0, 800, 600)],
    sides: [:bottom, :top],
    arrow: ArrowSize { width: 12, length: 6 },
    corner_radius: 8,
  }

  // There's no room below this anchor, so the menu flips up, and slides left to stay on the screen.
  menu = popover.place(request)
  Console.print("{menu.side.name} at {menu.rect.left}, {menu.rect.top}")  // top at 600, 444
  if menu.arrow is some(arrow) { Console.print("arrow at {arrow.offset}") }  // arrow at 140
  Console.print("{menu.rejections[1]}")  // bottom: no room

  // When the anchor moves, pass the last placement. There's room below now, but the menu stays.
  moved = popover.place(Request { ..request, anchor: Rect.at(700, 300, 80, 20), previous: menu })
  Console.print(moved.side.name)  // top
}
```

| A `Request` has | Default | Meaning |
|-|-|-|
| `anchor`, `size` | | The anchor's rectangle, and the size that the panel would like. |
| `clips` | | The rectangles that clip the panel, such as the screen. The *visible area* is what they all have in common. For a margin, pass a smaller one. |
| `sides` | bottom, top, right, left | The permitted sides, most preferred first. |
| `align` | `:center` | `:start` lines up the left or top edges instead, and `:end` the right or bottom ones. A panel with an arrow overhangs a small anchor, so that the arrow can reach its middle. |
| `gap` | 0 | The space between the anchor and the panel, or its arrow's tip. |
| `arrow`, `corner_radius` | none, 0 | The arrow's width and length, and the radius of the corners that it stays off. |
| `min_size` | 1 by 1 | The smallest that the panel can be read at. Set this, or it can shrink to a sliver. Set it to `size` to forbid shrinking. A width or height of 0 counts as 1. |
| `previous`, `parent` | none | This panel's last placement, and its parent menu's. |
| `shift` | 0 | How far to [move the panel along its side](#shifting-a-panel). |
| `avoid` | none | The [regions that the panel should stay off](#avoiding-regions). |

You get back a `Placement`, with the panel's `rect` and `side`, and its `arrow`, which has a `tip` and an `offset` along the panel's edge. The arrow is left out if it can't both point at the anchor and stay off the corners. Its `rejections` say why each of the other three sides lost, and what room each had. If `is_shrunk` is set and the panel's text wraps, measure it at its new width and place it again.

`place` fails with `NoRoom` if no permitted side has room, and that says why each side lost too. If the panel has to open anyway, call `place_or_cover`. That first gives up avoiding regions. If there's still no room, it slides the panel toward or over its anchor, and sets `is_forced`. It fails only if the visible area can't hold the panel at its smallest, or `sides` is empty.

A panel stays in view when its anchor scrolls away, so use `request.is_anchor_in_view()` to tell when to hide it. A row that only touches the visible area isn't in view, but a pointer or a caret on its edge is.

For JavaScript, build the package with `stet build --lib js popover.stet -o dist/js`, and for Python, with `--lib python`. hosts/ has a caller in each. To see some panels drawn in the terminal, run `stet run demo/main.stet`.

## How a side is chosen
A side *has room* if it can hold the panel's smallest size in view, beyond the gap and the arrow. A panel is at *full size* if it's whole, or only cut down to the visible area.

1. Of the permitted sides where the panel fits at full size, it takes its previous side, or else its parent's, or else the first in `sides`.
2. If there are none, it shrinks, on the side with room where the most of it shows. Its previous side counts double, so that it doesn't flicker, and a tie is broken in the order above.
3. If no side has room, `place_or_cover` forces it, at full size and with no arrow. It prefers the sides where it can still miss its anchor, by giving up the gap and the arrow's length. Then it prefers its previous side, and then the one with room for the most of it.

## Submenus
A submenu's anchor is a row of its parent. `Request.submenu` makes a request that opens level with that row, to the left if the parent did, and otherwise to the right. It turns around at the screen's edge. Place it by `place_or_cover`, since neither side may be wide enough.

```stet
import ui/popover { Extent, Rect, Request }

fn main() {
  screen = Rect.at(0, 0, 800, 600)
  size = Extent { width: 200, height: 100 }
  menu = popover.place(Request { anchor: Rect.at(460, 274, 80, 20), size, clips: [screen] })

  request = Request.submenu(menu, Rect.at(400, 300, 200, 20), size, [screen])
  submenu = popover.place_or_cover(request)
  Console.print("{submenu.side.name} at {submenu.rect.top}")  // right at 300

  // If your menus have 6 of padding above their first row, this lines up the rows.
  Console.print("{popover.place_or_cover(Request { ..request, shift: -6 }).rect.top}")  // 294

  // Between these banners it would shrink to a height of 10, unless it's given a smallest size.
  avoid = [Rect.at(0, 0, 800, 305), Rect.at(0, 315, 800, 300)]
  min_size = Extent { width: min(size.width, screen.width()), height: 40 }
  readable = popover.place_or_cover(Request { ..request, avoid, min_size })
  Console.print("{readable.rect.height()} high, over {readable.covered}")  // 100 high, over [0, 1]
}
```

Narrowing a menu cuts off its labels, so a submenu's `min_size` is none, which is `null` in JavaScript and `None` in Python. Its smallest width is then worked out on each call, as its own or the visible area's, whichever is less. So you can change its size or clips, as when its items load.

Its smallest height is only 1, though. To keep a row or two showing, as you should if you give it regions to avoid, set a `min_size` of your own, which needs a width too. **Give the submenu's width or the visible area's, whichever is less.** A width of 1 would let it become a sliver, and its own width would keep it shut on a narrower screen. You then have to keep that width up to date whenever you change its size or clips.

A parent on the top or bottom is ignored, unless the first of `sides` is the top or bottom too. So a dropdown's submenu opens beside its row, even if it lists the bottom as a last resort.

## Shifting a panel
`shift` moves a panel along its side, from where `align` puts it, as in the example above. A positive shift is to the right or downward, whatever the alignment. A submenu doesn't inherit its parent's. The panel is shifted first, even if it's shrunk or forced, and then slides to stay in view.

A shift never parts a panel from its anchor. If you ask for an arrow that the panel's edge can hold, the shift stops at the last spot from which the arrow can point at the anchor and stay off the corners. Otherwise it stops at the anchor's corner. So a positive shift does nothing to a panel that's aligned to the start of a pointer.

## Avoiding regions
Clips only trim the edges of the screen. To keep a panel off something in the middle, such as a toolbar, a video or an earlier menu, list its rectangle in `avoid`. Set `min_size` too, or the panel will shrink to a sliver before it covers a region.

```stet
import ui/popover { Extent, Rect, Request }

fn main() {
  request = Request {
    anchor: Rect.at(300, 200, 80, 20),
    size: Extent { width: 200, height: 100 },
    min_size: Extent { width: 200, height: 60 },
    clips: [Rect.at(0, 0, 800, 600)],
    sides: [:bottom, :top],
  }

  // It would open at 240, over this button, so it slides to the left.
  menu = popover.place_or_cover(Request { ..request, avoid: [Rect.at(420, 280, 60, 60)] })
  Console.print("{menu.rect.left}, covering {menu.covered}")  // 220, covering []

  // With a banner right above its anchor and one right below, it has to cover something.
  banners = [Rect.at(0, 160, 800, 40), Rect.at(0, 220, 800, 40)]
  stuck = popover.place_or_cover(Request { ..request, avoid: banners })
  Console.print("{stuck.rect.left}, covering {stuck.covered}")  // 240, covering [1]
}
```

A panel covers a region if they share some area. Touching doesn't count, nor do the gap and the arrow. Regions may overlap, or be out of view. One that holds the whole anchor is ignored, so you can pass even the toolbar or menu that the panel opens from.

To get off a region, the panel may slide along its side and shrink, but never stands further off. If it would face its anchor with nothing to avoid, it still has to, along at least half that length. A rectangle that keeps to this, and covers no region, is *clear*. Each side offers its clear rectangle that's largest in area, then widest, then tallest, then nearest to where the alignment and shift would put it, and then furthest left or up. The side is [chosen as usual](#how-a-side-is-chosen) from those offers, so the panel slides before it flips, and flips before it shrinks.

A side that would have room, but has no clear rectangle, loses as `blocked`. If no permitted side is clear, `place` fails, and `place_or_cover` answers as if there were nothing to avoid. Its `covered` has the positions in `avoid` of the regions that the panel hides, from 0 and in order, so that you can fade them out.

## Rounding
If your coordinates are fractional, round them as below, to pixels or to a finer unit such as 1/64 of one. This works for any rectangle whose edges are in range.
- **The anchor and the regions to avoid go outward,** so a toolbar still holds its button. A region that has collapsed between two pixels grows to a line, so leave it out if it shouldn't count.
- **The clips go inward.** If a clip's edges would cross, as when a box has collapsed between two pixels, make it empty.
- **The size goes up.**

```js
const { ceil, floor, max } = Math;

function outward({ left, top, right, bottom }) {
  return { left: floor(left), top: floor(top), right: ceil(right), bottom: ceil(bottom) };
}

function inward({ left, top, right, bottom }) {
  const [x, y] = [ceil(left), ceil(top)];
  return { left: x, top: y, right: max(x, floor(right)), bottom: max(y, floor(bottom)) };
}

function rounded(request) {
  return {
    ...request,
    anchor: outward(request.anchor),
    avoid: request.avoid?.map(outward),
    clips: request.clips.map(inward),
    size: { width: ceil(request.size.width), height: ceil(request.size.height) },
  };
}
```

## Limits
- A rectangle's edges have to be in order and fit in 32 bits, which is checked at run time. Making one that breaks that is a panic in Stet, and passing one in from another language is an `InvalidArgument`.
- A side where the panel is at full size always beats one where it's shrunk, even its previous side. So if its anchor trembles across the point where it's whole on one side, and it's otherwise shrunk on another, it can flip on every frame, though you pass `previous`. Regions make that likelier.
- A panel may jump in a move before or after which a region is in the way of its usual spot. It may also jump as it starts or stops being forced.
- Moving to be clear can cost a panel its arrow, since it slides no further to keep that. With regions, a shift may also change its side or size.
- A call with 200 regions takes a few milliseconds at worst, in JavaScript. There's no limit on their number, but the time can grow with its square.

## What's proved
These hold for every request, so long as memory doesn't run out. The claims are in proved/, in the files named here, and proved.stet explains how to read them. Where a region is in the panel's way on a side, only that side's clear rectangles count as room.

- **It's in view** (fitting.stet). If any permitted side has room, the panel is on a permitted side, wholly inside every clip, and at least the gap away from its anchor.
- **It shrinks last** (fitting.stet, vanishing.stet). It's at full size if any permitted side has room for that, and otherwise as large as its side allows. It's never larger than `size`, nor shrunk below `min_size`, and never shrinks to nothing. A smallest length of 0 gives the very same answer as 1.
- **It takes the right side** (sides.stet, covering.stet), by the three rules under [How a side is chosen](#how-a-side-is-chosen), and ignores a parent as [Submenus](#submenus) says. Ties between shrunk panels that have no area are only tested.
- **It holds steady** (holding_steady.stet). If the anchor moves and the panel stays on one side, none of its edges moves further than the anchor did, or the other way. The anchor has to keep its size, and nothing else may change but `previous`, `parent` and `avoid`. The exceptions are the two jumps under [Limits](#limits). With nothing to avoid, being forced makes it jump only if its size changes. Passing a placement back, with nothing else changed, gives the same rectangle, side, arrow and flags.
- **It's next to its anchor** (position.stet). While the anchor is in the visible area or touches it, a panel that isn't forced faces it, if only at a corner, and stands off by exactly the gap and the arrow's length. Unless it has slid or shrunk to be clear, any panel slides no further than it must to stay in view.
- **Its arrow points at the anchor** (arrows.stet), and stays off the corners, as near as it can to the middle of where the two face each other. A panel that asks for one, and isn't forced, has one if it can from where it ends up. Unless it has slid or shrunk to be clear, it goes without only if no position on its side would allow one.
- **A shift goes as far as it may** (shifting.stet), unless the panel has slid or shrunk to be clear. With nothing to avoid, it only moves the panel along its side, no further than you asked and never the other way, and never costs it its arrow.
- **It stays off the regions** (regions.stet) whenever a permitted side has a clear rectangle, and takes its side's best one. Otherwise `place_or_cover` gives up the regions as described above, and lists exactly those that it covers. If the panel would have missed them all anyway, they don't change its rectangle, side or arrow. Regions never force it, or put it over its anchor.
- **It opens if it can** (covering.stet). `place_or_cover` agrees with `place` whenever that succeeds. It succeeds itself, inside every clip, if a side is permitted and the visible area can hold the panel at its smallest.
- **The reasons are true** (reasons.stet). Each side that lost is listed once, with the first reason that's true of it, and exactly the room that it had, regions aside.
- **A submenu keeps its width** (requests.stet). Unless you set its `min_size`, only the visible area narrows it, even after you change its size or clips. An unchanged `Request.submenu` opens in its direction whenever it fits against its row there at full size, and level with its row if that's in view.
- **`is_anchor_in_view` is exact** (requests.stet). An anchor with width and height is in view exactly when some of its area shows. In a direction in which it has no length, touching counts.
- **`place` and `place_or_cover` always finish, and never panic** (popover.stet).

## What's only tested
- Examples in tests/ cover the wording of messages, a request's defaults, and how a cascade of submenus turns around at the screen's edge.
- tests/model.tests checks that rejections come clockwise from the top, and that once some regions have moved a panel, adding others that it doesn't cover changes nothing. As a second opinion on the claims, it also compares both placing calls and `is_anchor_in_view` with a search of every rectangle on a small screen.
- The proofs stop at the Stet code. test/hosts.sh tries calls from JavaScript and Python, times 200 regions in each, and runs the code under [Rounding](#rounding) on thousands of rectangles.
- test/readme.sh runs this page's Stet examples, and checks that they print what their comments say.

To check all of this, run `stet prove --thorough` and `stet test --thorough --scripts`.
