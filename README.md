# popover
Positions tooltips, dropdowns and cascading submenus beside their anchors, and holds them steady while the anchor moves. It flips a panel to another side, slides it along that side, and shrinks it as a last resort. It can keep the panel off toolbars, buttons and other panels too. It only does the geometry, so it suits a web page, a canvas, a game or a terminal.

Add it to a Stet program with `stet add PATH/TO/THIS/FOLDER ui/popover`.

```stet
import ui/popover { ArrowSize, Extent, Rect, Request }

fn main() {
  screen = Rect.at(0, 0, 800, 600)
  request = Request {
    anchor: Rect.at(700, 550, 80, 20),
    size: Extent { width: 200, height: 100 },
    min_size: Extent { width: 120, height: 60 },
    clips: [screen],
    sides: [:bottom, :top],
    arrow: ArrowSize { width: 12, length: 6 },
    corner_radius: 8,
  }

  menu = popover.place(request)
  Console.print("{menu.side.name} at {menu.rect.left}, {menu.rect.top}")  // top at 600, 444
  if menu.arrow is some(arrow) { Console.print("arrow at {arrow.offset}") }  // arrow at 140
  for rejection in menu.rejections { Console.print("{rejection}") }  // right: not permitted, …

  // When the anchor moves, pass the last placement. There's room below now, but the menu stays.
  moved = popover.place(Request { ..request, anchor: Rect.at(700, 300, 80, 20), previous: menu })
  Console.print(moved.side.name)  // top

  // A submenu's anchor is a row of its parent. On a narrow screen, it has to overlap that parent.
  row = Rect.at(moved.rect.left, moved.rect.top + 20, 200, 20)
  submenu = popover.place_or_cover(Request.submenu(moved, row, request.size, [screen]))
  Console.print(submenu.side.name)  // left
}
```

demo/main.stet draws a tooltip, a moving dropdown, a cascade and some menus that avoid regions in the terminal. Build it with `stet build demo/main.stet -o tmp/demo`, and run `tmp/demo`.

For JavaScript, build the package with `stet build --lib js popover.stet -o dist/js`, and for Python, with `--lib python`. hosts/ has a caller in each.

## Calls
| Call | What it does |
|-|-|
| `place(request)` | Returns a `Placement`. If no permitted side has room even for `min_size`, clear of the regions to avoid, it fails with `NoRoom`, which says why each side lost. |
| `place_or_cover(request)` | The same, but if only regions are in the way it covers them, and with no room at all it slides the panel toward or over its anchor, and sets `is_forced`. It fails only if the visible area can't hold `min_size`, or `sides` is empty. |
| `Request.submenu(parent, row, size, clips)` | Makes the request for a submenu, to the right or left of its row and level with it. Place it by `place_or_cover`, since `place` fails if neither side is wide enough. |
| `request.is_anchor_in_view()` | Says when to hide a panel because its anchor has scrolled away. A row that only touches the visible area isn't in view, but a pointer or a caret on its edge is. |

| A `Request` has | Default | Meaning |
|-|-|-|
| `anchor`, `size` | | The anchor's rectangle, and the size that the panel would like. |
| `clips` | | The regions that clip the panel. The visible area is what they all have in common. For a margin, pass a smaller one. |
| `sides` | bottom, top, right, left | The permitted sides, most preferred first. |
| `align` | `:center` | Or `:start` or `:end`, to line up the left or top edges, or the right or bottom ones. If an arrow is asked for, the panel overhangs a small anchor so that the arrow can reach its middle. |
| `gap` | 0 | The space between the anchor and the panel, or its arrow's tip. |
| `arrow`, `corner_radius` | none, 0 | The arrow's width and length, and the radius of the corners that it stays off. |
| `min_size` | 1 by 1 | The smallest that the panel can be read at. With the default it can shrink to a sliver, so set this. Set it to `size` to forbid shrinking. A width or height of 0 counts as 1. If it's none, only the visible area may narrow the panel. |
| `previous`, `parent` | none | This panel's last placement, and its parent menu's. |
| `avoid` | none | The regions that the panel should stay off. See [Avoiding regions](#avoiding-regions). |
| `shift` | 0 | How far to move the panel along its side: right or down, or left or up if it's negative. See [Shifting a panel](#shifting-a-panel). |

Narrowing a menu cuts off its labels, so `Request.submenu` sets `min_size` to none, which is `null` in JavaScript and `None` in Python. The smallest size is then worked out on each call. Its width is the submenu's own, or the visible area's if that's less, and at least 1. Its height is 1. So you can change the request's size or clips, as when its items load. If you set your own `min_size`, even 1 by 1, that counts instead.

A `Placement` has the panel's `rect` and `side`, `is_shrunk`, `is_forced`, the `arrow` (its `offset` along the edge and its `tip`), `rejections`, with a reason and the free room for each of the other three sides, and `covered`, the regions that it hides.

If a shrunk panel's text wraps, measure it at its new width and place it again.

## Rounding
Coordinates are 32-bit whole numbers, with y growing downward. If yours are fractional, round them as below, to pixels or to a finer unit such as 1/64 of one. This works for any rectangle whose edges are in range.
- **The anchor and the regions to avoid go outward,** so a toolbar still holds its button. A region that has collapsed between two pixels grows to a line, so leave it out if it shouldn't count.
- **The clips go inward.** If a clip's edges would cross, as when a box has collapsed between two pixels, make it empty. A rectangle whose edges are out of order is refused.
- **The size goes up.**

```js
const { ceil, floor, max } = Math;

function outward({ left, top, right, bottom }) {
  return { left: floor(left), top: floor(top), right: ceil(right), bottom: ceil(bottom) };
}

function inward({ left, top, right, bottom }) {
  const [x, y] = [ceil(left), ceil(top)];
  return { left: x, top: y, right: max(x, floor(right)), bottom: max(y, floor(bottom)) };
}

function rounded(request) {
  return {
    ...request,
    anchor: outward(request.anchor),
    avoid: request.avoid?.map(outward),
    clips: request.clips.map(inward),
    size: { width: ceil(request.size.width), height: ceil(request.size.height) },
  };
}
```

## How a side is chosen
1. Of the permitted sides where the panel fits whole, it takes its previous side, or else its parent's, or else the first in `sides`. A panel that's larger than the visible area is first cut down to that.
2. If there are none, it shrinks, on the side where the most of it shows. Its previous side counts double, so that it doesn't flicker.

That steadiness has a limit. A side where the panel is whole always beats one where it's shrunk, even its previous side. So if its anchor trembles across the point where it's whole on one side, and it's otherwise shrunk on another, it can flip on every frame, though you pass `previous`. Regions to avoid make that likelier.

A parent on the top or bottom gives a direction only if the first of `sides` is the top or bottom. Otherwise it counts as no parent, here and below. So a dropdown's submenu opens beside its row, even if it lists the bottom as a last resort.

## Shifting a panel
`align` lines up the panel's edges with its anchor's, but you may want to line up what's inside them. Say that your menus have 6 of padding above their first row. A submenu opens with its top edge level with its parent's row, so its own first row sits 6 too low. A `shift` of -6 moves it up.

```stet
screen = Rect.at(0, 0, 800, 600)
size = Extent { width: 200, height: 100 }
menu = popover.place(Request { anchor: Rect.at(460, 274, 80, 20), size, clips: [screen] })

// The menu's top edge is at 294, so its first row is at 300.
request = Request.submenu(menu, Rect.at(400, 300, 200, 20), size, [screen])
Console.print("{popover.place_or_cover(request).rect.top}")  // 300, so its first row is at 306

submenu = popover.place_or_cover(Request { ..request, shift: -6 })
Console.print("{submenu.rect.top}")  // 294, so its first row is at 300 too
```

In JavaScript that's `{ ...request, shift: -6 }`, and in Python, `request._replace(shift=-6)`. A submenu's request starts with a shift of 0, whatever its parent's was.

- **Which way.** On the top or bottom, a positive shift is to the right. On the left or right, it's downward. That's so for every alignment. It counts from where `align` puts the panel, with any overhang for the arrow, and never changes how far the panel stands off.
- **It's a preference.** The panel is shifted first, and then slides to stay in view. So for a row 2 from the top of the screen, this submenu opens at 0. A shrunk or forced panel is shifted too.
- **It stops before it costs the arrow.** If you ask for an arrow, and the panel's edge is long enough to hold one, a shift stops at the last spot from which the arrow can point at the anchor and stay off the corners. The arrow aims at the real anchor, from where the panel ends up.
- **Otherwise it stops at the anchor's corner,** so it never parts the two, even at a pointer. Either way, it stops at the same spot for a forced panel, and for an anchor that's out of view.
- **With regions to avoid,** the panel starts from the shifted spot, and of clear rectangles of the same size it takes the nearest to that. So a shift may then change its side or size too.

## Avoiding regions
Clips only trim the edges of the screen. To keep a panel off something in the middle, such as a floating toolbar, a video or an earlier menu, list its rectangle in `avoid`.

```stet
request = Request {
  anchor: Rect.at(300, 200, 80, 20),
  size: Extent { width: 200, height: 100 },
  min_size: Extent { width: 200, height: 60 },
  clips: [Rect.at(0, 0, 800, 600)],
  sides: [:bottom, :top],
}

// It would open at 240, over this button, so it slides to the left.
chat_button = Rect.at(420, 280, 60, 60)
menu = popover.place_or_cover(Request { ..request, avoid: [chat_button] })
Console.print("{menu.rect.left}, covering {menu.covered}")  // 220, covering []

// With a banner right above its anchor and one right below, it has to cover something.
banners = [Rect.at(0, 160, 800, 40), Rect.at(0, 220, 800, 40)]
stuck = popover.place_or_cover(Request { ..request, avoid: banners })
Console.print("{stuck.rect.left}, covering {stuck.covered}")  // 240, covering [1]
```

Set `min_size`, or the panel will shrink to a sliver before it covers a region. For a submenu, add `avoid` to the request that `Request.submenu` returns, and raise its smallest height to that of a row or two.

- **What counts.** A panel covers a region if they share some area. Touching doesn't count, nor do the gap and the arrow. A region that holds the whole anchor is ignored, so you can pass every toolbar and open menu, even the one that the panel opens from. Regions may overlap, or be out of view.
- **On one side,** the panel may slide along that side and shrink in either direction, but never stands further off. If it would face its anchor with nothing to avoid, it still has to, along at least half that length. A rectangle that keeps to this, and covers no region, is *clear*. The panel takes the largest in area, then the widest, the tallest, the nearest to its alignment with any shift, and the one further left or up.
- **Between sides,** the rules above decide, using those sizes. So it slides before it flips, and flips before it shrinks. A side that would have room, but has no clear rectangle, loses as `blocked`. A rejection's `room` takes no account of regions.
- **If no permitted side is clear,** `place` fails. `place_or_cover` answers as if there were nothing to avoid, and `covered` has the positions in `avoid` of the regions that the panel hides, from 0 and in order, so that you can fade them out.
- **As its anchor moves,** a panel may jump when it meets or clears a region. It doesn't slide any further to keep its arrow.

A call with 200 regions takes a few milliseconds at worst, in JavaScript. There's no limit on their number, but the time can grow with its square.

## What's proved
These hold for every request. The claims are in proved/, and their terms are in proved.stet. The rules below use these words:
- A panel is at *full size* if it's whole, or only cut down to the visible area.
- Its *shifted spot* is where the alignment puts it, with any overhang for the arrow, moved by the shift until that [stops](#shifting-a-panel), for the arrow or at the anchor's corner.
- Its *usual rectangle* on a side is where it would be there with nothing to avoid.
- A side *has room* if it can hold `min_size` in view, beyond the gap and the arrow. If the usual rectangle there covers a region, only the side's [clear rectangles](#avoiding-regions) count as room, or as places where the panel fits.

The rules for size and side are for when some permitted side has room. If none has, see "Regions" and "With no room".

**Size** (fitting.stet, vanishing.stet)
- If any permitted side has room, the panel is placed on a permitted side, wholly inside every clip, and at least the gap away from its anchor.
- It's whole if it could be whole on any permitted side, and at full size if it could be that. Otherwise it's as large as its side allows. It's never larger than `size`, nor shrunk below `min_size`.
- Forced or not, it has width exactly if `size` does, and the same goes for height.
- A smallest width or height of 0 gives the very same answer as 1, from both placing calls, reasons and failures included.

**Side** (sides.stet)
- It keeps its previous side while it fits there at full size.
- Unless it stays on its previous side, a submenu takes its parent's side if it fits there at full size, and that parent [gives a direction](#how-a-side-is-chosen).
- Under a parent on the top or bottom, a submenu that prefers the left or right gets the very same answer as with no parent, from both placing calls, reasons and failures included.
- If it can shrink to fit its previous side, it leaves only to be at full size, or to show more than twice as much.
- No permitted side with room would show more of it, or more than twice as much if it kept its previous side.
- Of sides where it would be the same size, it takes its previous side, or else its parent's, or else the first in `sides`.

**Holding steady** (sides.stet, shifting.stet)
- If the anchor moves and the panel stays on one side, none of the panel's edges moves further than the anchor did, or the other way. The anchor has to keep its size, and nothing else in the request may change but `previous`, `parent` and `avoid`. So a new `shift`, `size` or clip can move it further.
- There are two exceptions. A panel that isn't forced can jump if its usual rectangle covers a region, before or after the move. And a panel can jump as it starts or stops being forced. With nothing to avoid, it does that only if its size changes.
- Passing a placement back as `previous`, with nothing else changed, gives the same rectangle, side, arrow and flags.

**Position and arrow** (position.stet, arrows.stet)
- If any of the anchor is in the visible area, or only touches it, a panel that isn't forced faces it, if only at a corner, and stands off by exactly the gap plus the arrow's length.
- Unless it has slid or shrunk to be clear, it's as near to that distance, and to its shifted spot, as it can be while staying in view. That holds for a forced panel too, and for an anchor that's out of view.
- An arrow points at the anchor and stays off the corners, as near as it can to the middle of where the two face each other.
- A panel that asks for an arrow, and isn't forced, has one if one can do that from where the panel ends up. Moving to be clear of a region can cost it its arrow. Otherwise, whatever the shift, the arrow is left out only if no position on the panel's side would allow one.

**Shift** (shifting.stet)
- With a shift of 0, the shifted spot is just where the alignment puts the panel.
- Unless it has slid or shrunk to be clear, the panel gets as much of its shift as it can while staying in view and facing its anchor, if only at a corner. If it asks for an arrow that its edge can hold, the shift goes no further than that arrow can reach. It may get none of its shift: a panel that's aligned to the start of a pointer is already at that limit, so a positive shift does nothing.
- With nothing to avoid, a panel that has an arrow with no shift has one with any shift.
- With nothing to avoid, a shift changes neither the side, the size, the flags nor the reasons, from either placing call, and a call that fails does so in just the same way. The panel moves only along its side, no further than the shift, and never the other way.

**Reasons** (reasons.stet)
- Each side that lost is listed once, with the first reason that's true of it, and exactly the room that it had. That holds for a `NoRoom` and a forced panel too. If `place` fails, `place_or_cover` gives the reasons that it would with nothing to avoid.

**Regions** (regions.stet)
- `place` puts the panel on a clear rectangle, so it covers no region that counts. It succeeds whenever a permitted side has one.
- Of its side's clear rectangles, it takes the largest, then the widest, the tallest, the nearest to its shifted spot, and the one further left or up.
- If `place` fails, `place_or_cover` gives the very answer or failure that it would with nothing to avoid, but for `covered`. That always lists exactly the regions that count and that the panel covers, in order.
- If the panel would cover no region with nothing to avoid, the regions don't change its rectangle, side, arrow or flags.
- If `place_or_cover` would open it with nothing to avoid, it still does, inside every clip. Regions never force it, or put it over its anchor.

**With no room** (covering.stet)
- `place_or_cover` gives the same answer whenever `place` succeeds. If any side is permitted and the visible area can hold `min_size`, it succeeds, with the panel inside every clip.
- A forced panel says so, is at full size, and has no arrow.
- It doesn't cover its anchor if a permitted side could hold it at full size by giving up the gap and the arrow's length.
- Of the sides that could, or of all the permitted sides if none could, it keeps its previous one, or else takes the one that has room for the most of it.

**Other calls** (requests.stet)
- `is_anchor_in_view` is true exactly when one piece of the anchor is inside every clip, with some width if the anchor has width, and some height if it has height. In a direction in which the anchor has no length, touching counts. So an anchor that has both is in view exactly when some of its area shows.
- A `Request.submenu` has a shift of 0. If you place that request unchanged, it opens to the left if its parent did, and otherwise to the right, whenever it fits against its row there at full size. It's then level with the row, unless that would put part of it out of view. Once you change it, as by setting `previous`, `avoid` or `shift`, the general rules above decide.
- Changing a submenu's size or clips gives the very request that `Request.submenu` would make with them.
- Whatever you change but its `min_size`, a submenu is narrower than `size` only if the visible area is, and then it's as wide as that. `place_or_cover` places it whenever a side is permitted and the visible area has width and height.

It's also proved that `place` and `place_or_cover` always finish, and never panic (popover.stet). With regions they build lists, so all of this supposes that memory doesn't run out.

## What's only tested
- Examples cover the wording of messages, a request's defaults, and how a cascade made by `Request.submenu` turns around at the screen's edge.
- That rejections come clockwise from the top is checked by tests/model.tests. It compares both placing calls and `is_anchor_in_view` with a search of every rectangle on a small screen, with and without regions and shifts, as a second opinion on the claims. It also checks that adding regions that a panel doesn't cover, to others that have moved it, changes nothing.
- The proofs stop at the Stet code. Calls from JavaScript and Python are tried by test/hosts.sh, which also times 200 regions in each. It runs the code under [Rounding](#rounding) too, on thousands of rectangles.

A rectangle's edges are checked at run time: they have to be in order and fit in 32 bits. Making one that breaks that is a panic in Stet, and passing one in from another language is an `InvalidArgument`.
