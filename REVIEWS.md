# Reviews

## 2027-01-06, at 4e2aefa
**No bug was found.**

### What was tried
- 100,000 random requests on a small screen, from JavaScript, with regions, shifts, ties, empty panels and anchors out of view. `place` chose the same side and rectangle as a newly written search of every rectangle, or failed when that found none. Doubling and reversing the regions changed nothing, and `covered` was always exact.
- 30,000 of those, and 60,000 more at the limits of 32 bits, from JavaScript and from four threads in Python. Both placing calls and `is_anchor_in_view` gave the same answers in each, and nothing panicked.
- Odd arguments from both languages: fractions, numbers out of range, inverted rectangles, wrong types, and a placement that had been through JSON or pickle. Bad values were refused. A misspelled field in JavaScript, such as `shfit`, is ignored.
- Nine layouts of regions, most of them built to be slow, in JavaScript. At worst, 200 took under 3 ms (9 ms on the first try), 2,000 took 84 ms, and 10,000 took 2.6 s.
- README's three examples, from another Stet project, and the demo. They print what they should.

### Questions for the owner, now [settled](#what-the-owner-decided)
Each of these followed README.md or NOTES.md at the time, but could hurt a user. Rectangles are (x, y, width, height). Unless a case says otherwise, the call is `place_or_cover`, the screen is (0, 0, 800, 600), the anchor (300, 200, 80, 20), the size 200 by 100, and the sides bottom, top.

1. **Should a shift be able to move a panel off a pointer or a caret?** With the pointer (300, 200, 0, 0), aligned to the start with a gap of 16, a shift of 12 gives (300, 216, 200, 100), just as 0 does. A shift of -12 moves it to 288. The panel already meets the pointer at a corner, so a tooltip can't be set off below and to the right of it. NOTES.md asks this about a large shift, but here the limit takes all of a small one.
2. **Should one region that can't be avoided make the panel give up on them all?** Avoiding the toolbar (0, 190, 800, 40) and the button (420, 280, 60, 60), on the bottom only, the panel slides to 220, clear of the button. The toolbar holds the anchor, so it's ignored. If the toolbar is (301, 190, 400, 40), so that the anchor sticks out of it by 1, the panel stays at 240 and covers both, though 220 would still clear the button.
3. **Should a panel shrink to a sliver by default?** On the bottom only, avoiding (0, 221, 800, 40) gives a panel of 200 by 1. A `Request.submenu` for the row (400, 300, 200, 20), avoiding (0, 0, 800, 305) and (0, 315, 800, 300), is 10 high. README warns of both, but the spec wants a menu where it can be read.
4. **Should a panel change sides to keep its arrow?** Take the icon (0, 200, 12, 12), the sides bottom, right, an arrow 12 wide and 6 long, and a corner radius of 8. It opens on the bottom with no arrow, though it would be whole on the right, with one. On the usual anchor, a shift of 127 loses that arrow too.
5. **Should a panel jump as it's forced?** On the screen (0, 0, 800, 100), with a smallest size of 200 by 60, the anchor (300, 20, 80, 20) gives (240, 40, 200, 60). Moving it down by 1 gives (240, 0, 200, 100), which hides the whole anchor. At its smallest size it would have hidden only 1 of the anchor's 20.

## 2027-01-06, at 5ad5d50
**No bug was found.** The code is the same as in the review above, so this one looked where that didn't.

### What was tried
- 395,000 frames of moving anchors, each passing back the last placement. Every panel stayed in view, kept a side where it was still whole, and was off its anchor unless forced. With nothing to avoid, none outran its anchor on one side, except as it started or stopped being forced.
- 20,000 cascades, five submenus deep, with and without padding, shifts and avoiding the open menus. No submenu was narrowed, or turned around while it fitted whole in its parent's direction.
- Arrows and reasons, on 100,000 requests at real screen sizes. Each reason agreed with placing the panel on that side alone. Moving a whole layout by up to two billion, or scaling it by 65,536, did just the same to the rectangle. So did swapping x and y with no parent, but for one tie in area, where the wider rightly won.
- 50,000 requests from C, from 8 threads in Rust and from 16 goroutines in Go. `place_or_cover` gave the same answers and failures as in JavaScript.
- Long runs: 2.4 million calls in JavaScript and 1.5 million in Python, many of them failing or refused. Memory didn't keep growing. A panel that covers a million copies of one region listed them all in 0.7 s.
- What a web page might pass: -0, proxies, and rectangles made of getters, as a `DOMRect` is. All work. A getter that itself calls the package, as in `get anchor() { return Rect.at(…) }`, is refused with `InvalidArgument`, and later calls still work.

### Questions for the owner, now [settled](#what-the-owner-decided)
Each of these followed README.md or NOTES.md at the time, but could hurt a user. The cases have the same defaults as those above.

6. **Should a panel flip on every frame as its anchor trembles by 1?** Avoiding (0, 130, 340, 20), the anchor (300, 80, 80, 20) gives (340, 100, 200, 100), on the bottom. At x = 299 it gives (239, 0, 200, 80), on the top, and at 300 it flips back, though `previous` is passed each time. It happens with no regions too. Take the screen (0, 0, 400, 200), the sides bottom, right, and a smallest size of 120 by 100. As the anchor (160, 80, 80, 20) moves down by 1 and back, the panel alternates between (100, 100, 200, 100) and (240, 41, 160, 100). A side where it's whole always beats one where it's shrunk, but the spec wants panels held steady. About 1 frame in 640 above was a flip that stepping back would undo, nearly all with regions.
7. **Should a submenu's smallest width follow a changed request?** On the screen (0, 0, 320, 600), make a `Request.submenu` of 100 by 100 for the row (10, 100, 200, 20). Changing its `size` to 250 by 100, as when its items load, gives (210, 100, 110, 100), which cuts off its labels. A new request gives (70, 100, 250, 100). Changing its clip to (0, 0, 99, 600) instead makes the call fail. README says to call `Request.submenu` again, but rule 10 in NOTES.md makes no such exception.
8. **Should a smallest height of 0 let a panel vanish?** On the bottom only, avoiding (0, 220, 800, 40), a smallest size of 200 by 1 gives the whole panel, covering region 0. With 200 by 0, which is a natural way to say "any height", it gives (240, 220, 200, 0), so nothing shows.
9. **Should a clip that rounds to less than nothing count as empty?** README says to round clips inward. A box that has collapsed at y = 100.5 then has a top of 101 and a bottom of 100. In JavaScript the call throws `InvalidArgument`, which a caller that expects only `NoRoom` won't handle.
10. **Should a panel cross the screen once its anchor has scrolled away?** Avoiding (0, 220, 590, 380), with an arrow 12 wide and 6 long and no previous placement, the anchor (-80, 200, 80, 20) gives (0, 94, 200, 100). At x = -81 it gives (590, 226, 200, 100). This matters only to a caller that doesn't hide the panel by `is_anchor_in_view`.

## What the owner decided
No question is open. The ticket "Mend sliver submenus, anchors that have scrolled away, and submenus that open downward" settled question 5, and question 4 but for its shift. The ticket "Fix lost arrows, narrowed submenus, vanishing panels and the advice on rounding" settled the rest:
- **Kept as they were:** 1, 2, 3, 6 and 10.
- **Fixed:** the shift in 4, and 7, 8 and 9.
