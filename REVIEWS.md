# Reviews

## 2027-01-06, at 4e2aefa
**No bug was found.**

### What was tried
- 100,000 random requests on a small screen, from JavaScript, with regions, shifts, ties, empty panels and anchors out of view. `place` chose the same side and rectangle as a newly written search of every rectangle, or failed when that found none. Doubling and reversing the regions changed nothing, and `covered` was always exact.
- 30,000 of those, and 60,000 more at the limits of 32 bits, from JavaScript and from four threads in Python. Both placing calls and `is_anchor_in_view` gave the same answers in each, and nothing panicked.
- Odd arguments from both languages: fractions, numbers out of range, inverted rectangles, wrong types, and a placement that had been through JSON or pickle. Bad values were refused. A misspelled field in JavaScript, such as `shfit`, is ignored.
- Nine layouts of regions, most of them built to be slow, in JavaScript. At worst, 200 took under 3 ms (9 ms on the first try), 2,000 took 84 ms, and 10,000 took 2.6 s.
- README's three examples, from another Stet project, and the demo. They print what they should.

### For the owner to decide
Each of these follows README.md or NOTES.md, but could hurt a user. Rectangles are (x, y, width, height). Unless a case says otherwise, the call is `place_or_cover`, the screen is (0, 0, 800, 600), the anchor (300, 200, 80, 20), the size 200 by 100, and the sides bottom, top.

1. **Should a shift be able to move a panel off a pointer or a caret?** With the pointer (300, 200, 0, 0), aligned to the start with a gap of 16, a shift of 12 gives (300, 216, 200, 100), just as 0 does. A shift of -12 moves it to 288. The panel already meets the pointer at a corner, so a tooltip can't be set off below and to the right of it. NOTES.md asks this about a large shift, but here the limit takes all of a small one.
2. **Should one region that can't be avoided make the panel give up on them all?** Avoiding the toolbar (0, 190, 800, 40) and the button (420, 280, 60, 60), on the bottom only, the panel slides to 220, clear of the button. The toolbar holds the anchor, so it's ignored. If the toolbar is (301, 190, 400, 40), so that the anchor sticks out of it by 1, the panel stays at 240 and covers both, though 220 would still clear the button.
3. **Should a panel shrink to a sliver by default?** On the bottom only, avoiding (0, 221, 800, 40) gives a panel of 200 by 1. A `Request.submenu` for the row (400, 300, 200, 20), avoiding (0, 0, 800, 305) and (0, 315, 800, 300), is 10 high. README warns of both, but the spec wants a menu where it can be read.
4. **Should a panel change sides to keep its arrow?** Take the icon (0, 200, 12, 12), the sides bottom, right, an arrow 12 wide and 6 long, and a corner radius of 8. It opens on the bottom with no arrow, though it would be whole on the right, with one. On the usual anchor, a shift of 127 loses that arrow too.
5. **Should a panel jump as it's forced?** On the screen (0, 0, 800, 100), with a smallest size of 200 by 60, the anchor (300, 20, 80, 20) gives (240, 40, 200, 60). Moving it down by 1 gives (240, 0, 200, 100), which hides the whole anchor. At its smallest size it would have hidden only 1 of the anchor's 20.
