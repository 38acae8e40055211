import assert from "node:assert/strict";
import { InvalidArgument, NoRoom, Rect, Request, place, placeOrCover } from "../dist/js/index.js";

const screen = Rect.at(0, 0, 800, 600);
const size = { width: 200, height: 100 };
const request = { anchor: Rect.at(700, 550, 80, 20), size, clips: [screen] };

const menu = place({ ...request, arrow: { width: 12, length: 6 }, cornerRadius: 8 });
assert.deepEqual(menu.rect, { left: 600, top: 444, right: 800, bottom: 544 });
assert.deepEqual(menu.arrow, { offset: 140, tip: { x: 740, y: 550 } });

// A placement can be passed back as it came.
assert.equal(place({ ...request, anchor: Rect.at(700, 300, 80, 20), previous: menu }).side, "top");
const row = Rect.at(600, 464, 200, 20);
assert.equal(placeOrCover(Request.submenu(menu, row, size, [screen])).side, "left");

assert.throws(() => place({ ...request, sides: [] }), NoRoom);
for (const wrong of [{ left: 0.5 }, { left: NaN }, { right: 2 ** 31 }, { right: 0 }]) {
  const anchor = { ...request.anchor, ...wrong };
  assert.throws(() => place({ ...request, anchor }), InvalidArgument);
}

// Areas this large are beyond what a JavaScript number holds exactly.
const most = 2 ** 31 - 1;
const huge = place({ anchor: Rect.at(0, 0, 0, 0), size: { width: most, height: most }, clips: [] });
assert.equal(Rect.height(huge.rect), most);

// The lists have no limit, so the work has to stay linear in their lengths.
const clips = Array(1_000_000).fill(screen);
const sides = [...Array(500_000).fill("bottom"), ...Array(500_000).fill("top")];
assert.equal(place({ ...request, clips, sides }).side, "top");
assert.equal(placeOrCover({ ...request, anchor: screen, clips, sides }).side, "bottom");
assert.equal(placeOrCover(Request.submenu(menu, row, size, clips)).side, "left");
