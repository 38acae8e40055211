import assert from "node:assert/strict";
import { InvalidArgument, NoRoom, Rect, Request, place, placeOrCover } from "../dist/js/index.js";

const screen = Rect.at(0, 0, 800, 600);
const size = { width: 200, height: 100 };
const request = { anchor: Rect.at(700, 550, 80, 20), size, clips: [screen] };

const menu = place({ ...request, arrow: { width: 12, length: 6 }, cornerRadius: 8 });
assert.deepEqual(menu.rect, { left: 600, top: 444, right: 800, bottom: 544 });
assert.deepEqual(menu.arrow, { offset: 140, tip: { x: 740, y: 550 } });

// A placement can be passed back as it came.
assert.equal(place({ ...request, anchor: Rect.at(700, 300, 80, 20), previous: menu }).side, "top");
const row = Rect.at(600, 464, 200, 20);
assert.equal(placeOrCover(Request.submenu(menu, row, size, [screen])).side, "left");

assert.throws(() => place({ ...request, sides: [] }), NoRoom);
for (const wrong of [{ left: 0.5 }, { left: NaN }, { right: 2 ** 31 }, { right: 0 }]) {
  const anchor = { ...request.anchor, ...wrong };
  assert.throws(() => place({ ...request, anchor }), InvalidArgument);
}

// Areas this large are beyond what a JavaScript number holds exactly.
const most = 2 ** 31 - 1;
const huge = place({ anchor: Rect.at(0, 0, 0, 0), size: { width: most, height: most }, clips: [] });
assert.equal(Rect.height(huge.rect), most);

// Regions are avoided, or else reported.
const dropdown = { ...request, anchor: Rect.at(300, 200, 80, 20), sides: ["bottom"] };
const slid = place({ ...dropdown, avoid: [Rect.at(420, 280, 60, 60)] });
assert.deepEqual([slid.rect, slid.covered], [Rect.at(220, 220, 200, 100), []]);
const walledIn = { ...dropdown, avoid: [Rect.at(0, 0, 9, 9), Rect.at(0, 220, 800, 40)] };
assert.throws(() => place(walledIn), /bottom: blocked/);
assert.deepEqual(placeOrCover(walledIn).covered, [1]);

// A shift has the range of a coordinate, and can be set on a submenu's request.
const padded = Request.submenu(menu, Rect.at(400, 300, 200, 20), size, [screen]);
assert.equal(padded.shift, 0);
assert.deepEqual(placeOrCover({ ...padded, shift: -6 }).rect, Rect.at(600, 294, 200, 100));
assert.deepEqual(place({ ...dropdown, shift: 30 }).rect, Rect.at(270, 220, 200, 100));
assert.deepEqual(place({ ...dropdown, shift: -(2 ** 31) }).rect, Rect.at(100, 220, 200, 100));
for (const shift of [0.5, NaN, 2 ** 31, -(2 ** 31) - 1]) {
  assert.throws(() => place({ ...dropdown, shift }), InvalidArgument);
}

// A submenu's smallest width follows its size, even through JSON, unless its caller sets one.
const phone = [Rect.at(0, 0, 320, 600)];
const small = { width: 100, height: 100 };
const loading = Request.submenu(menu, Rect.at(10, 100, 200, 20), small, phone);
const loaded = JSON.parse(JSON.stringify({ ...loading, size: { width: 250, height: 100 } }));
assert.deepEqual(placeOrCover(loaded).rect, Rect.at(70, 100, 250, 100));
for (const minSize of [{ width: 1, height: 1 }, undefined]) {
  assert.deepEqual(placeOrCover({ ...loaded, minSize }).rect, Rect.at(210, 100, 110, 100));
}

// These specks are the slow case, since each one splits the room on two sides. The quickest of many
// frames is timed, so that a busy machine doesn't count against it.
const avoid = Array.from({ length: 200 }, (_, at) => Rect.at(10 + 9 * at, 2000 - 9 * at, 2, 2));
const large = { width: 4000, height: 4000 };
const crowded = { anchor: Rect.at(0, 0, 0, 0), size: large, clips: [], avoid };
const times = Array.from({ length: 100 }, () => {
  const start = performance.now();
  assert.deepEqual(placeOrCover(crowded).covered, []);
  return performance.now() - start;
});
assert.ok(Math.min(...times) < 10, `200 regions took ${Math.min(...times)} ms`);

// These lists have no limit, so the work has to stay linear in their lengths.
const clips = Array(1_000_000).fill(screen);
const sides = [...Array(500_000).fill("bottom"), ...Array(500_000).fill("top")];
assert.equal(place({ ...request, clips, sides }).side, "top");
assert.equal(placeOrCover({ ...request, anchor: screen, clips, sides }).side, "bottom");
assert.equal(placeOrCover(Request.submenu(menu, row, size, clips)).side, "left");
