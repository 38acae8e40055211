// Runs the very code that README.md gives for rounding.
import assert from "node:assert/strict";
import { readFileSync } from "node:fs";
import test from "node:test";
import { InvalidArgument, Rect, Request, place, placeOrCover } from "../dist/js/index.js";

const readme = readFileSync(new URL("../README.md", import.meta.url), "utf8");
const [, advice] = readme.match(/## Rounding\n.*?```js\n(.*?)```/s);
const rounded = new Function(`${advice}; return rounded;`)();

const box = (x, y, width, height) => ({ left: x, top: y, right: x + width, bottom: y + height });
const dropdown = {
  anchor: box(300, 200, 80, 20),
  size: { width: 200, height: 100 },
  clips: [box(0, 0, 800, 600)],
  sides: ["bottom", "top"],
};

test("a clip that has collapsed between two pixels leaves no room", () => {
  const request = rounded({ ...dropdown, clips: [box(0, 100.5, 800, 0)] });
  assert.equal(Request.isAnchorInView(request), false);
  for (const call of [place, placeOrCover]) {
    assert.throws(() => call(request), /top: no room, right: not permitted, bottom: no room/);
  }
});

test("a toolbar still holds its button", () => {
  const anchor = box(300.5, 200, 79.5, 20);
  const avoid = [box(300.5, 190, 400, 40), box(420, 280, 60, 60)];
  for (const call of [place, placeOrCover]) {
    const menu = call(rounded({ ...dropdown, anchor, avoid, sides: ["bottom"] }));
    assert.deepEqual([menu.rect, menu.covered], [Rect.at(220, 220, 200, 100), []]);
  }
});

test("a clip whose bottom is above its top is refused", () => {
  const clips = [{ left: 0, top: 101, right: 800, bottom: 100 }];
  assert.throws(() => placeOrCover({ ...dropdown, clips }), InvalidArgument);
});
