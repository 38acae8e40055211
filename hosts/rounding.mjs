// Runs the very code that README.md gives for rounding.
import assert from "node:assert/strict";
import { readFileSync } from "node:fs";
import test from "node:test";
import { InvalidArgument, Rect, Request, place, placeOrCover } from "../dist/js/index.js";

const readme = readFileSync(new URL("../README.md", import.meta.url), "utf8");
const [, advice] = readme.match(/## Rounding\n.*?```js\n(.*?)```/s);
const rounded = new Function(`${advice}; return rounded;`)();

const box = (x, y, width, height) => ({ left: x, top: y, right: x + width, bottom: y + height });
const dropdown = {
  anchor: box(300, 200, 80, 20),
  size: { width: 200, height: 100 },
  clips: [box(0, 0, 800, 600)],
  sides: ["bottom", "top"],
};

test("a clip that has collapsed between two pixels leaves no room", () => {
  const request = rounded({ ...dropdown, clips: [box(0, 100.5, 800, 0)] });
  assert.equal(Request.isAnchorInView(request), false);
  for (const call of [place, placeOrCover]) {
    assert.throws(() => call(request), /top: no room, right: not permitted, bottom: no room/);
  }
});

test("a toolbar still holds its button", () => {
  const anchor = box(300.5, 200, 79.5, 20);
  const avoid = [box(300.5, 190, 400, 40), box(420, 280, 60, 60)];
  for (const call of [place, placeOrCover]) {
    const menu = call(rounded({ ...dropdown, anchor, avoid, sides: ["bottom"] }));
    assert.deepEqual([menu.rect, menu.covered], [Rect.at(220, 220, 200, 100), []]);
  }
});

test("a clip whose bottom is above its top is refused", () => {
  const clips = [{ left: 0, top: 101, right: 800, bottom: 100 }];
  assert.throws(() => placeOrCover({ ...dropdown, clips }), InvalidArgument);
});

// Every rectangle whose edges are on, between or just beside the pixels near 0 and at the limits.
const [least, most] = [-(2 ** 31), 2 ** 31 - 1];
const edges = [least, least + 0.5, -1.5, -1, -0.75, -0.25, 0, 1e-9, 0.5, 1, 2.5, most - 0.5, most];
const spans = edges.flatMap((start, at) => edges.slice(at).map((end) => [start, end]));
const rects = spans.flatMap(([left, right]) =>
  spans.map(([top, bottom]) => ({ left, top, right, bottom })),
);

const isWhole = (rect) => Object.values(rect).every(Number.isInteger);
const isEmpty = (rect) => rect.left === rect.right || rect.top === rect.bottom;
const holds = (a, b) =>
  a.left <= b.left && a.top <= b.top && b.right <= a.right && b.bottom <= a.bottom;

test("any rectangle in range is accepted once it's rounded", () => {
  for (const rect of rects) {
    Request.isAnchorInView(rounded({ ...dropdown, anchor: rect, clips: [rect], avoid: [rect] }));
  }
});

test("a rounded clip shows just the whole pixels that the real one does", () => {
  const solid = rects.filter((rect) => isWhole(rect) && !isEmpty(rect));
  for (const rect of rects) {
    const [clip] = rounded({ ...dropdown, clips: [rect] }).clips;
    assert.ok(solid.every((each) => holds(clip, each) === holds(rect, each)), JSON.stringify(rect));
  }
});

test("a rounded region holds the real one, and any anchor that the real one held", () => {
  const anchors = rects.map((anchor) => [anchor, rounded({ ...dropdown, anchor }).anchor]);
  assert.ok(anchors.every(([real, anchor]) => holds(anchor, real)));
  for (const rect of rects) {
    const [region] = rounded({ ...dropdown, avoid: [rect] }).avoid;
    const losesOne = anchors.some(([real, anchor]) => holds(rect, real) && !holds(region, anchor));
    assert.ok(holds(region, rect) && !losesOne, JSON.stringify(rect));
  }
});
