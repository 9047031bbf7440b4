#!/usr/bin/env node
// Page tests have no pen, so this rests a palm on the built page while a pen drags.
import assert from "node:assert/strict";
import { test } from "node:test";
import { setTimeout as sleep } from "node:timers/promises";
import { withPage } from "./support/browser.mjs";
import { line } from "./support/strokes.mjs";

const withLine = (steps) =>
  withPage(async (page) => {
    await page.storeStrokes([line(0)]);
    await page.reload();
    await page.click("Select");
    await page.drawn();
    await steps(page);
  });

// A place is an element, and shares of its width and height.
async function locate(page, [selector, x, y]) {
  const box = await page.box(selector);
  return { x: box.x + x * box.width, y: box.y + y * box.height };
}

const pen = async (page, step, place) => page.pen(step, await locate(page, place));

async function slide(page, from, pixels) {
  await page.fingers("touchStart", from);
  for (const share of [0.5, 1]) await page.fingers("touchMove", { x: from.x + share * pixels, y: from.y });
}

const shown = (page, selector) => page.drawn().then(() => page.texts(selector));
const selected = async (page) => (await shown(page, ".closeup dd"))[0];
const scale = (page) => shown(page, ".scale span");

// The palm lands "first" or "halfway", slides by some pixels, and lifts "early" or "last".
async function dragBeside(page, [from, middle, to], palm, lands, lifts, pixels = 30) {
  await page.press("Escape");
  await page.click("Show all");
  if (from[0] === ".overview") await page.click("Zoom in");
  await page.drawn();
  const resting = palm && (await locate(page, palm));
  if (lands === "first") await page.fingers("touchStart", resting);
  await pen(page, "down", from);
  await pen(page, "move", middle);
  if (lands === "halfway") await page.fingers("touchStart", resting);
  if (palm && pixels > 0) await page.fingers("touchMove", { ...resting, x: resting.x + pixels });
  if (lifts === "early") await page.fingers("touchEnd");
  await pen(page, "move", to);
  await pen(page, "up", to);
  if (lifts === "last") await page.fingers("touchEnd");
  return [await selected(page), await scale(page), await page.texts(".position, .facts, .sweep, .smoothing dd")];
}

const box = [[".paper", 0.2, 0.4], [".paper", 0.3, 0.5], [".paper", 0.4, 0.6]];
const period = [[".plot", 0.2, 0.5], [".plot", 0.4, 0.5], [".plot", 0.6, 0.5]];

for (const [name, drag, palm, count] of [
  ["box", box, [".paper", 0.7, 0.9], "403"],
  ["drag along the traces", period, [".plot", 0.8, 0.5], "481"],
]) {
  await test(`a palm doesn't change a pen's ${name}`, () =>
    withLine(async (page) => {
      const alone = await dragBeside(page, drag);
      assert.equal(alone[0], count);
      for (const lands of ["halfway", "first"]) {
        for (const lifts of ["early", "last"]) assert.deepEqual(await dragBeside(page, drag, palm, lands, lifts), alone);
      }
    }),
  );
}

const strip = [[".overview", 0.3, 0.5], [".overview", 0.4, 0.5], [".overview", 0.6, 0.5]];

// The last two follow a finger as soon as it lands, which they may if no pen is down yet.
const palms = [
  [[".paper", 0.5, 0.5], ["halfway", "first"]],
  [[".plot", 0.8, 0.5], ["halfway", "first"]],
  [["[aria-label='Zoom in']", 0.5, 0.5], ["halfway", "first"]],
  [[".overview", 0.8, 0.5], ["halfway"]],
  [["input[type=range]", 0.8, 0.5], ["halfway"]],
];

for (const drag of [box, period, strip]) {
  await test(`while a pen drags on ${drag[0][0]}, a finger changes nothing wherever it is`, () =>
    withLine(async (page) => {
      await page.click("Smoothing");
      const alone = await dragBeside(page, drag);
      for (const [palm, landings] of palms) {
        for (const lands of landings) {
          for (const [lifts, pixels] of [["early", 0], ["early", 30], ["last", 0], ["last", 30]]) {
            const how = `on ${palm[0]}, landing ${lands}, sliding ${pixels} and lifting ${lifts}`;
            assert.deepEqual([how, await dragBeside(page, drag, palm, lands, lifts, pixels)], [how, alone]);
          }
        }
      }
    }),
  );
}

await test("a palm draws nothing on her sheet while a pen drags on the traces", () =>
  withLine(async (page) => {
    await page.press("d");
    await page.waitFor(".nib");
    const alone = await dragBeside(page, period);
    for (const lands of ["halfway", "first"]) {
      for (const lifts of ["early", "last"]) {
        assert.deepEqual(await dragBeside(page, period, [".paper", 0.7, 0.9], lands, lifts), alone);
      }
    }
  }),
);

await test("a new finger selects once the pen hovers, though the palm is still down", () =>
  withLine(async (page) => {
    const [palm, from, to] = await Promise.all([0.9, 0.6, 0.7].map((x) => locate(page, [".plot", x, 0.5])));
    await pen(page, "down", period[0]);
    await pen(page, "move", period[1]);
    await page.fingers("touchStart", palm);
    await pen(page, "hover", box[0]);
    await page.fingers("touchStart", palm, from);
    await page.fingers("touchMove", palm, to);
    await page.fingers("touchEnd");
    assert.match(await selected(page), /^1(19|20|21)$/);
  }),
);

await test("a pen can point at the traces where a palm rested before its drag", () =>
  withLine(async (page) => {
    await dragBeside(page, box, [".plot", 0.8, 0.5], "first", "last");

    // Chromium follows the first move with a mouse's leaving the paper, which ends that hover.
    for (const place of period) await pen(page, "hover", place);
    assert.match((await shown(page, ".position"))[0], /^Stroke 1, sample/);
  }),
);

await test("once the pen and the palm have lifted, one finger selects and two zoom", () =>
  withLine(async (page) => {
    const [, whole] = await dragBeside(page, period, [".plot", 0.8, 0.5], "halfway", "last");
    const [left, right] = [await locate(page, [".plot", 0.1, 0.5]), await locate(page, [".plot", 0.2, 0.5])];
    await slide(page, left, right.x - left.x);
    await page.fingers("touchEnd");
    assert.match(await selected(page), /^1(19|20|21)$/);
    await page.fingers("touchStart", left, right);
    await page.fingers("touchMove", left, { ...right, x: right.x + 200 });
    await page.fingers("touchEnd");
    assert.notDeepEqual(await scale(page), whole);
  }),
);

await test("a finger waits 5 s for a pen whose lift is lost", () =>
  withLine(async (page) => {
    await pen(page, "down", period[0]);
    await pen(page, "move", period[1]);
    const byPen = await selected(page);
    const [left, right] = [await locate(page, [".plot", 0.6, 0.5]), await locate(page, [".plot", 0.7, 0.5])];
    const dragAfter = async (ms) => {
      await sleep(ms);
      await slide(page, left, right.x - left.x);
      await page.fingers("touchEnd");
      return selected(page);
    };
    assert.equal(await dragAfter(1000), byPen);
    assert.match(await dragAfter(5000), /^1(19|20|21)$/);
  }),
);

// Each take is one line, and Take 2 begins just before halfway along the timeline.
const withTwoTakes = (steps) =>
  withPage(async (page) => {
    await page.storeStrokes([line(0), line(5_500_000)]);
    await page.storeTake(1);
    await page.reload();
    await steps(page);
  });

const olderTake = [[".plot", 0.1, 0.5], [".names button", 0.5, 0.5]];

await test("a palm on an older take doesn't change what a pen selects", () =>
  withTwoTakes(async (page) => {
    await page.click("Select");
    const alone = await dragBeside(page, box);
    for (const palm of olderTake) {
      for (const lands of ["halfway", "first"]) {
        for (const pixels of [0, 30]) assert.deepEqual(await dragBeside(page, box, palm, lands, "last", pixels), alone);
      }
    }
  }),
);

await test("a palm on an older take doesn't choose it while a pen draws", () =>
  withTwoTakes(async (page) => {
    for (const palm of olderTake) {
      for (const lands of ["halfway", "first"]) {
        for (const [lifts, pixels] of [["early", 0], ["early", 30], ["last", 0], ["last", 30]]) {
          await dragBeside(page, box, palm, lands, lifts, pixels);
          const how = `on ${palm[0]}, landing ${lands}, sliding ${pixels} and lifting ${lifts}`;
          assert.deepEqual([how, await shown(page, "#takes, .segmented [aria-pressed=true]")], [how, ["Draw", "Take 2"]]);
        }
      }
    }
    // Each of the 16 new strokes has all four of its samples.
    assert.match((await shown(page, ".facts"))[0], /^18 strokes, 2,066 samples/);
  }),
);

await test("a pen adds no ink to an older take", () =>
  withTwoTakes(async (page) => {
    await page.click("Take 1");
    await dragBeside(page, box);
    assert.equal(await selected(page), "403");
    assert.match((await shown(page, ".facts"))[0], /^2 strokes/);
  }),
);
