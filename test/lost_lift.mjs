#!/usr/bin/env node
// Page tests can't lose an event, so this gives the built page strokes whose lifts never come.
import assert from "node:assert/strict";
import { test } from "node:test";
import { withPage } from "./support/browser.mjs";

// Draws on an empty sheet, and expects each stroke's device and its samples' distances from the left.
const check = (title, steps, expected) =>
  test(title, () =>
    withPage(async (page) => {
      await page.click("Draw your own");
      await page.drawn();
      await steps(page, await page.placesIn(".paper"));
      await page.drawn();
      const kept = await page.storedStrokes();
      assert.deepEqual(kept.map((it) => [it.device, ...it.samples.map((sample) => Math.round(sample[1] / 100))]), expected);
    }),
  );

// Each event is a step, a distance from the left, and whatever else is reported.
async function send(page, at, device, events) {
  for (const [step, x, more] of events) await page[device](step, at(x, 100), more);
}

const firstDash = [["down", 100], ["move", 120]];
const hovering = [["hover", 200], ["hover", 300]];
const secondDash = [["down", 400], ["up", 420]];

for (const device of ["pen", "mouse"]) {
  const both = [[device, 100, 120], [device, 400, 420]];
  await check(
    `a ${device} that lands again starts a new stroke`,
    (page, at) => send(page, at, device, [...firstDash, ...secondDash]),
    both,
  );
  await check(
    `a ${device} that hovers has lifted, and records nothing`,
    (page, at) => send(page, at, device, [...firstDash, ...hovering, ...secondDash]),
    both,
  );
}

await check(
  "a pen that's still down goes on, though its pressure fails or only its barrel button is reported",
  (page, at) =>
    send(page, at, "pen", [...firstDash, ["move", 130, { force: 0 }], ["move", 140, { buttons: 2 }], ["up", 150]]),
  [["pen", 100, 120, 130, 140, 150]],
);

// Each event is a step, a pointer's id, and a place in thousandths of the element's width.
async function fire(page, selector, device, events) {
  const at = await page.placesIn(selector);
  for (const [step, id, x, y] of events) await page.fire(selector, device, id, step, at(x, y));
  await page.drawn();
}

await check(
  "a finger that lands alone isn't shut out by one that never lifted",
  (page) => fire(page, ".nib", "touch", [["down", 7, 100, 100], ["move", 7, 120, 100], ["down", 8, 400, 100], ["up", 8, 420, 100]]),
  [["touch", 100, 120], ["touch", 400, 420]],
);

const lostDrag = [["down", 7, 100, 5], ["move", 7, 400, 200]];
const wholeDrag = [["down", 8, 500, 5], ["move", 8, 700, 250], ["up", 8, 700, 250]];

await test("a finger can still select on the timeline after a lift is lost there", () =>
  withPage(async (page) => {
    await fire(page, ".plot", "touch", [...lostDrag, ...wholeDrag]);
    assert.equal((await page.texts(".closeup dd")).length, 5);
  }),
);

// What's selected and what's in view after these events, from a view of half the timeline.
async function outcome(page, selector, pointerType, events) {
  await page.press("Escape");
  await page.click("Show all");
  await page.click("Zoom in");
  await fire(page, selector, pointerType, events);
  return page.texts(".closeup dd, .scale span, .sweep");
}

for (const selector of [".plot", ".surface", ".overview"]) {
  await test(`a drag on ${selector} whose lift is lost ends as if it had come`, () =>
    withPage(async (page) => {
      const hover = [["hover", 7, 900, 100]];
      for (const [device, then] of [["mouse", hover], ["pen", hover], ["pen", wholeDrag], ["touch", wholeDrag]]) {
        const expected = await outcome(page, selector, device, [...lostDrag, ["up", 7, 400, 200], ...then]);
        assert.deepEqual(await outcome(page, selector, device, [...lostDrag, ...then]), expected);
      }
    }),
  );
}
