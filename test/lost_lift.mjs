#!/usr/bin/env node
// Page tests can't lose an event, so this gives the built page strokes whose lifts never come.
import assert from "node:assert/strict";
import { test } from "node:test";
import { withPage } from "./support/browser.mjs";

// Draws on an empty sheet, and expects each stroke's device and its samples' distances from the left.
const check = (title, steps, expected) =>
  test(title, () =>
    withPage(async (page) => {
      await page.click("Draw your own");
      await page.drawn();
      const paper = await page.box(".paper");
      const at = (x) => ({ x: paper.x + (x * paper.width) / 1000, y: paper.y + 100 });
      await steps(page, at);
      await page.drawn();
      const kept = await page.run("Object.keys(sessionStorage).sort().map((key) => JSON.parse(sessionStorage[key]))");
      assert.deepEqual(kept.map((it) => [it.device, ...it.samples.map((sample) => Math.round(sample[1] / 100))]), expected);
    }),
  );

// Each event is a type, a place, the buttons that are down, and a pressure.
async function send(page, at, pointerType, events) {
  for (const [type, x, buttons, force] of events) {
    const button = type === "mouseMoved" && buttons === 0 ? "none" : "left";
    await page.send("Input.dispatchMouseEvent", { type, ...at(x), pointerType, button, buttons, force, clickCount: 1 });
  }
}

const firstDash = [["mousePressed", 100, 1, 0.3], ["mouseMoved", 120, 1, 0.3]];
const hovering = [["mouseMoved", 200, 0, 0], ["mouseMoved", 300, 0, 0]];
const secondDash = [["mousePressed", 400, 1, 0.3], ["mouseReleased", 420, 0, 0]];

for (const device of ["pen", "mouse"]) {
  const both = [[device, 100, 120], [device, 400, 420]];
  await check(
    `a ${device} that lands again starts a new stroke`,
    (page, at) => send(page, at, device, [...firstDash, ...secondDash]),
    both,
  );
  await check(
    `a ${device} that hovers has lifted, and records nothing`,
    (page, at) => send(page, at, device, [...firstDash, ...hovering, ...secondDash]),
    both,
  );
}

await check(
  "a pen that's still down goes on, though its pressure fails or only its barrel button is reported",
  (page, at) =>
    send(page, at, "pen", [
      ...firstDash, ["mouseMoved", 130, 1, 0], ["mouseMoved", 140, 2, 0.3], ["mouseReleased", 150, 0, 0],
    ]),
  [["pen", 100, 120, 130, 140, 150]],
);

// Chromium's own touches always end, so these events are made in the page.
await check(
  "a finger that lands alone isn't shut out by one that never lifted",
  async (page, at) => {
    for (const [type, x, pointerId] of [
      ["pointerdown", 100, 7], ["pointermove", 120, 7], ["pointerdown", 400, 8], ["pointerup", 420, 8],
    ]) {
      const { x: clientX, y: clientY } = at(x);
      const init = { clientX, clientY, pointerId, pointerType: "touch", isPrimary: true, buttons: 1, bubbles: true };
      await page.run(`document.querySelector(".nib").dispatchEvent(new PointerEvent("${type}", ${JSON.stringify(init)}))`);
    }
  },
  [["touch", 100, 120], ["touch", 400, 420]],
);

// Each event is a type, a pointer's id, and a place in thousandths of the element's width.
async function fire(page, selector, pointerType, events) {
  const box = await page.box(selector);
  for (const [type, pointerId, x, y] of events) {
    const buttons = type === "up" || type === "hover" ? 0 : 1;
    const [clientX, clientY] = [box.x + (x * box.width) / 1000, box.y + (y * box.width) / 1000];
    const init = { clientX, clientY, pointerId, pointerType, buttons, pressure: buttons / 2, isPrimary: true, bubbles: true };
    const event = `new PointerEvent("pointer${type === "hover" ? "move" : type}", ${JSON.stringify(init)})`;
    await page.run(`document.querySelector("${selector}").dispatchEvent(${event})`);
  }
  await page.drawn();
}

const lostDrag = [["down", 7, 100, 5], ["move", 7, 400, 200]];
const wholeDrag = [["down", 8, 500, 5], ["move", 8, 700, 250], ["up", 8, 700, 250]];

await test("a finger can still select on the timeline after a lift is lost there", () =>
  withPage(async (page) => {
    await fire(page, ".plot", "touch", [...lostDrag, ...wholeDrag]);
    assert.equal((await page.texts(".closeup dd")).length, 5);
  }),
);

// What's selected and what's in view after these events, from a view of half the timeline.
async function outcome(page, selector, pointerType, events) {
  await page.send("Input.dispatchKeyEvent", { type: "keyDown", key: "Escape" });
  await page.click("Show all");
  await page.run(`document.querySelector("[aria-label='Zoom in']").click()`);
  await fire(page, selector, pointerType, events);
  return page.texts(".closeup dd, .scale span, .sweep");
}

for (const selector of [".plot", ".surface", ".overview"]) {
  await test(`a drag on ${selector} whose lift is lost ends as if it had come`, () =>
    withPage(async (page) => {
      const hover = [["hover", 7, 900, 100]];
      for (const [device, then] of [["mouse", hover], ["pen", hover], ["pen", wholeDrag], ["touch", wholeDrag]]) {
        const expected = await outcome(page, selector, device, [...lostDrag, ["up", 7, 400, 200], ...then]);
        assert.deepEqual(await outcome(page, selector, device, [...lostDrag, ...then]), expected);
      }
    }),
  );
}
