#!/usr/bin/env node
// Page tests can't lose an event, so this gives the built page strokes whose lifts never come.
import assert from "node:assert/strict";
import { test } from "node:test";
import { withPage } from "./support/browser.mjs";

// Draws on an empty sheet, and expects each stroke's device and its samples' distances from the left.
const check = (title, steps, expected) =>
  test(title, () =>
    withPage(async (page) => {
      await page.click("Draw your own");
      await page.drawn();
      const paper = await page.box(".paper");
      const at = (x) => ({ x: paper.x + (x * paper.width) / 1000, y: paper.y + 100 });
      await steps(page, at);
      await page.drawn();
      const kept = await page.run("Object.keys(sessionStorage).sort().map((key) => JSON.parse(sessionStorage[key]))");
      assert.deepEqual(kept.map((it) => [it.device, ...it.samples.map((sample) => Math.round(sample[1] / 100))]), expected);
    }),
  );

// Each event is a type, a place, the buttons that are down, and a pressure.
async function send(page, at, pointerType, events) {
  for (const [type, x, buttons, force] of events) {
    const button = type === "mouseMoved" && buttons === 0 ? "none" : "left";
    await page.send("Input.dispatchMouseEvent", { type, ...at(x), pointerType, button, buttons, force, clickCount: 1 });
  }
}

const firstDash = [["mousePressed", 100, 1, 0.3], ["mouseMoved", 120, 1, 0.3]];
const hovering = [["mouseMoved", 200, 0, 0], ["mouseMoved", 300, 0, 0]];
const secondDash = [["mousePressed", 400, 1, 0.3], ["mouseReleased", 420, 0, 0]];

for (const device of ["pen", "mouse"]) {
  const both = [[device, 100, 120], [device, 400, 420]];
  await check(
    `a ${device} that lands again starts a new stroke`,
    (page, at) => send(page, at, device, [...firstDash, ...secondDash]),
    both,
  );
  await check(
    `a ${device} that hovers has lifted, and records nothing`,
    (page, at) => send(page, at, device, [...firstDash, ...hovering, ...secondDash]),
    both,
  );
}

await check(
  "a pen that's still down goes on, though its pressure fails or only its barrel button is reported",
  (page, at) =>
    send(page, at, "pen", [
      ...firstDash, ["mouseMoved", 130, 1, 0], ["mouseMoved", 140, 2, 0.3], ["mouseReleased", 150, 0, 0],
    ]),
  [["pen", 100, 120, 130, 140, 150]],
);

// Chromium's own touches always end, so these events are made in the page.
await check(
  "a finger that lands alone isn't shut out by one that never lifted",
  async (page, at) => {
    for (const [type, x, pointerId] of [
      ["pointerdown", 100, 7], ["pointermove", 120, 7], ["pointerdown", 400, 8], ["pointerup", 420, 8],
    ]) {
      const { x: clientX, y: clientY } = at(x);
      const init = { clientX, clientY, pointerId, pointerType: "touch", isPrimary: true, buttons: 1, bubbles: true };
      await page.run(`document.querySelector(".nib").dispatchEvent(new PointerEvent("${type}", ${JSON.stringify(init)}))`);
    }
  },
  [["touch", 100, 120], ["touch", 400, 420]],
);
