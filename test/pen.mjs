#!/usr/bin/env node
// Page tests have a mouse and fingers but no pen, so this gives the built page a pen's events.
import assert from "node:assert/strict";
import { withPage } from "./support/browser.mjs";

await withPage(async (page) => {
  await page.click("Draw your own");
  await page.drawn();
  const at = await page.placesIn(".paper");
  const start = Date.now() / 1000;
  const pen = (step, ms, x, y, force) => page.pen(step, at(x, y), { force, timestamp: start + ms / 1000 });

  // A palm lands first, and stays down.
  await page.fingers("touchStart", at(800, 400));

  // The moves are sent all at once, so Chromium merges many of them into each event.
  const forces = Array.from({ length: 201 }, (_, i) => Math.min(0.2 + Math.min(i, 200 - i) / 100, 1));
  await pen("down", 0, 100, 200, forces[0]);
  await Promise.all(forces.slice(1).map((force, i) => pen("move", 5 * i + 5, 102 + 2 * i, 200, force)));
  await pen("up", 1005, 500, 200, 0);

  // It loses contact for a moment, and goes on the same way.
  await pen("down", 1030, 512, 200, 0.3);
  await pen("move", 1060, 540, 200, 0.3);
  await pen("up", 1065, 540, 200, 0);
  await page.fingers("touchEnd");
  await page.drawn();

  const strokes = await page.storedStrokes();
  assert.deepEqual(strokes.map((stroke) => stroke.device), ["pen", "pen"]);

  const samples = strokes[0].samples;
  assert.deepEqual(samples.map((it) => it[3]), [...forces, 0].map((force) => Math.round(force * 10_000)));
  assert.deepEqual(samples.map((it) => Math.round(it[1] / 100)), [...forces.map((_, i) => 100 + 2 * i), 500]);
  // The browser blurs its clock a little, so each time is checked to the nearest step of 5 ms.
  assert.deepEqual(samples.map((it) => Math.round(it[0] / 5000)), samples.map((_, i) => i));
  assert.deepEqual(await page.texts(".verdict article strong"), ["1 dropout.", "Pressure hit its ceiling once."]);
});
