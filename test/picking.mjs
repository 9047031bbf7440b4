#!/usr/bin/env node
// Chooses what one of Compare's lists already shows, for which the browser reports no change.
import assert from "node:assert/strict";
import { setTimeout as sleep } from "node:timers/promises";
import { withPage } from "./support/browser.mjs";
import { dot } from "./support/strokes.mjs";

await withPage(async (page) => {
  await page.storeStrokes([dot(0), dot(600_000)]);
  await page.storeTake(1);
  await page.reload();
  await page.click("Compare");
  await page.waitFor(".sides select");

  const codes = { Enter: 13, Escape: 27, ArrowUp: 38, ArrowDown: 40 };
  async function inList(side, keys) {
    const list = `.sides label:${side === "Before" ? "first" : "last"}-child select`;
    const { x, y } = await page.box(list);
    for (const step of ["down", "up"]) await page.mouse(step, { x: x + 9, y: y + 9 });
    await page.waitFor(`${list}:open`);

    // The list opens in a window of its own, which takes a moment to hear keys.
    await sleep(1000);
    for (const key of keys) {
      for (const type of ["rawKeyDown", "keyUp"]) {
        await page.send("Input.dispatchKeyEvent", { type, key, windowsVirtualKeyCode: codes[key] });
      }
    }
    await page.waitFor(`${list}:not(:open)`);
    await page.drawn();
    return page.texts(".sides option:checked");
  }

  // Looking at a list picks nothing, so the after still makes way.
  await inList("After", ["Escape"]);
  assert.deepEqual(await inList("Before", ["ArrowDown", "Enter"]), ["Take 2", "Take 1"]);
  await inList("After", ["Enter"]);
  assert.deepEqual(await inList("Before", ["ArrowUp", "Enter"]), ["Take 1", "Take 1"]);
});
