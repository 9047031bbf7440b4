#!/usr/bin/env node
// Gives the built page ten minutes of drawing, checks what it shows, and prints how long things take.
import assert from "node:assert/strict";
import { withPage } from "./support/browser.mjs";

const strokeCount = 500;

// Each stroke lasts a second, and every tenth is at full pressure for its middle.
function stroke(number) {
  const samples = Array.from({ length: 200 }, (_, i) => [
    number * 1_200_000 + i * 5000,
    2000 + (number % 5) * 19_000 + i * 90,
    2000 + Math.floor(number / 5) * 450 + Math.round(80 * Math.sin(i / 4)),
    Math.min(10_000, 1000 + Math.min(i, 199 - i) * (number % 10 ? 30 : 150)),
  ]);
  return { device: "pen", samples };
}

await withPage(async (page) => {
  async function timed(what, steps) {
    const start = performance.now();
    await steps();
    await page.drawn();
    console.log(`${what}: ${Math.round(performance.now() - start)} ms`);
  }

  const mouse = (step, box, x, y) => page.mouse(step, { x: box.x + x, y: box.y + y });
  async function drag(what, box) {
    await timed(`${what}, press`, () => mouse("down", box, 100, 100));
    await timed(`${what}, 30 moves`, async () => {
      for (let i = 1; i <= 30; i++) await mouse("move", box, 100 + 5 * i, 100 + i);
    });
    await timed(`${what}, lift`, () => mouse("up", box, 250, 130));
  }

  await page.storeStrokes(Array.from({ length: strokeCount }, (_, number) => stroke(number)));
  await timed("Loading", async () => {
    await page.reload();
    await page.waitFor(`#ink > g:nth-of-type(${strokeCount})`);
  });
  assert.deepEqual(await page.texts(".facts"), ["500 strokes, 100,000 samples, 200 a second"]);
  assert.deepEqual(await page.texts(".settings strong"), ["Pressure hit its ceiling 50 times."]);

  const [paper, plot] = [await page.box(".paper"), await page.box(".plot")];
  await drag("Drawing", paper);
  await timed("Previewing", () => page.click("Preview"));
  await drag("Drawing with a preview", paper);
  assert.match((await page.texts(".facts"))[0], /^502 strokes, 100,064 samples/);

  await page.click("Select");
  await timed("Pointing, 30 moves", async () => {
    for (let i = 0; i < 30; i++) await mouse("hover", paper, 300 + i, 200);
  });
  await drag("Selecting on the timeline", plot);
  await drag("Selecting on the paper", paper);
  await timed("Zooming out", () => page.click("Show all"));
  assert.equal((await page.texts(".closeup dd")).length, 5);

  // Otherwise the browser would ask before reloading.
  await page.send("Page.setDownloadBehavior", { behavior: "deny" });
  await timed("Saving", () => page.click("Save"));

  // The same strokes in twelve takes. The last has 62, with the two that the mouse drew.
  for (let i = 1; i < 12; i++) await page.storeTake(40 * i);
  await timed("Loading twelve takes", async () => {
    await page.reload();
    await page.waitFor(".names > :nth-of-type(12)");
  });
  assert.deepEqual(await page.texts(".settings strong"), ["Pressure hit its ceiling 6 times."]);
  await timed("Comparing", () => page.click("Compare"));
  assert.deepEqual(await page.texts(".changes tr:last-child td"), ["Ceilings", "4 of 40", "6 of 60", "No clear change"]);
  await drag("Drawing in the twelfth take", paper);
  await drag("Selecting in an older take", plot);
  assert.deepEqual(await page.texts("#takes"), ["Take 2"]);

  // The very first stroke goes, so every other has to move.
  for (const key of ["j", "]", "Delete"]) await page.press(key);
  await page.waitFor("dialog[open]");
  await timed("Removing the first stroke", () => page.click("Remove it"));
  assert.deepEqual(await page.texts(".changes tr:last-child td"), ["Ceilings", "4 of 40", "6 of 60", "No clear change"]);
  assert.match((await page.texts(".facts"))[0], /^502 strokes, 99,896 samples/);
  await page.click("Save");
  await page.reload();
  assert.match((await page.texts(".facts"))[0], /^502 strokes, 99,896 samples/);
});
