#!/usr/bin/env node
// Whatever Save can write, Open has to take.
import assert from "node:assert/strict";
import { test } from "node:test";
import { withPage } from "./support/browser.mjs";

// Opens a file whose text is made in the page, and gives the session's figures or the complaint.
async function open(page, makeText) {
  const before = await page.texts(".facts");
  await page.openFile(makeText);
  for (;;) {
    await page.drawn();
    const said = (await page.texts(".facts, .toast")).at(-1);
    if (said !== before[0]) return said;
  }
}

// Strokes of a second each, from a pen that reports 1000 times a second.
function session(strokeCount) {
  const strokes = Array.from({ length: strokeCount }, (_, number) => ({
    device: "pen",
    samples: Array.from({ length: 1000 }, (_, i) => [number * 1_200_000 + i * 1000, 10_000 + 15 * i, 10_000 + 40 * number, 3000 + i]),
  }));
  return JSON.stringify({ format: "pen-strokes-1", strokes });
}

await test("a quarter of an hour from a fast pen opens", () =>
  withPage(async (page) => {
    assert.equal(await open(page, `(${session})(750)`), "750 strokes, 750,000 samples, 1000 a second");
  }),
);

for (const megabytes of [21, 200]) {
  await test(`a file of ${megabytes} MB is judged by what it holds`, () =>
    withPage(async (page) => {
      const padding = `" ".repeat(${megabytes}e6)`;
      assert.equal(await open(page, `(${session})(1) + ${padding}`), "1 stroke, 1,000 samples, 1000 a second");
      assert.match(await open(page, `"[]" + ${padding}`), /isn't a session/);
    }),
  );
}
