#!/usr/bin/env node
// Page tests can only drag with the left button, so this drags on the built page with the right one.
import assert from "node:assert/strict";
import { test } from "node:test";
import { withPage } from "./support/browser.mjs";
import { line } from "./support/strokes.mjs";

// From one distance along the element to another, and across the line if that's the paper.
async function drag(page, selector, from, to, button) {
  const at = await page.placesIn(selector);
  const held = { button, buttons: button === "right" ? 2 : 1 };
  const end = at(to, selector === ".paper" ? 300 : 50);
  await page.mouse("down", at(from, 30), held);
  await page.mouse("move", end, held);
  await page.mouse("up", end, { button });
  await page.drawn();
}

const selection = (page) => page.run(`document.querySelector(".paper .highlight").getAttribute("d")`);

for (const selector of [".plot", ".paper"]) {
  await test(`a drag on ${selector} leaves the selection as it is, if it's with the right button`, () =>
    withPage(async (page) => {
      await page.openStrokes([line(0)]);
      await page.waitFor("#ink > g:only-of-type");
      await drag(page, ".plot", 100, 200, "left");
      const before = await selection(page);
      assert.match(before, /^M/);
      await drag(page, selector, 400, 550, "right");
      assert.equal(await selection(page), before);
      await drag(page, selector, 400, 550, "left");
      assert.notEqual(await selection(page), before);
    }),
  );
}
