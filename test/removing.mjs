#!/usr/bin/env node
// A yes only removes what the question was about, whatever has happened behind it.
import assert from "node:assert/strict";
import { test } from "node:test";
import { withPage } from "./support/browser.mjs";
import { dot } from "./support/strokes.mjs";

await test("a yes removes nothing if a file has finished opening behind the question", () =>
  withPage(async (page) => {
    const dots = [0, 1_000_000, 2_000_000].map(dot);
    await page.storeStrokes(dots.slice(0, 2));
    await page.reload();
    for (const key of ["]", "Delete"]) await page.press(key);
    await page.waitFor("dialog[open]");

    await page.openStrokes(dots);
    await page.waitFor("#ink > g:nth-of-type(3)");
    for (const [button, facts] of [["Remove it", "3 strokes, 3 samples"], ["Back to your sheet", "2 strokes, 2 samples"]]) {
      await page.click(button);
      await page.drawn();
      assert.deepEqual(await page.texts(".facts"), [facts]);
    }
  }),
);
