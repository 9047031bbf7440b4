#!/usr/bin/env node
// A yes only removes what the question was about, whatever has happened behind it.
import assert from "node:assert/strict";
import { test } from "node:test";
import { withPage } from "./support/browser.mjs";

const dot = (number) => ({ device: "pen", samples: [[number * 1_000_000, 10_000, 10_000, 3000]] });

await test("a yes removes nothing if a file has finished opening behind the question", () =>
  withPage(async (page) => {
    for (const i of [0, 1]) await page.run(`sessionStorage["stroke-${i}"] = '${JSON.stringify(dot(i))}'`);
    await page.run(`document.body.className = "old"`);
    await page.send("Page.reload");
    await page.waitFor("body:not(.old) #ink path");
    for (const key of ["]", "Delete"]) await page.press(key);
    await page.waitFor("dialog[open]");

    const text = JSON.stringify({ format: "pen-strokes-1", strokes: [0, 1, 2].map(dot) });
    await page.run(`{
      const [field, chosen] = [document.querySelector("input[type=file]"), new DataTransfer()];
      chosen.items.add(new File(['${text}'], "dots.json", { type: "application/json" }));
      field.files = chosen.files;
      field.dispatchEvent(new Event("change", { bubbles: true }));
    }`);
    await page.waitFor("#ink > g:nth-of-type(3)");
    for (const [button, facts] of [["Remove it", "3 strokes, 3 samples"], ["Back to your sheet", "2 strokes, 2 samples"]]) {
      await page.click(button);
      await page.drawn();
      assert.deepEqual(await page.texts(".facts"), [facts]);
    }
  }),
);
