#!/usr/bin/env node
// The sheet goes with its tab, so the page has to have the browser ask before that's closed.
import assert from "node:assert/strict";
import { test } from "node:test";
import { withPage } from "./support/browser.mjs";

async function draw(page) {
  await page.drawn();
  const at = await page.placesIn(".paper");
  await page.mouse("down", at(100, 100));
  await page.mouse("up", at(200, 100));
}

async function wouldAsk(page) {
  await page.drawn();
  return page.run(`!dispatchEvent(new Event("beforeunload", { cancelable: true }))`);
}

await test("closing the tab on a drawing asks first", () =>
  withPage(async (page) => {
    await page.click("Draw your own");
    await draw(page);
    assert.equal(await wouldAsk(page), true);
  }),
);

await test("it asks just while the sheet has strokes that aren't known to be saved", () =>
  withPage(async (page) => {
    await page.send("Page.setDownloadBehavior", { behavior: "deny" });
    const steps = {
      draw: () => draw(page),
      sample: () => page.run(`[...document.querySelectorAll("[role=menuitemradio]")].at(-1).click()`),
      rename: async () => {
        await page.click("Rename take");
        await page.waitFor("dialog input:focus");
        await page.send("Input.insertText", { text: "new nib" });
        await page.click("Rename");
      },
      remove: async () => {
        await page.press("]");
        await page.press("Delete");
        await page.waitFor("dialog[open]");
        await page.click("Remove it");
      },
      reload: () => page.reload(),
    };
    // Any other step is a button to click.
    for (const [step, asks] of [
      ["Draw your own", false], ["draw", true], ["Save", false], ["draw", true],
      ["Your sheet", true], ["sample", true], ["Save", true], ["Back to your sheet", true], ["Save", false],
      ["reload", true], ["Save", false], ["Clear", false], ["Clear it", false], ["draw", true],
      ["New take", true], ["Save", false], ["draw", true], ["Save", false], ["rename", true], ["Save", false],
      ["draw", true], ["Save", false], ["remove", true], ["Save", false], ["remove", true],
      ["Take 1", true], ["remove", false], ["draw", true],
    ]) {
      await (steps[step]?.() ?? page.click(step));
      assert.equal(await wouldAsk(page), asks, `after ${step}`);
    }
  }),
);
