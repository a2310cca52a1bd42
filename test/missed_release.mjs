#!/usr/bin/env node
// A page can miss the release of the mouse's button, as when a menu opens over it. The next click
// mustn't stitch all the way from there. A page test can't press a button that it hasn't released.
import assert from "node:assert/strict";
import { withPage } from "./support/chromium.mjs";
import { click, moveTo, placeOf } from "./support/controls.mjs";
import { grid, openDesign } from "./support/designs.mjs";

const bare = { title: "Bare", layout: {}, flosses: ["dmc_310"], rows: grid(40, 40, () => null) };

// This runs in the page.
function swallowNextRelease() {
  const swallow = (event) => event.stopImmediatePropagation();
  addEventListener("pointerup", swallow, { capture: true, once: true });
}

await withPage(process.env.SITE, async (page) => {
  await openDesign(page, bare);
  const { x, y } = await placeOf(page, "#cloth");
  await page.run(swallowNextRelease);
  for (const place of [{ x, y }, { x: x + 100, y }]) {
    await moveTo(page, place);
    await click(page, place);
  }

  await page.waitForText("310 Black, full cross");
  assert.deepEqual(await page.texts(".color-key .number"), ["1"]);
});
