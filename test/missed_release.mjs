#!/usr/bin/env node
// A page can miss the release of the mouse's button, as when a menu opens over it. The next click
// mustn't stitch all the way from there. A page test can't press a button that it hasn't released.
import assert from "node:assert/strict";
import { withPage } from "./support/chromium.mjs";
import { grid, openDesign } from "./support/designs.mjs";

const bare = { title: "Bare", layout: {}, flosses: ["dmc_310"], rows: grid(40, 40, () => null) };

// The next two functions run in the page.
function middleOfCloth() {
  const { left, top, width, height } = document.querySelector("#cloth").getBoundingClientRect();
  return { x: left + width / 2, y: top + height / 2 };
}

function swallowNextRelease() {
  const swallow = (event) => event.stopImmediatePropagation();
  addEventListener("pointerup", swallow, { capture: true, once: true });
}

await withPage(process.env.SITE, async (page) => {
  await openDesign(page, bare);
  const { x, y } = await page.run(middleOfCloth);
  await page.run(swallowNextRelease);
  for (const place of [{ x, y }, { x: x + 100, y }]) {
    await page.send("Input.dispatchMouseEvent", { type: "mouseMoved", ...place });
    for (const type of ["mousePressed", "mouseReleased"]) {
      await page.send("Input.dispatchMouseEvent", { type, ...place, button: "left", clickCount: 1 });
    }
  }

  await page.waitForText("310 Black, full cross");
  assert.deepEqual(await page.texts(".color-key .number"), ["1"]);
});
