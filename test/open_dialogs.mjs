#!/usr/bin/env node
// Whatever is open over a tab, printing gives the very same PDF as it does with nothing open.
import assert from "node:assert/strict";
import { withPage } from "./support/chromium.mjs";
import { choose, pressKey, settle } from "./support/controls.mjs";
import { grid, openDesign } from "./support/designs.mjs";
import { pagesIn, printToPdf } from "./support/printing.mjs";

const rows = grid(45, 4, () => ({ color: 0, kind: "x" }));
const design = { title: "Band", layout: {}, flosses: ["dmc_310"], rows };

// Each has the controls to click, and some text that then shows.
const onEveryTab = [
  [["New", "The example sampler"], "Replace “Band”?"],
  [["New", "Bare cloth…"], "Squares across"],
  [["New", "From a picture…"], "Start from a picture"],
  [["New"], "The example sampler"],
];
const inEditor = [
  [["Resize"], "Resize the grid"],
  [["Add color"], "Add a color"],
];

async function printout(page) {
  await settle(page);
  return printToPdf(page);
}

async function raiseNotice(page) {
  await choose(page, "Design");
  await page.run(() => document.querySelector("input[type=number]").focus());
  await page.send("Input.insertText", { text: "64" });
  await pressKey(page, "Tab");
  await page.waitForText("Threads per inch:");
}

await withPage(process.env.SITE, async (page) => {
  await openDesign(page, design);
  const spoiled = [];
  for (const tab of ["Design", "Shopping list", "Print"]) {
    await choose(page, tab);
    const expected = await printout(page);
    assert.equal(pagesIn(expected), tab === "Shopping list" ? 1 : 4);

    for (const [clicks, text] of tab === "Design" ? [...onEveryTab, ...inEditor] : onEveryTab) {
      await choose(page, tab, ...clicks);
      await page.waitForText(text);
      if ((await printout(page)) !== expected) spoiled.push([tab, ...clicks].join(" > "));
      await pressKey(page, "Escape");
    }

    await raiseNotice(page);
    await choose(page, tab);
    if ((await printout(page)) !== expected) spoiled.push(`${tab}, with a notice`);
    await choose(page, "Dismiss");
  }

  assert.deepEqual(spoiled, []);
});
