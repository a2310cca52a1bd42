#!/usr/bin/env node
// Whatever is open over a tab, printing gives the very same PDF as it does with nothing open.
import assert from "node:assert/strict";
import { withPage } from "./support/chromium.mjs";
import { grid, openDesign } from "./support/designs.mjs";

const rows = grid(45, 4, () => ({ color: 0, kind: "x" }));
const design = { title: "Band", layout: {}, flosses: ["dmc_310"], rows };

// Each has the controls to click, and some text that then shows.
const onEveryTab = [
  [["New", "The example sampler"], "Replace “Band”?"],
  [["New", "Bare cloth…"], "Squares across"],
  [["New", "From a picture…"], "Start from a picture"],
  [["New"], "The example sampler"],
];
const inEditor = [
  [["Resize"], "Resize the grid"],
  [["Add color"], "Add a color"],
];

// The next two functions run in the page.
async function click(name) {
  const controls = [...document.querySelectorAll("button, [role=tab], [role=menuitem]")];
  controls.find((it) => (it.ariaLabel ?? it.innerText.trim()) === name).click();
  await new Promise(requestAnimationFrame);
}

async function settle() {
  await new Promise(requestAnimationFrame);
  await Promise.allSettled(document.getAnimations().map((it) => it.finished));
}

async function printout({ send, run }) {
  await run(settle);
  const options = { printBackground: true, generateTaggedPDF: false };
  const { data } = await send("Page.printToPDF", options);
  return atob(data).replace(/\/(Creation|Mod)Date \(.*?\)/g, "");
}

async function press({ send }, key, windowsVirtualKeyCode) {
  for (const type of ["keyDown", "keyUp"]) {
    await send("Input.dispatchKeyEvent", { type, key, windowsVirtualKeyCode });
  }
}

async function raiseNotice(page) {
  await page.run(click, "Design");
  await page.run(() => document.querySelector("input[type=number]").focus());
  await page.send("Input.insertText", { text: "64" });
  await press(page, "Tab", 9);
  await page.waitForText("Threads per inch:");
}

await withPage(process.env.SITE, async (page) => {
  await openDesign(page, design);
  const spoiled = [];
  for (const tab of ["Design", "Shopping list", "Print"]) {
    await page.run(click, tab);
    const expected = await printout(page);
    assert.equal(expected.match(/\/Type \/Page\b/g).length, tab === "Shopping list" ? 1 : 4);

    for (const [clicks, text] of tab === "Design" ? [...onEveryTab, ...inEditor] : onEveryTab) {
      for (const name of [tab, ...clicks]) await page.run(click, name);
      await page.waitForText(text);
      if ((await printout(page)) !== expected) spoiled.push([tab, ...clicks].join(" > "));
      await press(page, "Escape", 27);
    }

    await raiseNotice(page);
    await page.run(click, tab);
    if ((await printout(page)) !== expected) spoiled.push(`${tab}, with a notice`);
    await page.run(click, "Dismiss");
  }

  assert.deepEqual(spoiled, []);
});
