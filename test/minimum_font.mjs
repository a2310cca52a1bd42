#!/usr/bin/env node
// Prints patterns from browsers that have a minimum font size, which a page test can't set.
import assert from "node:assert/strict";
import { withPage } from "./support/chromium.mjs";
import { grid, openDesign } from "./support/designs.mjs";
import { largest } from "./support/largest.mjs";
import { click, placeOf } from "./support/pointers.mjs";

const papers = { A4: [8.27, 11.69], Letter: [8.5, 11] };

// The top half of each stripe is in full crosses, and the rest in half crosses.
function stripes(title, flosses) {
  const colorAt = (x) => Math.floor((x * flosses.length) / 40);
  const rows = grid(40, 50, (x, y) => ({ color: colorAt(x), kind: y < 25 ? "x" : "r" }));
  return { title, layout: {}, flosses, rows };
}

const salmons = ["347", "760", "761", "3328", "3713"];
const five = stripes("Five", salmons.map((code) => `dmc_${code}`));
const forty = {
  ...stripes("Forty", largest.flosses),
  backstitches: grid(4, 6, (x, y) => ({ x, y, heading: 0, color: y })).flat(),
};

// This runs in the page, and returns the words that are off their sheet or printed over others.
function misplacedWords() {
  const slack = 1.5;
  return [...document.querySelectorAll(".sheet")].flatMap((sheet) => {
    const pieces = [];
    const walker = document.createTreeWalker(sheet, NodeFilter.SHOW_TEXT);
    while (walker.nextNode()) {
      const [node, range] = [walker.currentNode, new Range()];
      if (!node.data.trim() || node.parentElement.closest(".sr-only")) continue;
      range.selectNode(node);
      for (const box of range.getClientRects()) pieces.push({ node, box });
    }

    const edge = sheet.getBoundingClientRect();
    const isOff = ({ left, right, bottom }) =>
      Math.max(edge.left - left, right - edge.right, bottom - edge.bottom) > slack;
    const overlaps = (one, other) =>
      Math.min(one.right, other.right) - Math.max(one.left, other.left) > slack &&
      Math.min(one.bottom, other.bottom) - Math.max(one.top, other.top) > slack;
    const isMisplaced = ({ node, box }) =>
      isOff(box) || pieces.some((other) => other.node !== node && overlaps(box, other.box));
    return pieces.filter(isMisplaced).map(({ node }) => `${sheet.id}: ${node.data}`);
  });
}

async function checkPattern(page, design, minimum) {
  const subject = `${design.title}, at a minimum of ${minimum}`;
  await openDesign(page, design);
  await click(page, await placeOf(page, "Print"));
  await page.waitForText("Print 3 pages");
  for (const [paperWidth, paperHeight] of Object.values(papers)) {
    const { data } = await page.send("Page.printToPDF", { paperWidth, paperHeight });
    assert.equal(atob(data).match(/\/Type \/Page\b/g).length, 3, subject);
  }

  await page.send("Emulation.setEmulatedMedia", { media: "print" });
  assert.deepEqual([subject, await page.run(misplacedWords)], [subject, []]);
  if (design === five) {
    const counts = salmons.map((code) => `${code}: 200 full, 200 half`);
    assert.deepEqual(await page.texts("#page-3 .page-key li"), counts);
  }

  await page.send("Emulation.setEmulatedMedia", { media: "" });
  for (const control of ["Design", "Undo"]) await click(page, await placeOf(page, control));
}

for (const minimum of [0, 16, 24]) {
  const check = async (page) => {
    for (const design of [five, forty]) await checkPattern(page, design, minimum);
  };
  await withPage(process.env.SITE, check, [`--blink-settings=minimumFontSize=${minimum}`]);
}
