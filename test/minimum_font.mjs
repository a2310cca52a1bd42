#!/usr/bin/env node
// Whatever the browser's minimum font size, up to 24, a pattern prints as the very same PDF as it
// does with none, and all of its words are whole. A page test can't set a minimum.
import assert from "node:assert/strict";
import { createHash } from "node:crypto";
import { withPage } from "./support/chromium.mjs";
import { choose } from "./support/controls.mjs";
import { grid, openDesign } from "./support/designs.mjs";
import { largest } from "./support/largest.mjs";
import { pagesIn, papers, printToPdf, showAsPrinted, showOnScreen } from "./support/printing.mjs";

const minimums = [0, 10, 16, 24];

// The top half of each stripe is in full crosses, and the rest in half crosses.
function stripes(title, flosses) {
  const colorAt = (x) => Math.floor((x * flosses.length) / 40);
  const rows = grid(40, 50, (x, y) => ({ color: colorAt(x), kind: y < 25 ? "x" : "r" }));
  return { title, layout: {}, flosses, rows };
}

const salmons = ["347", "760", "761", "3328", "3713"];
const five = stripes("Five", salmons.map((code) => `dmc_${code}`));
const forty = {
  ...stripes("Forty", largest.flosses),
  backstitches: grid(4, 6, (x, y) => ({ x, y, heading: 0, color: y })).flat(),
};

// Between them, the designs have each size of key, and all that a cover or a chart's page can say.
const overlapping = {
  ...largest,
  title: "A title that takes two whole lines on the cover",
  rows: largest.rows.slice(0, 62).map((row) => row.slice(0, 52)),
};
const bare = { title: "Bare", layout: {}, flosses: [], rows: grid(9, 9, () => null) };
const designs = [[five, 3], [forty, 3], [overlapping, 6], [bare, 3]];

// This runs in the page, and returns the words that are off their sheet or printed over others.
function misplacedWords() {
  const slack = 1.5;
  return [...document.querySelectorAll(".sheet")].flatMap((sheet) => {
    const pieces = [];
    const walker = document.createTreeWalker(sheet, NodeFilter.SHOW_TEXT);
    while (walker.nextNode()) {
      const [node, range] = [walker.currentNode, new Range()];
      if (!node.data.trim() || node.parentElement.closest(".sr-only")) continue;
      range.selectNode(node);
      for (const box of range.getClientRects()) pieces.push({ node, box });
    }

    const edge = sheet.getBoundingClientRect();
    const isOff = ({ left, right, bottom }) =>
      Math.max(edge.left - left, right - edge.right, bottom - edge.bottom) > slack;
    const overlaps = (one, other) =>
      Math.min(one.right, other.right) - Math.max(one.left, other.left) > slack &&
      Math.min(one.bottom, other.bottom) - Math.max(one.top, other.top) > slack;
    const isMisplaced = ({ node, box }) =>
      isOff(box) || pieces.some((other) => other.node !== node && overlaps(box, other.box));
    return pieces.filter(isMisplaced).map(({ node }) => `${sheet.id}: ${node.data}`);
  });
}

// Returns a digest of the PDF for each size of paper.
async function printPattern(page, design, pageCount) {
  await choose(page, "Print");
  await page.waitForText(`Print ${pageCount} pages`);
  const digests = [];
  for (const [paper, size] of Object.entries(papers)) {
    const pdf = await printToPdf(page, size);
    assert.equal(pagesIn(pdf), pageCount);
    digests.push(`${design.title} on ${paper}: ${createHash("sha256").update(pdf).digest("hex")}`);
  }

  return digests;
}

async function checkWords(page, design) {
  await showAsPrinted(page);
  assert.deepEqual(await page.run(misplacedWords), []);
  if (design === five) {
    const counts = salmons.map((code) => `${code}: 200 full, 200 half`);
    assert.deepEqual(await page.texts("#page-3 .page-key li"), counts);
  }

  await showOnScreen(page);
}

async function printAll(page) {
  const digests = [];
  for (const [design, pageCount] of designs) {
    await openDesign(page, design);
    digests.push(...(await printPattern(page, design, pageCount)));
    await checkWords(page, design);
    await choose(page, "Design", "Undo");
  }

  return digests;
}

const flagsFor = (minimum) => [`--blink-settings=minimumFontSize=${minimum}`];
const printed = await Promise.all(
  minimums.map((minimum) => withPage(process.env.SITE, printAll, flagsFor(minimum))),
);
for (const [i, minimum] of minimums.entries()) {
  assert.deepEqual([minimum, printed[i]], [minimum, printed[0]]);
}
