// The largest chart, with the most colors.
import assert from "node:assert/strict";
import { grid } from "./designs.mjs";
import { pagesIn, papers, printToPdf, showAsPrinted } from "./printing.mjs";

export const codes = `
  3713 760 353 349 321 902 899 3354 3685 718 550 209 800 796 3325 939 930 995 3808 503 955 699
  368 3348 3345 937 3078 744 676 947 921 948 356 437 433 842 642 712 318 413
`.match(/\S+/g);

// A whole page has full and half crosses of all 40 colors, which gives it the longest key. The title
// and the five strands give the cover the most text.
export const largest = {
  title: "W".repeat(60),
  fabric: { strands: 5 },
  layout: { scale: "small", overlap: 5 },
  flosses: codes.map((code) => `dmc_${code}`),
  rows: grid(200, 200, (x, y) => ({
    color: ((x >> 1) + 7 * (y >> 1)) % 40,
    kind: "xxxrf"[(y >> 1) % 5],
  })),
};

// This runs in the page.
function overflowingSheets() {
  const overflows = (it) => it.scrollHeight > it.clientHeight || it.scrollWidth > it.clientWidth;
  return [...document.querySelectorAll(".sheet")].filter(overflows).map((sheet) => sheet.id);
}

export async function checkFit(page) {
  // There's a cover, a key, and four rows of four pages, on A4 and then on Letter.
  for (const paper of Object.values(papers)) assert.equal(pagesIn(await printToPdf(page, paper)), 18);
  await showAsPrinted(page);
  assert.deepEqual(await page.run(overflowingSheets), []);
}
