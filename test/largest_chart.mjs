#!/usr/bin/env node
// Prints the largest chart, with the most colors, from the built site. A page test can't split a
// printout into sheets, so only this sees whether each page fits its paper.
import assert from "node:assert/strict";
import { withPage } from "./support/chromium.mjs";
import { grid, openDesign } from "./support/designs.mjs";
import { checkFit, codes, largest } from "./support/largest.mjs";

// How many full and half crosses a color has in some of the design's squares.
function countOf(code, squares) {
  const stitches = squares.filter(({ color }) => codes[color] === code);
  const full = stitches.filter(({ kind }) => kind === "x").length;
  return { full, half: stitches.length - full };
}

// The key has a row for each color, and so has each page, for its own 50 by 60 squares.
async function checkCounts({ texts }) {
  const listed = codes.toSorted((one, other) => one - other);
  const column = (place) => texts(`#page-2 tbody tr > :nth-child(${place})`);
  const totals = listed.map((code) => countOf(code, largest.rows.flat()));
  assert.deepEqual(await column(1), listed);
  assert.deepEqual(await column(3), totals.map(({ full }) => `${full}`));
  assert.deepEqual(await column(4), totals.map(({ half }) => `${half}`));

  for (const [i, [left, top]] of grid(4, 4, (x, y) => [50 * x, 60 * y]).flat().entries()) {
    const own = largest.rows.slice(top, top + 60).flatMap((row) => row.slice(left, left + 50));
    const expected = listed.map((code) => {
      const counts = Object.entries(countOf(code, own)).filter(([, count]) => count > 0);
      return `${code}: ${counts.map(([kind, count]) => `${count} ${kind}`).join(", ")}`;
    });
    assert.deepEqual(await texts(`#page-${3 + i} .page-key li`), expected);
  }
}

// This runs in the page.
function addUpPageCounts() {
  const text = [...document.querySelectorAll(".page-key li")].map((li) => li.textContent).join();
  return text.match(/\d+(?= (full|half))/g).reduce((sum, count) => sum + Number(count), 0);
}

await withPage(process.env.SITE, async (page) => {
  await openDesign(page, largest);
  await checkFit(page);
  assert.equal(await page.run(addUpPageCounts), 200 * 200);
  await checkCounts(page);
  assert.match((await page.texts("#page-1 .summary"))[0], /Keep the leftover strands/);
});
