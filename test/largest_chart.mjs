#!/usr/bin/env node
// Prints the largest chart, with the most colors, from the built site. A page test can't split a
// printout into sheets, so only this sees whether each page fits its paper.
import assert from "node:assert/strict";
import { withPage } from "./support/chromium.mjs";
import { grid, openDesign } from "./support/designs.mjs";

const codes = `
  3713 760 353 349 321 902 899 3354 3685 718 550 209 800 796 3325 939 930 995 3808 503 955 699
  368 3348 3345 937 3078 744 676 947 921 948 356 437 433 842 642 712 318 413
`.match(/\S+/g);

// A whole page has full and half crosses of all 40 colors, which gives it the longest key. The title
// and the five strands give the cover the most text.
const largest = {
  title: "W".repeat(60),
  fabric: { strands: 5 },
  layout: { scale: "small", overlap: 5 },
  flosses: codes.map((code) => `dmc_${code}`),
  rows: grid(200, 200, (x, y) => ({
    color: ((x >> 1) + 7 * (y >> 1)) % 40,
    kind: "xxxrf"[(y >> 1) % 5],
  })),
};

// How many full and half crosses a color has in some of the design's squares.
function countOf(code, squares) {
  const stitches = squares.filter(({ color }) => codes[color] === code);
  const full = stitches.filter(({ kind }) => kind === "x").length;
  return { full, half: stitches.length - full };
}

// The key has a row for each color, and so has each page, for its own 50 by 60 squares.
async function checkCounts({ texts }) {
  const listed = codes.toSorted((one, other) => one - other);
  const column = (place) => texts(`#page-2 tbody tr > :nth-child(${place})`);
  const totals = listed.map((code) => countOf(code, largest.rows.flat()));
  assert.deepEqual(await column(1), listed);
  assert.deepEqual(await column(3), totals.map(({ full }) => `${full}`));
  assert.deepEqual(await column(4), totals.map(({ half }) => `${half}`));

  for (const [i, [left, top]] of grid(4, 4, (x, y) => [50 * x, 60 * y]).flat().entries()) {
    const own = largest.rows.slice(top, top + 60).flatMap((row) => row.slice(left, left + 50));
    const expected = listed.map((code) => {
      const counts = Object.entries(countOf(code, own)).filter(([, count]) => count > 0);
      return `${code}: ${counts.map(([kind, count]) => `${count} ${kind}`).join(", ")}`;
    });
    assert.deepEqual(await texts(`#page-${3 + i} .page-key li`), expected);
  }
}

// The next two functions run in the page.
function addUpPageCounts() {
  const text = [...document.querySelectorAll(".page-key li")].map((li) => li.textContent).join();
  return text.match(/\d+(?= (full|half))/g).reduce((sum, count) => sum + Number(count), 0);
}

function overflowingSheets() {
  const overflows = (it) => it.scrollHeight > it.clientHeight || it.scrollWidth > it.clientWidth;
  return [...document.querySelectorAll(".sheet")].filter(overflows).map((sheet) => sheet.id);
}

await withPage(process.env.SITE, async (page) => {
  const { send, run } = page;
  await openDesign(page, largest);

  // There's a cover, a key, and four rows of four pages, on A4 and then on Letter.
  for (const [paperWidth, paperHeight] of [[8.27, 11.69], [8.5, 11]]) {
    const { data } = await send("Page.printToPDF", { paperWidth, paperHeight });
    assert.equal(atob(data).match(/\/Type \/Page\b/g).length, 18);
  }

  assert.equal(await run(addUpPageCounts), 200 * 200);
  await checkCounts(page);
  assert.match((await page.texts("#page-1 .summary"))[0], /Keep the leftover strands/);
  await send("Emulation.setEmulatedMedia", { media: "print" });
  assert.deepEqual(await run(overflowingSheets), []);
});
