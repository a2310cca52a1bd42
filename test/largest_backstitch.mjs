#!/usr/bin/env node
// The largest chart, with 20,000 backstitches in six colors, is reloaded, saved, opened and printed.
import assert from "node:assert/strict";
import { withPage } from "./support/chromium.mjs";
import { chooseFile, grid, headings, openDesign, toFile } from "./support/designs.mjs";
import { checkFit, codes, largest } from "./support/largest.mjs";

// These are spread over the whole grid, and include each of its edges and the pages' borders.
const everyLink = grid(201, 201, (x, y) => headings.map((_, heading) => ({ x, y, heading }))).flat(2);
const backstitches = everyLink
  .filter(({ x, y, heading }) => {
    const [across, down] = headings[heading];
    return 0 <= x + across && x + across <= 200 && y + down <= 200;
  })
  .filter((_, i) => (i * 7919) % 160_400 < 20_000)
  .map((link, i) => ({ ...link, color: i % 6 }));
assert.equal(backstitches.length, 20_000);
const design = { ...largest, fabric: { strands: 5, backstitch_strands: 3 }, backstitches };

// A backstitch's middle is in the square that it crosses, or else just right of or below its square.
function sheetOf({ x, y, heading }) {
  const [across, down] = headings[heading];
  const line = (middle) => Math.max(Math.ceil(middle) - 1, 0);
  return 3 + Math.floor(line(x + across / 2) / 50) + 4 * Math.floor(line(y + down / 2) / 60);
}

async function checkCounts({ texts }) {
  const listed = codes.slice(0, 6).toSorted((one, other) => one - other);
  const count = (code, some) => some.filter(({ color }) => codes[color] === code).length;
  const column = await texts("#page-2 .backstitch-table tbody tr > :nth-child(4)");
  assert.deepEqual(column, listed.map((code) => `${count(code, backstitches)}`));
  for (let sheet = 3; sheet <= 18; sheet++) {
    const own = backstitches.filter((it) => sheetOf(it) === sheet);
    const expected = listed.map((code) => `${code}: ${count(code, own)} backstitches`);
    assert.deepEqual(await texts(`#page-${sheet} .line-key li`), expected);
  }
}

// This runs in the page, and returns the text of the file that Save offers.
function save() {
  return new Promise((resolve) => {
    const createAddress = URL.createObjectURL;
    URL.createObjectURL = (file) => (resolve(file.text()), createAddress(file));
    HTMLAnchorElement.prototype.click = () => {};
    document.querySelector("[aria-label=Save]").click();
  });
}

const figures = (page) => page.texts(".color-key .choice, .thread-total, .breakdown, .run-count");

const [saved, shown] = await withPage(process.env.SITE, async (page) => {
  await openDesign(page, design);
  const before = await figures(page);
  await page.run(() => document.body.replaceChildren());
  await page.send("Page.reload");
  await page.waitForText("200 × 200 squares");
  assert.deepEqual(await figures(page), before);
  return [JSON.parse(await page.run(save)), before];
});
for (const field of ["key", "rows", "line_styles", "backstitch_rows"]) {
  assert.deepEqual(saved[field], toFile(design)[field]);
}

await withPage(process.env.SITE, async (page) => {
  await page.waitForText("79 × 67 squares");
  await page.run(chooseFile, saved);
  await page.waitForText("200 × 200 squares");
  assert.deepEqual(await figures(page), shown);
  assert.deepEqual(JSON.parse(await page.run(save)), saved);
  await checkFit(page);
  await checkCounts(page);
  assert.match((await page.texts("#page-1 .summary"))[0], /Backstitch with 3 strands/);
});
