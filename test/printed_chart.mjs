#!/usr/bin/env node
// Reads a printed pattern from its pixels, as a stitcher would. A page test only sees the drawing's
// attributes, and not what the style sheets and the order of its layers make of them.
import assert from "node:assert/strict";
import { withPage } from "./support/chromium.mjs";
import { grid, openDesign } from "./support/designs.mjs";
import { cameraFlags, photograph } from "./support/photos.mjs";

// These have every gray and the darkest colors, whose tints are likeliest to pass for shading.
const codes = `
  310 3799 413 645 414 318 415 762 b5200 712 938 939 500 550 815 336 796 801 3685 699
  3345 319 902 498 930 333 433 3808 501 321 349 718 798 937 642 840 725 996 704 3713
`.match(/\S+/g);

// There are four pages. Each color has every kind of stitch, both shaded and not.
const [width, height] = [34, 44];
const design = {
  title: "Read me back",
  layout: { scale: "large", overlap: 3 },
  flosses: codes.map((code) => `dmc_${code}`),
  rows: grid(width, height, (x, y) =>
    x % 8 === 7 ? null : { color: (y + Math.floor(x / 3)) % 40, kind: "xrf"[x % 3] },
  ),
};
const sheets = [
  { number: 3, left: 0, right: 30, top: 0, bottom: 40 },
  { number: 4, left: 27, right: 34, top: 0, bottom: 40 },
  { number: 5, left: 0, right: 30, top: 37, bottom: 44 },
  { number: 6, left: 27, right: 34, top: 37, bottom: 44 },
];

// A square is 10 units wide, and is looked at from its middle.
const squareOf = (photo, column, row) => (x, y) => photo(10 * column + 5 + x, 10 * row + 5 + y);

// The grays all over a square, short of the grid's lines.
const samples = (square) => grid(19, 19, (x, y) => square(0.4 * (x - 9), 0.4 * (y - 9))).flat();

const background = (square) => Math.max(...samples(square));

async function readLegend(page, words) {
  const place = await page.run(
    (text) => [...document.querySelectorAll(".guides li")].findIndex((li) => li.innerText === text),
    words,
  );
  return squareOf(await photograph(page, `.guides li:nth-child(${place + 1}) svg`), 0, 0);
}

async function checkPattern(page, isTinted) {
  const shading = background(await readLegend(page, "Repeated from another page. Stitch it once."));
  assert.ok(shading >= 128, "the shading is too dark to read black symbols on");

  const seen = new Set();
  for (const { number, left, right, top, bottom } of sheets) {
    const photo = await photograph(page, `#page-${number} .chart`);
    for (const [x, y] of grid(right - left, bottom - top, (x, y) => [left + x, top + y]).flat()) {
      const where = `page ${number}, column ${x + 1}, row ${y + 1}`;
      const [square, stitch] = [squareOf(photo, x, y), design.rows[y][x]];
      const gray = background(square);
      if (seen.has(y * width + x)) {
        assert.equal(gray, shading, `${where} is repeated, but isn't shaded as the cover shows`);
      } else {
        assert.ok(gray - shading >= 255 / 5, `${where} is counted, but ${gray} looks shaded`);
        if (!stitch || !isTinted) assert.equal(gray, 255, `${where} isn't white`);
      }
      seen.add(y * width + x);
    }
  }
  assert.equal(seen.size, width * height);
}

async function printTwice(page) {
  await openDesign(page, design);
  await page.run(() => dispatchEvent(new Event("beforeprint")));
  await page.send("Emulation.setEmulatedMedia", { media: "print" });
  await checkPattern(page, true);

  // The second printing has no tint, and comes from a screen that's in dark mode.
  const features = [{ name: "prefers-color-scheme", value: "dark" }];
  await page.send("Emulation.setEmulatedMedia", { media: "print", features });
  await page.run(() => document.querySelector(".printing [role=switch]").click());
  await checkPattern(page, false);
}

await withPage(process.env.SITE, printTwice, cameraFlags);
