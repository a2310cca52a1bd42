#!/usr/bin/env node
// Matches single backstitches to the printed key by their pixels, in gray and with Small squares.
import assert from "node:assert/strict";
import { withPage } from "./support/chromium.mjs";
import { grid, headings, openDesign } from "./support/designs.mjs";
import { cameraFlags, photograph } from "./support/photos.mjs";
import { announcePrinting, showAsPrinted } from "./support/printing.mjs";
import { codes, inked, lookUp, photographRow, readSymbols, shapeOf, squareOf } from "./support/reading.mjs";

const [east, southwest, south, southeast] = [0, 1, 2, 3];
const shading = 160;

// The last page counts from column 50 and row 60, and repeats the five lines before each. Pages are
// measured off from the corner, since it has a cross.
const rows = grid(80, 80, () => null);
rows[0][0] = { color: 0, kind: "x" };
const backstitches = [];
for (let color = 0; color < 6; color++) {
  const [x, y] = [52 + 3 * color, 61 + 3 * color];
  backstitches.push(
    { x: 70, y, heading: south, color }, // On heavy lines, and on the page's border.
    { x: x - 1, y: 70, heading: east, color },
    { x: 80, y, heading: south, color },
    { x: 50, y, heading: east, color }, // Just clear of the shading.
    { x: 47, y, heading: south, color, isRepeated: true },
    { x: 50, y: y + 1, heading: south, color, isRepeated: true }, // Along the shading's edges.
    { x, y: 60, heading: east, color, isRepeated: true },
    { x: x + 1, y: 80, heading: east, color },
    { x: 72, y, heading: southeast, color }, // Across a bare square.
  );
}

// Every symbol is crossed, both shaded and not, and every style crosses each kind of stitch.
const crossed = codes.flatMap((_, i) => {
  const stitch = { color: i, kind: "xrf"[Math.floor(i / 6) % 3] };
  const heading = Math.floor(i / 18) === 1 ? southwest : southeast;
  const places = [
    { x: 52 + 2 * (i % 8), y: [62, 65, 68, 72, 75][Math.floor(i / 8)] },
    { x: 51 + 2 * (i % 14), y: 56 + Math.floor(i / 14), isRepeated: true },
  ];
  return places.map((place) => ({ ...place, stitch, heading, color: i % 6 }));
});
for (const { x, y, stitch, heading, ...rest } of crossed) {
  rows[y][x] = stitch;
  backstitches.push({ ...rest, x: heading === southwest ? x + 1 : x, y, heading, isCrossed: true });
}

const flosses = codes.map((code) => `dmc_${code}`);
const design = { title: "Outlines", layout: { scale: "small", overlap: 5 }, flosses, rows, backstitches };

// Looks along a line from its first hole, and across it.
function lineOf(photo, { x, y, heading }) {
  const [across, down] = headings[heading].map((step) => step / Math.hypot(...headings[heading]));
  return (along, aside) =>
    photo(10 * x + along * across - aside * down, 10 * y + along * down + aside * across);
}

// The ink in a short piece of a line, which is all that there is on each side of a symbol.
function pieceOf(line, middle, behind) {
  return inked(grid(13, 15, (x, y) => line(middle + 0.2 * (x - 6), 0.2 * (y - 7))).flat(), behind);
}

// The place of the one that's most like `seen`, if it's plainly the best.
function match(seen, known) {
  const misses = known.map((one) => one.reduce((sum, ink, i) => sum + (ink - seen[i]) ** 2, 0));
  const [best, next] = misses.toSorted((one, other) => one - other);
  return 2 * best < next ? misses.indexOf(best) : "unclear";
}

async function readStyles(page, rowsOfKey) {
  const styles = [];
  for (const code of codes.slice(0, 6)) {
    styles.push(pieceOf(await photographRow(page, rowsOfKey, code), 5, 255));
  }
  return styles;
}

function checkLines(photo, styles) {
  // A heavy line and the border are among the things that a backstitch might be taken for.
  const rulings = [70, 80].map((x) => pieceOf(lineOf(photo, { x, y: 78, heading: south }), 5, 255));
  for (const backstitch of backstitches) {
    const { heading, color, isRepeated, isCrossed } = backstitch;
    const [line, where] = [lineOf(photo, backstitch), JSON.stringify(backstitch)];
    const isSide = heading === east || heading === south;
    for (const middle of isSide ? [5] : isCrossed ? [2.1, 12.04] : [2.57, 11.57]) {
      const grays = pieceOf(line, middle, 255).map((ink) => Math.round(255 * (1 - ink)));
      assert.equal(Math.max(...grays) <= shading + 2, !!isRepeated, `${where} is wrongly shaded`);
      const seen = pieceOf(line, middle, isRepeated ? shading : 255);
      assert.equal(match(seen, [...styles, ...rulings]), color, `${where} isn't in its style`);
    }
    if (isSide && isRepeated) {
      assert.deepEqual([line(5, -2.8), line(5, 2.8)], [shading, shading], `${where} is half shaded`);
    }
  }
}

// A half cross's corner marks reach this far along the sides, past any backstitch.
function readKind(square) {
  const isMarked = (x, y) => square(1.4 * x, 4.4 * y) < 80 && square(4.4 * x, 1.4 * y) < 80;
  if (isMarked(1, -1) && isMarked(-1, 1)) return "r";
  return isMarked(-1, -1) && isMarked(1, 1) ? "f" : "x";
}

async function checkSymbols(page, photo) {
  const key = await readSymbols(page, "#page-6 .page-key li", ":");
  for (const { x, y, stitch } of crossed) {
    const square = squareOf(photo, x, y);
    const color = lookUp(shapeOf(square, square(0, 4), { isShrunk: true }), key);
    assert.deepEqual({ color, kind: readKind(square) }, stitch, `the symbol at ${x}, ${y} is spoiled`);
  }
}

async function print(page) {
  await openDesign(page, design);
  await showAsPrinted(page, "dark");
  await announcePrinting(page);
  const photo = await photograph(page, "#page-6 .chart");
  for (const rowsOfKey of ["#page-2 .backstitch-table tbody tr", "#page-6 .line-key li"]) {
    checkLines(photo, await readStyles(page, rowsOfKey));
  }
  await checkSymbols(page, photo);
}

await withPage(process.env.SITE, print, cameraFlags);
