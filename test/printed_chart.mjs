#!/usr/bin/env node
// Reads a printed pattern from its pixels, as a stitcher would. A page test only sees the drawing's
// attributes, and not what the style sheets and the order of its layers make of them.
import assert from "node:assert/strict";
import { withPage } from "./support/chromium.mjs";
import { choose } from "./support/controls.mjs";
import { grid, openDesign, symbols } from "./support/designs.mjs";
import { cameraFlags, photograph } from "./support/photos.mjs";
import { announcePrinting, showAsPrinted, showOnScreen } from "./support/printing.mjs";
import { background, codes, lookUp, photographRow, readSymbols, shapeOf, squareOf } from "./support/reading.mjs";

// There are four pages. Each color has every kind of stitch, both shaded and not.
const [width, height] = [34, 44];
const design = {
  title: "Read me back",
  layout: { scale: "large", overlap: 3 },
  flosses: codes.map((code) => `dmc_${code}`),
  rows: grid(width, height, (x, y) =>
    x % 8 === 7 ? null : { color: (y + Math.floor(x / 3)) % 40, kind: "xrf"[x % 3] },
  ),
};
const sheets = [
  { number: 3, left: 0, right: 30, top: 0, bottom: 40 },
  { number: 4, left: 27, right: 34, top: 0, bottom: 40 },
  { number: 5, left: 0, right: 30, top: 37, bottom: 44 },
  { number: 6, left: 27, right: 34, top: 37, bottom: 44 },
];

// A half cross has marks in the two corners where its thread ends.
function readKind(square) {
  const corners = { "↖": [-3.8, -3.8], "↗": [3.8, -3.8], "↙": [-3.8, 3.8], "↘": [3.8, 3.8] };
  const marked = Object.keys(corners).filter((name) => square(...corners[name]) < 80);
  return { "": "x", "↗↙": "r", "↖↘": "f" }[marked.join("")];
}

// Looks the square's symbol up in the key. A half cross has a smaller one.
function readStitch(square, key) {
  const kind = readKind(square);
  const shape = shapeOf(square, background(square), { isShrunk: kind !== "x" });
  if (kind === "x" && shape.every((ink) => ink === 0)) return null;
  return { color: lookUp(shape, key), kind };
}

async function readKey(page) {
  const key = await readSymbols(page, "#page-2 tbody tr", " ");

  // These pairs have much the same outline, so one has to be filled in and the other not.
  const twins = { dot: "ring", triangle: "open_triangle", block: "box", diamond: "open_diamond" };
  for (const pair of Object.entries(twins)) {
    const shapes = pair.map((name) => key[symbols.indexOf(name)]);
    const areFilled = shapes.map((shape) => shape[(shape.length - 1) / 2] > 0.5);
    assert.deepEqual(areFilled, [true, false], `${pair.join(" and ")} look alike`);
  }
  return key;
}

// Checks the cover's legend, and returns the gray that it gives for a repeated square.
async function readLegend(page) {
  const sample = async (words) => squareOf(await photographRow(page, ".guides li", words), 0, 0);
  assert.equal(readKind(await sample("Full cross")), "x");
  assert.equal(readKind(await sample("Half cross /")), "r");
  assert.equal(readKind(await sample("Half cross \\")), "f");
  const shading = background(await sample("Repeated"));
  assert.ok(shading >= 128, "the shading is too dark to read black symbols on");
  return shading;
}

// This runs in the page.
function symbolInks() {
  const styles = [...document.querySelectorAll(".symbol")].map((it) => getComputedStyle(it));
  return [...new Set(styles.map(({ fill, stroke }) => (fill === "none" ? stroke : fill)))];
}

// In any other ink, a solid symbol could pass for the hollow one of its shape.
async function checkInks({ run }) {
  assert.deepEqual(await run(symbolInks), ["rgb(0, 0, 0)"], "not every printed symbol is black");
}

async function checkPattern(page, key, isTinted) {
  await checkInks(page);
  const shading = await readLegend(page);
  const seen = new Set();
  for (const { number, left, right, top, bottom } of sheets) {
    const photo = await photograph(page, `#page-${number} .chart`);
    for (const [x, y] of grid(right - left, bottom - top, (x, y) => [left + x, top + y]).flat()) {
      const where = `page ${number}, column ${x + 1}, row ${y + 1}`;
      const [square, stitch] = [squareOf(photo, x, y), design.rows[y][x]];
      const read = readStitch(square, key);
      assert.deepEqual(read, stitch, `${where} reads as ${JSON.stringify(read)}`);

      const gray = background(square);
      if (seen.has(y * width + x)) {
        assert.equal(gray, shading, `${where} is repeated, but isn't shaded as the cover shows`);
      } else {
        assert.ok(gray - shading >= 255 / 5, `${where} is counted, but ${gray} looks shaded`);
        if (!stitch || !isTinted) assert.equal(gray, 255, `${where} isn't white`);
      }
      seen.add(y * width + x);
    }
  }
  assert.equal(seen.size, width * height);
}

// The print styles hide the controls, so this goes back to the screen to click one.
async function printAfter(page, control, scheme) {
  await showOnScreen(page);
  await choose(page, control);
  await showAsPrinted(page, scheme);
}

async function printTwice(page) {
  await openDesign(page, design);

  // The shopping list can be printed by itself, and used as a key.
  await printAfter(page, "Shopping list");
  await checkInks(page);

  await printAfter(page, "Design");
  await announcePrinting(page);
  const key = await readKey(page);
  await checkPattern(page, key, true);

  // The second printing has no tint, and comes from a screen that's in dark mode.
  await printAfter(page, ".printing [role=switch]", "dark");
  await checkPattern(page, key, false);
}

await withPage(process.env.SITE, printTwice, cameraFlags);
