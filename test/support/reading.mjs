// Looks at the squares and swatches of a photographed pattern.
import assert from "node:assert/strict";
import { grid } from "./designs.mjs";
import { photograph } from "./photos.mjs";

// The colors to read back. They have every gray and the darkest colors, whose tints are likeliest
// to pass for shading.
export const codes = `
  310 3799 413 645 414 318 415 762 b5200 712 938 939 500 550 815 336 796 801 3685 699
  3345 319 902 498 930 333 433 3808 501 321 349 718 798 937 642 840 725 996 704 3713
`.match(/\S+/g);

// A square is 10 units wide, and is looked at from its middle.
export const squareOf = (photo, column, row) => (x, y) =>
  photo(10 * column + 5 + x, 10 * row + 5 + y);

// The grays all over a square, short of the grid's lines, or over a smaller share of it.
function samples(square, share = 1) {
  const step = 0.3 * share;
  return grid(25, 25, (x, y) => square(step * (x - 12), step * (y - 12))).flat();
}

export const background = (square) => Math.max(...samples(square));

// How much ink each sample has, from 0 to 1.
export const inked = (grays, behind) => grays.map((gray) => (behind - gray) / behind);

// The ink of the symbol in a square, which is shrunk to five sevenths for a half cross, and under a
// backstitch.
export const shapeOf = (square, behind, { isShrunk = false } = {}) =>
  inked(samples(square, isShrunk ? 5 / 7 : 1), behind);

// Photographs the drawing in the row of a list or a table that starts with these words.
export async function photographRow(page, rows, words) {
  const texts = await page.texts(rows);
  const place = texts.findIndex((text) => text.startsWith(words));
  assert.ok(place >= 0, `no row starts with "${words}"`);
  return photograph(page, `${rows}:nth-child(${place + 1}) svg`);
}

// The shape of each color's symbol in a key, whose rows start with a code and then `ending`.
export async function readSymbols(page, rows, ending) {
  const key = [];
  for (const code of codes) {
    const swatch = await photographRow(page, rows, code.toUpperCase() + ending);
    key.push(shapeOf(swatch, background(swatch)));
  }
  return key;
}

const differences = (one, other) => one.filter((ink, i) => Math.abs(ink - other[i]) > 0.5).length;

// The place in the key of the symbol that's most like this shape, if any is close.
export function lookUp(shape, key) {
  const misses = key.map((symbol) => differences(symbol, shape));
  const fewest = Math.min(...misses);
  return fewest < shape.length / 20 ? misses.indexOf(fewest) : "not in the key";
}
