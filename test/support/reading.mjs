// Looks at the squares and swatches of a photographed pattern.
import assert from "node:assert/strict";
import { grid } from "./designs.mjs";
import { photograph } from "./photos.mjs";

// A square is 10 units wide, and is looked at from its middle.
export const squareOf = (photo, column, row) => (x, y) =>
  photo(10 * column + 5 + x, 10 * row + 5 + y);

// The grays all over a square, short of the grid's lines, or over a smaller share of it.
export function samples(square, share = 1) {
  const step = 0.3 * share;
  return grid(25, 25, (x, y) => square(step * (x - 12), step * (y - 12))).flat();
}

export const background = (square) => Math.max(...samples(square));

// How much ink each sample has, from 0 to 1.
export const inked = (grays, behind) => grays.map((gray) => (behind - gray) / behind);

export const differences = (one, other) =>
  one.filter((ink, i) => Math.abs(ink - other[i]) > 0.5).length;

// Photographs the drawing in the row of a list or a table that starts with these words.
export async function photographRow(page, rows, words) {
  const texts = await page.texts(rows);
  const place = texts.findIndex((text) => text.startsWith(words));
  assert.ok(place >= 0, `no row starts with "${words}"`);
  return photograph(page, `${rows}:nth-child(${place + 1}) svg`);
}
