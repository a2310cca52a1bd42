// Designs for the scripts. A square is null if it's bare, or else has a `color`, which is a place in
// the design's `flosses`, and a `kind`, which is "x" for full, "r" for rising or "f" for falling.

export const symbols = `
  dot plus triangle box heart cross ring diamond equals star letter_v block wave hourglass
  letter_t moon open_triangle letter_z checker arrow_up point letter_h pillar open_diamond
  letter_u bow hash letter_l funnel letter_s bar arrow_right letter_e dome letter_m angle flag
  letter_k colon letter_r
`.match(/\S+/g);

export const lineStyles = ["beads", "double", "zigzag", "rings", "barred", "arrows"];

// A backstitch has the `x` and `y` of its first hole, a `heading`, which is a place in this list, and
// a `color`. Only the first six flosses have any, each in the line style at its own place.
export const headings = [[1, 0], [-1, 1], [0, 1], [1, 1]];

export function grid(width, height, valueAt) {
  const row = (y) => Array.from({ length: width }, (_, x) => valueAt(x, y));
  return Array.from({ length: height }, (_, y) => row(y));
}

const letters = "ABCDEFGHIJKLMNOPQRSTUVWXYZabcdefghijklmn";

function backstitchFields(backstitches, flosses, rows) {
  const marks = grid(4 * (rows[0].length + 1), rows.length + 1, () => ".");
  for (const { x, y, heading, color } of backstitches) marks[y][4 * x + heading] = letters[color];
  const colors = [...new Set(backstitches.map(({ color }) => color))];
  return {
    line_styles: colors.map((color) => ({ floss: flosses[color], style: lineStyles[color] })),
    backstitch_rows: marks.map((row) => row.join("")),
  };
}

// With no `backstitches`, this is a file as it was saved before there were any.
export function toFile({ title, fabric = {}, layout, flosses, rows, backstitches }) {
  const spell = (stitch) => (stitch ? letters[stitch.color] + stitch.kind : "..");
  return {
    title,
    fabric,
    layout,
    key: flosses.map((floss, i) => ({ floss, symbol: symbols[i] })),
    rows: rows.map((row) => row.map(spell).join("")),
    ...(backstitches && backstitchFields(backstitches, flosses, rows)),
  };
}

// This runs in the page.
export function chooseFile(contents) {
  const transfer = new DataTransfer();
  transfer.items.add(new File([JSON.stringify(contents)], "design.json"));
  const input = document.querySelector("header input[type=file]");
  input.files = transfer.files;
  input.dispatchEvent(new Event("change", { bubbles: true }));
}

// Opens a design in place of the example.
export async function openDesign({ run, waitForText }, design) {
  await waitForText("79 × 67 squares");
  await run(chooseFile, toFile(design));
  await waitForText(`${design.rows[0].length} × ${design.rows.length} squares`);
}
