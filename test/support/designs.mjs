// Designs for the scripts. A square is null if it's bare, or else has a `color`, which is a place in
// the design's `flosses`, and a `kind`, which is "x" for full, "r" for rising or "f" for falling.

export const symbols = `
  dot plus triangle box heart cross ring diamond equals star letter_v block wave hourglass
  letter_t moon open_triangle letter_z checker arrow_up point letter_h pillar open_diamond
  letter_u bow hash letter_l funnel letter_s bar arrow_right letter_e dome letter_m angle flag
  letter_k colon letter_r
`.match(/\S+/g);

export function grid(width, height, valueAt) {
  const row = (y) => Array.from({ length: width }, (_, x) => valueAt(x, y));
  return Array.from({ length: height }, (_, y) => row(y));
}

function toFile({ title, fabric = {}, layout, flosses, rows }) {
  const letters = "ABCDEFGHIJKLMNOPQRSTUVWXYZabcdefghijklmn";
  const spell = (stitch) => (stitch ? letters[stitch.color] + stitch.kind : "..");
  return {
    title,
    fabric,
    layout,
    key: flosses.map((floss, i) => ({ floss, symbol: symbols[i] })),
    rows: rows.map((row) => row.map(spell).join("")),
  };
}

// This runs in the page.
function chooseFile(contents) {
  const transfer = new DataTransfer();
  transfer.items.add(new File([JSON.stringify(contents)], "design.json"));
  const input = document.querySelector("header input[type=file]");
  input.files = transfer.files;
  input.dispatchEvent(new Event("change", { bubbles: true }));
}

// Opens a design in place of the example.
export async function openDesign({ run, waitForText }, design) {
  await waitForText("79 × 67 squares");
  await run(chooseFile, toFile(design));
  await waitForText(`${design.rows[0].length} × ${design.rows.length} squares`);
}
