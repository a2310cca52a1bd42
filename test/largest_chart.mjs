#!/usr/bin/env node
// Prints the largest chart, with the most colors, from the built site. A page test can't split a
// printout into sheets, so only this sees whether each page fits its paper.
import assert from "node:assert/strict";
import { writeFileSync } from "node:fs";
import { findChromium, withPage } from "./support/chromium.mjs";

const codes = `
  3713 760 353 349 321 902 899 3354 3685 718 550 209 800 796 3325 939 930 995 3808 503 955 699
  368 3348 3345 937 3078 744 676 947 921 948 356 437 433 842 642 712 318 413
`.match(/\S+/g);
const symbols = `
  dot plus triangle box heart cross ring diamond equals star letter_v block wave hourglass
  letter_t moon open_triangle letter_z checker arrow_up point letter_h pillar open_diamond
  letter_u bow hash letter_l funnel letter_s bar arrow_right letter_e dome letter_m angle flag
  letter_k colon letter_r
`.match(/\S+/g);

// Every page has full and half crosses of all 40 colors, which gives it the longest key.
function largestDesign() {
  const letters = "ABCDEFGHIJKLMNOPQRSTUVWXYZabcdefghijklmn";
  const lines = [...Array(200).keys()];
  const square = (x, y) => letters[((x >> 1) + 7 * (y >> 1)) % 40] + "xxxrf"[(y >> 1) % 5];
  return {
    title: "W".repeat(60),
    fabric: {},
    layout: { scale: "small", overlap: 5 },
    key: codes.map((code, i) => ({ floss: `dmc_${code}`, symbol: symbols[i] })),
    rows: lines.map((y) => lines.map((x) => square(x, y)).join("")),
  };
}

// The next three functions run in the page.
function openDesign(design) {
  const transfer = new DataTransfer();
  transfer.items.add(new File([JSON.stringify(design)], "largest.json"));
  const input = document.querySelector("header input[type=file]");
  input.files = transfer.files;
  input.dispatchEvent(new Event("change", { bubbles: true }));
}

function addUpPageCounts() {
  const text = [...document.querySelectorAll(".page-key li")].map((li) => li.textContent).join();
  return text.match(/\d+(?= (full|half))/g).reduce((sum, count) => sum + Number(count), 0);
}

function overflowingSheets() {
  const overflows = (it) => it.scrollHeight > it.clientHeight || it.scrollWidth > it.clientWidth;
  return [...document.querySelectorAll(".sheet")].filter(overflows).map((sheet) => sheet.id);
}

if (!findChromium()) {
  writeFileSync(process.env.SKIP_FILE, "Chromium isn't installed.");
  process.exit(0);
}

await withPage(process.env.SITE, async ({ send, run, waitForText }) => {
  await waitForText("79 × 67 squares");
  await run(openDesign, largestDesign());
  await waitForText("200 × 200 squares");

  // There's a cover, a key, and four rows of four pages, on A4 and then on Letter.
  for (const [paperWidth, paperHeight] of [[8.27, 11.69], [8.5, 11]]) {
    const { data } = await send("Page.printToPDF", { paperWidth, paperHeight });
    assert.equal(atob(data).match(/\/Type \/Page\b/g).length, 18);
  }

  assert.equal(await run(addUpPageCounts), 200 * 200);
  await send("Emulation.setEmulatedMedia", { media: "print" });
  assert.deepEqual(await run(overflowingSheets), []);
});
