#!/usr/bin/env node
// With a high-contrast theme, dark or light, every word can be read, every sample of a color shows
// that color, and every sheet is as it is with no theme. A page test can't set one.
import assert from "node:assert/strict";
import { setWidth, withPage } from "./support/chromium.mjs";
import { choose, settle } from "./support/controls.mjs";
import { grid, openDesign } from "./support/designs.mjs";

// These two run in the page. This one gives the color behind each match, and its words' contrast.
function readColors(selector) {
  const pen = new OffscreenCanvas(1, 1).getContext("2d", { willReadFrequently: true });
  const painted = (colors) => {
    for (const color of ["white", ...colors]) {
      pen.fillStyle = color;
      pen.fillRect(0, 0, 1, 1);
    }
    return [...pen.getImageData(0, 0, 1, 1).data.slice(0, 3)];
  };
  const layersOf = (element) =>
    element ? [...layersOf(element.parentElement), getComputedStyle(element).backgroundColor] : [];
  const linear = (level) => (level <= 10 ? level / 3294 : ((level + 14) / 269) ** 2.4);
  const light = ([r, g, b]) => 0.05 + 0.2126 * linear(r) + 0.7152 * linear(g) + 0.0722 * linear(b);
  return [...document.querySelectorAll(selector)].map((element) => {
    const layers = layersOf(element);
    const ink = painted([...layers, getComputedStyle(element).color]);
    const ratio = light(ink) / light(painted(layers));
    return {
      text: element.textContent,
      hasWords: [...element.childNodes].some((node) => node.nodeType === 3 && node.data.trim()),
      behind: painted(layers).join(),
      bullet: painted([getComputedStyle(element, "::before").backgroundColor]).join(),
      contrast: Math.max(ratio, 1 / ratio),
    };
  });
}

function boxOf(selector) {
  const element = document.querySelector(selector);
  element.scrollIntoView();
  const { x, y, width, height } = element.getBoundingClientRect();
  return { x: x + 1, y: y + 1, width: width - 2, height: height - 2 };
}

async function setTheme(page, forcedColors, scheme) {
  const features = [
    { name: "forced-colors", value: forcedColors },
    { name: "prefers-color-scheme", value: scheme },
  ];
  await page.send("Emulation.setEmulatedMedia", { features });
  await settle(page);
}

async function picture(page, selector) {
  const clip = { ...(await page.run(boxOf, selector)), scale: 1 };
  return (await page.send("Page.captureScreenshot", { clip })).data;
}

const faults = new Set();

async function checkExample(page, scheme) {
  const check = (isRight, fault) => isRight || faults.add(`${scheme}: ${fault}`);
  await setTheme(page, "active", scheme);
  const [name] = await page.run(readColors, ".choice[aria-pressed=true] .name");
  const [chosen] = await page.run(readColors, ".choice[aria-pressed=true]");
  const [other] = await page.run(readColors, ".choice[aria-pressed=false]");
  assert.equal(name.text, "347 Very Dark Salmon");
  check(name.contrast >= 4.5, "the chosen color is unreadable");
  check(chosen.behind !== other.behind, "the chosen color isn't marked");
  const cloths = await page.run(readColors, ".cloths button");
  check(new Set(cloths.map(({ behind }) => behind)).size === 8, "the cloths look alike");

  await choose(page, "Add color");
  for (const [label, color] of [["666 Bright Red", "227,29,66"], ["310 Black", "0,0,0"]]) {
    const [shade] = await page.run(readColors, `[aria-label="${label}"]`);
    check(shade.behind === color && shade.contrast >= 4.5, `${label} is wrong`);
  }

  await choose(page, "Cancel", "Print");
  for (const sheet of ["#page-1", "#page-3"]) await checkSheet(page, scheme, sheet);
  await choose(page, "Design");
}

// Returns what `look` finds with no theme, and then with this one.
async function compare(page, scheme, look) {
  await setTheme(page, "none", "light");
  const usual = await look();
  await setTheme(page, "active", scheme);
  return [usual, await look()];
}

async function checkSheet(page, scheme, sheet) {
  const [usual, themed] = await compare(page, scheme, () => picture(page, sheet));
  if (themed !== usual) faults.add(`${scheme}: ${sheet} isn't as it is on paper`);
}

// Whatever is given a color of its own is a sample, and so are the parts of the thread.
const aspects = [
  ["[style*=background-color], .bar span", (usual, themed) => themed.behind === usual.behind],
  [".breakdown dt", (usual, themed) => themed.bullet === usual.bullet],
  [
    ".app :not(svg *, :disabled, option)",
    (usual, themed) => !themed.hasWords || themed.contrast >= Math.min(usual.contrast, 4.5),
  ],
];

async function checkScreen(page, scheme, place) {
  for (const [selector, isRight] of aspects) {
    const [usual, themed] = await compare(page, scheme, () => page.run(readColors, selector));
    const wrong = themed.filter((it, i) => !isRight(usual[i], it));
    if (wrong.length > 0) faults.add(`${scheme}: ${place} spoils ${wrong.length} of ${selector}`);
  }
}

// This has lone stitches, each kind of cross, backstitch and an overlap.
const design = {
  title: "Every part",
  layout: {},
  flosses: ["dmc_347", "dmc_310", "dmc_b5200"],
  rows: grid(45, 6, (x, y) => ({ color: x % 9 === 4 && y === 2 ? 2 : x % 2, kind: "xrf"[y % 3] })),
  backstitches: grid(45, 2, (x, y) => ({ x, y, heading: 3 * y, color: y })).flat(),
};

async function checkEveryScreen(page, scheme) {
  const adding = ["Add color", "Search by DMC number or name", "[role=option]", "Undo"];
  for (const control of ["Design", ...adding, "Change 310", "#cloth", "Shopping list", "Print"]) {
    await choose(page, control);
    await checkScreen(page, scheme, control);
  }

  for (const number of [1, 2, 3, 4]) await checkSheet(page, scheme, `#page-${number}`);
}

await withPage(process.env.SITE, async (page) => {
  await setWidth(page, 1280);
  await page.waitForText("79 × 67 squares");
  for (const scheme of ["dark", "light"]) await checkExample(page, scheme);
  await openDesign(page, design);
  for (const scheme of ["dark", "light"]) await checkEveryScreen(page, scheme);
});
assert.deepEqual([...faults], []);
