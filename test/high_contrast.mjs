#!/usr/bin/env node
// Looks at the example with a dark high-contrast theme and a light one, which a page test can't set.
import assert from "node:assert/strict";
import { withPage } from "./support/chromium.mjs";
import { click, placeOf, settle } from "./support/pointers.mjs";

// These two run in the page. This one gives the color behind each match, and its words' contrast.
function readColors(selector) {
  const pen = new OffscreenCanvas(1, 1).getContext("2d", { willReadFrequently: true });
  const painted = (colors) => {
    for (const color of ["white", ...colors]) {
      pen.fillStyle = color;
      pen.fillRect(0, 0, 1, 1);
    }
    return [...pen.getImageData(0, 0, 1, 1).data.slice(0, 3)];
  };
  const layersOf = (element) =>
    element ? [...layersOf(element.parentElement), getComputedStyle(element).backgroundColor] : [];
  const linear = (level) => (level <= 10 ? level / 3294 : ((level + 14) / 269) ** 2.4);
  const light = ([r, g, b]) => 0.05 + 0.2126 * linear(r) + 0.7152 * linear(g) + 0.0722 * linear(b);
  return [...document.querySelectorAll(selector)].map((element) => {
    const layers = layersOf(element);
    const ink = painted([...layers, getComputedStyle(element).color]);
    const ratio = light(ink) / light(painted(layers));
    const [text, behind] = [element.textContent, painted(layers).join()];
    return { text, behind, contrast: Math.max(ratio, 1 / ratio) };
  });
}

function boxOf(selector) {
  const element = document.querySelector(selector);
  element.scrollIntoView();
  const { x, y, width, height } = element.getBoundingClientRect();
  return { x: x + 1, y: y + 1, width: width - 2, height: height - 2 };
}

async function setTheme(page, forcedColors, scheme) {
  const features = [
    { name: "forced-colors", value: forcedColors },
    { name: "prefers-color-scheme", value: scheme },
  ];
  await page.send("Emulation.setEmulatedMedia", { features });
  await settle(page);
}

async function picture(page, selector) {
  const clip = { ...(await page.run(boxOf, selector)), scale: 1 };
  return (await page.send("Page.captureScreenshot", { clip })).data;
}

const choose = async (page, name) => click(page, await placeOf(page, name));
const faults = [];

async function checkExample(page, scheme) {
  const check = (isRight, fault) => isRight || faults.push(`${scheme}: ${fault}`);
  await setTheme(page, "active", scheme);
  const [name] = await page.run(readColors, ".choice[aria-pressed=true] .name");
  const [chosen] = await page.run(readColors, ".choice[aria-pressed=true]");
  const [other] = await page.run(readColors, ".choice[aria-pressed=false]");
  assert.equal(name.text, "347 Very Dark Salmon");
  check(name.contrast >= 4.5, "the chosen color is unreadable");
  check(chosen.behind !== other.behind, "the chosen color isn't marked");
  const cloths = await page.run(readColors, ".cloths button");
  check(new Set(cloths.map(({ behind }) => behind)).size === 8, "the cloths look alike");

  await choose(page, "Add color");
  for (const [label, color] of [["666 Bright Red", "227,29,66"], ["310 Black", "0,0,0"]]) {
    const [shade] = await page.run(readColors, `[aria-label="${label}"]`);
    check(shade.behind === color && shade.contrast >= 4.5, `${label} is wrong`);
  }

  await choose(page, "Cancel");
  await choose(page, "Print");
  for (const sheet of ["#page-1", "#page-3"]) {
    await setTheme(page, "none", "light");
    const usual = await picture(page, sheet);
    await setTheme(page, "active", scheme);
    check((await picture(page, sheet)) === usual, `${sheet} isn't as it is on paper`);
  }

  await choose(page, "Design");
}

await withPage(process.env.SITE, async (page) => {
  const screen = { width: 1280, height: 900, deviceScaleFactor: 1, mobile: false };
  await page.send("Emulation.setDeviceMetricsOverride", screen);
  await page.waitForText("79 × 67 squares");
  for (const scheme of ["dark", "light"]) await checkExample(page, scheme);
});
assert.deepEqual(faults, []);
