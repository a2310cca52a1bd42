#!/usr/bin/env node
// However a dialog, a menu or a notice is closed, and whatever lies behind it, the second half of a
// double click leaves the design as the first half left it. A separate click there works as usual.
import assert from "node:assert/strict";
import { setWidth, withPage } from "./support/chromium.mjs";
import { click, placeOf, pressKey, settle, tap } from "./support/controls.mjs";
import { grid, openDesign } from "./support/designs.mjs";

// The lone stitch gives Blend all something to do.
const design = {
  title: "Patch",
  layout: {},
  flosses: ["dmc_310", "dmc_321"],
  rows: grid(30, 30, (x, y) => (x < 3 && y < 3 ? { color: +(x * y === 1), kind: "x" } : null)),
};

// Each has the controls that open something, and the places where a click then closes it. Those
// that aren't in the dialog or the menu are behind its backdrop.
const behind = ["Black cloth", "Longest hop", "Blend all", "Undo"];
const inAnyWindow = [
  [["Add color"], ["666 Bright Red", "699 Green", "Cancel"]],
  [["Add color", "Search by DMC number or name"], ["[role=option]"]],
  [["Change 321"], ["Replace with another color…", "Remove, and unpick its stitches"]],
  [["Change 321", "Replace with another color…"], ["699 Green"]],
  [["Resize"], ["Apply", "Cancel"]],
  [["New"], ["Bare cloth…", "From a picture…", "The example sampler", "#cloth"]],
  [["New", "Bare cloth…"], ["Start", "Cancel"]],
  [["New", "From a picture…"], ["Cancel"]],
  [["New", "The example sampler"], ["Replace", "Cancel"]],
  [["Blend all"], ["Dismiss"]],
];
const inWideWindow = [...inAnyWindow, [["Resize"], behind], [["Change 321"], behind]];

// The second press comes `pause` ms after the first, and `slip` pixels to its right. The browser
// counts a slow pair as a double click if the device has been set up for that.
const people = [
  { name: "mouse", width: 1280, press: click, pause: 120, slip: 2, cases: inWideWindow },
  { name: "slow mouse", width: 1280, press: click, pause: 800, slip: 0, cases: inWideWindow },
  { name: "finger", width: 1280, press: tap, pause: 200, slip: 12, cases: inWideWindow },
  { name: "phone", width: 390, press: tap, pause: 200, slip: 12, cases: inAnyWindow },
];

// The next four functions run in the page. This one stops its timers, apart from when `passTime` is
// called, so that a busy machine can't turn a double click into two single ones.
function stopTimers() {
  const timers = new Map();
  let [now, nextId] = [0, 1];
  window.setTimeout = (run, delay = 0) => (timers.set(nextId, { run, due: now + delay }), nextId++);
  window.clearTimeout = (id) => timers.delete(id);
  window.passTime = (time) => {
    now += time;
    for (const [id, { run, due }] of timers) if (due <= now && timers.delete(id)) run();
  };
}

function savedDesign() {
  return localStorage[Object.keys(localStorage).find((key) => key.endsWith("/design"))];
}

function clickEvery(label) {
  for (const button of document.querySelectorAll(`[aria-label="${label}"]`)) button.click();
}

function isOnCloth({ x, y }) {
  return document.elementFromPoint(x, y).id === "cloth";
}

const saved = (page) => page.run(savedDesign);

async function goBackTo(page, start) {
  for (const key of ["Escape", "Escape"]) await pressKey(page, key);
  while ((await saved(page)) !== start) await page.run(clickEvery, "Undo");

  // Zooming in puts cloth all over the frame, and the cloth's color is a step to undo.
  for (const label of ["Dismiss", "Zoom in", "White cloth"]) await page.run(clickEvery, label);
  await settle(page);
}

async function findFaults(page, { name, width, press, pause, slip, cases }) {
  await setWidth(page, width);
  await openDesign(page, design);
  const start = await saved(page);
  await page.run(stopTimers);
  const pressAfter = async (time, place, clickCount) => {
    await page.run((time) => passTime(time), time);
    await press(page, place, clickCount);
  };

  const faults = [];
  let timesOverCloth = 0;
  for (const [opening, closers] of cases) {
    for (const closer of closers) {
      const report = (fault) => faults.push(`${name}: ${[...opening, closer].join(" > ")} ${fault}`);
      await goBackTo(page, start);
      for (const control of opening) await pressAfter(1000, await placeOf(page, control));
      const place = await placeOf(page, closer);
      await pressAfter(1000, place);
      const afterFirst = await saved(page);
      await pressAfter(pause, { ...place, x: place.x + slip }, 2);
      if ((await saved(page)) !== afterFirst) {
        report("changed the design");
      } else if (await page.run(isOnCloth, place)) {
        timesOverCloth++;
        await pressAfter(1000, place);
        if ((await saved(page)) === afterFirst) report("lost a separate click");
      }
    }
  }

  return timesOverCloth > 0 ? faults : [...faults, `${name}: no separate click was tried`];
}

const faults = await Promise.all(
  people.map((person) => withPage(process.env.SITE, (page) => findFaults(page, person))),
);
assert.deepEqual(faults.flat(), []);
