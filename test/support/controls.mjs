// Works the page as a person does. A click or a tap goes to whatever is at its place in the window.

// This runs in the page. A control is named by its label or its text, or else by a selector.
function locate(name) {
  const controls = [...document.querySelectorAll("button, input, [role=tab], [role=option]")];
  const control =
    controls.findLast((it) => (it.ariaLabel ?? it.innerText.trim()) === name) ??
    document.querySelector(name);
  control.scrollIntoView({ block: "nearest" });
  const { left, top, width, height } = control.getBoundingClientRect();
  return { x: left + width / 2, y: top + height / 2 };
}

// This runs in the page.
async function finishDrawing() {
  await new Promise(requestAnimationFrame);
  await Promise.allSettled(document.getAnimations().map((it) => it.finished));
  await new Promise(requestAnimationFrame);
}

export const settle = (page) => page.run(finishDrawing);

export async function placeOf(page, name) {
  const place = await page.run(locate, name);
  await settle(page);
  return place;
}

export async function moveTo(page, place) {
  await page.send("Input.dispatchMouseEvent", { type: "mouseMoved", ...place });
}

export async function click(page, place, clickCount = 1) {
  for (const type of ["mousePressed", "mouseReleased"]) {
    await page.send("Input.dispatchMouseEvent", { type, ...place, button: "left", clickCount });
  }
  await settle(page);
}

// Clicks each of these controls in turn.
export async function choose(page, ...names) {
  for (const name of names) await click(page, await placeOf(page, name));
}

export async function tap(page, place) {
  for (const [type, touchPoints] of [["touchStart", [place]], ["touchEnd", []]]) {
    await page.send("Input.dispatchTouchEvent", { type, touchPoints });
  }
  await settle(page);
}

const keyCodes = { Tab: 9, Escape: 27 };

export async function pressKey(page, key) {
  for (const type of ["keyDown", "keyUp"]) {
    await page.send("Input.dispatchKeyEvent", { type, key, windowsVirtualKeyCode: keyCodes[key] });
  }
  await settle(page);
}
