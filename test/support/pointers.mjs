// Clicks and taps at places in the window, which go to whatever is there.

// This runs in the page. A control is named by its label or its text, or else by a selector.
function locate(name) {
  const controls = [...document.querySelectorAll("button, input, [role=tab], [role=option]")];
  const control =
    controls.findLast((it) => (it.ariaLabel ?? it.innerText.trim()) === name) ??
    document.querySelector(name);
  control.scrollIntoView({ block: "nearest" });
  const { left, top, width, height } = control.getBoundingClientRect();
  return { x: left + width / 2, y: top + height / 2 };
}

// This runs in the page.
async function finishDrawing() {
  await new Promise(requestAnimationFrame);
  await Promise.allSettled(document.getAnimations().map((it) => it.finished));
  await new Promise(requestAnimationFrame);
}

export const settle = (page) => page.run(finishDrawing);

export async function placeOf(page, name) {
  const place = await page.run(locate, name);
  await settle(page);
  return place;
}

export async function click(page, place, clickCount = 1) {
  for (const type of ["mousePressed", "mouseReleased"]) {
    await page.send("Input.dispatchMouseEvent", { type, ...place, button: "left", clickCount });
  }
  await settle(page);
}

export async function tap(page, place) {
  for (const [type, touchPoints] of [["touchStart", [place]], ["touchEnd", []]]) {
    await page.send("Input.dispatchTouchEvent", { type, touchPoints });
  }
  await settle(page);
}
