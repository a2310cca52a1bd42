// Photographs the page's drawings in gray, as a printer with only black ink would show them.

const scale = 3;

// Chromium has to start with these. A scroll bar would go during a photograph, and move the drawing.
export const cameraFlags = [`--force-device-scale-factor=${scale}`, "--hide-scrollbars"];

// The next two functions run in the page.
function locate(selector) {
  const drawing = document.querySelector(selector);
  const { left, top, width, height } = drawing.getBoundingClientRect();
  const { a: unit, e: originX, f: originY } = drawing.getScreenCTM();
  const [x, y] = [Math.floor(left + scrollX), Math.floor(top + scrollY)];

  // Chromium moves a drawing to the nearest whole pixel, or on a sheet, all the contents as one.
  const moved = (drawing.closest(".contents") ?? drawing).getBoundingClientRect();
  const nudge = (edge) => Math.round(edge * devicePixelRatio) / devicePixelRatio - edge;
  return {
    clip: { x, y, width: Math.ceil(width) + 1, height: Math.ceil(height) + 1 },
    origin: {
      x: originX + nudge(moved.left) + scrollX - x,
      y: originY + nudge(moved.top) + scrollY - y,
    },
    unit,
  };
}

async function decode(png) {
  const bytes = Uint8Array.from(atob(png), (letter) => letter.charCodeAt(0));
  const picture = await createImageBitmap(new Blob([bytes]));
  const pen = new OffscreenCanvas(picture.width, picture.height).getContext("2d");
  pen.drawImage(picture, 0, 0);
  const { data, width } = pen.getImageData(0, 0, picture.width, picture.height);
  const grays = [];
  for (let i = 0; i < data.length; i += 4) {
    const gray = Math.round(0.299 * data[i] + 0.587 * data[i + 1] + 0.114 * data[i + 2]);
    grays.push(String.fromCharCode(gray));
  }
  return { width, grays: btoa(grays.join("")) };
}

// Blends the two pixels on either side of a place, since a thin line is only a few pixels wide.
function between(place, grayAt) {
  const first = Math.floor(place);
  return grayAt(first) + (place - first) * (grayAt(first + 1) - grayAt(first));
}

// Returns a function that gives the gray at a point of an SVG, from 0 for black to 255 for white.
// The point is in the SVG's own units.
export async function photograph({ send, run }, selector) {
  const { clip, origin, unit } = await run(locate, selector);
  const { data } = await send("Page.captureScreenshot", {
    clip: { ...clip, scale: 1 },
    captureBeyondViewport: true,
  });
  const { width, grays } = await run(decode, data);
  const pixels = Buffer.from(grays, "base64");
  const place = (start, units) => (start + units * unit) * scale - 0.5;
  return (x, y) => {
    const inRow = (row) => between(place(origin.x, x), (column) => pixels[row * width + column]);
    return Math.round(between(place(origin.y, y), inRow));
  };
}
