// Opens the built site in a headless Chromium, and talks to it by the DevTools protocol.
import { spawn } from "node:child_process";
import { once } from "node:events";
import { existsSync, mkdtempSync, readFileSync, rmSync, writeFileSync } from "node:fs";
import { createServer } from "node:http";
import { tmpdir } from "node:os";
import { delimiter, extname, join } from "node:path";

const contentTypes = { ".html": "text/html", ".js": "text/javascript", ".css": "text/css" };

function findChromium() {
  const names = ["chromium", "chromium-browser", "google-chrome", "chrome-headless-shell"];
  const onPath = process.env.PATH.split(delimiter).flatMap((dir) => names.map((n) => join(dir, n)));
  return [process.env.CHROME_PATH, ...onPath].find((path) => path && existsSync(path));
}

async function serve(folder) {
  const server = createServer((request, response) => {
    const path = new URL(request.url, "http://127.0.0.1").pathname;
    const file = join(folder, path === "/" ? "index.html" : path);
    if (!existsSync(file)) return response.writeHead(404).end();
    response.writeHead(200, { "content-type": contentTypes[extname(file)] ?? "image/svg+xml" });
    response.end(readFileSync(file));
  });
  await once(server.listen(0, "127.0.0.1"), "listening");
  return server;
}

// Returns a function that sends a command and waits for its result.
function connect(browser) {
  const waiting = [];
  let unread = "";
  browser.stdio[4].setEncoding("utf8").on("data", (chunk) => {
    const messages = chunk.split("\0");
    messages[0] = unread + messages[0];
    unread = messages.pop();
    for (const message of messages.map((text) => JSON.parse(text))) waiting[message.id]?.(message);
  });
  return async (method, params = {}, sessionId) => {
    browser.stdio[3].write(JSON.stringify({ id: waiting.length, method, params, sessionId }) + "\0");
    const { result, error } = await new Promise((resolve) => waiting.push(resolve));
    const problem = error ?? result.exceptionDetails;
    if (problem) throw new Error(`${method}: ${JSON.stringify(problem)}`);
    return result;
  };
}

// Calls `use` with the open page, stops all that it started, and returns what `use` did.
export async function withPage(folder, use, extraFlags = []) {
  if (!findChromium()) {
    writeFileSync(process.env.SKIP_FILE, "Chromium isn't installed.");
    process.exit(0);
  }

  const server = await serve(folder);
  const profile = mkdtempSync(join(tmpdir(), "chart-"));
  const flags = ["--headless", "--no-sandbox", "--remote-debugging-pipe", "--window-size=1280,900"];
  const browser = spawn(findChromium(), [...flags, ...extraFlags, `--user-data-dir=${profile}`], {
    stdio: ["ignore", "ignore", "ignore", "pipe", "pipe"],
    timeout: 240_000,
  });
  const exited = once(browser, "exit").then(() => server.close());
  const sendToBrowser = connect(browser);
  try {
    const { targetId } = await sendToBrowser("Target.createTarget", { url: "about:blank" });
    const { sessionId } = await sendToBrowser("Target.attachToTarget", { targetId, flatten: true });
    const send = (method, params) => sendToBrowser(method, params, sessionId);
    const run = async (code, argument) => {
      const expression = `(${code})(${JSON.stringify(argument)})`;
      const options = { expression, awaitPromise: true, returnByValue: true };
      return (await send("Runtime.evaluate", options)).result.value;
    };
    const waitForText = async (text) => {
      while (!(await run((wanted) => document.body?.innerText.includes(wanted), text))) {
        await new Promise((resolve) => setTimeout(resolve, 100));
      }
    };
    const texts = async (selector) => {
      const read = (wanted) => [...document.querySelectorAll(wanted)].map((it) => it.innerText);
      return (await run(read, selector)).map((text) => text.trim().replace(/\s+/g, " "));
    };
    await send("Page.navigate", { url: `http://127.0.0.1:${server.address().port}/` });
    return await use({ send, run, texts, waitForText });
  } finally {
    sendToBrowser("Browser.close");
    await exited;
    rmSync(profile, { recursive: true, force: true, maxRetries: 10 });
  }
}

export async function setWidth({ send }, width) {
  const screen = { width, height: 900, deviceScaleFactor: 1, mobile: false };
  await send("Emulation.setDeviceMetricsOverride", screen);
}
