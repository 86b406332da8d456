// Drives the built site in Chromium, for the browser settings that a page test can't make.
import assert from "node:assert/strict";
import { spawn } from "node:child_process";
import { once } from "node:events";
import fs from "node:fs";
import http from "node:http";
import os from "node:os";
import path from "node:path";

const { SITE, SKIP_FILE, CHROME_PATH = "chromium" } = process.env;
const types = { ".html": "text/html", ".css": "text/css", ".js": "text/javascript" };

const server = http.createServer(serve).listen(0, "127.0.0.1").unref();
await once(server, "listening");

export const origin = `http://127.0.0.1:${server.address().port}`;

const waiting = [];
let chromium, sessionId;

// Takes these steps in a tab, whose scrollbars take up room. `fontSize` is the browser's, in pixels.
export async function inChromium(fontSize, steps) {
  const profile = fs.mkdtempSync(path.join(os.tmpdir(), "uphill-"));
  chromium = spawn(CHROME_PATH, [
    "--headless",
    "--no-sandbox",
    "--remote-debugging-pipe",
    `--blink-settings=defaultFontSize=${fontSize}`,
    `--user-data-dir=${profile}`,
  ], { stdio: ["ignore", "ignore", "ignore", "pipe", "pipe"], timeout: 300_000 });
  chromium.on("error", () => {
    fs.writeFileSync(SKIP_FILE, "Chromium wasn't found.");
    process.exit(0);
  });
  const closed = once(chromium, "close");

  try {
    hearReplies();
    const { targetId } = await send("Target.createTarget", { url: "about:blank" });
    ({ sessionId } = await send("Target.attachToTarget", { targetId, flatten: true }));
    await steps();
  } finally {
    sessionId = undefined;
    send("Browser.close");
    await closed;

    // Its helpers may still be writing there for a moment.
    await fs.promises.rm(profile, { recursive: true, maxRetries: 10 });
  }
}

function serve(request, response) {
  const { pathname } = new URL(request.url, origin);
  const file = path.join(SITE, pathname === "/" ? "index.html" : pathname);
  if (!fs.existsSync(file)) return response.writeHead(404).end();
  response.setHeader("content-type", types[path.extname(file)] ?? "application/octet-stream");
  response.end(fs.readFileSync(file));
}

// DevTools' messages are JSON, and each ends in a zero byte.
function hearReplies() {
  let unread = "";
  chromium.stdio[4].setEncoding("utf8").on("data", chunk => {
    const messages = (unread + chunk).split("\0");
    unread = messages.pop();
    for (const message of messages.map(text => JSON.parse(text))) waiting[message.id]?.(message);
  });
}

export const send = (method, params) => new Promise((resolve, reject) => {
  const id = waiting.push(({ result, error }) => error ? reject(error) : resolve(result)) - 1;
  chromium.stdio[3].write(JSON.stringify({ id, method, params, sessionId }) + "\0");
});

// Gives the value of an expression, once the page has been drawn.
export async function read(code) {
  const frame = "await new Promise(requestAnimationFrame)";
  const expression = `(async () => { ${frame}; ${frame}; return ${code} })()`;
  const reply = await send("Runtime.evaluate", { expression, awaitPromise: true, returnByValue: true });
  assert.equal(reply.exceptionDetails, undefined);
  return reply.result.value;
}

export async function until(condition) {
  const deadline = Date.now() + 20_000;
  while (!await read(condition)) assert.ok(Date.now() < deadline, `never true: ${condition}`);
}

export const control = label => `document.querySelector('[aria-label="${label}"]')`;

export const mouse = (type, x, y) =>
  send("Input.dispatchMouseEvent", { type, x, y, button: "left", clickCount: 1 });

export const resize = (width, height) =>
  send("Emulation.setDeviceMetricsOverride", { width, height, deviceScaleFactor: 1, mobile: false });

export async function openAfresh(address = origin) {
  await send("Storage.clearDataForOrigin", { origin, storageTypes: "local_storage" });
  await send("Page.navigate", { url: address });
  await until(`${control("Skip to the end")} !== null`);
}

// Scrolls a control into sight, and gives the place of its middle.
export async function middleOf(label) {
  await read(`${control(label)}.scrollIntoView({ block: "nearest", behavior: "instant" })`);
  const box = await read(`${control(label)}.getBoundingClientRect().toJSON()`);
  return [box.x + box.width / 2, box.y + box.height / 2];
}
