#!/usr/bin/env node
// Drags handles on the built site, in a Chromium with a 24-pixel font and scrollbars that take up
// room. There a drawing can change size while the window doesn't, which no page test can arrange.
import assert from "node:assert/strict";
import { spawn } from "node:child_process";
import { once } from "node:events";
import fs from "node:fs";
import http from "node:http";
import os from "node:os";
import path from "node:path";

const { SITE, PORT, SKIP_FILE, CHROME_PATH = "chromium" } = process.env;
const origin = `http://127.0.0.1:${PORT}`;
const types = { ".html": "text/html", ".css": "text/css", ".js": "text/javascript" };

const server = http.createServer((request, response) => {
  const file = path.join(SITE, request.url === "/" ? "index.html" : request.url);
  if (!fs.existsSync(file)) return response.writeHead(404).end();
  response.setHeader("content-type", types[path.extname(file)] ?? "application/octet-stream");
  response.end(fs.readFileSync(file));
});
await once(server.listen(PORT, "127.0.0.1"), "listening");

const profile = fs.mkdtempSync(path.join(os.tmpdir(), "uphill-"));
const chromium = spawn(CHROME_PATH, [
  "--headless",
  "--no-sandbox",
  "--remote-debugging-pipe",
  "--blink-settings=defaultFontSize=24",
  `--user-data-dir=${profile}`,
], { stdio: ["ignore", "ignore", "ignore", "pipe", "pipe"], timeout: 300_000 });
chromium.on("error", () => {
  fs.writeFileSync(SKIP_FILE, "Chromium wasn't found.");
  process.exit(0);
});
const closed = once(chromium, "close").then(() => {
  server.close();
  fs.rmSync(profile, { recursive: true, force: true, maxRetries: 5 });
});

// DevTools' messages are JSON, and each ends in a zero byte.
const waiting = [];
let unread = "", sessionId;
chromium.stdio[4].setEncoding("utf8").on("data", chunk => {
  const messages = (unread + chunk).split("\0");
  unread = messages.pop();
  for (const message of messages.map(text => JSON.parse(text))) waiting[message.id]?.(message);
});

const send = (method, params) => new Promise((resolve, reject) => {
  const id = waiting.push(({ result, error }) => error ? reject(error) : resolve(result)) - 1;
  chromium.stdio[3].write(JSON.stringify({ id, method, params, sessionId }) + "\0");
});

// Gives the value of an expression, once the page has been drawn.
async function read(code) {
  const frame = "await new Promise(requestAnimationFrame)";
  const expression = `(async () => { ${frame}; ${frame}; return ${code} })()`;
  const reply = await send("Runtime.evaluate", { expression, awaitPromise: true, returnByValue: true });
  assert.equal(reply.exceptionDetails, undefined);
  return reply.result.value;
}

const control = label => `document.querySelector('[aria-label="${label}"]')`;
const board = handle => `${control(handle)}.closest(".board")`;
const setting = async handle => Number(await read(`${control(handle)}.ariaValueNow`));
const mouse = (type, x, y) => send("Input.dispatchMouseEvent", { type, x, y, button: "left" });

async function openAfresh() {
  await send("Storage.clearDataForOrigin", { origin, storageTypes: "local_storage" });
  await send("Page.navigate", { url: origin });
  while (!await read(`${control("Skip to the end")} !== null`));
}

// Drags a handle six pixels down, one at a time. Gives its setting before the drag and at each step.
async function dragDown(handle, onceHeld) {
  await read(`${control(handle)}.scrollIntoView({ block: "nearest", behavior: "instant" })`);
  const box = await read(`${control(handle)}.getBoundingClientRect().toJSON()`);
  const [x, y] = [box.x + box.width / 2, box.y + box.height / 2];
  const settings = [await setting(handle)];
  await mouse("mousePressed", x, y);
  await onceHeld?.();
  for (let pixels = 1; pixels <= 6; pixels++) {
    await mouse("mouseMoved", x, y + pixels);
    settings.push(await setting(handle));
  }
  await mouse("mouseReleased", x, y + 6);
  return settings;
}

try {
  const { targetId } = await send("Target.createTarget", { url: "about:blank" });
  ({ sessionId } = await send("Target.attachToTarget", { targetId, flatten: true }));
  await send("Emulation.setDeviceMetricsOverride", {
    width: 1680, height: 930, deviceScaleFactor: 1, mobile: false,
  });

  // The drag clears the verdict, so the scrollbar goes and the drawings grow.
  for (const [handle, end] of [["Gap at trestle 4", 74], ["Height at trestle 4", 9]]) {
    await openAfresh();
    await read(`${control("Skip to the end")}.click()`);
    const settings = await dragDown(handle);
    assert.deepEqual(settings, settings.toSorted((a, b) => b - a), `${handle} rose: ${settings}`);
    assert.ok(Math.abs(settings.at(-1) - end) <= 1, `${handle} didn't end at ${end}: ${settings}`);
  }

  // Whatever else might resize or move a drawing, the drag goes just as it does when nothing does.
  for (const handle of ["Gap at trestle 4", "Height at trestle 7", "Waist"]) {
    const drags = [];
    for (const style of ["", "width: 80%", "width: 110%; max-width: none", "translate: 9px 40px"]) {
      await openAfresh();
      await read(`${control("Your own")}.click()`);
      drags.push(await dragDown(handle, () => read(`${board(handle)}.style.cssText = "${style}"`)));
      assert.ok(drags[0].at(-1) < drags[0][0], `${handle} didn't move`);
      assert.deepEqual(drags.at(-1), drags[0], `${handle} went ${drags.at(-1)} with ${style}`);
    }
  }
} finally {
  chromium.kill();
  await closed;
}
