#!/usr/bin/env node
// Presses Copy a link on the built site, in a Chromium that denies it the clipboard.
import assert from "node:assert/strict";
import {
  control, inChromium, middleOf, mouse, openAfresh, origin, read, resize, send, until,
} from "./support/chromium.mjs";

const copy = "Copy a link to these rails";
const notices = `[...document.querySelectorAll(".toast")]`;
const orchard = last => `${origin}/?rails=orchard.cone.0_10.4_36.8_62.12_88.16_114.20_140.24_166.${last}`;

const setClipboard = setting =>
  send("Browser.setPermission", { origin, permission: { name: "clipboard-write" }, setting });

async function click(label) {
  const [x, y] = await middleOf(label);
  await mouse("mousePressed", x, y);
  await mouse("mouseReleased", x, y);
}

async function press(handle, key) {
  await read(`${control(handle)}.focus()`);
  await send("Input.dispatchKeyEvent", { type: "keyDown", key });
}

async function expectOneNotice(words) {
  await until(`${notices}.some(notice => notice.textContent.includes("${words}"))`);
  assert.equal(await read(`${notices}.length`), 1, "the notices have stacked up");
  await until(`${notices}[0].getAnimations().length === 0`);
}

// The boxes of the notice's buttons, and of each line of its text.
const boxes = `(() => {
  const range = new Range();
  range.selectNodeContents(${notices}[0]);
  return [...range.getClientRects()].map(box => box.toJSON());
})()`;

async function expectInView() {
  const [width, height] = await read("[document.documentElement.clientWidth, innerHeight]");
  for (const box of await read(boxes)) {
    const isInside = box.left >= 0 && box.right <= width && box.top >= 0 && box.bottom <= height;
    assert.ok(isInside, `${JSON.stringify(box)} is outside a window of ${width} by ${height}`);
  }
}

await inChromium(16, async () => {
  await setClipboard("denied");
  for (const width of [1366, 390, 320]) {
    await resize(width, 768);
    await openAfresh();
    await click(copy);
    await expectOneNotice(orchard("28_192"));
    await expectInView();
    await press("Height at trestle 8", "ArrowUp");
    await click(copy);
    await expectOneNotice(orchard("29_192"));
    await expectInView();
    await click("Dismiss");
    await until(`${notices}.length === 0`);
  }
});
