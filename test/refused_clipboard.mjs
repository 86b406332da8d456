#!/usr/bin/env node
// Presses Copy a link on the built site, in a Chromium that denies it the clipboard.
import assert from "node:assert/strict";
import {
  control, inChromium, middleOf, mouse, openAfresh, origin, read, resize, send, until,
} from "./support/chromium.mjs";

const copy = "Copy a link to these rails";
const notices = `[...document.querySelectorAll(".toast")]`;
const orchard = last => `${origin}/?rails=orchard.cone.0_10.4_36.8_62.12_88.16_114.20_140.24_166.${last}`;
const longest = `${origin}/?rails=orchard.own_260_30_30_30_30_30.0_280${".-30_280".repeat(7)}`;

const setClipboard = setting =>
  send("Browser.setPermission", { origin, permission: { name: "clipboard-write" }, setting });

async function click(label) {
  const [x, y] = await middleOf(label);
  await mouse("mousePressed", x, y);
  await mouse("mouseReleased", x, y);
}

async function press(handle, key) {
  await read(`${control(handle)}.focus()`);
  await send("Input.dispatchKeyEvent", { type: "keyDown", key });
}

async function expectOneNotice(words) {
  await until(`${notices}.some(notice => notice.textContent.includes("${words}"))`);
  assert.equal(await read(`${notices}.length`), 1, "the notices have stacked up");
  await until(`${notices}[0].getAnimations().length === 0`);
}

// The boxes of an element's children, and of each line of its text.
const boxesIn = element => `(() => {
  const range = new Range();
  range.selectNodeContents(${element});
  return [...range.getClientRects()].map(box => box.toJSON());
})()`;

async function expectInView() {
  const [width, height] = await read("[document.documentElement.clientWidth, innerHeight]");
  for (const box of await read(boxesIn(`${notices}[0]`))) {
    const isInside = box.left >= 0 && box.right <= width && box.top >= 0 && box.bottom <= height;
    assert.ok(isInside, `${JSON.stringify(box)} is outside a window of ${width} by ${height}`);
  }
}

// Drags the pointer from the start of the notice's text to its end, and gives what that selects.
async function selectText() {
  const lines = await read(boxesIn(`${notices}[0].querySelector("span")`));
  const [first, last] = [lines[0], lines.at(-1)];
  await mouse("mousePressed", first.left + 1, first.top + first.height / 2);
  await mouse("mouseMoved", last.right - 1, last.top + last.height / 2);
  await mouse("mouseReleased", last.right - 1, last.top + last.height / 2);
  return read("getSelection().toString()");
}

await inChromium(16, async () => {
  await setClipboard("denied");
  for (const width of [1366, 390, 320]) {
    await resize(width, 768);
    await openAfresh();
    await click(copy);
    await expectOneNotice(orchard("28_192"));
    await expectInView();
    await press("Height at trestle 8", "ArrowUp");
    await click(copy);
    await expectOneNotice(orchard("29_192"));
    await expectInView();
    await click("Dismiss");
    await until(`${notices}.length === 0`);
  }

  // The longest link can be read and selected in any window, with a large font too.
  await openAfresh(longest);
  for (const font of [16, 24]) {
    await read(`document.documentElement.style.fontSize = "${font}px"`);
    for (const [width, height] of [[320, 568], [360, 640], [568, 320], [768, 1024], [1920, 1080]]) {
      await resize(width, height);
      await read(`${control(copy)}.click()`);
      await expectOneNotice(longest);
      await expectInView();
      assert.ok((await selectText()).endsWith(longest), `it can't be selected at ${width} wide`);
    }
  }

  // A later press that does copy leaves no old link behind.
  await setClipboard("granted");
  await click(copy);
  await expectOneNotice("on your clipboard");
});
