#!/usr/bin/env node
// Drags handles on the built site, in a Chromium with a 24-pixel font and scrollbars that take up
// room. There a drawing can change size while the window doesn't, which no page test can arrange.
import assert from "node:assert/strict";
import { control, inChromium, middleOf, mouse, openAfresh, read, resize } from "./support/chromium.mjs";

const board = handle => `${control(handle)}.closest(".board")`;
const setting = async handle => Number(await read(`${control(handle)}.ariaValueNow`));

// Drags a handle six pixels down, one at a time. Gives its setting before the drag and at each step.
async function dragDown(handle, onceHeld) {
  const [x, y] = await middleOf(handle);
  const settings = [await setting(handle)];
  await mouse("mousePressed", x, y);
  await onceHeld?.();
  for (let pixels = 1; pixels <= 6; pixels++) {
    await mouse("mouseMoved", x, y + pixels);
    settings.push(await setting(handle));
  }
  await mouse("mouseReleased", x, y + 6);
  return settings;
}

await inChromium(24, async () => {
  await resize(1680, 930);

  // The drag clears the verdict, so the scrollbar goes and the drawings grow.
  for (const [handle, end] of [["Gap at trestle 4", 74], ["Height at trestle 4", 9]]) {
    await openAfresh();
    await read(`${control("Skip to the end")}.click()`);
    const settings = await dragDown(handle);
    assert.deepEqual(settings, settings.toSorted((a, b) => b - a), `${handle} rose: ${settings}`);
    assert.ok(Math.abs(settings.at(-1) - end) <= 1, `${handle} didn't end at ${end}: ${settings}`);
  }

  // Whatever else might resize or move a drawing, the drag goes just as it does when nothing does.
  for (const handle of ["Gap at trestle 4", "Height at trestle 7", "Waist"]) {
    const drags = [];
    for (const style of ["", "width: 80%", "width: 110%; max-width: none", "translate: 9px 40px"]) {
      await openAfresh();
      await read(`${control("Your own")}.click()`);
      drags.push(await dragDown(handle, () => read(`${board(handle)}.style.cssText = "${style}"`)));
      assert.ok(drags[0].at(-1) < drags[0][0], `${handle} didn't move`);
      assert.deepEqual(drags.at(-1), drags[0], `${handle} went ${drags.at(-1)} with ${style}`);
    }
  }
});
