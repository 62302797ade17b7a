#!/usr/bin/env node
// Restarts the browser's graphics, as a driver's reset would, which wipes every canvas.
import assert from "node:assert/strict";
import { withBrowser } from "./support/chromium.mjs";

// These have canvases drawn through the GPU process, on a GPU that's made in software.
const flags = [
  "--enable-gpu", "--ignore-gpu-blocklist", "--enable-gpu-rasterization",
  "--use-angle=swiftshader", "--enable-unsafe-swiftshader",
];

// A checksum of each canvas that matches. It's read from a copy, since Chromium takes a canvas off the
// GPU if its own pixels are read.
function picturesOf(selector) {
  return [...document.querySelectorAll(selector)].map(canvas => {
    const pen = new OffscreenCanvas(64, 64).getContext("2d", { willReadFrequently: true });
    pen.drawImage(canvas, 0, 0, 64, 64);
    return pen.getImageData(0, 0, 64, 64).data.reduce((sum, byte) => (sum * 31 + byte) | 0, 0);
  });
}

async function expectRedrawn(browser, selector) {
  const before = await browser.ask(picturesOf, selector);
  assert(before.length > 0 && !before.includes(0), "A canvas was blank to begin with.");
  await browser.ask(selector => {
    window.lost = new Set(document.querySelectorAll(selector));
    for (const canvas of lost) canvas.addEventListener("contextrestored", () => lost.delete(canvas));
  }, selector);

  await browser.tell("Browser.crashGpuProcess");
  await browser.until(() => lost.size == 0);
  await browser.frames(2);
  assert.deepEqual(await browser.ask(picturesOf, selector), before);
}

await withBrowser("the floor comes back in a pause", async browser => {
  await browser.click("Pause");
  await expectRedrawn(browser, ".floor");
}, flags);

await withBrowser("the floor comes back in a review", async browser => {
  await browser.visit("/?sweep=charms-d6978237_0.2000.3000");
  await browser.click("On the floor");
  await expectRedrawn(browser, ".floor");
}, flags);
