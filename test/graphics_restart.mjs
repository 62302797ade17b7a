#!/usr/bin/env node
// Restarts the browser's graphics, as a driver's reset would, which wipes every canvas.
import assert from "node:assert/strict";
import { withBrowser } from "./support/chromium.mjs";
import { quickWin } from "./support/samples.mjs";

// These have canvases drawn through the GPU process, on a GPU that's made in software.
const flags = [
  "--enable-gpu", "--ignore-gpu-blocklist", "--enable-gpu-rasterization",
  "--use-angle=swiftshader", "--enable-unsafe-swiftshader",
];

// The pixels of a small copy of each canvas. Chromium takes a canvas off the GPU if its own are read.
function pictures() {
  return [...document.querySelectorAll("canvas")].map(canvas => {
    const pen = new OffscreenCanvas(64, 64).getContext("2d", { willReadFrequently: true });
    pen.drawImage(canvas, 0, 0, 64, 64);
    return [...pen.getImageData(0, 0, 64, 64).data];
  });
}

// The GPU doesn't always smooth the same edges alike, which changes far less than a hundredth.
function isAlike(before, after) {
  const sum = bytes => bytes.reduce((total, byte) => total + byte);
  return sum(before.map((byte, i) => Math.abs(byte - after[i]))) < sum(before) / 100;
}

async function restartGraphics(browser) {
  await browser.ask(() => {
    window.lost = new Set(document.querySelectorAll("canvas"));
    for (const canvas of lost) canvas.addEventListener("contextrestored", () => lost.delete(canvas));
  });

  await browser.tell("Browser.crashGpuProcess");
  await browser.until(() => lost.size == 0);
}

async function review(browser, mode) {
  await browser.visit(`/?sweep=${quickWin}`);
  await browser.click(mode);
  await browser.pass(50);
}

const scenes = {
  play: async browser => (await browser.knock(2000, 3000), browser.pass(50)),
  "a pause": browser => browser.click("Pause"),
  "Family tree": browser => review(browser, "Family tree"),
  "On the floor": browser => review(browser, "On the floor"),
  "Slow replay": browser => review(browser, "Slow replay"),
};

// The page's time stands still meanwhile, so every picture should be just as it was.
for (const [name, show] of Object.entries(scenes)) {
  await withBrowser(`every canvas is back within two frames of each restart, in ${name}`, async browser => {
    await show(browser);
    await browser.frames(2);
    const before = await browser.ask(pictures);
    for (let restart = 0; restart < 2; restart++) {
      await restartGraphics(browser);
      await browser.frames(2);
      const after = await browser.ask(pictures);
      assert.deepEqual(before.map((picture, i) => isAlike(picture, after[i])), after.map(() => true));
    }
  }, flags);
}
