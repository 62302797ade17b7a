#!/usr/bin/env node
// A real browser keeps the pages that a tab has left, each with its own round, and wakes them on Back
// and Forward. A page test's browser loads them afresh.
import assert from "node:assert/strict";
import { withBrowser } from "./support/chromium.mjs";

const sharedWin = "/?sweep=potions-dd186006_154.-1420.-950";

await withBrowser("Back and Forward keep the latest knock and the paused tick", async browser => {
  await browser.knock(-1000, -2000);
  await browser.pass(220);
  await browser.visit(sharedWin);
  await browser.reload();
  await browser.click("Pause");
  await browser.pass(50);
  await browser.knock(4450, 0);
  await browser.pass(50);
  await browser.click("Pause");
  await browser.go(-1);
  await browser.pass(100);
  await browser.go(1);
  await browser.reload();
  assert.deepEqual(await browser.texts(".bar [aria-pressed=true]"), ["Pause"]);
  assert.deepEqual(await browser.texts(".knocks li"), ["+8", "+0", "Unused"]);
  await browser.knock(4450, 0);
  await browser.passToReview();
  assert.equal(await browser.copiedSweep(), "charms-d015c8f9_0.-1000.-2000_250.4450.0_300.4450.0");
});
