#!/usr/bin/env node
// Kills the whole browser ten seconds into a review, and looks for the result. Chromium puts off
// writing to disk by the real clock, so this takes three minutes. Run `stet build` first.
import assert from "node:assert/strict";
import { setTimeout as sleep } from "node:timers/promises";
import { withBrowser } from "../test/support/chromium.mjs";
import { quickWin } from "../test/support/samples.mjs";

async function quitAndExpect(browser, best, sweep) {
  await browser.passToReview();
  await sleep(10_000);
  await browser.kill();
  await browser.start();
  await sleep(1000);
  await browser.click("Halls");
  assert.deepEqual(await browser.texts(".hall:first-child :is(small, .stars)"), [best]);
  await browser.click("Look back at Beginners’ Charms");
  assert.equal(await browser.copiedSweep(), sweep);
}

const wins = [30, 130].map(seconds =>
  withBrowser(`a win after a miss that ran for ${seconds} seconds`, async browser => {
    await browser.ask(() => (clock.is_real = true));
    await browser.knock(4450, 0);
    await browser.pass(seconds * 50);
    await browser.click("Start over");
    await browser.knock(2000, 3000);
    await quitAndExpect(browser, "3 of 3 stars", quickWin);
  }),
);

const loss = withBrowser("a loss in a round that ran for a minute", async browser => {
  await browser.ask(() => (clock.is_real = true));
  await browser.knock(-1000, -2000);
  await browser.pass(3000);
  await browser.knock(4450, 0);
  await browser.pass(50);
  await browser.knock(4450, 0);
  await browser.passToReview();
  await quitAndExpect(browser, "Best: 22 left", await browser.copiedSweep());
});

await Promise.all([...wins, loss]);
