#!/usr/bin/env node
// A real browser keeps the pages that a tab has left, each with its own round, and wakes them on Back
// and Forward. A page test's browser loads them afresh.
import assert from "node:assert/strict";
import { withBrowser } from "./support/chromium.mjs";
import { loss, potionsWin } from "./support/samples.mjs";

const sharedWin = `/?sweep=${potionsWin}`;

await withBrowser("Back and Forward keep the latest knock and the paused tick", async browser => {
  await browser.knock(-1000, -2000);
  await browser.pass(220);
  await browser.visit(sharedWin);
  await browser.reload();
  await browser.click("Pause");
  await browser.pass(50);
  await browser.knock(4450, 0);
  await browser.pass(50);
  await browser.click("Pause");
  await browser.go(-1);
  await browser.pass(100);
  await browser.go(1);
  await browser.reload();
  assert.deepEqual(await browser.texts(".bar [aria-pressed=true]"), ["Pause"]);
  assert.deepEqual(await browser.texts(".knocks li"), ["+8", "+0", "Unused"]);
  await browser.knock(4450, 0);
  await browser.passToReview();
  assert.equal(await browser.copiedSweep(), loss);
});

// How the older page is left, after a knock that clears eight scraps or all of them.
const leavings = {
  running: async browser => (await browser.knock(-1000, -2000), browser.pass(220)),
  paused: async browser => (await leavings.running(browser), browser.click("Pause")),
  "about to win": async browser => (await browser.knock(2000, 3000), browser.pass(210)),
};

// What's done in the newer page, once the round has come back there. Each leaves the hall paused.
const moves = {
  nothing: async () => {},
  "a wait": async browser => {
    await browser.click("Pause");
    await browser.pass(7);
    await browser.click("Pause");
  },
  "Take back": browser => browser.click("Take back"),
  "Start over": async browser => (await browser.click("Start over"), browser.click("Pause")),
  "another round": async browser => {
    await browser.click("Start over");
    await browser.knock(4450, 0);
    await browser.click("Pause");
  },
};

// The figures that show, and the round that's remembered. Pausing again writes the page's own tick.
async function roundOf(browser) {
  const remembered = () => browser.ask(() => localStorage.unfinished);
  const before = await remembered();
  const shown = await browser.texts(".knocks li, .cleared, .last-try");
  for (let i = 0; i < 2; i++) await browser.click("Pause");
  return { shown, remembered: [before, await remembered()] };
}

await withBrowser("no move is lost or undone by Back and Forward, in either page", async browser => {
  let woken = 0;
  for (const [leaving, leave] of Object.entries(leavings)) {
    for (const [move, make] of Object.entries(moves)) {
      await browser.visit(sharedWin);
      await browser.click("Try it yourself");
      await browser.choose("Beginners’ Charms");
      await leave(browser);
      await browser.visit(sharedWin);
      await browser.reload();
      await make(browser);
      const expected = await roundOf(browser);
      for (const step of [-1, 1]) {
        if (await browser.go(step)) woken += 1;
        await browser.pass(100);
        const story = { leaving, move, step };
        assert.deepEqual({ ...story, ...(await roundOf(browser)) }, { ...story, ...expected });
      }
    }
  }

  assert(woken > 0, "The browser kept no page, so this has shown nothing.");
});

await withBrowser("a round that couldn't be remembered is still there on Back", async browser => {
  await browser.ask(() => {
    Storage.prototype.setItem = () => {
      throw new DOMException("Storage is full.", "QuotaExceededError");
    };
  });

  await leavings.paused(browser);
  await browser.visit(sharedWin);
  if (await browser.go(-1)) {
    assert.deepEqual(await browser.texts(".knocks li"), ["+8", "Unused", "Unused"]);
  }
});

await withBrowser("Back finds a review as it was left, and leaves a newer round alone", async browser => {
  await browser.knock(2000, 3000);
  await browser.passToReview();
  await browser.click("On the floor");
  await browser.visit(`/?sweep=${loss}`);
  await browser.click("Try it yourself");
  await browser.knock(4450, 0);
  await browser.click("Pause");
  assert(await browser.go(-1), "The browser didn't keep the page, so this has shown nothing.");
  assert.deepEqual(await browser.texts(".score [role=status]"), ["Swept clean in 1 knock!"]);
  assert.deepEqual(await browser.texts("[role=tab][aria-selected=true]"), ["On the floor"]);
  assert.deepEqual(await browser.texts(".toast"), []);
  await browser.reload();
  assert.deepEqual(await browser.texts(".bar [aria-pressed=true]"), ["Pause"]);
  assert.deepEqual(await browser.texts(".knocks li"), ["+0", "Unused", "Unused"]);
});
