#!/usr/bin/env node
// A browser that's killed may come back with its local storage as it was at any earlier moment. This
// tries each moment of a session, and expects every result and Look back of the whole session.
import assert from "node:assert/strict";
import { withBrowser } from "./support/chromium.mjs";

const older = `"charms":{"left":5,"knocks":3},"potions":{"left":0,"knocks":1}`;
const beginnings = {
  "nothing saved": {},
  "results from before rounds were kept": { progress: `{"bests":{${older}}}` },
  "damaged results": { progress: `{"bests":{${older},"copying":null}}` },
};

// Two results in one hall, one in another, and an equal of an older one if there is one.
const session = [
  ["Beginners’ Charms", [[0, -1000, -2000], [250, 4450, 0], [300, 4450, 0]]],
  ["Beginners’ Charms", [[0, 2000, 3000]]],
  ["Applied Patience", [[0, 4450, 0], [50, 4450, 0], [100, 4450, 0]]],
  ["Advanced Stirring", [[154, -1420, -950]]],
];

const bests = ["3 of 3 stars", "Best: 32 left", ...Array(7).fill("Not swept yet")];
bests[5] = "3 of 3 stars";

// The game isn't open while its storage is replaced.
async function reopenWith(browser, stored) {
  await browser.tellTab("Page.navigate", { url: `${browser.origin}/icon.svg` });
  await browser.until(() => location.pathname == "/icon.svg");
  await browser.ask(stored => void (localStorage.clear(), Object.assign(localStorage, stored)), stored);
  await browser.visit("/");
}

for (const [name, beginning] of Object.entries(beginnings)) {
  await withBrowser(`no result is lost, after ${name}`, async browser => {
    const moments = [beginning];
    const sweeps = new Map();
    const noteMoment = async () => moments.push(await browser.ask(() => ({ ...localStorage })));
    await reopenWith(browser, beginning);
    for (const [title, knocks] of session) {
      await browser.choose(title);
      let now = 0;
      for (const [tick, x, y] of knocks) {
        await browser.pass(tick - now);
        await browser.knock(x, y);
        now = tick;
      }

      // The moments are in the last chain, once the result is saved, and in the review.
      await noteMoment();
      const results = () => browser.ask(() => localStorage.progress);
      const before = await results();
      while ((await results()) == before && (await browser.texts(".verdict")).length == 0) {
        await browser.pass(20);
      }

      await noteMoment();
      await browser.passToReview();
      await noteMoment();
      sweeps.set(title, await browser.copiedSweep());
    }

    for (const moment of moments) {
      await reopenWith(browser, moment);
      await browser.click("Halls");
      await browser.untilTexts(".hall :is(small, .stars)", bests);
      for (const [title, sweep] of sweeps) {
        await browser.click(`Look back at ${title}`);
        assert.equal(await browser.copiedSweep(), sweep);
        await browser.click("Halls");
      }
    }

    // With no round to carry on, the page opens in the first hall that hasn't been cleared.
    await reopenWith(browser, beginning);
    await browser.untilTexts(".score h2", ["Applied Patience"]);
  });
}
