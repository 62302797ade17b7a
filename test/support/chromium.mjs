// Drives the built site in a whole Chromium, with a profile on disk, for what a page test's browser
// can't do. The site is served on the loopback address, from the folder that SITE names.
import assert from "node:assert/strict";
import { spawn } from "node:child_process";
import { once } from "node:events";
import { mkdtempSync, readFileSync, rmSync } from "node:fs";
import { createServer } from "node:http";
import { tmpdir } from "node:os";
import { extname, join } from "node:path";
import { setTimeout as sleep } from "node:timers/promises";
import { isDeepStrictEqual } from "node:util";

const site = process.env.SITE ?? "site/tmp/site";
const types = { ".html": "text/html", ".js": "text/javascript", ".svg": "image/svg+xml" };
const running = new Set();

process.on("exit", () => running.forEach(child => process.kill(-child.pid, "SIGKILL")));
for (const signal of ["SIGINT", "SIGTERM"]) process.on(signal, () => process.exit(1));

// The hall's time only moves as far as `pass` allows, so that a knock falls on its very tick. A
// frame is ten ticks, unless `is_real` has it go by the real clock.
function holdFrames() {
  const request = window.requestAnimationFrame.bind(window);
  const clock = (window.clock = { now: 0, limit: 0, real: 0, is_real: false });
  window.requestAnimationFrame = draw =>
    request(real => {
      const gap = Math.min(Math.round(real - clock.real), 200);
      if (gap > 0) clock.now = Math.min(clock.now + (clock.is_real ? gap : 200), clock.limit);
      clock.real = real;
      draw(clock.now);
    });
}

// Runs `steps` with a browser that has nothing saved.
export async function withBrowser(title, steps, flags = []) {
  const server = createServer((request, response) => {
    const path = new URL(request.url, "http://site").pathname.replace(/\/$/, "/index.html");
    try {
      const body = readFileSync(join(site, path));
      response.writeHead(200, { "content-type": types[extname(path)] }).end(body);
    } catch {
      response.writeHead(404).end();
    }
  });

  await once(server.listen(0, "127.0.0.1"), "listening");
  const profile = mkdtempSync(join(tmpdir(), "sweeping-"));
  const browser = new Browser(`http://127.0.0.1:${server.address().port}`, profile, flags);
  const limit = setTimeout(() => {
    console.log(`timed out: ${title}`);
    process.exit(1);
  }, 300_000);

  try {
    await browser.start();
    await steps(browser);
    console.log(`passed: ${title}`);
  } catch (error) {
    console.log(`FAILED: ${title}\n${error.message}`);
    process.exitCode = 1;
  } finally {
    clearTimeout(limit);
    await browser.kill();
    server.close();
    rmSync(profile, { recursive: true, force: true, maxRetries: 10 });
  }
}

class Browser {
  #child;
  #session;
  #replies = new Map();
  #sent = 0;

  constructor(origin, profile, flags) {
    Object.assign(this, { origin, profile, flags });
  }

  async start() {
    this.#child = spawn(
      process.env.CHROME_PATH || process.env.CHROME || "chromium",
      [
        "--headless", "--no-sandbox", "--no-first-run", "--mute-audio", "--window-size=1280,900",
        "--disable-background-networking", "--remote-debugging-pipe",
        `--user-data-dir=${this.profile}`, ...this.flags,
      ],
      { detached: true, stdio: ["ignore", "ignore", "ignore", "pipe", "pipe"] },
    );

    running.add(this.#child);
    let unread = "";
    this.#child.stdio[4].setEncoding("utf8").on("error", () => {}).on("data", text => {
      const messages = (unread + text).split("\0");
      unread = messages.pop();
      for (const message of messages.map(JSON.parse)) this.#replies.get(message.id)?.(message);
    });

    const { targetId } = await this.tell("Target.createTarget", { url: "about:blank" });
    this.#session = (await this.tell("Target.attachToTarget", { targetId, flatten: true })).sessionId;
    await this.tellTab("Page.enable");
    await this.tellTab("Page.addScriptToEvaluateOnNewDocument", { source: `(${holdFrames})()` });
    await this.visit("/");
  }

  // Kills all its processes at once, as a forced quit does.
  async kill() {
    if (!running.delete(this.#child)) return;
    process.kill(-this.#child.pid, "SIGKILL");
    await once(this.#child, "exit");
  }

  async tell(method, params = {}, sessionId = undefined) {
    const id = ++this.#sent;
    this.#child.stdio[3].write(JSON.stringify({ id, method, params, sessionId }) + "\0");
    const { result, error } = await new Promise(resolve => this.#replies.set(id, resolve));
    this.#replies.delete(id);
    if (error) throw new Error(`${method}: ${error.message}`);
    return result;
  }

  tellTab(method, params) {
    return this.tell(method, params, this.#session);
  }

  // Calls a function in the page.
  async ask(question, ...values) {
    const { result, exceptionDetails } = await this.tellTab("Runtime.evaluate", {
      expression: `(${question})(...${JSON.stringify(values)})`,
      awaitPromise: true,
      returnByValue: true,
      userGesture: true,
    });

    if (exceptionDetails) throw new Error(result.description);
    return result.value;
  }

  // A question fails while one page is replacing another, which counts as a no.
  async until(question, ...values) {
    for (const deadline = Date.now() + 30_000; Date.now() < deadline; await sleep(20)) {
      if (await this.ask(question, ...values).catch(() => false)) return;
    }

    throw new Error(`This never came true: ${question} ${values}`);
  }

  async frames(count) {
    for (let i = 0; i < count; i++) await this.ask(() => new Promise(requestAnimationFrame));
  }

  async #leave(step) {
    const mark = ++this.#sent;
    await this.ask(mark => (window.left = mark), mark);
    await step();
    await this.until(mark => window.left != mark && !!document.querySelector("#hall"), mark);
    await this.frames(3);
  }

  visit(address) {
    return this.#leave(() => this.tellTab("Page.navigate", { url: this.origin + address }));
  }

  reload() {
    return this.#leave(() => this.tellTab("Page.reload"));
  }

  // Goes Back or Forward. Returns whether that woke a page that the browser had kept.
  async go(steps) {
    await this.#leave(() => this.ask(steps => void setTimeout(() => history.go(steps)), steps));
    return this.ask(() => !!window.left);
  }

  async pass(ticks) {
    await this.ask(ticks => (clock.limit += ticks * 20), ticks);
    while (await this.ask(() => clock.now < clock.limit)) await sleep(50);
    await this.frames(1);
  }

  async #clickAt({ x, y }) {
    for (const type of ["mousePressed", "mouseReleased"]) {
      await this.tellTab("Input.dispatchMouseEvent", { type, x, y, button: "left", clickCount: 1 });
    }

    await this.frames(2);
  }

  // The canvas is 10,000 of the hall's units across.
  async knock(x, y) {
    const hall = await this.ask(() => document.querySelector("#hall").getBoundingClientRect().toJSON());
    const scale = hall.width / 10_000;
    await this.#clickAt({ x: hall.x + (x + 5000) * scale, y: hall.y + (y + 5000) * scale });
  }

  async click(label) {
    await this.ask(label => {
      const buttons = [...document.querySelectorAll("button")];
      const found = buttons.find(button => (button.ariaLabel ?? button.textContent) == label);
      if (!found) throw new Error(`There's no button "${label}".`);
      found.click();
    }, label);

    await this.frames(2);
  }

  async choose(title) {
    await this.click("Halls");
    await this.ask(title => {
      [...document.querySelectorAll(".hall strong")].find(it => it.textContent == title).click();
    }, title);

    await this.frames(2);
  }

  // Each match's label, or else its text.
  texts(selector) {
    return this.ask(
      selector => [...document.querySelectorAll(selector)].map(it => it.ariaLabel ?? it.textContent),
      selector,
    );
  }

  async untilTexts(selector, expected) {
    const deadline = Date.now() + 30_000;
    while (Date.now() < deadline && !isDeepStrictEqual(await this.texts(selector), expected)) {
      await sleep(20);
    }

    assert.deepEqual(await this.texts(selector), expected);
  }

  async passToReview() {
    while ((await this.texts(".verdict")).length == 0) await this.pass(10);
  }

  // The link to the round that's being reviewed.
  async copiedSweep() {
    await this.ask(() => {
      window.copied = null;
      navigator.clipboard.writeText = async text => void (window.copied = text);
    });

    await this.click("Copy link");
    await this.until(() => !!window.copied);
    return (await this.ask(() => window.copied)).split("=")[1];
  }
}
