#!/usr/bin/env node
// Follows the hint on the built site, and checks in every frame that each red or amber tag can be
// read. A page test only sees the canvas a pixel at a time, so this notes the strokes as they're made.
import { runInPage } from "./chromium.mjs";

// This runs in the page, ahead of the game's own script.
function watch() {
  const frameMs = 200, readingMs = 400;

  // Once a game has begun, the page's time only passes when this script says so.
  let now = 0, frames = [], lastTimer = 0;
  const timers = new Map();
  window.requestAnimationFrame = (draw) => frames.push(draw);
  function takeOverTimers() {
    window.setTimeout = (run, ms = 0) => {
      timers.set(--lastTimer, { run, due: now + ms });
      return lastTimer;
    };
    window.clearTimeout = (id) => timers.delete(id);
    performance.now = () => now;
  }

  const settle = () => new Promise((done) => {
    const { port1, port2 } = new MessageChannel();
    port1.onmessage = done;
    port2.postMessage(0);
  });

  // A tag is a thick line with its text on top. Nothing is painted, which saves most of the time.
  let tags = [], line = [];
  const { beginPath } = CanvasRenderingContext2D.prototype;
  Object.assign(CanvasRenderingContext2D.prototype, {
    beginPath() {
      line = [];
      beginPath.call(this);
    },
    lineTo(x, y) { line.push({ x, y }); },
    fill() {},
    fillRect() {},
    stroke() {},
    fillText(text) {
      if (!/\d s$/.test(text)) return;
      const toWindow = new DOMMatrix().scale(1 / devicePixelRatio).multiply(this.getTransform());
      const [from, to] = line.map((end) => toWindow.transformPoint(end));
      const cap = toWindow.a * this.lineWidth / 2;
      tags.push({ text, box: new DOMRect(from.x - cap, from.y - cap, to.x - from.x + 2 * cap, 2 * cap) });
    },
  });

  async function drawFrame() {
    tags = [];
    for (const draw of frames.splice(0)) draw(now);
    await settle();
  }

  async function runTimers() {
    for (const [id, { run, due }] of [...timers]) {
      if (due <= now && timers.delete(id)) run();
    }
    await settle();
  }

  async function click(name) {
    const buttons = [...document.querySelectorAll("button")];
    buttons.findLast((it) => (it.ariaLabel ?? it.textContent) == name).click();
    await settle();
  }

  function sendKey(type, key) {
    document.querySelector("main").dispatchEvent(new KeyboardEvent(type, { key, bubbles: true }));
  }

  function resize([width, height]) {
    Object.assign(frameElement, { width, height });
    if (innerWidth != width || innerHeight != height) throw new Error("the window kept its size");
  }

  async function begin(season) {
    await click("Levels");
    await click("Season");
    const field = document.querySelector("input");
    field.value = season;
    field.dispatchEvent(new Event("input", { bubbles: true }));
    await drawFrame();
    await click("Begin");

    // With this start, rounding never leaves a frame a tick short.
    now += 1;
  }

  const overlap = (a, b) => a.left < b.right && b.left < a.right && a.top < b.bottom && b.top < a.bottom;
  const controls = { "the hint": "footer p", "a button": "button", "the toolbar": "nav", "the panel": "aside" };

  // Why the tag can't be read, if it can't.
  function faultOf(tag) {
    const { left, top, right, bottom } = tag.box;
    if (!(left >= 0 && top >= 0 && right <= innerWidth && bottom <= innerHeight)) return "outside the window";
    if (tags.some((other) => other != tag && overlap(tag.box, other.box))) return "on another tag";
    for (const [name, selector] of Object.entries(controls)) {
      const boxes = [...document.querySelectorAll(selector)].map((it) => it.getBoundingClientRect());
      if (boxes.some((box) => overlap(tag.box, box))) return `under ${name}`;
    }
  }

  const hintSays = (words) => document.querySelector("footer p").textContent.includes(words);

  // `nextSize` gives the window's size for each frame.
  async function followTheHint(what, season, seconds, nextSize) {
    resize(nextSize());
    await begin(season);
    let seen = 0;
    const faults = [];
    for (let ms = 0; ms < 1000 * seconds && document.querySelector("#swell"); ms += frameMs) {
      if (ms % readingMs == 0) {
        // Calling a party in renews the hint, so it's read again.
        if (hintSays("Call them in")) await click("Call them in");
        sendKey(hintSays("Hold the swell") ? "keydown" : "keyup", " ");
        await settle();
      }

      resize(nextSize());
      now += frameMs;
      await drawFrame();
      for (const tag of tags.filter(({ text }) => text.startsWith("!"))) {
        seen += 1;
        const fault = faultOf(tag);
        if (fault) faults.push(`at ${(ms + frameMs) / 1000} s and ${innerWidth} by ${innerHeight}, "${tag.text}" is ${fault}`);
      }
      await runTimers();
    }

    return { what, seen, hidden: faults.length, first: faults[0] };
  }

  // Any window from 320 by 568 up, either way round. Most are small, and every run draws the same.
  let seed = 1;
  function drawSize() {
    const draw = () => (seed = seed * 48_271 % 2_147_483_647) / 2_147_483_647;
    const sides = [320 + 600 * draw() ** 2, 568 + 900 * draw() ** 3].map(Math.floor);
    return draw() < 0.3 ? sides : sides.reverse();
  }

  return async function play() {
    takeOverTimers();
    await click("Mute");
    const games = [];
    for (const [season, seconds, size] of [
      [4, 90, [568, 320]],
      [4, 90, [640, 360]],
      [4, 90, [667, 375]],
      [8, 60, [640, 500]],
    ]) {
      games.push(await followTheHint(`season ${season} at ${size.join(" by ")}`, season, seconds, () => size));
    }

    for (const season of [2, 7]) {
      games.push(await followTheHint(`season ${season} in drawn windows`, season, 90, drawSize));
    }

    return games;
  };
}

for (const { what, seen, hidden, first } of await runInPage(watch)) {
  // A game with next to no warnings would show nothing.
  const isRight = hidden == 0 && seen >= 100;
  console.log(`${isRight ? "ok" : "FAILED"}: ${what} hid ${hidden} of ${seen} warnings${first ? `, first ${first}` : ""}`);
  if (!isRight) process.exitCode = 1;
}
