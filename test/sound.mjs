#!/usr/bin/env node
// Listens to the built site, which a page test can't do. It plays the first level in Chromium on a
// clock of its own, records the sound offline, and measures how loud that is.
import { spawn } from "node:child_process";
import { existsSync, mkdtempSync, readFileSync, rmSync } from "node:fs";
import { createServer } from "node:http";
import { tmpdir } from "node:os";
import { join } from "node:path";

// This runs in the page, ahead of the game's own script.
function listen() {
  const rate = 22_050;
  let seconds = 0, frames = [], recording;
  window.requestAnimationFrame = (draw) => frames.push(draw);
  window.AudioContext = class extends OfflineAudioContext {
    constructor() { recording = super(1, 60 * rate, rate); }
    get currentTime() { return seconds; }
  };

  const settle = () => new Promise((done) => setTimeout(done));
  const button = (name) =>
    [...document.querySelectorAll("button")].find((it) => (it.ariaLabel ?? it.textContent) == name);

  async function wait(time) {
    for (const end = seconds + time; seconds < end; await settle()) {
      seconds += 0.25;
      for (const draw of frames.splice(0)) draw(1000 * seconds);
    }
  }

  async function click(name) {
    button(name).click();
    await settle();
  }

  // Each entry is a stretch of the recording, and whether there should be sound in it.
  const stretches = [];
  async function expect(what, isHeard, time) {
    stretches.push({ what, isHeard, from: seconds + 0.2, to: seconds + time });
    await wait(time);
  }

  async function expectMuteToWork(what) {
    await expect(what, true, 1);
    await click("Mute");
    await expect(`${what}, muted`, false, 2);
    await click("Unmute");
  }

  async function play() {
    await click("Mute");
    await click("Play");
    await click("Begin");
    await expect("a game that begins muted", false, 1);
    await click("Unmute");

    document.activeElement.dispatchEvent(new KeyboardEvent("keydown", { key: " ", bubbles: true }));
    await wait(3);
    await expectMuteToWork("a swell");
    while (button("Call them in").disabled) await wait(0.25);
    await click("Call them in");
    await expectMuteToWork("the arrival");

    await click("Start over");
    await click("Begin");
    await wait(6);
    await expectMuteToWork("a calm");

    const samples = (await recording.startRendering()).getChannelData(0);
    return stretches.map((stretch) => {
      const part = samples.subarray(stretch.from * rate, stretch.to * rate);
      return { ...stretch, peak: part.reduce((most, it) => Math.max(most, Math.abs(it)), 0) };
    });
  }

  addEventListener("load", async () => {
    while (!button("Play")) await settle();
    const report = await play().catch((error) => ({ error: error.stack }));

    // A development build's content policy has no room for a fetch, but lets it load pictures.
    new Image().src = `/report?${encodeURIComponent(JSON.stringify(report))}`;
  });
}

const { promise: heard, resolve, reject } = Promise.withResolvers();
const server = createServer((request, response) => {
  const [path, query] = request.url.split("?");
  const file = join(process.env.SITE, path == "/" ? "index.html" : path);
  response.setHeader("content-type", path == "/" ? "text/html" : "text/javascript");
  if (path == "/report") resolve(JSON.parse(decodeURIComponent(query)));
  if (path == "/listen.js") return response.end(`(${listen})()`);
  if (!existsSync(file)) return response.writeHead(404).end();
  response.end(readFileSync(file, "utf8").replace("</title>", `$&<script src="/listen.js"></script>`));
});
await new Promise((done) => server.listen(0, "127.0.0.1", done));

const profile = mkdtempSync(join(tmpdir(), "sound-"));
const browser = spawn(process.env.CHROME_PATH ?? process.env.CHROME ?? "chromium", [
  "--headless",
  "--enable-logging=stderr",
  "--window-size=500,400",
  `--user-data-dir=${profile}`,
  // Chromium's sandbox won't start for root.
  ...(process.getuid?.() === 0 ? ["--no-sandbox"] : []),
  `http://127.0.0.1:${server.address().port}/`,
], { stdio: ["ignore", "ignore", "pipe"] }).on("error", reject);

// Chromium's helpers share the pipe, so it only closes once none is left to write to the profile.
let log = "";
browser.stderr.on("data", (text) => (log += text));
const closed = new Promise((done) => browser.on("close", done));
closed.then(() => reject(new Error(`Chromium stopped:\n${log}`)));
setTimeout(() => reject(new Error(`the page never reported:\n${log}`)), 120_000).unref();

try {
  const report = await heard;
  if (report.error) throw new Error(report.error);
  for (const { what, isHeard, peak } of report) {
    const isRight = isHeard ? 0.005 < peak && peak < 1 : peak < 0.0001;
    console.log(`${isRight ? "ok" : "FAILED"}: ${what} peaks at ${peak.toFixed(4)}`);
    if (!isRight) process.exitCode = 1;
  }
} finally {
  browser.kill();
  await closed;
  server.close();
  rmSync(profile, { recursive: true, force: true });
}
