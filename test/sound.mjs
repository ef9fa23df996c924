#!/usr/bin/env node
// Listens to the built site, which a page test can't do. It plays the first level in Chromium on a
// clock of its own, records the sound offline, and measures how loud that is.
import { runInPage } from "./chromium.mjs";

// This runs in the page, ahead of the game's own script.
function listen() {
  const rate = 22_050;
  let seconds = 0, frames = [], recording;
  window.requestAnimationFrame = (draw) => frames.push(draw);
  window.AudioContext = class extends OfflineAudioContext {
    constructor() { recording = super(1, 60 * rate, rate); }
    get currentTime() { return seconds; }
  };

  const settle = () => new Promise((done) => setTimeout(done));
  const button = (name) =>
    [...document.querySelectorAll("button")].find((it) => (it.ariaLabel ?? it.textContent) == name);

  async function wait(time) {
    for (const end = seconds + time; seconds < end; await settle()) {
      seconds += 0.25;
      for (const draw of frames.splice(0)) draw(1000 * seconds);
    }
  }

  async function click(name) {
    button(name).click();
    await settle();
  }

  // Each entry is a stretch of the recording, and whether there should be sound in it.
  const stretches = [];
  async function expect(what, isHeard, time) {
    stretches.push({ what, isHeard, from: seconds + 0.2, to: seconds + time });
    await wait(time);
  }

  async function expectMuteToWork(what) {
    await expect(what, true, 1);
    await click("Mute");
    await expect(`${what}, muted`, false, 2);
    await click("Unmute");
  }

  async function play() {
    await click("Mute");
    await click("Play");
    await click("Begin");
    await expect("a game that begins muted", false, 1);
    await click("Unmute");

    document.activeElement.dispatchEvent(new KeyboardEvent("keydown", { key: " ", bubbles: true }));
    await wait(3);
    await expectMuteToWork("a swell");
    while (button("Call them in").disabled) await wait(0.25);
    await click("Call them in");
    await expectMuteToWork("the arrival");

    await click("Start over");
    await click("Begin");
    await wait(6);
    await expectMuteToWork("a calm");

    const samples = (await recording.startRendering()).getChannelData(0);
    return stretches.map((stretch) => {
      const part = samples.subarray(stretch.from * rate, stretch.to * rate);
      return { ...stretch, peak: part.reduce((most, it) => Math.max(most, Math.abs(it)), 0) };
    });
  }

  return play;
}

for (const { what, isHeard, peak } of await runInPage(listen)) {
  const isRight = isHeard ? 0.005 < peak && peak < 1 : peak < 0.0001;
  console.log(`${isRight ? "ok" : "FAILED"}: ${what} peaks at ${peak.toFixed(4)}`);
  if (!isRight) process.exitCode = 1;
}
