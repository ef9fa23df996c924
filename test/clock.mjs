#!/usr/bin/env node
// Lets First Ice run out on the built site, and reads the clock's colors, which a page test can't do.
import { runInPage } from "./chromium.mjs";

// This runs in the page, ahead of the game's own script.
function watch() {
  let now = 0, frames = [];
  window.requestAnimationFrame = (draw) => frames.push(draw);

  // Nothing is painted on the canvas, which saves most of the time.
  Object.assign(CanvasRenderingContext2D.prototype, { fill() {}, fillRect() {}, stroke() {} });

  const settle = () => new Promise((done) => setTimeout(done));
  const styleOf = (selector) => getComputedStyle(document.querySelector(selector));

  async function click(name) {
    [...document.querySelectorAll("button")].find((it) => it.textContent == name).click();
    await settle();
  }

  // The colors of the seconds and of the bar under them, as soon as the clock shows this.
  async function colorsAt(seconds) {
    while (document.querySelector("[role=timer] b").textContent != `${seconds} s`) {
      now += 250;
      for (const draw of frames.splice(0)) draw(now);
      await settle();
    }

    return [styleOf("[role=timer] b").color, styleOf(".track div").backgroundColor].join(" and ");
  }

  return async function play() {
    await click("Play");
    await click("Begin");
    return { 60: await colorsAt(60), 11: await colorsAt(11), 10: await colorsAt(10) };
  };
}

const usual = "rgb(255, 255, 255) and rgb(143, 220, 236)";
const coral = "rgb(255, 156, 125) and rgb(255, 156, 125)";

const seen = await runInPage(watch);
for (const [seconds, wanted] of [[60, usual], [11, usual], [10, coral]]) {
  const isRight = seen[seconds] == wanted;
  console.log(`${isRight ? "ok" : "FAILED"}: at ${seconds} s, the clock is ${seen[seconds]}`);
  if (!isRight) process.exitCode = 1;
}
