// Opens the built site in Chromium, for the scripts beside this file.
import { spawn } from "node:child_process";
import { existsSync, mkdtempSync, readFileSync, rmSync } from "node:fs";
import { createServer } from "node:http";
import { tmpdir } from "node:os";
import { join } from "node:path";

// This runs in the page.
function report(play) {
  addEventListener("load", async () => {
    while (!document.querySelector("button")) await new Promise((done) => setTimeout(done));
    const outcome = await play().then((value) => ({ value }), (error) => ({ error: error.stack }));

    // A development build's content policy has no room for a fetch, but lets it load pictures.
    new Image().src = `/report?${encodeURIComponent(JSON.stringify(outcome))}`;
  });
}

// `prepare` runs in the page, ahead of the game's own script. It returns the function that plays
// the game, whose result is returned here. The page is in a frame, so it can set its window's size.
export async function runInPage(prepare) {
  const { promise: heard, resolve, reject } = Promise.withResolvers();
  const server = createServer((request, response) => {
    const [path, query] = request.url.split("?");
    const file = join(process.env.SITE, path == "/" ? "index.html" : path);
    response.setHeader("content-type", ["/", "/frame"].includes(path) ? "text/html" : "text/javascript");
    if (path == "/report") resolve(JSON.parse(decodeURIComponent(query)));
    if (path == "/frame") return response.end(`<iframe src="/" width="500" height="400"></iframe>`);
    if (path == "/prepare.js") return response.end(`(${report})((${prepare})())`);
    if (!existsSync(file)) return response.writeHead(404).end();
    response.end(readFileSync(file, "utf8").replace("</title>", `$&<script src="/prepare.js"></script>`));
  });
  await new Promise((done) => server.listen(0, "127.0.0.1", done));

  const profile = mkdtempSync(join(tmpdir(), "chromium-"));
  const browser = spawn(process.env.CHROME_PATH ?? process.env.CHROME ?? "chromium", [
    "--headless",
    "--enable-logging=stderr",
    `--user-data-dir=${profile}`,
    // Chromium's sandbox won't start for root.
    ...(process.getuid?.() === 0 ? ["--no-sandbox"] : []),
    `http://127.0.0.1:${server.address().port}/frame`,
  ], { stdio: ["ignore", "ignore", "pipe"] }).on("error", reject);

  // Chromium's helpers share the pipe, so it only closes once none is left to write to the profile.
  let log = "";
  browser.stderr.on("data", (text) => (log += text));
  const closed = new Promise((done) => browser.on("close", done));
  closed.then(() => reject(new Error(`Chromium stopped:\n${log}`)));
  setTimeout(() => reject(new Error(`the page never reported:\n${log}`)), 300_000).unref();

  try {
    const { value, error } = await heard;
    if (error) throw new Error(error);
    return value;
  } finally {
    browser.kill();
    await closed;
    server.close();
    rmSync(profile, { recursive: true, force: true });
  }
}
