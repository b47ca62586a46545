// Opens the built site in Chromium, for the scripts that need more of a browser than a page test has.
import assert from "node:assert/strict";
import { spawn } from "node:child_process";
import { once } from "node:events";
import { mkdtempSync, readFileSync, rmSync } from "node:fs";
import { createServer } from "node:http";
import { tmpdir } from "node:os";
import { join } from "node:path";

// Calls `use` with a tab that's on the first screen, and then closes the browser.
export async function withTab(use, flags = []) {
  const server = createServer((request, response) => {
    const isScript = request.url.endsWith(".js");
    response.setHeader("Content-Type", isScript ? "text/javascript" : "text/html");
    response.end(readFileSync(join(process.env.SITE, isScript ? request.url : "index.html")));
  }).listen(0, "127.0.0.1");
  await once(server, "listening");

  const profile = mkdtempSync(join(tmpdir(), "runs-"));
  const chromium = spawn(
    process.env.CHROME_PATH ?? "chromium",
    ["--headless", "--no-sandbox", "--remote-debugging-pipe", "--window-size=1280,900", `--user-data-dir=${profile}`, ...flags],
    { stdio: ["ignore", "ignore", "pipe", "pipe", "pipe"], timeout: 300_000 },
  );
  chromium.stderr.resume();

  // Chromium's messages are JSON, each ended by a zero byte. A reply has an id, and an event a method.
  let unread = "", lastId = 0, sessionId;
  chromium.stdio[4].setEncoding("utf8").on("data", text => {
    const messages = (unread + text).split("\0");
    unread = messages.pop();
    for (const message of messages.map(JSON.parse)) chromium.emit(`heard ${message.id ?? message.method}`, message);
  });
  chromium.on("exit", () => server.close());

  async function send(method, params) {
    chromium.stdio[3].write(JSON.stringify({ id: ++lastId, sessionId, method, params }) + "\0");
    const [{ result, error }] = await once(chromium, `heard ${lastId}`);
    assert.equal(error ?? result.exceptionDetails, undefined);
    return result;
  }

  async function inPage(code, ...values) {
    const expression = `(${code})(...${JSON.stringify(values)})`;
    return (await send("Runtime.evaluate", { expression, awaitPromise: true, returnByValue: true })).result.value;
  }

  async function visit(address) {
    const url = `http://127.0.0.1:${server.address().port}${address}`;
    await Promise.all([once(chromium, "heard Page.loadEventFired"), send("Page.navigate", { url })]);
  }

  // Returns how many milliseconds it took for a click to show these words.
  const click = (target, words = "") => inPage(async (target, words) => {
    const painted = () => new Promise(done => requestAnimationFrame(() => setTimeout(done)));
    do await painted(); while (!document.querySelector(target));
    const start = performance.now();
    document.querySelector(target).click();
    do await painted(); while (!document.body.textContent.includes(words));
    return Math.round(performance.now() - start);
  }, target, words);

  try {
    const { targetId } = await send("Target.createTarget", { url: "about:blank" });
    ({ sessionId } = await send("Target.attachToTarget", { targetId, flatten: true }));
    await send("Page.enable");
    await visit("/");
    await use({ send, inPage, visit, click });
  } finally {
    // Its helpers write to the profile too. They share its stderr, which closes once they've all ended.
    chromium.kill();
    await once(chromium, "close");
    rmSync(profile, { recursive: true, force: true });
  }
}
