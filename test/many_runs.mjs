#!/usr/bin/env node
// With 200 saved runs, switching a run or a viewer has to take under half a second. A page test's
// clock is simulated, so this times the built site in Chromium, from a click to the next paint.
import assert from "node:assert/strict";
import { spawn } from "node:child_process";
import { once } from "node:events";
import { mkdtempSync, readFileSync, rmSync } from "node:fs";
import { createServer } from "node:http";
import { tmpdir } from "node:os";
import { join } from "node:path";

const limitMs = 500;

// A busy run of about 60 flips, whose hints span the whole range, which makes its fit the slowest.
function run(id) {
  const trials = [0, -100, 100, -75, 75, -50, 50, -25, 25, id % 20].map(hint => {
    const blue = 1100 + 10 * hint + id;
    const flips = [{ seen: "amber", ms: 2400 - blue }, { ms: 100 }, { seen: "blue", ms: blue }, { ms: 100 }];
    return { hint, spans: [{ ms: 200 }, ...flips, ...flips, ...flips] };
  });
  const solid = ["cube", "staircase", "tent", "octahedron", "star", "dodecahedron"][id % 6];
  return { id, solid, ended: "2027-01-01T00:00:00Z", trials, viewer_id: 1 };
}

const history = JSON.stringify({
  sessions: Array.from({ length: 200 }, (_, i) => run(i + 1)),
  last_id: 200,
  roster: { viewers: [{ id: 1, name: "Me" }, { id: 2, name: "Jeff" }], chosen_id: 2, newest_id: 2 },
});

const server = createServer((request, response) => {
  const isScript = request.url.endsWith(".js");
  response.setHeader("Content-Type", isScript ? "text/javascript" : "text/html");
  response.end(readFileSync(join(process.env.SITE, isScript ? request.url : "index.html")));
}).listen(0, "127.0.0.1");
await once(server, "listening");

const profile = mkdtempSync(join(tmpdir(), "runs-"));
const chromium = spawn(
  process.env.CHROME_PATH ?? "chromium",
  ["--headless", "--no-sandbox", "--remote-debugging-pipe", "--window-size=1280,900", `--user-data-dir=${profile}`],
  { stdio: ["ignore", "ignore", "pipe", "pipe", "pipe"], timeout: 120_000 },
);
chromium.stderr.resume();

// Chromium's messages are JSON, each ended by a zero byte. A reply has an id, and an event a method.
let unread = "", lastId = 0, sessionId;
chromium.stdio[4].setEncoding("utf8").on("data", text => {
  const messages = (unread + text).split("\0");
  unread = messages.pop();
  for (const message of messages.map(JSON.parse)) chromium.emit(`heard ${message.id ?? message.method}`, message);
});
chromium.on("exit", () => server.close());

async function send(method, params) {
  chromium.stdio[3].write(JSON.stringify({ id: ++lastId, sessionId, method, params }) + "\0");
  const [{ result, error }] = await once(chromium, `heard ${lastId}`);
  assert.equal(error ?? result.exceptionDetails, undefined);
  return result;
}

async function inPage(code, ...values) {
  const expression = `(${code})(...${JSON.stringify(values)})`;
  return (await send("Runtime.evaluate", { expression, awaitPromise: true })).result.value;
}

async function visit(address) {
  const url = `http://127.0.0.1:${server.address().port}${address}`;
  await Promise.all([once(chromium, "heard Page.loadEventFired"), send("Page.navigate", { url })]);
}

// Returns how many milliseconds it took for a click to show these words.
const click = (target, words) => inPage(async (target, words) => {
  const painted = () => new Promise(done => requestAnimationFrame(() => setTimeout(done)));
  do await painted(); while (!document.querySelector(target));
  const start = performance.now();
  document.querySelector(target).click();
  do await painted(); while (!document.body.textContent.includes(words));
  return Math.round(performance.now() - start);
}, target, words);

async function chooseMe(address, words) {
  await inPage(text => localStorage.setItem("history", text), history);
  await visit(address);
  await click(".chosen", "Add viewer");
  return click(".name", words);
}

try {
  const { targetId } = await send("Target.createTarget", { url: "about:blank" });
  ({ sessionId } = await send("Target.attachToTarget", { targetId, flatten: true }));
  await send("Page.enable");
  await visit("/");

  const [gallery, results, switching] = [[], [], []];
  for (let round = 0; round < 5; round++) {
    gallery.push(await chooseMe("/gallery", "from 5 runs"));
    results.push(await chooseMe("/results", "Your 5 tent runs together"));
    await inPage(() => document.querySelector(".runs").scrollIntoView());
    switching.push(await click(".runs [role=switch]", "isn’t one of them"));
  }

  // A busy machine only adds time, so the quickest round is the page's own. Each starts afresh.
  for (const [what, times] of Object.entries({ gallery, results, switching })) {
    console.log(`${what}: ${times.join(", ")} ms`);
    if (Math.min(...times) >= limitMs) process.exitCode = 1;
  }
} finally {
  // Its helpers write to the profile too. They share its stderr, which closes once they've all ended.
  chromium.kill();
  await once(chromium, "close");
  rmSync(profile, { recursive: true, force: true });
}
