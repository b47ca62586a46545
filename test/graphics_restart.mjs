#!/usr/bin/env node
// Restarts Chromium's graphics under each screen. Every canvas has to come back by itself, as it was.
import assert from "node:assert/strict";
import { setTimeout as sleep } from "node:timers/promises";
import { withTab } from "./support/chromium.mjs";
import { twoRuns } from "./support/history.mjs";

// Without the last flag, Chromium gives up its GPU at the third restart, and then smooths edges differently.
const softwareGpu = [
  "--enable-gpu", "--use-gl=angle", "--use-angle=swiftshader", "--enable-unsafe-swiftshader",
  "--ignore-gpu-blocklist", "--enable-gpu-rasterization", "--disable-gpu-process-crash-limit",
];

await withTab(async ({ send, inPage, visit, click }) => {
  const press = async (key, code) => {
    for (const type of ["keyDown", "keyUp"]) await send("Input.dispatchKeyEvent", { type, key, code });
  };

  // The light in each quarter of each canvas. Reading a canvas itself would move it off the GPU.
  const pictures = () => inPage(() => [...document.querySelectorAll("canvas")].flatMap(canvas => {
    const pen = new OffscreenCanvas(200, 200).getContext("2d", { willReadFrequently: true });
    if (!canvas.getContext("2d").isContextLost()) pen.drawImage(canvas, 0, 0, 200, 200);
    return [[0, 0], [100, 0], [0, 100], [100, 100]].map(([x, y]) =>
      pen.getImageData(x, y, 100, 100).data.reduce((sum, value) => sum + value));
  }));

  async function until(isSo, problem) {
    for (let tries = 0; !await isSo(); tries++) {
      assert.ok(tries < 100, problem);
      await sleep(200);
    }
  }

  async function expectToComeBack(screen) {
    await until(async () => (await pictures()).every(light => light > 0), `${screen}: a solid wasn't drawn`);
    const before = await pictures();
    await inPage(() => {
      window.restored = 0;
      for (const canvas of document.querySelectorAll("canvas")) canvas.oncontextrestored = () => window.restored++;
    });
    await send("Browser.crashGpuProcess");
    await until(() => inPage(count => window.restored >= count, before.length / 4), `${screen}: nothing was restored`);

    const isBack = async () => (await pictures()).every((light, i) => light === before[i]);
    await until(isBack, `${screen}: a solid didn't come back as it was`);
  }

  await inPage(text => localStorage.setItem("history", text), twoRuns);
  await visit("/");
  await click("body", "Measure me");
  await expectToComeBack("the first screen");

  await visit("/results");
  await click("body", "All your runs");
  await expectToComeBack("the results");

  await visit("/gallery");
  await click(".look", "Gaps at crossings");
  await click("dialog [role=switch]");
  await expectToComeBack("the gallery and a close-up");

  await visit("/measure/cube");
  await click("body", "Hold the key");
  await press("f", "KeyF");
  await expectToComeBack("a run");
  assert.equal(await inPage(() => document.querySelector("h1")?.textContent), "Paused");
  await press("j", "KeyJ");
  await click("body", "Switch keys when it flips");
}, softwareGpu);
