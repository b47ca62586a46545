#!/usr/bin/env node
// A high-contrast theme replaces the page's colors, and a page test can't turn one on. This looks at
// the built site's pixels under a dark one and a light one.
import assert from "node:assert/strict";
import { withTab } from "./support/chromium.mjs";
import { twoRuns } from "./support/history.mjs";

// WCAG's measures. It asks for a contrast of 3 for a chart or a control.
const linear = value => value <= 10 ? value / 3294 : ((value / 255 + 0.055) / 1.055) ** 2.4;
const light = ([r, g, b]) => 0.2126 * linear(r) + 0.7152 * linear(g) + 0.0722 * linear(b);
const contrast = (a, b) => (Math.max(light(a), light(b)) + 0.05) / (Math.min(light(a), light(b)) + 0.05);
const hue = ([r, , b]) => r > b + 60 ? "amber" : b > r + 60 ? "blue" : "undecided";

await withTab(async ({ send, inPage, visit, click }) => {
  const problems = [];

  const setTheme = theme => send("Emulation.setEmulatedMedia", {
    features: [
      { name: "forced-colors", value: theme ? "active" : "none" },
      { name: "prefers-color-scheme", value: theme ?? "dark" },
      { name: "prefers-reduced-motion", value: "reduce" },
    ],
  });

  const boxesOf = target => inPage(target => [...document.querySelectorAll(target)]
    .filter(element => element.checkVisibility({ visibilityProperty: true }))
    .map(element => element.getBoundingClientRect().toJSON()), target);

  // The colors on the screen in a box, as rows of pixels.
  async function look({ x, y, width, height }) {
    const clip = { x: Math.floor(x), y: Math.floor(y), width: Math.ceil(width), height: Math.ceil(height), scale: 1 };
    const { data } = await send("Page.captureScreenshot", { clip, optimizeForSpeed: true });
    const bytes = Buffer.from(await inPage(async data => {
      const picture = await createImageBitmap(new Blob([Uint8Array.fromBase64(data)]));
      const pen = new OffscreenCanvas(picture.width, picture.height).getContext("2d");
      pen.drawImage(picture, 0, 0);
      return new Uint8Array(pen.getImageData(0, 0, picture.width, picture.height).data).toBase64();
    }, data), "base64");
    return Array.from({ length: clip.height }, (_, row) => Array.from({ length: clip.width }, (_, column) =>
      bytes.subarray(4 * (row * clip.width + column), 4 * (row * clip.width + column + 1))));
  }

  const colorAt = async (x, y) => (await look({ x, y, width: 1, height: 1 }))[0][0];

  // The first match has to show this hue, `across` pixels in from its left edge, or from its right if negative.
  async function expectHue(theme, target, wanted, across = 4) {
    const [box] = await boxesOf(target);
    const color = await colorAt((across < 0 ? box.right : box.left) + across, box.top + box.height / 2);
    const page = theme === "dark" ? [0, 0, 0] : [255, 255, 255];
    if (hue(color) !== wanted || contrast(color, page) < 3) problems.push(`${theme}: ${target} isn't plainly ${wanted}`);
  }

  async function expectDarkSolids(theme, target) {
    for (const box of await boxesOf(target)) {
      const behind = await colorAt(box.left + 0.1 * box.width, box.top + 0.1 * box.height);
      if (light(behind) > 0.02) problems.push(`${theme}: ${target} isn't on a dark background`);
    }
  }

  await send("Emulation.setDeviceMetricsOverride", { width: 1000, height: 2600, deviceScaleFactor: 1, mobile: false });
  await inPage(text => localStorage.setItem("history", text), twoRuns);

  async function checkScreen(check) {
    for (const theme of ["dark", "light"]) {
      await setTheme(theme);
      await check(theme);
    }
  }

  await visit("/");
  await click("body", "Measure me");
  await checkScreen(theme => expectDarkSolids(theme, "canvas"));

  await visit("/results");
  await click("body", "All your runs");
  await checkScreen(async theme => {
    await expectDarkSolids(theme, "canvas");
    for (const answer of ["amber", "blue", "undecided"]) {
      for (const part of [".timeline .ribbon ", ".runs .ribbon ", ".swatch"]) {
        await expectHue(theme, `${part}.${answer}`, answer);
      }
    }
  });

  await visit("/gallery");
  await click("body", "Balanced for you");
  await checkScreen(theme => expectDarkSolids(theme, "canvas"));

  await click(".look", "Gaps at crossings");
  await inPage(() => document.activeElement.blur());
  await checkScreen(async theme => {
    await expectDarkSolids(theme, "dialog canvas");
    await expectHue(theme, "[type=range]", "amber");
    await expectHue(theme, "[type=range]", "blue", -4);
  });

  await visit("/measure/cube");
  await click("body", "Hold the key");
  await send("Input.dispatchKeyEvent", { type: "keyDown", key: "f", code: "KeyF" });
  await click("body", "Trial 2 of 10");
  await checkScreen(async theme => {
    await expectDarkSolids(theme, "canvas");
    await expectHue(theme, ".ribbon .amber", "amber");
  });

  assert.deepEqual([...new Set(problems)], []);
});
