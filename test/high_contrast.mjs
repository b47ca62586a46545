#!/usr/bin/env node
// A high-contrast theme replaces the page's colors, and a page test can't turn one on. This looks at
// the built site's pixels under a dark one and a light one.
import assert from "node:assert/strict";
import { setTimeout as sleep } from "node:timers/promises";
import { withTab } from "./support/chromium.mjs";
import { twoRuns } from "./support/history.mjs";

// WCAG's measures. It asks for a contrast of 3 for a chart or a control.
const linear = Array.from({ length: 256 }, (_, value) => value <= 10 ? value / 3294 : ((value / 255 + 0.055) / 1.055) ** 2.4);
const light = color => 0.2126 * linear[color[0]] + 0.7152 * linear[color[1]] + 0.0722 * linear[color[2]];
const contrast = (a, b) => (Math.max(light(a), light(b)) + 0.05) / (Math.min(light(a), light(b)) + 0.05);
const hue = ([r, , b]) => r > b + 60 ? "amber" : b > r + 60 ? "blue" : "undecided";

await withTab(async ({ send, inPage, visit, click }) => {
  const problems = [];

  const setTheme = theme => send("Emulation.setEmulatedMedia", {
    features: [
      { name: "forced-colors", value: theme ? "active" : "none" },
      { name: "prefers-color-scheme", value: theme ?? "dark" },
      { name: "prefers-reduced-motion", value: "reduce" },
    ],
  });

  const boxesOf = target => inPage(target => [...document.querySelectorAll(target)]
    .filter(element => element.checkVisibility({ visibilityProperty: true }))
    .map(element => element.getBoundingClientRect().toJSON()), target);

  // The colors on the screen in a box, as rows of pixels.
  async function look({ x, y, width, height }) {
    const clip = { x: Math.floor(x), y: Math.floor(y), width: Math.ceil(width), height: Math.ceil(height), scale: 1 };
    const { data } = await send("Page.captureScreenshot", { clip, optimizeForSpeed: true });
    const bytes = Buffer.from(await inPage(async data => {
      const picture = await createImageBitmap(new Blob([Uint8Array.fromBase64(data)]));
      const pen = new OffscreenCanvas(picture.width, picture.height).getContext("2d");
      pen.drawImage(picture, 0, 0);
      return new Uint8Array(pen.getImageData(0, 0, picture.width, picture.height).data).toBase64();
    }, data), "base64");
    return Array.from({ length: clip.height }, (_, row) => Array.from({ length: clip.width }, (_, column) =>
      bytes.subarray(4 * (row * clip.width + column), 4 * (row * clip.width + column + 1))));
  }

  const colorAt = async (x, y) => (await look({ x, y, width: 1, height: 1 }))[0][0];

  // The first match has to show this hue, `across` pixels in from its left edge, or from its right if negative.
  async function expectHue(theme, target, wanted, across = 4) {
    const [box] = await boxesOf(target);
    const color = await colorAt((across < 0 ? box.right : box.left) + across, box.top + box.height / 2);
    const page = theme === "dark" ? [0, 0, 0] : [255, 255, 255];
    if (hue(color) !== wanted || contrast(color, page) < 3) problems.push(`${theme}: ${target} isn't plainly ${wanted}`);
  }

  async function expectDarkSolids(theme, target) {
    for (const box of await boxesOf(target)) {
      const behind = await colorAt(box.left + 0.1 * box.width, box.top + 0.1 * box.height);
      if (light(behind) > 0.02) problems.push(`${theme}: ${target} isn't on a dark background`);
    }
  }

  // A part is all the elements of one kind inside `scope`, if they're controls, or have words of their
  // own, or have nothing in them.
  const findParts = scope => inPage(scope => {
    const kind = element => [element.localName, ...element.classList].join(".")
      + (element.matches("[aria-pressed=true], [aria-current], :checked") ? " (on)" : "");
    window.parts = {};
    for (const element of document.querySelectorAll(`:is(${scope}) :not(canvas, svg.icon *)`)) {
      const hasWords = [...element.childNodes].some(node => node instanceof Text && node.data.trim());
      if (!hasWords && !element.matches("a, button, svg.icon, :not(:has(*))")) continue;
      const name = `${kind(element.parentElement)} > ${kind(element)}`;
      if (element.checkVisibility({ visibilityProperty: true })) (window.parts[name] ??= []).push(element);
    }
    return Object.keys(window.parts);
  }, scope);

  // How much of its first element's width and height a part paints with at least this contrast, which
  // is found by hiding it, and whether that's just a block.
  async function painted(name, least) {
    const { x, y, width, height } = await inPage(name => {
      // An axis's label has no width of its own.
      const [element] = window.parts[name], range = new Range();
      range.selectNodeContents(element);
      return (element.matches(".ticks > *") ? range : element).getBoundingClientRect().toJSON();
    }, name);
    const box = { x: Math.max(x - 2, 0), y: Math.max(y - 2, 0), width: width + 4, height: height + 4 };
    const setStyle = style => inPage((name, style) => {
      for (const element of window.parts[name]) Object.assign(element.style, style);
    }, name, style);
    const shown = await look(box);
    await setStyle({ transition: "none", filter: "opacity(0)" });
    const hidden = await look(box);
    await setStyle({ filter: "" });
    const rows = shown.map((row, down) => row.map((color, across) => contrast(color, hidden[down][across]) >= least));
    const span = marks => marks.includes(true) ? marks.lastIndexOf(true) - marks.indexOf(true) + 1 : 0;
    const across = span(rows[0].map((_, column) => rows.some(row => row[column])));
    const down = span(rows.map(row => row.includes(true)));
    const isBlock = rows.flat().filter(Boolean).length > 0.95 * across * down;
    return { width: across / box.width, height: down / box.height, isBlock };
  }

  async function open(address, words, height = 700) {
    await send("Emulation.setDeviceMetricsOverride", { width: 1000, height, deviceScaleFactor: 1, mobile: false });
    await visit(address);
    await click("body", words);
  }

  // Whatever can be seen with no theme has to be plain to see in both. It may shrink by up to half,
  // as a switch does when it becomes a checkbox.
  async function checkScreen(scope, check = () => {}) {
    await setTheme(null);
    const usual = new Map();
    for (const name of await findParts(scope)) usual.set(name, await painted(name, 1.3));
    assert.ok(usual.size > 0);
    for (const theme of ["dark", "light"]) {
      await setTheme(theme);
      await expectDarkSolids(theme, `:is(${scope}) canvas`);
      for (const [name, before] of usual) {
        const { width, height, isBlock } = await painted(name, 3);
        if (width < before.width / 2 || height < before.height / 2) problems.push(`${theme}: ${name} is hard to see`);

        // The browser paints the theme's background behind words, which hides any that have that color.
        const hasWords = await inPage(name => window.parts[name][0].textContent !== "", name);
        if (hasWords && isBlock && !before.isBlock) problems.push(`${theme}: ${name} is blotted out`);
      }
      await check(theme);
    }
  }

  await inPage(text => localStorage.setItem("history", text), twoRuns);
  await open("/", "Measure me");
  await checkScreen("body");
  await send("Input.dispatchKeyEvent", { type: "keyDown", key: "f", code: "KeyF" });
  await checkScreen(".keys");

  await open("/results", "Count this run", 2600);
  await checkScreen("main", async theme => {
    for (const answer of ["amber", "blue", "undecided"]) {
      for (const part of [".timeline .ribbon ", ".runs .ribbon ", ".swatch"]) {
        await expectHue(theme, `${part}.${answer}`, answer);
      }
    }
  });

  await inPage(() => { Storage.prototype.setItem = () => { throw new DOMException("", "QuotaExceededError"); }; });
  await click("[role=switch]", "Dismiss");
  await checkScreen(".unsaved, .counting");
  await click(".chosen", "Add viewer");
  await checkScreen("dialog");

  await open("/gallery", "Balanced for you", 1400);
  await checkScreen("main");

  await click(".look", "Gaps at crossings");
  await inPage(() => document.activeElement.blur());
  await checkScreen("dialog", async theme => {
    await expectHue(theme, "[type=range]", "amber");
    await expectHue(theme, "[type=range]", "blue", -4);
  });

  await open("/measure/cube", "Hold the key");
  await send("Input.dispatchKeyEvent", { type: "keyDown", key: "f", code: "KeyF" });
  await sleep(1500);
  for (const theme of ["dark", "light"]) {
    await setTheme(theme);
    await expectHue(theme, ".ribbon .amber", "amber");
  }

  await send("Input.dispatchKeyEvent", { type: "keyDown", key: "Escape", code: "Escape" });
  await checkScreen("main");

  assert.deepEqual([...new Set(problems)], []);
});
