#!/usr/bin/env node
// A page test's storage is either full or not. This tries storage that's blocked, and Chromium's own
// limit, where there can be room for one run but not for two.
import assert from "node:assert/strict";
import { withTab } from "./support/chromium.mjs";

await withTab(async ({ send, inPage, visit, click }) => {
  const beforeEachPage = code => send("Page.addScriptToEvaluateOnNewDocument", { source: `(${code})()` });
  const texts = target => inPage(target => [...document.querySelectorAll(target)].map(it => it.textContent), target);

  const fillStorage = () => inPage(() => {
    for (let size = 1 << 23; size >= 1; size /= 2) {
      try { localStorage.filler = (localStorage.filler ?? "") + "x".repeat(size); } catch {}
    }
  });

  // Each frame takes a second, so that a run is soon over.
  await beforeEachPage(() => {
    let ms = 0;
    performance.now = () => ms;
    (function tick() { ms += 1000; requestAnimationFrame(tick); })();
  });

  // Returns whether the page said that the run couldn't be saved.
  async function finishRun(solid) {
    await click(".home", "Measure me");
    await click(`[aria-label=${solid}]`);
    await click(".start", "Trial 1 of 10");
    await send("Input.dispatchKeyEvent", { type: "keyDown", key: "f", code: "KeyF" });
    await click("body", "Count this run");
    const notices = await texts("[role=alert]");
    if (notices.length === 0) return false;
    assert.deepEqual(notices, ["Your changes couldn't be saved on this device. Dismiss"]);
    await click("[role=alert] button");
    return true;
  }

  await visit("/");
  assert.equal(await finishRun("Cube"), false);
  await fillStorage();
  assert.deepEqual([await finishRun("Star"), await finishRun("Star")], [true, true]);

  // What's saved is one run and the roster, so this is room for one more run, and not for three.
  await inPage(() => { localStorage.filler = localStorage.filler.slice(localStorage.history.length); });
  assert.equal(await finishRun("Tent"), false);
  await visit("/results");
  await click("body", "Count this run");
  assert.deepEqual(await texts(".finding"), ["Tent, no balance point", "Cube, no balance point"]);

  // A longer name doesn't fit, but is saved once deleting a run has made room.
  await inPage(() => localStorage.removeItem("filler"));
  assert.equal(await finishRun("Star"), false);
  await fillStorage();
  await click(".chosen", "Add viewer");
  await click("[aria-label='Rename Me']", "New name for Me");
  await inPage(() => document.querySelector(".viewers li input").select());
  await send("Input.insertText", { text: "Margaret" });
  await click(".viewers li form button", "couldn't be saved");
  await click("[role=alert] button");
  await click(".viewers [aria-label=Close]");
  await click("[aria-label='Delete run 1']", "Delete this run");
  await inPage(() => [...document.querySelectorAll("dialog button")].find(it => it.textContent === "Delete").click());
  await click("body");
  assert.deepEqual(await texts("[role=alert]"), []);
  await visit("/results");
  await click("body", "Count this run");
  assert.deepEqual(await texts(".chosen, .finding"), ["Margaret", "Star, no balance point", "Tent, no balance point"]);

  await beforeEachPage(() => Object.defineProperty(window, "localStorage", {
    get() { throw new DOMException("Access is denied.", "SecurityError"); },
  }));
  await visit("/");
  assert.deepEqual([await finishRun("Cube"), await finishRun("Star")], [true, true]);
  assert.deepEqual(await texts(".finding"), ["Star, no balance point", "Cube, no balance point"]);
});
