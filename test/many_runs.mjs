#!/usr/bin/env node
// With 200 saved runs, switching a run or a viewer has to take under half a second. A page test's
// clock is simulated, so this times the built site in Chromium, from a click to the next paint.
import { withTab } from "./support/chromium.mjs";

const limitMs = 500;

// A busy run of about 60 flips, whose hints span the whole range, which makes its fit the slowest.
function run(id) {
  const trials = [0, -100, 100, -75, 75, -50, 50, -25, 25, id % 20].map(hint => {
    const blue = 1100 + 10 * hint + id;
    const flips = [{ seen: "amber", ms: 2400 - blue }, { ms: 100 }, { seen: "blue", ms: blue }, { ms: 100 }];
    return { hint, spans: [{ ms: 200 }, ...flips, ...flips, ...flips] };
  });
  const solid = ["cube", "staircase", "tent", "octahedron", "star", "dodecahedron"][id % 6];
  return { id, solid, ended: "2027-01-01T00:00:00Z", trials, viewer_id: 1 };
}

const history = JSON.stringify({
  sessions: Array.from({ length: 200 }, (_, i) => run(i + 1)),
  last_id: 200,
  roster: { viewers: [{ id: 1, name: "Me" }, { id: 2, name: "Jeff" }], chosen_id: 2, newest_id: 2 },
});

await withTab(async ({ inPage, visit, click }) => {
  async function chooseMe(address, words) {
    await inPage(text => localStorage.setItem("history", text), history);
    await visit(address);
    await click(".chosen", "Add viewer");
    return click(".name", words);
  }

  const [gallery, results, switching] = [[], [], []];
  for (let round = 0; round < 5; round++) {
    gallery.push(await chooseMe("/gallery", "from 5 runs"));
    results.push(await chooseMe("/results", "Your 5 tent runs together"));
    await inPage(() => document.querySelector(".runs").scrollIntoView());
    switching.push(await click(".runs [role=switch]", "isn’t one of them"));
  }

  // A busy machine only adds time, so the quickest round is the page's own. Each starts afresh.
  for (const [what, times] of Object.entries({ gallery, results, switching })) {
    console.log(`${what}: ${times.join(", ")} ms`);
    if (Math.min(...times) >= limitMs) process.exitCode = 1;
  }
});
