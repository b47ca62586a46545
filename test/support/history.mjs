// The saved text of two cube runs, each balanced at 12% toward blue. Each has 19 flips, and ends with
// two seconds undecided.
const trials = [0, 25, -8, 30, -4, 26, 0, 22, 3, 20].map((hint, i) => {
  const amber = i % 2 === 0 ? 6000 : 2000, undecided = i === 9 ? [{ ms: 2000 }] : [];
  const blue = 8000 - amber - 2000 * undecided.length;
  return { hint, spans: [{ seen: "amber", ms: amber }, { seen: "blue", ms: blue }, ...undecided] };
});

export const twoRuns = JSON.stringify({
  sessions: [1, 2].map(id => ({ id, solid: "cube", ended: "2027-01-01T00:00:00Z", trials })),
});
