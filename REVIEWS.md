# Reviews

## 2027-01-08, of 12cdf2d

Two small bugs. Neither affects a run's timing, and ordinary use lost no data.

### What was tried

All of this was on the built site, in headless Chromium. No real phone, other browser, real sleep or killed browser was tried.

- **Gaps:** all six solids at rest, at every hint but 0, reading the color at each of the 5,030 crossings that a separate model found. The gaps themselves were checked by eye, at six hints and on a spinning cube. Also Reset, reopening, dragging the slider out of the dialog, and five screen sizes.
- **Runs:** whole ones in real time, by keys and by touch, with two tabs finishing together, and with storage full. Back once and twice, a jump to another solid's run, a reload and a link, with a key held. A stall of 3.3 s, and two mouse buttons at once.
- **Saved work:** lists of 200 and 1,000 runs, a run of 999 flips, damaged text, a page restored by Back after the runs had changed, a double click on Delete, and another tab choosing a viewer during that question. Odd names and addresses.

### Bugs, worst first

**1. A damaged run can go to another viewer, and change their balance.** This takes damage to the browser's storage. Nothing on the current page was found to cause it.

- Input: Me has one cube run, balanced at 11% toward blue, and Jeff has one at 20% toward amber. In the saved `history` text, delete `"viewer_id":2,` from Jeff's run. Open the gallery as Me.
- Right answer: "Balanced at 11% toward blue". README.md says that a damaged run is left out, and that nothing done to another viewer's runs changes yours. That's what happens if the field is misspelled or has a bad value.
- What it did: "Balanced at 4% toward amber, from 2 runs", with no notice. Jeff is still listed, and his cube is "Not measured, so no hint".

**2. At some crossings, the nearer wire isn't in its own color.**

- Input: with Spin off, open the star, turn on "Gaps at crossings", and slide to 100% toward amber. Look at the lower side of its right-hand point, where the amber edge crosses the blue edge that comes up from the lower right point.
- Right answer: the amber edge runs through in amber. The ticket and README.md both say that at every crossing, the nearer wire runs through in its own color.
- What it did: that edge is pink for much of its length. At the crossing, canvas pixel (841, 616) is rgb(255, 196, 214), just as with the switch off. At the crossing by the amber tip, (956, 511) is nearly white, and also unchanged.
- Also seen on the star from 98% toward amber and 92% toward blue, and in small spots on the dodecahedron at 46 to 56% toward amber and 46 to 52% toward blue. The other four solids were right at every hint. README.md lets wires that only overlap blend, but these are crossings too.

### For the owner to decide

- **A viewer whom hints don't sway can get a confident balance.** Holding amber for 40 s and then blue for 40 s, without looking, gave "You favor amber. A hint of 75% evens it out." README.md gives this limit (569 tries in 600, for a slow flipper), but the page says only that one run is an estimate.
- **"Nearly flat" begins at about 59 points, where README.md said 70.** Answers that lay exactly on a curve 58 points wide got a balance. At 59, 60, 65 and 69 they got "The hints barely swayed you." The fit tries no width between 50 and 70. Since an earlier ticket said not to sharpen this rule, README.md now gives the real figure.
- **A tab from before there were viewers merges everyone's runs,** as README.md warns. With the page of 547672e still open, deleting one run there removed Jeff, and gave his run to Me, whose cube went from 11% toward blue to 4% toward amber. Storage keeps the earlier text, but the page can't bring it back.
- **Saved text that's cut short hides every run and viewer.** With its last character gone, the page says "No results yet", with no notice, and the next save starts afresh. Again there's a copy that the page can't bring back.
- **"Gaps at crossings" does nothing at 0, and doesn't say why.** Every close-up opens there for someone with no runs.
- **A name can be invisible, or look like another's.** A lone zero-width space is accepted, and so is "Me" with one after it.
