# Reviews

## 2027-01-08, of 12cdf2d

Two small bugs. Neither affects a run's timing, and ordinary use lost no data.

### What was tried

All of this was on the built site, in headless Chromium. No real phone, other browser, real sleep or killed browser was tried.

- **Gaps:** all six solids at rest, at every hint but 0, reading the color at each of the 5,030 crossings that a separate model found. The gaps themselves were checked by eye, at six hints and on a spinning cube. Also Reset, reopening, dragging the slider out of the dialog, and five screen sizes.
- **Runs:** whole ones in real time, by keys and by touch, with two tabs finishing together, and with storage full. Back once and twice, a jump to another solid's run, a reload and a link, with a key held. A stall of 3.3 s, and two mouse buttons at once.
- **Saved work:** lists of 200 and 1,000 runs, a run of 999 flips, damaged text, a page restored by Back after the runs had changed, a double click on Delete, and another tab choosing a viewer during that question. Odd names and addresses.

### Bugs, worst first

**1. A damaged run can go to another viewer, and change their balance.** This takes damage to the browser's storage. Nothing on the current page was found to cause it.

- Input: Me has one cube run, balanced at 11% toward blue, and Jeff has one at 20% toward amber. In the saved `history` text, delete `"viewer_id":2,` from Jeff's run. Open the gallery as Me.
- Right answer: "Balanced at 11% toward blue". README.md says that a damaged run is left out, and that nothing done to another viewer's runs changes yours. That's what happens if the field is misspelled or has a bad value.
- What it did: "Balanced at 4% toward amber, from 2 runs", with no notice. Jeff is still listed, and his cube is "Not measured, so no hint".

**2. At some crossings, the nearer wire isn't in its own color.**

- Input: with Spin off, open the star, turn on "Gaps at crossings", and slide to 100% toward amber. Look at the lower side of its right-hand point, where the amber edge crosses the blue edge that comes up from the lower right point.
- Right answer: the amber edge runs through in amber. The ticket and README.md both say that at every crossing, the nearer wire runs through in its own color.
- What it did: that edge is pink for much of its length. At the crossing, canvas pixel (841, 616) is rgb(255, 196, 214), just as with the switch off. At the crossing by the amber tip, (956, 511) is nearly white, and also unchanged.
- Also seen on the star from 98% toward amber and 92% toward blue, and in small spots on the dodecahedron at 46 to 56% toward amber and 46 to 52% toward blue. The other four solids were right at every hint. README.md lets wires that only overlap blend, but these are crossings too.

### For the owner to decide

- **A viewer whom hints don't sway can get a confident balance.** Holding amber for 40 s and then blue for 40 s, without looking, gave "You favor amber. A hint of 75% evens it out." README.md gives this limit (569 tries in 600, for a slow flipper), but the page says only that one run is an estimate.
- **"Nearly flat" begins at about 59 points, where README.md said 70.** Answers that lay exactly on a curve 58 points wide got a balance. At 59, 60, 65 and 69 they got "The hints barely swayed you." The fit tries no width between 50 and 70. Since an earlier ticket said not to sharpen this rule, README.md now gives the real figure.
- **A tab from before there were viewers merges everyone's runs,** as README.md warns. With the page of 547672e still open, deleting one run there removed Jeff, and gave his run to Me, whose cube went from 11% toward blue to 4% toward amber. Storage keeps the earlier text, but the page can't bring it back.
- **Saved text that's cut short hides every run and viewer.** With its last character gone, the page says "No results yet", with no notice, and the next save starts afresh. Again there's a copy that the page can't bring back.
- **"Gaps at crossings" does nothing at 0, and doesn't say why.** Every close-up opens there for someone with no runs.
- **A name can be invisible, or look like another's.** A lone zero-width space is accepted, and so is "Me" with one after it.

## 2027-01-08, a second review, of 30705bd

Four bugs, each of which needs an unusual browser or screen. The first loses runs. No wrong figure was found. The code is the same as in the review above, whose bugs weren't tried again.

### What was tried

All of this was on the built site, in headless Chromium. Phones and high contrast were emulated. No real phone, other browser, screen reader or real sleep was tried.

- **Figures:** 225 random steps over 120 made-up runs, opening, switching, deleting, sorting the table and changing viewer, with the gallery open in a second tab. After each, the headlines, table, dots, flip count, list and captions all matched a separate model.
- **Drawing:** both opaque readings of all six solids, by eye. Gaps through a whole turn at 11% toward blue, in a model of all six, and then on the page wherever the model left a crossing empty.
- **Keys and moves:** Back with each dialog open, Forward into a run that was left, Enter and Space held past a run's end, Enter held on Delete, a double click on Remove, and a key held while the viewers' dialog opens. Tabbing through 60 runs, and scrolling through 120 on a phone.
- **The browser:** storage that's blocked, or full and then freed. A killed browser, a restarted graphics process, a frozen tab, going offline during a run, and the results' script missing. A whole run by touch at a sixth of the speed, turning the phone with a finger down. High contrast, small windows, and Arabic and German settings.

### Bugs, worst first

**1. After one failed save, a tab can go on losing runs with no warning, even once there's room.** This takes storage that's full or blocked.

- Input: save three runs, and fill the rest of the site's `localStorage`. In tab A, finish a run, and dismiss "Your changes couldn't be saved on this device." In tab B, delete two old runs to make room, and close it. In tab A, follow the links to a new run, finish it, and reload.
- Right answer: the new run is kept, since it fits, and README.md says that runs "outlast a reload, and are the same in every tab". If it can't be kept, the page should say so.
- What it did: tab A went on listing the two deleted runs. It reported and listed the new run as usual, with no notice, but didn't save it. The reload asked nothing, and both of A's runs were gone.
- With all the filler removed, it was the same if tab B had only switched a run off. If no other tab had saved, both runs were kept.
- The silence needs no second tab. While storage stays full, or the browser blocks site data, a second run after "Dismiss" gets no notice, and is gone after a reload.

**2. If the browser's graphics restart, every solid goes blank, and a run counts time with nothing to see.** A graphics driver's reset can cause that.

- Input: start Chromium with `--enable-gpu --use-gl=angle --use-angle=swiftshader --enable-unsafe-swiftshader --ignore-gpu-blocklist --enable-gpu-rasterization`. Hold amber for 1 s of a cube run, and press Escape. Send the DevTools command `Browser.crashGpuProcess`, wait 8 s, and hold amber again.
- Right answer: the cube comes back, since the browser has restored the canvas. A trial's time is meant to be time spent looking at the solid.
- What it did: the canvas stayed empty through the pause, and through the other 7 s of trial 1, which were counted. The cube came back with trial 2. A run that's under way isn't paused either. All the solids in the gallery and on the first screen go blank too.

**3. In a high-contrast theme, the timeline's strip and the close-up's slider can't be seen.**

- Input: with one saved run, turn on `forced-colors: active`, as a Windows contrast theme does. Open the results, and then the gallery's cube.
- Right answer: both show. SPEC.md makes the timeline one of the page's two results, and the slider is the only way to try a hint by hand.
- What it did: under "The strip is what you saw" there's no strip. Between "Amber" and "Blue" there's no track and no thumb. That's so in a dark theme and a light one. In the light one, the flips' dots, the curve and the balance line are also nearly white on white.

**4. On a screen that's 320 pixels wide, chart labels print over each other.**

- Input: at that width, open the results of someone with two cube runs, whose hints stayed at 100% for several trials.
- Right answer: each label can be read, as at 375, 390 and 412 pixels.
- What it did: under the combined chart, "Toward amber" and "No hint" overlap by 11 pixels. The timeline's "100%" labels overlap by 4, and just touch at a width of 360.

### For the owner to decide

- **Two seconds of answers can give a confident balance.** Holding amber for 1.1 s in trial 1 and blue for 1.1 s in trial 2, and nothing else, gave "You favor amber. A hint of 12% evens it out.", and a cube that's "Balanced at 12% toward blue". That meets README.md's rule, but 77.8 s were undecided. A run doesn't pause when the viewer walks away.
- **On the spinning staircase, some crossings have a gap in both wires.** At 11% toward blue, that's so for about a tenth of each turn, first at 1.9 to 2.1 s after Spin goes on. A gray wire crosses in front of an amber edge, but is itself broken there by a blue edge that runs close by. So "the nearer runs through" and "one wire's thickness clear" can't both hold. README.md's "No crossing breaks both wires" is true of each crossing's own gap, and not of the picture. The model found this on no other solid at that hint, and on none at rest at any hint.
- **A killed browser does lose a run whose results it has shown,** as README.md warns and an earlier ticket accepted. It was killed 5 s after the run ended.
- **F does nothing on a Russian keyboard layout,** where that key types another letter. README.md offers F and J with no such limit.
