# Which Face Is Nearer

A wire solid has an amber face and a blue one, and you can see either in front without a line changing. Those are its two *readings*, and you probably have a favorite. This page mixes in a *hint*, which is a little real perspective and shading that support one reading. It finds your *balance point*, the hint at which you see both equally often.

## Measure yourself

The page is written in Stet, and needs Node 22.15 or later. Start it from this folder, and open http://127.0.0.1:8080.

    stet run --watch

1. **Choose one of six solids.** On the first screen, holding a key shows what its reading looks like.
2. **Press "Measure me on the cube", and follow what you see for 80 seconds.** Hold ← or F while amber seems nearer, and → or J for blue, or hold the buttons on the screen. Escape pauses.
3. **Read your results.** They have your balance point, a timeline of your flips, and where each millisecond went. Measure again, and your runs add up.
4. **Visit the gallery,** where the solids are drawn with your balance. Spin them, or open one to slide its hint and see which wires pass behind.

For example, hold ← for 16 seconds, → for 8 and ← for 8 more, and then let go until the run ends. With exact timing, the results say "You favor amber. A hint of 38% evens it out." This command plays that run for you, and needs Chromium.

    stet eval site/src/app.stet <<'END'
    tab = open_tab("/measure/cube"); tab.set_frame_rate(4)
      tab.key_down("left"); wait(16s); tab.key_up("left")
        tab.key_down("right"); wait(8s); tab.key_up("right")
          tab.key_down("left"); wait(8s); tab.key_up("left"); wait(50s); tab.texts(css("h1"))
    END

## The rules

### A run

A run is ten trials of eight seconds. The first has no hint. Hints then grow against your favorite until it gives way, and close in from both sides. At a hint of 100%, the eye is four of the solid's radii away, and at 50% it's twice as far.

Your answer is a reading while only its keys are held, and is otherwise undecided. A key that's pressed with Ctrl, Alt or Command isn't an answer. A *flip* is a change from one reading to the other, with or without undecided time between them.

### Pausing and leaving

The clock starts at your first key, and a pause is no part of a trial. A fresh press of either key ends a pause, even if the other is still down. Letting go never does. A run pauses when:

- You press Escape, the Pause button or Command, or open the browser's right-click menu.
- The tab is hidden, or its window loses the focus.
- The page doesn't run for over three seconds, as when a laptop sleeps. That gap isn't counted. The page also goes by the date, so setting that forward pauses a run.
- The browser says that it has lost the picture, as when its graphics restart. Every solid comes back by itself, and until then no key or finger counts as held.
- You try to leave by a link, Back or a reload. The page asks first, since only a finished run is kept. If you stay, the pause is from the moment that you tried, and no key or finger counts as held.

### The balance point

You *favored* a reading at a setting of the hint if, over all the trials there, you held it for at least a second, and for longer than the other. That's *upheld* if the reading is still ahead once the settings that are further toward it are counted in. There's a balance point exactly when all three of these hold:

1. Amber was upheld at one setting, and blue at one further toward blue. The balance is between two such settings, or on one, where an S-shaped curve that's fitted to your answers is even.
2. That curve isn't nearly flat, or else the results say "The hints barely swayed you." It's nearly flat if your answers take about 59 points of hint or more to go from even to 73%. The fit rounds that up to 70, which is the limit in the code.
3. Amber and blue come to at least 30 seconds. If only this fails, the results say "There were too few answers."

Every saved run is judged by these rules. One with no balance is kept, with its timeline, dots and table, but names no favorite. During a run, the hints close in on the curve's center, however flat it is and however few the answers.

The results name a favorite only if the balance is over five points from 0, and the curve gives that reading at least 60% of the time with no hint. If one reading stayed your favorite, the advice ends by saying which key is which, in case you swapped them.

### Combining runs

- Each listed run has a "Count this run" switch, which starts on. A solid's *counted runs* are the last five that you saved on it that are switched on, whatever the device's date said. Older ones that are on are marked "Too old to count".
- Their trials are judged together, by the rules for one run. A run with no balance of its own counts too, so combining can find a balance or lose one. A run's own report and hints go by that run alone.
- If the open run's solid has two or more counted runs, the results also show them together, with the spread of their own balances and how many found none. They say so if the open run isn't among them.
- In the gallery, a solid that has counted runs gets their combined balance, or no hint if they have none. Any other solid borrows a balance, which is labeled a guess. The lender is the solid with the newest counted run, among those with a combined balance.
- With 200 saved runs, switching a run or a viewer takes under half a second.

### Viewers

- The first viewer is "Me", who owns any runs from before there were viewers.
- The first screen, the results and the gallery show who's chosen. Press that name to choose, add, rename or remove a viewer. Adding one chooses them, and choosing doesn't change the address.
- A name is trimmed, has 1 to 20 characters, and differs from the others, ignoring case. An emoji or an accented letter is one character, however it was typed.
- Removing a viewer asks first, and deletes their runs. If they were chosen, the oldest one left takes over. The last can't be removed.
- A run belongs to whoever was chosen when its screen opened, and that screen names them. If they're removed meanwhile, the run isn't kept, and the page says so.
- The results and the gallery go by the chosen viewer's runs alone, and "Results" opens their latest. The address of another's run says only whose it is, and offers to choose them. You see that too if someone else is chosen while your run is open or under way.

### Saving

Viewers, their finished runs and who's chosen are kept in your browser, and nothing is sent anywhere. They outlast a reload, and are the same in every tab.

**If storage is full or blocked,** each change that can't be saved brings up "Your changes couldn't be saved on this device." That stays until it's dismissed, or a later change is saved.

- The tab goes on showing what it couldn't save, and saves that with the next change if there's room. If there's room for the new change alone, that's saved and the rest is dropped.
- What another tab saves always wins, and this tab then drops what it couldn't save. If that includes the viewer of a run that's under way, they count as removed.

**If the saved text is damaged,** the page shows what it can read, with no notice. At the next save, storage keeps a copy of that text, but the page can't restore from it.

- A damaged run is left out, such as one that doesn't have ten trials of exactly 8,000 ms. So is one that names no viewer, unless the text has no list of viewers and no run that names one.
- A viewer whose name is lost keeps their runs, under a name such as "Viewer 2".
- If the text as a whole can't be read, as when it's cut short, none of its runs or viewers are shown.

### Gaps at crossings

A solid's close-up has a switch, "Gaps at crossings", which breaks the wire that goes behind, as a drawing of a knot does. It's off each time that a close-up opens, and Reset leaves it alone. No other picture has gaps.

- Wherever two wires' center lines cross, the farther wire has a gap, and the nearer runs through in its own color. Wires that meet at a corner get none, and nor do those that only overlap, which blend.
- The gaps follow the spin, and the reading that the slider is toward. **With the slider at 0 there are none,** since both readings must give the same drawing.
- A gap leaves the nearer wire's thickness clear on each side of it, at 1% as at 100%, so it's longer at a shallow crossing. Whatever lies behind shows through.

### High contrast

Under a high-contrast theme, dark or light, words and lines take the theme's colors. Amber, blue and undecided keep their own, and the first two are darker in a light theme. Solids keep their dark background, and whatever is chosen or held has a ring.

## How accurate it is

A balance point is an estimate, and hasn't been checked on people. Nothing corrects for your reaction time, or for the half second in which each trial glides to its hint.

The figures below are for made-up viewers, from `site/src/accuracy.tests`. They never hesitate or tire, keep the same balance from run to run, and feel each hint without its glide, so people may do worse. Each gets 600 tries, with true balances from 70% toward amber to 80% toward blue. *Sway* is how many points of hint make them hold a reading 2.7 times as long. The figures are for **one / three / five** runs in a try.

| Sway | Answers | Holds a reading for about | Tries too flat for a balance | Other tries with no balance | Tries that miss by eight points or more | Worst miss, in points |
|-|-|-|-|-|-|-|
| 30 points | at once | 2.5 s | 0 / 0 / 0 | 0 / 0 / 0 | 5 / 0 / 0 | 9 / 4 / 4 |
| 30 points | 400 ms late | 2.5 s | 0 / 0 / 0 | 1 / 0 / 0 | 5 / 0 / 0 | 9 / 5 / 5 |
| 30 points | the wrong way round in each run's first trial | 2.5 s | 139 / 135 / 130 | 2 / 0 / 0 | 53 / 8 / 2 | 14 / 9 / 8 |
| 80 points | at once | 2.5 s | 57 / 14 / 5 | 4 / 0 / 0 | 171 / 34 / 4 | 25 / 11 / 8 |
| 80 points | 400 ms late | 3 s | 51 / 22 / 5 | 6 / 0 / 0 | 201 / 74 / 21 | 23 / 13 / 12 |

So one run is nearly always within eight points only for a strongly swayed viewer, and a weakly swayed one needs about five. More runs don't sharpen a curve that's flattened by the same mistake in each.

Chance can also name a favorite that isn't there. These viewers have a true balance of 0.

| Told of a favorite, in 100 tries | One run | Three | Five |
|-|-|-|-|
| The first viewer above | 4 | 0 | 0 |
| The last | 12 | 0 | 0 |
| One like the first, who holds each reading for 8 s | 24 | 9 | 2 |

Nor does a balance point show that the hints really swayed you. Chance alone can give one, and if you flip slowly it usually does, even over several runs.

| Given a balance, in 600 tries | One run | Three | Five |
|-|-|-|-|
| Unswayed, and holds each reading for about 2.5 s | 131 | 9 | 2 |
| Unswayed, and holds each for about 8 s | 569 | 454 | 412 |

## What is proved, and what is only tested

The proofs cover what the page works out, and don't rule out a crash. What the screens then show is only tested, by reading back their words, figures, charts and pixels. The files named here are in `site/src`.

**With no hint, both readings give exactly the same drawing.** The two readings are a solid and its mirror image in depth.

- `drawing.stet` proves that with no hint, both give every corner the same place, size and brightness. With any hint, the nearer of two corners in the hinted reading is brighter and no smaller.
- It's only tested how much perspective a hint adds, how the solids are built and turned, and that painting adds no hint, as by letting one wire cover another or making one face larger or lighter.

**A gap is only ever in the farther of two wires, where they cross.**

- `crossings.stet` proves that a wire is picked for a gap exactly when another crosses it and is nearer there, by the hint's shading. So there are none with no hint, and no one crossing breaks both its wires. A wire is never broken by one that shares a corner with it, or is wholly behind it.
- It's only tested that the shading agrees with real lines of sight, and how and where gaps are painted.

**Every millisecond of a trial counts toward one reading or toward undecided.**

- `reading.stet` proves which answer the held keys give.
- `stopwatch.stet` proves that while the clock runs, all the time goes to the answer that you were holding, and that a pause or a stall of over three seconds counts toward nothing. A stopped clock stays stopped until the page starts it, and can't run once it's told that the picture is lost, until it's told that it's back.
- `run.stet` proves that each millisecond is recorded in order, in the trial during which it passed, and that a trial's hint and earlier answers never change. The first trial has no hint, the recorded hint is the one to draw after a trial's first half second, and a run is over at exactly 80,000 ms.
- `trial.stet` proves that the three totals are the milliseconds recorded for each answer, and come to 8,000 for each trial. Every flip is found at its time, and nothing else is called one.
- It's only tested that the page follows your keys and fingers, and stops and starts the clock as "Pausing and leaving" says. One test really restarts Chromium's graphics.

**There's a balance point only if you've favored each reading at some setting.**

- `verdict.stet`, `history.stet` and `combining.stet` prove that there's one exactly when the three conditions under "The balance point" hold, for one run or several, and that it lies within the settings named there.
- Fitting the curve is only tested, and that decides how flat it is and just where the balance falls. So is the choice of hints after the first.

**Your balance on a solid depends on your counted runs on it alone.** Nothing done to another viewer or their runs changes yours.

- `history.stet` proves that your runs are all those marked as yours, and no others. A new run keeps its answers, and goes to the viewer it's saved for, or to nobody if they've been removed. Adding, deleting or switching a run leaves every other run as it was, and removing another viewer leaves all of yours.
- `combining.stet` and `tuning.stet` prove that a solid's counted runs and its hint in the gallery are as "Combining runs" says, and that it gets no hint if there's no balance to use.
- `roster.stet` proves the rules for names, for the last viewer and for who takes over. Someone is always chosen, and a new viewer is never mistaken for an earlier one.
- It's only tested that the screens are given the chosen viewer's runs in the order they were saved, and that a run is saved for the viewer whose screen it was.

**Saving, reading damaged text, high contrast and speed are only tested.**

## Limits

- Stet's pages are experimental, and this one has been tried only in Chromium. High contrast has been tried only under its two emulated themes, and speed only on a computer.
- A browser that's killed may lose a run that finished in its last minute, and a phone's may reload during a run without asking.
- Reload any tab that still has the page from before there were viewers, since a save from it gives every run to "Me".
- Damage that leaves a valid run can't be noticed, as when a digit changes, a stretch loses its answer and so is undecided, or a run loses its switch and so is on.
- With gaps on, a third wire at a crossing may tint the nearer one, or break it with a gap of its own.
- On a screen that's under 360 pixels wide, a chart's labels may overlap.
- Two viewers' names can look alike, as when one has an invisible character.
- F and J need a keyboard layout that types those letters. The arrows and the buttons work with any.

## Working on it

AGENTS.md says where the code and the tests are.

    stet prove --thorough            # proves the claims
    stet test --thorough --scripts   # runs the tests; needs Chromium
    stet release                     # writes the site to site/dist

The page uses Stet's look, icons, dialog and extra/data_table. It leaves out these parts:

- The arrow keys of widgets/tabs would clash with the answer keys, and widgets/shortcuts hears a press but not how long a key is held.
- A failed save doesn't use widgets/toasts, since a toast isn't an alert to a screen reader, and one with no action can't be taken back once a save succeeds.
- The viewers are in a dialog and not widgets/menus, since each has three buttons, and a dialog keeps the answer keys quiet while a name is typed.
- "Leave this run?" is the browser's pop-up and not the dialog, since a reload can only be asked about in that way, and the answer keys can't restart the clock behind it.
