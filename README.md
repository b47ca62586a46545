# Which Face Is Nearer

A wire solid has an amber face and a blue one, and you can see either in front without a line changing. This page measures how much real perspective and shading it takes to overcome your favorite.

1. **Choose one of six solids.** On the first screen, holding a key shows what its reading looks like.
2. **Follow what you see for 80 seconds.** Hold ← or F while amber seems nearer, and → or J for blue, or hold the buttons on the screen. Escape pauses.
3. **Read your results:** your balance point, a timeline of your flips, and where each millisecond went. Measure again, and your runs add up.
4. **Visit the gallery,** where the solids are drawn with your balance. Spin them, or open one to slide its hint and see which wires pass behind.

Viewers and their finished runs are kept in your browser, and nothing is sent anywhere. A browser that's killed may lose a run that finished in its last minute. A tab that still has the page from before there were viewers should be reloaded, since a save from it gives every run to "Me".

The page is written in Stet, whose pages are experimental, and has been tried only in Chromium.

    stet run --watch                 # serves the page; needs Node 22.15 or later
    stet prove --thorough            # proves the claims
    stet test --thorough --scripts   # runs the tests; needs Chromium
    stet release                     # writes the site to site/dist

## Viewers

- The first viewer is "Me", who owns any runs from before there were viewers.
- The first screen, the results and the gallery show who's chosen. Press that name to choose, add, rename or remove a viewer. Adding one chooses them. All of this outlasts a reload, and is the same in every tab.
- A name is trimmed, has 1 to 20 characters, and differs from the others, ignoring case.
- Removing a viewer asks first, and deletes their runs. If they were chosen, the oldest one left takes over. The last can't be removed.
- A run belongs to whoever was chosen when its screen opened, and that screen names them. If they're removed meanwhile, the run isn't kept, and the page says so.
- The results and the gallery go by the chosen viewer's runs alone. The address of another's run says only whose it is, and offers to choose them.

## When a save fails

- Whenever storage is full or blocked, each change that can't be saved brings up "Your changes couldn't be saved on this device." That stays until it's dismissed, or until a later change is saved.
- The tab goes on showing what it couldn't save, and saves that with the next change if there's room. If there's room for the new change alone, that's saved and the rest is dropped.
- What another tab saves always wins, and this tab then drops what it couldn't save. If that includes the viewer of a run that's under way, they count as removed.

## Combining runs

- Each listed run has a "Count this run" switch, which starts on. A solid's *counted runs* are your latest five on it that are switched on. Older ones that are on are marked "Too old to count".
- All their trials are judged together, by the rules for one run. A run with no balance of its own counts too, so combining can find a balance or lose one. A run's own report, and the hints during a run, go by that run alone.
- If the open run's solid has two or more counted runs, the results also show them together, with the spread of their own balances and how many found none.
- In the gallery, a solid gets its combined balance. One that has counted runs but no combined balance gets no hint. One with no counted runs borrows, and is labeled a guess. It borrows from the solid with the newest counted run, among those with a combined balance.
- With 200 saved runs, switching a run or a viewer takes under half a second. `test/many_runs.mjs` times that in Chromium, on a computer and not a phone.

## Gaps at crossings

A solid's close-up has a switch, "Gaps at crossings", which breaks the wire that goes behind, as a drawing of a knot does.

- Wherever two wires cross, the farther one has a gap, and the nearer runs through in its own color. Which is nearer goes by the reading that the slider is toward. Wires that meet at a corner aren't crossing.
- **With the slider at 0 there are no gaps,** even with the switch on. It's toward neither reading there, and both must give the same drawing.
- A gap leaves the nearer wire's thickness clear on each side of it, at 1% as at 100%, so it's longer where two wires cross at a shallow angle. Whatever lies behind shows through.
- The gaps follow the slider and the spin.
- The switch is off each time that a close-up opens, and Reset leaves it alone. No solid outside the close-up ever has a gap.

## High contrast

Under a high-contrast theme, dark or light, words and lines take the theme's colors. Amber, blue and undecided keep their own, and the first two are darker in a light theme. Solids keep their dark background, and whatever is chosen or held has a ring. `test/high_contrast.mjs` checks each screen's pixels under Chromium's two emulated themes. No real one has been tried.

## How it measures

A *hint* is perspective and shading that support one reading. At 100%, the eye is four of the solid's radii away, and at 50% it's twice as far.

A run is ten trials of eight seconds. The first has no hint. Hints then grow against your favorite until it gives way, and close in from both sides. The balance point is where an S-shaped curve, fitted to your answers, makes both readings equally common.

A nearly flat curve gives no balance point, and the results say "The hints barely swayed you." That's when your answers take about 59 points of hint or more to go from even to 73%. The fit rounds anything from there to 70 up to 70, which is the limit in the code. The run is kept, with its timeline, dots and table, but it names no favorite. Runs that were saved earlier are judged in the same way. During a run, the hints close in on the curve's center however flat it is.

A balance point also needs at least 30 seconds of amber and blue together, over the run, or over all the counted runs for a combined one. With less, a result that would have had one says "There were too few answers.", and is like any other with no balance. That too goes for saved runs, and doesn't affect the hints during a run.

A balance point is an estimate, and hasn't been checked on people. Nothing corrects for your reaction time, or for the half second in which each trial glides to its hint.

How close it comes depends mostly on how strongly hints sway you, and on how many runs count. `accuracy.tests` gives each of these made-up viewers 600 tries, with true balances from 70% toward amber to 80% toward blue. *Sway* is how many points of hint make them hold a reading 2.7 times as long. The figures are for **one / three / five** runs in a try.

| Sway | Answers | Holds a reading for about | Tries too flat for a balance | Other tries with no balance | Tries that miss by eight points or more | Worst miss, in points |
|-|-|-|-|-|-|-|
| 30 points | at once | 2.5 s | 0 / 0 / 0 | 0 / 0 / 0 | 5 / 0 / 0 | 9 / 4 / 4 |
| 30 points | 400 ms late | 2.5 s | 0 / 0 / 0 | 1 / 0 / 0 | 5 / 0 / 0 | 9 / 5 / 5 |
| 30 points | the wrong way round in each run's first trial | 2.5 s | 139 / 135 / 130 | 2 / 0 / 0 | 53 / 8 / 2 | 14 / 9 / 8 |
| 80 points | at once | 2.5 s | 57 / 14 / 5 | 4 / 0 / 0 | 171 / 34 / 4 | 25 / 11 / 8 |
| 80 points | 400 ms late | 3 s | 51 / 22 / 5 | 6 / 0 / 0 | 201 / 74 / 21 | 23 / 13 / 12 |

So one run is nearly always within eight points only for a strongly swayed viewer, and a weakly swayed one needs about five. More runs don't sharpen a curve that's flattened by the same mistake in each.

Chance can also name a favorite that isn't there. These viewers have a true balance of 0.

| Told of a favorite, in 100 tries | One run | Three | Five |
|-|-|-|-|
| The first viewer above | 4 | 0 | 0 |
| The last | 12 | 0 | 0 |
| One like the first, who holds each reading for 8 s | 24 | 9 | 2 |

And it can give a balance to a viewer whom hints don't sway at all. Combining all but ends that if they flip often, but not if they hold a reading for as long as a trial.

| Given a balance, in 600 tries | One run | Three | Five |
|-|-|-|-|
| Unswayed, and holds each reading for about 2.5 s | 131 | 9 | 2 |
| Unswayed, and holds each for about 8 s | 569 | 454 | 412 |

These figures cover one simple model, whose viewers never hesitate or tire, keep the same balance from run to run, and feel each hint without its glide. People may do worse.

## The rules that it keeps

The proofs cover what the page works out. What the screens then show is only tested, by reading back their words, figures, charts and pixels. No proof rules out a crash.

**With no hint, both readings give exactly the same drawing.** The two readings are a solid and its mirror image in depth.

- Proved, in `drawing.stet`: with no hint, both put every corner in the same place, with the same size and brightness. With a hint, however weak, the nearer of two corners in the hinted reading is brighter and no smaller.
- Only tested: how much perspective a hint adds, building and turning the solids, and that painting them adds no hint of its own. For example, without gaps no wire covers another, and with no hint the cube's two faces are equally large and light.

**A gap is only ever in the farther of two wires, where they cross.**

- Proved, in `crossings.stet`: a wire is picked for a gap exactly when another crosses it and is nearer there. The page tells which is nearer by the hint's shading, so with no hint there are no gaps. No crossing puts a gap in both of its wires, though a third wire may break the other (see "Limits"). Wires that share a corner never break each other. A wire that's wholly in front of another is never broken by it.
- Only tested: that going by the shading agrees with real lines of sight. So is painting each gap: its place and width, what shows through it, and that it appears only in a close-up whose switch is on.

**Every millisecond of a trial counts toward one reading or toward undecided.**

- Proved, in `reading.stet`: your answer is a reading exactly when only that reading's keys are held. Both or neither is undecided.
- Proved, in `stopwatch.stet`: while the clock runs, all the time goes to the answer that you were holding. A pause counts toward nothing. Nor does a stall of over three seconds, as when a laptop sleeps. A stopped clock stays stopped until the page starts it. From when it's told that the picture is lost until it's told that it's back, it's stopped and can't be started.
- Proved, in `run.stet`: each millisecond is recorded in order, in the trial during which it passed, and a trial's hint and earlier answers never change. The first trial has no hint. After a trial's first half second, the hint to draw is the one that's recorded. A run is over at exactly 80,000 ms.
- Proved, in `trial.stet`: the amber, blue and undecided totals are the milliseconds recorded for each, and come to 8,000 for each trial. Every flip is found at its time, and nothing else is called one.
- Only tested: that the page follows your keys and fingers, and starts the clock for a fresh press and never for a release. So is pausing for Escape, the button, Command, the browser's right-click menu, a question about leaving, a sleep, a lost picture, a hidden tab or a window that loses the focus. `test/graphics_restart.mjs` really restarts Chromium's graphics, to see that the run pauses and every solid comes back.

**There's a balance point only if you've favored each reading at some setting, and never from under 30 seconds of answers, or if the curve fitted to them is nearly flat.** You favored a reading if, over all the trials at one setting, you held it for longer than the other, and for at least a second. That's *upheld* if the reading is still ahead once the settings that are further toward it are counted in. For a combined balance, all of this is over the counted runs together.

- Proved, in `verdict.stet`, `history.stet` and `combining.stet`: there's a balance point exactly when amber was upheld at one setting and blue at one further toward blue, the curve isn't nearly flat, and amber and blue come to at least 30,000 ms. It lies between two such settings, or on one of them.
- Only tested: fitting the curve, which decides how flat it is and where in that range the balance falls. So is the choice of hints after the first.
- Not promised: that the hints really swayed you. Chance alone can give a balance point, and usually does if you flip slowly. "How it measures" has the figures.

**Your balance on a solid depends on your counted runs on it alone.** Nothing done to another viewer or their runs changes yours.

- Proved, in `history.stet`: your runs are all those marked as yours, and no others. A new run keeps its answers, and goes to the viewer it's saved for, or to nobody if they've been removed. Adding, deleting or switching a run leaves every other run as it was, and removing another viewer leaves all of yours.
- Proved, in `combining.stet` and `tuning.stet`: a solid's counted runs are the last five on it that are switched on. If it has any, its hint is their combined balance, and no other run affects it. If it has none, it borrows as "Combining runs" says. With no balance to use, it gets no hint.
- Proved, in `roster.stet`: someone is always chosen, and a new viewer is never mistaken for an earlier one. A typed name is accepted exactly when it meets the rules under "Viewers". The last viewer stays, and the oldest one left takes over from a chosen one who's removed.
- Only tested: that the screens are given the chosen viewer's runs in the order they were saved, and that a run is saved for the viewer whose screen it was.

**Runs and viewers outlast a reload and are the same in every tab, or the page says that they weren't saved.** This is only tested, as is what happens if the browser's saved text is damaged.

- Each saved run is checked as it's read, and must have ten trials of exactly 8,000 ms. One that doesn't, or is otherwise damaged, is left out without a notice, and the rest are shown. A run that names no viewer is damaged too, unless the text is from before there were viewers, with no list of them and no run that names one.
- Damage that leaves a valid run can't be noticed, as when a digit changes, a stretch loses its answer and so is undecided, or a run loses its switch and so is on.
- A viewer whose name is lost keeps their runs, under a name such as "Viewer 2".
- If the text as a whole can't be read, as when it's cut short, no runs or viewers are shown, also without a notice.
- At the next save, the browser's storage keeps a copy of the damaged text, but the page can't restore from it.

## Where the brief was silent

- The clock starts at your first key. It stops if you pause, leave the window, open the right-click menu or press Command, and a pause is no part of a trial. Nor is a gap of over three seconds in which the page didn't run, as when a laptop sleeps, which also pauses it. The page goes by the date for that too, so setting the date forward pauses a run.
- A fresh press of either key ends a pause, even if the other is still down. Letting go never does.
- If the browser's graphics restart, every solid comes back by itself. A run pauses as soon as the browser says that its picture is lost, and no key or finger counts as held until that's back. Then it takes a fresh press.
- A key that's pressed with Ctrl, Alt or Command isn't an answer.
- A run that you leave partway isn't kept, so a link, Back or a reload asks first. If you stay, the run is paused from the moment that you tried to leave, with no key or finger counted as held. A phone's browser may reload without asking.
- The *latest* runs are the last to be saved, whatever the device's date said.
- In a name, an emoji or an accented letter is one character, however it was typed.
- Choosing a viewer doesn't change the address. So if it names one of your runs and you choose someone else, it says whose run that is, and "Results" opens their latest. A run that ends after another tab chose someone else says the same.
- The combined section also shows for a run that's switched off or too old, and says that this run isn't among them.
- Two wires cross if their center lines do. Those that only overlap, as when a spinning face is seen edge on, get no gap, and blend as they do with the switch off.
- A flip is a change from one reading to the other, with or without undecided time between them.
- The results name a favorite only if the balance is over five points from 0, and the curve gives that reading at least 60% of the time with no hint.
- When one reading stayed your favorite, the advice ends by saying which key is which, in case you swapped them.

## Limits

- With gaps on, a third wire at a crossing may tint the nearer one, or break it with a gap of its own.
- On a screen that's under 360 pixels wide, a chart's labels may overlap.
- Two viewers' names can look alike, as when one has an invisible character.
- F and J need a keyboard layout that types those letters. The arrows and the buttons work with any.

## Stet's parts

The page uses the starter's look, icons, the dialog and extra/data_table. It leaves out widgets/tabs, whose arrow keys would clash with the answer keys, and widgets/shortcuts, which hears a press but not how long a key is held. It leaves out widgets/toasts for a failed save, since a toast isn't an alert to a screen reader, and one with no action can't be taken back once a save succeeds. The viewers are in a dialog and not widgets/menus, since each has three buttons, and a dialog keeps F, J and the arrows from answering while a name is typed. "Leave this run?" is the browser's pop-up and not the dialog, since a reload can only be asked about in that way, and since the answer keys can't restart the clock behind it.
