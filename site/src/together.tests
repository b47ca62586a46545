import test_tabs { BrowserTab, css, wait }
import ./browsing { caption, hold, open, open_after, run_at, switch_of }
import ./history { TenTrials }
import ./samples {
  always_amber, answered, balanced_at, before_viewers, brief, held, strong, swaying,
}

with test_tabs

fn headings(tab: BrowserTab) -> List<Text> { tab.texts(css(".together h2, .together h3")) }

// What the section says after its explanation.
fn remarks(tab: BrowserTab) -> List<Text> { tab.texts(css(".together p"))[2..] }

const range = "By themselves, they ranged from 11% toward blue to 38% toward blue."
const advice = "Switch off any spoiled run in the list below, or measure again."

fn expect_both_runs_to_count(tab: BrowserTab) {
  expect tab.texts(css("h1")) == ["You favor amber. A hint of 38% evens it out."]
  expect tab.texts(css(".hints text")).join(" ") == "0% 25% 50% 20% 54% 23% 50% 27% 46% 29%"
  expect headings(tab)
    == ["Your 2 cube runs together", "You favor amber. A hint of 26% evens it out."]
  expect tab.texts(css(".together p")) == [
    "This is what your gallery uses.",
    "Your balance point is 26% toward blue, where each face should seem nearer half the time. "
      + "That’s the perspective of a real cube, about 10 cm from tip to tip, seen from 77 cm away.",
    range,
  ]
  expect caption(tab, :cube) == "Balanced at 26% toward blue, from 2 runs"
  expect caption(tab, :tent) == "A guess from your cube: 26% toward blue"
}

test "a second run on a solid has its own report, and adds up with the first" {
  set_time_limit(240s)
  tab = open("/measure/cube")
  run_at(tab, 6000)
  expect tab.texts(css("h1")) == ["You favor amber. A hint of 11% evens it out."]
  expect headings(tab) == [] and caption(tab, :cube) == "Balanced at 11% toward blue"
  tab.visit("/measure/cube")
  for number in 1..=10 {
    hold(tab, if number is 3 | 5 | 7 | 9 { "right" } else { "left" }, 8s)
  }

  wait(2s)
  expect_both_runs_to_count(tab)
}

test "runs that the earlier page saved add up in the same way" {
  tab = open("/results", saved: before_viewers.utf8())
  expect_both_runs_to_count(tab)
}

test "a run with no balance counts too, and the section follows each switch" {
  tab = open_after([(:cube, swaying(6000)), (:cube, strong()), (:cube, swaying(4100))], "/results")
  expect tab.texts(css("h1")) == ["The hints barely swayed you."]
  expect headings(tab)
    == ["Your 3 cube runs together", "You favor amber. A hint of 21% evens it out."]
  expect remarks(tab) == [range, "1 found no balance by itself."]
  tab.click(switch_of(3))
  expect headings(tab)
    == ["Your 2 cube runs together", "You favor amber. A hint of 26% evens it out."]
  expect tab.is_visible("This is what your gallery uses. The run above isn’t one of them.")
  expect remarks(tab) == [range]
  tab.click(switch_of(1))
  expect headings(tab) == []
}

test "runs that are too flat together have no balance, and one balance is no spread" {
  tab = open_after(
    [(:star, swaying(2000)), (:cube, swaying(4600)), (:cube, swaying(4100))],
    "/results",
  )
  expect headings(tab) == ["Your 2 cube runs together", "The hints barely swayed you."]
  expect remarks(tab) == ["1 found no balance by itself.", advice]
  expect tab.count(css(".together polyline")) == 0
  tab.click(css(".runs a", showing: "Star"))
  expect headings(tab) == []
}

test "runs that each have too few answers can have enough together" {
  tab = open_after(List.filled(2, (Solid.cube, brief(short_by: 1))), "/results")
  expect remarks(tab) == ["2 found no balance by themselves."]
  expect caption(tab, :cube) == "Balanced at 11% toward blue, from 2 runs"
}

test "runs that have too few answers even together have no balance" {
  trials: TenTrials = [held(0, amber: 8000), held(25, blue: 6999)] + List.filled(8, held(0))
  tab = open_after(List.filled(2, (Solid.cube, trials)), "/results")
  expect headings(tab)[1] == "There were too few answers."
  expect remarks(tab) == ["2 found no balance by themselves.", advice]
  expect caption(tab, :cube) == "No balance point found, so no hint"
}

test "a run that's too old to count is no part of the spread" {
  tab = open_after(
    [(Solid.cube, strong())] + List.filled(5, (Solid.cube, swaying(6000))),
    "/results",
  )
  expect headings(tab)[0] == "Your 5 cube runs together"
  expect remarks(tab) == ["By themselves, they agreed on 11% toward blue."]
}

test "opposite favorites cancel out, and the spread begins with amber" {
  tab = open_after([(:cube, swaying(6000)), (:cube, swaying(2000))], "/results")
  expect headings(tab)[1] == "You have no clear favorite."
  expect remarks(tab) == ["By themselves, they ranged from 11% toward amber to 11% toward blue."]
  expect caption(tab, :cube) == "Balanced with no hint, from 2 runs"
}

test "a run that's all amber and one that's all blue settle nothing" {
  tab = open_after([(:cube, always_amber()), (:cube, answered(_ => 0))], "/results")
  expect headings(tab)[1] == "The hints didn’t settle it."
  expect remarks(tab) == ["2 found no balance by themselves.", advice]
  expect caption(tab, :cube) == "No balance point found, so no hint"
}

test "the chart has every counted run's settings, and the combined curve" {
  tab = open_after([(:star, balanced_at(10)), (:star, balanced_at(30))], "/results")
  expect headings(tab)[0] == "Your 2 star runs together"
  expect tab.attribute(css(".together .balance"), "x1") == "60%"
  expect (tab.attribute(css(".together polyline"), "points") else "").contains(" 60,50.00 ")

  // Each run has seven dots, and they share three. At a hint of 20, one was 62.5% blue and the
  // other 37.5%.
  expect tab.count(css(".together circle")) == 11
  expect tab.attribute(css(`.together circle[cx="60%"]`), "cy") == "50%"
}
