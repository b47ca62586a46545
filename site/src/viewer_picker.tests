import test_tabs { BrowserTab, css, role }
import ./browsing {
  add_viewer, caption, choose_viewer, hold, open, open_after, open_picker, open_with, remove_viewer,
  rename_viewer, run_at,
}
import ./samples { me_and_jeff, swaying }

with test_tabs

fn chosen(tab: BrowserTab) -> Text { tab.texts(css(".chosen")).join(", ") }

test "a new viewer is chosen, starts with nothing, and keeps their runs apart" {
  set_time_limit(120s)
  tab = open_after([(:cube, swaying(6000))], "/")
  expect chosen(tab) == "Me"
  add_viewer(tab, " Jeff ")
  tab.click("Results")
  expect chosen(tab) == "Jeff" and tab.is_visible("No results yet")
  tab.click("Gallery")
  expect chosen(tab) == "Jeff" and tab.is_visible("Not balanced for you yet")
  tab.visit("/measure/cube")
  run_at(tab, 2000)
  tab.reload()
  expect chosen(tab) == "Jeff" and tab.texts(css(".finding")) == ["Cube, 11% toward amber"]
  expect caption(tab, :cube) == "Balanced at 11% toward amber"
  choose_viewer(tab, "Me")
  expect tab.texts(css(".caption"))[0] == "Balanced at 11% toward blue"
}

test "on the first screen, the answer keys type a name and don't answer" {
  tab = open("/")
  open_picker(tab)
  tab.focus("New viewer’s name")
  for key in ["j", "f", "left", "e", "right"] { tab.press(key) }
  tab.key_down("f")
  expect tab.value("New viewer’s name") == "jeff" and tab.count(css(".reveal.shown")) == 0
  tab.key_up("f")
  tab.press("enter")
  tab.key_down("j")
  expect chosen(tab) == "jeff" and tab.attribute("Blue is nearer", "aria-pressed") == "true"
}

test "a name that won't do is refused, with the reason" {
  tab = open_with(me_and_jeff(), "/results")
  taken = "Another viewer already has that name."
  for (name, reason) in [
    ("jeff", taken),
    ("  ", "A name can’t be blank."),
    ("abcdefghijklmnopqrstu", "A name can have at most 20 characters."),
  ] {
    add_viewer(tab, name)
    expect tab.texts(role(:alert)) == [reason]
  }

  tab.click("Close")
  rename_viewer(tab, "Me", "JEFF")
  expect tab.texts(role(:alert)) == [taken]
  tab.click("Cancel")
  expect tab.texts(css(".name")) == ["Me", "Jeff"]
}

test "a viewer's runs outlast a new name, and go when they're removed" {
  tab = open_with(me_and_jeff(), "/results")
  rename_viewer(tab, "Jeff", "JEFF")
  remove_viewer(tab, "JEFF", answer: "Cancel")
  tab.reload()
  expect chosen(tab) == "JEFF" and tab.texts(css(".finding")) == ["Cube, 11% toward amber"]
  remove_viewer(tab, "JEFF")
  expect tab.texts(css(".name")) == ["Me"] and tab.is_disabled("Remove Me")
  tab.reload()
  expect chosen(tab) == "Me" and tab.texts(css(".finding")) == ["Cube, 11% toward blue"]
  add_viewer(tab, "Jeff")
  expect tab.is_visible("No results yet")
  tab.visit("/results?id=2")
  expect tab.is_visible("That run isn’t in this browser")
}

test "a run stays with its viewer, whatever another tab chooses or calls them" {
  set_time_limit(120s)
  other = open("/results")
  add_viewer(other, "Jeff")
  tab = open("/measure/cube")
  choose_viewer(other, "Me")
  rename_viewer(other, "Jeff", "Geoff")
  other.click("Close")
  expect tab.texts(css(".whose")) == ["Geoff"]
  run_at(tab, 2000)
  expect other.is_visible("No results yet") and tab.is_visible("That run belongs to Geoff")
  tab.click("Choose Geoff")
  expect other.texts(css(".finding")) == ["Cube, 11% toward amber"]
}

test "a run isn't kept if its viewer is removed, even if another takes their name" {
  set_time_limit(120s)
  other = open("/results")
  add_viewer(other, "Jeff")
  tab = open("/measure/cube")
  hold(tab, "left", 2s)
  remove_viewer(other, "Jeff")
  add_viewer(other, "Jeff")
  expect tab.is_visible("This run won’t be kept")
  hold(tab, "left", 80s)
  expect tab.texts(css("h1")) == ["This run wasn’t kept"] and other.is_visible("No results yet")
  choose_viewer(other, "Me")
  expect other.is_visible("No results yet")
  tab.click("Measure again")
  expect tab.is_visible("Measure me on the cube") and tab.browser_messages() == []
}

test "two tabs can't remove the last two viewers between them" {
  first = open_with(me_and_jeff(), "/results")
  open_picker(first)
  first.click("Remove Jeff")
  remove_viewer(open("/gallery"), "Me")
  first.click("Remove")
  first.reload()
  expect chosen(first) == "Jeff" and first.texts(css(".finding")) == ["Cube, 11% toward amber"]
}
