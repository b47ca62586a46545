fn with_names(names: [Str]) -> Roster {
  var roster = Roster()
  for name in names { roster.add(name) }
  roster
}

fn names(roster: Roster) -> List<Text> { roster.viewers.map(viewer => viewer.name) }

test "a name is trimmed, and its viewer is chosen" {
  roster = with_names([each(" Jeff ", "\u{a0}Jeff\u{3000}")])
  expect names(roster) == ["Me", "Jeff"] and roster.chosen().name == "Jeff"
}

test "a name has 1 to 20 characters, however many bytes they take" {
  character = each("a", "é", "e\u{301}", "👩\u{200d}🔬")
  var roster = Roster()
  expect roster.add(" \u{a0}") fails NameProblem.blank
  expect roster.add(character.repeat(21)) fails NameProblem.too_long
  expect roster.add(" {character.repeat(20)} ") succeeds
  expect roster.add(character) succeeds
}

test "a name differs from the others in more than case, but needn't differ from itself" {
  var roster = with_names(["Émile"])
  name = each("émile ", "ÉMILE", "E\u{301}mile")
  expect roster.add(name) fails NameProblem.taken
  expect roster.rename(1, name) fails NameProblem.taken
  roster.rename(2, name)
  expect names(roster) == ["Me", name.trim()]
}

test "the oldest viewer takes over only from one who was chosen, and the last one stays" {
  var roster = with_names(["Zoe", "Ann", "Bo"])
  roster.remove(1)
  expect roster.chosen().name == "Bo"
  roster.remove(4)
  expect roster.chosen().name == "Zoe"
  for id in [2, 3] { roster.remove(id) }
  expect names(roster) == ["Ann"]
}

test "a removed viewer's id names nobody, even once their name is used again" {
  var roster = with_names(["Jeff"])
  roster.remove(2)
  roster.add("Jeff")
  roster.choose(2)
  roster.rename(2, "Geoff")
  roster.remove(2)
  expect names(roster) == ["Me", "Jeff"] and roster.chosen_id == 3
}
