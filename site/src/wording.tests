import ./curve { Curve }
import ./samples { held, twice }
import ./verdict { judge }

fn balanced(center: Hint, width: F64 = 12.0) -> Verdict { :balanced(Curve { center, width }) }

test "the favorite is the reading that the balancing hint works against" {
  expect headline(balanced(6)) == "You favor amber. A hint of 6% evens it out."
  expect headline(balanced(-40)) == "You favor blue. A hint of 40% evens it out."
  expect headline(balanced(-5)) == "You have no clear favorite."
}

test "answers that were all but even with no hint don't make a favorite" {
  trials = [held(0, amber: 4200, blue: 3800), held(30, amber: 3800, blue: 4200)]
  expect headline(judge(trials)) == "The hints barely swayed you."
}

test "nor does a lead of under 60%, even where there's a balance point" {
  trials = twice([held(0, amber: 4600, blue: 3400), held(30, amber: 3400, blue: 4600)])
  expect judge(trials).balance() == 15
  expect headline(judge(trials)) == "You have no clear favorite."
}

test "a weaker hint is a view from further away" {
  expect distance(100) == "20 cm" and distance(-23) == "87 cm" and distance(8) == "2.5 m"
  expect distance(0) == "infinitely far"
}

test "a viewer who may have swapped the keys is told which is which" {
  expect advice(each(Verdict.one_sided(:amber), :one_sided(:blue), :backward))
    .ends_with(". The left key is for amber, and the right one for blue.")
}
