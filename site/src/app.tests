import test_tabs { open_tab, role }

with test_tabs

test "the cube's amber face is on the left, and its blue face on the right" {
  tab = open_tab("/")
  left = tab.color_at(role(:img, "Cube"), 100.0, 250.0)
  right = tab.color_at(role(:img, "Cube"), 300.0, 150.0)
  expect left.r > left.b + 20 and right.b > right.r + 20
}
