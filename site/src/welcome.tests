import test_tabs { BrowserTab, TestColor, css, role, wait }
import ./browsing { open }
import ./pixels { shows_cube_with }

with test_tabs

test "the cube's amber face is on the left, and its blue face on the right" {
  tab = open("/")
  cube = role(:img, "A wire cube")
  side = tab.bounding_box(cube).width
  left = tab.color_at(cube, 0.25 * side, 0.6 * side)
  right = tab.color_at(cube, 0.75 * side, 0.4 * side)
  expect left.r > left.b + 20 and right.b > right.r + 20
}

test "choosing a solid changes the picture and what will be measured" {
  tab = open("/")
  side = tab.bounding_box(role(:img, "A wire cube")).width
  expect tab.color_at(role(:img, "A wire cube"), 0.16 * side, 0.7 * side).a == 255
  tab.click("Star")
  expect tab.color_at(role(:img, "A wire star"), 0.16 * side, 0.7 * side).a == 0
  expect tab.attribute("Measure me on the star", "href") == "/measure/star"
}

fn revealed(tab: BrowserTab) -> Text? {
  shown = css(".reveal.shown canvas")
  if tab.count(shown) == 0 { none } else { tab.attribute(shown, "aria-label") }
}

test "one key reveals its reading, and both or neither reveal nothing" {
  tab = open("/")
  tab.key_down("left")
  expect revealed(tab) == "With amber in front"
  tab.key_down("j")
  expect revealed(tab) is none
  tab.key_up("left")
  expect revealed(tab) == "With blue in front"
  tab.key_up("j")
  expect revealed(tab) is none
}

test "a key's own picture, and what it reveals, have that key's face in front" {
  (key, face) = each(("left", "amber"), ("right", "blue"))
  tab = open("/")
  tab.key_down(key)
  wait(1s)
  for canvas in [css(".key.{face} canvas"), css(".reveal.shown canvas")] {
    middle = tab.bounding_box(canvas).width / 2.0
    color = tab.color_at(canvas, middle, middle)
    expect (if face == "amber" { color.r - color.b } else { color.b - color.r }) > 100
  }
}

test "a reading stays held until the last of its keys is let go" {
  tab = open("/")
  tab.key_down("left")
  tab.key_down("f")
  tab.key_up("left")
  expect revealed(tab) == "With amber in front"
}

test "Space holds the button that has the focus" {
  tab = open("/")
  tab.focus("Blue is nearer")
  tab.key_down("space")
  expect revealed(tab) == "With blue in front"
  tab.press("tab")
  tab.key_up("space")
  expect revealed(tab) is none
}

test "a pointer that's lifted somewhere else still lets go" {
  tab = open("/")
  tab.hover("Blue is nearer")
  tab.pointer_down()
  tab.point_at(css("h1"), 5.0, 5.0)
  expect revealed(tab) == "With blue in front"
  tab.pointer_up()
  expect revealed(tab) is none
}

test "two fingers are followed apart, and an interrupted touch lets go" {
  tab = open("/")
  tab.finger_down("Amber is nearer", 20.0, 20.0)
  tab.finger_down("Blue is nearer", 20.0, 20.0, finger: 2)
  tab.finger_up()
  expect revealed(tab) == "With blue in front"
  tab.cancel_touch()
  expect revealed(tab) is none
}

test "where an amber wire crosses a blue one, neither covers the other" {
  tab = open("/")
  cube = role(:img, "A wire cube")
  side = tab.bounding_box(cube).width
  for (x, y) in [(0.377, 0.33), (0.623, 0.67)] {
    color = tab.color_at(cube, x * side, y * side)
    expect color.r > 200 and color.b > 200
  }
}

// Half a turn swaps the cube's two faces, so any difference in size or thickness would show.
fn is_same_upside_down(tab: BrowserTab, canvas: Str) -> Bool {
  side = tab.bounding_box(canvas).width
  List.filled_by(220, i => (F64(5 * i) + 0.5) / 1100.0).all(x => {
    here = tab.color_at(canvas, x * side, 0.4505 * side)
    opposite = tab.color_at(canvas, (1.0 - x) * side, 0.5495 * side)
    (here.a > 127) == (opposite.a > 127)
  })
}

test "the first screen's cube has no hint, and neither face is drawn larger" {
  tab = open("/")
  cube = role(:img, "A wire cube")
  expect shows_cube_with(tab, cube, 0) and is_same_upside_down(tab, cube)
}

// How light a color looks, from 0 to 1. This is the L of Oklab.
fn lightness(color: TestColor) -> F64 {
  (r, g, b) = (linear(color.r), linear(color.g), linear(color.b))
  0.2105 * (0.4122 * r + 0.5363 * g + 0.0514 * b).cbrt()
    + 0.7936 * (0.2119 * r + 0.6807 * g + 0.1074 * b).cbrt()
    - 0.0041 * (0.0883 * r + 0.2817 * g + 0.6300 * b).cbrt()
}

fn linear(channel: Int) -> F64 { ((F64(channel) / 255.0 + 0.055) / 1.055).pow(2.4) }

test "with no hint, an amber wire and a blue one are equally light" {
  tab = open("/")
  cube = role(:img, "A wire cube")
  side = tab.bounding_box(cube).width
  amber = tab.color_at(cube, 0.623 * side, 0.5 * side)
  blue = tab.color_at(cube, 0.377 * side, 0.5 * side)
  expect amber.r > 200 and blue.b > 200
  expect lightness(amber).is_near(lightness(blue), 0.01)
}
