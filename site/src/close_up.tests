import test_tabs { BrowserTab, TestColor, css, open_blank_tab, role, wait }
import ./browsing { caption, hold, open, open_after }
import ./crossings { Gap, gaps_in }
import ./drawing { draw_with_hint }
import ./mesh { Edge, Vector }
import ./pixels { Canvas, distance_to_wire, points_of, row_of_pixels, shows_cube_with }
import ./reading { Hint, hinted_reading }
import ./samples { answered, balanced_at, swaying }

with test_tabs

test "a close-up's slider changes its own drawing, and not the balance" {
  tab = open_after([(:cube, balanced_at(40))], "/gallery")
  close_up = role(:img, "The cube, close up")
  tab.click("Look closer at the cube")
  wait(1s)
  expect shows_cube_with(tab, close_up, 40)
  tab.type("Hint", "-20")
  expect tab.is_visible("Cube, 20% toward amber") and tab.has_text(role(:dialog), "1.0 m away")
  expect shows_cube_with(tab, close_up, -20)
  tab.click("Reset")
  expect tab.value("Hint") == "40"
  tab.type("Hint", "90")
  tab.press("escape")
  expect shows_cube_with(tab, role(:img, "A wire cube"), 40)
}

test "a hint that's slid back to nothing leaves the same pixels, whichever side it came from" {
  tab = open("/gallery")
  close_up = role(:img, "The cube, close up")
  tab.click("Look closer at the cube")
  wait(1s)
  rows = ["-100", "100"].map(start => {
    tab.type("Hint", start)
    tab.type("Hint", "0")
    row_of_pixels(tab, close_up)
  })

  expect rows[0] == rows[1] and rows[0].any(color => color.r > 150)
}

const switch = "Gaps at crossings"

// A close-up's wire is this thick, in the dots' units, before any perspective.
const thickness = 195.0

// The cube's balance is 11% toward blue, which the other solids borrow.
fn open_gallery() -> BrowserTab { open_after([(:cube, swaying(6000))], "/gallery") }

fn look_closer(tab: BrowserTab, solid: Solid) -> Canvas {
  tab.click("Look closer at the {solid.name}")
  wait(1s)
  Canvas(tab, role(:img, "The {solid.name}, close up"), solid)
}

// The dimmest wire is brighter than this, and the faces' tints aren't.
fn is_wire(color: TestColor) -> Bool { color.a > 200 and max(color.r, color.b) > 70 }

// Such as "amber 0-1", by its color and its corners.
fn name_of(edge: Edge) -> Text { "{edge.mark?.name else "gray"} {edge.from}-{edge.to}" }

// Walks along every wire, in steps too short to miss a gap, and names each gap by its wire and the
// one beside it. A break that isn't beside another wire fails the test.
fn Canvas.gaps(self, hint: Hint, spin: F64 = 0.0) -> List<Text> {
  points = points_of(@solid, hint, spin: spin)
  edges = @solid.mesh().edges
  var found = List<Text>()
  for edge in edges {
    along = points[edge.to] - points[edge.from]
    steps = (along.length() / (0.8 * thickness)).ceil().to_int() else panic("a wire has a length")
    for step in 0..=steps {
      point = points[edge.from] + along * (F64(step) / F64(steps))
      if is_wire(@color_at(point)) { continue }
      beside = edges
          .filter(other => other != edge)
          .min_by(other => distance_to_wire(point, other, points))
        else panic("a solid has wires")
      expect distance_to_wire(point, beside, points) < 2.0 * thickness
      gap = "{name_of(edge)} under {name_of(beside)}"
      if not found.has(gap) { found.push(gap) }
    }
  }

  found
}

// The point on a gap's far wire that's this many thicknesses to one side of the near wire's middle.
fn point_in(gap: Gap, points: [Vector], thicknesses: F64) -> Vector {
  near = points[gap.near.to] - points[gap.near.from]
  (from, to) = (points[gap.far.from], points[gap.far.to])
  asides = [from, to].map(end => {
    offset = end - points[gap.near.from]
    (near.x * offset.y - near.y * offset.x) / near.length()
  })

  from + (to - from) * ((thicknesses * thickness - asides[0]) / (asides[1] - asides[0]))
}

fn cube_gaps(hint: Hint, spin: F64 = 0.0) -> List<Gap> {
  gaps_in(Solid.cube.mesh().edges, draw_with_hint(Solid.cube.corners(spin: spin), hint))
}

// The colors along the far wire at each of the cube's crossings, a tenth of a thickness apart.
fn Canvas.sections(self, hint: Hint) -> List<List<TestColor>> {
  points = points_of(:cube, hint)
  cube_gaps(hint).map(gap => {
    List.filled_by(51, i => @color_at(point_in(gap, points, F64(i - 25) / 10.0)))
  })
}

// The amber face's top and right edges, and the blue face's left and bottom ones.
const amber_broken: List<Text> = ["amber 0-1 under blue 4-7", "amber 1-2 under blue 7-6"]
const blue_broken: List<Text> = ["blue 7-6 under amber 1-2", "blue 4-7 under amber 0-1"]

test "the switch puts two gaps in the cube, and takes them out again" {
  set_time_limit(120s)
  tab = open_gallery()
  cube = look_closer(tab, :cube)
  expect not tab.is_checked(switch) and cube.gaps(11).is_empty()
  before = cube.sections(11)
  tab.click(switch)
  expect cube.gaps(11) == amber_broken
  expect tab.is_visible("Cube, 11% toward blue") and tab.has_text(role(:dialog), "1.8 m away")
  tab.click(switch)
  expect cube.sections(11) == before
}

test "the tints show through a gap, and the nearer wire keeps its own color" {
  tab = open_gallery()
  cube = look_closer(tab, :cube)
  tab.click(switch)
  points = points_of(:cube, 11)
  for gap in cube_gaps(11) {
    along = points[gap.near.to] - points[gap.near.from]
    step = along * (thickness / along.length())
    for aside in [-1.0, 0.0, 1.0] {
      // Each edge of where the far wire would be looks just like what's beyond that edge.
      point = point_in(gap, points, aside)
      for way in [-1.0, 1.0] {
        inside = cube.color_at(point + step * (0.3 * way))
        beyond = cube.color_at(point + step * (1.5 * way))
        expect [inside.r - beyond.r, inside.g - beyond.g, inside.b - beyond.b].all(
          d => d.abs() <= 2
        )
        expect inside.a == beyond.a and is_wire(inside) == (aside == 0.0)
      }
    }
  }
}

test "a gap leaves about one wire's thickness on each side, however strong the hint" {
  set_time_limit(120s)
  tab = open_gallery()
  cube = look_closer(tab, :cube)
  tab.click(switch)
  for hint in [-100, -1, 1, 100] {
    tab.type("Hint", "{hint}")
    sections = cube.sections(hint)
    expect sections.size == 2
    for section in sections {
      ends = List.filled_by(50, i => i).filter(i => is_wire(section[i]) != is_wire(section[i + 1]))
      expect ends.size == 4
      (before, near, after) = (ends[1] - ends[0], ends[2] - ends[1], ends[3] - ends[2])
      expect near >= 9 and (before - near).abs() <= 3 and (after - near).abs() <= 3
    }
  }
}

test "toward amber the blue edges are broken, and Reset leaves the switch on" {
  set_time_limit(120s)
  tab = open_gallery()
  cube = look_closer(tab, :cube)
  tab.click(switch)
  for hint in [-40, -1, -100] {
    tab.type("Hint", "{hint}")
    expect cube.gaps(hint) == blue_broken
  }

  tab.click("Reset")
  expect tab.is_checked(switch) and cube.gaps(11) == amber_broken
}

test "with no hint, the switch changes nothing, whichever side the slider came from" {
  tab = open_gallery()
  cube = look_closer(tab, :cube)
  tab.type("Hint", "0")

  // The crossings are as good as where they are at 1%.
  before = cube.sections(1)
  expect before.all(section => section.all(is_wire))
  tab.click(switch)
  for start in ["-100", "100"] {
    tab.type("Hint", start)
    tab.type("Hint", "0")
    expect cube.sections(1) == before
  }
}

fn gaps_shown(solid: Solid, hint: Hint) -> List<Text> {
  tab = open_gallery()
  canvas = look_closer(tab, solid)
  expect tab.value("Hint") == "11"
  tab.click(switch)
  tab.type("Hint", "{hint}")
  canvas.gaps(hint)
}

test "the tent's one gap changes wires with the reading" {
  set_time_limit(120s)
  expect gaps_shown(:tent, 11) == ["amber 0-1 under gray 5-2"]
  expect gaps_shown(:tent, -11) == ["gray 5-2 under amber 0-1"]
}

test "the octahedron has two gaps in each of three wires, or in the three that cross them" {
  set_time_limit(120s)
  expect gaps_shown(:octahedron, 11).sorted() == [
    "amber 0-1 under gray 4-2",
    "amber 0-1 under gray 5-2",
    "gray 0-3 under blue 5-4",
    "gray 0-3 under gray 5-2",
    "gray 3-1 under blue 5-4",
    "gray 3-1 under gray 4-2",
  ]
  expect gaps_shown(:octahedron, -11).sorted() == [
    "blue 5-4 under gray 0-3",
    "blue 5-4 under gray 3-1",
    "gray 4-2 under amber 0-1",
    "gray 4-2 under gray 3-1",
    "gray 5-2 under amber 0-1",
    "gray 5-2 under gray 0-3",
  ]
}

test "the star, the staircase and the dodecahedron have their gaps" {
  set_time_limit(120s)
  (solid, amber, gray) =
    each((Solid.star, 4, 0), (Solid.staircase, 2, 4), (Solid.dodecahedron, 4, 2))
  expect gaps_shown(solid, 11).map(gap => "{gap.cut(' ').0}")
    == List<Text>.filled(amber, "amber") + List<Text>.filled(gray, "gray")
}

test "through a whole turn, the gaps move with the crossings, and spare the hinted face" {
  set_time_limit(120s)
  hint = each(-40, 40)
  tab = open_gallery()
  tab.click("Spin")
  cube = look_closer(tab, :cube)
  tab.click(switch)
  tab.type("Hint", "{hint}")

  // The cube turns by an eighth of a radian in each frame.
  first = List.filled_by(12, i => i).first_where(frame => {
    points_of(:cube, hint, spin: F64(frame) / 8.0).all(point => is_wire(cube.color_at(point)))
  }) else panic("the cube has only just started to spin")

  var clear_count = 0
  for frame in first..=first + 51 {
    spin = F64(frame) / 8.0
    points = points_of(:cube, hint, spin: spin)
    for gap in cube_gaps(hint, spin: spin) {
      expect gap.far.mark != hinted_reading(hint)
      for aside in [-1.0, 1.0] {
        nearer = point_in(Gap { far: gap.near, near: gap.far }, points, aside)
        if distance_to_wire(nearer, gap.near, points) < 1.0 {
          expect is_wire(cube.color_at(nearer))
        }

        // Close to a corner, some other wire may show through the gap.
        farther = point_in(gap, points, aside)
        if points.any(corner => (corner - farther).length() < 4.0 * thickness) { continue }
        expect not is_wire(cube.color_at(farther))
        clear_count += 1
      }
    }

    wait(250ms)
  }

  expect clear_count > 150
}

fn Canvas.is_whole_at_crossings(self, hint: Hint) -> Bool {
  points = points_of(@solid, hint)
  gaps = gaps_in(@solid.mesh().edges, draw_with_hint(@solid.corners(), hint))
  expect not gaps.is_empty()
  gaps.all(gap => [-1.1, 1.1].all(aside => is_wire(@color_at(point_in(gap, points, aside)))))
}

test "the gaps stay in the close-up, and are off when it next opens" {
  set_time_limit(120s)
  tab = open_gallery()
  cube = look_closer(tab, :cube)
  tab.click(switch)
  expect not cube.is_whole_at_crossings(11)
  tab.click("Close")
  for solid in Solid.all {
    expect Canvas(tab, role(:img, "A wire {solid.name}"), solid).is_whole_at_crossings(11)
  }

  expect caption(tab, :cube) == "Balanced at 11% toward blue"
  expect look_closer(tab, :cube).is_whole_at_crossings(11) and not tab.is_checked(switch)
  tab.click(switch)
  tab.click("Close")
  tab.click("Results")
  expect Canvas(tab, css(".summary canvas"), :cube).is_whole_at_crossings(11)

  tab.click("Measure")
  tab.click("Measure me on the cube")
  hold(tab, "left", 10s)
  expect tab.has_text(css(".count"), "Trial 2 of 10")
  expect Canvas(tab, css(".stage canvas"), :cube).is_whole_at_crossings(answered(_ => 8000)[1].hint)
}

test "on a phone, the switch shows without scrolling, and takes no room from the solid" {
  (width, height, side) = each((390, 800, 316.0), (844, 390, 192.0))
  tab = open_blank_tab()
  tab.add_touch_screen()
  tab.resize(width, height)
  tab.visit("/gallery")
  canvas = look_closer(tab, :dodecahedron)
  tab.type("Hint", "-100")
  expect canvas.side >= side and not tab.overflows_horizontally(role(:dialog))

  (frame, label) = (tab.bounding_box(role(:dialog)), tab.bounding_box(css("dialog label")))
  expect not label.overlaps(tab.bounding_box(canvas.target))
  for box in tab.bounding_boxes(css("dialog :is(header, canvas, .slider, label)")) {
    expect 0.0 <= frame.y <= box.y and box.y + box.height <= frame.y + frame.height <= F64(height)
  }
}
