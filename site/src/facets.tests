import ./solids { Solid }

test "an opaque solid shows its reading's end on top, and hides the other" (
  solid: Solid,
  reading: Reading,
) {
  shown = visible(solid.mesh(), solid.corners(), reading, each(0, 100))
  expect shown.last()?.mark == reading
  expect not shown.any(facet => facet.mark == reading.other())
}

test "an opaque cube shows three faces, which are at right angles" (reading: Reading) {
  shown = visible(Solid.cube.mesh(), Solid.cube.corners(), reading, 0)
  expect shown.size == 3
  expect shown.sum(facet => facet.facing * facet.facing).is_near(1.0, 0.001)
}
