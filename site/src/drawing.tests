const corner = Corner { x: 3000, y: -6000, z: 8000 }

test "with no hint, a corner's depth leaves no trace" (reading: Reading) {
  expect draw([corner], reading, 0) == [Dot { x: 3000, y: -6000, size: 10_000, light: 0 }]
}

test "a full hint toward amber shows a corner as an eye four radii away sees it" {
  // The corner is 3.2 radii from the eye, so it grows by 4 / 3.2.
  expect draw_with_hint([corner], -100) == [Dot { x: 3750, y: -7500, size: 12_500, light: 800_000 }]
}

test "half a hint toward blue puts the same corner behind, with the eye twice as far" {
  // The corner is 8.8 radii from the eye, so it shrinks by 8 / 8.8.
  expect draw_with_hint([corner], 50) == [Dot { x: 2727, y: -5454, size: 9090, light: -400_000 }]
}
