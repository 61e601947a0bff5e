const start = Stop { x: 0, y: 0, z: 0 }

test "the cutter rises before it crosses, and crosses before it descends" {
  expect detour(start, Stop { x: 100, y: 0, z: 201 }) == Stop { x: 0, y: 0, z: 201 }
  expect detour(start, Stop { x: 0, y: 100, z: -201 }) == Stop { x: 0, y: 100, z: 0 }
}

test "a gentle move is straight" {
  expect detour(start, Stop { x: each(100, -100), y: 0, z: each(-200, 0, 200) }) is none
}

test "a longer step can clip more" {
  expect deepest_clip(3.0, 150) == 11
  expect deepest_clip(3.0, 1000) == 502
  expect deepest_clip(3.0, 1341) is none
  expect deepest_clip(0.001, 1) is none
}
