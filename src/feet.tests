import /test/support/plain_roughing

fn feet_of(path: [Stop]) -> List<Stop> {
  var feet = Feet(1000)
  path.filter_map(stop => feet.add(stop))
}

fn path_at(heights: [Int]) -> List<Stop> {
  List.filled_by(heights.size, x => Stop { x, y: 0, z: heights[x] })
}

fn places(heights: [Int]) -> List<Int> { feet_of(path_at(heights)).map(foot => foot.x) }

test "a foot is more than a layer below a neighbor, and is found once" {
  expect places([-1001, 0, -1001]) == [0, 2]
  expect places([-1000, 0, -1000]) == []
  expect places([0, -1001, 0]) == [1]
  expect places([0, -2000, -4000, -4000, -2000, 0]) == [1, 2, 3, 4]
  expect places([-5000]) == []
}

test "every short path has the plain version's feet" {
  heights = [0, -1000, -1001, -2002]
  for choices in 0..1 << 12 {
    path = path_at(List.filled_by(6, i => heights[(choices >> (2 * i)) & 3]))
    expect feet_of(path) == plain_roughing.feet(path, layer: 1000)
  }
}
