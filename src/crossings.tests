import ../share/units { Point }
import ./helpers/hearings { east, north, ray, west }

const group = Point { east: 200, north: 200 }

test "songs that began two minutes apart cross, and three minutes apart don't" {
  expect find_crossings([west(340), east(each(338, 340, 342))])
    == [Crossing { first: 0, second: 1, point: group, support: [] }]
  expect find_crossings([west(340), east(each(337, 343))]).is_empty()
}

test "one post can't make a crossing, wherever its rays start" {
  expect find_crossings([]).is_empty()
  expect find_crossings([west(340), Hearing { ..east(340), post: 0 }]).is_empty()
}

test "three posts that agree support each other's crossings" {
  expect find_crossings([west(341), east(340), north(342)]) == [
    Crossing { first: 0, second: 1, point: group, support: [2] },
    Crossing { first: 0, second: 2, point: group, support: [1] },
    Crossing { first: 1, second: 2, point: group, support: [0] },
  ]
}

test "a third post has to be within two minutes of both songs" {
  found = find_crossings([west(340), east(342), north(each(339, 343))])
  expect found.size == 2 and not found.any(it => it.is_supported())
}

test "a third post has to point at the crossing" {
  expect find_crossings([west(340), east(340), north(340, each(170, 190))])[0].support == [2]
  expect find_crossings([west(340), east(340), north(340, each(169, 191, 0))])[0].support.is_empty()
}

test "a third post that's 10 degrees off supports a crossing that's on its diagonal" {
  corner = Hearing { post: 2, minute: 340, ray: ray(500, 500, each(215, 235)) }
  expect find_crossings([west(340), east(340), corner])[0].support == [2]
}

test "a post that reports a song twice doesn't support its own crossing" {
  found = find_crossings([west(340), west(341), east(340), east(341)])
  expect found.size == 4 and not found.any(it => it.is_supported())
}
