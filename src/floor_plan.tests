fn way(from: Size, to: Size, length: Length) -> Walkway { Walkway { from, to, length } }

test "a walk between floors takes the nearer staircase" {
  // Desks 0 and 1 are downstairs, and desk 2 is upstairs. The staircases are 3 to 4, and 5 to 6.
  downstairs = [way(0, 3, 10), way(0, 1, 400), way(1, 5, 20)]
  stairs = [way(3, 4, 150), way(5, 6, 150)]
  upstairs = [way(4, 2, 100), way(2, 6, 300)]
  expect distances(3, 7, downstairs[..] + stairs + upstairs)
    == [[0, 400, 260], [400, 0, 470], [260, 470, 0]]
}

test "every desk has to be within reach, but other places needn't be" {
  expect distances(3, 3, [way(0, 1, 5)]) fails :no_route(0, 2)
  expect distances(2, 3, [way(0, 1, 5)]) == [[0, 5], [5, 0]]
  expect distances(2, 3, [way(0, 2, max_length), way(2, 1, 1)]) fails :too_far(0, 1)
  expect distances(0, 0, []).is_empty()
}

type Place = Size where it < 6

test "the distances are those of the Floyd-Warshall algorithm" (
  shortcuts: List<(Place, Place, u8)>,
) {
  var walkways = List.filled_by(5, place => way(place, place + 1, 200))
  for (from, to, length) in shortcuts { walkways.push(way(from, to, length)) }

  var shortest = List.filled_by(6, a => List.filled_by(6, b => if a == b { 0 } else { 9999 }))
  for Walkway { from, to, length } in walkways {
    shortest[from][to] = min(shortest[from][to], Int(length))
    shortest[to][from] = shortest[from][to]
  }

  for via in 0..6 {
    for a in 0..6 {
      for b in 0..6 {
        shortest[a][b] = min(shortest[a][b], shortest[a][via] + shortest[via][b])
      }
    }
  }

  found = distances(4, 6, walkways)
  for a in 0..4 {
    for b in 0..4 { expect Int(found[a][b]) == shortest[a][b] }
  }
}
