import random
import ./samples { random_walkways }

fn distances(desk_count: Size, place_count: Size, walkways: [Walkway]) -> List<List<Int>> {
  found = Distances(desk_count, place_count, walkways)
  rows = List.filled_by(desk_count, a => List.filled_by(desk_count, b => found.between(a, b)))
  expect found.longest == (rows.flatten().max() else 0)
  for a, row in rows {
    expect row.all(length => length <= found.furthest[found.spurs[a].hub])
  }

  rows
}

// Runs Dijkstra's algorithm from each desk.
fn plain_distances(desk_count: Size, place_count: Size, walkways: [Walkway]) -> List<List<Int>> {
  network = graph.Network.undirected(place_count, walkways.map(way => (Int(way.from), Int(way.to))))
    else panic("every walkway joins two of the places")
  List.filled_by(desk_count, from => {
    paths = network.shortest_paths([from], walkways.map(way => u32(way.length)))
    List.filled_by(desk_count, to => {
      length = paths.cost(to) else fail RouteError.no_route(from, to)
      if length > max_length { fail RouteError.too_far(from, to) }
      length
    })
  })
}

fn expect_plain_distances(desk_count: Size, place_count: Size, walkways: [Walkway]) {
  expected = plain_distances(desk_count, place_count, walkways) catch problem {
    _ = Distances(desk_count, place_count, walkways) catch e {
      expect e == problem
      return
    }

    panic("the floor plan should be refused")
  }

  expect distances(desk_count, place_count, walkways) == expected
}

fn way(from: Size, to: Size, length: Length) -> Walkway { Walkway { from, to, length } }

test "a walk between floors takes the nearer staircase" {
  // Desks 0 and 1 are downstairs, and desk 2 is upstairs. The staircases are 3 to 4, and 5 to 6.
  downstairs = [way(0, 3, 10), way(0, 1, 400), way(1, 5, 20)]
  stairs = [way(3, 4, 150), way(5, 6, 150)]
  upstairs = [way(4, 2, 100), way(2, 6, 300)]
  expect distances(3, 7, downstairs[..] + stairs + upstairs)
    == [[0, 400, 260], [400, 0, 470], [260, 470, 0]]
}

test "every desk has to be within reach, but other places needn't be" {
  expect distances(3, 3, [way(0, 1, 5)]) fails :no_route(0, 2)
  expect distances(2, 3, [way(0, 1, 5)]) == [[0, 5], [5, 0]]
  expect distances(2, 3, [way(0, 2, max_length), way(2, 1, 1)]) fails :too_far(0, 1)
  expect distances(0, 0, []).is_empty()
}

type Place = Size where it < 6

test "the distances are those of the Floyd-Warshall algorithm" (
  shortcuts: List<(Place, Place, u8)>,
) {
  var walkways = List.filled_by(5, place => way(place, place + 1, 200))
  for (from, to, length) in shortcuts { walkways.push(way(from, to, length)) }

  var shortest = List.filled_by(6, a => List.filled_by(6, b => if a == b { 0 } else { 9999 }))
  for Walkway { from, to, length } in walkways {
    shortest[from][to] = min(shortest[from][to], Int(length))
    shortest[to][from] = shortest[from][to]
  }

  for via in 0..6 {
    for a in 0..6 {
      for b in 0..6 {
        shortest[a][b] = min(shortest[a][b], shortest[a][via] + shortest[via][b])
      }
    }
  }

  found = distances(4, 6, walkways)
  for a in 0..4 {
    for b in 0..4 { expect found[a][b] == shortest[a][b] }
  }
}

test "the distances in a building are those of Dijkstra's algorithm" (seed: Int, size: u8) {
  var rng = random.new(seed)
  (place_count, walkways) = random_walkways(edit rng, size % 80)
  expect_plain_distances(size % 80, place_count, walkways)
}

test "and so they are if the places are too tangled to take out" {
  var rng = random.new(each(0..4))
  var walkways = List.filled_by(119, place => way(place, place + 1, 900))
  for _ in 0..each(400, 1200) {
    walkways.push(way(rng.below(120), rng.below(120), Length(rng.below(1000))))
  }

  expect_plain_distances(70, 120, walkways)
}

test "the first pair that's out of reach is named" (seed: Int, desks: Place, count: u8) {
  var rng = random.new(seed)
  walkways = List.filled_by(count % 12, _ => {
    way(rng.below(6), rng.below(6), Length(rng.below(5) * max_length / 4))
  })

  expect_plain_distances(desks, 6, walkways)
}

test "a crowded place's desks are shared out among blocks, with the same distances" {
  count = each(128, 129, 256, 257, 513) + 20
  var walkways = List.filled_by(count, desk => {
    way(desk, count + if desk < 20 { desk + 1 } else { 0 }, Length(desk % 7))
  })

  for pod in 1..=20 { walkways.push(way(count + pod - 1, count + pod, 30)) }
  expect_plain_distances(count, count + 21, walkways)
  blocks = Distances(count, count + 21, walkways).spurs.map(spur => spur.hub / lanes)
  expect blocks.all(block => blocks.count(other => other == block) <= 256)
}
