// How far it is from each hub to the nearest desk in each block. That's the coarse version of the
// distances, from which hopes are worked out.
import parallel
import ./distances { Distances, Spur }
import ./floor_plan { max_length }
import ./tiles { Tile, lane_at, lanes, other_rows_stay, row_of }

pub type Nearest {
  pub readonly distances: ProofOnly<Distances>,
  pub readonly width: Size,
  pub readonly by_hub: List<Tile>,          // Rows of `width` tiles, with a lane for each block.
  pub readonly shortest_spurs: List<Tile>,  // A lane for each hub.
}
  claim @distances.block_count <= @width * lanes, are_shortest(@distances, @shortest_spurs)
  claim every spur in @distances.spurs {
    is_nearest_row(@distances, @shortest_spurs, @width, spur.hub, row_of(@by_hub, @width, spur.hub))
  }

pub spec fn Nearest.walk(self, hub: Int, block: Int) -> Int {
  opaque

  lane_at(row_of(@by_hub, @width, hub), block)
}

spec fn are_shortest(distances: Distances, shortest_spurs: [Tile]) -> Bool {
  shortest_spurs.size == distances.block_count
    and (every tile in shortest_spurs {
      every k in 0..lanes { 0 <= tile[k] <= max_length }
    })
    and every spur in distances.spurs { lane_at(shortest_spurs, spur.hub) <= spur.length }
}

spec fn is_nearest(
  distances: Distances,
  shortest_spurs: [Tile],
  hub: Int,
  block: Int,
  length: Int,
) -> Bool {
  0 <= length <= distances.longest and every spur in distances.spurs {
    if spur.hub / lanes == block {
      length <= distances.apart(hub, spur.hub) + lane_at(shortest_spurs, spur.hub)
    }
  }
}

spec fn is_nearest_row(
  distances: Distances,
  shortest_spurs: [Tile],
  width: Int,
  hub: Int,
  row: [Tile],
) -> Bool {
  row.size == width and every block in 0..width * lanes {
    is_nearest(distances, shortest_spurs, hub, block, lane_at(row, block))
  }
}

pub fn Nearest.new(distances: Distances) -> Nearest {
  claim identical(result.distances, distances)

  width = distances.block_count.ceil_div(lanes)
  shortest_spurs = find_shortest_spurs(distances)
  by_hub = find_rows(distances, shortest_spurs, width)
  Nearest { distances: proof_only(distances), width, by_hub, shortest_spurs }
}

fn find_rows(distances: Distances, shortest_spurs: [Tile], width: Size) -> List<Tile> {
  proved require are_shortest(distances, shortest_spurs)
  claim every hub in 0..distances.block_count * lanes {
    is_nearest_row(distances, shortest_spurs, width, hub, row_of(result, width, hub))
  }

  var by_hub = List<Tile>.filled(distances.hub_count() * width, [0; lanes])
  parallel.each_index(distances.hub_count(), hub => {
    spec before = by_hub
    find_nearest(distances, u32(hub), shortest_spurs, edit by_hub.chunk(hub, width))
    proof other_rows_stay(before, by_hub, width, hub)
  })

  by_hub
}

// Returns the walks from a hub to the nth 16 blocks.
pub inline fn Nearest.tile(self, hub: u32, n: Size) -> Tile {
  claim if n < @width and any spur in @distances.spurs { spur.hub == hub } {
    every k in 0..lanes {
      result[k] == @walk(hub, n * lanes + k) and 0 <= result[k] <= @distances.longest
    }
  }

  @by_hub[hub * @width + n]
}

// Whether two hubs have the same walks, to every block.
pub inline fn Nearest.are_alike(self, a: u32, b: u32) -> Bool {
  claim if result {
    every block: Int { @walk(a, block) == @walk(b, block) }
  }

  a == b or @by_hub.chunk(a, @width) == @by_hub.chunk(b, @width)
}

fn find_shortest_spurs(distances: Distances) -> List<Tile> {
  claim are_shortest(distances, result)

  var shortest_spurs = List<Tile>.filled(distances.block_count, [max_length; lanes])
  for Spur { hub, length } in distances.spurs {
    edit shortest = shortest_spurs[hub / lanes][hub % lanes]
    shortest = min(shortest, length)
  }

  shortest_spurs
}

simd fn find_nearest(distances: Distances, hub: u32, shortest_spurs: [Tile], edit row: [Tile]) {
  proved require are_shortest(distances, shortest_spurs), hub < distances.block_count * lanes
  claim is_nearest_row(distances, shortest_spurs, row.size, hub, row)

  // Lanes past the last block are as far as can be, so that nobody has any hope of them.
  longest = i32(distances.longest)
  row.fill([longest; lanes])
  for block, spurs in shortest_spurs {
    invariant every other in 0..row.size * lanes {
      if other < block {
        is_nearest(distances, shortest_spurs, hub, other, lane_at(row, other))
      } else {
        lane_at(row, other) == longest
      }
    }

    tile = distances.tile(hub, block)
    var nearest = longest
    for k in 0..lanes {
      invariant 0 <= nearest <= longest, every done in 0..k { nearest <= tile[done] + spurs[done] }

      nearest = min(nearest, tile[k] +% spurs[k])
    }

    row[block / lanes][block % lanes] = nearest
  }
}
