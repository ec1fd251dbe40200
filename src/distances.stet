// The walking distance between any two desks.
//
// A desk with just one walkway, as in a pod, is a spur off the hub at its other end, and any other
// desk is its own hub. So only the distances between hubs are stored. Hubs are numbered in blocks
// of 16 that are near each other, and a tile has the distances from one hub to a whole block.
import graph
import parallel
import ./floor_plan { Length, Walkway, max_length }
import ./routes { Routes, Tile, lanes }

pub data Spur { hub: u32, length: Length }

pub type Distances {
  pub readonly spurs: List<Spur>,  // By desk.
  pub readonly block_count: Size,
  pub readonly longest: Int,         // The longest walk between two desks.
  pub readonly furthest: List<u32>,  // By hub: the longest walk from any of its desks.
  tiles: List<Tile>,                 // By block, and then by hub.
}

// Stands for the length of the longest spur at a hub that only fills up the last block.
const no_desk: i32 = -1

pub type RouteError = no_route(from: Size, to: Size) | too_far(from: Size, to: Size)

// The desks are the first `desk_count` places. If it fails, it names the first such pair.
pub fn Distances.new(desk_count: Size, place_count: Size, walkways: [Walkway]) -> Distances {
  require desk_count <= place_count

  if desk_count == 0 {
    return Distances { spurs: [], block_count: 0, longest: 0, furthest: [], tiles: [] }
  }

  Trunk { place_count: trunk_size, walkways: ways, spurs: spurs_to_places } =
    trunk_of(desk_count, place_count, walkways)
  (hubs, routes) = parallel.both_complete(
    () => hubs_in_blocks(trunk_size, ways, spurs_to_places),
    () => Routes(trunk_size, ways),
  )

  var hub_at = List.filled(trunk_size, u32(0))
  for hub, place in reverse hubs { hub_at[place] = u32(hub) }
  spurs = spurs_to_places.map(spur => Spur { ..spur, hub: hub_at[spur.hub] })

  var longest_spurs = List.filled(hubs.size, no_desk), furthest = List.filled(hubs.size, u32(0))
  for Spur { hub, length } in spurs {
    if longest_spurs[hub] != no_desk {
      furthest[hub] = max(furthest[hub], u32(longest_spurs[hub] + length))
    }

    longest_spurs[hub] = max(longest_spurs[hub], length)
  }

  hub_count = hubs.size
  block_count = hub_count / lanes
  var tiles = List<Tile>.filled(block_count * hub_count, [0; lanes])
  parallel.each_index(block_count, block => {
    edit found = tiles.chunk(block, hub_count)
    routes.measure(hubs.chunk(block, lanes), hubs, edit found)
    find_furthest(block, found, longest_spurs, edit furthest.chunk(block, lanes))
  })

  longest = Int(furthest.max() else 0)
  distances = Distances { spurs, block_count, longest, furthest, tiles }
  if longest > max_length { fail first_too_far(distances) }
  distances
}

pub inline fn Distances.hub_count(self) -> Size { @block_count * lanes }

// Returns a tile for each hub.
pub inline fn Distances.to_block(self, block: Size) -> [Tile] { @tiles.chunk(block, @hub_count()) }

// It's quicker to keep `a` the same from one call to the next than `b`.
pub inline fn Distances.between_hubs(self, a: u32, b: u32) -> i32 {
  @tiles[b / lanes * @hub_count() + a][b % lanes]
}

// How much further it is to `hub` from hub `to` than from hub `from`.
pub inline fn Distances.change(self, from: u32, to: u32, hub: u32) -> i32 {
  @between_hubs(to, hub) - @between_hubs(from, hub)
}

pub inline fn Distances.between(self, a: Size, b: Size) -> Int {
  if a == b { return 0 }
  (from, to) = (@spurs[a], @spurs[b])
  Int(from.length) + @between_hubs(from.hub, to.hub) + to.length
}

// The floor plan without its spurs, and with the other places numbered afresh. Here a spur's `hub`
// is one of those places.
type Trunk { place_count: Size, walkways: List<Walkway>, spurs: List<Spur> }

fn trunk_of(desk_count: Size, place_count: Size, walkways: [Walkway]) -> Trunk {
  var way_counts = List.filled(place_count, 0)
  for way in walkways {
    way_counts[way.from] += 1
    way_counts[way.to] += 1
  }

  // Of two places that only lead to each other, one has to be the hub.
  for way in walkways {
    if way_counts[way.from] == 1 and way_counts[way.to] == 1 { way_counts[way.to] = 0 }
  }

  var numbers = List<u32?>(), count: Size = 0
  for place, way_count in way_counts {
    is_spur = place < desk_count and way_count == 1
    numbers.push(if is_spur { none } else { u32(count) })
    if not is_spur { count += 1 }
  }

  var spurs = List.filled_by(desk_count, desk => Spur { hub: numbers[desk] else 0, length: 0 })
  var ways = List<Walkway>()
  for Walkway { from, to, length } in walkways {
    match (numbers[from], numbers[to]) {
      (some(a), some(b)) => ways.push(Walkway { from: a, to: b, length })
      (some(hub), none) => spurs[to] = Spur { hub, length }
      (none, some(hub)) => spurs[from] = Spur { hub, length }
      (none, none) => panic("a spur leads to a hub")
    }
  }

  Trunk { place_count: count, walkways: ways, spurs }
}

// Returns each hub's place. A block is the hub that's furthest from the first desk, of those that
// are left, and the ones nearest to it. The last block is filled up with repeats.
fn hubs_in_blocks(place_count: Size, walkways: [Walkway], spurs: [Spur]) -> List<Size> {
  network = graph.Network.undirected(place_count, walkways.map(way => (Int(way.from), Int(way.to))))
    else panic("every walkway joins two of the places")
  lengths = walkways.map(way => u32(way.length))

  // allow(slow-guard): there's only one start to check.
  from_first = network.shortest_paths([Int(spurs[0].hub)], lengths)

  var is_left = List.filled(place_count, false), seeds = List<(Int, Size)>()
  for desk, spur in spurs {
    cost = from_first.cost(spur.hub) else fail RouteError.no_route(0, desk)
    if desk > 0 and spurs[0].length + cost + spur.length > max_length {
      fail RouteError.too_far(0, desk)
    }

    if not replace(edit is_left[spur.hub], true) { seeds.push((cost, spur.hub)) }
  }

  seeds.sort_by_int(seed => -seed.0)
  var hubs = List<Size>(), search = graph.Search.new(place_count)
  for (_, seed) in seeds {
    if not is_left[seed] { continue }
    end = min(hubs.size + lanes, seeds.size)

    search.start([graph.Step { to: seed, cost: 0 }])
    while hubs.size < end and search.next() is some((place, _)) {
      if replace(edit is_left[place], false) { hubs.push(place) }
      search.relax_out_edges(network, lengths, _ => 0)
    }
  }

  hubs.grow_to(hubs.size.round_up(lanes), hubs[hubs.size - 1])
  hubs
}

// Raises `furthest` to the longest walk from each of the block's hubs to a desk at another.
simd fn find_furthest(block: Size, tiles: [Tile], longest_spurs: [i32], edit furthest: [u32]) {
  var walks: Tile = [no_desk; lanes]
  for hub, spur in longest_spurs {
    if spur == no_desk { continue }
    (own_lane, tile) = (i32(hub - block * lanes), copy tiles[hub])
    for k in 0..lanes {
      walks[k] = max(walks[k], if i32(k) == own_lane { no_desk } else { tile[k] + spur })
    }
  }

  for k, spur in longest_spurs.chunk(block, lanes) {
    if spur != no_desk and walks[k] != no_desk {
      furthest[k] = max(furthest[k], u32(walks[k]) + u32(spur))
    }
  }
}

fn first_too_far(distances: Distances) -> RouteError {
  for from in 0..distances.spurs.size {
    for to in 0..distances.spurs.size {
      if distances.between(from, to) > max_length { return :too_far(from, to) }
    }
  }

  panic("the longest walk is between two desks")
}
