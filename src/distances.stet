// The walking distance between any two desks.
//
// A desk with just one walkway, as in a pod, is a spur off the hub at its other end, and any other
// desk is its own hub. So only the distances between hubs are stored. Hubs are numbered in blocks
// of 16 that are near each other, and a tile has the distances from one hub to a whole block.
part proofs/spurs

import graph
import parallel
import ./floor_plan { Length, Walkway, max_length, out_of_reach, shortest }
import ./routes { Routes }
import ./tiles { Tile, lanes }

pub data Spur { hub: u32, length: Length }

pub type Distances {
  pub readonly spurs: List<Spur>,  // By desk.
  pub readonly block_count: Size,
  pub readonly longest: Int,         // The longest walk between two desks.
  pub readonly furthest: List<u32>,  // By hub: the longest walk from any of its desks.

  // Each hub has a row of `stride` lengths. Looking them up is most of the search's work, so
  // they're split in 16-bit halves to fit in the cache. `high` is empty unless a walk could be over
  // 6.5 km.
  stride: u32,
  low: List<u16>,
  high: List<u16>,
}

// Stands for the length of the longest spur at a hub that only fills up the last block.
const no_desk: i32 = -1

pub type RouteError = no_route(from: Size, to: Size) | too_far(from: Size, to: Size)

// The desks are the first `desk_count` places. If it fails, it names the first such pair.
pub fn Distances.new(desk_count: Size, place_count: Size, walkways: [Walkway]) -> Distances {
  require desk_count <= place_count

  if desk_count == 0 {
    return Distances {
      spurs: [],
      block_count: 0,
      longest: 0,
      furthest: [],
      stride: 0,
      low: [],
      high: [],
    }
  }

  Trunk { place_count: trunk_size, walkways: ways, spurs: spurs_to_places } =
    trunk_of(desk_count, place_count, walkways)
  ((hubs, radius), routes) = parallel.both_complete(
    () => hubs_in_blocks(trunk_size, ways, spurs_to_places),
    () => Routes(trunk_size, ways),
  )

  var hub_at = List.filled(trunk_size, u32(0))
  for hub, place in reverse hubs { hub_at[place] = u32(hub) }
  spurs = spurs_to_places.map(spur => Spur { ..spur, hub: hub_at[spur.hub] })

  var longest_spurs = List.filled(hubs.size, no_desk), furthest = List.filled(hubs.size, u32(0))
  for Spur { hub, length } in spurs {
    if longest_spurs[hub] != no_desk {
      furthest[hub] = max(furthest[hub], u32(longest_spurs[hub] + length))
    }

    longest_spurs[hub] = max(longest_spurs[hub], length)
  }

  // An odd number of tiles keeps the rows from competing for the same sets of the cache.
  block_count = hubs.size / lanes
  stride = (block_count | 1) * lanes
  low_size = lanes * stride
  high_size = if 2 * radius > u16.max_value() { low_size } else { 0 }
  var low = List.filled(block_count * low_size, u16(0))
  var high = List.filled(block_count * high_size, u16(0))
  parallel.each_index(block_count, block => {
    walks = routes.measure(hubs.chunk(block, lanes), hubs)
    find_furthest(block, walks, longest_spurs, edit furthest.chunk(block, lanes))
    store_halves(walks, 0, edit low.chunk(block, low_size))
    if high_size > 0 { store_halves(walks, 16, edit high.chunk(block, high_size)) }
  })

  longest = Int(furthest.max() else 0)
  distances = Distances { spurs, block_count, longest, furthest, stride: u32(stride), low, high }
  if longest > max_length { fail first_too_far(distances) }
  distances
}

pub inline fn Distances.hub_count(self) -> Size { @block_count * lanes }

// Puts 16 bits of lane k of each tile in row k.
inline fn store_halves(walks: [Tile], shift: Int, edit rows: [u16]) {
  for k in 0..lanes {
    edit row = rows.chunk(k, rows.size / lanes)[..walks.size]
    for hub, tile in walks { row[hub] = u16.wrap(tile[k] >> shift) }
  }
}

pub inline fn Distances.tile(self, hub: u32, block: Size) -> Tile {
  at = Int(hub) * @stride + block * lanes
  var tile: Tile = [0; lanes]
  @low.prefetch(at + 4 * lanes)  // Callers often go on along the row.
  low = @low[at..at + lanes]
  for k in 0..lanes { tile[k] = low[k] }
  if @high.is_empty() { return tile }
  high = @high[at..at + lanes]
  for k in 0..lanes { tile[k] |= i32(high[k]) <<% 16 }
  tile
}

// It's quicker to keep `a` the same from one call to the next than `b`.
pub inline fn Distances.between_hubs(self, a: u32, b: u32) -> i32 {
  at = Int(a) * @stride + b
  if @high.is_empty() { @low[at] } else { i32(@low[at]) | (i32(@high[at]) <<% 16) }
}

// Adds up the distances from `hub` to the `count` hubs that `term` gives, each times its factor.
// The caller sees to it that the sum fits.
pub inline fn Distances.weighted_sum(
  self,
  hub: u32,
  count: Size,
  term: fn(Size) -> (u32, i32),
) -> i32 {
  low = weighted_sum_of(@low.chunk(hub, @stride), count, term)
  if @high.is_empty() {
    low
  } else {
    low +% (weighted_sum_of(@high.chunk(hub, @stride), count, term) <<% 16)
  }
}

inline fn weighted_sum_of(row: [u16], count: Size, term: fn(Size) -> (u32, i32)) -> i32 {
  var sum: i32 = 0
  for n in 0..count {
    (hub, factor) = term(n)
    sum = sum +% factor *% i32(row[hub])
  }

  sum
}

// How much further it is to `hub` from hub `to` than from hub `from`.
pub inline fn Distances.change(self, from: u32, to: u32, hub: u32) -> i32 {
  @between_hubs(to, hub) - @between_hubs(from, hub)
}

pub inline fn Distances.between(self, a: Size, b: Size) -> Int {
  if a == b { return 0 }
  (from, to) = (@spurs[a], @spurs[b])
  Int(from.length) + @between_hubs(from.hub, to.hub) + to.length
}

// The floor plan without its spurs, and with the other places numbered afresh. Here a spur's `hub`
// is one of those places.
type Trunk { place_count: Size, walkways: List<Walkway>, spurs: List<Spur> }

fn trunk_of(desk_count: Size, place_count: Size, walkways: [Walkway]) -> Trunk {
  claim result.spurs.size == desk_count

  // A walk between two desks goes along one's spur, through the trunk, and along the other's.
  claim every a, from in result.spurs {
    every b, to in result.spurs {
      a == b
        or shortest(walkways, a, b) == min(
          from.length + shortest(result.walkways, from.hub, to.hub) + to.length,
          out_of_reach,
        )
    }
  }

  way_counts = count_ways(place_count, walkways)
  var numbers = List<u32?>(), count: Size = 0
  for place, way_count in way_counts {
    invariant numbers.size == place, are_distinct(numbers)
    invariant every done, number in numbers {
      if number is some(n) { n < count } else { done < desk_count and way_counts[done] == 1 }
    }

    is_spur = place < desk_count and way_count == 1
    numbers.push(if is_spur { none } else { u32(count) })
    if not is_spur { count += 1 }
  }

  var spurs = List.filled_by(desk_count, desk => Spur { hub: numbers[desk] else 0, length: 0 })
  var ways = List<Walkway>()
  for n, Walkway { from, to, length } in walkways {
    invariant spurs.size == desk_count, are_own_hubs(numbers, spurs)
    invariant every done in 0..n { is_kept(walkways[done], numbers, spurs, ways) }
    invariant every way in ways { comes_from(walkways, numbers, way) }

    match (numbers[from], numbers[to]) {
      (some(a), some(b)) => ways.push(Walkway { from: a, to: b, length })
      (some(hub), none) => spurs[to] = Spur { hub, length }
      (none, some(hub)) => spurs[from] = Spur { hub, length }
      (none, none) => panic("a spur leads to a hub")
    }
  }

  prove is_trunk(walkways, numbers, spurs, ways)
  prove every a, from in spurs {
    every b, to in spurs {
      if a != b {
        shortest(walkways, a, b)
          == min(from.length + shortest(ways, from.hub, to.hub) + to.length, out_of_reach)
      }
    }
  } by {
    trunk_is_no_longer(walkways, numbers, spurs, ways, a, b)
    trunk_is_no_shorter(walkways, numbers, spurs, ways, a, b)
  }

  Trunk { place_count: count, walkways: ways, spurs }
}

// Counts each place's walkways. Of two places that only lead to each other, one has to be the hub,
// so its count is 0.
fn count_ways(place_count: Size, walkways: [Walkway]) -> List<Int> {
  claim every place, count in result {
    if count == 1 {
      has_a_way(walkways, place) and has_no_second_way(walkways, place)
    }
  }

  var counts = List.filled(place_count, 0)
  for n, way in walkways {
    invariant every place, count in counts {
      count >= 0
        and (count > 0) == has_a_way(walkways[..n], place)
        and (count > 1 or has_no_second_way(walkways[..n], place))
    }

    counts[way.from] += 1
    counts[way.to] += 1
  }

  for way in walkways {
    if counts[way.from] == 1 and counts[way.to] == 1 { counts[way.to] = 0 }
  }

  counts
}

// Returns each hub's place, and how far the furthest is from the first desk's. A block is the
// furthest hub that's left, and the ones nearest to it. The last is filled up with repeats.
fn hubs_in_blocks(place_count: Size, walkways: [Walkway], spurs: [Spur]) -> (List<Size>, Int) {
  network = graph.Network.undirected(place_count, walkways.map(way => (Int(way.from), Int(way.to))))
    else panic("every walkway joins two of the places")
  lengths = walkways.map(way => u32(way.length))

  // allow(slow-guard): there's only one start to check.
  from_first = network.shortest_paths([Int(spurs[0].hub)], lengths)

  var is_left = List.filled(place_count, false), seeds = List<(Int, Size)>()
  for desk, spur in spurs {
    cost = from_first.cost(spur.hub) else fail RouteError.no_route(0, desk)
    if desk > 0 and spurs[0].length + cost + spur.length > max_length {
      fail RouteError.too_far(0, desk)
    }

    if not replace(edit is_left[spur.hub], true) { seeds.push((cost, spur.hub)) }
  }

  seeds.sort_by_int(seed => -seed.0)
  var hubs = List<Size>(), search = graph.Search.new(place_count)
  for (_, seed) in seeds {
    if not is_left[seed] { continue }
    end = min(hubs.size + lanes, seeds.size)

    search.start([graph.Step { to: seed, cost: 0 }])
    while hubs.size < end and search.next() is some((place, _)) {
      if replace(edit is_left[place], false) { hubs.push(place) }
      search.relax_out_edges(network, lengths, _ => 0)
    }
  }

  hubs.grow_to(hubs.size.round_up(lanes), hubs[hubs.size - 1])
  (hubs, seeds[0].0)
}

// Raises `furthest` to the longest walk from each of the block's hubs to a desk at another.
simd fn find_furthest(block: Size, walks: [Tile], longest_spurs: [i32], edit furthest: [u32]) {
  var longest: Tile = [no_desk; lanes]
  for hub, spur in longest_spurs {
    if spur == no_desk { continue }
    (own_lane, tile) = (i32(hub - block * lanes), copy walks[hub])
    for k in 0..lanes {
      longest[k] = max(longest[k], if i32(k) == own_lane { no_desk } else { tile[k] + spur })
    }
  }

  for k, spur in longest_spurs.chunk(block, lanes) {
    if spur != no_desk and longest[k] != no_desk {
      furthest[k] = max(furthest[k], u32(longest[k]) + u32(spur))
    }
  }
}

fn first_too_far(distances: Distances) -> RouteError {
  for from in 0..distances.spurs.size {
    for to in 0..distances.spurs.size {
      if distances.between(from, to) > max_length { return :too_far(from, to) }
    }
  }

  panic("the longest walk is between two desks")
}
