// The walking distance between any two desks.
//
// A desk with just one walkway, as in a pod, is a spur off the hub at its other end, and any other
// desk is its own hub. So only the distances between hubs are stored. Hubs are numbered in blocks
// of 16 that are near each other, and a tile has the distances from one hub to a whole block.
part proofs/spurs, proofs/distances

import graph
import parallel
import ./floor_plan { Length, Walkway, max_length, out_of_reach, shortest }
import ./office { Colleague, weighted }
import ./routes { Routes }
import ./tiles { Tile, fits, highest_in_all, lanes }

pub data Spur { hub: u32, length: Length }

pub type Distances {
  pub readonly walkways: ProofOnly<List<Walkway>>,
  pub readonly spurs: List<Spur>,  // By desk.
  pub readonly block_count: Size,
  pub readonly longest: Size,        // The longest walk between two desks.
  pub readonly furthest: List<u32>,  // By hub: the longest walk from any of its desks.

  // Each hub has a row of `stride` lengths. Looking them up is most of the search's work, so
  // they're split in 16-bit halves to fit in the cache. `high` is empty unless a walk could be over
  // 6.5 km.
  stride: u32,
  low: List<u16>,
  high: List<u16>,
  trunk: ProofOnly<List<Walkway>>,
  places: ProofOnly<List<Size>>,  // By hub: its place in the trunk.
}
  claim @places.size == @block_count * lanes, every spur in @spurs { spur.hub < @places.size }
  claim are_rows(@trunk, @places, @stride, @low, @high, @places.size)
  claim every a, from in @spurs {
    every b, to in @spurs {
      length = from.length + hub_walk(@trunk, @places, from.hub, to.hub) + to.length
      a == b or (length <= @longest and shortest(@walkways, a, b) == min(length, out_of_reach))
    }
  }

// What the table has for two hubs.
pub spec fn Distances.apart(self, a: Int, b: Int) -> Int {
  opaque

  claim 0 <= result <= out_of_reach

  hub_walk(@trunk, @places, a, b)
}

pub spec fn Distances.hub_at(self, desk: Int) -> Int { @spurs.get(desk)?.hub else 0 }
pub spec fn Distances.spur_at(self, desk: Int) -> Int { @spurs.get(desk)?.length else 0 }

// What the table gives for two desks.
pub spec fn Distances.walk(self, a: Int, b: Int) -> Int {
  if a == b { 0 } else { @spur_at(a) + @apart(@hub_at(a), @hub_at(b)) + @spur_at(b) }
}

// Stands for the length of the longest spur at a hub that only fills up a block.
const no_desk: i32 = -1

// The search rules out swaps a block at a time, which is no help if one block has most of the
// desks. So a *crowded* place, with over half this many, gets a block of its own for each this many
// or part of that. Every block costs time too, so it makes at most 64 of them.
fn desks_per_block(desk_count: Size) -> Size { max(256, desk_count.ceil_div(32)) }

pub type RouteError = no_route(from: Size, to: Size) | too_far(from: Size, to: Size)

// The desks are the first `desk_count` places. If it fails, it names the first such pair.
pub fn Distances.new(desk_count: Size, place_count: Size, walkways: [Walkway]) -> Distances {
  require desk_count <= place_count
  claim if succeeds {
    result.walkways == walkways and result.spurs.size == desk_count and result.longest <= max_length
  }

  if desk_count == 0 {
    return Distances {
      walkways: proof_only(walkways),
      spurs: [],
      block_count: 0,
      longest: 0,
      furthest: [],
      stride: 0,
      low: [],
      high: [],
      trunk: proof_only([]),
      places: proof_only([]),
    }
  }

  Trunk { place_count: trunk_size, walkways: ways, spurs: spurs_to_places } =
    trunk_of(desk_count, place_count, walkways)
  ((hubs, radius), routes) = parallel.both_complete(
    () => hubs_in_blocks(trunk_size, ways, spurs_to_places),
    () => Routes(trunk_size, ways),
  )

  var spurs = spurs_to_hubs(trunk_size, spurs_to_places, hubs)
  spread_crowds(edit spurs, hubs)
  var furthest = List.filled(hubs.size, u32(0))
  longest_spurs = find_longest_spurs(spurs, edit furthest)

  // An odd number of tiles keeps the rows from competing for the same sets of the cache.
  block_count = hubs.size / lanes
  stride = (block_count | 1) * lanes
  (low, high) =
    measure_hubs(routes, hubs, stride, 2 * radius > u16.max_value(), longest_spurs, edit furthest)

  longest = Int(furthest.max() else 0)
  prove every spur in spurs { hub_walk(ways, hubs, spur.hub, spur.hub) == 0 } by {
    floor_plan.shortest_to_itself(ways, hubs[spur.hub])
  }

  distances = Distances {
    walkways: proof_only(walkways),
    spurs,
    block_count,
    longest,
    furthest,
    stride: u32(stride),
    low,
    high,
    trunk: proof_only(ways),
    places: proof_only(hubs),
  }

  if longest > max_length { fail first_too_far(distances) }
  distances
}

pub inline fn Distances.hub_count(self) -> Size { @block_count * lanes }

// Has each spur name its hub's number. `hubs_in_blocks` isn't proved, so this checks its answer.
fn spurs_to_hubs(place_count: Size, spurs_to_places: [Spur], hubs: [Size]) -> List<Spur> {
  claim hubs.size % lanes == 0, every spur in result { spur.hub < hubs.size }
  claim result.size == spurs_to_places.size
  claim every desk, spur in result {
    hubs[spur.hub] == spurs_to_places[desk].hub and spur.length == spurs_to_places[desk].length
  }

  if hubs.size % lanes != 0 { panic("the last block is filled up") }
  var hub_at = List<u32?>.filled(place_count, none)
  for hub, place in reverse hubs {
    invariant every at, known in hub_at {
      if known is some(number) { hubs.get(number) == at }
    }

    hub_at[place] = u32(hub)
  }

  spurs_to_places.map(spur => Spur {
    ..spur,
    hub: hub_at[spur.hub] else panic("every hub is in a block"),
  })
}

// Shares out each crowded place's desks among its blocks. Keeping like spurs together makes for
// tighter bounds.
fn spread_crowds(edit spurs: [Spur], hubs: [Size]) {
  proved require every spur in spurs { spur.hub < hubs.size }
  claim every desk, spur in spurs {
    was = (old spurs)[desk]
    spur.hub < hubs.size and hubs[spur.hub] == hubs[was.hub] and spur.length == was.length
  }

  crowded = List
    .filled_by(spurs.size, desk => desk)
    .filter(desk => hubs.get(spurs[desk].hub + lanes) == hubs[spurs[desk].hub])
    .sorted_by(desk => spurs[desk].length)
  var counts = List.filled(hubs.size, 0)
  for desk in crowded {
    first = spurs[desk].hub
    hub = first + counts[first] / desks_per_block(spurs.size) * lanes
    if hubs[hub] != hubs[first] { panic("a crowded place has enough blocks") }
    counts[first] += 1
    spurs[desk].hub = u32(hub)
  }
}

// Returns each hub's longest spur, and raises `furthest` to the longest walk between its own desks.
fn find_longest_spurs(spurs: [Spur], edit furthest: [u32]) -> List<i32> {
  claim cover_spurs(spurs, result, furthest)

  var longest_spurs = List.filled(furthest.size, no_desk)
  for Spur { hub, length } in spurs {
    if longest_spurs[hub] != no_desk {
      furthest[hub] = max(furthest[hub], u32(longest_spurs[hub] + length))
    }

    longest_spurs[hub] = max(longest_spurs[hub], length)
  }

  longest_spurs
}

// Returns the low and high halves of the walks between hubs, and raises `furthest` to take them in.
fn measure_hubs(
  routes: Routes,
  hubs: [Size],
  stride: Size,
  needs_high: Bool,
  longest_spurs: [i32],
  edit furthest: [u32],
) -> (List<u16>, List<u16>) {
  proved require hubs.size % lanes == 0, hubs.size <= stride
  proved require longest_spurs.size == hubs.size, furthest.size == hubs.size
  claim are_rows(routes.walkways, hubs, stride, result.0, result.1, hubs.size)
  claim cover_walks(routes.walkways, hubs, longest_spurs, furthest, hubs.size)
  claim every hub, length in furthest { length >= (old furthest)[hub] }

  block_count = hubs.size / lanes
  low_size = lanes * stride
  high_size = if needs_high { low_size } else { 0 }
  var low = List.filled(block_count * low_size, u16(0))
  var high = List.filled(block_count * high_size, u16(0))
  parallel.each_index(block_count, block => {
    invariant are_rows(routes.walkways, hubs, stride, low, high, block * lanes)
    invariant cover_walks(routes.walkways, hubs, longest_spurs, furthest, block * lanes)
    invariant every hub, length in furthest { length >= (old furthest)[hub] }

    walks = routes.measure(hubs.chunk(block, lanes), hubs)
    prove is_block(routes.walkways, hubs, block, walks)
    find_furthest(block, walks, longest_spurs, edit furthest.chunk(block, lanes))
    spec (low_before, high_before) = (low, high)
    store(walks, stride, edit low.chunk(block, low_size), edit high.chunk(block, high_size))
    proof one_more_block(
      routes.walkways, hubs, stride, high_size, block, walks, low_before, high_before, low, high,
    )
  })

  (low, high)
}

// Puts lane k of each tile in row k.
inline fn store(walks: [Tile], stride: Size, edit low: [u16], edit high: [u16]) {
  proved require every tile in walks {
    every k in 0..lanes { tile[k] >= 0 }
  }

  claim hold_lanes(low, high, stride, walks)

  store_halves(walks, stride, 0, edit low)
  if not high.is_empty() {
    store_halves(walks, stride, 16, edit high)
  } else if highest_in_all(walks) > u16.max_value() {
    panic("no walk is over twice the radius")
  }
}

inline fn store_halves(walks: [Tile], stride: Size, shift: Int, edit rows: [u16]) {
  proved require shift is 0 | 16
  claim every k in 0..lanes {
    every hub, tile in walks { cell(rows, stride, k, hub) == u16.wrap(tile[k] >> shift) }
  }

  for k in 0..lanes {
    edit row = rows.chunk(k, stride)[..walks.size]
    for hub, tile in walks { row[hub] = u16.wrap(tile[k] >> shift) }
  }
}

pub inline fn Distances.tile(self, hub: u32, block: Size) -> Tile {
  claim if hub < @block_count * lanes and block < @block_count {
    every k in 0..lanes { result[k] == @apart(hub, block * lanes + k) }
  }

  prove if hub < @block_count * lanes and block < @block_count {
    every k in 0..lanes {
      stored(@low, @high, @stride, hub, block * lanes + k) == @apart(hub, block * lanes + k)
    }
  }

  at = Int(hub) * @stride + block * lanes
  var tile: Tile = [0; lanes]
  @low.prefetch(at + 4 * lanes)  // Callers often go on along the row.
  low = @low[at..at + lanes]
  for k in 0..lanes { tile[k] = low[k] }
  if @high.is_empty() { return tile }
  high = @high[at..at + lanes]
  for k in 0..lanes { tile[k] |= i32(high[k]) <<% 16 }
  tile
}

// It's quicker to keep `a` the same from one call to the next than `b`.
pub inline fn Distances.between_hubs(self, a: u32, b: u32) -> i32 {
  claim if max(a, b) < @block_count * lanes { result == @apart(a, b) }

  at = Int(a) * @stride + b
  if @high.is_empty() { @low[at] } else { i32(@low[at]) | (i32(@high[at]) <<% 16) }
}

// Adds up the distances from `hub` to each colleague's, times their trips. The sums wrap, so the
// caller has to see to it that they fit.
pub inline fn Distances.weighted_sum(
  self,
  hub: u32,
  colleagues: [Colleague],
  hub_of: [u32],
) -> i32 {
  spec are_hubs = hub < @block_count * lanes
    and every other in hub_of { other < @block_count * lanes }
  spec exact = weighted(colleagues, q => @apart(hub, hub_of.get(q) else 0))
  claim if are_hubs and fits(exact) { result == exact }

  proof if are_hubs { weighted_halves(self, hub, colleagues, hub_of) }
  low = weighted_sum_of(@low, @stride, hub, colleagues, hub_of)
  if @high.is_empty() { return low }
  low +% (weighted_sum_of(@high, @stride, hub, colleagues, hub_of) *% 65_536)
}

inline fn weighted_sum_of(
  halves: [u16],
  stride: u32,
  hub: u32,
  colleagues: [Colleague],
  hub_of: [u32],
) -> i32 {
  spec exact = weighted_cells(halves, stride, hub, colleagues, hub_of)
  claim if fits(exact) { result == exact }

  row = halves.chunk(hub, stride)
  var sum: i32 = 0
  for n, Colleague { person, trips } in colleagues {
    spec so_far = weighted_cells(halves, stride, hub, colleagues[..n], hub_of)

    invariant so_far >= 0, if fits(so_far) { sum == so_far }

    sum = sum +% trips *% i32(row[hub_of[person]])
  }

  sum
}

// How much further it is to `hub` from hub `to` than from hub `from`.
pub inline fn Distances.change(self, from: u32, to: u32, hub: u32) -> i32 {
  claim if max(max(from, to), hub) < @block_count * lanes {
    result == @apart(to, hub) - @apart(from, hub)
  }

  @between_hubs(to, hub) - @between_hubs(from, hub)
}

pub inline fn Distances.between(self, a: Size, b: Size) -> Int {
  claim result == @walk(a, b)
  claim if @longest <= max_length { result == shortest(@walkways, a, b) }

  proof floor_plan.shortest_to_itself(@walkways, a)
  if a == b { return 0 }
  (from, to) = (@spurs[a], @spurs[b])
  Int(from.length) + @between_hubs(from.hub, to.hub) + to.length
}

// The floor plan without its spurs, and with the other places numbered afresh. Here a spur's `hub`
// is one of those places.
type Trunk { place_count: Size, walkways: List<Walkway>, spurs: List<Spur> }

fn trunk_of(desk_count: Size, place_count: Size, walkways: [Walkway]) -> Trunk {
  claim result.spurs.size == desk_count

  // A walk between two desks goes along one's spur, through the trunk, and along the other's.
  claim every a, from in result.spurs {
    every b, to in result.spurs {
      a == b
        or shortest(walkways, a, b) == min(
          from.length + shortest(result.walkways, from.hub, to.hub) + to.length,
          out_of_reach,
        )
    }
  }

  way_counts = count_ways(place_count, walkways)
  var numbers = List<u32?>(), count: Size = 0
  for place, way_count in way_counts {
    invariant numbers.size == place, are_distinct(numbers)
    invariant every done, number in numbers {
      if number is some(n) { n < count } else { done < desk_count and way_counts[done] == 1 }
    }

    is_spur = place < desk_count and way_count == 1
    numbers.push(if is_spur { none } else { u32(count) })
    if not is_spur { count += 1 }
  }

  var spurs = List.filled_by(desk_count, desk => Spur { hub: numbers[desk] else 0, length: 0 })
  var ways = List<Walkway>()
  for n, Walkway { from, to, length } in walkways {
    invariant every done in 0..n { is_kept(walkways[done], numbers, spurs, ways) }

    match (numbers[from], numbers[to]) {
      (some(a), some(b)) => ways.push(Walkway { from: a, to: b, length })
      (some(hub), none) => spurs[to] = Spur { hub, length }
      (none, some(hub)) => spurs[from] = Spur { hub, length }
      (none, none) => panic("a spur leads to a hub")
    }
  }

  prove every a, from in spurs {
    every b, to in spurs {
      if a != b {
        shortest(walkways, a, b)
          == min(from.length + shortest(ways, from.hub, to.hub) + to.length, out_of_reach)
      }
    }
  } by {
    trunk_is_no_longer(walkways, numbers, spurs, ways, a, b)
    trunk_is_no_shorter(walkways, numbers, spurs, ways, a, b)
  }

  Trunk { place_count: count, walkways: ways, spurs }
}

// Counts each place's walkways. Of two places that only lead to each other, one has to be the hub,
// so its count is 0.
fn count_ways(place_count: Size, walkways: [Walkway]) -> List<Int> {
  claim every place, count in result {
    if count == 1 {
      has_a_way(walkways, place) and has_no_second_way(walkways, place)
    }
  }

  var counts = List.filled(place_count, 0)
  for n, way in walkways {
    invariant every place, count in counts {
      count >= 0
        and (count > 0) == has_a_way(walkways[..n], place)
        and (count > 1 or has_no_second_way(walkways[..n], place))
    }

    counts[way.from] += 1
    counts[way.to] += 1
  }

  for way in walkways {
    if counts[way.from] == 1 and counts[way.to] == 1 { counts[way.to] = 0 }
  }

  counts
}

// Returns each hub's place, and how far the furthest is from the first desk's. Crowded places come
// first. Any other block is the furthest hub that's left, and the ones nearest to it. Blocks are
// filled up with repeats.
fn hubs_in_blocks(place_count: Size, walkways: [Walkway], spurs: [Spur]) -> (List<Size>, Int) {
  network = graph.Network.undirected(place_count, walkways.map(way => (Int(way.from), Int(way.to))))
    else panic("every walkway joins two of the places")
  lengths = walkways.map(way => u32(way.length))

  // allow(slow-guard): there's only one start to check.
  from_first = network.shortest_paths([Int(spurs[0].hub)], lengths)

  var is_left = List.filled(place_count, false), seeds = List<(Int, Size)>()
  var desk_counts = List.filled(place_count, 0)
  for desk, spur in spurs {
    cost = from_first.cost(spur.hub) else fail RouteError.no_route(0, desk)
    if desk > 0 and spurs[0].length + cost + spur.length > max_length {
      fail RouteError.too_far(0, desk)
    }

    if not replace(edit is_left[spur.hub], true) { seeds.push((cost, spur.hub)) }
    desk_counts[spur.hub] += 1
  }

  seeds.sort_by_int(seed => -seed.0)
  var hubs = List<Size>(), search = graph.Search.new(place_count)
  share = desks_per_block(spurs.size)
  for (_, seed) in seeds {
    if desk_counts[seed] <= share / 2 { continue }
    hubs.grow_by(desk_counts[seed].ceil_div(share) * lanes, seed)
    is_left[seed] = false
  }

  hub_count = hubs.size + is_left.count(left => left)
  for (_, seed) in seeds {
    if not is_left[seed] { continue }
    end = min(hubs.size + lanes, hub_count)

    search.start([graph.Step { to: seed, cost: 0 }])
    while hubs.size < end and search.next() is some((place, _)) {
      if replace(edit is_left[place], false) { hubs.push(place) }
      search.relax_out_edges(network, lengths, _ => 0)
    }
  }

  hubs.grow_to(hubs.size.round_up(lanes), hubs[hubs.size - 1])
  (hubs, seeds[0].0)
}

// Raises `furthest` to the longest walk from each of the block's hubs to a desk at another.
simd fn find_furthest(block: Size, walks: [Tile], longest_spurs: [i32], edit furthest: [u32]) {
  proved require walks.size == longest_spurs.size, furthest.size == lanes
  proved require every tile in walks {
    every k in 0..lanes { tile[k] >= 0 }
  }

  claim every k in 0..lanes { furthest[k] >= (old furthest)[k] }
  claim every k in 0..lanes {
    covers_lane(walks, longest_spurs, block * lanes + k, k, furthest[k])
  }

  var longest: Tile = [no_desk; lanes]
  for hub, spur in longest_spurs {
    invariant every k in 0..lanes {
      every done in 0..hub {
        done == block * lanes + k
          or longest_spurs[done] < 0
          or walks[done][k] + longest_spurs[done] <= longest[k]
      }
    }

    if spur == no_desk { continue }
    (own_lane, tile) = (i32(hub - block * lanes), copy walks[hub])
    for k in 0..lanes {
      longest[k] = max(longest[k], if i32(k) == own_lane { no_desk } else { tile[k] + spur })
    }
  }

  for k, spur in longest_spurs.chunk(block, lanes) {
    if spur != no_desk and longest[k] != no_desk {
      furthest[k] = max(furthest[k], u32(longest[k]) + u32(spur))
    }
  }
}

fn first_too_far(distances: Distances) -> RouteError {
  for from in 0..distances.spurs.size {
    for to in 0..distances.spurs.size {
      if distances.between(from, to) > max_length { return :too_far(from, to) }
    }
  }

  panic("the longest walk is between two desks")
}
