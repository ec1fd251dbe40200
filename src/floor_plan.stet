// What a floor plan is made of, and what the distance between two places means.
part proofs/floor_plan

// Lengths are whole tenths of a metre, so that every sum is exact. The upper bound of 100,000 km
// lets the difference between two sums of walks fit in a 32-bit vector lane.
pub const max_length = 1_000_000_000
pub type Length = i32 where 0 <= it <= max_length

// Stands for any walk over `max_length`, or for none. Two of them still add up to an i32.
pub const out_of_reach = max_length + 1

// A corridor, a staircase or a lift, which can be used in both directions. It joins two places,
// each of which is a desk or any other point on the plan.
pub data Walkway { from: Size, to: Size, length: Length }

// A lone place isn't a desk, and has just one walkway. No route goes through it, so it's likely to
// be a misspelling. The desks are the first `desk_count` places.
spec fn is_lone(walkways: [Walkway], desk_count: Int, place: Int) -> Bool {
  place >= desk_count and count_at(walkways, place) == 1
}

spec fn count_at(walkways: [Walkway], place: Int) -> Int {
  walkways.count(way => way.from == place or way.to == place)
}

pub spec fn has_no_lone_place(walkways: [Walkway], desk_count: Int) -> Bool {
  every way in walkways {
    not is_lone(walkways, desk_count, way.from) and not is_lone(walkways, desk_count, way.to)
  }
}

// Returns the position of the first walkway that has a lone place, and that place.
pub fn find_lone_place(desk_count: Size, place_count: Size, walkways: [Walkway]) -> (Size, Size)? {
  claim (result is none) == has_no_lone_place(walkways, desk_count)

  var counts = List<Size>.filled(place_count, 0)
  for at, way in walkways {
    invariant every place, count in counts { count == count_at(walkways[..at], place) }

    counts[way.from] += 1
    if way.to != way.from { counts[way.to] += 1 }
  }

  for at, way in walkways {
    if way.from >= desk_count and counts[way.from] == 1 { return (at, way.from) }
    if way.to >= desk_count and counts[way.to] == 1 { return (at, way.to) }
  }

  none
}

spec data Route { legs: List<Walkway> }

// Whether taking these walkways one after another leads from one place to the other.
spec fn is_route(walkways: [Walkway], from: Int, to: Int, legs: [Walkway]) -> Bool {
  last = legs.last() else return from == to
  walkways.has(last)
    and (last.to == to or last.from == to)
    and is_route(walkways, from, other_end(last, to), legs[..legs.size - 1])
}

spec fn other_end(way: Walkway, end: Int) -> Int {
  if way.to == end { way.from } else { way.to }
}

spec fn length_of(legs: [Walkway]) -> Int { legs.sum(way => way.length) }

spec fn is_within(walkways: [Walkway], from: Int, to: Int, length: Int) -> Bool {
  any route: Route {
    is_route(walkways, from, to, route.legs) and length_of(route.legs) <= length
  }
}

// The length of the shortest route between two places, or `out_of_reach`.
pub spec fn shortest(walkways: [Walkway], from: Int, to: Int) -> Int {
  opaque

  claim 0 <= result <= out_of_reach

  first_length(walkways, from, to, 0)
}

spec fn first_length(walkways: [Walkway], from: Int, to: Int, least: Int) -> Int {
  require least <= out_of_reach
  decreases out_of_reach - least
  claim least <= result <= out_of_reach

  if least == out_of_reach or is_within(walkways, from, to, least) { return least }
  first_length(walkways, from, to, least + 1)
}
