// The pub lemmas are all that other proofs need to know about `shortest`.
part of floor_plan

pub proof fn shortest_to_itself(walkways: [Walkway], place: Int) {
  claim shortest(walkways, place, place) == 0

  no_route_is_shorter(walkways, place, place, [])
}

pub proof fn shortest_along(walkways: [Walkway], way: Walkway) {
  require walkways.has(way)
  claim shortest(walkways, way.from, way.to) <= way.length
  claim shortest(walkways, way.to, way.from) <= way.length

  no_route_is_shorter(walkways, way.from, way.to, [way])
  no_route_is_shorter(walkways, way.to, way.from, [way])
}

pub proof fn shortest_by_way_of(walkways: [Walkway], from: Int, via: Int, to: Int) {
  claim shortest(walkways, from, to) <= shortest(walkways, from, via) + shortest(walkways, via, to)

  prove every first: Route {
    every second: Route {
      if is_route(walkways, from, via, first.legs) and is_route(walkways, via, to, second.legs) {
        shortest(walkways, from, to) <= length_of(first.legs) + length_of(second.legs)
      }
    }
  } by {
    routes_join(walkways, from, via, to, first.legs, second.legs)
    no_route_is_shorter(walkways, from, to, first.legs + second.legs)
  }
}

// If no walkway climbs by more than its length, then nor does any route.
pub proof fn shortest_covers_climb(
  walkways: [Walkway],
  from: Int,
  to: Int,
  height: fn(Int) -> Int,
) {
  require every way in walkways {
    -way.length <= height(way.to) - height(way.from) <= way.length
  }

  claim min(height(to) - height(from), out_of_reach) <= shortest(walkways, from, to)

  prove every route: Route {
    if is_route(walkways, from, to, route.legs) {
      height(to) - height(from) <= length_of(route.legs)
    }
  } by {
    route_covers_climb(walkways, from, to, route.legs, height)
  }
}

// The distances from any one place are such heights.
pub proof fn shortest_climbs_gently(walkways: [Walkway], start: Int, way: Walkway) {
  require walkways.has(way)
  claim -way.length
    <= shortest(walkways, start, way.to) - shortest(walkways, start, way.from)
    <= way.length

  shortest_along(walkways, way)
  shortest_by_way_of(walkways, start, way.from, way.to)
  shortest_by_way_of(walkways, start, way.to, way.from)
}

pub proof fn shortest_both_ways(walkways: [Walkway], a: Int, b: Int) {
  claim shortest(walkways, a, b) == shortest(walkways, b, a)

  way_back_is_no_shorter(walkways, a, b)
}

proof fn way_back_is_no_shorter(walkways: [Walkway], a: Int, b: Int) {
  claim shortest(walkways, a, b) <= shortest(walkways, b, a)

  prove every way in walkways {
    -way.length <= shortest(walkways, a, way.to) - shortest(walkways, a, way.from) <= way.length
  } by {
    shortest_climbs_gently(walkways, a, way)
  }

  shortest_to_itself(walkways, a)
  shortest_covers_climb(walkways, b, a, place => -shortest(walkways, a, place))
}

proof fn shortest_is_first(walkways: [Walkway], from: Int, to: Int, length: Int) {
  spec first = shortest(walkways, from, to)
  claim first == out_of_reach or is_within(walkways, from, to, first)
  claim if 0 <= length < first { not is_within(walkways, from, to, length) }
}

proof fn no_route_is_shorter(walkways: [Walkway], from: Int, to: Int, legs: [Walkway]) {
  require is_route(walkways, from, to, legs)
  claim shortest(walkways, from, to) <= length_of(legs)

  shortest_is_first(walkways, from, to, length_of(legs))
}

proof fn routes_join(
  walkways: [Walkway],
  from: Int,
  via: Int,
  to: Int,
  first: [Walkway],
  second: [Walkway],
) {
  require is_route(walkways, from, via, first), is_route(walkways, via, to, second)
  claim is_route(walkways, from, to, first + second)

  if second.last() is some(last) {
    routes_join(walkways, from, via, other_end(last, to), first, second[..second.size - 1])
  }
}

proof fn route_covers_climb(
  walkways: [Walkway],
  from: Int,
  to: Int,
  legs: [Walkway],
  height: fn(Int) -> Int,
) {
  require every way in walkways {
    -way.length <= height(way.to) - height(way.from) <= way.length
  }

  require is_route(walkways, from, to, legs)
  claim height(to) - height(from) <= length_of(legs)

  if legs.last() is some(last) {
    route_covers_climb(walkways, from, other_end(last, to), legs[..legs.size - 1], height)
  }
}
