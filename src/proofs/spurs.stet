// Why leaving out the spurs keeps the distances. `numbers` has each place's number in the trunk.
part of distances

spec fn touches(way: Walkway, place: Int) -> Bool { way.from == place or way.to == place }

spec fn has_a_way(walkways: [Walkway], place: Int) -> Bool {
  any way in walkways { touches(way, place) }
}

spec fn has_no_second_way(walkways: [Walkway], place: Int) -> Bool {
  every j in 0..walkways.size {
    every i in 0..j {
      not (touches(walkways[i], place) and touches(walkways[j], place))
    }
  }
}

spec fn are_distinct(numbers: [u32?]) -> Bool {
  every a, first in numbers {
    every b, second in numbers { a == b or first is none or first != second }
  }
}

spec fn are_own_hubs(numbers: [u32?], spurs: [Spur]) -> Bool {
  spurs.size <= numbers.size and every desk, spur in spurs {
    if numbers[desk] is some(number) { spur.hub == number and spur.length == 0 }
  }
}

spec fn is_kept(way: Walkway, numbers: [u32?], spurs: [Spur], ways: [Walkway]) -> Bool {
  way.from < numbers.size and way.to < numbers.size and match (numbers[way.from], numbers[way.to]) {
    (some(from), some(to)) => ways.has(Walkway { from, to, length: way.length })
    (some(hub), none) => spurs.get(way.to) == Spur { hub, length: way.length }
    (none, some(hub)) => spurs.get(way.from) == Spur { hub, length: way.length }
    (none, none) => false
  }
}

spec fn comes_from(walkways: [Walkway], numbers: [u32?], kept: Walkway) -> Bool {
  any way in walkways {
    way.from < numbers.size
      and way.to < numbers.size
      and way.length == kept.length
      and numbers[way.from] is some(from)
      and from == kept.from
      and numbers[way.to] is some(to)
      and to == kept.to
  }
}

spec fn is_trunk(walkways: [Walkway], numbers: [u32?], spurs: [Spur], ways: [Walkway]) -> Bool {
  are_distinct(numbers)
    and are_own_hubs(numbers, spurs)
    and (every way in walkways { is_kept(way, numbers, spurs, ways) })
    and (every way in ways { comes_from(walkways, numbers, way) })
    and every place, number in numbers { number is not none or has_a_way(walkways, place) }
}

// The walk from a desk to any place, by way of the trunk.
spec fn through_trunk(
  numbers: [u32?],
  spurs: [Spur],
  ways: [Walkway],
  desk: Int,
  place: Int,
) -> Int {
  from = spurs.get(desk) else return 0
  if place == desk or not (0 <= place < numbers.size) { return 0 }
  if numbers[place] is some(number) { return from.length + shortest(ways, from.hub, number) }
  to = spurs.get(place) else return 0
  from.length + shortest(ways, from.hub, to.hub) + to.length
}

proof fn trunk_is_no_longer(
  walkways: [Walkway],
  numbers: [u32?],
  spurs: [Spur],
  ways: [Walkway],
  a: Size,
  b: Size,
) {
  require is_trunk(walkways, numbers, spurs, ways), a < spurs.size, b < spurs.size
  claim min(through_trunk(numbers, spurs, ways, a, b), out_of_reach) <= shortest(walkways, a, b)

  hub = spurs[a].hub
  floor_plan.shortest_to_itself(ways, hub)
  prove every way in ways {
    -way.length <= shortest(ways, hub, way.to) - shortest(ways, hub, way.from) <= way.length
  } by {
    floor_plan.shortest_climbs_gently(ways, hub, way)
  }

  floor_plan.shortest_covers_climb(
    walkways,
    a,
    b,
    place => through_trunk(numbers, spurs, ways, a, place),
  )
}

spec fn place_of(numbers: [u32?], number: Int) -> Int {
  numbers.find_where(known => known is some(n) and n == number) else -1
}

proof fn spur_leads_to_hub(
  walkways: [Walkway],
  numbers: [u32?],
  spurs: [Spur],
  ways: [Walkway],
  desk: Size,
) {
  require is_trunk(walkways, numbers, spurs, ways), desk < spurs.size
  claim shortest(walkways, desk, place_of(numbers, spurs[desk].hub)) <= spurs[desk].length
  claim shortest(walkways, place_of(numbers, spurs[desk].hub), desk) <= spurs[desk].length

  floor_plan.shortest_to_itself(walkways, desk)
  if walkways.first_where(way => touches(way, desk)) is some(way) {
    floor_plan.shortest_along(walkways, way)
  }
}

proof fn trunk_is_no_shorter(
  walkways: [Walkway],
  numbers: [u32?],
  spurs: [Spur],
  ways: [Walkway],
  a: Size,
  b: Size,
) {
  require is_trunk(walkways, numbers, spurs, ways), a < spurs.size, b < spurs.size

  spec (from, to) = (spurs[a], spurs[b])
  claim shortest(walkways, a, b) <= from.length + shortest(ways, from.hub, to.hub) + to.length

  prove every way in walkways {
    -way.length <= shortest(walkways, a, way.to) - shortest(walkways, a, way.from) <= way.length
  } by {
    floor_plan.shortest_climbs_gently(walkways, a, way)
  }

  floor_plan.shortest_covers_climb(
    ways,
    from.hub,
    to.hub,
    number => shortest(walkways, a, place_of(numbers, number)),
  )
  spur_leads_to_hub(walkways, numbers, spurs, ways, a)
}
