// Why one pass up the hierarchy and one down it find the shortest walks.
part of routes

spec fn none_too_short(routes: Routes, starts: [Size], walks: [Tile]) -> Bool {
  starts.size == lanes and walks.size == routes.order.size and every rank in 0..walks.size {
    every k in 0..lanes {
      shortest(routes.walkways, starts[k], routes.order[rank]) <= walks[rank][k] <= out_of_reach
    }
  }
}

spec fn begin_at(routes: Routes, starts: [Size], walks: [Tile]) -> Bool {
  starts.size <= lanes
    and walks.size == routes.order.size
    and every k, start in starts { start < walks.size and walks[routes.rank_of[start]][k] == 0 }
}

spec fn are_walks(routes: Routes, starts: [Size], walks: [Tile]) -> Bool {
  none_too_short(routes, starts, walks) and begin_at(routes, starts, walks)
}

spec fn are_marked(walks: [Tile], is_reached: [Bool]) -> Bool {
  is_reached.size == walks.size and every rank in 0..walks.size {
    is_reached[rank] or every k in 0..lanes { walks[rank][k] == out_of_reach }
  }
}

// No walk to `to` would be shorter by a link of this length from `from`.
spec fn is_no_shortcut(walks: [Tile], from: Int, to: Int, length: Int) -> Bool {
  0 <= from < walks.size
    and 0 <= to < walks.size
    and every k in 0..lanes { walks[to][k] <= walks[from][k] + length }
}

spec fn have_climbed(routes: Routes, walks: [Tile], count: Int) -> Bool {
  count <= routes.links.size and every rank in 0..count {
    every link in routes.links[rank] { is_no_shortcut(walks, rank, link.to, link.length) }
  }
}

spec fn has_pulled(routes: Routes, walks: [Tile], rank: Int) -> Bool {
  0 <= rank < routes.links.size
    and every link in routes.links[rank] { is_no_shortcut(walks, link.to, rank, link.length) }
}

// No link is a shortcut on the way up, and from this rank on, none is on the way down either.
spec fn is_settled_from(routes: Routes, walks: [Tile], first: Int) -> Bool {
  have_climbed(routes, walks, routes.links.size)
    and every rank in first..routes.links.size { has_pulled(routes, walks, rank) }
}

spec fn is_by_a_link(routes: Routes, walks: [Tile], rank: Int, k: Int, length: Int) -> Bool {
  walks.size == routes.links.size
    and 0 <= rank < walks.size
    and 0 <= k < lanes
    and (length == walks[rank][k]
      or any link in routes.links[rank] { length == walks[link.to][k] + link.length })
}

spec fn is_pulled(routes: Routes, before: [Tile], after: [Tile], rank: Int) -> Bool {
  after.size == before.size
    and 0 <= rank < after.size
    and has_pulled(routes, after, rank)
    and (every other in 0..after.size { other == rank or after[other] == before[other] })
    and every k in 0..lanes {
      after[rank][k] <= before[rank][k] and is_by_a_link(routes, before, rank, k, after[rank][k])
    }
}

proof fn link_is_real(routes: Routes, starts: [Size], rank: Size, link: Link) {
  require rank < routes.links.size and routes.links[rank].has(link)

  spec (from, to) = (routes.order[rank], routes.order[link.to])
  claim 0 <= link.length <= out_of_reach
  claim every start in starts {
    -link.length
      <= shortest(routes.walkways, start, to) - shortest(routes.walkways, start, from)
      <= link.length
  } by {
    floor_plan.shortest_both_ways(routes.walkways, from, to)
    floor_plan.shortest_by_way_of(routes.walkways, start, from, to)
    floor_plan.shortest_by_way_of(routes.walkways, start, to, from)
  }
}

// A walk that comes down one link and goes up another is no shorter than their shortcut.
proof fn pulling_settles(routes: Routes, before: [Tile], after: [Tile], rank: Size) {
  require rank < routes.core_start, is_settled_from(routes, before, rank + 1)
  require is_pulled(routes, before, after, rank)
  claim is_settled_from(routes, after, rank)

  prove every first in routes.links[rank] {
    every second in routes.links[rank] {
      is_no_shortcut(before, first.to, second.to, first.length + second.length)
    }
  }
}

spec fn walk_to(routes: Routes, walks: [Tile], place: Int, k: Int) -> Int {
  rank = routes.rank_of.get(place) else return 0
  if rank < walks.size and 0 <= k < lanes { walks[rank][k] } else { 0 }
}

proof fn settled_walk_is_shortest(
  routes: Routes,
  starts: [Size],
  walks: [Tile],
  place: Int,
  k: Int,
) {
  require are_walks(routes, starts, walks), is_settled_from(routes, walks, 0)
  require 0 <= place < walks.size, 0 <= k < lanes
  claim walks[routes.rank_of[place]][k] == shortest(routes.walkways, starts[k], place)

  floor_plan.shortest_covers_climb(
    routes.walkways,
    starts[k],
    place,
    to => walk_to(routes, walks, to, k),
  )
}
