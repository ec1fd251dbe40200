// Finds the shortest walks from 16 places at once, one in each lane of a vector.
//
// Places are first taken out of the floor plan one at a time, starting with those that have the
// fewest neighbours, and shortcuts between the neighbours stand in for each. Every shortest walk
// then climbs to places that were taken out later, and comes down again, so one pass up the list
// and one down it find them all. Only the core, of places too tangled to take out, needs more.
part proofs/routes

import ./floor_plan { Walkway, out_of_reach, shortest }
import ./tiles { Tile, lanes }

// Taking out a place with more neighbours than this would add too many shortcuts.
const max_neighbours = 16

type Link { to: u32, length: i32 }

// A place's rank is its position in the order of taking out, with the core at the end. Its links
// lead to the ranks of the neighbours that it had then.
pub type Routes {
  pub readonly walkways: ProofOnly<List<Walkway>>,
  order: ProofOnly<List<Size>>,
  rank_of: List<u32>,
  links: List<List<Link>>,
  core_start: Size,
}
  claim @order.size == @links.size, @rank_of.size == @links.size
  claim every place, rank in @rank_of { rank < @order.size and @order[rank] == place }
  claim is_hierarchy(@links, @core_start)
  // Each link stands for a real route, and each walkway has a link that's no longer.
  claim are_real(@walkways, @order, @links)
  claim every way in @walkways {
    way.from < @links.size
      and way.to < @links.size
      and are_linked(@links, @rank_of[way.from], @rank_of[way.to], way.length)
  }

pub fn Routes.new(place_count: Size, walkways: [Walkway]) -> Routes {
  claim result.walkways == walkways

  var layout = Layout(place_count, walkways), most = 1
  while most <= max_neighbours {
    invariant layout.walkways == walkways and layout.links.size == place_count

    count = layout.order.size
    for place in 0..place_count {
      invariant layout.walkways == walkways and layout.links.size == place_count

      if layout.ranks[place] is none and layout.links[place].size <= most { layout.take_out(place) }
    }

    // Taking out a place can free up others, so go round again while that's worth it.
    if 8 * (layout.order.size - count) <= place_count - count { most += 1 }
  }

  layout.ranked()
}

// The floor plan while places are being taken out. Links lead to places, and only those in `order`
// have a rank yet.
type Layout {
  walkways: ProofOnly<List<Walkway>>,
  links: List<List<Link>>,
  ranks: List<Size?>,
  order: List<Size> = [],
}
  claim @ranks.size == @links.size, are_ranks_of(@ranks, @order)
  claim lead_upward(@links, @ranks), have_shortcuts(@links, @ranks)
  claim every place, own in @links {
    every link in own {
      shortest(@walkways, place, link.to) <= link.length <= out_of_reach
    }
  }
  claim every way in @walkways {
    way.from < @links.size
      and way.to < @links.size
      and are_linked(@links, way.from, way.to, way.length)
  }

fn Layout.new(place_count: Size, walkways: [Walkway]) -> Layout {
  require walkways.all(way => way.from < place_count and way.to < place_count)
  claim result.walkways == walkways, result.links.size == place_count

  var links = List.filled(place_count, List<Link>())
  for n, way in walkways {
    invariant links.size == place_count, are_two_way(walkways, links)
    invariant every done in walkways[..n] { are_linked(links, done.from, done.to, done.length) }

    Walkway { from, to, length } = way
    if from == to { continue }
    proof floor_plan.shortest_along(walkways, way)
    add_link(edit links[from], Link { to: u32(to), length })
    add_link(edit links[to], Link { to: u32(from), length })
  }

  Layout { walkways: proof_only(walkways), links, ranks: List<Size?>.filled(place_count, none) }
}

inline fn add_link(edit links: List<Link>, link: Link) {
  claim links == old links + [link], has_link(links, link.to, link.length)
  claim every to: Int {
    every length: Int {
      if has_link(old links, to, length) { has_link(links, to, length) }
    }
  }

  links.push(link)
}

// Leaves the place's own links as they are.
fn Layout.take_out(edit self, place: Size) {
  proved require place < @ranks.size and @ranks[place] is none
  claim @walkways == old @walkways, @links.size == old @links.size

  spec before = self
  bypass(edit @links, place)
  proof taking_out_keeps_layout(before, @links, place)
  @ranks[place] = @order.size
  @order.push(place)
}

fn bypass(edit links: [List<Link>], place: Size) {
  proved require place < links.size and every link in links[place] { link.to != place }
  claim is_bypassed(old links, links, place, (old links)[place].size)

  own = copy links[place]
  for n, first in own {
    invariant is_bypassed(old links, links, place, n)

    spec earlier = links
    add_shortcuts(edit links[first.to], place, first, own)
    proof one_more_bypass(old links, earlier, links[first.to], place, n)
  }
}

// Replaces a neighbour's links to the place by shortcuts to the place's other neighbours.
fn add_shortcuts(edit others: List<Link>, place: Size, first: Link, own: [Link]) {
  claim has_shortcuts(old others, others, place, first, own)

  others.retain(link => link.to != place)
  for n, second in own {
    invariant has_shortcuts(old others, others, place, first, own[..n])

    if second.to != first.to { shorten(edit others, shortcut(first, second)) }
  }
}

inline fn shortcut(first: Link, second: Link) -> Link {
  Link { to: second.to, length: min(first.length + second.length, out_of_reach) }
}

inline fn shorten(edit links: List<Link>, new: Link) {
  claim has_link(links, new.to, new.length)
  claim every link in old links { has_link(links, link.to, link.length) }
  claim every link in links { link == new or (old links).has(link) }

  if links.find_where(link => link.to == new.to) is some(at) {
    links[at].length = min(links[at].length, new.length)
  } else {
    links.push(new)
  }
}

// Ranks the core after the rest, and numbers everything by rank.
fn Layout.ranked(self) -> Routes {
  claim result.walkways == @walkways

  var order = copy @order, rank_of = List<u32>()
  for place, rank in @ranks {
    invariant rank_of.size == place, extends_ranks(self, order, rank_of)

    rank_of.push(u32(rank else order.size))
    if rank is none { order.push(place) }
  }

  links = order.map(place => @links[place].map(link => Link { ..link, to: rank_of[link.to] }))
  proof ranking_keeps_links(self, order, rank_of, links)
  Routes { walkways: @walkways, order: proof_only(order), rank_of, links, core_start: @order.size }
}

// Lane k of tile i has the length of the shortest walk from `starts[k]` to `ends[i]`, or
// `max_length + 1` if it's longer than that. No length passes `out_of_reach`, so no sum wraps.
pub simd fn Routes.measure(self, starts: [Size], ends: [Size]) -> List<Tile> {
  require starts.size == lanes

  var walks = List<Tile>.filled(@links.size, [out_of_reach; lanes])
  var is_reached = List.filled(@links.size, false)
  for lane, start in starts {
    walks[@rank_of[start]][lane] = 0
    is_reached[@rank_of[start]] = true
  }

  for rank in 0..@core_start {
    if not is_reached[rank] { continue }
    here = copy walks[rank]
    for link in @links[rank] {
      walks[link.to] = shorter(walks[link.to], here, link.length)
      is_reached[link.to] = true
    }
  }

  loop {
    var has_changed = false
    for rank in @core_start..walks.size { has_changed |= pull(edit walks, rank, @links[rank]) }
    if not has_changed { break }
    for rank in reverse @core_start..walks.size { _ = pull(edit walks, rank, @links[rank]) }
  }

  for rank in reverse 0..@core_start { _ = pull(edit walks, rank, @links[rank]) }
  ends.map(end => walks[@rank_of[end]])
}

// Shortens the walks to a place by way of its links, and returns true if any got shorter.
inline fn pull(edit walks: [Tile], rank: Size, links: [Link]) -> Bool {
  var best = walks[rank]
  for link in links { best = shorter(best, walks[link.to], link.length) }
  var changes: i32 = 0
  for k in 0..lanes { changes |= best[k] ^ walks[rank][k] }
  walks[rank] = best
  changes != 0
}

inline fn shorter(known: Tile, by_way_of: Tile, length: i32) -> Tile {
  var best = known
  for k in 0..lanes { best[k] = min(best[k], by_way_of[k] +% length) }
  best
}
