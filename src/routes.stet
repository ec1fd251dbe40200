// Finds the shortest walks from 16 places at once, one in each lane of a vector.
//
// Places are first taken out of the floor plan one at a time, starting with those that have the
// fewest neighbours, and shortcuts between the neighbours stand in for each. Every shortest walk
// then climbs to places that were taken out later, and comes down again, so one pass up the list
// and one down it find them all. Only the core, of places too tangled to take out, needs more.
part proofs/routes, proofs/measuring

import ./floor_plan { Walkway, out_of_reach, shortest }
import ./tiles { Tile, lanes }

// Taking out a place with more neighbours than this would add too many shortcuts.
const max_neighbours = 16

type Link { to: u32, length: i32 }

// A place's rank is its position in the order of taking out, with the core at the end. Its links
// lead to the ranks of the neighbours that it had then.
pub type Routes {
  pub readonly walkways: ProofOnly<List<Walkway>>,
  order: ProofOnly<List<Size>>,
  rank_of: List<u32>,
  links: List<List<Link>>,
  core_start: Size,
}
  claim @order.size == @links.size, @rank_of.size == @links.size
  claim every place, rank in @rank_of { rank < @order.size and @order[rank] == place }
  claim is_hierarchy(@links, @core_start)
  // Each link stands for a real route, and each walkway has a link that's no longer.
  claim are_real(@walkways, @order, @links)
  claim every way in @walkways {
    way.from < @links.size
      and way.to < @links.size
      and are_linked(@links, @rank_of[way.from], @rank_of[way.to], way.length)
  }

pub fn Routes.new(place_count: Size, walkways: [Walkway]) -> Routes {
  claim result.walkways == walkways

  var layout = Layout(place_count, walkways), most = 1
  while most <= max_neighbours {
    count = layout.order.size
    for place in 0..place_count {
      if layout.ranks[place] is none and layout.links[place].size <= most { layout.take_out(place) }
    }

    // Taking out a place can free up others, so go round again while that's worth it.
    if 8 * (layout.order.size - count) <= place_count - count { most += 1 }
  }

  layout.ranked()
}

// The floor plan while places are being taken out. Links lead to places, and only those in `order`
// have a rank yet.
type Layout {
  walkways: ProofOnly<List<Walkway>>,
  links: List<List<Link>>,
  ranks: List<Size?>,
  order: List<Size> = [],
}
  claim @ranks.size == @links.size, are_ranks_of(@ranks, @order)
  claim lead_upward(@links, @ranks), have_shortcuts(@links, @ranks)
  claim every place, own in @links {
    every link in own {
      shortest(@walkways, place, link.to) <= link.length <= out_of_reach
    }
  }
  claim every way in @walkways {
    way.from < @links.size
      and way.to < @links.size
      and are_linked(@links, way.from, way.to, way.length)
  }

fn Layout.new(place_count: Size, walkways: [Walkway]) -> Layout {
  require walkways.all(way => way.from < place_count and way.to < place_count)
  claim result.walkways == walkways, result.links.size == place_count

  var links = List.filled(place_count, List<Link>())
  for way in walkways {
    Walkway { from, to, length } = way
    if from == to { continue }
    proof floor_plan.shortest_along(walkways, way)
    add_link(edit links[from], Link { to: u32(to), length })
    add_link(edit links[to], Link { to: u32(from), length })
  }

  Layout { walkways: proof_only(walkways), links, ranks: List<Size?>.filled(place_count, none) }
}

inline fn add_link(edit links: List<Link>, link: Link) {
  claim links == old links + [link], has_link(links, link.to, link.length)
  claim every to: Int {
    every length: Int {
      if has_link(old links, to, length) { has_link(links, to, length) }
    }
  }

  links.push(link)
}

// Leaves the place's own links as they are.
fn Layout.take_out(edit self, place: Size) {
  proved require place < @ranks.size and @ranks[place] is none
  claim @walkways == old @walkways, @links.size == old @links.size

  spec before = self
  bypass(edit @links, place)
  proof taking_out_keeps_layout(before, @links, place)
  @ranks[place] = @order.size
  @order.push(place)
}

fn bypass(edit links: [List<Link>], place: Size) {
  proved require place < links.size and every link in links[place] { link.to != place }
  claim is_bypassed(old links, links, place, (old links)[place].size)

  own = copy links[place]
  for n, first in own {
    spec earlier = links
    add_shortcuts(edit links[first.to], place, first, own)
    proof one_more_bypass(old links, earlier, links[first.to], place, n)
  }
}

// Replaces a neighbour's links to the place by shortcuts to the place's other neighbours.
fn add_shortcuts(edit others: List<Link>, place: Size, first: Link, own: [Link]) {
  claim has_shortcuts(old others, others, place, first, own)

  others.retain(link => link.to != place)
  for second in own {
    if second.to != first.to { shorten(edit others, shortcut(first, second)) }
  }
}

inline fn shortcut(first: Link, second: Link) -> Link {
  Link { to: second.to, length: min(first.length + second.length, out_of_reach) }
}

inline fn shorten(edit links: List<Link>, new: Link) {
  claim has_link(links, new.to, new.length)
  claim every link in old links { has_link(links, link.to, link.length) }
  claim every link in links { link == new or (old links).has(link) }

  if links.find_where(link => link.to == new.to) is some(at) {
    links[at].length = min(links[at].length, new.length)
  } else {
    links.push(new)
  }
}

// Ranks the core after the rest, and numbers everything by rank.
fn Layout.ranked(self) -> Routes {
  claim result.walkways == @walkways

  var order = copy @order, rank_of = List<u32>()
  for place, rank in @ranks {
    rank_of.push(u32(rank else order.size))
    if rank is none { order.push(place) }
  }

  links = order.map(place => @links[place].map(link => Link { ..link, to: rank_of[link.to] }))
  proof ranking_keeps_links(self, order, rank_of, links)
  Routes { walkways: @walkways, order: proof_only(order), rank_of, links, core_start: @order.size }
}

// Lane k of tile i has the length of the shortest walk from `starts[k]` to `ends[i]`.
pub simd fn Routes.measure(self, starts: [Size], ends: [Size]) -> List<Tile> {
  require starts.size == lanes
  claim result.size == ends.size
  claim every i, tile in result {
    every k in 0..lanes { tile[k] == shortest(@walkways, starts[k], ends[i]) }
  }

  var walks = @climb(starts)
  @cross_core(starts, edit walks)
  for rank in reverse 0..@core_start {
    invariant are_walks(self, starts, walks), is_settled_from(self, walks, rank)

    spec before = walks
    _ = @pull(starts, edit walks, rank)
    proof pulling_settles(self, before, walks, rank)
  }

  prove every place in 0..walks.size {
    every k in 0..lanes {
      walks[@rank_of[place]][k] == shortest(@walkways, starts[k], place)
    }
  } by {
    settled_walk_is_shortest(self, starts, walks, place, k)
  }

  ends.map(end => walks[@rank_of[end]])
}

// Returns the shortest walks to each rank that only go up.
inline fn Routes.climb(self, starts: [Size]) -> List<Tile> {
  proved require starts.size == lanes
  claim are_walks(self, starts, result), have_climbed(self, result, @core_start)

  var walks = List<Tile>.filled(@links.size, [out_of_reach; lanes])
  var is_reached = List.filled(@links.size, false)
  for lane, start in starts {
    invariant none_too_short(self, starts, walks), begin_at(self, starts[..lane], walks)

    proof floor_plan.shortest_to_itself(@walkways, start)
    walks[@rank_of[start]][lane] = 0
    is_reached[@rank_of[start]] = true
  }

  for rank in 0..@core_start {
    if not is_reached[rank] { continue }
    here = copy walks[rank]
    for n, link in @links[rank] {
      invariant are_walks(self, starts, walks), are_marked(walks, is_reached)
      invariant have_climbed(self, walks, rank), walks[rank] == here
      invariant every done in @links[rank][..n] {
        is_no_shortcut(walks, rank, done.to, done.length)
      }

      proof link_is_real(self, starts, rank, link)
      walks[link.to] = shorter(walks[link.to], here, link.length)
      is_reached[link.to] = true
    }
  }

  walks
}

inline fn Routes.cross_core(self, starts: [Size], edit walks: [Tile]) {
  proved require are_walks(self, starts, walks), have_climbed(self, walks, @core_start)
  claim are_walks(self, starts, walks), is_settled_from(self, walks, @core_start)

  loop {
    var has_changed = false
    for rank in @core_start..walks.size {
      invariant has_changed or every done in @core_start..rank { has_pulled(self, walks, done) }

      has_changed |= @pull(starts, edit walks, rank)
    }

    if not has_changed { return }
    for rank in reverse @core_start..walks.size { _ = @pull(starts, edit walks, rank) }
  }
}

// Shortens the walks to a place by way of its links, and returns true if any got shorter.
inline fn Routes.pull(self, starts: [Size], edit walks: [Tile], rank: Size) -> Bool {
  proved require are_walks(self, starts, walks), rank < walks.size
  proved require have_climbed(self, walks, min(rank, @core_start))
  claim are_walks(self, starts, walks), have_climbed(self, walks, min(rank, @core_start))
  claim is_pulled(self, old walks, walks, rank)
  claim result or walks == old walks

  var best = walks[rank]
  for n, link in @links[rank] {
    invariant every k in 0..lanes {
      shortest(@walkways, starts[k], @order[rank]) <= best[k] <= walks[rank][k]
        and is_by_a_link(self, walks, rank, k, best[k])
        and every done in @links[rank][..n] { best[k] <= walks[done.to][k] + done.length }
    }

    proof link_is_real(self, starts, rank, link)
    best = shorter(best, walks[link.to], link.length)
  }

  has_changed = differ(best, walks[rank])
  walks[rank] = best
  has_changed
}

inline fn differ(first: Tile, second: Tile) -> Bool {
  claim result or first == second

  var changes: i32 = 0
  for k in 0..lanes {
    invariant changes != 0 or every done in 0..k { first[done] == second[done] }

    changes |= first[k] ^ second[k]
  }

  changes != 0
}

// No length passes `out_of_reach`, so no sum wraps.
inline fn shorter(known: Tile, by_way_of: Tile, length: i32) -> Tile {
  proved require 0 <= length <= out_of_reach, every walk in by_way_of { 0 <= walk <= out_of_reach }
  claim every k in 0..lanes { result[k] == min(known[k], by_way_of[k] + length) }

  var best = known
  for k in 0..lanes { best[k] = min(best[k], by_way_of[k] +% length) }
  best
}
