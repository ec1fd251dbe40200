// Finds the shortest walks from 16 places at once, one in each lane of a vector.
//
// Places are first taken out of the floor plan one at a time, starting with those that have the
// fewest neighbours, and shortcuts between the neighbours stand in for each. Every shortest walk
// then climbs to places that were taken out later, and comes down again, so one pass up the list
// and one down it find them all. Only the core, of places too tangled to take out, needs more.
import ./floor_plan { Walkway, out_of_reach }
import ./tiles { Tile, lanes }

// Taking out a place with more neighbours than this would add too many shortcuts.
const max_neighbours = 16

type Link { to: u32, length: i32 }

// A place's rank is its position in the order of taking out, with the core at the end. Its links
// lead to the ranks of the neighbours that it had then.
pub type Routes { rank_of: List<u32>, links: List<List<Link>>, core_start: Size }

pub fn Routes.new(place_count: Size, walkways: [Walkway]) -> Routes {
  var links = List.filled(place_count, List<Link>())
  for Walkway { from, to, length } in walkways {
    if from == to { continue }
    links[from].push(Link { to: u32(to), length })
    links[to].push(Link { to: u32(from), length })
  }

  var order = List<Size>(), core = List.filled_by(place_count, place => Size(place))
  var most = 1
  while most <= max_neighbours {
    count = core.size
    core.retain(place => {
      if links[place].size > most { return true }
      take_out(edit links, place)
      order.push(place)
      false
    })

    // Taking out a place can free up others, so go round again while that's worth it.
    if 8 * (count - core.size) <= count { most += 1 }
  }

  core_start = order.size
  order.append(core)
  var rank_of = List.filled(place_count, u32(0))
  for rank, place in order { rank_of[place] = u32(rank) }
  for edit list in links {
    for edit link in list { link.to = rank_of[link.to] }
  }

  Routes { rank_of, links: order.map(place => replace(edit links[place], [])), core_start }
}

// Leaves the place's own links as they are.
fn take_out(edit links: [List<Link>], place: Size) {
  own = replace(edit links[place], [])
  for first in own {
    edit others = links[first.to]
    others.retain(link => link.to != place)
    for second in own {
      if second.to == first.to { continue }
      length = min(first.length + second.length, out_of_reach)
      if others.find_where(link => link.to == second.to) is some(at) {
        others[at].length = min(others[at].length, length)
      } else {
        others.push(Link { to: second.to, length })
      }
    }
  }

  links[place] = own
}

// Lane k of tile i has the length of the shortest walk from `starts[k]` to `ends[i]`, or
// `max_length + 1` if it's longer than that. No length passes `out_of_reach`, so no sum wraps.
pub simd fn Routes.measure(self, starts: [Size], ends: [Size]) -> List<Tile> {
  require starts.size == lanes

  var walks = List<Tile>.filled(@links.size, [out_of_reach; lanes])
  var is_reached = List.filled(@links.size, false)
  for lane, start in starts {
    walks[@rank_of[start]][lane] = 0
    is_reached[@rank_of[start]] = true
  }

  for rank in 0..@core_start {
    if not is_reached[rank] { continue }
    here = copy walks[rank]
    for link in @links[rank] {
      walks[link.to] = shorter(walks[link.to], here, link.length)
      is_reached[link.to] = true
    }
  }

  loop {
    var has_changed = false
    for rank in @core_start..walks.size { has_changed |= pull(edit walks, rank, @links[rank]) }
    if not has_changed { break }
    for rank in reverse @core_start..walks.size { _ = pull(edit walks, rank, @links[rank]) }
  }

  for rank in reverse 0..@core_start { _ = pull(edit walks, rank, @links[rank]) }
  ends.map(end => walks[@rank_of[end]])
}

// Shortens the walks to a place by way of its links, and returns true if any got shorter.
inline fn pull(edit walks: [Tile], rank: Size, links: [Link]) -> Bool {
  var best = walks[rank]
  for link in links { best = shorter(best, walks[link.to], link.length) }
  var changes: i32 = 0
  for k in 0..lanes { changes |= best[k] ^ walks[rank][k] }
  walks[rank] = best
  changes != 0
}

inline fn shorter(known: Tile, by_way_of: Tile, length: i32) -> Tile {
  var best = known
  for k in 0..lanes { best[k] = min(best[k], by_way_of[k] +% length) }
  best
}
