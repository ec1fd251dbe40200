// Why taking places out leaves a hierarchy that has the same distances.
part of routes

spec fn has_link(links: [Link], to: Int, length: Int) -> Bool {
  any link in links { link.to == to and link.length <= length }
}

spec fn links_to(links: [List<Link>], from: Int, to: Int, length: Int) -> Bool {
  0 <= from < links.size and has_link(links[from], to, length)
}

spec fn are_linked(links: [List<Link>], a: Int, b: Int, length: Int) -> Bool {
  a == b or links_to(links, a, b, length) or links_to(links, b, a, length)
}

// No walk between two of a place's neighbours has to go through it.
spec fn can_be_avoided(links: [List<Link>], own: [Link]) -> Bool {
  every first in own {
    every second in own {
      are_linked(links, first.to, second.to, first.length + second.length)
    }
  }
}

// Links lead up the ranks, apart from the core's, which go both ways.
spec fn is_hierarchy(links: [List<Link>], core_start: Int) -> Bool {
  core_start <= links.size
    and (every rank, own in links {
      every link in own {
        link.to < links.size
          and if rank < core_start {
            rank < link.to
          } else {
            core_start <= link.to and links_to(links, link.to, rank, link.length)
          }
      }
    })
    and every rank, own in links { rank >= core_start or can_be_avoided(links, own) }
}

spec fn are_real(walkways: [Walkway], order: [Size], links: [List<Link>]) -> Bool {
  order.size == links.size and every rank, own in links {
    every link in own {
      link.to < order.size
        and shortest(walkways, order[rank], order[link.to]) <= link.length <= out_of_reach
    }
  }
}

spec fn are_ranks_of(ranks: [Size?], order: [Size]) -> Bool {
  (every rank, place in order { place < ranks.size and ranks[place] == rank })
    and every place, known in ranks {
      if known is some(rank) { rank < order.size and order[rank] == place }
    }
}

// A place that's out links to later ones, and the rest link to each other in both directions.
spec fn lead_upward(links: [List<Link>], ranks: [Size?]) -> Bool {
  ranks.size == links.size and every place, own in links {
    every link in own { leads_upward(links, ranks, place, link) }
  }
}

spec fn leads_upward(links: [List<Link>], ranks: [Size?], place: Int, link: Link) -> Bool {
  0 <= place < ranks.size
    and link.to < ranks.size
    and link.to != place
    and if ranks[place] is some(rank) {
      if ranks[link.to] is some(other) { rank < other }
    } else {
      ranks[link.to] is none and links_to(links, link.to, place, link.length)
    }
}

spec fn have_shortcuts(links: [List<Link>], ranks: [Size?]) -> Bool {
  ranks.size == links.size
    and every place, own in links { ranks[place] is none or can_be_avoided(links, own) }
}

spec fn is_shortcut(link: Link, first: Link, second: Link) -> Bool {
  first.to != second.to
    and link.to == second.to
    and link.length == min(first.length + second.length, out_of_reach)
}

spec fn has_shortcuts(before: [Link], after: [Link], place: Int, first: Link, own: [Link]) -> Bool {
  (every link in before { link.to == place or has_link(after, link.to, link.length) })
    and (every second in own {
      second.to == first.to
        or has_link(after, second.to, min(first.length + second.length, out_of_reach))
    })
    and every link in after {
      (link.to != place and before.has(link))
        or any second in own { is_shortcut(link, first, second) }
    }
}

// The neighbours at the place's first `count` links have their shortcuts.
spec fn is_bypassed(before: [List<Link>], after: [List<Link>], place: Size, count: Int) -> Bool {
  after.size == before.size
    and place < before.size
    and 0 <= count <= before[place].size
    and every other in 0..before.size {
      bypasses(before[other], after[other], other, place, before[place], count)
    }
}

spec fn bypasses(
  before: [Link],
  after: [Link],
  other: Int,
  place: Int,
  own: [Link],
  count: Int,
) -> Bool {
  0 <= count <= own.size
    and (every link in before { link.to == place or has_link(after, link.to, link.length) })
    and (after == before or any first in own { first.to == other })
    and (every link in after {
      before.has(link) or any first in own {
        first.to == other and any second in own { is_shortcut(link, first, second) }
      }
    })
    and every n in 0..count {
      if own[n].to == other {
        (every link in after { link.to != place }) and every second in own {
          second.to == other
            or has_link(after, second.to, min(own[n].length + second.length, out_of_reach))
        }
      }
    }
}

proof fn one_more_bypass(
  before: [List<Link>],
  earlier: [List<Link>],
  others: List<Link>,
  place: Size,
  n: Int,
) {
  require is_bypassed(before, earlier, place, n), n < before[place].size
  require every link in before[place] { link.to != place }

  spec first = before[place][n]

  require first.to < earlier.size
    and has_shortcuts(earlier[first.to], others, place, first, before[place])

  claim is_bypassed(before, earlier.with_item_at(first.to, others), place, n + 1)

  prove bypasses(before[first.to], earlier[first.to], first.to, place, before[place], n)
}

spec fn is_taken_out(layout: Layout, links: [List<Link>], place: Size) -> Bool {
  place < layout.links.size
    and layout.ranks[place] is none
    and is_bypassed(layout.links, links, place, layout.links[place].size)
}

proof fn stay_linked(
  layout: Layout,
  links: [List<Link>],
  place: Size,
  a: Int,
  b: Int,
  length: Int,
) {
  require is_taken_out(layout, links, place), are_linked(layout.links, a, b, length)
  claim are_linked(links, a, b, length)
}

proof fn link_after_taking_out(
  layout: Layout,
  links: [List<Link>],
  place: Size,
  other: Size,
  link: Link,
) {
  require is_taken_out(layout, links, place), other < links.size and links[other].has(link)
  claim leads_upward(links, layout.ranks.with_item_at(place, layout.order.size), other, link)
  claim shortest(layout.walkways, other, link.to) <= link.length <= out_of_reach

  own = layout.links[place]
  prove bypasses(layout.links[other], links[other], other, place, own, own.size)
  floor_plan.shortest_by_way_of(layout.walkways, other, place, link.to)
}

proof fn avoided_after_taking_out(layout: Layout, links: [List<Link>], place: Size, other: Size) {
  require is_taken_out(layout, links, place), other < links.size
  require other == place or layout.ranks[other] is not none
  claim can_be_avoided(links, links[other])

  prove every first in links[other] {
    every second in links[other] {
      are_linked(links, first.to, second.to, first.length + second.length)
    }
  } by {
    if other != place {
      stay_linked(layout, links, place, first.to, second.to, first.length + second.length)
    }
  }
}

proof fn taking_out_keeps_layout(layout: Layout, links: [List<Link>], place: Size) {
  require is_taken_out(layout, links, place)

  spec ranks = layout.ranks.with_item_at(place, layout.order.size)
  claim every other, own in links {
    every link in own {
      leads_upward(links, ranks, other, link)
        and shortest(layout.walkways, other, link.to) <= link.length <= out_of_reach
    }
  } by {
    link_after_taking_out(layout, links, place, other, link)
  }

  claim every other, own in links {
    if ranks[other] is not none { can_be_avoided(links, own) }
  } by {
    avoided_after_taking_out(layout, links, place, other)
  }

  claim every way in layout.walkways { are_linked(links, way.from, way.to, way.length) }
}

// The first few places have their final ranks, and those in the core have joined the order.
spec fn extends_ranks(layout: Layout, order: [Size], rank_of: [u32]) -> Bool {
  rank_of.size <= layout.ranks.size
    and layout.order.is_prefix_of(order)
    and (every place, rank in rank_of {
      rank < order.size
        and order[rank] == place
        and if layout.ranks[place] is some(known) {
          rank == known
        } else {
          rank >= layout.order.size
        }
    })
    and every rank in layout.order.size..order.size {
      order[rank] < rank_of.size and rank_of[order[rank]] == rank
    }
}

spec fn is_renumbered(layout: Layout, order: [Size], rank_of: [u32], links: [List<Link>]) -> Bool {
  extends_ranks(layout, order, rank_of)
    and rank_of.size == layout.links.size
    and links.size == order.size
    and every rank, place in order {
      place < rank_of.size
        and links[rank].size == layout.links[place].size
        and every n, link in layout.links[place] {
          link.to < rank_of.size
            and links[rank][n].to == rank_of[link.to]
            and links[rank][n].length == link.length
        }
    }
}

proof fn ranking_keeps_link(
  layout: Layout,
  order: [Size],
  rank_of: [u32],
  links: [List<Link>],
  a: Size,
  b: Size,
  length: Int,
) {
  require is_renumbered(layout, order, rank_of, links), a < rank_of.size, b < rank_of.size
  claim if links_to(layout.links, a, b, length) { links_to(links, rank_of[a], rank_of[b], length) }
  claim if links_to(layout.links, b, a, length) { links_to(links, rank_of[b], rank_of[a], length) }
}

proof fn ranking_keeps_links(layout: Layout, order: [Size], rank_of: [u32], links: [List<Link>]) {
  require is_renumbered(layout, order, rank_of, links)
  claim order.size == rank_of.size
  claim is_hierarchy(links, layout.order.size), are_real(layout.walkways, order, links)
  claim every way in layout.walkways {
    are_linked(links, rank_of[way.from], rank_of[way.to], way.length)
  } by {
    ranking_keeps_link(layout, order, rank_of, links, way.from, way.to, way.length)
  }

  pigeonhole_in_range(order, place => place, 0, rank_of.size)
  pigeonhole_in_range(rank_of, rank => rank, 0, order.size)
  prove every rank, place in order {
    every n, link in layout.links[place] {
      if rank >= layout.order.size { links_to(links, links[rank][n].to, rank, link.length) }
    }
  } by {
    ranking_keeps_link(layout, order, rank_of, links, link.to, place, link.length)
  }

  prove every place in layout.order {
    every first in layout.links[place] {
      every second in layout.links[place] {
        are_linked(links, rank_of[first.to], rank_of[second.to], first.length + second.length)
      }
    }
  } by {
    ranking_keeps_link(
      layout,
      order,
      rank_of,
      links,
      first.to,
      second.to,
      first.length + second.length,
    )
  }
}
