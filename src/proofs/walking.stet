// Why adding up by people counts each row of trips exactly once.
part of walking

// The walking in the rows that involve any of the first `count` people.
spec fn walking_of_first(office: Office, desk_of: [Size], count: Int) -> Int {
  office.visits.sum(row => if min(row.from, row.to) < count {
    row.trips * walk_between(office, desk_of, row.from, row.to)
  } else {
    0
  })
}

spec fn later_walk(office: Office, desk_of: [Size], p: Int, q: Int) -> Int {
  if q < p { 0 } else { walk_between(office, desk_of, p, q) }
}

proof fn walks_both_ways(office: Office, desk_of: [Size]) {
  claim every row in office.visits {
    walk_between(office, desk_of, row.from, row.to)
      == walk_between(office, desk_of, row.to, row.from)
  } by {
    floor_plan.shortest_both_ways(
      office.distances.walkways,
      desk_of.get(row.from) else 0,
      desk_of.get(row.to) else 0,
    )
  }
}

proof fn one_more_walker(office: Office, desk_of: [Size], p: Int) {
  require 0 <= p < office.people.size
  claim walking_of_first(office, desk_of, p + 1)
    == walking_of_first(office, desk_of, p)
      + weighted(office.colleagues_of(p), q => later_walk(office, desk_of, p, q))

  walks_both_ways(office, desk_of)
  weighted_by_rows(office, p, q => later_walk(office, desk_of, p, q))
}

// The walking in the rows that involve a newcomer among the first `count` people.
spec fn walking_of_first_newcomers(office: Office, desk_of: [Size], count: Int) -> Int {
  office.visits.sum(row => {
    if (row.from < count and is_new(office, row.from))
        or (row.to < count and is_new(office, row.to)) {
      row.trips * walk_between(office, desk_of, row.from, row.to)
    } else {
      0
    }
  })
}

spec fn uncounted_walk(office: Office, desk_of: [Size], p: Int, q: Int) -> Int {
  if q < p and is_new(office, q) { 0 } else { walk_between(office, desk_of, p, q) }
}

proof fn one_more_newcomer(office: Office, desk_of: [Size], p: Int) {
  require 0 <= p < office.people.size

  spec own = weighted(office.colleagues_of(p), q => uncounted_walk(office, desk_of, p, q))
  claim walking_of_first_newcomers(office, desk_of, p + 1)
    == walking_of_first_newcomers(office, desk_of, p) + if is_new(office, p) { own } else { 0 }

  walks_both_ways(office, desk_of)
  weighted_by_rows(office, p, q => uncounted_walk(office, desk_of, p, q))
}

pub spec fn are_movers(office: Office, before: [Size], after: [Size], movers: [Size]) -> Bool {
  before.size == after.size == office.people.size
    and movers.all_distinct(p => p)
    and (every p in movers { p < before.size })
    and every p in 0..before.size { movers.has(p) == (before[p] != after[p]) }
}

// A row's saving is counted by the first of its two people, unless that one stays put.
spec fn counter(row: Visits, before: [Size], after: [Size]) -> Int {
  first = min(row.from, row.to)
  if before.get(first) != after.get(first) { first } else { max(row.from, row.to) }
}

spec fn row_saving(office: Office, before: [Size], after: [Size], row: Visits) -> Int {
  row.trips * (
    walk_between(office, before, row.from, row.to) - walk_between(office, after, row.from, row.to)
  )
}

spec fn saved_by(office: Office, before: [Size], after: [Size], movers: [Size]) -> Int {
  opaque

  office.visits.sum(row => if movers.has(counter(row, before, after)) {
    row_saving(office, before, after, row)
  } else {
    0
  })
}

spec fn walk_saved(office: Office, before: [Size], after: [Size], p: Int, q: Int) -> Int {
  if q < p and before.get(q) != after.get(q) {
    0
  } else {
    walk_between(office, before, p, q) - walk_between(office, after, p, q)
  }
}

proof fn first_and_last_saving(office: Office, before: [Size], after: [Size], movers: [Size]) {
  require are_movers(office, before, after, movers)
  claim saved_by(office, before, after, movers[..0]) == 0
  claim saved_by(office, before, after, movers)
    == all_walking(office, before) - all_walking(office, after)
}

proof fn one_more_mover(
  office: Office,
  before: [Size],
  after: [Size],
  movers: [Size],
  done: Int,
  p: Size,
) {
  require are_movers(office, before, after, movers), movers.get(done) == p
  claim saved_by(office, before, after, movers[..done + 1])
    == saved_by(office, before, after, movers[..done])
      + weighted(office.colleagues_of(p), q => walk_saved(office, before, after, p, q))

  walks_both_ways(office, before)
  weighted_by_rows(office, p, q => walk_saved(office, before, after, p, q))
  prove not movers[..done].has(p) and before[p] != after[p]
  prove every row in office.visits {
    share_of(row, p, q => walk_saved(office, before, after, p, q))
      == if counter(row, before, after) == p { row_saving(office, before, after, row) } else { 0 }
  }
}
