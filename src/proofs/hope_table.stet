// What a hope is, why it fits in 32 bits and is at least any gain, and how a move changes it.
part of hope_table

spec fn least_cost(
  office: Office,
  nearest: Nearest,
  desk_of: [Size],
  colleagues: [Colleague],
  block: Int,
) -> Int {
  weighted(colleagues, q => nearest.walk(hub_of_person(office, desk_of, q), block))
}

pub spec fn exact_hope(
  office: Office,
  nearest: Nearest,
  desk_of: [Size],
  person: Int,
  desk: Int,
  block: Int,
) -> Int {
  opaque

  desk_cost(office, desk_of, person, desk)
    - least_cost(office, nearest, desk_of, office.colleagues_of(person), block)
}

spec fn is_hope_tile(
  office: Office,
  nearest: Nearest,
  desk_of: [Size],
  person: Int,
  desk: Int,
  n: Int,
  tile: Tile,
) -> Bool {
  every k in 0..lanes {
    tile[k] == exact_hope(office, nearest, desk_of, person, desk, n * lanes + k)
  }
}

// The hopes of the desk's occupant, if everyone else sits at `desk_of`.
spec fn is_hope_row(plan: Plan, nearest: Nearest, desk_of: [Size], desk: Int, row: [Tile]) -> Bool {
  row.size == nearest.width and every n, tile in row {
    is_hope_tile(plan.office, nearest, desk_of, sitter_at(plan, desk), desk, n, tile)
  }
}

spec fn are_other_rows(
  plan: Plan,
  nearest: Nearest,
  desk_of: [Size],
  a: Int,
  b: Int,
  by_desk: [Tile],
) -> Bool {
  every desk in 0..plan.occupant.size {
    if can_swap(plan, desk) and desk != a and desk != b {
      is_hope_row(plan, nearest, desk_of, desk, row_of(by_desk, nearest.width, desk))
    }
  }
}

// The desk's occupant has the same costs and hopes in both seatings.
pub spec fn is_unmoved(
  plan: Plan,
  nearest: Nearest,
  before: [Size],
  after: [Size],
  desk: Int,
) -> Bool {
  (office, person) = (plan.office, sitter_at(plan, desk))
  (every spur in office.distances.spurs {
    hub_cost(office, after, person, spur.hub) == hub_cost(office, before, person, spur.hub)
  })
    and every block in 0..nearest.width * lanes {
      exact_hope(office, nearest, after, person, desk, block)
        == exact_hope(office, nearest, before, person, desk, block)
    }
}

pub spec fn are_changed(
  plan: Plan,
  nearest: Nearest,
  before: [Size],
  after: [Size],
  changed: [Size],
) -> Bool {
  (every desk in changed { can_swap(plan, desk) }) and every desk in 0..plan.occupant.size {
    if can_swap(plan, desk) {
      changed.has(desk) or is_unmoved(plan, nearest, before, after, desk)
    }
  }
}

proof fn hopes_fit(office: Office, nearest: Nearest, desk_of: [Size], person: Int, desk: Int) {
  require identical(nearest.distances, office.distances),
    are_desks(office, desk_of),
    person < office.people.size,
    0 <= desk < office.desks.size
  claim 0 <= desk_cost(office, desk_of, person, desk) <= max_length
  claim every block in 0..nearest.width * lanes {
    0 <= least_cost(office, nearest, desk_of, office.colleagues_of(person), block) <= max_length
      and -max_length <= exact_hope(office, nearest, desk_of, person, desk, block) <= max_length
  } by {
    weighted_fits(office, person, q => nearest.walk(hub_of_person(office, desk_of, q), block))
  }

  cost_fits(office, desk_of, person, desk)
}

// How much longer a desk's spur is than the shortest at its hub. Hopes leave that out.
pub spec fn HopeTable.detour(self, desk: Int) -> Int {
  distances = @plan.office.distances
  distances.spur_at(desk) - lane_at(@nearest.shortest_spurs, distances.hub_at(desk))
}

pub proof fn hope_covers_gain(table: HopeTable, from: Int, to: Int) {
  spec plan = table.plan

  require 0 <= from < plan.occupant.size, 0 <= to < plan.occupant.size

  spec trips = trips_of(plan.office, sitter_at(plan, from))
  spec hope = table.hope(from, block_of(plan, to))
  claim -max_length
    <= exact_gain(plan, from, to)
    <= hope - trips * table.detour(to)
    <= hope
    <= max_length
  claim if trips == 0 { hope == 0 }

  (office, person, block, detour) =
    (plan.office, sitter_at(plan, from), block_of(plan, to), table.detour(to))
  colleagues = office.colleagues_of(person)
  hopes_fit(office, table.nearest, plan.desk_of, person, from)
  cost_fits(office, plan.desk_of, person, to)
  cost_by_colleagues(office, plan.desk_of, person, to)
  cost_by_colleagues(office, plan.desk_of, person, from)
  prove detour >= 0
  prove every c in colleagues {
    c.trips * table.nearest.walk(hub_of_person(office, plan.desk_of, c.person), block)
        + c.trips * detour
      <= c.trips * reach(office, plan.desk_of, c.person, to)
  } by {
    mul_monotonic(
      table.nearest.walk(hub_of_person(office, plan.desk_of, c.person), block) + detour,
      reach(office, plan.desk_of, c.person, to),
      c.trips,
    )
  }

  sum_scaled(colleagues, detour, c => c.trips, c => c.trips * detour)
  prove least_cost(office, table.nearest, plan.desk_of, colleagues, block)
      + colleagues.sum(c => c.trips * detour)
    <= weighted(colleagues, q => reach(office, plan.desk_of, q, to))
  prove every c in colleagues { c.trips <= trips }
}

// A hope still covers a gain if p's trips with one colleague are left out of both.
pub proof fn hope_covers_gain_without(table: HopeTable, p: Size, q: Size, to: Size) {
  spec (plan, office) = (table.plan, table.plan.office)

  require p < plan.desk_of.size, to < plan.occupant.size

  spec (colleagues, block) = (office.colleagues_of(p), block_of(plan, to))
  claim exact_gain(plan, plan.desk_of[p], to) + trips_with(colleagues, q) * slack(table, q, to)
    <= table.hope(plan.desk_of[p], block)

  cost_by_colleagues(office, plan.desk_of, p, to)
  weighted_alone(colleagues, q, slack(table, q, to))
  prove every c in colleagues { slack(table, c.person, to) >= 0 }
  prove least_cost(office, table.nearest, plan.desk_of, colleagues, block)
      + colleagues.sum(c => if c.person == q { c.trips * slack(table, q, to) } else { 0 })
    <= weighted(colleagues, other => reach(office, plan.desk_of, other, to))
}

// How much further a desk is from person q than a hope supposes.
spec fn slack(table: HopeTable, q: Int, desk: Int) -> Int {
  plan = table.plan
  reach(plan.office, plan.desk_of, q, desk)
    - table.nearest.walk(hub_of_person(plan.office, plan.desk_of, q), block_of(plan, desk))
}

spec fn hope_per_trip(nearest: Nearest, move: Move, hub: Int, block: Int) -> Int {
  nearest.walk(move.from, block)
    - nearest.walk(move.to, block)
    + further(nearest.distances, move, hub)
}

proof fn move_shifts_hopes(
  office: Office,
  nearest: Nearest,
  move: Move,
  to: Size,
  person: Int,
  desk: Int,
) {
  require identical(nearest.distances, office.distances),
    goes_to(office, move, to),
    0 <= person < office.people.size,
    0 <= desk < office.desks.size

  spec trips = trips_with(office.colleagues_of(person), move.person)
  claim every block in 0..nearest.width * lanes {
    (was, now) = (
      exact_hope(office, nearest, move.before, person, desk, block),
      exact_hope(office, nearest, move.after, person, desk, block),
    )
    fits(now)
      and fits(now - was)
      and now == was + trips * hope_per_trip(nearest, move, office.distances.hub_at(desk), block)
  } by {
    move_shifts_least_cost(office, nearest, move, to, office.colleagues_of(person), block)
  }

  costs.move_shifts_one(office, move, to, person)
  hopes_fit(office, nearest, move.before, person, desk)
  hopes_fit(office, nearest, move.after, person, desk)
}

proof fn move_shifts_least_cost(
  office: Office,
  nearest: Nearest,
  move: Move,
  to: Size,
  colleagues: [Colleague],
  block: Int,
) {
  require goes_to(office, move, to)

  spec change = nearest.walk(move.to, block) - nearest.walk(move.from, block)
  claim least_cost(office, nearest, move.after, colleagues, block)
    == least_cost(office, nearest, move.before, colleagues, block)
      + trips_with(colleagues, move.person) * change

  weighted_alone(colleagues, move.person, change)
}

proof fn others_are_unmoved(plan: Plan, nearest: Nearest, move: Move, to: Size) {
  require identical(nearest.distances, plan.office.distances),
    goes_to(plan.office, move, to),
    shifts_costs(plan.office, move)

  spec is_within_place = plan.office.distances.apart(move.from, move.to) == 0 and every block: Int {
    nearest.walk(move.from, block) == nearest.walk(move.to, block)
  }

  claim every desk in 0..plan.occupant.size {
    if is_within_place
        or not works_with(plan.office.colleagues_of(move.person), sitter_at(plan, desk)) {
      is_unmoved(plan, nearest, move.before, move.after, desk)
    }
  } by {
    trips_seen_from(plan.office, move.person, sitter_at(plan, desk))
    if sitter_at(plan, desk) >= 0 {
      move_shifts_hopes(plan.office, nearest, move, to, sitter_at(plan, desk), desk)
      costs.move_shifts_one(plan.office, move, to, sitter_at(plan, desk))
    }
  }

  prove every hub: Int {
    if is_within_place { further(plan.office.distances, move, hub) == 0 }
  } by {
    apart_by_way_of(plan.office.distances, move.from, move.to, hub)
    apart_by_way_of(plan.office.distances, move.to, move.from, hub)
  }
}
