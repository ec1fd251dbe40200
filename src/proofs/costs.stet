// What `Costs` holds, and how a move changes it.
part of costs

pub spec fn are_hubs(office: Office, desk_of: [Size], hub_of: [u32]) -> Bool {
  are_desks(office, desk_of)
    and hub_of.size == desk_of.size
    and every person, hub in hub_of { hub == hub_of_person(office, desk_of, person) }
}

// The tile has the person's cost at each hub of the block that has a desk.
pub spec fn is_cost_tile(
  office: Office,
  desk_of: [Size],
  person: Int,
  block: Int,
  tile: Tile,
) -> Bool {
  every spur in office.distances.spurs {
    if spur.hub / lanes == block {
      tile[spur.hub % lanes] == hub_cost(office, desk_of, person, spur.hub)
    }
  }
}

spec fn is_cost_row(office: Office, desk_of: [Size], person: Int, row: [Tile]) -> Bool {
  row.size == office.distances.block_count
    and every block, tile in row { is_cost_tile(office, desk_of, person, block, tile) }
}

spec fn is_kept_right(
  office: Office,
  desk_of: [Size],
  kept_at: [u32?],
  kept: [Tile],
  person: Int,
) -> Bool {
  if 0 <= person < kept_at.size and kept_at[person] is some(row) {
    is_cost_row(office, desk_of, person, row_of(kept, office.distances.block_count, row))
  }
}

spec fn share_no_row(kept_at: [u32?]) -> Bool {
  every p, first in kept_at {
    every q, second in kept_at { p == q or first is none or first != second }
  }
}

pub spec fn standing_at(plan: Plan, desk: Int) -> Standing {
  person = plan.office.people.get(sitter_at(plan, desk)) else return :unsettled
  if person.is_fixed { :fixed } else if person.desk == desk { :settled } else { :unsettled }
}

pub proof fn swap_moves_sitters(before: Plan, after: Plan, a: Size, b: Size) {
  require is_swap(before, after, a, b)
  claim after.occupant[a] == before.occupant[b], after.occupant[b] == before.occupant[a]
  claim every desk in 0..after.occupant.size {
    if desk == a or desk == b {
      standing_at(before, desk) is not :fixed and standing_at(after, desk) is not :fixed
    } else {
      after.occupant[desk] == before.occupant[desk]
    }
  }
}

pub spec fn number_of(sitter: u32?) -> Int {
  if sitter is some(person) { person } else { -1 }
}

pub spec fn is_seat(plan: Plan, desk: Int, seat: Seat) -> Bool {
  person = sitter_at(plan, desk)
  number_of(seat.person) == person
    and seat.standing == standing_at(plan, desk)
    and seat.hub == plan.office.distances.hub_at(desk)
    and seat.spur == plan.office.distances.spur_at(desk)
    and seat.trips == trips_of(plan.office, person)
    and seat.cost == desk_cost(plan.office, plan.desk_of, person, desk)
}

// Only the seat's cost has changed, and if it was right before a move, it's right afterward.
spec fn follows_move(
  plan: Plan,
  before: [Size],
  after: [Size],
  desk: Int,
  was: Seat,
  now: Seat,
) -> Bool {
  (office, person) = (plan.office, sitter_at(plan, desk))
  now == Seat { ..was, cost: now.cost }
    and if was.hub == office.distances.hub_at(desk)
        and was.cost == desk_cost(office, before, person, desk) {
          now.cost == desk_cost(office, after, person, desk)
        }
}

pub spec fn works_with(colleagues: [Colleague], person: Int) -> Bool {
  any colleague in colleagues { colleague.person == person }
}

// What a person's list says of their trips with someone else is what that one's says.
pub proof fn trips_seen_from(office: Office, person: Int, other: Int) {
  require 0 <= person < office.people.size, other < office.people.size

  spec trips = trips_with(office.colleagues_of(other), person)
  claim works_with(office.colleagues_of(person), other) or trips == 0
  claim every c in office.colleagues_of(person) {
    if c.person == other { trips == c.trips }
  }

  if other >= 0 { trips_both_ways(office, person, other) }
}

proof fn cost_after_move(
  office: Office,
  before: [Size],
  person: Int,
  to: Size,
  other: Int,
  hub: Int,
) {
  require 0 <= person < before.size

  spec change = office.distances.apart(office.distances.hub_at(to), hub)
    - office.distances.apart(hub_of_person(office, before, person), hub)
  claim hub_cost(office, before.with_item_at(person, to), other, hub)
    == hub_cost(office, before, other, hub)
      + trips_with(office.colleagues_of(other), person) * change

  weighted_alone(office.colleagues_of(other), person, change)
}

// Each of someone's costs changes by their trips with the mover, times how much further that is.
spec fn costs_shift(office: Office, move: Move, person: Int, trips: Int) -> Bool {
  every spur in office.distances.spurs {
    (was, now) = (
      hub_cost(office, move.before, person, spur.hub),
      hub_cost(office, move.after, person, spur.hub),
    )
    0 <= was <= max_length
      and 0 <= now <= max_length
      and now == was + trips * further(office.distances, move, spur.hub)
  }
}

pub spec fn further(distances: Distances, move: Move, hub: Int) -> Int {
  distances.apart(move.to, hub) - distances.apart(move.from, hub)
}

pub spec fn shifts_costs(office: Office, move: Move) -> Bool {
  colleagues = office.colleagues_of(move.person)
  move.person < office.people.size
    and max(move.from, move.to) < office.distances.block_count * lanes
    and are_desks(office, move.after)
    and has_no_repeats(colleagues)
    and (every c in colleagues { costs_shift(office, move, c.person, c.trips) })
    and every other in 0..office.people.size {
      if move.from == move.to or not works_with(colleagues, other) {
        costs_shift(office, move, other, 0)
      }
    }
}

pub spec fn goes_to(office: Office, move: Move, desk: Size) -> Bool {
  are_desks(office, move.before)
    and move.person < move.before.size
    and desk < office.desks.size
    and move.after == move.before.with_item_at(move.person, desk)
    and move.from == hub_of_person(office, move.before, move.person)
    and move.to == office.distances.hub_at(desk)
}

pub proof fn move_shifts_costs(office: Office, move: Move, desk: Size) {
  require goes_to(office, move, desk)
  claim shifts_costs(office, move)

  colleagues = office.colleagues_of(move.person)
  prove every c in colleagues { costs_shift(office, move, c.person, c.trips) } by {
    move_shifts_one(office, move, desk, c.person)
    trips_seen_from(office, move.person, c.person)
  }

  prove every other in 0..office.people.size {
    if move.from == move.to or not works_with(colleagues, other) {
      costs_shift(office, move, other, 0)
    }
  } by {
    trips_seen_from(office, move.person, other)
  }
}

pub proof fn move_shifts_one(office: Office, move: Move, desk: Size, other: Int) {
  require goes_to(office, move, desk), 0 <= other < office.people.size

  spec trips = trips_with(office.colleagues_of(other), move.person)
  claim costs_shift(office, move, other, trips)

  hub_costs_fit(office, move.before, other)
  hub_costs_fit(office, move.after, other)
  prove every spur in office.distances.spurs {
    hub_cost(office, move.after, other, spur.hub)
      == hub_cost(office, move.before, other, spur.hub)
        + trips * further(office.distances, move, spur.hub)
  } by {
    cost_after_move(office, move.before, move.person, desk, other, spur.hub)
  }
}

spec fn are_changes(distances: Distances, move: Move, changes: [Tile]) -> Bool {
  changes.size == distances.block_count and every block, tile in changes {
    every k in 0..lanes { tile[k] == further(distances, move, block * lanes + k) }
  }
}

proof fn shifted_row_is_right(
  office: Office,
  move: Move,
  person: Int,
  trips: Int,
  changes: [Tile],
  was: [Tile],
  now: [Tile],
) {
  require costs_shift(office, move, person, trips), are_changes(office.distances, move, changes)
  require is_cost_row(office, move.before, person, was), now.size == was.size
  require every n, sums in now { is_with_multiple(sums, was[n], trips, changes[n]) }
  claim is_cost_row(office, move.after, person, now)
}

pub proof fn hub_costs_fit(office: Office, desk_of: [Size], person: Int) {
  require are_desks(office, desk_of), person < office.people.size
  claim every desk in 0..office.desks.size {
    0 <= hub_cost(office, desk_of, person, office.distances.spurs[desk].hub) <= max_length
  } by {
    cost_fits(office, desk_of, person, desk)
  }
}

pub spec fn whole_walk(office: Office, desk_of: [Size], colleagues: [Colleague], desk: Int) -> Int {
  weighted(colleagues, q => office.distances.walk(desk_of.get(q) else 0, desk))
}

// The spurs at the colleagues' ends, which a cost leaves out.
spec fn far_spurs(office: Office, desk_of: [Size], colleagues: [Colleague]) -> Int {
  weighted(colleagues, q => office.distances.spur_at(desk_of.get(q) else 0))
}

// The way out along a desk's spur and back, for any colleague who sits there.
spec fn own_spurs(office: Office, desk_of: [Size], colleagues: [Colleague], desk: Int) -> Int {
  colleagues.sum(c => if (desk_of.get(c.person) else 0) == desk {
    2 * (c.trips * office.distances.spur_at(desk))
  } else {
    0
  })
}

proof fn walk_in_parts(office: Office, desk_of: [Size], colleagues: [Colleague], desk: Int) {
  claim whole_walk(office, desk_of, colleagues, desk) + own_spurs(office, desk_of, colleagues, desk)
    == weighted(colleagues, q => reach(office, desk_of, q, desk))
      + far_spurs(office, desk_of, colleagues)
}

proof fn far_spurs_fit(office: Office, desk_of: [Size], person: Int) {
  require are_desks(office, desk_of), 0 <= person < office.people.size
  claim 0 <= far_spurs(office, desk_of, office.colleagues_of(person)) <= max_length

  prove every c in office.colleagues_of(person) {
    office.distances.spur_at(desk_of[c.person]) <= office.distances.longest
  } by {
    reaches_are_short(office, desk_of, person, desk_of[c.person])
  }

  weighted_fits(office, person, q => office.distances.spur_at(desk_of.get(q) else 0))
}
