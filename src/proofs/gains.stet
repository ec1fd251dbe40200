// What the vector code works with: costs and gains, in exact arithmetic. They fit in 32 bits, and
// they add up to a swap's true saving.
part of costs

pub spec fn are_desks(office: Office, desk_of: [Size]) -> Bool {
  desk_of.size == office.people.size and every desk in desk_of { desk < office.desks.size }
}

pub spec fn hub_of_person(office: Office, desk_of: [Size], person: Int) -> Int {
  office.distances.hub_at(desk_of.get(person) else 0)
}

// -1 stands for nobody, who has no colleagues and no trips.
pub spec fn sitter_at(plan: Plan, desk: Int) -> Int {
  if 0 <= desk < plan.occupant.size and plan.occupant[desk] is some(person) { person } else { -1 }
}

pub spec fn trips_of(office: Office, person: Int) -> Int { office.all_trips.get(person) else 0 }

pub spec fn hub_cost(office: Office, desk_of: [Size], person: Int, hub: Int) -> Int {
  opaque

  claim if person < 0 { result == 0 }

  cost_with(office, desk_of, office.colleagues_of(person), hub)
}

spec fn cost_with(office: Office, desk_of: [Size], colleagues: [Colleague], hub: Int) -> Int {
  weighted(colleagues, q => office.distances.apart(hub_of_person(office, desk_of, q), hub))
}

pub spec fn desk_cost(office: Office, desk_of: [Size], person: Int, desk: Int) -> Int {
  hub_cost(office, desk_of, person, office.distances.hub_at(desk))
    + trips_of(office, person) * office.distances.spur_at(desk)
}

// How much less the occupant of one desk would walk at another, if nobody else moved.
pub spec fn exact_gain(plan: Plan, from: Int, to: Int) -> Int {
  desk_cost(plan.office, plan.desk_of, sitter_at(plan, from), from)
    - desk_cost(plan.office, plan.desk_of, sitter_at(plan, from), to)
}

pub spec fn exact_overlap(plan: Plan, a: Int, b: Int) -> Int {
  distances = plan.office.distances
  2 * (
    trips_with(plan.office.colleagues_of(sitter_at(plan, a)), sitter_at(plan, b))
      * distances.apart(distances.hub_at(a), distances.hub_at(b))
  )
}

// The part of the walk from person q to a desk that a cost takes in.
pub spec fn reach(office: Office, desk_of: [Size], q: Int, desk: Int) -> Int {
  office.distances.apart(hub_of_person(office, desk_of, q), office.distances.hub_at(desk))
    + office.distances.spur_at(desk)
}

pub proof fn cost_by_colleagues(office: Office, desk_of: [Size], person: Int, desk: Int) {
  require person < office.people.size
  claim desk_cost(office, desk_of, person, desk)
    == weighted(office.colleagues_of(person), q => reach(office, desk_of, q, desk))

  spur = office.distances.spur_at(desk)
  sum_scaled(office.colleagues_of(person), spur, c => c.trips, c => c.trips * spur)
}

// Anyone who has a colleague is in an office with at least two desks.
pub proof fn reaches_are_short(office: Office, desk_of: [Size], person: Int, desk: Int) {
  require are_desks(office, desk_of), person < office.people.size, 0 <= desk < office.desks.size
  claim every c in office.colleagues_of(person) {
    0 <= reach(office, desk_of, c.person, desk) <= office.distances.longest
  } by {
    // They're two people, and an office has as many desks as people.
    prove person != c.person and office.desks.size >= 2
    other = if desk_of[c.person] != desk { Int(desk_of[c.person]) } else { Int(desk == 0) }
    prove office.distances.walk(other, desk) <= office.distances.longest
  }
}

pub proof fn weighted_fits(office: Office, person: Int, length: fn(Int) -> Int) {
  require person < office.people.size
  require every c in office.colleagues_of(person) {
    0 <= length(c.person) <= office.distances.longest
  }

  claim 0 <= weighted(office.colleagues_of(person), length) <= max_length

  (colleagues, longest) = (office.colleagues_of(person), office.distances.longest)
  sum_le(colleagues, c => c.trips * length(c.person), c => c.trips * longest)
}

// In any office that's accepted, wherever people sit, every cost and each of its parts is in range.
pub proof fn cost_fits(office: Office, desk_of: [Size], person: Int, desk: Int) {
  require are_desks(office, desk_of), person < office.people.size, 0 <= desk < office.desks.size
  claim 0
    <= hub_cost(office, desk_of, person, office.distances.hub_at(desk))
    <= desk_cost(office, desk_of, person, desk)
    <= max_length

  cost_by_colleagues(office, desk_of, person, desk)
  reaches_are_short(office, desk_of, person, desk)
  weighted_fits(office, person, q => reach(office, desk_of, q, desk))
}

pub proof fn saving_from_gains(plan: Plan, a: Size, b: Size) {
  require a != b, a < plan.occupant.size, b < plan.occupant.size
  claim true_saving(plan.office, plan.desk_of, a, b)
    == exact_gain(plan, a, b) + exact_gain(plan, b, a) - exact_overlap(plan, a, b)
  claim exact_overlap(plan, a, b) >= 0

  (p, q) = (sitter_at(plan, a), sitter_at(plan, b))
  saving_by_rows(plan, a, b)
  gain_by_rows(plan, a, b)
  gain_by_rows(plan, b, a)
  if p >= 0 and q >= 0 { trips_both_ways(plan.office, p, q) }
  prove trips_with(plan.office.colleagues_of(p), q)
    == trips_with(plan.office.colleagues_of(q), p)
    >= 0
}

// How much nearer a swap takes the occupant of `from` to person q.
spec fn nearer(plan: Plan, from: Int, to: Int, q: Int) -> Int {
  opaque

  if q == sitter_at(plan, to) { return 0 }
  reach(plan.office, plan.desk_of, q, from) - reach(plan.office, plan.desk_of, q, to)
}

spec fn row_gain(plan: Plan, from: Int, to: Int, row: Visits) -> Int {
  share_of(row, sitter_at(plan, from), q => nearer(plan, from, to, q))
}

proof fn saving_by_rows(plan: Plan, a: Size, b: Size) {
  require a != b, a < plan.occupant.size, b < plan.occupant.size

  spec rows = plan.office.visits
  claim true_saving(plan.office, plan.desk_of, a, b)
    == rows.sum(row => row_gain(plan, a, b, row)) + rows.sum(row => row_gain(plan, b, a, row))

  after = swapped(plan.desk_of, a, b)
  prove every row in rows {
    row.trips * walk_between(plan.office, plan.desk_of, row.from, row.to)
        - row.trips * walk_between(plan.office, after, row.from, row.to)
      == row_gain(plan, a, b, row) + row_gain(plan, b, a, row)
  } by {
    saving_in_row(plan, a, b, row)
  }
}

proof fn walk_from_table(office: Office, desk_of: [Size], p: Int, q: Int) {
  require are_desks(office, desk_of),
    0 <= p < desk_of.size,
    0 <= q < desk_of.size and desk_of[p] != desk_of[q]
  claim walk_between(office, desk_of, p, q) == office.distances.walk(desk_of[p], desk_of[q])
}

proof fn saving_in_row(plan: Plan, a: Size, b: Size, row: Visits) {
  require a != b,
    a < plan.occupant.size,
    b < plan.occupant.size,
    max(row.from, row.to) < plan.desk_of.size

  spec after = swapped(plan.desk_of, a, b)
  claim row.trips * walk_between(plan.office, plan.desk_of, row.from, row.to)
      - row.trips * walk_between(plan.office, after, row.from, row.to)
    == row_gain(plan, a, b, row) + row_gain(plan, b, a, row)

  walk_from_table(plan.office, plan.desk_of, row.from, row.to)
  walk_from_table(plan.office, after, row.from, row.to)

  // It's shown for a single trip first, which keeps the products out of the cases.
  one = Visits { ..row, trips: 1 }
  closed = row_gain(plan, a, b, one) + row_gain(plan, b, a, one)
  prove walk_between(plan.office, plan.desk_of, row.from, row.to)
      - walk_between(plan.office, after, row.from, row.to)
    == closed
  prove row_gain(plan, a, b, row) == row.trips * row_gain(plan, a, b, one)
  prove row_gain(plan, b, a, row) == row.trips * row_gain(plan, b, a, one)
}

proof fn gain_by_rows(plan: Plan, from: Size, to: Size) {
  require from < plan.occupant.size, to < plan.occupant.size

  spec (office, distances) = (plan.office, plan.office.distances)
  spec (p, q) = (sitter_at(plan, from), sitter_at(plan, to))
  spec to_other = distances.apart(distances.hub_at(from), distances.hub_at(to))
    + distances.spur_at(from)
    - distances.spur_at(to)
  claim office.visits.sum(row => row_gain(plan, from, to, row))
    == exact_gain(plan, from, to) - trips_with(office.colleagues_of(p), q) * to_other

  if p >= 0 {
    weighted_by_rows(office, p, other => nearer(plan, from, to, other))
  }

  cost_by_colleagues(office, plan.desk_of, p, from)
  cost_by_colleagues(office, plan.desk_of, p, to)
  weighted_alone(office.colleagues_of(p), q, to_other)
  prove every c in office.colleagues_of(p) {
    c.trips * nearer(plan, from, to, c.person)
        + (if c.person == q { c.trips * to_other } else { 0 })
      == c.trips * reach(office, plan.desk_of, c.person, from)
        - c.trips * reach(office, plan.desk_of, c.person, to)
  }

  prove weighted(office.colleagues_of(p), other => nearer(plan, from, to, other))
      + office.colleagues_of(p).sum(c => if c.person == q { c.trips * to_other } else { 0 })
    == weighted(office.colleagues_of(p), other => reach(office, plan.desk_of, other, from))
      - weighted(office.colleagues_of(p), other => reach(office, plan.desk_of, other, to))
  prove office.visits.sum(row => row_gain(plan, from, to, row))
    == weighted(office.colleagues_of(p), other => nearer(plan, from, to, other))
}

// If p and q go to the empty desks x and y, each one's gain supposes that the other stays. This is
// what that leaves out, for each trip between them.
spec fn reunion(plan: Plan, p: Size, q: Size, x: Size, y: Size) -> Int {
  (office, desk_of) = (plan.office, plan.desk_of[..])
  reach(office, desk_of, q, x)
    + reach(office, desk_of, p, y)
    - office.distances.walk(x, y)
    - office.distances.apart(hub_of_person(office, desk_of, p), hub_of_person(office, desk_of, q))
}

spec fn is_pair_move(plan: Plan, p: Size, q: Size, x: Size, y: Size) -> Bool {
  p != q
    and x != y
    and max(p, q) < plan.desk_of.size
    and max(x, y) < plan.occupant.size
    and plan.occupant[x] is none
    and plan.occupant[y] is none
}

pub proof fn pair_saving_from_gains(plan: Plan, p: Size, q: Size, x: Size, y: Size) {
  require is_pair_move(plan, p, q, x, y)

  spec (a, b) = (plan.desk_of[p], plan.desk_of[q])
  spec after = plan.desk_of.with_item_at(p, x).with_item_at(q, y)
  spec bonus = reunion(plan, p, q, x, y)
  claim all_walking(plan.office, plan.desk_of) - all_walking(plan.office, after)
    == exact_gain(plan, a, x)
      + exact_gain(plan, b, y)
      + trips_with(plan.office.colleagues_of(p), q) * bonus

  rows = plan.office.visits
  prove every row in rows {
    row.trips * walk_between(plan.office, plan.desk_of, row.from, row.to)
        - row.trips * walk_between(plan.office, after, row.from, row.to)
      == row_gain(plan, a, x, row) + row_gain(plan, b, y, row) + row_bonus(p, q, bonus, row)
  } by {
    pair_saving_in_row(plan, p, q, x, y, row)
  }

  prove all_walking(plan.office, plan.desk_of) - all_walking(plan.office, after)
    == rows.sum(row => row_gain(plan, a, x, row))
      + rows.sum(row => row_gain(plan, b, y, row))
      + rows.sum(row => row_bonus(p, q, bonus, row))
  gain_by_rows(plan, a, x)
  gain_by_rows(plan, b, y)
  bonus_by_rows(plan.office, p, q, bonus)
}

spec fn row_bonus(p: Int, q: Int, bonus: Int, row: Visits) -> Int {
  share_of(row, p, other => if other == q { bonus } else { 0 })
}

proof fn bonus_by_rows(office: Office, p: Size, q: Size, bonus: Int) {
  require p < office.people.size
  claim office.visits.sum(row => row_bonus(p, q, bonus, row))
    == trips_with(office.colleagues_of(p), q) * bonus

  weighted_by_rows(office, p, other => if other == q { bonus } else { 0 })
  weighted_alone(office.colleagues_of(p), q, bonus)
}

proof fn pair_saving_in_row(plan: Plan, p: Size, q: Size, x: Size, y: Size, row: Visits) {
  require is_pair_move(plan, p, q, x, y), max(row.from, row.to) < plan.desk_of.size

  spec (a, b) = (plan.desk_of[p], plan.desk_of[q])
  spec after = plan.desk_of.with_item_at(p, x).with_item_at(q, y)
  spec bonus = reunion(plan, p, q, x, y)
  claim row.trips * walk_between(plan.office, plan.desk_of, row.from, row.to)
      - row.trips * walk_between(plan.office, after, row.from, row.to)
    == row_gain(plan, a, x, row) + row_gain(plan, b, y, row) + row_bonus(p, q, bonus, row)

  walk_from_table(plan.office, plan.desk_of, row.from, row.to)
  walk_from_table(plan.office, after, row.from, row.to)

  one = Visits { ..row, trips: 1 }
  prove walk_between(plan.office, plan.desk_of, row.from, row.to)
      - walk_between(plan.office, after, row.from, row.to)
    == row_gain(plan, a, x, one) + row_gain(plan, b, y, one) + row_bonus(p, q, bonus, one)
  prove row_gain(plan, a, x, row) == row.trips * row_gain(plan, a, x, one)
  prove row_gain(plan, b, y, row) == row.trips * row_gain(plan, b, y, one)
  prove row_bonus(p, q, bonus, row) == row.trips * row_bonus(p, q, bonus, one)
}

// Each of the two people gains or loses at most `max_length`.
pub proof fn saving_fits(plan: Plan, a: Size, b: Size) {
  require a != b, a < plan.occupant.size, b < plan.occupant.size
  claim -2 * max_length <= true_saving(plan.office, plan.desk_of, a, b) <= 2 * max_length

  saving_by_rows(plan, a, b)
  own_saving_fits(plan, a, b)
  own_saving_fits(plan, b, a)
}

proof fn own_saving_fits(plan: Plan, from: Size, to: Size) {
  require from < plan.occupant.size, to < plan.occupant.size
  claim -max_length <= plan.office.visits.sum(row => row_gain(plan, from, to, row)) <= max_length

  p = sitter_at(plan, from)
  if p < 0 { return }
  weighted_by_rows(plan.office, p, q => nearer(plan, from, to, q))
  reaches_are_short(plan.office, plan.desk_of, p, to)
  weighted_fits(plan.office, p, q => max(nearer(plan, from, to, q), 0))
  weighted_fits(plan.office, p, q => max(-nearer(plan, from, to, q), 0))
  prove weighted(plan.office.colleagues_of(p), q => nearer(plan, from, to, q))
    == weighted(plan.office.colleagues_of(p), q => max(nearer(plan, from, to, q), 0))
      - weighted(plan.office.colleagues_of(p), q => max(-nearer(plan, from, to, q), 0))
}

// Between two desks that are off the same place, only the spurs count.
pub proof fn saving_within_place(plan: Plan, a: Size, b: Size) {
  spec (office, distances) = (plan.office, plan.office.distances)

  require a != b, max(a, b) < plan.occupant.size
  require distances.apart(distances.hub_at(a), distances.hub_at(b)) == 0

  claim true_saving(office, plan.desk_of, a, b)
    == (trips_of(office, sitter_at(plan, a)) - trips_of(office, sitter_at(plan, b)))
      * (distances.spur_at(a) - distances.spur_at(b))

  saving_from_gains(plan, a, b)
  cost_within_place(
    office,
    plan.desk_of,
    sitter_at(plan, a),
    distances.hub_at(a),
    distances.hub_at(b),
  )
  cost_within_place(
    office,
    plan.desk_of,
    sitter_at(plan, b),
    distances.hub_at(a),
    distances.hub_at(b),
  )
}

proof fn cost_within_place(office: Office, desk_of: [Size], person: Int, a: Int, b: Int) {
  require office.distances.apart(a, b) == 0
  claim hub_cost(office, desk_of, person, a) == hub_cost(office, desk_of, person, b)

  prove every hub: Int {
    office.distances.apart(hub, a) == office.distances.apart(hub, b)
  } by {
    distances.apart_by_way_of(office.distances, hub, a, b)
    distances.apart_by_way_of(office.distances, hub, b, a)
  }
}

pub proof fn idle_gains_nothing(plan: Plan, from: Int, to: Int) {
  spec person = sitter_at(plan, from)
  claim if trips_of(plan.office, person) == 0 {
    exact_gain(plan, from, to) == 0 and exact_overlap(plan, from, to) == 0
  }

  prove every c in plan.office.colleagues_of(person) { c.trips <= trips_of(plan.office, person) }
}
