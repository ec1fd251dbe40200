// The plain way to add up walking, in tenths of a metre. It shares nothing with the vector code,
// whose predictions it checks.
part proofs/walking

import ./floor_plan { shortest }
import ./office { Colleague, Office, Visits, share_of, weighted, weighted_by_rows }
import ./plan { Plan, swapped }

// What walking means, if person p sits at `desk_of[p]`: each row's trips, times the length of the
// shortest route between its two people's desks.
pub spec fn all_walking(office: Office, desk_of: [Size]) -> Int {
  opaque

  claim result >= 0

  office.visits.sum(row => row.trips * walk_between(office, desk_of, row.from, row.to))
}

// The part of that in the rows that name a newcomer.
pub spec fn newcomer_walking(office: Office, desk_of: [Size]) -> Int {
  opaque

  claim result >= 0

  office.visits.sum(row => if has_newcomer(office, row) {
    row.trips * walk_between(office, desk_of, row.from, row.to)
  } else {
    0
  })
}

// The part in the other rows, which is the same wherever the newcomers are.
pub spec fn staff_walking(office: Office, desk_of: [Size]) -> Int {
  opaque

  claim result >= 0

  office.visits.sum(row => if has_newcomer(office, row) {
    0
  } else {
    row.trips * walk_between(office, desk_of, row.from, row.to)
  })
}

spec fn has_newcomer(office: Office, row: Visits) -> Bool {
  is_new(office, row.from) or is_new(office, row.to)
}

spec fn is_new(office: Office, p: Int) -> Bool { office.people.get(p)?.desk is none }

pub spec fn walk_between(office: Office, desk_of: [Size], p: Int, q: Int) -> Int {
  shortest(office.distances.walkways, desk_of.get(p) else 0, desk_of.get(q) else 0)
}

pub spec fn true_saving(office: Office, desk_of: [Size], a: Size, b: Size) -> Int {
  opaque

  all_walking(office, desk_of) - all_walking(office, swapped(desk_of, a, b))
}

pub fn total(office: Office, desk_of: [Size]) -> Int {
  claim result == all_walking(office, desk_of)

  var walked = 0
  for person in 0..office.people.size {
    invariant walked == walking_of_first(office, desk_of, person)

    colleagues = office.colleagues(person)
    for n, colleague in colleagues {
      invariant walked
        == walking_of_first(office, desk_of, person)
          + weighted(colleagues[..n], q => later_walk(office, desk_of, person, q))

      if colleague.person < person { continue }  // The pair has been counted.
      walked += Int(colleague.trips)
        * office.distances.between(desk_of[person], desk_of[colleague.person])
    }

    proof one_more_walker(office, desk_of, person)
  }

  walked
}

pub fn of_newcomers(office: Office, desk_of: [Size]) -> Int {
  claim result == newcomer_walking(office, desk_of)
  claim staff_walking(office, desk_of) == all_walking(office, desk_of) - result

  var walked = 0
  for person, who in office.people {
    invariant walked == walking_of_first_newcomers(office, desk_of, person)

    proof one_more_newcomer(office, desk_of, person)
    if not who.is_new() { continue }
    colleagues = office.colleagues(person)
    for n, Colleague { person: other, trips } in colleagues {
      invariant walked
        == walking_of_first_newcomers(office, desk_of, person)
          + weighted(colleagues[..n], q => uncounted_walk(office, desk_of, person, q))

      // The pair has been counted.
      if other < person and office.people[other].is_new() { continue }
      walked += Int(trips) * office.distances.between(desk_of[person], desk_of[other])
    }
  }

  walked
}

// Returns how much less everyone would walk if each person p went from `before[p]` to `after[p]`,
// which `new_desk(p)` gives. `movers` lists, once each, those for whom the two differ.
pub inline fn saved(
  office: Office,
  before: [Size],
  after: ProofOnly<List<Size>>,
  movers: [Size],
  new_desk: fn(Size) -> Size,
) -> Int {
  proved require are_movers(office, before, after, movers)
  proved require every p in 0..office.people.size {
    if new_desk(p) returns desk { desk == after[p] }
  }

  claim result == all_walking(office, before) - all_walking(office, after)

  var saving = 0
  proof first_and_last_saving(office, before, after, movers)
  for done, person in movers {
    invariant saving == saved_by(office, before, after, movers[..done])

    colleagues = office.colleagues(person)
    for n, Colleague { person: other, trips } in colleagues {
      invariant saving
        == saved_by(office, before, after, movers[..done])
          + weighted(colleagues[..n], q => walk_saved(office, before, after, person, q))

      // The pair has been counted.
      if other < person and before[other] != new_desk(other) { continue }
      was = office.distances.between(before[person], before[other])
      now = office.distances.between(new_desk(person), new_desk(other))
      saving += Int(trips) * (was - now)
    }

    proof one_more_mover(office, before, after, movers, done, person)
  }

  saving
}

// The same, between two whole plans.
pub fn saved_between(office: Office, before: [Size], after: [Size]) -> Int {
  require before.size == office.people.size, after.size == office.people.size
  claim result == all_walking(office, before) - all_walking(office, after)

  var movers = List<Size>()
  for person, desk in before {
    invariant movers.all_distinct(p => p), every p in movers { p < person }

    if after[person] != desk { movers.push(person) }
  }

  saved(office, before, proof_only(after), movers, person => after[person])
}

// The same, if the occupants of two desks swapped.
pub fn saved_by_swap(plan: Plan, a: Size, b: Size) -> Int {
  require a != b, a < plan.occupant.size, b < plan.occupant.size
  claim result == true_saving(plan.office, plan.desk_of, a, b)

  var movers = List<Size>()
  for desk in [a, b] {
    if plan.occupant[desk] is some(person) { movers.push(person) }
  }

  saved(plan.office, plan.desk_of, proof_only(swapped(plan.desk_of, a, b)), movers, person => {
    desk = plan.desk_of[person]
    if desk == a { b } else if desk == b { a } else { desk }
  })
}
