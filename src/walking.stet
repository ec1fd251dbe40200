// The plain way to add up walking, in tenths of a metre. It shares nothing with the vector code,
// whose predictions it checks.
import ./office { Colleague, Office }
import ./plan { Plan }

// Returns how far everyone walks in all, if person p sits at `desk_of[p]`.
pub fn total(office: Office, desk_of: [Size]) -> Int {
  var walked = 0
  for person in 0..office.people.size {
    for colleague in office.colleagues(person) {
      if colleague.person < person { continue }  // The pair has been counted.
      walked += Int(colleague.trips)
        * office.distances.between(desk_of[person], desk_of[colleague.person])
    }
  }

  walked
}

// Returns how much less everyone would walk if each person p went from `before[p]` to `after(p)`.
// `movers` lists, once each, those for whom the two differ.
pub fn saved(office: Office, before: [Size], movers: [Size], after: fn(Size) -> Size) -> Int {
  var saving = 0
  for person in movers {
    for Colleague { person: other, trips } in office.colleagues(person) {
      // The pair has been counted.
      if other < person and before[other] != after(other) { continue }
      was = office.distances.between(before[person], before[other])
      now = office.distances.between(after(person), after(other))
      saving += Int(trips) * (was - now)
    }
  }

  saving
}

// The same, between two whole plans.
pub fn saved_between(office: Office, before: [Size], after: [Size]) -> Int {
  var movers = List<Size>()
  for person, desk in before {
    if after[person] != desk { movers.push(person) }
  }

  saved(office, before, movers, person => after[person])
}

// The same, if the occupants of two desks swapped.
pub fn saved_by_swap(plan: Plan, a: Size, b: Size) -> Int {
  movers = [a, b].filter_map(desk => plan.occupant[desk])
  saved(plan.office, plan.desk_of, movers, person => {
    desk = plan.desk_of[person]
    if desk == a { b } else if desk == b { a } else { desk }
  })
}
