// The plain way to add up walking, in tenths of a metre. It shares nothing with the vector code,
// whose predictions it checks.
import ./office { Colleague, Office }

// Returns how far everyone walks in all, if person p sits at `desk_of[p]`.
pub fn total(office: Office, desk_of: [Size]) -> Int {
  var walked = 0
  for person, colleagues in office.colleagues {
    for colleague in colleagues {
      if colleague.person < person { continue }  // The pair has been counted.
      walked += Int(colleague.trips) * office.distances[desk_of[person]][desk_of[colleague.person]]
    }
  }

  walked
}

// Returns `total(before) - total(after)`, visiting only the pairs in which someone moved.
pub fn saved(office: Office, before: [Size], after: [Size]) -> Int {
  var saving = 0
  for person, colleagues in office.colleagues {
    if before[person] == after[person] { continue }
    for Colleague { person: other, trips } in colleagues {
      // The pair has been counted.
      if other < person and before[other] != after[other] { continue }
      was = office.distances[before[person]][before[other]]
      now = office.distances[after[person]][after[other]]
      saving += Int(trips) * (was - now)
    }
  }

  saving
}
