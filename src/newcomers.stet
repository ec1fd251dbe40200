// Gives the newcomers desks for the search to start from.
import ./office { Office }

// Returns the staff at their first desks, and the newcomers at empty, open ones. Whoever has most
// trips with those already seated chooses next, which keeps a new team together.
pub fn pencil_in(office: Office) -> List<Size> {
  claim if office.first_desks() is some(first_desks) { result == first_desks }

  if office.first_desks() is some(first_desks) { return first_desks }
  var desk_of = office.people.map(person => person.desk)
  taken = Set.of(office.people.filter_map(person => person.desk))
  var empty = List
    .filled_by(office.desks.size, desk => Size(desk))
    .filter(desk => not taken.has(desk) and not office.desks[desk].is_closed)
  var waiting = List.filled_by(desk_of.size, p => Size(p)).filter(p => desk_of[p] is none)
  var trips_with_seated = List.filled(desk_of.size, 0)
  for p in waiting {
    trips_with_seated[p] =
      office.colleagues(p).sum(c => if desk_of[c.person] is none { 0 } else { Int(c.trips) })
  }

  while waiting.find_max_by(p => trips_with_seated[p]) is some(next) {
    person = waiting.remove(next)
    desk_of[person] = empty.remove(choose(office, desk_of, person, empty))
    for colleague in office.colleagues(person) {
      trips_with_seated[colleague.person] += colleague.trips
    }
  }

  desk_of.map(desk => desk else panic("nobody is waiting"))
}

// Returns the position of the empty desk that's nearest to the person's seated colleagues. It only
// leaves a need unmet if they all would.
fn choose(office: Office, desk_of: [Size?], person: Size, empty: [Size]) -> Size {
  seated = office.colleagues(person).filter_map(c => (try desk_of[c.person], Int(c.trips)))
  empty.find_min_by(desk => {
    walk = seated.sum(((theirs, trips)) => trips * office.distances.between(theirs, desk))
    (not office.may_sit(person, desk), walk)
  }) else panic("there are at least as many open desks as people")
}
