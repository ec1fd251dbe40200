// Reads people.csv: where everyone sits, what they need, and who is new, fixed or leaving.
part of reading

// The rows of people.csv. `positions` has each row's place in `people`, or none for a leaver's.
type Roster { people: List<Person>, leavers: List<Leaver>, positions: List<u32?> }

const people_csv = Layout {
  file: "people.csv",
  columns: [
    Column { heading: "person" },
    Column { heading: "desk" },
    Column { heading: "needs", ignores_marks: true },
    Column { heading: "fixed" },
    Column { heading: "leaving", is_optional: true },
  ],
}

fn read_people(text: Str, desk_names: Names, edit names: Names) -> Roster {
  claim if succeeds { have_own_desks(result.people, desk_names.positions.size) }
  claim if succeeds { print_differently(names_of(result.people, result.leavers)) }

  var people = List<Person>(), leavers = List<Leaver>(), positions = List<u32?>()
  var owners = List<Size?>.filled(desk_names.positions.size, none)  // By desk: a row.
  people.reserve(likely_rows(text))
  names.reserve(likely_rows(text))
  each_row(people_csv, text, (cells, _) => {
    invariant have_own_desks(people, owners.size), print_differently(names_of(people, leavers))
    invariant every listed in names_of(people, leavers) { names.positions.keys().has(listed) }
    invariant every person in people {
      if person.desk is some(taken) { owners[taken] is not none }
    }

    name = cells[0]
    names.add(name)
    spec known = names_of(people, leavers)
    desk: Size? = if cells[1].is_empty() { none } else { desk_names.find(cells[1]) }
    if desk is some(taken) and replace(edit owners[taken], positions.size) is some(owner) {
      fail BadInput { message: "{names.positions.keys()[owner]} already sits at {cells[1]}" }
    }

    (is_fixed, is_leaving) = (yes_or_no("fixed", cells[3]), yes_or_no("leaving", cells[4]))
    if is_leaving {
      cleared = desk else fail BadInput { message: "{name} has no desk, so can't be leaving" }
      positions.push(none)
      leavers.push(Leaver { name, desk: cleared })
    } else if is_fixed and desk is none {
      fail BadInput { message: "{name} has no desk, so can't be fixed" }
    } else {
      positions.push(u32(people.size))
      people.push(Person { name, desk, needs: labels(cells[2]), is_fixed })
    }

    spec at = if is_leaving { known.size } else { people.size - 1 }
    proof one_more_name(names.positions.keys(), known, at, names_of(people, leavers))
  })

  Roster { people, leavers, positions }
}

// Drops the trips to and from leavers. The rest then give places in `people`, instead of rows.
fn Roster.without_leavers(self, take visits: List<List<Visits>>) -> List<List<Visits>> {
  if @leavers.is_empty() { return visits }
  visits.map(batch => batch.filter_map(row => {
    Visits { from: try @positions[row.from], to: try @positions[row.to], trips: row.trips }
  }))
}
