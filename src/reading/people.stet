// Reads people.csv: where everyone sits, what they need, and who is new, fixed or leaving.
part of reading

const people_csv = Layout {
  file: "people.csv",
  columns: [
    Column { heading: "person" },
    Column { heading: "desk" },
    Column { heading: "needs", ignores_marks: true },
    Column { heading: "fixed" },
    Column { heading: "leaving", is_optional: true },
  ],
}

// What one row says.
type Entry = person(Person) | leaver(Leaver)

// The rows of people.csv. `positions` has each row's place in `people`, or none for a leaver's.
type Roster { people: List<Person> = [], leavers: List<Leaver> = [], positions: List<u32?> = [] }

spec fn Roster.names(self) -> [Text] { names_of(@people, @leavers) }

fn read_people(text: Str, desk_names: Names, edit names: Names) -> Roster {
  claim if succeeds { have_own_desks(result.people, desk_names.positions.size) }
  claim if succeeds { print_differently(names_of(result.people, result.leavers)) }

  var roster = Roster {}, owners = List<Size?>.filled(desk_names.positions.size, none)
  roster.people.reserve(likely_rows(text))
  names.reserve(likely_rows(text))
  each_row(people_csv, text, (cells, _) => {
    invariant have_own_desks(roster.people, owners.size), print_differently(roster.names())
    invariant every listed in roster.names() { names.positions.keys().has(listed) }
    invariant every person in roster.people {
      if person.desk is some(taken) { owners[taken] is not none }
    }

    names.add(cells[0])
    desk = take_desk(edit owners, cells[1], desk_names, names)
    entry = to_entry(cells, desk)
    spec known = roster.names()
    spec at = if entry is :leaver(_) { known.size } else { roster.people.size }
    roster.add(entry)
    proof one_more_name(names.positions.keys(), known, at, roster.names())
  })

  roster
}

// Gives the desk that's named, if any, to the last person in `names`, and returns it. `owners` has
// the row of whoever has each desk so far.
fn take_desk(edit owners: [Size?], cell: Str, desk_names: Names, names: Names) -> Size? {
  if cell.is_empty() { return none }
  desk = desk_names.find(cell)
  if owners[desk] is some(owner) {
    fail BadInput { message: "{names.positions.keys()[owner]} already sits at {cell}" }
  }

  owners[desk] = names.positions.size - 1
  desk
}

fn to_entry(cells: [Str; 5], desk: Size?) -> Entry {
  [name, _, needs, fixed, leaving] = cells
  (is_fixed, is_leaving) = (yes_or_no("fixed", fixed), yes_or_no("leaving", leaving))
  if is_leaving {
    cleared = desk else fail BadInput { message: "{name} has no desk, so can't be leaving" }
    return :leaver(Leaver { name, desk: cleared })
  }

  if is_fixed and desk is none {
    fail BadInput { message: "{name} has no desk, so can't be fixed" }
  }

  :person(Person { name, desk, needs: labels(needs), is_fixed })
}

fn Roster.add(edit self, take entry: Entry) {
  match take entry {
    :person(person) => {
      @positions.push(u32(@people.size))
      @people.push(person)
    }
    :leaver(leaver) => {
      @positions.push(none)
      @leavers.push(leaver)
    }
  }
}

// Drops the trips to and from leavers. The rest then give places in `people`, instead of rows.
fn Roster.without_leavers(self, take visits: List<List<Visits>>) -> List<List<Visits>> {
  if @leavers.is_empty() { return visits }
  visits.map(batch => batch.filter_map(row => {
    Visits { from: try @positions[row.from], to: try @positions[row.to], trips: row.trips }
  }))
}
