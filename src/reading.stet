// Reads an office from the text of its four CSV files.
part proofs/reading

import parallel
import unicode
import ./csv_file { BadInput, Column, Layout, at_line, each_row, likely_rows, without_marks }
import ./distances { Distances }
import ./floor_plan { Length, Walkway, find_lone_place, has_no_lone_place }
import ./naming { Names, print_differently }
import ./office {
  Desk, Leaver, Office, Person, TooManyTrips, Trips, Visits, have_own_desks, names_of,
}

pub data Files { desks: Text, walkways: Text, people: Text, trips: Text }

type Metres = Decimal(1)

pub fn read_office(take files: Files) -> Office {
  claim if succeeds {
    has_no_lone_place(result.distances.walkways, result.desks.size)
  }

  // The text is dropped before the office is put together, which can then reuse its memory.
  (roster, desks, distances, visits) = read_parts(files)
  Office(roster.people, desks, distances, visits, roster.leavers) catch TooManyTrips(e) {
    fail BadInput {
      message: "trips.csv: {e.name}'s trips times the longest walk come to over 100,000 km",
    }
  }
}

// If several files are wrong, it complains about desks, people, trips and walkways in that order.
fn read_parts(take files: Files) -> (Roster, List<Desk>, Distances, List<List<Visits>>) {
  claim if succeeds { have_own_desks(result.0.people, result.1.size) }
  claim if succeeds { has_no_lone_place(result.2.walkways, result.1.size) }
  claim if succeeds {
    print_differently(names_of(result.0.people, result.0.leavers))
  }

  claim if succeeds { print_differently(result.1.map(desk => desk.name)) }

  var desk_names = Names("desk")
  desks = read_desks(files.desks, edit desk_names)
  ((roster, visits), distances) = parallel.both_complete(
    () => {
      var person_names = Names("person")
      roster = read_people(files.people, desk_names, edit person_names)
      visits = roster.without_leavers(read_visits(files.trips, person_names))
      (roster, visits)
    },
    () => read_distances(files.walkways, desks, desk_names),
  )

  (roster, desks, distances, visits)
}

const desks_csv = Layout {
  file: "desks.csv",
  columns: [
    Column { heading: "desk" },
    Column { heading: "features", ignores_marks: true },
    Column { heading: "closed", is_optional: true },
  ],
}

fn read_desks(text: Str, edit names: Names) -> List<Desk> {
  claim if succeeds {
    names.positions.keys() == old names.positions.keys() + result.map(desk => desk.name)
  }

  var desks = List<Desk>()
  desks.reserve(likely_rows(text))
  names.reserve(likely_rows(text))
  each_row(desks_csv, text, (cells, _) => {
    names.add(cells[0])
    is_closed = yes_or_no("closed", cells[2])
    desks.push(Desk { name: cells[0], features: labels(cells[1]), is_closed })
  })

  desks
}

// The rows of people.csv. `positions` has each row's place in `people`, or none for a leaver's.
type Roster { people: List<Person>, leavers: List<Leaver>, positions: List<u32?> }

const people_csv = Layout {
  file: "people.csv",
  columns: [
    Column { heading: "person" },
    Column { heading: "desk" },
    Column { heading: "needs", ignores_marks: true },
    Column { heading: "fixed" },
    Column { heading: "leaving", is_optional: true },
  ],
}

fn read_people(text: Str, desk_names: Names, edit names: Names) -> Roster {
  claim if succeeds { have_own_desks(result.people, desk_names.positions.size) }
  claim if succeeds { print_differently(names_of(result.people, result.leavers)) }

  var people = List<Person>(), leavers = List<Leaver>(), positions = List<u32?>()
  var owners = List<Size?>.filled(desk_names.positions.size, none)  // By desk: a row.
  people.reserve(likely_rows(text))
  names.reserve(likely_rows(text))
  each_row(people_csv, text, (cells, _) => {
    invariant have_own_desks(people, owners.size), print_differently(names_of(people, leavers))
    invariant every listed in names_of(people, leavers) { names.positions.keys().has(listed) }
    invariant every person in people {
      if person.desk is some(taken) { owners[taken] is not none }
    }

    name = cells[0]
    names.add(name)
    spec known = names_of(people, leavers)
    desk: Size? = if cells[1].is_empty() { none } else { desk_names.find(cells[1]) }
    if desk is some(taken) and replace(edit owners[taken], positions.size) is some(owner) {
      fail BadInput { message: "{names.positions.keys()[owner]} already sits at {cells[1]}" }
    }

    (is_fixed, is_leaving) = (yes_or_no("fixed", cells[3]), yes_or_no("leaving", cells[4]))
    if is_leaving {
      cleared = desk else fail BadInput { message: "{name} has no desk, so can't be leaving" }
      positions.push(none)
      leavers.push(Leaver { name, desk: cleared })
    } else if is_fixed and desk is none {
      fail BadInput { message: "{name} has no desk, so can't be fixed" }
    } else {
      positions.push(u32(people.size))
      people.push(Person { name, desk, needs: labels(cells[2]), is_fixed })
    }

    spec at = if is_leaving { known.size } else { people.size - 1 }
    proof one_more_name(names.positions.keys(), known, at, names_of(people, leavers))
  })

  Roster { people, leavers, positions }
}

// Drops the trips to and from leavers. The rest then give places in `people`, instead of rows.
fn Roster.without_leavers(self, take visits: List<List<Visits>>) -> List<List<Visits>> {
  if @leavers.is_empty() { return visits }
  visits.map(batch => batch.filter_map(row => {
    Visits { from: try @positions[row.from], to: try @positions[row.to], trips: row.trips }
  }))
}

const trips_csv = Layout {
  file: "trips.csv",
  columns: [
    Column { heading: "person" },
    Column { heading: "colleague" },
    Column { heading: "trips" },
  ],
}

// trips.csv is much the longest file, so it's read on several cores, about this many bytes at a
// time.
const batch_size = 64 * 1024

fn read_visits(text: Str, person_names: Names) -> List<List<Visits>> {
  csv_file.map_rows(trips_csv, text, batch_size, cells => to_visits(cells, person_names))
}

fn to_visits(cells: [Str; 3], person_names: Names) -> Visits {
  (from, to) = (person_names.find(cells[0]), person_names.find(cells[1]))
  if from == to {
    fail BadInput { message: "{cells[0]} can't be their own colleague" }
  }

  Visits {
    from: u32(from),
    to: u32(to),
    trips: to_trips(cells[2])
      else fail BadInput { message: "trips must be a whole number from 0 to 1,000,000,000" },
  }
}

const walkways_csv = Layout {
  file: "walkways.csv",
  columns: [Column { heading: "from" }, Column { heading: "to" }, Column { heading: "metres" }],
}

fn read_distances(text: Str, desks: [Desk], desk_names: Names) -> Distances {
  claim if succeeds { has_no_lone_place(result.walkways, desks.size) }

  var others = Map<Text, Size>(), walkways = List<Walkway>(), lines = List<Size>()
  walkways.reserve(likely_rows(text))
  each_row(walkways_csv, text, (cells, line) => {
    if cells[0].is_empty() or cells[1].is_empty() {
      fail BadInput { message: "a walkway needs a place at each end" }
    }

    from = place_of(cells[0], desk_names, edit others)
    to = place_of(cells[1], desk_names, edit others)
    length = to_length(cells[2]) else fail BadInput {
      message: "metres must be from 0 to 100,000,000, with at most one decimal place",
    }

    walkways.push(Walkway { from, to, length })
    lines.push(line)
  })

  place_count = desks.size + others.size
  if find_lone_place(desks.size, place_count, walkways) is some((at, place)) {
    problem = "\"{others.keys()[place - desks.size]}\" isn't a desk and no other row names it"
    fail at_line("walkways.csv", lines[at], "{problem}, so correct the spelling or remove the row")
  }

  Distances(desks.size, place_count, walkways) catch e {
    problem = match e {
      :no_route(from, to) => "there's no way from {desks[from].name} to {desks[to].name}"
      :too_far(from, to) => "it's over 100,000 km from {desks[from].name} to {desks[to].name}"
    }

    fail BadInput { message: "walkways.csv: {problem}" }
  }
}

// The desks are the first places. Any other is numbered when it's first named.
fn place_of(name: Str, desk_names: Names, edit others: Map<Text, Size>) -> Size {
  if desk_names.positions.get(name) is some(desk) { return desk }
  others.get_or_insert(name, desk_names.positions.size + others.size)
}

const label_separators = ascii_set(";,")

// Reads a list such as "Step-free; quiet".
fn labels(cell: Str) -> List<Text> {
  if cell.is_empty() { return [] }
  without_marks(cell)
    .split_in(label_separators)
    .map(label => unicode.trim(label).lower_ascii())
    .filter(label => not label.is_empty())
}

fn yes_or_no(column: Str, cell: Str) -> Bool {
  match cell.lower_ascii() {
    "yes" => true
    "no" | "" => false
    else => fail BadInput { message: "{column} must be yes, no or blank" }
  }
}

fn to_trips(cell: Str) -> Trips? { Trips.of(try cell.to_int()) }

fn to_length(cell: Str) -> Length? { Length.of((try Metres.read(cell)).units) }
