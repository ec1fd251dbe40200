// Reads an office from the text of its four CSV files.
import csv
import ./distances { Distances }
import ./floor_plan { Length, Walkway }
import ./office { Desk, Office, Person, Trips, Visits }

pub data Files { desks: Text, walkways: Text, people: Text, trips: Text }

pub data BadInput { message: Text }

pub type Metres = Decimal(1)

pub fn read_office(files: Files) -> Office {
  var desk_names = Names { kind: "desk" }, person_names = Names { kind: "person" }
  desks = read_desks(files.desks, edit desk_names)
  people = read_people(files.people, desk_names, edit person_names)
  visits = read_visits(files.trips, person_names)
  distances = read_distances(files.walkways, desks, desk_names)
  Office(people, desks, distances, visits) catch e {
    name = people[e.person].name
    fail BadInput {
      message: "trips.csv: {name}'s trips times the longest walk come to over 100,000 km",
    }
  }
}

fn read_desks(text: Str, edit names: Names) -> List<Desk> {
  var desks = List<Desk>()
  each_row("desks.csv", text, ["desk", "features"], cells => {
    names.add(cells[0])
    desks.push(Desk { name: cells[0], features: labels(cells[1]) })
  })

  desks
}

fn read_people(text: Str, desk_names: Names, edit names: Names) -> List<Person> {
  var people = List<Person>(), owners = Map<Size, Text>()
  each_row("people.csv", text, ["person", "desk", "needs", "fixed"], cells => {
    name = cells[0]
    names.add(name)
    desk = desk_names.find(cells[1])
    if owners.get(desk) is some(owner) {
      fail BadInput { message: "{owner} already sits at {cells[1]}" }
    }

    owners[desk] = name
    people.push(Person { name, desk, needs: labels(cells[2]), is_fixed: yes_or_no(cells[3]) })
  })

  people
}

fn read_visits(text: Str, person_names: Names) -> List<Visits> {
  var visits = List<Visits>()
  each_row("trips.csv", text, ["person", "colleague", "trips"], cells => {
    (from, to) = (person_names.find(cells[0]), person_names.find(cells[1]))
    if from == to {
      fail BadInput { message: "{cells[0]} can't be their own colleague" }
    }

    visits.push(Visits {
      from: u32(from),
      to: u32(to),
      trips: to_trips(cells[2])
        else fail BadInput { message: "trips must be a whole number from 0 to 1,000,000,000" },
    })
  })

  visits
}

fn read_distances(text: Str, desks: [Desk], desk_names: Names) -> Distances {
  var places = copy desk_names.positions, walkways = List<Walkway>()
  each_row("walkways.csv", text, ["from", "to", "metres"], cells => {
    if cells[0].is_empty() or cells[1].is_empty() {
      fail BadInput { message: "a walkway needs a place at each end" }
    }

    from = copy places.get_or_insert(cells[0], places.size)
    to = copy places.get_or_insert(cells[1], places.size)
    length = to_length(cells[2]) else fail BadInput {
      message: "metres must be from 0 to 100,000,000, with at most one decimal place",
    }

    walkways.push(Walkway { from, to, length })
  })

  Distances(desks.size, places.size, walkways) catch e {
    problem = match e {
      :no_route(from, to) => "there's no way from {desks[from].name} to {desks[to].name}"
      :too_far(from, to) => "it's over 100,000 km from {desks[from].name} to {desks[to].name}"
    }

    fail BadInput { message: "walkways.csv: {problem}" }
  }
}

// Passes on each row's cells in the order of `columns`, trimmed, and adds the file and the line to
// any complaint. Every column has to be there, so that a misspelled heading can't hide a need.
fn each_row(file: Str, text: Str, columns: [Str], handle: fn([Str]) fails BadInput) {
  var rows = csv.named_reader(text, ',') catch e {
    fail at_line(file, e.line, e.kind.message().text())
  }

  var positions = List<Int>()
  for column in columns {
    position = rows.names.find_where(name => name.trim().equals_no_case_ascii(column))
      else fail BadInput { message: "{file}: there's no column called \"{column}\"" }
    positions.push(position)
  }

  while rows.next() catch e { fail at_line(file, e.line, e.kind.message().text()) } {
    if rows.row.all(cell => cell.is_blank()) { continue }
    handle(positions.map(position => rows.row[position].trim())) catch e {
      fail at_line(file, rows.line, e.message)
    }
  }
}

fn at_line(file: Str, line: Int, problem: Str) -> BadInput {
  BadInput { message: "{file}: line {line}: {problem}" }
}

// The names of all the desks, or of all the people.
type Names { kind: Text, positions: Map<Text, Size> = Map() }

fn Names.add(edit self, name: Str) {
  if name.is_empty() { fail BadInput { message: "the {@kind} has no name" } }
  if @positions.has(name) { fail BadInput { message: "{name} is listed twice" } }
  @positions[name] = @positions.size
}

fn Names.find(self, name: Str) -> Size {
  @positions.get(name) else fail BadInput { message: "there's no {@kind} called \"{name}\"" }
}

// Reads a list such as "Step-free; quiet".
fn labels(cell: Str) -> List<Text> {
  cell.split(';').map(label => label.trim().lower_ascii()).filter(label => not label.is_empty())
}

fn yes_or_no(cell: Str) -> Bool {
  match cell.lower_ascii() {
    "yes" => true
    "no" | "" => false
    else => fail BadInput { message: "fixed must be yes, no or blank" }
  }
}

fn to_trips(cell: Str) -> Trips? { Trips.of(try cell.to_int()) }

fn to_length(cell: Str) -> Length? { Length.of((try Metres.read(cell)).units) }
