// Reads an office from the text of its four CSV files. Each file has a part of its own.
part reading/desks, reading/people, reading/trips, reading/walkways, proofs/reading

import parallel
import unicode
import ./csv_file { BadInput, Column, Layout, at_line, each_row, likely_rows, without_marks }
import ./distances { Distances }
import ./floor_plan { Length, Walkway, find_lone_place, has_no_lone_place }
import ./naming { Names, print_differently }
import ./office {
  Desk, Leaver, Office, Person, TooManyTrips, Trips, Visits, have_own_desks, names_of,
}

pub data Files { desks: Text, walkways: Text, people: Text, trips: Text }

pub fn read_office(take files: Files) -> Office {
  claim if succeeds {
    has_no_lone_place(result.distances.walkways, result.desks.size)
  }

  // The text is dropped before the office is put together, which can then reuse its memory.
  Parts { roster, desks, distances, visits } = read_parts(files)
  Office(roster.people, desks, distances, visits, roster.leavers) catch TooManyTrips(e) {
    fail BadInput {
      message: "trips.csv: {e.name}'s trips times the longest walk come to over 100,000 km",
    }
  }
}

// What the files say, before it's put together as an office. The visits are in batches.
data Parts { roster: Roster, desks: List<Desk>, distances: Distances, visits: List<List<Visits>> }

// If several files are wrong, it complains about desks, people, trips and walkways in that order.
fn read_parts(take files: Files) -> Parts {
  claim if succeeds { have_own_desks(result.roster.people, result.desks.size) }
  claim if succeeds {
    has_no_lone_place(result.distances.walkways, result.desks.size)
  }

  claim if succeeds {
    print_differently(names_of(result.roster.people, result.roster.leavers))
  }

  claim if succeeds { print_differently(result.desks.map(desk => desk.name)) }

  var desk_names = Names("desk")
  desks = read_desks(files.desks, edit desk_names)
  ((roster, visits), distances) = parallel.both_complete(
    () => {
      var person_names = Names("person")
      roster = read_people(files.people, desk_names, edit person_names)
      visits = roster.without_leavers(read_visits(files.trips, person_names))
      (roster, visits)
    },
    () => read_distances(files.walkways, desks, desk_names),
  )

  Parts { roster, desks, distances, visits }
}

const label_separators = ascii_set(";,")

// Reads a list such as "Step-free; quiet".
fn labels(cell: Str) -> List<Text> {
  if cell.is_empty() { return [] }
  without_marks(cell)
    .split_in(label_separators)
    .map(label => unicode.trim(label).lower_ascii())
    .filter(label => not label.is_empty())
}

fn yes_or_no(column: Str, cell: Str) -> Bool {
  match cell.lower_ascii() {
    "yes" => true
    "no" | "" => false
    else => fail BadInput { message: "{column} must be yes, no or blank" }
  }
}
