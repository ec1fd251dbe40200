// Reads trips.csv: how often each person walks to each colleague.
part of reading

const trips_csv = Layout {
  file: "trips.csv",
  columns: [
    Column { heading: "person" },
    Column { heading: "colleague" },
    Column { heading: "trips" },
  ],
}

// trips.csv is much the longest file, so it's read on several cores, about this many bytes at a
// time.
const batch_size = 64 * 1024

fn read_visits(text: Str, person_names: Names) -> List<List<Visits>> {
  csv_file.map_rows(trips_csv, text, batch_size, cells => to_visits(cells, person_names))
}

fn to_visits(cells: [Str; 3], person_names: Names) -> Visits {
  (from, to) = (person_names.find(cells[0]), person_names.find(cells[1]))
  if from == to {
    fail BadInput { message: "{cells[0]} can't be their own colleague" }
  }

  Visits {
    from: u32(from),
    to: u32(to),
    trips: to_trips(cells[2])
      else fail BadInput { message: "trips must be a whole number from 0 to 1,000,000,000" },
  }
}

fn to_trips(cell: Str) -> Trips? { Trips.of(try cell.to_int()) }
