// Reads desks.csv: the desks, their features and whether they're closed.
part of reading

const desks_csv = Layout {
  file: "desks.csv",
  columns: [
    Column { heading: "desk" },
    Column { heading: "features", ignores_marks: true },
    Column { heading: "closed", is_optional: true },
  ],
}

fn read_desks(text: Str, edit names: Names) -> List<Desk> {
  claim if succeeds {
    names.positions.keys() == old names.positions.keys() + result.map(desk => desk.name)
  }

  var desks = List<Desk>()
  desks.reserve(likely_rows(text))
  names.reserve(likely_rows(text))
  each_row(desks_csv, text, (cells, _) => {
    names.add(cells[0])
    is_closed = yes_or_no("closed", cells[2])
    desks.push(Desk { name: cells[0], features: labels(cells[1]), is_closed })
  })

  desks
}
