// Reads walkways.csv: the floor plan, which gives the distances between desks.
part of reading

const walkways_csv = Layout {
  file: "walkways.csv",
  columns: [Column { heading: "from" }, Column { heading: "to" }, Column { heading: "metres" }],
}

fn read_distances(text: Str, desks: [Desk], desk_names: Names) -> Distances {
  claim if succeeds { has_no_lone_place(result.walkways, desks.size) }

  var others = Map<Text, Size>(), walkways = List<Walkway>(), lines = List<Size>()
  walkways.reserve(likely_rows(text))
  each_row(walkways_csv, text, (cells, line) => {
    if cells[0].is_empty() or cells[1].is_empty() {
      fail BadInput { message: "a walkway needs a place at each end" }
    }

    from = place_of(cells[0], desk_names, edit others)
    to = place_of(cells[1], desk_names, edit others)
    length = to_length(cells[2]) else fail BadInput {
      message: "metres must be from 0 to 100,000,000, with at most one decimal place",
    }

    walkways.push(Walkway { from, to, length })
    lines.push(line)
  })

  place_count = desks.size + others.size
  if find_lone_place(desks.size, place_count, walkways) is some((at, place)) {
    problem = "\"{others.keys()[place - desks.size]}\" isn't a desk and no other row names it"
    fail at_line("walkways.csv", lines[at], "{problem}, so correct the spelling or remove the row")
  }

  Distances(desks.size, place_count, walkways) catch e {
    problem = match e {
      :no_route(from, to) => "there's no way from {desks[from].name} to {desks[to].name}"
      :too_far(from, to) => "it's over 100,000 km from {desks[from].name} to {desks[to].name}"
    }

    fail BadInput { message: "walkways.csv: {problem}" }
  }
}

// The desks are the first places. Any other is numbered when it's first named.
fn place_of(name: Str, desk_names: Names, edit others: Map<Text, Size>) -> Size {
  if desk_names.positions.get(name) is some(desk) { return desk }
  others.get_or_insert(name, desk_names.positions.size + others.size)
}

type Metres = Decimal(1)

fn to_length(cell: Str) -> Length? { Length.of((try Metres.read(cell)).units) }
