import random
import ./no_plan { NoPlan }
import ./office { Colleague }

fn read(
  desks: Str = "desk,features\nA,\nB,quiet\n",
  walkways: Str = "from,to,metres\nA,B,1\n",
  people: Str = "person,desk,needs,fixed\nAnn,A,,\nBo,B,,\n",
  trips: Str = "person,colleague,trips\n",
) -> Office {
  read_office(Files { desks, walkways, people, trips })
}

fn complaint(attempt: fn() -> Office fails BadInput | NoPlan) -> Text {
  _ = attempt() catch BadInput(e) { return e.message }
  "no complaint"
}

test "reads files as a spreadsheet saves them" {
  office = read(
    desks: "\u{feff}Floor,Desk,Features\r\n1,A, Step-free; quiet;\r\n\r\n2,B,\r\n,,\r\n",
    walkways: "from,to,metres\nA,foot of stairs,2.5\nB,foot of stairs,12.00\n",
    people: "person, desk, needs, fixed\n\"Lee, Ann\", A, QUIET, no\nBo, B, , Yes\n",
    trips: "trips,person,colleague\n3,Bo,\"Lee, Ann\"\n",
  )

  expect office.desks == [Desk { name: "A", features: ["step-free", "quiet"] }, Desk { name: "B" }]
  expect office.people == [
    Person { name: "Lee, Ann", desk: 0, needs: ["quiet"] },
    Person { name: "Bo", desk: 1, is_fixed: true },
  ]
  expect office.distances.between(0, 1) == 145 and office.distances.between(1, 0) == 145
  expect office.colleagues(0) == [Colleague { person: 1, trips: 3 }]
}

test "any kind of space around a name, a heading or a label is dropped" {
  space = each(" ", "\t", "\u{a0}", "\u{202f}", "\u{3000}")
  office = read(
    desks: "desk,{space}features\nA,step-free;{space}quiet\nB,\n",
    walkways: "from,to,metres\nA,B,90\nA,lift,1\nlift{space},{space}B,2{space}\n",
  )

  expect office.distances.between(0, 1) == 30
  expect office.desks[0].features == ["step-free", "quiet"]
}

test "blank rows are skipped, and other columns may have any headings" {
  desks = each(
    "desk,features\nA,\n \nB,\n",
    "desk,features\nA,\nB,\n,,,\n",
    ",\ndesk,features\nA,\nB,\n",
    "desk,note,features,note\nA,x,,y\nB,,,\n",
  )
  expect read(desks).desks == [Desk { name: "A" }, Desk { name: "B" }]
}

// Writes the same headings and rows with their columns in any order, among other columns, blank
// rows and spaces.
fn laid_out(edit rng: random.Rng, lines: [Str]) -> Text {
  spaces = ["", " ", "\t", "\u{a0}"]
  rows = lines.map(line => line.split(',').list())
  var order = List.filled_by(rows[0].size + rng.below(4), column => column), text = ""
  rng.shuffle(edit order)
  for row in rows {
    for _ in 0..rng.below(3) {
      text.add(List.filled_by(1 + rng.below(6), _ => spaces[rng.below(4)]).join(",") + "\n")
    }

    cells = order.map(column => {
      cell = row.get(column) else ["", "note", "7"][rng.below(3)]
      "{spaces[rng.below(4)]}{cell}{spaces[rng.below(4)]}"
    })

    text.add(cells.join(",") + ["\n", "\r\n"][rng.below(2)])
  }

  text
}

test "an office is the same however its files are laid out" (seed: Int) {
  var rng = random.new(seed)
  office = read(
    laid_out(edit rng, ["desk,features", "A,quiet", "B,"]),
    laid_out(edit rng, ["from,to,metres", "A,B,9", "A,hall,1", "hall,B,2.5"]),
    laid_out(edit rng, ["person,desk,needs,fixed", "Ann,B,quiet,", "Bo,A,,yes"]),
    laid_out(edit rng, ["person,colleague,trips", "Ann,Bo,3", "Bo,Ann,4"]),
  )

  expect office.desks == [Desk { name: "A", features: ["quiet"] }, Desk { name: "B" }]
  expect office.people == [
    Person { name: "Ann", desk: 1, needs: ["quiet"] },
    Person { name: "Bo", desk: 0, is_fixed: true },
  ]
  expect office.distances.between(0, 1) == 35
  expect office.colleagues(0) == [Colleague { person: 1, trips: 7 }]
}

// Scatters invisible marks through a heading, or a cell of features or needs, and turns some of its
// semicolons into commas.
fn disguised(edit rng: random.Rng, cell: Str) -> Text {
  var chars = cell.char_list().map(char => if char == ';' and rng.chance(0.5) { ',' } else { char })
  while rng.chance(0.6) {
    mark = ['\u{200b}', '\u{200e}', '\u{200f}', '\u{61c}', '\u{feff}'][rng.below(5)]
    chars.insert(rng.below(chars.size + 1), mark)
  }

  text = chars.map(char => "{char}").join("")
  if text.has(',') or rng.chance(0.2) { "\"{text}\"" } else { text }
}

// Disguises a file's headings, and one column of its rows. It begins with a blank row.
fn disguised_file(edit rng: random.Rng, lines: [Str], labels_at: Size) -> Text {
  var text = disguised(edit rng, "") + "\n"
  for n, line in lines {
    var cells = line.split(',').map(cell => Text(cell))
    for at, edit cell in cells {
      if n == 0 or at == labels_at { cell = disguised(edit rng, cell) }
    }

    text.add(cells.join(",") + "\n")
  }

  text
}

test "an office is the same however its headings, features and needs are disguised" (seed: Int) {
  var rng = random.new(seed)
  desks = ["desk,features, closed ", "A,step-free; quiet;,", ",,", "B,,yes", "C,quiet,"]
  people = [
    "person,desk,needs,fixed,leaving", "Ann,B,quiet;step-free,,", ",,,,", "Bo,A,,yes,",
    "Cy,C,,,yes",
  ]
  office = read(
    disguised_file(edit rng, desks, 1),
    disguised_file(edit rng, ["from,to,metres"], 0) + "A,B,9\nB,C,1\n",
    disguised_file(edit rng, people, 2),
    disguised_file(edit rng, ["person,colleague,trips"], 0) + "Ann,Bo,3\n",
  )

  expect office.desks == [
    Desk { name: "A", features: ["step-free", "quiet"] },
    Desk { name: "B", is_closed: true },
    Desk { name: "C", features: ["quiet"] },
  ]
  expect office.people == [
    Person { name: "Ann", desk: 1, needs: ["quiet", "step-free"] },
    Person { name: "Bo", desk: 0, is_fixed: true },
  ]
  expect office.leavers == [Leaver { name: "Cy", desk: 2 }]
  expect office.distances.between(0, 1) == 90 and office.all_trips == [3, 3]
}

table Note     | written: Str      | runs_on: Bool {
  blank        | ""                | false
  plain        | "sales"           | false
  quoted       | "\"big, 27\"\"\"" | false
  empty_quotes | "\"\""            | false
  ditto        | "\""              | true
  left_open    | "\"27\"\""        | true
  two_lines    | "\"big\nscreen\"" | true
  only_a_break | "\"\r\n\""        | true
  bare_return  | "\"big\rscreen\"" | true
}

// The lines of the four files, in the order that `read` takes them.
const lines_by_file: [[Str; 4]; 4] = [
  [",", "desk,features", "A,quiet", "B,"],
  ["from,to,metres", "A,B,9", ",,", "A,B,2.5"],
  ["person,desk,needs,fixed", "Ann,B,quiet,", "Bo,A,,yes", ",,,"],
  ["person,colleague,trips", "Ann,Bo,1", "Bo,Ann,2", "Bo,Ann,4"],
]

test "notes lose no row: all are read, or the first cell that runs on is refused" (
  notes: [Note; 4],
  quiet_lines: u8,
  are_first: Bool,
  ends_with_return: Bool,
) {
  (file, name) = each((0, "desks"), (1, "walkways"), (2, "people"), (3, "trips"))
  var texts = lines_by_file.map(lines => lines.join("\n")), first_open: Int? = none
  texts[file].clear()
  for n, line in lines_by_file[file] {
    is_quiet = if notes[n].runs_on { n < quiet_lines % 5 } else { line.starts_with(",") }
    note: Note = if is_quiet { :blank } else { notes[n] }
    texts[file].add(if are_first { "{note.written},{line}" } else { "{line},{note.written}" })
    texts[file].add(if ends_with_return { "\r\n" } else { "\n" })
    if note.runs_on and first_open is none { first_open = n + 1 }
  }

  if first_open is some(line) {
    found = complaint(() => read(texts[0], texts[1], texts[2], texts[3]))
    expect found.starts_with("{name}.csv: line {line}: ")
      and found.ends_with("stray quotation mark")
    return
  }

  office = read(texts[0], texts[1], texts[2], texts[3])
  expect office.desks.size == 2 and office.people.size == 2
  expect office.distances.between(0, 1) == 25 and office.all_trips == [7, 7]
}

test "a cell that runs on is named before the rest of its row, and after earlier rows" {
  (rows, problem) = each(
    ("Ann,Z,\"quiet\nstanding\",maybe", "line 2: a quote isn't closed on this line"),
    ("\"Ann\nLee\",A", "line 2: a quote isn't closed on this line"),
    ("Ann,Z,,\n\"Bo\n\",B,,", "line 2: there's no desk"),
    ("Ann,A,27\",\nBo,B,27\",", "line 2: an unquoted cell contains a quote"),
  )
  expect complaint(() => read(people: "person,desk,needs,fixed\n{rows}\n"))
    .starts_with("people.csv: {problem}")
}

test "complains about desks" {
  expect complaint(() => read(desks: "desk,features\nA,\nA,\n"))
    == "desks.csv: line 3: A is listed twice"
  expect complaint(() => read(desks: "desk,features\n ,quiet\n"))
    == "desks.csv: line 2: the desk has no name"
  expect complaint(() => read(desks: "desk,features\nA\n"))
    == "desks.csv: line 2: a row has a different number of cells than the header"
  expect complaint(() => read(desks: "")) == `desks.csv: there's no column called "desk"`
}

test "a desk is closed by a yes in its `closed` column, and under no other heading" {
  nobody = "person,desk,needs,fixed\n"
  (heading, cell, is_closed) = each(
    ("closed", "yes", true),
    (" Closed", " YES ", true),
    ("closed", "No", false),
    ("closed", "", false),
    ("clossed", "yes", false),
  )
  expect read("desk,{heading},features\nA,,\nB,{cell},quiet\n", people: nobody).desks
    == [Desk { name: "A" }, Desk { name: "B", features: ["quiet"], is_closed }]
}

test "a closed desk's rows are checked as usual" {
  desks = "desk,features,closed\nA,,\nB,,\nC,,yes\n"
  expect complaint(() => read(desks)) == "walkways.csv: there's no way from A to C"
  expect complaint(() => read("{desks}C,,\n")) == "desks.csv: line 5: C is listed twice"
  expect complaint(() => read(desks, people: "person,desk,needs,fixed\nAnn,C,,\nBo,C,,\n"))
    == "people.csv: line 3: Ann already sits at C"
  expect complaint(() => read("desk,closed,features,closed\nA,,,\n"))
    == `desks.csv: two columns are called "closed"`
}

test "complains about people" {
  (row, problem) = each(
    ("Bo,A,,", "Ann already sits at A"),
    ("Bo,C,,", `there's no desk called "C"`),
    ("Bo,\u{200e},,", "there's no desk called \"\u{200e}\""),
    ("Bo,,,yes", "Bo has no desk, so can't be fixed"),
    ("Ann,B,,", "Ann is listed twice"),
    ("Bo,B,,maybe", "fixed must be yes, no or blank"),
  )
  expect complaint(() => read(people: "person,desk,needs,fixed\nAnn,A,,\n{row}\n"))
    == "people.csv: line 3: {problem}"
}

test "someone whose desk is blank is a newcomer" {
  expect read(people: "person,desk,needs,fixed\nNia,,quiet,no\nOli, ,,\n").people
    == [Person { name: "Nia", desk: none, needs: ["quiet"] }, Person { name: "Oli", desk: none }]
}

const with_leaving = "person,desk,needs,fixed,Leaving\n"

test "a leaver is kept apart, and their trips count toward no limit" {
  office = read(
    desks: "desk,features\nA,\nB,\nC,\n",
    walkways: "from,to,metres\nA,B,1\nB,C,1\n",
    people: "{with_leaving}Ann,A,,,\nLeo,C,hoist,yes, YES\nBo,B,,,No\n",
    trips: "person,colleague,trips\nLeo,Ann,1000000000\nBo,Ann,3\nBo,Leo,1000000000\n",
  )

  expect office.people == [Person { name: "Ann", desk: 0 }, Person { name: "Bo", desk: 1 }]
  expect office.leavers == [Leaver { name: "Leo", desk: 2 }]
  expect office.colleagues(0) == [Colleague { person: 1, trips: 3 }] and office.all_trips == [3, 3]
}

test "a leaver's rows are checked as usual" {
  (person, trip, problem) = each(
    ("Bo,A,,,", "", "people.csv: line 3: Leo already sits at A"),
    ("Bo,C,,,yes", "", `people.csv: line 3: there's no desk called "C"`),
    ("Leo,B,,,", "", "people.csv: line 3: Leo is listed twice"),
    ("Leo\u{200e},B,,,", "", "people.csv: line 3: \"Leo\u{200e}\" prints like an earlier name"),
    ("\u{200e},B,,,yes", "", "people.csv: line 3: the person has no name"),
    ("Bo,B,,maybe,yes", "", "people.csv: line 3: fixed must be yes, no or blank"),
    ("Bo,,,,yes", "", "people.csv: line 3: Bo has no desk, so can't be leaving"),
    ("Bo,B,,,soon", "", "people.csv: line 3: leaving must be yes, no or blank"),
    ("Bo,B,,,", "Leo,Cy,1", `trips.csv: line 2: there's no person called "Cy"`),
    ("Bo,B,,,", "Leo,Leo,1", "trips.csv: line 2: Leo can't be their own colleague"),
    ("Bo,B,,,", "Leo,Bo,-1", "trips.csv: line 2: trips must be a whole number"),
  )
  people = "{with_leaving}Leo,A,,,yes\n{person}\n"
  expect complaint(() => read(people: people, trips: "person,colleague,trips\n{trip}\n"))
    .starts_with(problem)
}

table Piece          | written: Str | printed: Str {
  letter             | "A"          | "A"
  space              | " "          | " "
  no_break_space     | "\u{a0}"     | "\u{a0}"
  zero_width_space   | "\u{200b}"   | "\u{200b}"
  left_mark          | "\u{200e}"   | ""
  arabic_mark        | "\u{61c}"    | ""
  control            | "\u{1}"      | "\u{fffd}"
  direction_override | "\u{202e}"   | "\u{fffd}"
  replacement        | "\u{fffd}"   | "\u{fffd}"
}

type Pieces = List<Piece> where it.size <= 2

test "the first name that prints like an earlier one is refused, and no other is" (
  ends: List<(Pieces, Pieces)>,
  are_desks: Bool,
) {
  var desks = "desk,features\n", people = "person,desk,needs,fixed\n"
  var walkways = "from,to,metres\nhall,hall,1\n", written = List<Text>(), printed = List<Text>()
  for row, (start, end) in ends {
    pieces = start + [Piece.letter] + end
    name = Text(unicode.trim(pieces.map(piece => piece.written).join("")))
    shown = Text(unicode.trim(pieces.map(piece => piece.printed).join("")))
    (desk, person) = if are_desks { (name, "P{row}") } else { ("D{row}", name) }
    desks.add("{desk},\n")
    people.add("{person},{desk},,\n")
    walkways.add("{desk},hall,1\n")

    found = complaint(() => read(desks, walkways, people))
    if printed.has(shown) {
      file = if are_desks { "desks.csv" } else { "people.csv" }
      problem = if written.has(name) {
        "{name} is listed twice"
      } else {
        "\"{name}\" prints like an earlier name"
      }

      expect found == "{file}: line {row + 2}: {problem}"
      return
    }

    expect found == "no complaint"
    written.push(name)
    printed.push(shown)
  }
}

test "a name that prints as nothing is refused like an empty one" {
  name = each("", "\u{200e}", "\u{200f}\u{61c}", "\u{200e} \u{a0}\u{200e}")
  expect complaint(() => read(desks: "desk,features\nA,\n{name},quiet\n"))
    == "desks.csv: line 3: the desk has no name"
  expect complaint(() => read(people: "person,desk,needs,fixed\n{name},A,,\n"))
    == "people.csv: line 2: the person has no name"
}

test "a misspelled column isn't taken for an empty one" {
  expect complaint(() => read(people: "person,desk,need,fixed\nAnn,A,quiet,\n"))
    == `people.csv: there's no column called "needs"`
}

test "a second column with the same heading isn't passed over" {
  expect complaint(() => read(people: "person,desk,Needs,fixed,needs\nAnn,A,,,quiet\n"))
    == `people.csv: two columns are called "needs"`
  expect complaint(() => read(people: "person,desk,needs,fixed,fixed \nAnn,A,,,yes\n"))
    == `people.csv: two columns are called "fixed"`
  expect complaint(() => read(people: "person,desk,needs,fixed,leaving,Leaving\nAnn,A,,,,yes\n"))
    == `people.csv: two columns are called "leaving"`
  expect complaint(() => read(trips: "person,colleague,trips,TRIPS\nAnn,Bo,0,9\n"))
    == `trips.csv: two columns are called "trips"`
}

test "complains about trips" {
  not_a_count = "line 2: trips must be a whole number from 0 to 1,000,000,000"
  (row, problem) = each(
    ("Ann,Cy,1", `line 2: there's no person called "Cy"`),
    ("Ann,Ann,1", "line 2: Ann can't be their own colleague"),
    ("Ann,Bo,-1", not_a_count),
    ("Ann,Bo,1.5", not_a_count),
    ("Ann,Bo,1000000001", not_a_count),
    ("Ann,Bo,100000001", "Ann's trips times the longest walk come to over 100,000 km"),
  )
  expect complaint(() => read(trips: "person,colleague,trips\n{row}\n")) == "trips.csv: {problem}"
}

test "complains about walkways" {
  not_a_length = "line 2: metres must be from 0 to 100,000,000, with at most one decimal place"
  (rows, problem) = each(
    ("A,hall,1\nhall,A,2", "there's no way from A to B"),
    ("A,,1", "line 2: a walkway needs a place at each end"),
    ("A,B,-1", not_a_length),
    ("A,B,1.25", not_a_length),
    ("A,B,100000000.1", not_a_length),
    ("A,hall,100000000\nhall,B,0.1", "it's over 100,000 km from A to B"),
  )
  expect complaint(() => read(walkways: "from,to,metres\n{rows}\n")) == "walkways.csv: {problem}"
}

test "a lone place is named after a malformed row, and before desks that are out of reach" {
  (rows, problem) = each(
    ("A,porch,1\nA,B,x", "line 3: metres must be"),
    ("A,porch,1\nA,,1", "line 3: a walkway needs a place"),
    ("A,porch,1\nA,B", "line 3: a row has a different number of cells"),
    ("A,hall,1", `line 2: "hall" isn't a desk`),
    ("A,hall,100000000\nhall,B,0.1\nB,porch,1", `line 4: "porch" isn't a desk`),
  )
  expect complaint(() => read(walkways: "from,to,metres\n{rows}\n"))
    .starts_with("walkways.csv: {problem}")
}

table Spot        | written: Str | is_desk: Bool {
  desk_a          | "A"          | true
  desk_b          | "B"          | true
  misspelled_desk | "a"          | false
  hall            | "hall"       | false
  lift            | "lift"       | false
  misspelled_lift | "Lift"       | false
}

test "the first place that only one row names is refused, and no other is" (
  ways: List<(Spot, Spot)>,
) {
  text = "from,to,metres\n" + ways.map(((from, to)) => "{from.written},{to.written},1\n").join("")
  for row, (from, to) in ways {
    for spot in [from, to] {
      if spot.is_desk or ways.count(way => way.0 == spot or way.1 == spot) > 1 { continue }
      expect complaint(() => read(walkways: text))
        .starts_with("walkways.csv: line {row + 2}: \"{spot.written}\" isn't a desk")
      return
    }
  }

  expect read(walkways: text + "A,B,1\n") succeeds
}

test "trips are the same however the file is cut in batches" (picks: List<u8>, size: u8) {
  var names = Names("person")
  for name in ["Ann", "Bo", "\u{feff}Bo", "Lee, \"Cy\"", "Lee,\n\"Cy\""] { names.add(name) }
  good = [
    "Ann,Bo,1\n",
    "\u{feff}Bo,Ann,2\r\n",
    "Bo,\"Lee, \"\"Cy\"\"\",3\n",
    "\n",
    "\r\n",
    " , ,\n",
    " \n",
  ]
  bad = [
    "Ann,Bo\n", "Ann,Bo,1,\n", "A\"nn,Bo,1\n", "\"Ann,Bo,1\n", "Ann,Cy,1\n", "Ann,Bo,1\r",
    "Ann,Bo,4", "Bo,\"Lee,\n\"\"Cy\"\"\",3\n",
  ]
  var text: Text =
    each("", "\u{feff}", "\n\n\n", ",\n \n", "\u{feff}\r\n\r\n") + "person,colleague,trips\n"
  for pick in picks {
    text.add(if pick < 240 { good[pick % good.size] } else { bad[pick % bad.size] })
  }

  var expected = List<Visits>()
  each_row(trips_csv, text, (cells, _) => expected.push(to_visits(cells, names))) catch e {
    expect csv_file.map_rows(
      trips_csv,
      text,
      1 + size % 40,
      cells => to_visits(cells, names),
    ) fails BadInput { .. }
    return
  }

  expect csv_file
      .map_rows(trips_csv, text, 1 + size % 40, cells => to_visits(cells, names))
      .flatten()
    == expected
  expect csv_file
      .map_batches(trips_csv, text, 10 + size % 40, cells => to_visits(cells, names))
      .flatten()
    == expected
}

test "of several files that are wrong, the first is named" {
  (people, trips) = ("person,desk,needs,fixed\nAnn,Z,,\n", "person,colleague,trips\nAnn,Cy,1\n")
  expect complaint(() => read(walkways: "", people: people, trips: trips)).starts_with("people.csv")
  expect complaint(() => read(walkways: "", trips: trips)).starts_with("trips.csv")
}
