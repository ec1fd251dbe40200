// These tests run the real main on a simulated machine.
import server/scenarios { CommandResult, read_file, run_command, start_command, write_file }

const example = embed "../example/"
const example_output: [u8] = embed "../test/example.out"

// Runs a test's commands on a machine that has no files.
fn with_machine(scene: fn()) { scenarios.run(main, autostart: false, scene) }

// The same, with the example in the folder `office`.
fn with_example(scene: fn()) {
  with_machine(() => {
    for (name, bytes) in example { write_file("office/{name}", bytes) }
    scene()
  })
}

fn write_desks(rows: Str, headings: Str = "desk,features") {
  write_file("office/desks.csv", "{headings}\n{rows}")
}

fn write_walkways(rows: Str) { write_file("office/walkways.csv", "from,to,metres\n{rows}") }

fn write_people(rows: Str, headings: Str = "person,desk,needs,fixed") {
  write_file("office/people.csv", "{headings}\n{rows}")
}

fn write_trips(rows: Str, headings: Str = "person,colleague,trips") {
  write_file("office/trips.csv", "{headings}\n{rows}")
}

const with_closed = "desk,features,closed"
const with_leaving = "person,desk,needs,fixed,leaving"

// The walkways of a corridor with desks A to D along it.
const corridor = "A,B,2.0\nB,C,3.0\nC,D,10.0\n"

// The walkways for just desks A to C.
const c_far_off = "A,B,2\nB,C,118\n"

test "prints the example's new plan" with scenarios {
  with_example(() => {
    expect run_command("office --moves 5") == CommandResult { stdout: example_output.utf8_lossy() }
  })
}

test "with no moves allowed, nothing changes" with scenarios {
  with_example(() => {
    expect run_command("office --moves 0").stdout.ends_with("""
      Order of moves
      Nobody moves.

      Walking before  4,485.0 m
      Walking after   4,485.0 m
      Walking saved       0.0 m
      People moved            0  of at most 0

      """)
  })
}

test "in a ring of moves, one person clears their desk and waits" with scenarios {
  with_machine(() => {
    write_desks("A,\nB,\nC,\n")
    write_walkways(c_far_off)
    write_people("Ann,A,,yes\nBob,B,,\nCy,C,,\n")
    write_trips("Cy,Ann,6\nBob,Ann,1\nAnn,Cy,4\n")
    expect run_command("office --moves 2") == CommandResult {
      stdout: """
        New plan
        Ann  A  fixed
        Bob  C  was B
        Cy   B  was C

        Order of moves
        1.  Bob  clears B and waits
        2.  Cy   moves from C to B
        3.  Bob  moves in at C

        Walking before  1,202.0 m
        Walking after     140.0 m
        Walking saved   1,062.0 m  88.4%
        People moved            2  of at most 2

        """,
    }
  })
}

test "a need is met even if that adds walking" with scenarios {
  with_example(() => {
    write_people("Ada,G1,,yes\nBen,G2,quiet;standing,\n")
    write_trips("Ada,Ben,2\n")
    expect run_command("office --moves 1").stdout == """
      New plan
      Ada  G1  fixed
      Ben  U6  was G2

      Order of moves
      1.  Ben  moves from G2 to U6

      Walking before    6.0 m
      Walking after   107.0 m
      Walking added   101.0 m  to meet access needs
      People moved          1  of at most 1

      """
  })
}

test "someone who has to move doesn't turn out the colleague that they work with" with scenarios {
  with_machine(() => {
    write_desks("U1,\nG1,step-free\nG2,step-free\n")
    write_walkways("G1,hall,1.5\nG2,hall,1.5\nU1,hall,33.5\n")
    write_people("Ada,U1,step-free,\nBen,G1,,\nCleo,G2,,\n")
    write_trips("Ada,Ben,10\n")
    expect run_command("office --moves 2").stdout.starts_with("""
      New plan
      Ada   G2  was U1
      Ben   G1
      Cleo  U1  was G2

      """)
  })
}

test "needs that can't be met give exit code 1, and no plan" with scenarios {
  (people, problem) = each(
    ("Ada,U1,hoist,", "no desk meets Ada's needs (hoist)"),
    ("Ada,,hoist,", "no desk meets Ada's needs (hoist)"),
    ("Ada,U1,step-free,yes", "Ada is fixed at U1, which doesn't meet their needs (step-free)"),
    (
      "Ada,U1,quiet;standing,\nBen,U6,quiet;standing,",
      "there are too few suitable desks, and Ada would go without",
    ),
    ("Ada,U1,quiet,\nBen,U2,quiet,", "meeting everyone's access needs takes --moves 2 or more"),
  )
  with_example(() => {
    write_people(people)
    write_trips("")
    expect run_command("office --moves 1")
      == CommandResult { exit_code: 1, stderr: "seating: {problem}\n" }
  })
}

test "a leaver's desk is free, and their needs and trips count for nothing" with scenarios {
  with_machine(() => {
    write_desks("A,\nB,\nC,\n")
    write_walkways("A,B,2.0\nB,C,18.0\n")
    write_people("Ann,A,,yes,\nBob,C,,,\nLeonie,B,quiet,yes,yes\n", with_leaving)
    write_trips("Bob,Ann,10\nLeonie,Ann,50\nBob,Leonie,7\n")
    expect run_command("office --moves 1") == CommandResult {
      stdout: """
        New plan
        Ann  A  fixed
        Bob  B  was C

        Order of moves
        1.  Leonie  clears B and leaves
        2.  Bob     moves from C to B

        Walking before  200.0 m
        Walking after    20.0 m
        Walking saved   180.0 m  90.0%
        People moved          1  of at most 1

        """,
    }
  })
}

test "everyone may leave, and that's a step each but no move" with scenarios {
  with_example(() => {
    write_people("Ben,U1,,,yes\nAda,G1,,,yes\n", with_leaving)
    write_trips("Ada,Ben,2\n")
    expect run_command("office --moves 0").stdout == """
      New plan

      Order of moves
      1.  Ben  clears U1 and leaves
      2.  Ada  clears G1 and leaves

      Walking before  0.0 m
      Walking after   0.0 m
      Walking saved   0.0 m
      People moved        0  of at most 0

      """
  })
}

test "a `leaving` that isn't yes, no or blank gives exit code 2" with scenarios {
  with_machine(() => {
    write_desks("A,\nB,\n")
    write_walkways("A,B,10.0\n")
    write_people("Ann,A,,,No\nBob,B,,,soon\n", with_leaving)
    write_trips("")
    expect run_command("office --moves 0") == CommandResult {
      exit_code: 2,
      stderr: "seating: people.csv: line 3: leaving must be yes, no or blank\n",
    }
  })
}

test "newcomers get good desks even if nobody may move" with scenarios {
  with_machine(() => {
    write_desks("A,\nB,\nC,\nD,quiet\nE,\n")
    write_walkways("A,B,2.0\nB,C,3.0\nC,D,10.0\nD,E,20.0\n")
    write_people("Nia,,quiet,\nAnn,A,,\nOli,,,\nBob,E,,\n")
    write_trips("Ann,Bob,2\nNia,Ann,10\nOli,Ann,1\nOli,Nia,4\n")
    expect run_command("office --moves 0") == CommandResult {
      stdout: """
        New plan
        Nia  D  new
        Ann  A
        Oli  C  new
        Bob  E

        Order of moves
        1.  Nia  starts at D
        2.  Oli  starts at C

        Walking before   70.0 m
        Walking after    70.0 m
        Walking saved     0.0 m
        Newcomers add   195.0 m
        Walking in all  265.0 m
        People moved          0  of at most 0

        """,
    }
  })
}

test "staff make way if a newcomer saves more than they lose" with scenarios {
  with_machine(() => {
    write_desks("A,\nB,\nC,\n")
    write_walkways("A,B,2.0\nB,C,18.0\n")
    write_people("Ann,A,,yes\nBob,B,,\nNia,,,\n")
    write_trips("Bob,Ann,1\nNia,Ann,10\n")
    expect run_command("office --moves 1") == CommandResult {
      stdout: """
        New plan
        Ann  A  fixed
        Bob  C  was B
        Nia  B  new

        Order of moves
        1.  Bob  moves from B to C
        2.  Nia  starts at B

        Walking before   2.0 m
        Walking after   20.0 m
        Walking added   18.0 m  for newcomers or access needs
        Newcomers add   20.0 m
        Walking in all  40.0 m
        People moved         1  of at most 1

        """,
    }
  })
}

test "making way for a newcomer's need is a move, and the only one" with scenarios {
  with_machine(() => {
    write_desks("A,\nB,step-free\nC,\n")
    write_walkways("A,B,10.0\nB,C,10.0\n")
    write_people("Nia,,step-free,,\nAnn,A,,,\nBob,B,,,\nLeo,C,,,yes\n", with_leaving)
    write_trips("Ann,Bob,3\nNia,Bob,2\nNia,Leo,9\n")
    expect run_command("office --moves 1") == CommandResult {
      stdout: """
        New plan
        Nia  B  new
        Ann  A
        Bob  C  was B

        Order of moves
        1.  Leo  clears C and leaves
        2.  Bob  moves from B to C
        3.  Nia  starts at B

        Walking before  30.0 m
        Walking after   60.0 m
        Walking added   30.0 m  for newcomers or access needs
        Newcomers add   20.0 m
        Walking in all  80.0 m
        People moved         1  of at most 1

        """,
    }

    expect run_command("office --moves 0") == CommandResult {
      exit_code: 1,
      stderr: "seating: meeting everyone's access needs takes --moves 1 or more\n",
    }
  })
}

test "more people than desks gives exit code 1, whatever their needs" with scenarios {
  needs = each("", "hoist")
  with_machine(() => {
    write_desks("A,\nB,\n")
    write_walkways("A,B,10.0\n")
    too_many = CommandResult {
      exit_code: 1,
      stderr: "seating: there are more people (3) than desks (2)\n",
    }

    write_people("Ann,A,{needs},\nNia,,,\nOli,,,\n")
    write_trips("")
    expect run_command("office --moves 5") == too_many

    write_people("Ann,A,{needs},,\nLeo,B,,,yes\nNia,,,,\nOli,,,,\n", with_leaving)
    expect run_command("office --moves 5") == too_many

    write_people("Ann,A,,,yes\nLeo,B,,,yes\nNia,,,,\nOli,,,,\n", with_leaving)
    expect run_command("office --moves 0").exit_code == 0
  })
}

// What's printed if Bob, who makes 5 trips to Ann, may have C but nothing nearer.
fn bob_moves_to_c() -> CommandResult {
  CommandResult {
    stdout: """
      New plan
      Ann  A  fixed
      Bob  C  was D

      Order of moves
      1.  Bob  moves from D to C

      Walking before  75.0 m
      Walking after   25.0 m
      Walking saved   50.0 m  66.7%
      People moved         1  of at most 1

      """,
  }
}

fn write_corridor_with_b_closed() {
  write_desks("A,,\nB,,yes\nC,,\nD,,\n", with_closed)
  write_walkways(corridor)
}

test "a closed desk is given to nobody, though routes lead past it" with scenarios {
  with_machine(() => {
    write_corridor_with_b_closed()
    write_people("Ann,A,,yes\nBob,D,,\n")
    write_trips("Bob,Ann,5\n")
    expect run_command("office --moves 1") == bob_moves_to_c()
  })
}

test "someone at a closed desk moves, even if that adds walking" with scenarios {
  with_machine(() => {
    write_corridor_with_b_closed()
    write_people("Ann,A,,yes\nBob,B,,\n")
    write_trips("Bob,Ann,5\n")
    expect run_command("office --moves 3") == CommandResult {
      stdout: """
        New plan
        Ann  A  fixed
        Bob  C  was B

        Order of moves
        1.  Bob  moves from B to C

        Walking before  10.0 m
        Walking after   25.0 m
        Walking added   15.0 m  for closed desks or access needs
        People moved         1  of at most 3

        """,
    }
  })
}

test "a colleague makes way for the need of someone whose desk is closed" with scenarios {
  with_machine(() => {
    write_desks("A,,\nB,step-free,yes\nC,step-free,\nD,,\n", with_closed)
    write_walkways(corridor)
    write_people("Ann,A,,yes\nBob,B,step-free,\nCy,C,,\n")
    write_trips("Bob,Ann,4\nCy,Ann,1\n")
    expect run_command("office --moves 4") == CommandResult {
      stdout: """
        New plan
        Ann  A  fixed
        Bob  C  was B
        Cy   D  was C

        Order of moves
        1.  Cy   moves from C to D
        2.  Bob  moves from B to C

        Walking before  13.0 m
        Walking after   35.0 m
        Walking added   22.0 m  for closed desks or access needs
        People moved         2  of at most 4

        """,
    }
  })
}

test "a newcomer and someone whose desk is closed share out the open ones" with scenarios {
  with_machine(() => {
    write_corridor_with_b_closed()
    write_people("Ann,A,,yes\nBob,B,,\nDee,,,\n")
    write_trips("Bob,Ann,2\nDee,Ann,6\n")
    expect run_command("office --moves 2") == CommandResult {
      stdout: """
        New plan
        Ann  A  fixed
        Bob  D  was B
        Dee  C  new

        Order of moves
        1.  Bob  moves from B to D
        2.  Dee  starts at C

        Walking before   4.0 m
        Walking after   30.0 m
        Walking added   26.0 m  for newcomers, closed desks or access needs
        Newcomers add   30.0 m
        Walking in all  60.0 m
        People moved         1  of at most 2

        """,
    }
  })
}

test "if closed desks clash with another rule, there's exit code 1, and no plan" with scenarios {
  (people, problem) = each(
    ("Ann,B,,yes", "Ann is fixed at B, which is closed"),
    ("Ann,B,hoist,yes", "Ann is fixed at B, which is closed"),
    ("Ann,A,quiet,", "no open desk meets Ann's needs (quiet)"),
    ("Ann,B,quiet,", "no open desk meets Ann's needs (quiet)"),
    ("Ann,B,hoist,", "no desk meets Ann's needs (hoist)"),
    (
      "Ann,B,standing,\nBob,D,standing,yes",
      "there are too few suitable desks, and Ann would go without",
    ),
    (
      "Ann,B,,",
      "clearing the closed desks and meeting everyone's access needs takes --moves 1 or more",
    ),
    ("Ann,A,standing,", "meeting everyone's access needs takes --moves 1 or more"),
  )
  with_machine(() => {
    write_desks("A,,\nB,quiet;standing,yes\nC,,\nD,standing,\n", with_closed)
    write_walkways(corridor)
    write_people(people)
    write_trips("")
    expect run_command("office --moves 0")
      == CommandResult { exit_code: 1, stderr: "seating: {problem}\n" }
  })
}

test "each reason why someone can have no desk has its own message" with scenarios {
  (people, problem) = each(
    ("Ann,B,hoist,yes\nBob,C,,\n", "Ann is fixed at B, which is closed"),
    ("Ann,A,quiet,yes\nBob,C,,\n", "Ann is fixed at A, which doesn't meet their needs (quiet)"),
    ("Ann,A,,yes\nBob,,quiet,\n", "no open desk meets Bob's needs (quiet)"),
    ("Ann,A,,yes\nBob,C,\"Quiet, hoist\",\n", "no desk meets Bob's needs (quiet; hoist)"),
  )
  with_machine(() => {
    write_desks("A,,\nB,quiet,yes\nC,,\n", with_closed)
    write_walkways(c_far_off)
    write_people(people)
    write_trips("Bob,Ann,5\n")
    expect run_command("office --moves 2")
      == CommandResult { exit_code: 1, stderr: "seating: {problem}\n" }
  })
}

test "a leaver clears a closed desk, and no newcomer gets it" with scenarios {
  fixed = each("", "yes")
  with_machine(() => {
    write_corridor_with_b_closed()
    write_people("Ann,A,,,\nBob,B,,{fixed},yes\nDee,,,,\n", with_leaving)
    write_trips("Bob,Ann,9\nDee,Ann,3\n")
    expect run_command("office --moves 0") == CommandResult {
      stdout: """
        New plan
        Ann  A
        Dee  C  new

        Order of moves
        1.  Bob  clears B and leaves
        2.  Dee  starts at C

        Walking before   0.0 m
        Walking after    0.0 m
        Walking saved    0.0 m
        Newcomers add   15.0 m
        Walking in all  15.0 m
        People moved         0  of at most 0

        """,
    }
  })
}

test "a closed desk meets nobody's need" with scenarios {
  with_machine(() => {
    write_desks("no,A,\n,B,\n YES ,C,quiet\nNo,D,quiet\n", headings: "Closed,desk,features")
    write_walkways(corridor)
    write_people("Ann,A,,yes\nBob,B,quiet,\n")
    write_trips("Bob,Ann,1\n")
    expect run_command("office --moves 1") == CommandResult {
      stdout: """
        New plan
        Ann  A  fixed
        Bob  D  was B

        Order of moves
        1.  Bob  moves from B to D

        Walking before   2.0 m
        Walking after   15.0 m
        Walking added   13.0 m  to meet access needs
        People moved         1  of at most 1

        """,
    }
  })
}

test "more people than open desks gives exit code 1" with scenarios {
  people = each("Ann,A,,\nBob,D,,\nDee,,,\n", "Ann,A,hoist,\nBob,B,,yes\nDee,D,,\n")
  with_machine(() => {
    write_desks("A,,\nB,,yes\nC,,yes\nD,,\n", with_closed)
    write_walkways(corridor)
    write_people(people)
    write_trips("Bob,Ann,5\n")
    expect run_command("office --moves 3") == CommandResult {
      exit_code: 1,
      stderr: "seating: there are more people (3) than open desks (2)\n",
    }
  })
}

test "a `closed` that isn't yes, no or blank gives exit code 2" with scenarios {
  with_machine(() => {
    write_desks("A,,\nB,,soon\nC,,\nD,,\n", with_closed)
    write_walkways(corridor)
    write_people("Ann,A,,yes\nBob,D,,\n")
    write_trips("Bob,Ann,5\n")
    expect run_command("office --moves 1") == CommandResult {
      exit_code: 2,
      stderr: "seating: desks.csv: line 3: closed must be yes, no or blank\n",
    }
  })
}

test "an office may be empty" with scenarios {
  with_machine(() => {
    write_people("")
    write_trips("")
    write_desks("")
    write_walkways("")
    expect run_command("office --moves 3").stdout.ends_with("0  of at most 3\n")
  })
}

test "a wrong option gives exit code 2" with scenarios {
  options = each("", "--moves -1", "--moves 2 --patience 0")
  with_example(() => { expect run_command("office {options}").exit_code == 2 })
}

test "a file that's missing or wrong gives exit code 2" with scenarios {
  with_example(() => {
    expect run_command("x --moves 1") == CommandResult {
      exit_code: 2,
      stderr: "seating: \"x/desks.csv\": no such file or folder\n",
    }

    write_file("office/trips.csv", "person,colleague,trips\nAda,\u{1b}[2J,1\n")
    expect run_command("office --moves 1") == CommandResult {
      exit_code: 2,
      stderr: "seating: trips.csv: line 2: there's no person called \"\\x1b[2J\"\n",
    }
  })
}

test "a mistake in trips.csv is named before one in walkways.csv" with scenarios {
  with_machine(() => {
    write_desks("A,\nB,\nC,\n")
    write_walkways("A,B,far\nB,C,118\n")
    write_people("Ann,A,,yes\nBob,C,,\n")
    write_trips("Bob,Ann,5\nBob,Cy,1\n")
    expect run_command("office --moves 1") == CommandResult {
      exit_code: 2,
      stderr: "seating: trips.csv: line 3: there's no person called \"Cy\"\n",
    }
  })
}

// What's printed if Ann stays at A and Bob at B. The columns suit 100.0 to 999.9 metres.
fn nobody_moves(metres: Str) -> CommandResult {
  CommandResult {
    stdout: """
      New plan
      Ann  A
      Bob  B

      Order of moves
      Nobody moves.

      Walking before  {metres} m
      Walking after   {metres} m
      Walking saved     0.0 m
      People moved          0  of at most 0

      """,
  }
}

test "a place that only one row names gives exit code 2, and no plan" with scenarios {
  (walkways, line, place) = each(
    ("A,B,90\nA,lift,5\nLift,B,5\n", 3, "lift"),
    ("A,hall,5\nhall,stairs,5\nstiars,B,5\n", 3, "stairs"),
    ("A,B,90\nlobby,lobby,1\n", 3, "lobby"),
    ("A,B,90\n\nporch,attic,1\n", 4, "porch"),
  )
  with_machine(() => {
    write_desks("A,\nB,\n")
    write_walkways(walkways)
    write_people("Ann,A,,\nBob,B,,\n")
    write_trips("Ann,Bob,10\n")
    expect run_command("office --moves 0") == CommandResult {
      exit_code: 2,
      stderr: "seating: walkways.csv: line {line}: \"{place}\" isn't a desk and no other row "
        + "names it, so correct the spelling or remove the row\n",
    }
  })
}

test "a place that two rows name is accepted" with scenarios {
  (walkways, metres) =
    each(("A,B,90\nA,lift,5\nlift,B,5\n", "100.0"), ("A,B,90\nA,kitchen,5\nkitchen,A,7\n", "900.0"))
  with_machine(() => {
    write_desks("A,\nB,\n")
    write_walkways(walkways)
    write_people("Ann,A,,\nBob,B,,\n")
    write_trips("Ann,Bob,10\n")
    expect run_command("office --moves 0") == nobody_moves(metres)
  })
}

test "two desks that print alike give exit code 2, and no plan" with scenarios {
  with_machine(() => {
    write_desks("A,\nA\u{200e},\nB,\n")
    write_walkways("A,B,20\nA\u{200e},B,2\n")
    write_people("Ann,A,,\nBob,B,,yes\n")
    write_trips("Ann,Bob,10\n")
    expect run_command("office --moves 1") == CommandResult {
      exit_code: 2,
      stderr: "seating: desks.csv: line 3: \"A\\xe2\\x80\\x8e\" prints like an earlier name\n",
    }
  })
}

test "two people who print alike give exit code 2, and no plan" with scenarios {
  with_machine(() => {
    write_desks("A,\nB,\n")
    write_walkways("A,B,20\n")
    write_people("Ann\u{1},A,,\nAnn\u{2},B,,\n")
    write_trips("")
    expect run_command("office --moves 0") == CommandResult {
      exit_code: 2,
      stderr: "seating: people.csv: line 3: \"Ann\\x02\" prints like an earlier name\n",
    }
  })
}

test "a name that prints as nothing gives exit code 2, and no plan" with scenarios {
  with_machine(() => {
    write_desks("A,\nB,\n")
    write_walkways("A,B,10.0\n")
    write_people("Ann,A,,\n\u{200e},B,,\n")
    write_trips("")
    expect run_command("office --moves 0") == CommandResult {
      exit_code: 2,
      stderr: "seating: people.csv: line 3: the person has no name\n",
    }
  })
}

test "a name may have an invisible mark, which other files have to spell too" with scenarios {
  with_machine(() => {
    write_desks("A,\nB,\n")
    write_walkways("A,B,20\n")
    write_people("Ann\u{200f},A,,\nBob,B,,\n")
    write_trips("Ann\u{200f},Bob,10\n")
    expect run_command("office --moves 0") == nobody_moves("200.0")

    write_people("Ann\u{200f},A,,\nBob,B,,\n")
    write_trips("Ann,Bob,10\n")
    expect run_command("office --moves 0") == CommandResult {
      exit_code: 2,
      stderr: "seating: trips.csv: line 2: there's no person called \"Ann\"\n",
    }
  })
}

test "ditto marks give exit code 2, and don't lose a row" with scenarios {
  (file, line) = each(("people", 3), ("trips", 4))
  with_machine(() => {
    write_desks("A,\nB,\nC,\nD,\n")
    write_walkways(corridor)
    if file == "people" {
      write_people(
        "Bob,D,,,sales\nAnn,A,,yes,\"\nCy,B,,yes,\"\n",
        headings: "person,desk,needs,fixed,notes",
      )
      write_trips("Bob,Ann,5\n")
    } else {
      write_people("Ann,A,,yes\nBob,D,,\n")
      write_trips(
        "weekly,Bob,Ann,5\n\n\",Ann,Bob,9\n\",Bob,Ann,4\n",
        headings: "notes,person,colleague,trips",
      )
    }

    expect run_command("office --moves 1") == CommandResult {
      exit_code: 2,
      stderr: "seating: {file}.csv: line {line}: a quote isn't closed on this line, and no cell "
        + "may run over more than one line, so look for a stray quotation mark\n",
    }
  })
}

test "an invisible mark doesn't hide a heading" with scenarios {
  with_machine(() => {
    write_desks("A,,\nB,,yes\nC,,\nD,,\n", headings: "desk,features,closed \u{200b}")
    write_walkways(corridor)
    write_people(
      "Ann,A,,yes,\nBob,B,,,\nCy,C,,,yes\n",
      headings: "person,desk,ne\u{200f}eds,fixed,\u{feff}leaving",
    )
    write_trips("Bob,Ann,5\n")
    expect run_command("office --moves 1") == CommandResult {
      stdout: """
        New plan
        Ann  A  fixed
        Bob  C  was B

        Order of moves
        1.  Cy   clears C and leaves
        2.  Bob  moves from B to C

        Walking before  10.0 m
        Walking after   25.0 m
        Walking added   15.0 m  for closed desks or access needs
        People moved         1  of at most 1

        """,
    }

    write_desks("A,,,\nB,,,yes\nC,,,\nD,,,\n", headings: "desk,features,closed,closed\u{200e}")
    expect run_command("office --moves 1") == CommandResult {
      exit_code: 2,
      stderr: "seating: desks.csv: two columns are called \"closed\"\n",
    }
  })
}

test "an invisible mark doesn't hide a feature, or make a need" with scenarios {
  with_machine(() => {
    write_desks("A,\nB,\nC,standing\u{200e}\nD,standing\n")
    write_walkways(corridor)
    write_people("Ann,A,\u{200b},yes\nBob,D,\u{61c}standing,\n")
    write_trips("Bob,Ann,5\n")
    expect run_command("office --moves 1") == bob_moves_to_c()
  })
}

// Runs an office in which Ann is fixed at A, and Bob makes 5 trips to her from C.
fn expect_bob_to_move_to_b() {
  write_walkways(c_far_off)
  write_trips("Bob,Ann,5\n")
  expect run_command("office --moves 1") == CommandResult {
    stdout: """
      New plan
      Ann  A  fixed
      Bob  B  was C

      Order of moves
      1.  Bob  moves from C to B

      Walking before  600.0 m
      Walking after    10.0 m
      Walking saved   590.0 m  98.3%
      People moved          1  of at most 1

      """,
  }
}

test "a row is blank if it only has an invisible mark as a feature or a need" with scenarios {
  with_machine(() => {
    write_desks("A,\n,\u{200b}\nB,\nC,\n")
    write_people("Ann,A,,yes\n,,\u{200e},\nBob,C,,\n")
    expect_bob_to_move_to_b()
  })
}

test "a column that belongs to another file is ignored" with scenarios {
  with_machine(() => {
    write_desks("A,,soon\nB,,yes\nC,,\n", headings: "desk,features,leaving")
    write_people("Ann,A,,yes,yes\nBob,C,,,maybe\n", headings: "person,desk,needs,fixed,closed")
    expect_bob_to_move_to_b()
  })
}

test "a comma between features moves nobody" with scenarios {
  with_example(() => {
    desks = read_file("office/desks.csv") else panic("the example has desks")
    write_file("office/desks.csv", desks.replace("U2,standing", `U2,"standing, quiet"`))
    printed = run_command("office --moves 1").stdout
    expect printed.contains("Gus   U2\n") and printed.contains("Walking saved     878.0 m")

    write_desks("A,\nB,\"standing, quiet\"\nC,\nD,standing\n")
    write_walkways(corridor)
    write_people("Ann,A,,yes\nBob,B,standing,\n")
    write_trips("Bob,Ann,5\n")
    expect run_command("office --moves 1") == CommandResult {
      stdout: """
        New plan
        Ann  A  fixed
        Bob  B

        Order of moves
        Nobody moves.

        Walking before  10.0 m
        Walking after   10.0 m
        Walking saved    0.0 m
        People moved         0  of at most 1

        """,
    }
  })
}

test "features and needs may mix commas and semicolons" with scenarios {
  with_machine(() => {
    write_desks(
      "A,,\"by the door, 27\"\" screen\"\nB,quiet,\n"
        + "C,\"step-free; Standing,quiet,\",\nD,standing; quiet,\n",
      headings: "desk,features,notes",
    )
    write_walkways(corridor)
    write_people("Ann,A,,yes\nBob,D,\"quiet, standing\",\n")
    write_trips("Bob,Ann,5\n")
    expect run_command("office --moves 1") == bob_moves_to_c()
  })
}

test "two pairs come together, if there are moves to spare" with scenarios {
  var desks = "", walkways = "G,U,50\n"
  for pod in ["G", "U"] {
    for n in 1..=50 {
      desks.add("{pod}{n},\n")
      walkways.add("{pod}{n},{pod},{2 - n % 2}\n")
    }
  }

  with_machine(() => {
    write_desks(desks)
    write_walkways(walkways)
    write_people("Ann,G2,,\nBob,G7,,\nCy,U2,,\nDee,U6,,\n")
    write_trips("Bob,Ann,10\nCy,Dee,10\nBob,Dee,5\n")

    // That's the least there is, with everyone at an odd desk of one pod.
    expect run_command("office --moves 9").stdout.contains("Walking after    50.0 m")
  })
}

test "two of a team join the third, though neither would gain by going alone" with scenarios {
  with_machine(() => {
    write_desks("G1,,\nG2,quiet,\nG3,,\nU1,quiet,\nU2,,\nU3,,yes\n", with_closed)
    write_walkways("G,U,50.0\nG1,G,1.0\nG2,G,1.0\nG3,G,1.0\nU1,U,1.0\nU2,U,1.0\nU3,U,1.0\n")
    write_people("Ann,G1,,yes\nBob,U1,quiet,\nCy,U3,,\n")
    write_trips("Ann,Bob,5\nAnn,Cy,5\nBob,Cy,5\n")
    expect run_command("office --moves 9") == CommandResult {
      stdout: """
        New plan
        Ann  G1  fixed
        Bob  G2  was U1
        Cy   G3  was U3

        Order of moves
        1.  Bob  moves from U1 to G2
        2.  Cy   moves from U3 to G3

        Walking before  530.0 m
        Walking after    30.0 m
        Walking saved   500.0 m  94.3%
        People moved          2  of at most 9

        """,
    }
  })
}

test "a reader that goes away ends the tool with 141" with scenarios {
  with_example(() => {
    process = start_command("office --moves 1")
    process.close_output()
    expect process.wait_for_exit(1m) == 141
  })
}
