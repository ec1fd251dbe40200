import cli
import io
import system
import ./csv_file { BadInput }
import ./floor_plan { has_no_lone_place }
import ./naming { print_differently }
import ./no_plan { NoPlan }
import ./office { Office, names_of }
import ./planner
import ./reading
import ./report { Report }
import ./search

// Improves an office's seating plan, so that people walk less to reach their colleagues.
data Options {
  folder: cli.File,  // holds desks.csv, walkways.csv, people.csv and trips.csv
  moves: Size,       // move at most N people
  // stop after N steps that find no better plan
  patience: search.Patience = search.default_patience,
  seed: Int = 1,  // start the search's random choices from N
}

Options is cli.Cli { folder as "FOLDER" }

fn load(folder: Path) -> Office {
  reading.read_office(reading.Files {
    desks: io.read_text("{folder}/desks.csv"),
    walkways: io.read_text("{folder}/walkways.csv"),
    people: io.read_text("{folder}/people.csv"),
    trips: io.read_text("{folder}/trips.csv"),
  })
}

// Prints the message on standard error, with any control characters escaped, and returns the code.
fn complain(exit_code: u8, message: Str) -> u8 {
  io.report(exit_code, "seating: {system.unquoted_line(message)}")
}

fn main() -> u8 {
  // The plan is for the office and the limit that were asked for, and the report is of that plan.
  claim before planner.new_plan(office, limit, _, _) {
    (any load(_) returned loaded { identical(loaded, office) })
      and any cli.read<Options>(_, _, _, _, _) returned options { options.moves == limit }
  }

  claim before Report.text(report) {
    any planner.new_plan(_, _, _, _) returned plan { identical(report.plan, plan) }
  }

  // No printed plan has anyone at a closed desk.
  claim before Report.text(report) {
    every desk in report.plan.desk_of { not report.plan.office.desks[desk].is_closed }
  }

  // No plan is printed from a floor plan in which only one row names a place that isn't a desk.
  claim before Report.text(report) {
    has_no_lone_place(report.plan.office.distances.walkways, report.plan.office.desks.size)
  }

  // In a printed plan, no name is blank, and no two desks or two people have the same one.
  claim before Report.text(report) {
    print_differently(report.plan.office.desks.map(desk => desk.name))
      and print_differently(names_of(report.plan.office.people, report.plan.office.leavers))
  }

  // Unless it's asked for help, a run that succeeds prints that report, and nothing else.
  claim if result == 0 and cli.report never called {
    any Report.text(_) returned text { io.printed() == text.bytes }
  }

  claim before io.with_stdout(_) { Report.text returned _ }
  claim never uses files except [files.read]
  claim never uses programs

  options = cli.read<Options>("seating") catch e { return cli.report(e) }
  office = load(options.folder.path()) catch e {
    return match e {
      BadInput(bad) => complain(2, bad.message)
      NoPlan(reason) => complain(1, reason.message())
      io.Error(unread) => complain(2, "{unread}")
    }
  }

  plan = planner.new_plan(office, options.moves, options.patience, options.seed) catch reason {
    return complain(1, reason.message())
  }

  text = Report(plan).text()
  io.with_stdout(add => add(text)) catch e { return complain(3, "the output is incomplete: {e}") }

  0
}
