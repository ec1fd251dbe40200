import cli
import io
import system
import ./office { Office }
import ./planner
import ./reading
import ./report
import ./search

// Improves an office's seating plan, so that people walk less to reach their colleagues.
data Options {
  folder: cli.File,  // holds desks.csv, walkways.csv, people.csv and trips.csv
  moves: Size,       // move at most N people
  // stop after N steps that find no better plan
  patience: search.Patience = search.default_patience,
  seed: Int = 1,  // start the search's random choices from N
}

Options is cli.Cli { folder as "FOLDER" }

fn load(folder: Path) -> Office {
  reading.read_office(reading.Files {
    desks: io.read_text("{folder}/desks.csv"),
    walkways: io.read_text("{folder}/walkways.csv"),
    people: io.read_text("{folder}/people.csv"),
    trips: io.read_text("{folder}/trips.csv"),
  })
}

// Prints the message on standard error, with any control characters escaped, and returns the code.
fn complain(exit_code: u8, message: Str) -> u8 {
  io.report(exit_code, "seating: {system.unquoted_line(message)}")
}

fn main() -> u8 {
  options = cli.read<Options>("seating") catch e { return cli.report(e) }
  office = load(options.folder.path()) catch e {
    return match e {
      reading.BadInput(bad) => complain(2, bad.message)
      io.Error(unread) => complain(2, "{unread}")
    }
  }

  plan = planner.new_plan(office, options.moves, options.patience, options.seed) catch e {
    return complain(1, report.explain(office, e))
  }

  io.with_stdout(add => add(report.describe(plan))) catch e {
    return complain(3, "the output is incomplete: {e}")
  }

  0
}
