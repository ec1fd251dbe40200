import cli
import io
import system
import ./office { Office }
import ./reading
import ./walking

// Improves an office's seating plan, so that people walk less to reach their colleagues.
data Options {
  folder: cli.File,  // holds desks.csv, walkways.csv, people.csv and trips.csv
}

Options is cli.Cli { folder as "FOLDER" }

fn load(folder: Path) -> Office {
  reading.read_office(reading.Files {
    desks: io.read_text("{folder}/desks.csv"),
    walkways: io.read_text("{folder}/walkways.csv"),
    people: io.read_text("{folder}/people.csv"),
    trips: io.read_text("{folder}/trips.csv"),
  })
}

// Prints the message on standard error, with any control characters escaped, and returns the code.
fn complain(exit_code: u8, message: Str) -> u8 {
  io.report(exit_code, "seating: {system.unquoted_line(message)}")
}

fn main() -> u8 {
  options = cli.read<Options>("seating") catch e { return cli.report(e) }
  office = load(options.folder.path()) catch e {
    return match e {
      reading.BadInput(bad) => complain(2, bad.message)
      io.Error(unread) => complain(2, "{unread}")
    }
  }

  walked = reading.Metres.units(walking.total(office, office.first_desks()))
  io.with_stdout(add => add("Walking now: {walked} m\n")) catch e {
    return complain(3, "the output is incomplete: {e}")
  }

  0
}
