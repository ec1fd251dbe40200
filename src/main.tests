// These tests run the real main on a simulated machine.
import server/scenarios { CommandResult, run_command, start_command, write_file }

const example = embed "../example/"

// Runs a test's commands on a machine that has the example in the folder `office`.
fn with_example(scene: fn()) {
  scenarios.run(main, autostart: false, files: [("office/desks.csv", "")], () => {
    for (name, bytes) in example { write_file("office/{name}", bytes) }
    scene()
  })
}

test "prints the example's walking" with scenarios {
  with_example(() => {
    expect run_command("office") == CommandResult { stdout: "Walking now: 4485.0 m\n" }
  })
}

test "a file that's missing or wrong gives exit code 2" with scenarios {
  with_example(() => {
    expect run_command("x") == CommandResult {
      exit_code: 2,
      stderr: "seating: \"x/desks.csv\": no such file or folder\n",
    }

    write_file("office/trips.csv", "person,colleague,trips\nAda,\u{1b}[2J,1\n")
    expect run_command("office") == CommandResult {
      exit_code: 2,
      stderr: "seating: trips.csv: line 2: there's no person called \"\\x1b[2J\"\n",
    }
  })
}

test "a reader that goes away ends the tool with 141" with scenarios {
  with_example(() => {
    process = start_command("office")
    process.close_output()
    expect process.wait_for_exit(1m) == 141
  })
}
