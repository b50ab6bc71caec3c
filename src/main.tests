// These tests run the real main, and the real Python, on a simulated machine.
import server/scenarios { CommandResult, run_command, start_command }
import ./old_module { Floor, Noise, OldModule }
import ./ward { Chore, Slot, Worker }

const small_ward: [u8] = embed "../examples/small.json"
const small_report: [u8] = embed "../examples/small.txt"

fn with_tool(scene: fn()) {
  scenarios.run(main, autostart: false, files: [("small.json", small_ward)], scene)
}

// A ward with one worker, and a night of 40 minutes. Each chore is a name, a length and a timing.
fn short_night(chores: [(Str, Int, Str)]) -> Text {
  entries = chores.map(((name, minutes, timing)) => {
    `{"at": ["A"], "decibels": 50, ` + "\"name\": \"{name}\", \"minutes\": {minutes}, {timing}}"
  })

  `{"night": "23:40-00:20", "rooms": ["A"], "workers": [{"name": "Ana"}], "chores": [`
    + entries.join(", ")
    + "]}"
}

test "the example ward" with scenarios {
  with_tool(() => {
    expect run_command("small.json") == CommandResult { stdout: small_report.utf8_lossy() }
  })
}

test "a timetable is printed even if there's no old plan" with scenarios {
  input =
    short_night([("Floor", 18, `"window": "23:40-00:17"`), ("Bins", 5, `"window": "23:55-00:03"`)])
  expected = """
    Timetable for the night, 23:40-00:20

    Time         Chore  Worker  Old start  Heard in
    23:40-23:58  Floor  Ana     -          A
    23:58-00:03  Bins   Ana     -          A

    Longest unbroken quiet

    Room  Old plan    New plan               Change
    A            -      0h 17m  00:03-00:20       -

    The worst-off room gets 0h 17m of unbroken quiet. The old module couldn't fit every chore in.

    """
  with_tool(() => {
    expect run_command("-", input: input) == CommandResult { stdout: expected }
  })
}

test "a night may have no chores, or no quiet" with scenarios {
  with_tool(() => {
    empty = run_command("-", input: short_night([])).stdout
    expect empty.contains("There are no chores.\n") and empty.contains("gets 0h 40m")

    full = run_command("-", input: short_night([("Floor", 40, `"fixed": "23:40"`)])).stdout
    expect full.contains("\nA       0h 00m      0h 00m      none\n")
  })
}

test "two fixed chores that need the same worker can't be timetabled" with scenarios {
  input = short_night([("Floor", 20, `"fixed": "23:40"`), ("Bins", 5, `"fixed": "23:45"`)])
  stderr = "quiet-ward: no timetable was found with every chore in it: "
    + "the best attempt had no worker free for \"Floor\"\n"
  with_tool(() => {
    expect run_command("-", input: input) == CommandResult { exit_code: 1, stderr }
  })
}

test "a missing or mistaken file exits with 2" with scenarios {
  with_tool(() => {
    expect run_command("x")
      == CommandResult { exit_code: 2, stderr: "quiet-ward: \"x\": no such file or folder\n" }
    expect run_command("-", input: short_night([("Bins", 9, `"window": "23:40-23:45"`)]))
      == CommandResult {
        exit_code: 2,
        stderr: "quiet-ward: chore \"Bins\" takes longer than its window, 23:40-23:45\n",
      }
  })
}

test "a command line with no ward exits with 2" with scenarios {
  stderr = "quiet-ward: too few arguments for WARD: expected 1 (see --help)\n"
  with_tool(() => {
    expect run_command("") == CommandResult { exit_code: 2, stderr }
  })
}

test "a timetable that can't be written exits with 3" with scenarios {
  with_tool(() => {
    command = start_command("-", has_piped_output: true)
    command.close_output()
    command.type_text(short_night([]))
    command.close_input()
    expect command.wait_for_exit(10s) == 3
    expect command.stderr().starts_with("quiet-ward: the output is incomplete: ")
  })
}

test "nothing is printed if the old module gives a wrong answer" with scenarios {
  OldModule.earliest_plan.answer_next(some([]))
  stderr = "quiet-ward: the old module is wrong: its plan breaks a rule\n"
  with_tool(() => {
    expect run_command("small.json") == CommandResult { exit_code: 4, stderr }
  })
}

type BrokenModule {}

BrokenModule is OldModule {
  fn rooms_hearing(self, _floor: Floor, _noises: [Noise]) -> List<List<Size>> {
    fail glue.LibraryError { message: "KeyError" }
  }

  fn earliest_plan(self, _chores: [Chore], _workers: [Worker]) -> List<Slot>? { none }
}

test "an exception in Python is reported" with scenarios, OldModule = BrokenModule {} {
  stderr = "quiet-ward: the old module failed: KeyError\n"
  with_tool(() => {
    expect run_command("small.json") == CommandResult { exit_code: 4, stderr }
  })
}
