// Runs that fail though the ward file is sound: exit codes 1, 3 and 4.
import glue
import server/scenarios { CommandResult, run_command, start_command }
import ../old_module { Floor, Noise, OldModule }
import ../ward { Chore, Slot, Worker }
import ./tool { run_ward, with_tool }
import ./ward_files { fixed_chore, short_night, small_ward }

test "two fixed chores that need the same worker can't be timetabled" with scenarios {
  ward = short_night([fixed_chore("Floor", "A", 20, "23:40"), fixed_chore("Bins", "A", 5, "23:45")])
  stderr = "quiet-ward: no timetable was found with every chore in it: "
    + "the best attempt had no worker free for \"Floor\"\n"
  with_tool(() => {
    expect run_ward(ward) == CommandResult { exit_code: 1, stderr }
  })
}

test "a timetable that can't be written exits with 3" with scenarios {
  with_tool(() => {
    command = start_command("-", has_piped_output: true)
    command.close_output()
    command.type_text(short_night([]).to_json())
    command.close_input()
    expect command.wait_for_exit(10s) == 3
    expect command.stderr().starts_with("quiet-ward: the output is incomplete: ")
  })
}

test "nothing is printed if the old module gives a wrong answer" with scenarios {
  OldModule.earliest_plan.answer_next(some([]))
  stderr = "quiet-ward: the old module is wrong: its plan breaks a rule\n"
  with_tool(() => {
    expect run_command("-", input: small_ward) == CommandResult { exit_code: 4, stderr }
  })
}

type BrokenModule {}

BrokenModule is OldModule {
  fn rooms_hearing(self, _floor: Floor, _noises: [Noise]) -> List<List<Size>> {
    fail glue.LibraryError { message: "KeyError" }
  }

  fn earliest_plan(self, _chores: [Chore], _workers: [Worker]) -> List<Slot>? { none }
}

test "an exception in Python is reported" with scenarios, OldModule = BrokenModule {} {
  stderr = "quiet-ward: the old module failed: KeyError\n"
  with_tool(() => {
    expect run_command("-", input: small_ward) == CommandResult { exit_code: 4, stderr }
  })
}
