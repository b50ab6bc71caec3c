// The command line and the ward file.
import server/scenarios { CommandResult, run_command, write_file }
import ./tool { run_ward, with_tool }
import ./ward_files {
  ChoreEntry, LinkEntry, WardFile, WorkerEntry, ana, chore, fixed_chore, hall_links, hall_ward,
  short_night,
}

// The washer reaches Room 1 at just the threshold, and the cart misses it by one decibel.
test "a file may be named, and have its own threshold" with scenarios {
  chores: List<ChoreEntry> = [
    ChoreEntry { ..chore("Washer", "Sluice", 20, "04:00-05:00"), decibels: 70 },
    ChoreEntry { ..fixed_chore("Cart", "Hall", 10, "01:00"), decibels: 64 },
  ]
  links = hall_links + [LinkEntry { between: ["Sluice", "Hall"], loss_db: 5 }]
  ward = WardFile { ..hall_ward([ana], chores), links, threshold_db: 45 }
  stdout = """
    Timetable for the night, 22:00-06:00

    Time         Chore         Worker  Old start  Heard in
    01:00-01:10  Cart (fixed)  Ana     01:00      -

    04:40-05:00  Washer        Ana     04:00      Room 1, Room 2

    Longest unbroken quiet

    Room    Old plan               New plan                Change
    Room 1    6h 00m  22:00-04:00    6h 40m  22:00-04:40  +0h 40m
    Room 2    6h 00m  22:00-04:00    6h 40m  22:00-04:40  +0h 40m

    The worst-off room gets 6h 40m of unbroken quiet, against 6h 00m under the old plan.

    """
  with_tool(() => {
    write_file("ward.json", ward.to_json())
    expect run_command("ward.json") == CommandResult { stdout }
  })
}

test "a command line with no ward exits with 2" with scenarios {
  stderr = "quiet-ward: too few arguments for WARD: expected 1 (see --help)\n"
  with_tool(() => {
    expect run_command("") == CommandResult { exit_code: 2, stderr }
  })
}

test "a missing or mistaken file exits with 2" with scenarios {
  with_tool(() => {
    expect run_command("x")
      == CommandResult { exit_code: 2, stderr: "quiet-ward: \"x\": no such file or folder\n" }
    expect run_ward(short_night([chore("Bins", "A", 9, "23:40-23:45")])) == CommandResult {
      exit_code: 2,
      stderr: "quiet-ward: chore \"Bins\" takes longer than its window, 23:40-23:45\n",
    }
  })
}

test "two workers whose names look alike are refused" with scenarios {
  workers: List<WorkerEntry> = [ana, WorkerEntry { name: "ana " }]
  ward = hall_ward(workers, [chore("Bins", "Hall", 10, "01:00-05:00")])
  stderr = "quiet-ward: two workers are named \"ana \"\n"
  with_tool(() => {
    expect run_ward(ward) == CommandResult { exit_code: 2, stderr }
  })
}

test "a chore at a place that isn't declared is refused" with scenarios {
  bins = ChoreEntry { ..chore("Bins", "Hall", 10, "01:00-05:00"), at: ["Halls"] }
  stderr = "quiet-ward: chore \"Bins\" is at \"Halls\", which isn't in rooms or places\n"
  with_tool(() => {
    expect run_ward(hall_ward([ana], [bins])) == CommandResult { exit_code: 2, stderr }
  })
}
