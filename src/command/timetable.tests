// The report for a ward that has no gaps and no favored room.
import server/scenarios { CommandResult, run_command, write_file }
import ./tool { run_ward, with_tool }
import ./ward_files { ana, chore, fixed_chore, hall_ward, short_night, small_ward, worker_with }

const small_report: [u8] = embed "../../examples/small.txt"

test "the example ward" with scenarios {
  with_tool(() => {
    write_file("small.json", small_ward)
    expect run_command("small.json") == CommandResult { stdout: small_report.utf8_lossy() }
  })
}

test "of plans that give the same quiet, the one that wakes the rooms least is chosen"
    with scenarios {
  ward = hall_ward(
    [worker_with("Ana", "linen"), worker_with("Ben", "bins")],
    [
      fixed_chore("Linen", "Hall", 10, "23:30").needing("linen"),
      chore("Bins", "Hall", 10, "22:30-23:40").needing("bins"),
    ],
  )
  stdout = """
    Timetable for the night, 22:00-06:00

    Time         Chore          Worker  Old start  Heard in
    23:30-23:40  Linen (fixed)  Ana     23:30      Room 1, Room 2
    23:30-23:40  Bins           Ben     22:30      Room 1, Room 2

    Longest unbroken quiet

    Room    Old plan               New plan               Change
    Room 1    6h 20m  23:40-06:00    6h 20m  23:40-06:00    none
    Room 2    6h 20m  23:40-06:00    6h 20m  23:40-06:00    none

    The worst-off room gets 6h 20m of unbroken quiet, against 6h 20m under the old plan.

    """
  with_tool(() => { expect run_ward(ward) == CommandResult { stdout } })
}

test "one room may have no quiet, and another two stretches that are as long" with scenarios {
  ward = hall_ward(
    [worker_with("Ana", "pump"), worker_with("Ben", "check")],
    [
      fixed_chore("Pump", "Sluice", 480, "22:00").needing("pump"),
      fixed_chore("Check", "Room 1", 10, "01:55").needing("check"),
    ],
  )
  stdout = """
    Timetable for the night, 22:00-06:00

    Time         Chore          Worker  Old start  Heard in
    22:00-06:00  Pump (fixed)   Ana     22:00      Room 2
    01:55-02:05  Check (fixed)  Ben     01:55      Room 1

    Longest unbroken quiet

    Room    Old plan               New plan               Change
    Room 1    3h 55m  22:00-01:55    3h 55m  22:00-01:55    none
    Room 2    0h 00m                 0h 00m                 none

    The worst-off room gets 0h 00m of unbroken quiet, against 0h 00m under the old plan.

    """
  with_tool(() => { expect run_ward(ward) == CommandResult { stdout } })
}

test "with no chores, every room is quiet all night" with scenarios {
  ward = hall_ward([ana], [])
  stdout = """
    Timetable for the night, 22:00-06:00

    There are no chores.

    Longest unbroken quiet

    Room    Old plan               New plan               Change
    Room 1    8h 00m  22:00-06:00    8h 00m  22:00-06:00    none
    Room 2    8h 00m  22:00-06:00    8h 00m  22:00-06:00    none

    The worst-off room gets 8h 00m of unbroken quiet, against 8h 00m under the old plan.

    """
  with_tool(() => { expect run_ward(ward) == CommandResult { stdout } })
}

test "a night may have no chores, or no quiet" with scenarios {
  with_tool(() => {
    empty = run_ward(short_night([])).stdout
    expect empty.contains("There are no chores.\n") and empty.contains("gets 0h 40m")

    full = run_ward(short_night([fixed_chore("Floor", "A", 40, "23:40")])).stdout
    expect full.contains("\nA       0h 00m      0h 00m      none\n")
  })
}
