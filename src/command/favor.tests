// The option --favor.
import server/scenarios { CommandResult }
import ./tool { run_ward, with_tool }
import ./ward_files {
  ChoreEntry, WardFile, WorkerEntry, chore, fixed_chore, hall_ward, worker_with,
}

test "a chore that isn't joined to the favored room keeps its usual time" with scenarios {
  workers: List<WorkerEntry> = [worker_with("Ana", "linen"), worker_with("Ben", "bins")]
  chores: List<ChoreEntry> = [
    fixed_chore("Late check", "Room 1", 5, "23:30").needing("linen"),
    fixed_chore("Early check", "Room 2", 5, "04:00").needing("linen"),
    chore("Linen", "Hall", 20, "23:00-05:00").needing("linen"),
    chore("Bins", "Room 3", 10, "04:30-05:00").needing("bins"),
  ]
  ward = WardFile { ..hall_ward(workers, chores), rooms: ["Room 1", "Room 2", "Room 3"] }
  stdout = """
    Timetable for the night, 22:00-06:00

    Time         Chore                Worker  Old start  Heard in
    23:00-23:20  Linen                Ana     23:00      Room 1, Room 2

    23:30-23:35  Late check (fixed)   Ana     23:30      Room 1

    04:00-04:05  Early check (fixed)  Ana     04:00      Room 2

    04:50-05:00  Bins                 Ben     04:30      Room 3

    Longest unbroken quiet

    Room    Old plan               New plan                Change
    Room 1    6h 25m  23:35-06:00    6h 25m  23:35-06:00     none
    Room 2    4h 40m  23:20-04:00    4h 40m  23:20-04:00     none
    Room 3    6h 30m  22:00-04:30    6h 50m  22:00-04:50  +0h 20m

    The worst-off room gets 4h 40m of unbroken quiet, against 4h 40m under the old plan.
    Room 1 was favored, and gets 6h 25m of unbroken quiet, against 6h 25m under the old plan.

    """
  with_tool(() => {
    expect run_ward(ward, "--favor 'Room 1'") == CommandResult { stdout }
  })
}
