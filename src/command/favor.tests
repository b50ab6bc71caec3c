// The option --favor.
import server/scenarios { CommandResult, run_command }
import ./tool { run_ward, with_tool }
import ./ward_files {
  ChoreEntry, WardFile, WorkerEntry, ana, chore, fixed_chore, hall_ward, sweeps_and_mops,
  worker_with,
}

// Each room has a check of its own, so the two want the hall's chores at different times.
const rival_rooms = hall_ward(
  [ana],
  [
    fixed_chore("Late check", "Room 1", 5, "23:30"),
    fixed_chore("Early check", "Room 2", 5, "04:00"),
    chore("Linen", "Hall", 20, "23:00-05:00"),
    chore("Bins", "Hall", 10, "02:00-05:30"),
  ],
)

test "a favored room gains at another's cost" with scenarios {
  stdout = """
    Timetable for the night, 22:00-06:00

    Time         Chore                Worker  Old start  Heard in
    23:00-23:20  Linen                Ana     23:00      Room 1, Room 2

    23:30-23:35  Late check (fixed)   Ana     23:30      Room 1

    04:00-04:05  Early check (fixed)  Ana     04:00      Room 2

    05:20-05:30  Bins                 Ana     02:00      Room 1, Room 2

    Longest unbroken quiet

    Room    Old plan               New plan                Change
    Room 1    3h 50m  02:10-06:00    5h 45m  23:35-05:20  +1h 55m
    Room 2    2h 40m  23:20-02:00    4h 40m  23:20-04:00  +2h 00m

    The worst-off room gets 4h 40m of unbroken quiet, against 2h 40m under the old plan.
    Room 1 was favored, and gets 5h 45m of unbroken quiet, against 3h 50m under the old plan.

    """
  with_tool(() => {
    expect run_ward(rival_rooms, "--favor 'Room 1'") == CommandResult { stdout }
  })
}

test "a favored room may already have all that it can get" with scenarios {
  stdout = """
    Timetable for the night, 22:00-06:00

    Time         Chore                Worker  Old start  Heard in
    23:30-23:35  Late check (fixed)   Ana     23:30      Room 1

    04:00-04:05  Early check (fixed)  Ana     04:00      Room 2

    04:40-05:00  Linen                Ana     23:00      Room 1, Room 2
    05:00-05:10  Bins                 Ana     02:00      Room 1, Room 2

    Longest unbroken quiet

    Room    Old plan               New plan                Change
    Room 1    3h 50m  02:10-06:00    5h 05m  23:35-04:40  +1h 15m
    Room 2    2h 40m  23:20-02:00    6h 00m  22:00-04:00  +3h 20m

    The worst-off room gets 5h 05m of unbroken quiet, against 2h 40m under the old plan.
    Room 2 was favored, and gets 6h 00m of unbroken quiet, against 2h 40m under the old plan.

    """
  with_tool(() => {
    expect run_ward(rival_rooms, "--favor 'Room 2'") == CommandResult { stdout }
  })
}

test "a favored room may hear no chore" with scenarios {
  ward = WardFile { ..rival_rooms, rooms: ["Room 1", "Side room", "Room 2"] }
  stdout = """
    Timetable for the night, 22:00-06:00

    Time         Chore                Worker  Old start  Heard in
    23:30-23:35  Late check (fixed)   Ana     23:30      Room 1

    04:00-04:05  Early check (fixed)  Ana     04:00      Room 2

    04:40-05:00  Linen                Ana     23:00      Room 1, Room 2
    05:00-05:10  Bins                 Ana     02:00      Room 1, Room 2

    Longest unbroken quiet

    Room       Old plan               New plan                Change
    Room 1       3h 50m  02:10-06:00    5h 05m  23:35-04:40  +1h 15m
    Side room    8h 00m  22:00-06:00    8h 00m  22:00-06:00     none
    Room 2       2h 40m  23:20-02:00    6h 00m  22:00-04:00  +3h 20m

    The worst-off room gets 5h 05m of unbroken quiet, against 2h 40m under the old plan.
    Side room was favored, and gets 8h 00m of unbroken quiet, against 8h 00m under the old plan.

    """
  with_tool(() => {
    expect run_ward(ward, "--favor 'Side room'") == CommandResult { stdout }
  })
}

test "tied chores move together for a favored room" with scenarios {
  ward = hall_ward(
    [ana],
    [
      fixed_chore("Early check", "Room 1", 5, "04:30"),
      fixed_chore("Oxygen", "Sluice", 10, "00:00"),
      chore("Mop", "Hall", 20, "23:20-05:00").following("Sweep", at_most: 0),
      chore("Sweep", "Hall", 10, "23:20-05:00"),
      chore("Bins", "Hall", 10, "02:30-05:30"),
    ],
  )
  stdout = """
    Timetable for the night, 22:00-06:00

    Time         Chore                Worker  Old start  Heard in
    00:00-00:10  Oxygen (fixed)       Ana     00:00      Room 2

    04:00-04:10  Sweep                Ana     23:20      Room 1, Room 2
    04:10-04:30  Mop                  Ana     23:30      Room 1, Room 2
    04:30-04:35  Early check (fixed)  Ana     04:30      Room 1
    04:35-04:45  Bins                 Ana     02:30      Room 1, Room 2

    Order of chores

    First  Then  Gap     Allowed
    Sweep  Mop   0h 00m  0h 00m to 0h 00m

    Longest unbroken quiet

    Room    Old plan               New plan                Change
    Room 1    2h 40m  23:50-02:30    6h 00m  22:00-04:00  +3h 20m
    Room 2    3h 20m  02:40-06:00    3h 50m  00:10-04:00  +0h 30m

    The worst-off room gets 3h 50m of unbroken quiet, against 2h 40m under the old plan.
    Room 1 was favored, and gets 6h 00m of unbroken quiet, against 2h 40m under the old plan.

    """
  with_tool(() => {
    expect run_ward(ward, "--favor 'Room 1'") == CommandResult { stdout }
  })
}

test "a chore that isn't joined to the favored room keeps its usual time" with scenarios {
  workers: List<WorkerEntry> = [worker_with("Ana", "linen"), worker_with("Ben", "bins")]
  chores: List<ChoreEntry> = [
    fixed_chore("Late check", "Room 1", 5, "23:30").needing("linen"),
    fixed_chore("Early check", "Room 2", 5, "04:00").needing("linen"),
    chore("Linen", "Hall", 20, "23:00-05:00").needing("linen"),
    chore("Bins", "Room 3", 10, "04:30-05:00").needing("bins"),
  ]
  ward = WardFile { ..hall_ward(workers, chores), rooms: ["Room 1", "Room 2", "Room 3"] }
  stdout = """
    Timetable for the night, 22:00-06:00

    Time         Chore                Worker  Old start  Heard in
    23:00-23:20  Linen                Ana     23:00      Room 1, Room 2

    23:30-23:35  Late check (fixed)   Ana     23:30      Room 1

    04:00-04:05  Early check (fixed)  Ana     04:00      Room 2

    04:50-05:00  Bins                 Ben     04:30      Room 3

    Longest unbroken quiet

    Room    Old plan               New plan                Change
    Room 1    6h 25m  23:35-06:00    6h 25m  23:35-06:00     none
    Room 2    4h 40m  23:20-04:00    4h 40m  23:20-04:00     none
    Room 3    6h 30m  22:00-04:30    6h 50m  22:00-04:50  +0h 20m

    The worst-off room gets 4h 40m of unbroken quiet, against 4h 40m under the old plan.
    Room 1 was favored, and gets 6h 25m of unbroken quiet, against 6h 25m under the old plan.

    """
  with_tool(() => {
    expect run_ward(ward, "--favor 'Room 1'") == CommandResult { stdout }
  })
}

// Room 1 would get 6h 00m if the cleaning began at 04:00. But then the check would leave Room 2
// with less than the 5h 00m that it has under the old plan.
test "the worst-off room's promise limits a favored room, when the old plan put a job off"
    with scenarios {
  check = fixed_chore("Check", "Room 2", 5, "00:30").needing("nurse")
  ward = hall_ward(
    [worker_with("Ben", "cleaner"), worker_with("Noor", "nurse")],
    sweeps_and_mops + [check],
  )
  stdout = """
    Timetable for the night, 22:00-06:00

    Time         Chore          Worker  Old start  Heard in
    00:00-00:10  Sweep west     Ben     00:00      Room 1, Room 2
    00:10-00:30  Mop west       Ben     00:10      Room 1, Room 2
    00:30-00:40  Sweep east     Ben     00:30      Room 1, Room 2
    00:30-00:35  Check (fixed)  Noor    00:30      Room 2
    00:40-01:00  Mop east       Ben     00:40      Room 1, Room 2

    Order of chores

    First       Then      Gap     Allowed
    Sweep west  Mop west  0h 00m  0h 00m to 0h 00m
    Sweep east  Mop east  0h 00m  0h 00m to 0h 00m

    Longest unbroken quiet

    Room    Old plan               New plan               Change
    Room 1    5h 00m  01:00-06:00    5h 00m  01:00-06:00    none
    Room 2    5h 00m  01:00-06:00    5h 00m  01:00-06:00    none

    The worst-off room gets 5h 00m of unbroken quiet, against 5h 00m under the old plan.
    Room 1 was favored, and gets 5h 00m of unbroken quiet, against 5h 00m under the old plan.

    """
  with_tool(() => {
    expect run_ward(ward, "--favor 'Room 1'") == CommandResult { stdout }
  })
}

test "a room can be favored even if there's no old plan" with scenarios {
  ward = hall_ward(
    [worker_with("Ana", "porter"), WorkerEntry { name: "Ben", shift: "22:00-23:10" }],
    [
      fixed_chore("Late check", "Room 1", 10, "23:00"),
      fixed_chore("Oxygen", "Room 1", 15, "23:00").needing("porter"),
      fixed_chore("Early check", "Room 2", 5, "04:00"),
      chore("Linen", "Hall", 20, "23:15-05:00"),
    ],
  )
  stdout = """
    Timetable for the night, 22:00-06:00

    Time         Chore                Worker  Old start  Heard in
    23:00-23:15  Oxygen (fixed)       Ana     -          Room 1
    23:00-23:10  Late check (fixed)   Ben     -          Room 1
    23:15-23:35  Linen                Ana     -          Room 1, Room 2

    04:00-04:05  Early check (fixed)  Ana     -          Room 2

    Longest unbroken quiet

    Room    Old plan    New plan               Change
    Room 1         -      6h 25m  23:35-06:00       -
    Room 2         -      4h 25m  23:35-04:00       -

    The worst-off room gets 4h 25m of unbroken quiet. The old module couldn't fit every chore in.
    Room 1 was favored, and gets 6h 25m of unbroken quiet.

    """
  with_tool(() => {
    expect run_ward(ward, "--favor 'Room 1'") == CommandResult { stdout }
  })
}

test "only a room can be favored, by its exact name" with scenarios {
  name = each("Hall", "room 1", "Room 1 ", "Room", "", "-x", `Zoë \ "B"`)
  stderr = "quiet-ward: --favor names \"{name}\", which isn't one of the ward's rooms\n"
  with_tool(() => {
    expect run_ward(rival_rooms, "--favor '{name}'") == CommandResult { exit_code: 2, stderr }

    // With no staff there's no timetable either, but the name is refused first.
    expect run_ward(WardFile { ..rival_rooms, workers: [] }, "--favor '{name}'")
      == CommandResult { exit_code: 2, stderr }
  })
}

test "a room's name may start with a dash" with scenarios {
  name = each("-", "-north")
  ward = WardFile { ..hall_ward([ana], []), rooms: ["Room 1", "Room 2", name] }
  with_tool(() => {
    result = run_ward(ward, "--favor {name}")
    expect result.stdout.contains("\n{name} was favored, and gets 8h 00m")
  })
}

test "the last line names the favored room as the tables do" with scenarios {
  (name, in_json, shown) = each(
    ("Room 1\nBed A", `Room 1\nBed A`, "Room 1\u{fffd}Bed A"),
    ("Room 1\u{1b}[2K\rRoom 2", `Room 1\u001b[2K\rRoom 2`, "Room 1\u{fffd}[2K\u{fffd}Room 2"),
  )

  ward = hall_ward([ana], [chore("Linen", "Hall", 20, "01:00-05:00")])
  input = ward.to_json().replace("Room 1", in_json)
  stdout = """
    Timetable for the night, 22:00-06:00

    Time         Chore  Worker  Old start  Heard in
    04:40-05:00  Linen  Ana     01:00      {shown}, Room 2

    Longest unbroken quiet

    {"Room".pad_end(shown.char_count())}  Old plan               New plan                Change
    {shown}    4h 40m  01:20-06:00    6h 40m  22:00-04:40  +2h 00m
    {"Room 2".pad_end(shown.char_count())}    4h 40m  01:20-06:00    6h 40m  22:00-04:40  +2h 00m

    The worst-off room gets 6h 40m of unbroken quiet, against 4h 40m under the old plan.
    {shown} was favored, and gets 6h 40m of unbroken quiet, against 4h 40m under the old plan.

    """
  with_tool(() => {
    expect run_command("--favor '{name}' -", input: input) == CommandResult { stdout }
  })
}

test "--favor can't be given twice" with scenarios {
  options = "--favor 'Room 1' --favor '{each("Room 2", "Room 1")}'"
  stderr = "quiet-ward: --favor was given twice (see --help)\n"
  with_tool(() => {
    expect run_ward(rival_rooms, options) == CommandResult { exit_code: 2, stderr }
  })
}

test "the help describes --favor" with scenarios {
  with_tool(() => {
    expect run_command("--help").stdout.contains("--favor ROOM  give this room the longest quiet")
  })
}
