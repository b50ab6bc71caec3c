// The old plan that's printed for a ward with gaps, and wards that have none.
import server/scenarios { CommandResult }
import ./tool { run_ward, with_tool }
import ./ward_files {
  WorkerEntry, chore, fixed_chore, hall_ward, short_night, sweeps_and_mops, worker_with,
}

test "the old module is asked again until its plan keeps the gaps" with scenarios {
  ward = hall_ward(
    [
      WorkerEntry { name: "Ana", skills: ["porter"], breaks: ["23:00-23:30"] },
      WorkerEntry { name: "Ben", skills: ["cleaner"], breaks: ["00:00-01:00"] },
    ],
    [
      chore("Strip beds", "Hall", 20, "23:00-02:00").needing("porter"),
      chore("Sweep", "Hall", 10, "23:00-02:00")
        .needing("cleaner")
        .following("Strip beds", at_most: 15),
      chore("Mop", "Hall", 20, "23:00-02:00").needing("cleaner").following("Sweep", at_most: 10),
    ],
  )
  stdout = """
    Timetable for the night, 22:00-06:00

    Time         Chore       Worker  Old start  Heard in
    00:40-01:00  Strip beds  Ana     00:25      Room 1, Room 2
    01:00-01:10  Sweep       Ben     01:00      Room 1, Room 2
    01:10-01:30  Mop         Ben     01:10      Room 1, Room 2

    Order of chores

    First       Then   Gap     Allowed
    Strip beds  Sweep  0h 00m  0h 00m to 0h 15m
    Sweep       Mop    0h 00m  0h 00m to 0h 10m

    Longest unbroken quiet

    Room    Old plan               New plan               Change
    Room 1    4h 30m  01:30-06:00    4h 30m  01:30-06:00    none
    Room 2    4h 30m  01:30-06:00    4h 30m  01:30-06:00    none

    The worst-off room gets 4h 30m of unbroken quiet, against 4h 30m under the old plan.

    """
  with_tool(() => { expect run_ward(ward) == CommandResult { stdout } })
}

test "mopping straight after sweeping, twice, leaves an old plan" with scenarios {
  ward = hall_ward([worker_with("Ben", "cleaner")], sweeps_and_mops)
  stdout = """
    Timetable for the night, 22:00-06:00

    Time         Chore       Worker  Old start  Heard in
    04:00-04:10  Sweep west  Ben     00:00      Room 1, Room 2
    04:10-04:30  Mop west    Ben     00:10      Room 1, Room 2
    04:30-04:40  Sweep east  Ben     00:30      Room 1, Room 2
    04:40-05:00  Mop east    Ben     00:40      Room 1, Room 2

    Order of chores

    First       Then      Gap     Allowed
    Sweep west  Mop west  0h 00m  0h 00m to 0h 00m
    Sweep east  Mop east  0h 00m  0h 00m to 0h 00m

    Longest unbroken quiet

    Room    Old plan               New plan                Change
    Room 1    5h 00m  01:00-06:00    6h 00m  22:00-04:00  +1h 00m
    Room 2    5h 00m  01:00-06:00    6h 00m  22:00-04:00  +1h 00m

    The worst-off room gets 6h 00m of unbroken quiet, against 5h 00m under the old plan.

    """
  with_tool(() => { expect run_ward(ward) == CommandResult { stdout } })
}

test "if putting a job off loses the old plan, the second try finds it" with scenarios {
  ward = hall_ward(
    [WorkerEntry { name: "Ben", breaks: ["01:10-01:20"] }],
    [
      chore("Sweep west", "Hall", 10, "01:00-02:10"),
      chore("Mop west", "Hall", 20, "01:00-02:10").following("Sweep west", at_most: 0),
      chore("Sweep east", "Hall", 10, "01:05-01:50"),
      chore("Mop east", "Hall", 10, "01:05-01:50").following("Sweep east", at_most: 10),
    ],
  )
  stdout = """
    Timetable for the night, 22:00-06:00

    Time         Chore       Worker  Old start  Heard in
    01:20-01:30  Sweep east  Ben     01:20      Room 1, Room 2
    01:30-01:40  Mop east    Ben     01:30      Room 1, Room 2
    01:40-01:50  Sweep west  Ben     01:40      Room 1, Room 2
    01:50-02:10  Mop west    Ben     01:50      Room 1, Room 2

    Order of chores

    First       Then      Gap     Allowed
    Sweep west  Mop west  0h 00m  0h 00m to 0h 00m
    Sweep east  Mop east  0h 00m  0h 00m to 0h 10m

    Longest unbroken quiet

    Room    Old plan               New plan               Change
    Room 1    3h 50m  02:10-06:00    3h 50m  02:10-06:00    none
    Room 2    3h 50m  02:10-06:00    3h 50m  02:10-06:00    none

    The worst-off room gets 3h 50m of unbroken quiet, against 3h 50m under the old plan.

    """
  with_tool(() => { expect run_ward(ward) == CommandResult { stdout } })
}

test "a timetable is printed even if there's no old plan" with scenarios {
  ward = short_night([chore("Floor", "A", 18, "23:40-00:17"), chore("Bins", "A", 5, "23:55-00:03")])
  stdout = """
    Timetable for the night, 23:40-00:20

    Time         Chore  Worker  Old start  Heard in
    23:40-23:58  Floor  Ana     -          A
    23:58-00:03  Bins   Ana     -          A

    Longest unbroken quiet

    Room  Old plan    New plan               Change
    A            -      0h 17m  00:03-00:20       -

    The worst-off room gets 0h 17m of unbroken quiet. The old module couldn't fit every chore in.

    """
  with_tool(() => { expect run_ward(ward) == CommandResult { stdout } })
}

test "gaps are kept even if there's no old plan" with scenarios {
  ward = hall_ward(
    [worker_with("Ana", "porter"), WorkerEntry { name: "Ben", shift: "22:00-23:10" }],
    [
      fixed_chore("Bins", "Hall", 10, "23:00"),
      fixed_chore("Oxygen", "Sluice", 15, "23:00").needing("porter"),
      chore("Bag linen", "Hall", 10, "23:30-05:00"),
      fixed_chore("Linen pickup", "Hall", 10, "05:00")
        .following("Bag linen", at_least: 20)
        .following("Oxygen", at_least: 60, at_most: 600),
    ],
  )
  stdout = """
    Timetable for the night, 22:00-06:00

    Time         Chore                 Worker  Old start  Heard in
    23:00-23:15  Oxygen (fixed)        Ana     -          Room 2
    23:00-23:10  Bins (fixed)          Ben     -          Room 1, Room 2

    23:30-23:40  Bag linen             Ana     -          Room 1, Room 2

    05:00-05:10  Linen pickup (fixed)  Ana     -          Room 1, Room 2

    Order of chores

    First      Then          Gap     Allowed
    Bag linen  Linen pickup  5h 20m  0h 20m or more
    Oxygen     Linen pickup  5h 45m  1h 00m to 10h 00m

    Longest unbroken quiet

    Room    Old plan    New plan               Change
    Room 1         -      5h 20m  23:40-05:00       -
    Room 2         -      5h 20m  23:40-05:00       -

    The worst-off room gets 5h 20m of unbroken quiet. The old module couldn't fit every chore in.

    """
  with_tool(() => { expect run_ward(ward) == CommandResult { stdout } })
}
