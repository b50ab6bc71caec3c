// The old plan that's printed for a ward with gaps, and wards that have none.
import server/scenarios { CommandResult }
import ./tool { run_ward, with_tool }
import ./ward_files { WorkerEntry, chore, hall_ward, short_night }

test "if putting a job off loses the old plan, the second try finds it" with scenarios {
  ward = hall_ward(
    [WorkerEntry { name: "Ben", breaks: ["01:10-01:20"] }],
    [
      chore("Sweep west", "Hall", 10, "01:00-02:10"),
      chore("Mop west", "Hall", 20, "01:00-02:10").following("Sweep west", at_most: 0),
      chore("Sweep east", "Hall", 10, "01:05-01:50"),
      chore("Mop east", "Hall", 10, "01:05-01:50").following("Sweep east", at_most: 10),
    ],
  )
  stdout = """
    Timetable for the night, 22:00-06:00

    Time         Chore       Worker  Old start  Heard in
    01:20-01:30  Sweep east  Ben     01:20      Room 1, Room 2
    01:30-01:40  Mop east    Ben     01:30      Room 1, Room 2
    01:40-01:50  Sweep west  Ben     01:40      Room 1, Room 2
    01:50-02:10  Mop west    Ben     01:50      Room 1, Room 2

    Order of chores

    First       Then      Gap     Allowed
    Sweep west  Mop west  0h 00m  0h 00m to 0h 00m
    Sweep east  Mop east  0h 00m  0h 00m to 0h 10m

    Longest unbroken quiet

    Room    Old plan               New plan               Change
    Room 1    3h 50m  02:10-06:00    3h 50m  02:10-06:00    none
    Room 2    3h 50m  02:10-06:00    3h 50m  02:10-06:00    none

    The worst-off room gets 3h 50m of unbroken quiet, against 3h 50m under the old plan.

    """
  with_tool(() => { expect run_ward(ward) == CommandResult { stdout } })
}

test "a timetable is printed even if there's no old plan" with scenarios {
  ward = short_night([chore("Floor", "A", 18, "23:40-00:17"), chore("Bins", "A", 5, "23:55-00:03")])
  stdout = """
    Timetable for the night, 23:40-00:20

    Time         Chore  Worker  Old start  Heard in
    23:40-23:58  Floor  Ana     -          A
    23:58-00:03  Bins   Ana     -          A

    Longest unbroken quiet

    Room  Old plan    New plan               Change
    A            -      0h 17m  00:03-00:20       -

    The worst-off room gets 0h 17m of unbroken quiet. The old module couldn't fit every chore in.

    """
  with_tool(() => { expect run_ward(ward) == CommandResult { stdout } })
}
