// Wards whose chores come after one another.
import server/scenarios { CommandResult }
import ./tool { run_ward, with_tool }
import ./ward_files { WorkerEntry, ana, chore, fixed_chore, hall_ward }

test "a chore may come after one that's listed later" with scenarios {
  ward = hall_ward(
    [ana],
    [
      chore("Mop", "Hall", 25, "23:00-06:00").following("Sweep"),
      chore("Sweep", "Hall", 10, "23:00-06:00"),
      fixed_chore("Waste", "Hall", 10, "05:50"),
    ],
  )
  stdout = """
    Timetable for the night, 22:00-06:00

    Time         Chore          Worker  Old start  Heard in
    05:15-05:25  Sweep          Ana     23:00      Room 1, Room 2
    05:25-05:50  Mop            Ana     23:10      Room 1, Room 2
    05:50-06:00  Waste (fixed)  Ana     05:50      Room 1, Room 2

    Order of chores

    First  Then  Gap     Allowed
    Sweep  Mop   0h 00m  0h 00m or more

    Longest unbroken quiet

    Room    Old plan               New plan                Change
    Room 1    6h 15m  23:35-05:50    7h 15m  22:00-05:15  +1h 00m
    Room 2    6h 15m  23:35-05:50    7h 15m  22:00-05:15  +1h 00m

    The worst-off room gets 7h 15m of unbroken quiet, against 6h 15m under the old plan.

    """
  with_tool(() => { expect run_ward(ward) == CommandResult { stdout } })
}

test "chores with an exact gap move together" with scenarios {
  ward = hall_ward(
    [ana],
    [
      chore("Load washer", "Sluice", 10, "01:00-05:00"),
      chore("Unload washer", "Sluice", 10, "01:00-05:30")
        .following("Load washer", at_least: 45, at_most: 45),
      chore("Bins", "Hall", 15, "03:00-05:10"),
    ],
  )
  stdout = """
    Timetable for the night, 22:00-06:00

    Time         Chore          Worker  Old start  Heard in
    04:25-04:35  Load washer    Ana     01:00      Room 2

    04:55-05:10  Bins           Ana     03:00      Room 1, Room 2

    05:20-05:30  Unload washer  Ana     01:55      Room 2

    Order of chores

    First        Then           Gap     Allowed
    Load washer  Unload washer  0h 45m  0h 45m to 0h 45m

    Longest unbroken quiet

    Room    Old plan               New plan                Change
    Room 1    5h 00m  22:00-03:00    6h 55m  22:00-04:55  +1h 55m
    Room 2    3h 00m  22:00-01:00    6h 25m  22:00-04:25  +3h 25m

    The worst-off room gets 6h 25m of unbroken quiet, against 3h 00m under the old plan.

    """
  with_tool(() => { expect run_ward(ward) == CommandResult { stdout } })
}

test "checks that are at most three hours apart cut the quiet short" with scenarios {
  ward = hall_ward(
    [ana],
    [
      fixed_chore("First check", "Room 1", 5, "22:30"),
      chore("Second check", "Room 1", 5, "22:00-06:00")
        .following("First check", at_least: 120, at_most: 180),
      chore("Third check", "Room 1", 5, "22:00-06:00")
        .following("Second check", at_least: 120, at_most: 180),
      fixed_chore("Linen", "Hall", 20, "04:45"),
    ],
  )
  stdout = """
    Timetable for the night, 22:00-06:00

    Time         Chore                Worker  Old start  Heard in
    22:30-22:35  First check (fixed)  Ana     22:30      Room 1

    01:35-01:40  Second check         Ana     00:35      Room 1

    04:40-04:45  Third check          Ana     02:40      Room 1
    04:45-05:05  Linen (fixed)        Ana     04:45      Room 1, Room 2

    Order of chores

    First         Then          Gap     Allowed
    First check   Second check  3h 00m  2h 00m to 3h 00m
    Second check  Third check   3h 00m  2h 00m to 3h 00m

    Longest unbroken quiet

    Room    Old plan               New plan                Change
    Room 1    2h 00m  22:35-00:35    3h 00m  22:35-01:35  +1h 00m
    Room 2    6h 45m  22:00-04:45    6h 45m  22:00-04:45     none

    The worst-off room gets 3h 00m of unbroken quiet, against 2h 00m under the old plan.

    """
  with_tool(() => { expect run_ward(ward) == CommandResult { stdout } })
}

test "a loop is refused" with scenarios {
  ward = hall_ward(
    [ana],
    [
      chore("Bins", "Hall", 10, "22:00-06:00"),
      chore("Sweep", "Hall", 10, "22:00-06:00").following("Mop"),
      chore("Mop", "Hall", 25, "22:00-06:00").following("Sweep"),
    ],
  )
  stderr = "quiet-ward: no timing can keep all the windows, fixed times and gaps of "
    + "\"Sweep\", \"Mop\"\n"
  with_tool(() => {
    expect run_ward(ward) == CommandResult { exit_code: 2, stderr }
  })
}

test "gaps that miss a fixed time by a minute are refused" with scenarios {
  ward = hall_ward(
    [ana],
    [
      chore("Load washer", "Sluice", 10, "01:00-04:00"),
      chore("Unload washer", "Sluice", 10, "22:00-06:00").following("Load washer", at_least: 45),
      fixed_chore("Linen pickup", "Hall", 10, "02:04").following("Unload washer"),
    ],
  )
  stderr = "quiet-ward: no timing can keep all the windows, fixed times and gaps of "
    + "\"Load washer\", \"Unload washer\", \"Linen pickup\"\n"
  with_tool(() => {
    expect run_ward(ward) == CommandResult { exit_code: 2, stderr }
  })
}

test "gaps that these staff can't keep exit with 1" with scenarios {
  ward = hall_ward(
    [WorkerEntry { name: "Ana", breaks: ["01:10-02:10"] }],
    [
      fixed_chore("Load washer", "Sluice", 10, "01:00"),
      chore("Unload washer", "Sluice", 10, "22:00-06:00")
        .following("Load washer", at_least: 45, at_most: 59),
    ],
  )
  stderr = "quiet-ward: no timetable was found with every chore in it: "
    + "the best attempt had no worker free for \"Unload washer\"\n"
  with_tool(() => {
    expect run_ward(ward) == CommandResult { exit_code: 1, stderr }
  })
}
