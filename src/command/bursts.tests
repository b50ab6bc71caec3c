// Wards whose quiet is gained only by moving dozens of chores at once.
import server/scenarios { CommandResult }
import ./tool { run_ward, with_tool }
import ./ward_files {
  ChoreEntry, WardFile, WorkerEntry, chore, fixed_chore, hall_ward, worker_with,
}

// Each has a name, and the kind of chore that they alone do.
const porters: List<(Text, Text)> = [
  ("Ana", "Linen"),
  ("Ben", "Bins"),
  ("Cy", "Floors"),
  ("Dee", "Stock"),
  ("Eli", "Waste"),
]

fn first_porters(count: Size) -> List<WorkerEntry> {
  porters[..count].map(((name, kind)) => worker_with(name, kind.lower_ascii()))
}

// Each porter has chores of those lengths, whose windows open at 01:00 and close one after another.
fn rounds_ending_at(hour: Int, lengths: [List<Int>]) -> List<ChoreEntry> {
  var chores = List<ChoreEntry>()
  for porter, round in lengths {
    kind = porters[porter].1
    for i, minutes in round {
      closes = 60 * hour - round[i + 1..].sum()
      window = "01:00-0{closes / 60}:{(closes % 60).zero_pad(2)}"
      chores.push(chore("{kind} {i + 1}", "Hall", minutes, window).needing(kind.lower_ascii()))
    }
  }

  chores
}

test "a burst of two dozen chores moves as a whole" with scenarios {
  ward = hall_ward(first_porters(4), rounds_ending_at(5, List.filled(4, List.filled(6, 5))))
  stdout = """
    Timetable for the night, 22:00-06:00

    Time         Chore     Worker  Old start  Heard in
    04:30-04:35  Linen 1   Ana     01:00      Room 1, Room 2
    04:30-04:35  Bins 1    Ben     01:00      Room 1, Room 2
    04:30-04:35  Floors 1  Cy      01:00      Room 1, Room 2
    04:30-04:35  Stock 1   Dee     01:00      Room 1, Room 2
    04:35-04:40  Linen 2   Ana     01:05      Room 1, Room 2
    04:35-04:40  Bins 2    Ben     01:05      Room 1, Room 2
    04:35-04:40  Floors 2  Cy      01:05      Room 1, Room 2
    04:35-04:40  Stock 2   Dee     01:05      Room 1, Room 2
    04:40-04:45  Linen 3   Ana     01:10      Room 1, Room 2
    04:40-04:45  Bins 3    Ben     01:10      Room 1, Room 2
    04:40-04:45  Floors 3  Cy      01:10      Room 1, Room 2
    04:40-04:45  Stock 3   Dee     01:10      Room 1, Room 2
    04:45-04:50  Linen 4   Ana     01:15      Room 1, Room 2
    04:45-04:50  Bins 4    Ben     01:15      Room 1, Room 2
    04:45-04:50  Floors 4  Cy      01:15      Room 1, Room 2
    04:45-04:50  Stock 4   Dee     01:15      Room 1, Room 2
    04:50-04:55  Linen 5   Ana     01:20      Room 1, Room 2
    04:50-04:55  Bins 5    Ben     01:20      Room 1, Room 2
    04:50-04:55  Floors 5  Cy      01:20      Room 1, Room 2
    04:50-04:55  Stock 5   Dee     01:20      Room 1, Room 2
    04:55-05:00  Linen 6   Ana     01:25      Room 1, Room 2
    04:55-05:00  Bins 6    Ben     01:25      Room 1, Room 2
    04:55-05:00  Floors 6  Cy      01:25      Room 1, Room 2
    04:55-05:00  Stock 6   Dee     01:25      Room 1, Room 2

    Longest unbroken quiet

    Room    Old plan               New plan                Change
    Room 1    4h 30m  01:30-06:00    6h 30m  22:00-04:30  +2h 00m
    Room 2    4h 30m  01:30-06:00    6h 30m  22:00-04:30  +2h 00m

    The worst-off room gets 6h 30m of unbroken quiet, against 4h 30m under the old plan.

    """
  with_tool(() => { expect run_ward(ward) == CommandResult { stdout } })
}

test "a large burst moves for a favored room" with scenarios {
  workers = first_porters(5) + [worker_with("Noor", "nurse")]
  rounds = rounds_ending_at(5, [
    [5, 10, 5, 10, 5, 10],
    [10, 5, 5, 15, 5, 5],
    [15, 5, 10, 5, 5, 5],
    [5, 5, 5, 10, 10, 10],
    [7, 8, 7, 8, 7, 8],
  ])
  checks = [
    fixed_chore("Check 2", "Room 2", 5, "01:10"),
    fixed_chore("First check 3", "Room 3", 5, "00:35"),
    fixed_chore("Second check 3", "Room 3", 5, "03:15"),
  ].map(check => check.needing("nurse"))
  ward = WardFile { ..hall_ward(workers, rounds + checks), rooms: ["Room 1", "Room 2", "Room 3"] }
  stdout = """
    Timetable for the night, 22:00-06:00

    Time         Chore                   Worker  Old start  Heard in
    00:35-00:40  First check 3 (fixed)   Noor    00:35      Room 3

    01:10-01:15  Check 2 (fixed)         Noor    01:10      Room 2

    03:15-03:20  Second check 3 (fixed)  Noor    03:15      Room 3

    04:15-04:20  Linen 1                 Ana     01:00      Room 1, Room 2
    04:15-04:25  Bins 1                  Ben     01:00      Room 1, Room 2
    04:15-04:30  Floors 1                Cy      01:00      Room 1, Room 2
    04:15-04:20  Stock 1                 Dee     01:00      Room 1, Room 2
    04:15-04:22  Waste 1                 Eli     01:00      Room 1, Room 2
    04:20-04:30  Linen 2                 Ana     01:05      Room 1, Room 2
    04:20-04:25  Stock 2                 Dee     01:05      Room 1, Room 2
    04:22-04:30  Waste 2                 Eli     01:07      Room 1, Room 2
    04:25-04:30  Bins 2                  Ben     01:10      Room 1, Room 2
    04:25-04:30  Stock 3                 Dee     01:10      Room 1, Room 2
    04:30-04:35  Linen 3                 Ana     01:15      Room 1, Room 2
    04:30-04:35  Bins 3                  Ben     01:15      Room 1, Room 2
    04:30-04:35  Floors 2                Cy      01:15      Room 1, Room 2
    04:30-04:40  Stock 4                 Dee     01:15      Room 1, Room 2
    04:30-04:37  Waste 3                 Eli     01:15      Room 1, Room 2
    04:35-04:45  Linen 4                 Ana     01:20      Room 1, Room 2
    04:35-04:50  Bins 4                  Ben     01:20      Room 1, Room 2
    04:35-04:45  Floors 3                Cy      01:20      Room 1, Room 2
    04:37-04:45  Waste 4                 Eli     01:22      Room 1, Room 2
    04:40-04:50  Stock 5                 Dee     01:25      Room 1, Room 2
    04:45-04:50  Linen 5                 Ana     01:30      Room 1, Room 2
    04:45-04:50  Floors 4                Cy      01:30      Room 1, Room 2
    04:45-04:52  Waste 5                 Eli     01:30      Room 1, Room 2
    04:50-05:00  Linen 6                 Ana     01:35      Room 1, Room 2
    04:50-04:55  Bins 5                  Ben     01:35      Room 1, Room 2
    04:50-04:55  Floors 5                Cy      01:35      Room 1, Room 2
    04:50-05:00  Stock 6                 Dee     01:35      Room 1, Room 2
    04:52-05:00  Waste 6                 Eli     01:37      Room 1, Room 2
    04:55-05:00  Bins 6                  Ben     01:40      Room 1, Room 2
    04:55-05:00  Floors 6                Cy      01:40      Room 1, Room 2

    Longest unbroken quiet

    Room    Old plan               New plan                Change
    Room 1    4h 15m  01:45-06:00    6h 15m  22:00-04:15  +2h 00m
    Room 2    4h 15m  01:45-06:00    3h 10m  22:00-01:10  -1h 05m
    Room 3    2h 40m  03:20-06:00    2h 40m  03:20-06:00     none

    The worst-off room gets 2h 40m of unbroken quiet, against 2h 40m under the old plan.
    Room 1 was favored, and gets 6h 15m of unbroken quiet, against 4h 15m under the old plan.

    """
  with_tool(() => {
    expect run_ward(ward, "--favor 'Room 1'") == CommandResult { stdout }
  })
}

test "a large burst moves late while another stays early" with scenarios {
  early = porters.map(((_, kind)) => kind.lower_ascii()).flat_map(skill => [
    chore("Early {skill} 1", "Hall", 5, "22:00-02:00").needing(skill),
    chore("Early {skill} 2", "Hall", 5, "22:05-02:00").needing(skill),
  ])

  late = rounds_ending_at(6, List.filled(5, List.filled(6, 5)))
  ward = hall_ward(first_porters(5), early + late)
  stdout = """
    Timetable for the night, 22:00-06:00

    Time         Chore           Worker  Old start  Heard in
    22:00-22:05  Early linen 1   Ana     22:00      Room 1, Room 2
    22:00-22:05  Early bins 1    Ben     22:00      Room 1, Room 2
    22:00-22:05  Early floors 1  Cy      22:00      Room 1, Room 2
    22:00-22:05  Early stock 1   Dee     22:00      Room 1, Room 2
    22:00-22:05  Early waste 1   Eli     22:00      Room 1, Room 2
    22:05-22:10  Early linen 2   Ana     22:05      Room 1, Room 2
    22:05-22:10  Early bins 2    Ben     22:05      Room 1, Room 2
    22:05-22:10  Early floors 2  Cy      22:05      Room 1, Room 2
    22:05-22:10  Early stock 2   Dee     22:05      Room 1, Room 2
    22:05-22:10  Early waste 2   Eli     22:05      Room 1, Room 2

    05:30-05:35  Linen 1         Ana     01:00      Room 1, Room 2
    05:30-05:35  Bins 1          Ben     01:00      Room 1, Room 2
    05:30-05:35  Floors 1        Cy      01:00      Room 1, Room 2
    05:30-05:35  Stock 1         Dee     01:00      Room 1, Room 2
    05:30-05:35  Waste 1         Eli     01:00      Room 1, Room 2
    05:35-05:40  Linen 2         Ana     01:05      Room 1, Room 2
    05:35-05:40  Bins 2          Ben     01:05      Room 1, Room 2
    05:35-05:40  Floors 2        Cy      01:05      Room 1, Room 2
    05:35-05:40  Stock 2         Dee     01:05      Room 1, Room 2
    05:35-05:40  Waste 2         Eli     01:05      Room 1, Room 2
    05:40-05:45  Linen 3         Ana     01:10      Room 1, Room 2
    05:40-05:45  Bins 3          Ben     01:10      Room 1, Room 2
    05:40-05:45  Floors 3        Cy      01:10      Room 1, Room 2
    05:40-05:45  Stock 3         Dee     01:10      Room 1, Room 2
    05:40-05:45  Waste 3         Eli     01:10      Room 1, Room 2
    05:45-05:50  Linen 4         Ana     01:15      Room 1, Room 2
    05:45-05:50  Bins 4          Ben     01:15      Room 1, Room 2
    05:45-05:50  Floors 4        Cy      01:15      Room 1, Room 2
    05:45-05:50  Stock 4         Dee     01:15      Room 1, Room 2
    05:45-05:50  Waste 4         Eli     01:15      Room 1, Room 2
    05:50-05:55  Linen 5         Ana     01:20      Room 1, Room 2
    05:50-05:55  Bins 5          Ben     01:20      Room 1, Room 2
    05:50-05:55  Floors 5        Cy      01:20      Room 1, Room 2
    05:50-05:55  Stock 5         Dee     01:20      Room 1, Room 2
    05:50-05:55  Waste 5         Eli     01:20      Room 1, Room 2
    05:55-06:00  Linen 6         Ana     01:25      Room 1, Room 2
    05:55-06:00  Bins 6          Ben     01:25      Room 1, Room 2
    05:55-06:00  Floors 6        Cy      01:25      Room 1, Room 2
    05:55-06:00  Stock 6         Dee     01:25      Room 1, Room 2
    05:55-06:00  Waste 6         Eli     01:25      Room 1, Room 2

    Longest unbroken quiet

    Room    Old plan               New plan                Change
    Room 1    4h 30m  01:30-06:00    7h 20m  22:10-05:30  +2h 50m
    Room 2    4h 30m  01:30-06:00    7h 20m  22:10-05:30  +2h 50m

    The worst-off room gets 7h 20m of unbroken quiet, against 4h 30m under the old plan.

    """
  with_tool(() => { expect run_ward(ward) == CommandResult { stdout } })
}
