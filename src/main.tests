// These tests run the real main, and the real Python, on a simulated machine.
import server/scenarios { CommandResult, run_command }

const small_ward: [u8] = embed "../examples/small.json"

fn with_tool(scene: fn()) {
  scenarios.run(main, autostart: false, files: [("small.json", small_ward)], scene)
}

const two_rooms = `"Room 1", "Room 2"`

// Both rooms hear the hall, and only Room 2 hears the sluice.
fn hall_ward(workers: Str, chores: [Text], rooms: Str = two_rooms) -> Text {
  `{"night": "22:00-06:00", "places": ["Hall", "Sluice"], `
    + `"links": [{"between": ["Hall", "Room 1"], "loss_db": 20}, `
    + `{"between": ["Hall", "Room 2"], "loss_db": 20}, `
    + `{"between": ["Sluice", "Room 2"], "loss_db": 20}], `
    + "\"rooms\": [{rooms}], \"workers\": [{workers}], \"chores\": [{chores.join(", ")}]}"
}

fn run_ward(
  workers: Str,
  chores: [Text],
  options: Str = "",
  rooms: Str = two_rooms,
) -> CommandResult {
  run_command("{options} -", input: hall_ward(workers, chores, rooms))
}

// Each room has a check of its own, so the two want the hall's chores at different times.
const rival_chores: List<Text> = [
  `{"name": "Late check", "at": ["Room 1"], "decibels": 50, "minutes": 5, "fixed": "23:30"}`,
  `{"name": "Early check", "at": ["Room 2"], "decibels": 50, "minutes": 5, "fixed": "04:00"}`,
  `{"name": "Linen", "at": ["Hall"], "decibels": 65, "minutes": 20, "window": "23:00-05:00"}`,
  `{"name": "Bins", "at": ["Hall"], "decibels": 65, "minutes": 10, "window": "02:00-05:30"}`,
]

test "a favored room gains at another's cost" with scenarios {
  stdout = """
    Timetable for the night, 22:00-06:00

    Time         Chore                Worker  Old start  Heard in
    23:00-23:20  Linen                Ana     23:00      Room 1, Room 2

    23:30-23:35  Late check (fixed)   Ana     23:30      Room 1

    04:00-04:05  Early check (fixed)  Ana     04:00      Room 2

    05:20-05:30  Bins                 Ana     02:00      Room 1, Room 2

    Longest unbroken quiet

    Room    Old plan               New plan                Change
    Room 1    3h 50m  02:10-06:00    5h 45m  23:35-05:20  +1h 55m
    Room 2    2h 40m  23:20-02:00    4h 40m  23:20-04:00  +2h 00m

    The worst-off room gets 4h 40m of unbroken quiet, against 2h 40m under the old plan.
    Room 1 was favored, and gets 5h 45m of unbroken quiet, against 3h 50m under the old plan.

    """
  with_tool(() => {
    expect run_ward(`{"name": "Ana"}`, rival_chores, "--favor 'Room 1'") == CommandResult { stdout }
  })
}

test "a favored room may already have all that it can get" with scenarios {
  stdout = """
    Timetable for the night, 22:00-06:00

    Time         Chore                Worker  Old start  Heard in
    23:30-23:35  Late check (fixed)   Ana     23:30      Room 1

    04:00-04:05  Early check (fixed)  Ana     04:00      Room 2

    04:40-05:00  Linen                Ana     23:00      Room 1, Room 2
    05:00-05:10  Bins                 Ana     02:00      Room 1, Room 2

    Longest unbroken quiet

    Room    Old plan               New plan                Change
    Room 1    3h 50m  02:10-06:00    5h 05m  23:35-04:40  +1h 15m
    Room 2    2h 40m  23:20-02:00    6h 00m  22:00-04:00  +3h 20m

    The worst-off room gets 5h 05m of unbroken quiet, against 2h 40m under the old plan.
    Room 2 was favored, and gets 6h 00m of unbroken quiet, against 2h 40m under the old plan.

    """
  with_tool(() => {
    expect run_ward(`{"name": "Ana"}`, rival_chores, "--favor 'Room 2'") == CommandResult { stdout }
  })
}

test "a favored room may hear no chore" with scenarios {
  rooms = `"Room 1", "Side room", "Room 2"`
  stdout = """
    Timetable for the night, 22:00-06:00

    Time         Chore                Worker  Old start  Heard in
    23:30-23:35  Late check (fixed)   Ana     23:30      Room 1

    04:00-04:05  Early check (fixed)  Ana     04:00      Room 2

    04:40-05:00  Linen                Ana     23:00      Room 1, Room 2
    05:00-05:10  Bins                 Ana     02:00      Room 1, Room 2

    Longest unbroken quiet

    Room       Old plan               New plan                Change
    Room 1       3h 50m  02:10-06:00    5h 05m  23:35-04:40  +1h 15m
    Side room    8h 00m  22:00-06:00    8h 00m  22:00-06:00     none
    Room 2       2h 40m  23:20-02:00    6h 00m  22:00-04:00  +3h 20m

    The worst-off room gets 5h 05m of unbroken quiet, against 2h 40m under the old plan.
    Side room was favored, and gets 8h 00m of unbroken quiet, against 8h 00m under the old plan.

    """
  with_tool(() => {
    expect run_ward(`{"name": "Ana"}`, rival_chores, "--favor 'Side room'", rooms)
      == CommandResult { stdout }
  })
}

test "tied chores move together for a favored room" with scenarios {
  workers = `{"name": "Ana"}`
  chores: List<Text> = [
    `{"name": "Early check", "at": ["Room 1"], "decibels": 50, "minutes": 5, "fixed": "04:30"}`,
    `{"name": "Oxygen", "at": ["Sluice"], "decibels": 65, "minutes": 10, "fixed": "00:00"}`,
    `{"name": "Mop", "at": ["Hall"], "decibels": 65, "minutes": 20, "window": "23:20-05:00", `
      + `"after": [{"chore": "Sweep", "at_most": 0}]}`,
    `{"name": "Sweep", "at": ["Hall"], "decibels": 65, "minutes": 10, "window": "23:20-05:00"}`,
    `{"name": "Bins", "at": ["Hall"], "decibels": 65, "minutes": 10, "window": "02:30-05:30"}`,
  ]
  stdout = """
    Timetable for the night, 22:00-06:00

    Time         Chore                Worker  Old start  Heard in
    00:00-00:10  Oxygen (fixed)       Ana     00:00      Room 2

    04:00-04:10  Sweep                Ana     23:20      Room 1, Room 2
    04:10-04:30  Mop                  Ana     23:30      Room 1, Room 2
    04:30-04:35  Early check (fixed)  Ana     04:30      Room 1
    04:35-04:45  Bins                 Ana     02:30      Room 1, Room 2

    Order of chores

    First  Then  Gap     Allowed
    Sweep  Mop   0h 00m  0h 00m to 0h 00m

    Longest unbroken quiet

    Room    Old plan               New plan                Change
    Room 1    2h 40m  23:50-02:30    6h 00m  22:00-04:00  +3h 20m
    Room 2    3h 20m  02:40-06:00    3h 50m  00:10-04:00  +0h 30m

    The worst-off room gets 3h 50m of unbroken quiet, against 2h 40m under the old plan.
    Room 1 was favored, and gets 6h 00m of unbroken quiet, against 2h 40m under the old plan.

    """
  with_tool(() => {
    expect run_ward(workers, chores, "--favor 'Room 1'") == CommandResult { stdout }
  })
}

test "a room can be favored even if there's no old plan" with scenarios {
  workers = `{"name": "Ana", "skills": ["porter"]}, {"name": "Ben", "shift": "22:00-23:10"}`
  chores: List<Text> = [
    `{"name": "Late check", "at": ["Room 1"], "decibels": 50, "minutes": 10, "fixed": "23:00"}`,
    `{"name": "Oxygen", "at": ["Room 1"], "decibels": 50, "minutes": 15, "fixed": "23:00", `
      + `"skill": "porter"}`,
    `{"name": "Early check", "at": ["Room 2"], "decibels": 50, "minutes": 5, "fixed": "04:00"}`,
    `{"name": "Linen", "at": ["Hall"], "decibels": 65, "minutes": 20, "window": "23:15-05:00"}`,
  ]
  stdout = """
    Timetable for the night, 22:00-06:00

    Time         Chore                Worker  Old start  Heard in
    23:00-23:15  Oxygen (fixed)       Ana     -          Room 1
    23:00-23:10  Late check (fixed)   Ben     -          Room 1
    23:15-23:35  Linen                Ana     -          Room 1, Room 2

    04:00-04:05  Early check (fixed)  Ana     -          Room 2

    Longest unbroken quiet

    Room    Old plan    New plan               Change
    Room 1         -      6h 25m  23:35-06:00       -
    Room 2         -      4h 25m  23:35-04:00       -

    The worst-off room gets 4h 25m of unbroken quiet. The old module couldn't fit every chore in.
    Room 1 was favored, and gets 6h 25m of unbroken quiet.

    """
  with_tool(() => {
    expect run_ward(workers, chores, "--favor 'Room 1'") == CommandResult { stdout }
  })
}

test "only a room can be favored, by its exact name" with scenarios {
  name = each("Hall", "room 1", "Room 1 ", "Room", "", "-x", `Zoë \ "B"`)
  stderr = "quiet-ward: --favor names \"{name}\", which isn't one of the ward's rooms\n"
  with_tool(() => {
    expect run_ward(`{"name": "Ana"}`, rival_chores, "--favor '{name}'")
      == CommandResult { exit_code: 2, stderr }

    // With no staff there's no timetable either, but the name is refused first.
    expect run_ward("", rival_chores, "--favor '{name}'") == CommandResult { exit_code: 2, stderr }
  })
}

test "a room's name may start with a dash" with scenarios {
  name = each("-", "-north")
  with_tool(() => {
    result = run_ward(`{"name": "Ana"}`, [], "--favor {name}", "\"Room 1\", \"Room 2\", \"{name}\"")
    expect result.stdout.contains("\n{name} was favored, and gets 8h 00m")
  })
}

test "--favor can't be given twice" with scenarios {
  options = "--favor 'Room 1' --favor '{each("Room 2", "Room 1")}'"
  stderr = "quiet-ward: --favor was given twice (see --help)\n"
  with_tool(() => {
    expect run_ward(`{"name": "Ana"}`, rival_chores, options)
      == CommandResult { exit_code: 2, stderr }
  })
}

test "the help describes --favor" with scenarios {
  with_tool(() => {
    expect run_command("--help").stdout.contains("--favor ROOM  give this room the longest quiet")
  })
}

test "the last line names the favored room as the tables do" with scenarios {
  (name, in_json, shown) = each(
    ("Room 1\nBed A", `Room 1\nBed A`, "Room 1\u{fffd}Bed A"),
    ("Room 1\u{1b}[2K\rRoom 2", `Room 1\u001b[2K\rRoom 2`, "Room 1\u{fffd}[2K\u{fffd}Room 2"),
  )

  linen =
    `{"name": "Linen", "at": ["Hall"], "decibels": 65, "minutes": 20, ` + `"window": "01:00-05:00"}`
  input = hall_ward(`{"name": "Ana"}`, [linen]).replace("Room 1", in_json)
  stdout = """
    Timetable for the night, 22:00-06:00

    Time         Chore  Worker  Old start  Heard in
    04:40-05:00  Linen  Ana     01:00      {shown}, Room 2

    Longest unbroken quiet

    {"Room".pad_end(shown.char_count())}  Old plan               New plan                Change
    {shown}    4h 40m  01:20-06:00    6h 40m  22:00-04:40  +2h 00m
    {"Room 2".pad_end(shown.char_count())}    4h 40m  01:20-06:00    6h 40m  22:00-04:40  +2h 00m

    The worst-off room gets 6h 40m of unbroken quiet, against 4h 40m under the old plan.
    {shown} was favored, and gets 6h 40m of unbroken quiet, against 4h 40m under the old plan.

    """
  with_tool(() => {
    expect run_command("--favor '{name}' -", input: input) == CommandResult { stdout }
  })
}

const sweeps_and_mops: List<Text> = [
  `{"name": "Sweep west", "at": ["Hall"], "decibels": 65, "minutes": 10, `
    + `"window": "00:00-04:55", "skill": "cleaner"}`,
  `{"name": "Sweep east", "at": ["Hall"], "decibels": 65, "minutes": 10, `
    + `"window": "00:05-05:00", "skill": "cleaner"}`,
  `{"name": "Mop west", "at": ["Hall"], "decibels": 65, "minutes": 20, "window": "00:00-04:55", `
    + `"skill": "cleaner", "after": [{"chore": "Sweep west", "at_most": 0}]}`,
  `{"name": "Mop east", "at": ["Hall"], "decibels": 65, "minutes": 20, "window": "00:05-05:00", `
    + `"skill": "cleaner", "after": [{"chore": "Sweep east", "at_most": 0}]}`,
]

test "that old plan's promise limits a favored room" with scenarios {
  workers = `{"name": "Ben", "skills": ["cleaner"]}, {"name": "Noor", "skills": ["nurse"]}`
  check: Text = `{"name": "Check", "at": ["Room 2"], "decibels": 50, "minutes": 5, `
    + `"fixed": "00:30", "skill": "nurse"}`
  stdout = """
    Timetable for the night, 22:00-06:00

    Time         Chore          Worker  Old start  Heard in
    00:00-00:10  Sweep west     Ben     00:00      Room 1, Room 2
    00:10-00:30  Mop west       Ben     00:10      Room 1, Room 2
    00:30-00:40  Sweep east     Ben     00:30      Room 1, Room 2
    00:30-00:35  Check (fixed)  Noor    00:30      Room 2
    00:40-01:00  Mop east       Ben     00:40      Room 1, Room 2

    Order of chores

    First       Then      Gap     Allowed
    Sweep west  Mop west  0h 00m  0h 00m to 0h 00m
    Sweep east  Mop east  0h 00m  0h 00m to 0h 00m

    Longest unbroken quiet

    Room    Old plan               New plan               Change
    Room 1    5h 00m  01:00-06:00    5h 00m  01:00-06:00    none
    Room 2    5h 00m  01:00-06:00    5h 00m  01:00-06:00    none

    The worst-off room gets 5h 00m of unbroken quiet, against 5h 00m under the old plan.
    Room 1 was favored, and gets 5h 00m of unbroken quiet, against 5h 00m under the old plan.

    """
  with_tool(() => {
    expect run_ward(workers, sweeps_and_mops + [check], "--favor 'Room 1'")
      == CommandResult { stdout }
  })
}

const porters: List<(Text, Text)> = [
  ("Ana", "Linen"),
  ("Ben", "Bins"),
  ("Cy", "Floors"),
  ("Dee", "Stock"),
  ("Eli", "Waste"),
]

fn first_porters(count: Size) -> Text {
  porters[..count]
    .map(((name, kind)) => "\{\"name\": \"{name}\", \"skills\": [\"{kind.lower_ascii()}\"]}")
    .join(", ")
}

fn hall_chore(name: Str, kind: Str, minutes: Int, window: Str) -> Text {
  `{"at": ["Hall"], "decibels": 65, `
    + "\"name\": \"{name}\", \"minutes\": {minutes}, \"window\": \"{window}\", "
    + "\"skill\": \"{kind.lower_ascii()}\"}"
}

// Each porter has chores of those lengths, whose windows open at 01:00 and close one after another.
fn rounds_ending_at(hour: Int, lengths: [List<Int>]) -> List<Text> {
  var chores = List<Text>()
  for porter, round in lengths {
    kind = porters[porter].1
    for i, minutes in round {
      closes = 60 * hour - round[i + 1..].sum()
      window = "01:00-0{closes / 60}:{(closes % 60).zero_pad(2)}"
      chores.push(hall_chore("{kind} {i + 1}", kind, minutes, window))
    }
  }

  chores
}

test "a burst of two dozen chores moves as a whole" with scenarios {
  chores = rounds_ending_at(5, List.filled(4, List.filled(6, 5)))
  stdout = """
    Timetable for the night, 22:00-06:00

    Time         Chore     Worker  Old start  Heard in
    04:30-04:35  Linen 1   Ana     01:00      Room 1, Room 2
    04:30-04:35  Bins 1    Ben     01:00      Room 1, Room 2
    04:30-04:35  Floors 1  Cy      01:00      Room 1, Room 2
    04:30-04:35  Stock 1   Dee     01:00      Room 1, Room 2
    04:35-04:40  Linen 2   Ana     01:05      Room 1, Room 2
    04:35-04:40  Bins 2    Ben     01:05      Room 1, Room 2
    04:35-04:40  Floors 2  Cy      01:05      Room 1, Room 2
    04:35-04:40  Stock 2   Dee     01:05      Room 1, Room 2
    04:40-04:45  Linen 3   Ana     01:10      Room 1, Room 2
    04:40-04:45  Bins 3    Ben     01:10      Room 1, Room 2
    04:40-04:45  Floors 3  Cy      01:10      Room 1, Room 2
    04:40-04:45  Stock 3   Dee     01:10      Room 1, Room 2
    04:45-04:50  Linen 4   Ana     01:15      Room 1, Room 2
    04:45-04:50  Bins 4    Ben     01:15      Room 1, Room 2
    04:45-04:50  Floors 4  Cy      01:15      Room 1, Room 2
    04:45-04:50  Stock 4   Dee     01:15      Room 1, Room 2
    04:50-04:55  Linen 5   Ana     01:20      Room 1, Room 2
    04:50-04:55  Bins 5    Ben     01:20      Room 1, Room 2
    04:50-04:55  Floors 5  Cy      01:20      Room 1, Room 2
    04:50-04:55  Stock 5   Dee     01:20      Room 1, Room 2
    04:55-05:00  Linen 6   Ana     01:25      Room 1, Room 2
    04:55-05:00  Bins 6    Ben     01:25      Room 1, Room 2
    04:55-05:00  Floors 6  Cy      01:25      Room 1, Room 2
    04:55-05:00  Stock 6   Dee     01:25      Room 1, Room 2

    Longest unbroken quiet

    Room    Old plan               New plan                Change
    Room 1    4h 30m  01:30-06:00    6h 30m  22:00-04:30  +2h 00m
    Room 2    4h 30m  01:30-06:00    6h 30m  22:00-04:30  +2h 00m

    The worst-off room gets 6h 30m of unbroken quiet, against 4h 30m under the old plan.

    """
  with_tool(() => {
    expect run_ward(first_porters(4), chores) == CommandResult { stdout }
  })
}

test "a large burst moves for a favored room" with scenarios {
  workers = first_porters(5) + `, {"name": "Noor", "skills": ["nurse"]}`
  rounds = rounds_ending_at(5, [
    [5, 10, 5, 10, 5, 10],
    [10, 5, 5, 15, 5, 5],
    [15, 5, 10, 5, 5, 5],
    [5, 5, 5, 10, 10, 10],
    [7, 8, 7, 8, 7, 8],
  ])
  checks = [
    ("Check 2", 2, "01:10"),
    ("First check 3", 3, "00:35"),
    ("Second check 3", 3, "03:15"),
  ].map(((name, room, time)) => {
    `{"decibels": 50, "minutes": 5, "skill": "nurse", `
      + "\"name\": \"{name}\", \"at\": [\"Room {room}\"], \"fixed\": \"{time}\"}"
  })

  stdout = """
    Timetable for the night, 22:00-06:00

    Time         Chore                   Worker  Old start  Heard in
    00:35-00:40  First check 3 (fixed)   Noor    00:35      Room 3

    01:10-01:15  Check 2 (fixed)         Noor    01:10      Room 2

    03:15-03:20  Second check 3 (fixed)  Noor    03:15      Room 3

    04:15-04:20  Linen 1                 Ana     01:00      Room 1, Room 2
    04:15-04:25  Bins 1                  Ben     01:00      Room 1, Room 2
    04:15-04:30  Floors 1                Cy      01:00      Room 1, Room 2
    04:15-04:20  Stock 1                 Dee     01:00      Room 1, Room 2
    04:15-04:22  Waste 1                 Eli     01:00      Room 1, Room 2
    04:20-04:30  Linen 2                 Ana     01:05      Room 1, Room 2
    04:20-04:25  Stock 2                 Dee     01:05      Room 1, Room 2
    04:22-04:30  Waste 2                 Eli     01:07      Room 1, Room 2
    04:25-04:30  Bins 2                  Ben     01:10      Room 1, Room 2
    04:25-04:30  Stock 3                 Dee     01:10      Room 1, Room 2
    04:30-04:35  Linen 3                 Ana     01:15      Room 1, Room 2
    04:30-04:35  Bins 3                  Ben     01:15      Room 1, Room 2
    04:30-04:35  Floors 2                Cy      01:15      Room 1, Room 2
    04:30-04:40  Stock 4                 Dee     01:15      Room 1, Room 2
    04:30-04:37  Waste 3                 Eli     01:15      Room 1, Room 2
    04:35-04:45  Linen 4                 Ana     01:20      Room 1, Room 2
    04:35-04:50  Bins 4                  Ben     01:20      Room 1, Room 2
    04:35-04:45  Floors 3                Cy      01:20      Room 1, Room 2
    04:37-04:45  Waste 4                 Eli     01:22      Room 1, Room 2
    04:40-04:50  Stock 5                 Dee     01:25      Room 1, Room 2
    04:45-04:50  Linen 5                 Ana     01:30      Room 1, Room 2
    04:45-04:50  Floors 4                Cy      01:30      Room 1, Room 2
    04:45-04:52  Waste 5                 Eli     01:30      Room 1, Room 2
    04:50-05:00  Linen 6                 Ana     01:35      Room 1, Room 2
    04:50-04:55  Bins 5                  Ben     01:35      Room 1, Room 2
    04:50-04:55  Floors 5                Cy      01:35      Room 1, Room 2
    04:50-05:00  Stock 6                 Dee     01:35      Room 1, Room 2
    04:52-05:00  Waste 6                 Eli     01:37      Room 1, Room 2
    04:55-05:00  Bins 6                  Ben     01:40      Room 1, Room 2
    04:55-05:00  Floors 6                Cy      01:40      Room 1, Room 2

    Longest unbroken quiet

    Room    Old plan               New plan                Change
    Room 1    4h 15m  01:45-06:00    6h 15m  22:00-04:15  +2h 00m
    Room 2    4h 15m  01:45-06:00    3h 10m  22:00-01:10  -1h 05m
    Room 3    2h 40m  03:20-06:00    2h 40m  03:20-06:00     none

    The worst-off room gets 2h 40m of unbroken quiet, against 2h 40m under the old plan.
    Room 1 was favored, and gets 6h 15m of unbroken quiet, against 4h 15m under the old plan.

    """
  with_tool(() => {
    expect run_ward(workers, rounds + checks, "--favor 'Room 1'", two_rooms + `, "Room 3"`)
      == CommandResult { stdout }
  })
}

test "a large burst moves late while another stays early" with scenarios {
  early = porters.flat_map(((_, kind)) => [
    hall_chore("Early {kind.lower_ascii()} 1", kind, 5, "22:00-02:00"),
    hall_chore("Early {kind.lower_ascii()} 2", kind, 5, "22:05-02:00"),
  ])

  chores = early + rounds_ending_at(6, List.filled(5, List.filled(6, 5)))
  stdout = """
    Timetable for the night, 22:00-06:00

    Time         Chore           Worker  Old start  Heard in
    22:00-22:05  Early linen 1   Ana     22:00      Room 1, Room 2
    22:00-22:05  Early bins 1    Ben     22:00      Room 1, Room 2
    22:00-22:05  Early floors 1  Cy      22:00      Room 1, Room 2
    22:00-22:05  Early stock 1   Dee     22:00      Room 1, Room 2
    22:00-22:05  Early waste 1   Eli     22:00      Room 1, Room 2
    22:05-22:10  Early linen 2   Ana     22:05      Room 1, Room 2
    22:05-22:10  Early bins 2    Ben     22:05      Room 1, Room 2
    22:05-22:10  Early floors 2  Cy      22:05      Room 1, Room 2
    22:05-22:10  Early stock 2   Dee     22:05      Room 1, Room 2
    22:05-22:10  Early waste 2   Eli     22:05      Room 1, Room 2

    05:30-05:35  Linen 1         Ana     01:00      Room 1, Room 2
    05:30-05:35  Bins 1          Ben     01:00      Room 1, Room 2
    05:30-05:35  Floors 1        Cy      01:00      Room 1, Room 2
    05:30-05:35  Stock 1         Dee     01:00      Room 1, Room 2
    05:30-05:35  Waste 1         Eli     01:00      Room 1, Room 2
    05:35-05:40  Linen 2         Ana     01:05      Room 1, Room 2
    05:35-05:40  Bins 2          Ben     01:05      Room 1, Room 2
    05:35-05:40  Floors 2        Cy      01:05      Room 1, Room 2
    05:35-05:40  Stock 2         Dee     01:05      Room 1, Room 2
    05:35-05:40  Waste 2         Eli     01:05      Room 1, Room 2
    05:40-05:45  Linen 3         Ana     01:10      Room 1, Room 2
    05:40-05:45  Bins 3          Ben     01:10      Room 1, Room 2
    05:40-05:45  Floors 3        Cy      01:10      Room 1, Room 2
    05:40-05:45  Stock 3         Dee     01:10      Room 1, Room 2
    05:40-05:45  Waste 3         Eli     01:10      Room 1, Room 2
    05:45-05:50  Linen 4         Ana     01:15      Room 1, Room 2
    05:45-05:50  Bins 4          Ben     01:15      Room 1, Room 2
    05:45-05:50  Floors 4        Cy      01:15      Room 1, Room 2
    05:45-05:50  Stock 4         Dee     01:15      Room 1, Room 2
    05:45-05:50  Waste 4         Eli     01:15      Room 1, Room 2
    05:50-05:55  Linen 5         Ana     01:20      Room 1, Room 2
    05:50-05:55  Bins 5          Ben     01:20      Room 1, Room 2
    05:50-05:55  Floors 5        Cy      01:20      Room 1, Room 2
    05:50-05:55  Stock 5         Dee     01:20      Room 1, Room 2
    05:50-05:55  Waste 5         Eli     01:20      Room 1, Room 2
    05:55-06:00  Linen 6         Ana     01:25      Room 1, Room 2
    05:55-06:00  Bins 6          Ben     01:25      Room 1, Room 2
    05:55-06:00  Floors 6        Cy      01:25      Room 1, Room 2
    05:55-06:00  Stock 6         Dee     01:25      Room 1, Room 2
    05:55-06:00  Waste 6         Eli     01:25      Room 1, Room 2

    Longest unbroken quiet

    Room    Old plan               New plan                Change
    Room 1    4h 30m  01:30-06:00    7h 20m  22:10-05:30  +2h 50m
    Room 2    4h 30m  01:30-06:00    7h 20m  22:10-05:30  +2h 50m

    The worst-off room gets 7h 20m of unbroken quiet, against 4h 30m under the old plan.

    """
  with_tool(() => {
    expect run_ward(first_porters(5), chores) == CommandResult { stdout }
  })
}
