# Reviews

## 2027-01-09, at 1cde21c

### Bugs, worst first

**1. On an easy ward with two dozen chores, a room misses two hours of quiet, even when it's favored.**

```python
import json
print(json.dumps({
    "night": "22:00-06:00", "rooms": ["Room 1"],
    "workers": [{"name": f"W{i}"} for i in range(4)],
    "chores": [{"name": f"C{i}", "at": ["Room 1"], "decibels": 65, "minutes": 5,
                "window": "01:00-05:00"} for i in range(24)]}))
```

Pipe that into `tmp/main --favor "Room 1" -`.

- **The right answer** is 6h 30m, 22:00-04:30, with the four workers doing all the chores in 04:30-05:00. The ticket says that the room's quiet "should be as long as it can be made". There's no other room, gap, skill or break to limit it. The program finds that very plan if the windows are narrowed to 04:00-05:00, or if one chore is removed.
- **The program** keeps the old timing, 01:00-01:30, and exits with 0: "Room 1 was favored, and gets 4h 30m of unbroken quiet, against 4h 30m under the old plan." It gives 4h 30m without `--favor` too, so the committee gains nothing on such a ward.
- **It isn't a rare miss,** or one of the crowded wards that README.md warned of: these workers are busy for 30 minutes of the night. It happened on every such ward that was tried with 24 to 60 chores and 3 to 6 workers, whether the window was 01:00-05:00, 00:30-04:30 or 01:00-05:30.
- **The chores needn't be alike.** Wards of four rooms and two halls were given chores of 5 to 15 minutes, with windows that open between 00:00 and 01:00 and close at 05:00 or 05:30. The favored room got 90 to 130 minutes less than under another plan that kept every rule and the worst-off room's promise, on 8 of 20 wards with 30 chores, and on all 40 with 40 or 60 chores. None of 20 wards with 20 chores did.

**2. The last line prints control characters in the favored room's name (minor).**

In examples/small.json, rename "Room 1" to `"Room 1\nBed A"`, as a spreadsheet cell of two lines would export it. Run with `--favor $'Room 1\nBed A'`.

- **The right answer** is "one last line", as the ticket says, which names the room as the tables do: `Room 1�Bed A`.
- **The program** prints two lines, `Room 1` and `Bed A was favored, and gets 6h 30m…`. Escape codes get through as well: with the name `"Room 1\u001b[2K\rRoom 2"`, the line has the codes that make a terminal show "Room 2 was favored".

### For the owner to decide
README.md or NOTES.md allows each of these, but they could hurt a user.

- **With no old plan, favoring can take all of another room's quiet for a minute's gain.** On a ward of two rooms and five chores, A and B got 3h 59m and 4h 00m. With `--favor A`, they got 4h 00m and 0h 00m. The report shows B's 0h 00m, but not that the option caused it. Should there be a floor here too?
- **The promise to the worst-off room can limit the favored room, and the report doesn't say when it has.** Whether it should limit it is the open question in NOTES.md.
- **Exit code 1 can come when a timetable exists.** It did on 1 of 64 busy wards that were built from a known plan: 70 chores with tight gaps, and two workers who were busy for 80% of their time.

### What was tried
Apart from the above, nothing was found wrong.

- 228 generated wards of 12 to 300 chores, built from a known plan, with skills, breaks and fixed times, and some with gaps. A separate checker confirmed the rules, each room's quiet and the promises, with and without `--favor`.
- Favoring 13 rooms in test/large_ward.py's wards of 300, 1,000 and 10,000 chores, where a room hears 9 to 17 of them. Each got the most that its windows allow. The largest run took about 190 seconds on a busy machine.
- A chain of 90 chores with no slack, and a ward of 1,000 whose gaps the staff can't keep. That one took 71 seconds to exit with 1, against 19 to plan it without the three tied chores.
- Files that were empty, cut short, doubled, in UTF-16, with a byte order mark or with repeated keys. Odd numbers, times and names, nights of 1 and 1,439 minutes, and no chores or no workers.
- A misspelled, repeated or missing `--favor` name, links to the program and the file, the report piped back in, and a full or closed output.
- An old module that prints, whose text goes to standard error, and one that takes 40 seconds, which is waited for.

## 2027-01-09, second review, at 22e0d69
The program hasn't changed since the review above, whose findings aren't repeated here.

### Bugs, worst first

**1. Two easy gaps make a large ward take minutes longer, and cost its worst-off room quiet.**

This adds a cleaner to test/large_ward.py's ward, who sweeps and then mops at once, twice in the night. Nobody else can do those chores, and the cleaner can do no others.

```python
import json, sys
sys.path.insert(0, "test")
from large_ward import make_ward
ward = make_ward(halls=300)
ward["workers"].append({"name": "Cleaner", "skills": ["mop"]})
job = {"at": ["Hall 0"], "decibels": 65, "minutes": 5, "window": "21:00-07:00", "skill": "mop"}
for s in "AB":
    ward["chores"] += [{"name": f"Sweep {s}", **job},
                       {"name": f"Mop {s}", **job, "after": [{"chore": f"Sweep {s}", "at_most": 0}]}]
print(json.dumps(ward))
```

Pipe that into `tmp/main -`, with and without the `after` field. Each run exits with 0. The table has its time, and the worst-off room's quiet.

| Halls | Chores | Without the two gaps | With them |
|-|-|-|-|
| 30 | 304 | 5 s, 3h 55m | 7 s, 3h 55m |
| 100 | 1,004 | 11 s, 3h 40m | 19 s, 3h 40m |
| 300 | 3,004 | 27 s, 3h 36m | **97 s, 3h 15m** |
| 1,000 | 10,004 | 120 s, 3h 03m | **930 s, 2h 51m** |

The last row was timed beside other runs, on four cores.

- **The right answer** is about the same time, and no less quiet. README.md says that "a few gaps for each chore add little", and here there are two in all. They needn't cost the worst-off room anything: take the timetable without gaps, and move the cleaner's four chores to 21:00-21:20, in order. That keeps both gaps, and still gives 3h 36m and 3h 03m.
- **The program** takes up to eight times as long, and says "The old module couldn't fit every chore in". On the largest ward, its 2h 51m is less than the 3h 02m that the old plan gives without the gaps. README.md does allow the search to fall short, so the time is the clearer fault.
- **Only very large wards suffer.** Up to 1,000 chores, it costs seconds.

### For the owner to decide
README.md or NOTES.md allows each of these, but they could hurt a user.

- **Two tight gaps can remove the old plan from a nearly empty night, and SPEC.md's promise with it.** Take one room, one worker, and the four five-minute chores above, with the whole night as their window. The report says "The old module couldn't fit every chore in", and shows no old plan, though there are 20 minutes of work in eight hours. The same four chores removed the old plan from every ward in the table, so no room was promised anything, and `--favor` would have had no floor. Should the old plan survive this?
- **Favoring a room can cost unrelated rooms an hour, which the favored room doesn't need.** To `make_ward(halls=30)`, add rooms P and Q with no links, and a worker with only the skill "own". Add three chores that need it, each of 10 minutes and 65 dB: one at P fixed at 21:00, one at Q fixed at 03:00, and one at both with the window 23:00-05:00. `--favor P` gains P 10 minutes, at Q's cost alone. Yet 36 of the other 120 rooms lose quiet, and 28 gain. Room 51 falls from 7h 10m to 6h 00m. Leaving those rooms as they were would give P just as much, and would rank higher by NOTES.md, though only by minutes. That was so on four of six such wards. Does the ticket's "choose as today" mean that they should be left alone?
- **From 1,000 chores, the timetable misses gains that one move would give, with no room losing.** In `make_ward(halls=100)`, moving Chore 937 from 01:13 to 21:36, with Worker 1, gives Room 148 another 47 minutes. There were no such chores in the wards of 40 and 300, 8 in that of 1,000, 79 in 3,000, and 251 in 10,000, where the best was worth 125 minutes. README.md warns that the search can fall short, but names only chores that have to move together.

### What was tried
Apart from the above, nothing was found wrong.

- 2,000 generated wards of 5 to 14 chores, with skills, shifts, breaks and gaps, against a separate solver that tries every plan on a 15-minute grid, and a model of NOTES.md's old plan. All 464 clashes were real, none of the 264 wards that exited with 1 had a plan on that grid, and the old starts always matched. Of the 1,272 timetables, the solver never beat one for the favored room, and beat one for the worst-off room, by 15 minutes. It didn't finish on 22.
- Wards with a known best answer, of 12 to 1,000 rooms with 2 to 5 chores each. All came within 10 minutes of it.
- Wards of 100 to 1,000 chores on which the old module gives up, unheard chores in the way, chains of up to 60, 400 tied pairs, one chore that many others follow, 3,000 rooms, and 300 workers.
- Huge decibels, a threshold of 0, repeated links and links from a place to itself, nulls, and names that are very long, or have NULs, emoji, or Chinese or right-to-left text. Rooms named `--help`, `--` and `-h`, `--favor=A`, and a favored name that isn't UTF-8 or is composed differently.
- An empty environment, the C locale, a hostile PYTHONPATH or PYTHONHOME, and a working folder with its own night_rota.py or heapq.py. A folder, a pipe or two files as the ward, and the program copied to an odd path, with and without main.foreign.
- Not tried to the end: signals, and a closed standard input or standard error.
