# Reviews

## 2027-01-09, at 1cde21c

### Bugs, worst first

**1. On an easy ward with two dozen chores, a room misses two hours of quiet, even when it's favored.**

```python
import json
print(json.dumps({
    "night": "22:00-06:00", "rooms": ["Room 1"],
    "workers": [{"name": f"W{i}"} for i in range(4)],
    "chores": [{"name": f"C{i}", "at": ["Room 1"], "decibels": 65, "minutes": 5,
                "window": "01:00-05:00"} for i in range(24)]}))
```

Pipe that into `tmp/main --favor "Room 1" -`.

- **The right answer** is 6h 30m, 22:00-04:30, with the four workers doing all the chores in 04:30-05:00. The ticket says that the room's quiet "should be as long as it can be made". There's no other room, gap, skill or break to limit it. The program finds that very plan if the windows are narrowed to 04:00-05:00, or if one chore is removed.
- **The program** keeps the old timing, 01:00-01:30, and exits with 0: "Room 1 was favored, and gets 4h 30m of unbroken quiet, against 4h 30m under the old plan." It gives 4h 30m without `--favor` too, so the committee gains nothing on such a ward.
- **It isn't a rare miss,** or one of the crowded wards that README.md warned of: these workers are busy for 30 minutes of the night. It happened on every such ward that was tried with 24 to 60 chores and 3 to 6 workers, whether the window was 01:00-05:00, 00:30-04:30 or 01:00-05:30.
- **The chores needn't be alike.** Wards of four rooms and two halls were given chores of 5 to 15 minutes, with windows that open between 00:00 and 01:00 and close at 05:00 or 05:30. The favored room got 90 to 130 minutes less than under another plan that kept every rule and the worst-off room's promise, on 8 of 20 wards with 30 chores, and on all 40 with 40 or 60 chores. None of 20 wards with 20 chores did.

**2. The last line prints control characters in the favored room's name (minor).**

In examples/small.json, rename "Room 1" to `"Room 1\nBed A"`, as a spreadsheet cell of two lines would export it. Run with `--favor $'Room 1\nBed A'`.

- **The right answer** is "one last line", as the ticket says, which names the room as the tables do: `Room 1�Bed A`.
- **The program** prints two lines, `Room 1` and `Bed A was favored, and gets 6h 30m…`. Escape codes get through as well: with the name `"Room 1\u001b[2K\rRoom 2"`, the line has the codes that make a terminal show "Room 2 was favored".

### For the owner to decide
README.md or NOTES.md allows each of these, but they could hurt a user.

- **With no old plan, favoring can take all of another room's quiet for a minute's gain.** On a ward of two rooms and five chores, A and B got 3h 59m and 4h 00m. With `--favor A`, they got 4h 00m and 0h 00m. The report shows B's 0h 00m, but not that the option caused it. Should there be a floor here too?
- **The promise to the worst-off room can limit the favored room, and the report doesn't say when it has.** Whether it should limit it is the open question in NOTES.md.
- **Exit code 1 can come when a timetable exists.** It did on 1 of 64 busy wards that were built from a known plan: 70 chores with tight gaps, and two workers who were busy for 80% of their time.

### What was tried
Apart from the above, nothing was found wrong.

- 228 generated wards of 12 to 300 chores, built from a known plan, with skills, breaks and fixed times, and some with gaps. A separate checker confirmed the rules, each room's quiet and the promises, with and without `--favor`.
- Favoring 13 rooms in test/large_ward.py's wards of 300, 1,000 and 10,000 chores, where a room hears 9 to 17 of them. Each got the most that its windows allow. The largest run took about 190 seconds on a busy machine.
- A chain of 90 chores with no slack, and a ward of 1,000 whose gaps the staff can't keep. That one took 71 seconds to exit with 1, against 19 to plan it without the three tied chores.
- Files that were empty, cut short, doubled, in UTF-16, with a byte order mark or with repeated keys. Odd numbers, times and names, nights of 1 and 1,439 minutes, and no chores or no workers.
- A misspelled, repeated or missing `--favor` name, links to the program and the file, the report piped back in, and a full or closed output.
- An old module that prints, whose text goes to standard error, and one that takes 40 seconds, which is waited for.
