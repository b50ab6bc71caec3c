# Notes

## Rules that must always hold
1. Every chore happens exactly once, and starts and ends within its window.
2. A chore that's marked fixed never moves.
3. No worker does two things at once.
4. Nobody is given a chore that they lack the skill for, or while they're off duty or on a break.
5. The worst-off room's longest quiet is never shorter than the worst-off room's under the old plan, even if a room is favored.
6. The quiet that's reported for a room is real: it hears no chore then, and has no longer stretch.
7. Every gap is kept in any timetable that's printed, and in the old plan beside it.
8. A file is refused for clashing gaps only if no timing could keep them, however many staff there were.
9. Favoring a room never gives it less quiet than it would get without `--favor`, or than it had under the old plan. It changes neither the old plan nor any chore that isn't joined to the room.
10. No name can add a line or a control code to the report.
11. Putting a job off (step 3 below) never costs a ward an old plan that the other steps would give it.

## Other rules

### Choosing a timetable
- Of two plans that keep rule 5, the better gives more quiet to the favored room, if there is one. After that, it gives more to the worst-off room, then to the next worst, and so on. A tie goes to the plan that breaks the rooms' nights into fewer pieces, and then to the one with fewer noisy minutes.
- A burst of any size moves when that gains quiet, with or without `--favor`. So do chores that are tied by tight gaps.
- A chore takes one worker, with no interruption and no walking time. It's heard from all of its places for its whole length.
- Sounds don't add up. Each chore is heard on its own, so two at 39 dB count as silence.
- A fixed chore may go to a different worker than under the old plan.
- A worker with the skill is joined to a chore even if they're off duty throughout its window.
- If no timetable is found without `--favor`, none is found with it.

### What's accepted and refused
- Times are whole minutes, and a night is shorter than 24 hours. A shift or a break may reach outside the night, and that part is ignored.
- A file is refused if it has an unknown field or a period whose ends are equal, or needs a skill that no worker has.
- Names count as the same if they differ only in case, in how wide their spaces are or in characters that can't be seen or printed. A name with nothing else in it is refused as blank.
- A chore with a window is refused if its name ends in "(fixed)", which is how the timetable marks a fixed one.
- An `after` entry is refused, naming the chore that has it, if it names its own chore, one that's already in that list or one that isn't spelled exactly so in the file, or if `at_least` exceeds `at_most`. When gaps clash, the message names at least two chores in the clash.
- These are accepted, though they may be mistakes: a chore at a place with no links, which no room hears, and a room named "-" or with a comma in its name.
- The word after `--favor` is the room's name, even if it starts with a dash. A name that isn't a room's is refused before any plan is sought. Giving the option twice is refused even for the same room.

### The report
- Each control character in a name is shown as �, and invisible direction marks are left out, alike in the tables and in the last line.
- "Order of chores" doesn't mark fixed chores.

### The old plan
- The stand-in, legacy/night_rota.py, respects the staff. It books fixed chores first, and then the others in order of their latest start, each with whichever worker can begin soonest. So it may give up on an easy ward, as when it gives the only porter a fixed chore that anyone could do.
- With gaps, the old plan is what careful staff would get from the module:
  1. It's given each window narrowed to the starts that windows, fixed times and gaps together allow, staff aside. A narrowed chore doesn't become fixed.
  2. If its plan breaks gaps, earliest starts are raised, for all broken gaps at once, and it's asked again. For a gap that's too short, the later chore's earliest start becomes the first that would keep it, with the other chore where that plan put it. For one that's too long, the earlier chore's does. The largest raise wins, and latest starts stay.
  3. **One job at a time.** Chores that are tied by `at_most` gaps make a job. If a gap is too long, and a job that began later is in its way, that job is put off, in place of all step 2's raises for that plan.
     - A job is in the way if it has the later chore's worker during the first minutes in which that chore could have been done. If the gap's two chores went to different workers, only a job with a too-long gap of its own counts. Of jobs that begin together, the file's order says which is later.
     - The chore with which it begins is raised to the end of those minutes, if its window allows, and the windows are narrowed again as in step 1.
  4. Its first plan that keeps every gap is the old plan. If it gives up after a job was put off, the steps are done again without step 3. Otherwise, if it gives up, there's no old plan. Step 1 rules out an earliest start that passes the latest.
- If the old module says that a chore is heard somewhere that the ward doesn't have, that's a failure of the module. So is a plan that breaks the windows it was given, narrowed and raised as they are.
