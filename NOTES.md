# Notes

## Open questions
- **Where is the hospital's Python module?** It didn't come with the spec, so legacy/night_rota.py is a stand-in, written from the spec's one sentence about it. Its model of hearing, and so the floor plan in a ward file, is a guess. src/old_module.py is the only code that calls it. Until the real one is put there, "the old plan" means the stand-in's.
- **Does the old plan respect the staff?** We take "as early as allowed" to mean that it waits for a free worker. If it didn't, no plan that people can carry out could be promised to match it.
- **What if the old module can't fit every chore in?** Then there's no old plan to compare with. The command still looks for a timetable, and says that the old one is missing.
- **May a better-off room lose quiet so that a worse-off one gains?** We take it that it may, since the spec protects only the worst-off room. The report shows each loss.

## Rules that must always hold
1. Every chore happens exactly once, and starts and ends within its window.
2. A chore that's marked fixed never moves.
3. No worker does two things at once.
4. Nobody is given a chore that they lack the skill for, or while they're off duty or on a break.
5. The worst-off room's longest quiet is never shorter than the worst-off room's under the old plan.
6. The quiet that's reported for a room is real: it hears no chore then, and has no longer stretch.

## Other rules
- Of two plans, the better gives more quiet to the worst-off room, then to the next worst, and so on. A tie goes to the plan that breaks the rooms' nights into fewer pieces, and then to the one with fewer noisy minutes.
- The same file always gives the same timetable.
- Exit code 1 means that the search found no timetable, and not that none can exist.
- A chore takes one worker, with no interruption and no walking time. It's heard from all of its places for its whole length.
- Each chore is heard on its own: two that are below the threshold don't add up to one above it.
- A fixed chore keeps its time, but may go to a different worker than under the old plan.
- If a room has several longest stretches, the earliest is shown.
- Times are whole minutes, and a night is shorter than 24 hours. There are no dates, so a night on which the clocks change is treated like any other.
- A shift or a break may reach outside the night, and that part is ignored. A period whose ends are equal is refused.
- A file is refused if it has an unknown field, names a place that it doesn't declare, or needs a skill that no worker has.
- Two workers, two chores, or two rooms or places can't share a name, even if it differs in case, in how wide its spaces are or in characters that can't be seen or printed. A name with nothing else in it is refused as blank.
- A chore with a window is refused if its name ends in "(fixed)", which is how the timetable marks a fixed one.
- The stand-in old module books fixed chores first, and then the others in order of their latest start, each with whichever worker can begin soonest.
