# Notes

## Open questions
- **Where is the hospital's Python module?** It didn't come with the spec, so legacy/night_rota.py is a stand-in, written from the spec's one sentence about it. Its model of hearing, and so the floor plan in a ward file, is a guess. src/old_module.py is the only code that calls it. Until the real one is put there, "the old plan" means the stand-in's.
- **Does the old plan respect the staff?** We take "as early as allowed" to mean that it waits for a free worker. If it didn't, no plan that people can carry out could be promised to match it.
- **What if the old module can't fit every chore in?** Then there's no old plan to compare with. The command still looks for a timetable, and says that the old one is missing. The worst-off room is then promised nothing. It happens on easy wards too: the stand-in may give a fixed chore that anyone could do to the only porter, and then have nobody for a porter's chore at the same time. Does the real module?
- **May a better-off room lose quiet so that a worse-off one gains?** We take it that it may, since the spec protects only the worst-off room. The report shows each loss. But the room that loses may end up as the worst off: rooms with 4h 30m and 2h 30m may get 4h 00m and 4h 30m, and the last line then compares 4h 00m with 2h 30m. If the spec means that this room mustn't lose either, the search has to forbid it, and will gain less for the others.
- **Is it enough that the search usually finds a timetable?** If there's no old plan and the staff have little or no time to spare, it can exit with 1 though a timetable exists. A search that tried everything would settle it, but could run for hours.
- **What about the two nights when the clocks change?** A ward file has no date, so they're treated like any other. When 01:00 becomes 02:00, a chore of 30 minutes from 00:50 is still going on when its worker is due at a chore at 02:00, and the quiet is an hour out. To get that right, the file needs a date and a time zone.
- **Do sounds add up?** The stand-in hears each chore on its own, so two at 39 dB count as silence, though together they make 42. That matters more now that chores are gathered into bursts.
- **Should a file that's probably mistaken be refused?** These are accepted, since they could be meant:
  - A chore at a place with no links, which no room hears however loud it is.
  - Names that differ only in look-alike letters, such as a Latin and a Cyrillic A. They count as two workers, so one person could be booked twice. The alternative is to refuse a name that mixes alphabets.
  - A room named "-", or with a comma in its name, which makes "Heard in" ambiguous.

## Rules that must always hold
1. Every chore happens exactly once, and starts and ends within its window.
2. A chore that's marked fixed never moves.
3. No worker does two things at once.
4. Nobody is given a chore that they lack the skill for, or while they're off duty or on a break.
5. The worst-off room's longest quiet is never shorter than the worst-off room's under the old plan.
6. The quiet that's reported for a room is real: it hears no chore then, and has no longer stretch.

## Other rules
- Of two plans, the better gives more quiet to the worst-off room, then to the next worst, and so on. A tie goes to the plan that breaks the rooms' nights into fewer pieces, and then to the one with fewer noisy minutes.
- The same file always gives the same timetable.
- Exit code 1 means that the search found no timetable, and not that none can exist.
- A chore takes one worker, with no interruption and no walking time. It's heard from all of its places for its whole length.
- A fixed chore keeps its time, but may go to a different worker than under the old plan.
- If a room has several longest stretches, the earliest is shown.
- Times are whole minutes, and a night is shorter than 24 hours.
- A shift or a break may reach outside the night, and that part is ignored. A period whose ends are equal is refused.
- A file is refused if it has an unknown field, names a place that it doesn't declare, or needs a skill that no worker has.
- Two workers, two chores, or two rooms or places can't share a name, even if it differs in case, in how wide its spaces are or in characters that can't be seen or printed. A name with nothing else in it is refused as blank.
- A chore with a window is refused if its name ends in "(fixed)", which is how the timetable marks a fixed one.
- If the old module says that a chore is heard somewhere that the ward doesn't have, that's a failure of the module.
- The stand-in old module books fixed chores first, and then the others in order of their latest start, each with whichever worker can begin soonest.
