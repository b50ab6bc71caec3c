// Chores that are tied by `at_most` gaps make a job. The old module tends to begin every job before
// it finishes any. Raising them all only repeats that later in the night, so one has to give way.
// This is step 3 of the old plan in NOTES.md.
import graph { UnionFind }
import ./raising { Raise }
import ./ward { Slot, Ward }

// Returns the raises that put off each job which is in the way of one that began before it.
pub fn in_the_way(ward: Ward, slots: [Slot]) -> List<Raise> {
  claim every raise in result {
    raise.chore < ward.chores.size and raise.earliest <= ward.chores[raise.chore].latest_start()
  }

  leaders = leaders_of_jobs(ward, slots)
  too_long = ward.gaps.filter(gap => ward.excess_of(gap, slots) is not none)
  broken_jobs = Set.of(too_long.map(gap => leaders[gap.first]))

  var raises = List<Raise>()
  for gap in too_long {
    // This is when the later chore could first have been done.
    from = slots[gap.first].start + ward.chores[gap.first].minutes + gap.at_least
    to = from + ward.chores[gap.then].minutes
    worker = slots[gap.then].worker
    for chore, leader in leaders {
      slot = slots[chore]
      has_worker =
        slot.worker == worker and slot.start < to and from < slot.start + ward.chores[chore].minutes
      if not has_worker or not begins_before(slots, leaders[gap.first], leader) { continue }

      // Where staff share the work, a sound job is seldom the cause, and moving it breaks others.
      if slots[gap.first].worker != worker and not broken_jobs.has(leader) { continue }
      if to <= ward.chores[leader].latest_start() {
        raises.push(Raise { chore: leader, earliest: to })
      }
    }
  }

  raises
}

// Maps each chore that's in a job to the one with which that job begins.
fn leaders_of_jobs(ward: Ward, slots: [Slot]) -> Map<Size, Size> {
  var jobs = UnionFind.new(), members = List<Size>()
  for gap in ward.gaps {
    if gap.at_most is none { continue }
    _ = jobs.union(gap.first, gap.then)
    members.extend([gap.first, gap.then])
  }

  members.sort_with((a, b) => begins_before(slots, a, b))
  var by_root = Map<Size, Size>(), leaders = Map<Size, Size>()
  for chore in members {
    leaders[chore] = by_root.get_or_insert(jobs.find(chore), chore)
  }

  leaders
}

// The file's order settles a tie.
fn begins_before(slots: [Slot], a: Size, b: Size) -> Bool {
  (slots[a].start, a) < (slots[b].start, b)
}
