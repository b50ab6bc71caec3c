// Makes chores start later, for the next time that the old module is asked. This is step 2 of the
// old plan in NOTES.md.
import ./ward { Chore, Gap, Slot, Ward }

// The chore is to start no earlier than this.
pub data Raise { chore: Size, earliest: Int }

// Returns a raise for each gap that the plan breaks.
pub fn for_broken_gaps(ward: Ward, slots: [Slot]) -> List<Raise> {
  ward.gaps.filter_map(gap => raise_for(ward, gap, slots))
}

// If the plan breaks the gap, says which chore has to start later, and the first start that would
// keep it.
fn raise_for(ward: Ward, gap: Gap, slots: [Slot]) -> Raise? {
  minutes = ward.minutes_of(gap, slots)
  if minutes < gap.at_least {
    Raise { chore: gap.then, earliest: slots[gap.then].start + (gap.at_least - minutes) }
  } else if ward.excess_of(gap, slots) is some(excess) {
    Raise { chore: gap.first, earliest: slots[gap.first].start + excess }
  } else {
    none
  }
}

// The largest raise wins, and latest starts stay.
pub fn raised(take chores: List<Chore>, raises: [Raise]) -> List<Chore> {
  for raise in raises {
    chore = chores[raise.chore]
    earliest = max(chore.earliest_start(), raise.earliest)
    chores[raise.chore] = chore.narrowed(earliest, chore.latest_start())
  }

  chores
}
