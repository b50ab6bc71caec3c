// Makes chores start later, for the next time that the old module is asked. This is step 2 of the
// old plan in NOTES.md.
import ./narrowing
import ./ward { Chore, Gap, Slot, Ward }

// The chore is to start no earlier than this.
pub data Raise { chore: Size, earliest: Int }

// Returns a raise for each gap that the plan breaks.
pub fn for_broken_gaps(ward: Ward, slots: [Slot]) -> List<Raise> {
  // The other chore is no later than its own latest start, and the latest starts keep the gap. So
  // no raise takes an earliest start past the latest.
  proved require narrowing.is_timing(ward, ward.chores.map(chore => chore.latest_start()))
  proved require every i, chore in ward.chores {
    i < slots.size and slots[i].start <= chore.latest_start()
  }

  claim every raise in result { raise.earliest <= ward.chores[raise.chore].latest_start() }

  ward.gaps.filter_map(gap => raise_for(ward, gap, slots))
}

// If the plan breaks the gap, says which chore has to start later, and the first start that would
// keep it.
fn raise_for(ward: Ward, gap: Gap, slots: [Slot]) -> Raise? {
  minutes = ward.minutes_of(gap, slots)
  if minutes < gap.at_least {
    Raise { chore: gap.then, earliest: slots[gap.then].start + (gap.at_least - minutes) }
  } else if ward.excess_of(gap, slots) is some(excess) {
    Raise { chore: gap.first, earliest: slots[gap.first].start + excess }
  } else {
    none
  }
}

// The largest raise wins, and latest starts stay.
pub fn raised(take chores: List<Chore>, raises: [Raise]) -> List<Chore> {
  claim result.size == (old chores).size
  claim every i, chore in old chores {
    result[i].is_narrowed_from(chore) and result[i].latest_start() == chore.latest_start()
  }

  for raise in raises {
    chore = chores[raise.chore]
    earliest = max(chore.earliest_start(), raise.earliest)
    chores[raise.chore] = chore.narrowed(earliest, chore.latest_start())
  }

  chores
}
