// The old module knows nothing of order. This gets from it the plan that careful staff would.
import tasks
import ./old_module { OldModule, WrongAnswer }
import ./rules
import ./ward { Gap, Slot, Ward }

// Asks again, with later starts, until a plan keeps every gap. Returns none if the module gives up,
// or a chore is left with no start. The ward's windows should have been narrowed first.
pub fn old_plan(ward: Ward) -> List<Slot>? {
  var asked = Ward { ..ward, gaps: [] }
  loop {
    slots = try tasks.isolated(() => OldModule.earliest_plan(asked.chores, asked.workers))

    // A module that ignored the later starts would otherwise be asked forever.
    if not rules.is_valid(asked, slots) { fail WrongAnswer.plan }

    raises = ward.gaps.filter_map(gap => raise_for(ward, gap, slots))
    if raises.is_empty() { return slots }

    for raise in raises {
      chore = asked.chores[raise.chore]
      earliest = max(chore.earliest_start(), raise.earliest)
      if earliest > chore.latest_start() { return none }
      asked.chores[raise.chore] = chore.narrowed(earliest, chore.latest_start())
    }
  }
}

data Raise { chore: Size, earliest: Int }

// If the plan breaks the gap, says which chore has to start later, and the first start that would
// keep it.
fn raise_for(ward: Ward, gap: Gap, slots: [Slot]) -> Raise? {
  minutes = ward.minutes_of(gap, slots)
  if minutes < gap.at_least {
    Raise { chore: gap.then, earliest: slots[gap.then].start + (gap.at_least - minutes) }
  } else if gap.at_most is some(most) and minutes > most {
    Raise { chore: gap.first, earliest: slots[gap.first].start + (minutes - most) }
  } else {
    none
  }
}
