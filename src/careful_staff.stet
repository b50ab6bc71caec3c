// The old module knows nothing of order. This gets from it the plan that careful staff would.
import tasks
import ./jobs { Raise }
import ./narrowing
import ./old_module { OldModule, WrongAnswer }
import ./rules
import ./ward { Chore, Gap, Slot, Ward }

// Asks again, with later starts, until a plan keeps every gap. Returns none if the module gives up.
// NOTES.md has the steps.
pub fn old_plan(ward: Ward) -> List<Slot>? {
  // The windows have been narrowed, so no raise can take an earliest start past the latest.
  proved require narrowing.is_timing(ward, ward.chores.map(chore => chore.latest_start()))

  claim if succeeds {
    any OldModule.earliest_plan(chores, workers) returned answer {
      result == answer and workers == ward.workers and is_asking_about(ward, chores)
    }
  }

  var asked = Ward { ..ward, gaps: [] }, may_put_off = true, has_put_off = false
  loop {
    invariant asked.workers == ward.workers and has_only_later_starts(ward, asked.chores)

    slots = tasks.isolated(() => OldModule.earliest_plan(asked.chores, asked.workers)) else {
      if not (may_put_off and has_put_off) { return none }

      // Putting a job off can lose a plan that raising alone would reach.
      asked.chores = ward.chores
      may_put_off = false
      continue
    }

    // A module that ignored the later starts would otherwise be asked forever.
    if not rules.is_valid(asked, slots) { fail WrongAnswer.plan }

    raises = ward.gaps.filter_map(gap => raise_for(ward, gap, slots))
    if raises.is_empty() { return slots }

    put_off = if may_put_off { jobs.in_the_way(ward, slots) } else { [] }
    if put_off.is_empty() {
      // The other chore was no later than its own latest start, and the latest starts keep the gap.
      prove every raise in raises { raise.earliest <= ward.chores[raise.chore].latest_start() }
      asked.chores = raised(asked.chores, raises)
    } else {
      asked.chores = narrowed_again(ward, raised(asked.chores, put_off))
      has_put_off = true
    }
  }
}

// The largest raise wins.
fn raised(take chores: List<Chore>, raises: [Raise]) -> List<Chore> {
  for raise in raises {
    chore = chores[raise.chore]
    earliest = max(chore.earliest_start(), raise.earliest)
    chores[raise.chore] = chore.narrowed(earliest, chore.latest_start())
  }

  chores
}

// Makes the rest of each job follow the chore that was put off.
fn narrowed_again(ward: Ward, chores: [Chore]) -> List<Chore> {
  narrowed = narrowing.narrowed(Ward { ..ward, chores }) catch _ {
    panic("the latest starts keep every gap")
  }

  narrowed.chores
}

spec fn has_only_later_starts(ward: Ward, chores: [Chore]) -> Bool {
  is_asking_about(ward, chores)
    and every i, chore in chores { chore.latest_start() == ward.chores[i].latest_start() }
}

// They're the ward's chores, and only gaps can have narrowed their windows.
pub spec fn is_asking_about(ward: Ward, chores: [Chore]) -> Bool {
  chores.size == ward.chores.size
    and every i, chore in chores { chore.is_narrowed_from(ward.chores[i]) }
    and if ward.gaps.is_empty() { chores == ward.chores } else { true }
}

// If the plan breaks the gap, says which chore has to start later, and the first start that would
// keep it.
fn raise_for(ward: Ward, gap: Gap, slots: [Slot]) -> Raise? {
  minutes = ward.minutes_of(gap, slots)
  if minutes < gap.at_least {
    Raise { chore: gap.then, earliest: slots[gap.then].start + (gap.at_least - minutes) }
  } else if gap.at_most is some(most) and minutes > most {
    Raise { chore: gap.first, earliest: slots[gap.first].start + (minutes - most) }
  } else {
    none
  }
}
