// The old module knows nothing of order. This gets from it the plan that careful staff would.
import tasks
import ./narrowing
import ./old_module { OldModule, WrongAnswer }
import ./rules
import ./ward { Chore, Gap, Slot, Ward }

// Asks again, with later starts, until a plan keeps every gap. Returns none if the module gives up.
pub fn old_plan(ward: Ward) -> List<Slot>? {
  // The windows have been narrowed, so no raise can take an earliest start past the latest.
  proved require narrowing.is_timing(ward, ward.chores.map(chore => chore.latest_start()))

  claim if succeeds {
    any OldModule.earliest_plan(chores, workers) returned answer {
      result == answer and workers == ward.workers and is_asking_about(ward, chores)
    }
  }

  var asked = Ward { ..ward, gaps: [] }
  loop {
    invariant asked.workers == ward.workers and is_asking_about(ward, asked.chores)
    invariant every i, chore in asked.chores {
      chore.latest_start() == ward.chores[i].latest_start()
    }

    slots = try tasks.isolated(() => OldModule.earliest_plan(asked.chores, asked.workers))

    // A module that ignored the later starts would otherwise be asked forever.
    if not rules.is_valid(asked, slots) { fail WrongAnswer.plan }

    raises = ward.gaps.filter_map(gap => raise_for(ward, gap, slots))
    if raises.is_empty() { return slots }

    for raise in raises {
      invariant asked.workers == ward.workers and is_asking_about(ward, asked.chores)
      invariant every i, chore in asked.chores {
        chore.latest_start() == ward.chores[i].latest_start()
      }

      chore = asked.chores[raise.chore]
      earliest = max(chore.earliest_start(), raise.earliest)

      // The other chore was no later than its own latest start, and the latest starts keep the gap.
      prove raise.earliest <= chore.latest_start()
      asked.chores[raise.chore] = chore.narrowed(earliest, chore.latest_start())
    }
  }
}

// They're the ward's chores, and only gaps can have narrowed their windows.
pub spec fn is_asking_about(ward: Ward, chores: [Chore]) -> Bool {
  chores.size == ward.chores.size
    and every i, chore in chores { chore.is_narrowed_from(ward.chores[i]) }
    and if ward.gaps.is_empty() { chores == ward.chores } else { true }
}

data Raise { chore: Size, earliest: Int }

// If the plan breaks the gap, says which chore has to start later, and the first start that would
// keep it.
fn raise_for(ward: Ward, gap: Gap, slots: [Slot]) -> Raise? {
  minutes = ward.minutes_of(gap, slots)
  if minutes < gap.at_least {
    Raise { chore: gap.then, earliest: slots[gap.then].start + (gap.at_least - minutes) }
  } else if gap.at_most is some(most) and minutes > most {
    Raise { chore: gap.first, earliest: slots[gap.first].start + (minutes - most) }
  } else {
    none
  }
}
