// The old module knows nothing of order. This gets from it the plan that careful staff would.
import tasks
import ./jobs
import ./narrowing
import ./old_module { OldModule, WrongAnswer }
import ./raising { raised }
import ./rules
import ./ward { Chore, Slot, Ward }

// Asks again, with later starts, until a plan keeps every gap. Returns none if the module gives up.
// NOTES.md has the steps.
pub fn old_plan(ward: Ward) -> List<Slot>? {
  // The windows have been narrowed, so no raise can take an earliest start past the latest.
  proved require narrowing.is_timing(ward, ward.chores.map(chore => chore.latest_start()))

  claim if succeeds {
    any OldModule.earliest_plan(chores, workers) returned answer {
      result == answer and workers == ward.workers and is_asking_about(ward, chores)
    }
  }

  var asked = Ward { ..ward, gaps: [] }, may_put_off = true, has_put_off = false
  loop {
    invariant asked.workers == ward.workers and has_only_later_starts(ward, asked.chores)

    slots = tasks.isolated(() => OldModule.earliest_plan(asked.chores, asked.workers)) else {
      if not (may_put_off and has_put_off) { return none }

      // Putting a job off can lose a plan that raising alone would reach.
      asked.chores = ward.chores
      may_put_off = false
      continue
    }

    // A module that ignored the later starts would otherwise be asked forever.
    if not rules.is_valid(asked, slots) { fail WrongAnswer.plan }

    raises = raising.for_broken_gaps(ward, slots)
    if raises.is_empty() { return slots }

    put_off = if may_put_off { jobs.in_the_way(ward, slots) } else { [] }
    if put_off.is_empty() {
      // The other chore was no later than its own latest start, and the latest starts keep the gap.
      prove every raise in raises { raise.earliest <= ward.chores[raise.chore].latest_start() }
      asked.chores = raised(asked.chores, raises)
    } else {
      asked.chores = narrowed_again(ward, raised(asked.chores, put_off))
      has_put_off = true
    }
  }
}

// Makes the rest of each job follow the chore that was put off.
fn narrowed_again(ward: Ward, chores: [Chore]) -> List<Chore> {
  narrowed = narrowing.narrowed(Ward { ..ward, chores }) catch _ {
    panic("the latest starts keep every gap")
  }

  narrowed.chores
}

spec fn has_only_later_starts(ward: Ward, chores: [Chore]) -> Bool {
  is_asking_about(ward, chores)
    and every i, chore in chores { chore.latest_start() == ward.chores[i].latest_start() }
}

// They're the ward's chores, and only gaps can have narrowed their windows.
pub spec fn is_asking_about(ward: Ward, chores: [Chore]) -> Bool {
  chores.size == ward.chores.size
    and every i, chore in chores { chore.is_narrowed_from(ward.chores[i]) }
    and if ward.gaps.is_empty() { chores == ward.chores } else { true }
}
