// The old module knows nothing of order. This gets from it the plan that careful staff would.
import tasks
import ./jobs
import ./narrowing
import ./old_module { OldModule, WrongAnswer }
import ./raising { raised }
import ./rules
import ./ward { Chore, Slot, Ward }

// Asks again, with later starts, until a plan keeps every gap. Returns none if the module gives up.
// The steps are those in NOTES.md, and the caller has done step 1, by narrowing the windows.
pub fn old_plan(ward: Ward) -> List<Slot>? {
  proved require is_narrowed(ward)
  claim if succeeds {
    any OldModule.earliest_plan(chores, workers) returned answer {
      result == answer and workers == ward.workers and is_asking_about(ward, chores)
    }
  }

  // Step 4. Putting a job off can lose a plan that raising alone would reach. If none was put off,
  // a second try would only ask the same questions again.
  first = try_putting_jobs_off(ward)
  if first.slots is none and first.has_put_off { try_raising_alone(ward) } else { first.slots }
}

data FirstTry { slots: List<Slot>?, has_put_off: Bool }

// Steps 2 and 3.
fn try_putting_jobs_off(ward: Ward) -> FirstTry {
  proved require is_narrowed(ward)
  claim if succeeds {
    any OldModule.earliest_plan(chores, workers) returned answer {
      result.slots == answer and workers == ward.workers and is_asking_about(ward, chores)
    }
  }

  var chores = ward.chores, has_put_off = false
  loop {
    invariant has_only_later_starts(ward, chores)

    slots = ask_module(ward, chores) else return FirstTry { slots: none, has_put_off }
    raises = raising.for_broken_gaps(ward, slots)
    if raises.is_empty() { return FirstTry { slots, has_put_off } }

    put_off = jobs.in_the_way(ward, slots)
    if put_off.is_empty() {
      chores = raised(chores, raises)
    } else {
      chores = narrowed_again(ward, raised(chores, put_off))
      has_put_off = true
    }
  }
}

// Step 2, with no step 3.
fn try_raising_alone(ward: Ward) -> List<Slot>? {
  proved require is_narrowed(ward)
  claim if succeeds {
    any OldModule.earliest_plan(chores, workers) returned answer {
      result == answer and workers == ward.workers and is_asking_about(ward, chores)
    }
  }

  var chores = ward.chores
  loop {
    invariant has_only_later_starts(ward, chores)

    slots = try ask_module(ward, chores)
    raises = raising.for_broken_gaps(ward, slots)
    if raises.is_empty() { return slots }

    chores = raised(chores, raises)
  }
}

// Returns the module's plan for the ward's chores with those windows, or none if it gives up.
fn ask_module(ward: Ward, chores: [Chore]) -> List<Slot>? {
  claim if succeeds and result is some(slots) {
    slots.size == chores.size and every i, slot in slots { slot.start <= chores[i].latest_start() }
  }

  claim if succeeds {
    any OldModule.earliest_plan(asked, workers) returned answer {
      result == answer and asked == chores and workers == ward.workers
    }
  }

  slots = try tasks.isolated(() => OldModule.earliest_plan(chores, ward.workers))

  // A module that ignored the later starts would otherwise be asked forever. It isn't told of the
  // gaps, so its plan may break those, and is held only to the other rules.
  if not rules.is_valid(Ward { ..ward, chores, gaps: [] }, slots) { fail WrongAnswer.plan }
  slots
}

// Makes the rest of each job follow the chore that was put off.
fn narrowed_again(ward: Ward, chores: [Chore]) -> List<Chore> {
  proved require is_narrowed(ward) and has_only_later_starts(ward, chores)
  claim has_only_later_starts(ward, result)

  narrowed = narrowing.narrowed(Ward { ..ward, chores }) catch _ {
    panic("the latest starts keep every gap")
  }

  narrowed.chores
}

// After step 1, the latest starts keep every gap. So no raise takes an earliest start past them.
spec fn is_narrowed(ward: Ward) -> Bool {
  narrowing.is_timing(ward, ward.chores.map(chore => chore.latest_start()))
}

spec fn has_only_later_starts(ward: Ward, chores: [Chore]) -> Bool {
  is_asking_about(ward, chores)
    and every i, chore in chores { chore.latest_start() == ward.chores[i].latest_start() }
}

// They're the ward's chores, and only gaps can have narrowed their windows.
pub spec fn is_asking_about(ward: Ward, chores: [Chore]) -> Bool {
  chores.size == ward.chores.size
    and every i, chore in chores { chore.is_narrowed_from(ward.chores[i]) }
    and if ward.gaps.is_empty() { chores == ward.chores } else { true }
}
