// What makes a plan one that the ward can carry out, and the check that every plan has to pass.
import ./ward { Chore, Gap, Slot, Ward, Worker }

// Every chore happens exactly once, on time, and is done by someone who's able and free. Every gap
// is kept.
pub spec fn keeps_rules(ward: Ward, slots: [Slot]) -> Bool {
  slots.size == ward.chores.size
    and every i in 0..slots.size { is_on_time(ward.chores[i], slots[i].start) }
    and every i in 0..slots.size {
      slots[i].worker < ward.workers.size
        and is_available(ward.workers[slots[i].worker], ward.chores[i], slots[i].start)
    }
    and every i in 0..slots.size {
      every j in 0..i {
        are_apart(ward.chores[i], slots[i], ward.chores[j], slots[j])
      }
    }
    and every gap in ward.gaps {
      keeps_gap(ward, gap, slots[gap.first].start, slots[gap.then].start)
    }
}

pub spec fn keeps_gap(ward: Ward, gap: Gap, first_start: Int, then_start: Int) -> Bool {
  first_end = first_start + ward.chores[gap.first].minutes
  first_end + gap.at_least <= then_start
    and if gap.at_most is some(most) { then_start <= first_end + most } else { true }
}

pub spec fn is_on_time(chore: Chore, start: Int) -> Bool {
  match chore.timing {
    :fixed(time) => start == time
    :window(window) => window.from <= start and start + chore.minutes <= window.to
  }
}

spec fn is_available(worker: Worker, chore: Chore, start: Int) -> Bool {
  (if chore.skill is some(skill) { worker.skills.has(skill) } else { true })
    and every away in worker.away { start + chore.minutes <= away.from or away.to <= start }
}

spec fn are_apart(a: Chore, a_slot: Slot, b: Chore, b_slot: Slot) -> Bool {
  a_slot.worker != b_slot.worker
    or a_slot.start + a.minutes <= b_slot.start
    or b_slot.start + b.minutes <= a_slot.start
}

pub fn is_valid(ward: Ward, slots: [Slot]) -> Bool {
  claim result == keeps_rules(ward, slots)

  if slots.size != ward.chores.size { return false }
  for i, slot in slots {
    chore = ward.chores[i]
    end = slot.start + chore.minutes
    if not (chore.earliest_start() <= slot.start <= chore.latest_start()) { return false }

    worker = ward.workers.get(slot.worker) else return false
    if not worker.has_skill_for(chore) { return false }
    if worker.away.any(away => away.from < end and slot.start < away.to) { return false }

    for j in 0..i {
      other = slots[j]
      overlaps = other.start < end and slot.start < other.start + ward.chores[j].minutes
      if overlaps and other.worker == slot.worker { return false }
    }
  }

  for gap in ward.gaps {
    minutes = ward.minutes_of(gap, slots)
    if minutes < gap.at_least { return false }
    if gap.at_most is some(most) and minutes > most { return false }
  }

  true
}

// The harm that the rules are there to prevent: at no minute is a worker needed in two places, or
// needed while they're away.
pub proof fn one_thing_at_a_time(ward: Ward, slots: [Slot], i: Size, j: Size, minute: Int) {
  require keeps_rules(ward, slots), i < slots.size, j < slots.size
  require slots[i].start <= minute < slots[i].start + ward.chores[i].minutes
  claim if i != j and slots[i].worker == slots[j].worker {
    not (slots[j].start <= minute < slots[j].start + ward.chores[j].minutes)
  }

  claim every away in ward.workers[slots[i].worker].away { not (away.from <= minute < away.to) }
}
