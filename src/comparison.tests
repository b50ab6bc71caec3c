import ./narrowing { Clash }
import ./sample_wards { burst_ward, cramped, random_ward, tied_ward, tiny, usual, window_chore }
import ./ward { Chore, Gap, Worker }

const quick = Effort { attempts: 1, moves: 1_000 }

fn one_room(chores: List<Chore>) -> Ward {
  Ward { night_minutes: 100, rooms: ["A"], workers: [Worker { name: "Ana" }], chores }
}

fn bins_and_linen() -> Ward {
  one_room([window_chore("Bins", 10, 30, 100), window_chore("Linen", 10, 60, 100)])
}

test "chores are put off to a burst at the end of the night" {
  comparison = Comparison.for_ward(bins_and_linen(), quick)
  expect comparison.old_plan?.least_quiet() == 30
  expect comparison.new_plan.quiet == [Span { from: 0, to: 80 }]
}

test "the old plan stays if the proposed one is worse" {
  ward = bins_and_linen()
  old_plan = Plan.checked(ward, [Slot { start: 80, worker: 0 }, Slot { start: 90, worker: 0 }])
  proposed = [Slot { start: 79, worker: 0 }, Slot { start: 90, worker: 0 }]
  expect Comparison.of(ward, old_plan, proposed).new_plan == old_plan
}

test "a plan from Python that breaks a rule is refused" {
  slots: List<Slot> = [Slot { start: 60, worker: 0 }, Slot { start: 60, worker: 0 }]
  OldModule.earliest_plan.answer_next(slots)
  expect Comparison.for_ward(bins_and_linen(), quick) fails WrongAnswer.plan
}

test "a timetable is found even if starting early leaves a chore with no time" {
  ward = one_room([window_chore("Floor", 18, 0, 37), window_chore("Bins", 5, 15, 23)])
  comparison = Comparison.for_ward(ward, quick)
  expect comparison.old_plan is none
  expect comparison.new_plan.slots.map(slot => slot.start) == [0, 18]
}

test "when there's too much to do, a chore that doesn't fit is named" {
  ward = one_room([
    window_chore("Floor", 20, 0, 25),
    window_chore("Bins", 5, 0, 12),
    window_chore("Linen", 5, 5, 15),
  ])
  expect Comparison.for_ward(ward, quick) fails NoTimetable { left_out: ["Floor"] }
}

test "every chore that's left out is named" {
  ward = Ward { ..bins_and_linen(), workers: [] }
  expect Comparison.for_ward(ward, quick) fails NoTimetable { left_out: ["Bins", "Linen"] }
}

test "both plans keep a gap" {
  ward = Ward { ..bins_and_linen(), gaps: [Gap { first: 1, then: 0, at_least: 5 }] }
  comparison = Comparison.for_ward(ward, quick)
  expect comparison.old_plan.map(plan => plan.slots.map(slot => slot.start)) == [75, 60]
  expect comparison.new_plan.slots.map(slot => slot.start) == [90, 75]
}

test "gaps that no timing could keep are a clash, and not a want of staff" {
  ward = Ward { ..bins_and_linen(), workers: [], gaps: [Gap { first: 1, then: 0, at_least: 21 }] }
  expect Comparison.for_ward(ward, quick) fails Clash { chores: ["Bins", "Linen"] }
}

test "a night with no chores is quiet throughout" {
  expect Comparison.for_ward(one_room([]), quick).new_plan.least_quiet() == 100
}

// This is the spec, checked minute by minute without the program's own helpers.
test "every promise holds, on wards that are tiny, cramped or of the usual size" (seed: Int) {
  shape = each(tiny, cramped, usual)
  ward = each(random_ward(seed, shape), tied_ward(seed, shape))
  old_answer = if ward.gaps.is_empty() {
    OldModule.earliest_plan(ward.chores, ward.workers)
  } else {
    careful_staff.old_plan(narrowing.narrowed(ward))
  }

  comparison = Comparison.for_ward(ward, quick) catch NoTimetable(_) {
    expect old_answer is none
    return
  }

  expect_sound(ward, comparison.new_plan)
  slots = comparison.new_plan.slots
  old_slots = old_answer else return
  expect comparison.old_plan?.slots == old_slots and keeps_gaps(ward, old_slots)
  expect longest_silences(ward, slots).sorted() >= longest_silences(ward, old_slots).sorted()
}

fn Plan.minutes(self) -> List<Int> { @quiet.map(span => span.to - span.from) }

fn expect_sound(ward: Ward, plan: Plan) {
  slots = plan.slots
  expect slots.size == ward.chores.size
  var taken = Set<(Int, Int)>()
  for i, chore in ward.chores {
    Slot { start, worker } = slots[i]
    match chore.timing {
      :fixed(time) => expect start == time
      :window(window) => expect window.from <= start and start + chore.minutes <= window.to
    }

    if chore.skill is some(skill) { expect ward.workers[worker].skills.has(skill) }
    for minute in start..start + chore.minutes {
      expect taken.add((worker, minute))
      expect not ward.workers[worker].away.any(away => away.from <= minute < away.to)
    }
  }

  expect plan.minutes() == longest_silences(ward, slots)
  expect keeps_gaps(ward, slots)
}

fn keeps_gaps(ward: Ward, slots: [Slot]) -> Bool {
  ward.gaps.all(gap => {
    first_end = slots[gap.first].start + ward.chores[gap.first].minutes
    gap.at_least <= slots[gap.then].start - first_end <= (gap.at_most else 1439)
  })
}

fn longest_silences(ward: Ward, slots: [Slot]) -> List<Int> {
  List.filled_by(ward.rooms.size, room => {
    var night = List.filled(ward.night_minutes, u8('.'))
    for i, chore in ward.chores {
      if not chore.heard_by.has(room) { continue }
      for minute in 0..chore.minutes { night[slots[i].start + minute] = '#' }
    }

    night.split('#').map(silence => Int(silence.size)).max() else 0
  })
}

// This is the old module's plan for the night run backward, so the search has no part in it.
fn as_late_as_allowed(ward: Ward) -> List<Slot> {
  night = ward.night_minutes
  backward = ward.chores.map(chore => {
    window = Span {
      from: night - chore.latest_start() - chore.minutes,
      to: night - chore.earliest_start(),
    }

    Chore { ..chore, timing: :window(window) }
  })

  slots = OldModule.earliest_plan(backward, ward.workers) else panic("the staff have time to spare")
  List.filled_by(slots.size, i => Slot {
    ..slots[i],
    start: night - slots[i].start - backward[i].minutes,
  })
}

test "however many chores a burst has, the ward gets at least what doing it last would give" {
  count = each(10, 30, 40, 90, 200)
  ward = burst_ward(each(0..6), count)
  late = longest_silences(ward, as_late_as_allowed(ward))
  comparison = Comparison.for_ward(ward, Effort { attempts: 1, moves: 50 * count })
  expect_sound(ward, comparison.new_plan)
  expect comparison.new_plan.least_quiet() >= late.sorted()[0]
}
