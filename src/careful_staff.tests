// These tests call the real Python.
import ./narrowing
import ./sample_wards { cleaning_ward, short_staffed, tied_ward, tiny, usual }
import ./ward { Chore, Minute, Span, Timing, Worker }

fn chore(name: Text, from: Minute, to: Minute) -> Chore {
  Chore { name, minutes: 10, timing: :window(Span { from, to }) }
}

// Ana is on a break from 10 to 60.
fn sweep_and_mop(gap: Gap) -> Ward {
  narrowing.narrowed(Ward {
    night_minutes: 200,
    rooms: ["A"],
    workers: [Worker { name: "Ana", away: [Span { from: 10, to: 60 }] }],
    chores: [chore("Sweep", 0, 200), chore("Mop", 0, 200)],
    gaps: [gap],
  })
}

fn earliest_starts_asked() -> List<List<Int>> {
  OldModule.earliest_plan.calls.map(call => call.args.chores.map(job => job.earliest_start()))
}

test "the module is asked once if its plan keeps the gaps" {
  slots = old_plan(sweep_and_mop(Gap { first: 0, then: 1, at_least: 5 })) else []
  expect slots.map(slot => slot.start) == [0, 60]
  expect earliest_starts_asked() == [[0, 15]]
}

test "a gap that's too long raises the earlier chore, and one that's too short the later" {
  slots = old_plan(sweep_and_mop(Gap { first: 0, then: 1, at_least: 5, at_most: 20 })) else []
  expect slots.map(slot => slot.start) == [60, 75]
  expect earliest_starts_asked() == [[0, 15], [30, 15], [30, 75]]
}

test "there's no old plan if the module gives up when it's asked again" {
  ward = sweep_and_mop(Gap { first: 0, then: 1, at_most: 20 })
  chores: List<Chore> = [chore("Sweep", 0, 60), chore("Mop", 10, 70)]
  expect old_plan(Ward { ..ward, chores }) is none
  expect earliest_starts_asked() == [[0, 10], [30, 10]]
}

test "a module that ignores a raised start is wrong, and isn't asked forever" {
  slots: List<Slot> = [Slot { start: 0, worker: 0 }, Slot { start: 60, worker: 0 }]
  for _ in 0..2 { OldModule.earliest_plan.answer_next(slots) }
  expect old_plan(sweep_and_mop(Gap { first: 0, then: 1, at_most: 20 })) fails WrongAnswer.plan
}

// Steps 2 and 3 as NOTES.md words them. A start is raised a minute at a time until it would do.
fn plain_old_plan(ward: Ward) -> List<Slot>? {
  var earliest = ward.chores.map(job => job.earliest_start())
  loop {
    var chores = ward.chores
    for i, job in ward.chores {
      if earliest[i] > job.latest_start() { return none }
      if job.timing is :window(window) {
        chores[i].timing = Timing.window(Span { from: earliest[i], to: window.to })
      }
    }

    slots = try OldModule.earliest_plan(chores, ward.workers)
    var keeps_all = true
    for gap in ward.gaps {
      length = ward.chores[gap.first].minutes
      first_end = slots[gap.first].start + length
      then_start = slots[gap.then].start
      most = gap.at_most else 1439
      if gap.at_least <= then_start - first_end <= most { continue }

      keeps_all = false
      if then_start - first_end < gap.at_least {
        while earliest[gap.then] - first_end < gap.at_least { earliest[gap.then] += 1 }
      } else {
        while then_start - (earliest[gap.first] + length) > most { earliest[gap.first] += 1 }
      }
    }

    if keeps_all { return slots }
  }
}

test "the module is asked just what a plain model asks it, and the old plan is the same" (
  seed: Int,
) {
  ward = narrowing.narrowed(tied_ward(seed, each(tiny, short_staffed, usual)))
  slots = old_plan(ward)
  asked = OldModule.earliest_plan.calls.map(call => call.args.chores)
  expect slots == plain_old_plan(ward)
  expect OldModule.earliest_plan.calls.map(call => call.args.chores) == asked + asked
  if slots is some(plan) { expect rules.is_valid(ward, plan) }
}

test "many short-staffed wards get an old plan only by asking again and again, and many get none" {
  var asked_again = 0, without_plan = 0
  for seed in 0..100 {
    calls = OldModule.earliest_plan.calls.size
    if old_plan(narrowing.narrowed(tied_ward(seed, short_staffed))) is none {
      without_plan += 1
    } else if OldModule.earliest_plan.calls.size > calls + 2 {
      asked_again += 1
    }
  }

  expect asked_again >= 10 and without_plan >= 10
}

test "staff with time to spare have an old plan for any short jobs, after few questions" {
  ward = narrowing.narrowed(cleaning_ward(each(0..300)))
  slots = old_plan(ward) else panic("the jobs fill less than half of the night")
  expect rules.is_valid(ward, slots)
  expect OldModule.earliest_plan.calls.size <= 2 * ward.chores.size
}

test "one cleaner sweeps and mops each hall in turn, as early as allowed" {
  halls = each(1..8)
  mop = Chore { ..chore("Mop", 30, 480), minutes: each(5, 10, 20) }
  ward = narrowing.narrowed(Ward {
    night_minutes: 480,
    rooms: ["A"],
    workers: [Worker { name: "Ana" }],
    chores: List.filled(halls, chore("Sweep", 30, 480)) + List.filled(halls, mop),
    gaps: List.filled_by(halls, hall => Gap { first: hall, then: halls + hall, at_most: 0 }),
  })

  sweeps = List.filled_by(halls, hall => 30 + hall * (10 + mop.minutes))
  slots = old_plan(ward) else []
  expect slots.map(slot => Int(slot.start)) == sweeps + sweeps.map(start => start + 10)
}
