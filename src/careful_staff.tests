// These tests call the real Python.
import ./narrowing
import ./sample_wards {
  cleaning_ward, random_ward, short_staffed, tied_ward, tiny, usual, window_chore,
}
import ./ward { Chore, Gap, Span, Timing, Worker }

// Ana is on a break from 10 to 60.
fn sweep_and_mop(gap: Gap) -> Ward {
  narrowing.narrowed(Ward {
    night_minutes: 200,
    rooms: ["A"],
    workers: [Worker { name: "Ana", away: [Span { from: 10, to: 60 }] }],
    chores: [window_chore("Sweep", 10, 0, 200), window_chore("Mop", 10, 0, 200)],
    gaps: [gap],
  })
}

fn earliest_starts_asked() -> List<List<Int>> {
  OldModule.earliest_plan.calls.map(call => call.args.chores.map(chore => chore.earliest_start()))
}

test "the module is asked once if its plan keeps the gaps" {
  slots = old_plan(sweep_and_mop(Gap { first: 0, then: 1, at_least: 5 })) else []
  expect slots.map(slot => slot.start) == [0, 60]
  expect earliest_starts_asked() == [[0, 15]]
}

test "a gap that's too long raises the earlier chore, and one that's too short the later" {
  slots = old_plan(sweep_and_mop(Gap { first: 0, then: 1, at_least: 5, at_most: 20 })) else []
  expect slots.map(slot => slot.start) == [60, 75]
  expect earliest_starts_asked() == [[0, 15], [30, 15], [30, 75]]
}

test "there's no old plan if the module gives up when it's asked again" {
  ward = sweep_and_mop(Gap { first: 0, then: 1, at_most: 20 })
  chores: List<Chore> = [window_chore("Sweep", 10, 0, 60), window_chore("Mop", 10, 10, 70)]
  expect old_plan(Ward { ..ward, chores }) is none
  expect earliest_starts_asked() == [[0, 10], [30, 10]]
}

test "a module that ignores a raised start is wrong, and isn't asked forever" {
  slots: List<Slot> = [Slot { start: 0, worker: 0 }, Slot { start: 60, worker: 0 }]
  for _ in 0..2 { OldModule.earliest_plan.answer_next(slots) }
  expect old_plan(sweep_and_mop(Gap { first: 0, then: 1, at_most: 20 })) fails WrongAnswer.plan
}

// The steps as NOTES.md words them. It also says whether a job was put off.
fn plain_steps(ward: Ward, has_step_3: Bool) -> (List<Slot>?, Bool) {
  var earliest = ward.chores.map(chore => chore.earliest_start()), has_put_off = false
  loop {
    chores = with_earliest(ward, earliest) else return (none, has_put_off)
    slots = OldModule.earliest_plan(chores, ward.workers) else return (none, has_put_off)
    if rules.is_valid(ward, slots) { return (slots, has_put_off) }

    if has_step_3 and plain_step_3(ward, slots, edit earliest) {
      has_put_off = true
    } else {
      plain_step_2(ward, slots, edit earliest)
    }
  }
}

fn with_earliest(ward: Ward, earliest: [Int]) -> List<Chore>? {
  var chores = ward.chores
  for i, chore in ward.chores {
    if earliest[i] > chore.latest_start() { return none }
    if chore.timing is :window(window) {
      chores[i].timing = Timing.window(Span { from: earliest[i], to: window.to })
    }
  }

  chores
}

// A start is raised a minute at a time until it would do.
fn plain_step_2(ward: Ward, slots: [Slot], edit earliest: List<Int>) {
  for gap in ward.gaps {
    length = ward.chores[gap.first].minutes
    first_end = slots[gap.first].start + length
    then_start = slots[gap.then].start
    most = gap.at_most else 1439
    if then_start - first_end < gap.at_least {
      while earliest[gap.then] - first_end < gap.at_least { earliest[gap.then] += 1 }
    } else if then_start - first_end > most {
      while then_start - (earliest[gap.first] + length) > most { earliest[gap.first] += 1 }
    }
  }
}

// Returns whether any job was put off.
fn plain_step_3(ward: Ward, slots: [Slot], edit earliest: List<Int>) -> Bool {
  too_long = ward.gaps.filter(gap => {
    slots[gap.then].start - slots[gap.first].start - ward.chores[gap.first].minutes
      > (gap.at_most else 1439)
  })

  // Each job is in order of its starts, and so are the jobs.
  all_jobs = plain_jobs(ward)
    .map(job => job.sorted_by(i => (slots[i].start, i)))
    .sorted_by(job => (slots[job[0]].start, job[0]))
  var has_put_off = false
  for gap in too_long {
    worker = slots[gap.then].worker
    from = slots[gap.first].start + ward.chores[gap.first].minutes + gap.at_least
    wanted = List.filled_by(ward.chores[gap.then].minutes, n => from + n)
    own = all_jobs.find_where(job => job.has(gap.first)) else panic("the gap has an at_most")
    for job in all_jobs[own + 1..] {
      has_worker = job.any(i => {
        slots[i].worker == worker
          and wanted.any(minute => 0 <= minute - slots[i].start < ward.chores[i].minutes)
      })

      counts = slots[gap.first].worker == worker or too_long.any(other => job.has(other.first))
      if has_worker and counts and from + wanted.size <= ward.chores[job[0]].latest_start() {
        earliest[job[0]] = max(earliest[job[0]], from + wanted.size)
        has_put_off = true
      }
    }
  }

  if has_put_off {
    chores = with_earliest(ward, earliest) else panic("each window allowed it")
    narrowed = narrowing.narrowed(Ward { ..ward, chores }) catch _ {
      panic("the latest starts are left")
    }

    earliest = narrowed.chores.map(chore => chore.earliest_start())
  }

  has_put_off
}

fn plain_jobs(ward: Ward) -> List<List<Size>> {
  var found = List<List<Size>>()
  for gap in ward.gaps.filter(gap => gap.at_most is not none) {
    joined = found.filter(job => job.has(gap.first) or job.has(gap.then))
    found.retain(job => not joined.has(job))
    found.push(Set.of(joined.flat_map(job => job) + [gap.first, gap.then]).keys())
  }

  found
}

fn plain_old_plan(ward: Ward) -> List<Slot>? {
  (slots, has_put_off) = plain_steps(ward, has_step_3: true)
  if slots is none and has_put_off { plain_steps(ward, has_step_3: false).0 } else { slots }
}

test "the module is asked just what a plain model asks it, and the old plan is the same" (
  seed: Int,
) {
  drawn = each(tied_ward(seed, each(tiny, short_staffed, usual)), cleaning_ward(seed))
  ward = narrowing.narrowed(drawn)
  slots = old_plan(ward)
  asked = OldModule.earliest_plan.calls.map(call => call.args.chores)
  expect slots == plain_old_plan(ward)
  expect OldModule.earliest_plan.calls.map(call => call.args.chores) == asked + asked
  if slots is some(plan) { expect rules.is_valid(ward, plan) }
}

test "putting jobs off costs no ward its old plan, though some need a second try" {
  var second_tries = 0
  for seed in 0..400 {
    ward = narrowing.narrowed(tied_ward(seed, short_staffed))
    if plain_steps(ward, has_step_3: false).0 is none { continue }
    expect old_plan(ward) is not none
    if plain_steps(ward, has_step_3: true).0 is none { second_tries += 1 }
  }

  expect second_tries > 0
}

test "a ward with no at_most gets its old plan by raising alone" (seed: Int) {
  drawn = each(tied_ward(seed, short_staffed), cleaning_ward(seed))
  ward =
    narrowing.narrowed(Ward { ..drawn, gaps: drawn.gaps.map(gap => Gap { ..gap, at_most: none }) })
  expect old_plan(ward) == plain_steps(ward, has_step_3: false).0
}

test "many short-staffed wards get an old plan only by asking again and again, and many get none" {
  var asked_again = 0, without_plan = 0
  for seed in 0..100 {
    calls = OldModule.earliest_plan.calls.size
    if old_plan(narrowing.narrowed(tied_ward(seed, short_staffed))) is none {
      without_plan += 1
    } else if OldModule.earliest_plan.calls.size > calls + 2 {
      asked_again += 1
    }
  }

  expect asked_again >= 10 and without_plan >= 10
}

test "staff with time to spare have an old plan for any short jobs, after few questions" {
  ward = narrowing.narrowed(cleaning_ward(each(0..300)))
  slots = old_plan(ward) else panic("the jobs fill less than half of the night")
  expect rules.is_valid(ward, slots)
  expect OldModule.earliest_plan.calls.size <= 2 * ward.chores.size
}

test "one cleaner sweeps and mops each hall in turn, as early as allowed" {
  halls = each(1..8)
  mop = window_chore("Mop", each(5, 10, 20), 30, 480)
  ward = narrowing.narrowed(Ward {
    night_minutes: 480,
    rooms: ["A"],
    workers: [Worker { name: "Ana" }],
    chores: List.filled(halls, window_chore("Sweep", 10, 30, 480)) + List.filled(halls, mop),
    gaps: List.filled_by(halls, hall => Gap { first: hall, then: halls + hall, at_most: 0 }),
  })

  sweeps = List.filled_by(halls, hall => 30 + hall * (10 + mop.minutes))
  slots = old_plan(ward) else []
  expect slots.map(slot => Int(slot.start)) == sweeps + sweeps.map(start => start + 10)
}

test "a twelve-room ward keeps its old plan when each of three halls is mopped soon after sweeping" {
  base = random_ward(each(0..25), usual)
  if old_plan(base) is none { return }

  at_most = each(0, 5, 10, 20)
  sweep = window_chore("Sweep", 10, 30, 450, skill: "floors")
  first = base.chores.size
  ward = narrowing.narrowed(Ward {
    ..base,
    workers: base.workers
      + [Worker { name: "Cleaner", skills: ["floors"], away: [Span { from: 60, to: 90 }] }],
    chores: base.chores
      + List.filled(3, sweep)
      + List.filled(3, Chore { ..sweep, name: "Mop", minutes: 20 }),
    gaps: List.filled_by(3, hall => Gap { first: first + hall, then: first + 3 + hall, at_most }),
  })

  expect old_plan(ward) is some(slots) and rules.is_valid(ward, slots)
}
