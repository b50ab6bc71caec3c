import random
import ./narrowing
import ./quiet
import ./rules
import ./sample_wards { Shape, cramped, random_ward, tied_ward, tiny }
import ./ward { Chore, Gap, Timing, Worker }

// Tries every plan, and returns the rooms' longest quiets, shortest first, under the best. With a
// favor, only the plans that keep its promise count, and the favored room's quiet goes in front.
fn best_possible(ward: Ward, edit slots: List<Slot>, favor: Favor? = none) -> List<Int>? {
  gaps = ward.gaps.filter(gap => max(gap.first, gap.then) < slots.size)
  if not rules.is_valid(Ward { ..ward, chores: ward.chores[..slots.size], gaps }, slots) {
    return none
  }

  if slots.size == ward.chores.size { return merit(ward, slots, favor) }

  var best: List<Int>? = none
  chore = ward.chores[slots.size]
  for start in chore.earliest_start()..=chore.latest_start() {
    for worker in 0..ward.workers.size {
      slots.push(Slot { start, worker })
      if best_possible(ward, edit slots, favor) is some(found) and found > (best else []) {
        best = found
      }

      _ = slots.pop()
    }
  }

  best
}

fn sorted_quiet(ward: Ward, slots: [Slot]) -> List<Int> {
  quiet.longest_in_each_room(ward, slots).map(span => span.minutes()).sorted()
}

fn merit(ward: Ward, slots: [Slot], favor: Favor?) -> List<Int>? {
  minutes = sorted_quiet(ward, slots)
  asked = favor else return minutes
  if minutes[0] < asked.promised { return none }
  [quiet.longest_in_each_room(ward, slots)[asked.room].minutes()] + minutes
}

fn found_from_nothing(ward: Ward, effort: Effort) -> List<Int>? {
  slots = improve(ward, List.filled(ward.chores.size, none), effort).filter_map(slot => slot)
  if slots.size < ward.chores.size { return none }
  expect rules.is_valid(ward, slots)
  sorted_quiet(ward, slots)
}

test "on tiny wards, the search finds the best plan whenever there's any" {
  ward = random_ward(each(0..200), tiny)
  var slots = List<Slot>()
  expect found_from_nothing(ward, Effort { attempts: 2, moves: 2_000 })
    == best_possible(ward, edit slots)
}

test "it does so with gaps too" {
  ward = tied_ward(each(0..200), tiny)
  var slots = List<Slot>()
  expect found_from_nothing(narrowing.narrowed(ward), Effort { attempts: 2, moves: 2_000 })
    == best_possible(ward, edit slots)
}

test "on tiny wards, a favored room gets all that the promise allows, and then the others do" {
  seed = each(0..200)
  ward = narrowing.narrowed(each(random_ward(seed, tiny), tied_ward(seed, tiny)))
  effort = Effort { attempts: 2, moves: 2_000 }
  usual = improve(ward, List.filled(ward.chores.size, none), effort)
  if usual.has(none) { return }

  // The promise can be kept, but often only just.
  least = sorted_quiet(ward, usual.filter_map(slot => slot))[0]
  favor = Favor { room: seed % 3, promised: max(least - seed % 4, 0) }
  found = improve(ward, usual, effort, favor).filter_map(slot => slot)
  var slots = List<Slot>()
  expect rules.is_valid(ward, found)
  expect merit(ward, found, favor) == best_possible(ward, edit slots, favor)
}

test "a favored room gains to the minute what another room can spare" {
  ward = Ward {
    night_minutes: 480,
    rooms: ["A", "B"],
    workers: [Worker { name: "Ana" }],
    chores: [
      Chore { name: "Drip", minutes: 200, timing: :fixed(0), heard_by: [1] },
      Chore { name: "Check", minutes: 5, timing: :fixed(475), heard_by: [1] },
      Chore {
        name: "Bins",
        minutes: 10,
        timing: :window(Span { from: 200, to: 330 }),
        heard_by: [0, 1],
      },
    ],
  }

  promised = each(0, 145, 146, 201, 265)
  slots = improve(ward, [none, none, none], Effort.for_ward(ward), Favor { room: 0, promised })
  latest = min(320, 465 - promised)
  expect slots[2]?.start == if latest > 270 { latest } else { 200 }
}

// The search missed these when it only tried the starts that look promising.
test "tied chores that compete for workers get their best plan" {
  (seed, breaks_each) = each((2457, 1), (1721, 3), (1781, 3))
  ward = tied_ward(seed, Shape { ..tiny, night_minutes: 24, breaks_each })
  var slots = List<Slot>()
  expect found_from_nothing(narrowing.narrowed(ward), Effort.for_ward(ward))
    == best_possible(ward, edit slots)
}

test "most of those tiny wards have a plan, and some don't" {
  var with_a_plan = 0
  for seed in 0..200 {
    if found_from_nothing(random_ward(seed, tiny), Effort { attempts: 1, moves: 200 }) is not none {
      with_a_plan += 1
    }
  }

  expect 150 <= with_a_plan < 200
}

// Cuts each worker's whole night into chores, leaving a few minutes spare after each, and gives
// every chore a window around its place. So a plan exists, but few do.
fn crowded_ward(seed: Int) -> Ward {
  var rng = random.new(seed), chores = List<Chore>()
  for _ in 0..2 {
    var start = 0
    while start <= 450 {
      minutes = rng.between(10, 30)
      window = Span {
        from: max(start - rng.below(60), 0),
        to: min(start + minutes + rng.below(60), 480),
      }

      timing = if rng.chance(0.1) { Timing.fixed(start) } else { Timing.window(window) }
      chores.push(Chore { name: "Chore", minutes, timing, heard_by: [rng.below(3)] })
      start += minutes + rng.below(3)
    }
  }

  workers: List<Worker> = [Worker { name: "Ana" }, Worker { name: "Ben" }]
  Ward { night_minutes: 480, rooms: ["A", "B", "C"], workers, chores }
}

test "a plan is found when the staff have almost no time to spare" {
  ward = crowded_ward(each(0..10))
  expect found_from_nothing(ward, Effort.for_ward(ward)) is not none
}

test "chores that can't lengthen the quiet any more still share a burst" {
  window = Timing.window(Span { from: 0, to: 100 })
  ward = Ward {
    night_minutes: 480,
    rooms: ["A"],
    workers: [Worker { name: "Ana" }, Worker { name: "Ben" }],
    chores: [
      Chore { name: "Bins", minutes: 10, timing: window, heard_by: [0] },
      Chore { name: "Drip", minutes: 10, timing: :fixed(90), heard_by: [0] },
    ],
  }

  slots = improve(ward, [none, none], Effort.for_ward(ward))
  expect slots.filter_map(slot => slot?.start) == [90, 90]
}

// Ana does chores of ten minutes, from an hour into the night. The room gets most if they come
// last.
fn ten_minute_chores(count: Size, gaps: List<Gap>) -> Ward {
  timing = Timing.window(Span { from: 60, to: 480 })
  chores = List.filled(count, Chore { name: "Chore", minutes: 10, timing, heard_by: [0] })
  workers: List<Worker> = [Worker { name: "Ana" }]
  narrowing.narrowed(Ward { night_minutes: 480, rooms: ["A"], workers, chores, gaps })
}

// In each, no chore can move far unless all the others do.
type Knot = chain | interleaved_chains | fan_out | fan_in | chain_with_deadline

fn Knot.gaps(self, count: Size) -> List<Gap> {
  last = count - 1
  most = 10 * (count - 2)
  match self {
    :chain => List.filled_by(last, i => Gap { first: i, then: i + 1, at_most: 0 })
    :interleaved_chains =>
      List.filled_by(count - 2, i => Gap { first: i, then: i + 2, at_least: 10, at_most: 10 })
    :fan_out => List.filled_by(last, i => Gap { first: 0, then: i + 1, at_most: most })
    :fan_in => List.filled_by(last, i => Gap { first: i, then: last, at_most: most })
    :chain_with_deadline => List.filled_by(last, i => Gap { first: i, then: i + 1 })
      + [Gap { first: 0, then: last, at_most: most }]
  }
}

test "chores that are tied by tight gaps move together, and are fitted in with no old plan" {
  count = each(4, 12, 30)
  ward = ten_minute_chores(count, each(Knot.all).gaps(count))
  effort = Effort { attempts: 2, moves: 6_000 }
  early = List.filled_by(count, i => some(Slot { start: 60 + 10 * i, worker: 0 }))
  slots = improve(ward, early, effort).filter_map(slot => slot)
  expect rules.is_valid(ward, slots) and sorted_quiet(ward, slots) == [480 - 10 * count]
  expect found_from_nothing(ward, effort) == [480 - 10 * count]
}

// Ranks a plan as NOTES.md does, a minute at a time. The lower rank is the better plan.
fn plain_rank(ward: Ward, slots: [Slot?], favor: Favor?) -> (Int, List<Int>, Int, Int) {
  var longest = List<Int>(), pieces = 0, noisy_minutes = 0
  for room in 0..ward.rooms.size {
    var night = List.filled(ward.night_minutes, u8('.'))
    for i, chore in ward.chores {
      slot = slots[i] else continue
      if not chore.heard_by.has(room) { continue }
      for minute in 0..chore.minutes { night[slot.start + minute] = '#' }
    }

    silences = night.split('#').map(silence => Int(silence.size)).filter(minutes => minutes > 0)
    longest.push(silences.max() else 0)
    pieces += silences.size
    noisy_minutes += ward.night_minutes - silences.sum()
  }

  var in_order = longest.sorted()
  if favor is some(asked) {
    short = longest.filter(minutes => minutes < asked.promised)
    in_order = [short.sum() - short.size * asked.promised, longest[asked.room]] + in_order
  }

  (slots.count(slot => slot is none), in_order.map(quiet => -quiet), pieces, noisy_minutes)
}

// The workers don't matter to a score, so these plans needn't keep the rules.
test "of any two plans, the search prefers the one that NOTES.md does" (seed: Int) {
  ward = random_ward(seed, cramped)
  var rng = random.new(seed)
  plans = List.filled_by(20, _ => ward.chores.map(chore => {
    start = rng.between(chore.earliest_start(), chore.latest_start())
    if rng.chance(0.02) { none } else { some(Slot { start, worker: 0 }) }
  }))

  favor = each(none, some(Favor { room: rng.below(ward.rooms.size), promised: rng.below(8) }))
  scores = plans.map(plan => Score.of(Draft.new(ward, plan), favor))
  ranks = plans.map(plan => plain_rank(ward, plan, favor))
  for a in 0..plans.size {
    for b in 0..plans.size { expect (scores[a] < scores[b]) == (ranks[a] < ranks[b]) }
  }
}
