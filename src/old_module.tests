// These tests call the real Python.
import random
import ./sample_wards { cramped, fixed_chore, random_ward, tiny, usual, window_chore }
import ./ward { Span, Ward }

fn rooms_that_hear(places: List<Text>, decibels: Decibels) -> List<Size> {
  floor = Floor {
    rooms: ["near", "far", "apart"],
    links: [
      Link { from: "near", to: "hall", loss_db: 10 },
      Link { from: "hall", to: "far", loss_db: 30 },
      Link { from: "near", to: "far", loss_db: 15 },
    ],
    threshold_db: 40,
  }

  OldModule.rooms_hearing(floor, [Noise { places, decibels }])[0]
}

test "a room hears a sound that's still at the threshold, by the path that loses least" {
  expect rooms_that_hear(["hall"], 49) == []
  expect rooms_that_hear(["hall"], 50) == [0]
  expect rooms_that_hear(["hall"], 64) == [0]
  expect rooms_that_hear(["hall"], 65) == [0, 1]
}

test "a chore is heard from each place that it visits" {
  expect rooms_that_hear(["apart", "hall"], 50) == [0, 2]
}

// Spreads the sound along every link until no place gets any louder.
fn plain_rooms_hearing(floor: Floor, noise: Noise) -> List<Size> {
  var loudness = Map.of(noise.places, place => (place, Int(noise.decibels)))
  for _ in floor.links {
    for link in floor.links {
      for (from, to) in [(link.from, link.to), (link.to, link.from)] {
        arriving = (loudness.get(from) else continue) - link.loss_db
        loudness[to] = max(loudness.get(to) else arriving, arriving)
      }
    }
  }

  List.filled_by(floor.rooms.size, room => Size(room)).filter(room => {
    loudness.get(floor.rooms[room]) is some(level) and level >= floor.threshold_db
  })
}

// The links may repeat, loop or lose nothing, and the round numbers often land on the threshold.
test "on any floor plan, the rooms that hear a noise are those that a plain model gives" (
  seed: Int,
) {
  var rng = random.new(seed)
  places: List<Text> = ["C", "A", "D", "B", "hall", "stairs"]
  links = List.filled_by(rng.below(10), _ => {
    Link { from: places[rng.below(6)], to: places[rng.below(6)], loss_db: 5 * rng.below(5) }
  })

  floor = Floor { rooms: places[..4], links, threshold_db: 20 * rng.below(3) }
  noises = List.filled_by(4, _ => {
    Noise { places: rng.sample(places, rng.between(1, 3)), decibels: 5 * rng.below(16) }
  })

  expect OldModule.rooms_hearing(floor, noises)
    == noises.map(noise => plain_rooms_hearing(floor, noise))
}

test "chores start as early as fixed chores, more urgent ones and breaks allow" {
  chores = [
    window_chore("Bins", 10, 0, 100),
    window_chore("Bins", 10, 0, 50),
    fixed_chore("Linen", 10, 5),
  ]
  ana = Worker { name: "Ana", away: [Span { from: 30, to: 60 }] }
  slots = OldModule.earliest_plan(chores, [ana]) else panic("there's time for all three")
  expect slots.map(slot => slot.start) == [60, 15, 5]
}

test "a chore goes to a worker with the skill" {
  workers = [Worker { name: "Ana" }, Worker { name: "Ben", skills: ["floors"] }]
  slots = OldModule.earliest_plan([window_chore("Bins", 10, 7, 50, skill: "floors")], workers)
  expect slots is some([Slot { start: 7, worker: 1 }])
}

test "there's no plan if a chore is left with no time" {
  chores = [window_chore("Bins", 10, 0, 19), window_chore("Bins", 10, 0, 19)]
  expect OldModule.earliest_plan(chores, [Worker { name: "Ana" }]) is none
}

test "a chore that only just fits still has an old plan" {
  ana = [Worker { name: "Ana" }]
  expect OldModule.earliest_plan([window_chore("Bins", 10, 5, 15)], ana)
    is some([Slot { start: 5, worker: 0 }])

  slots = OldModule.earliest_plan(
    [window_chore("Bins", 10, 0, 20), window_chore("Bins", 10, 0, 20)],
    ana,
  ) else []
  expect slots.map(slot => slot.start) == [0, 10]
}

// The old plan as NOTES.md describes it, found by trying each minute and each worker in turn.
fn plain_earliest_plan(ward: Ward) -> List<Slot>? {
  var taken = Set<(Int, Int)>()
  for i, worker in ward.workers {
    for away in worker.away {
      for minute in away.from..away.to { taken.add((i, minute)) }
    }
  }

  var slots = List.filled(ward.chores.size, Slot { start: 0, worker: 0 })
  order = List.filled_by(slots.size, i => i).sorted_by(i => {
    (ward.chores[i].timing is :window(_), period_of(ward.chores[i]).to - ward.chores[i].minutes)
  })

  for i in order {
    slot = try first_free_slot(ward.chores[i], ward.workers, taken)
    for minute in 0..ward.chores[i].minutes { taken.add((slot.worker, slot.start + minute)) }
    slots[i] = slot
  }

  slots
}

fn period_of(chore: Chore) -> Span {
  match chore.timing {
    :fixed(start) => Span { from: start, to: start + chore.minutes }
    :window(window) => window
  }
}

fn first_free_slot(chore: Chore, workers: [Worker], taken: Set<(Int, Int)>) -> Slot? {
  for start in period_of(chore).from..=period_of(chore).to - chore.minutes {
    minutes = List.filled_by(chore.minutes, n => start + n)
    for i, worker in workers {
      if chore.skill is some(skill) and not worker.skills.has(skill) { continue }
      if minutes.all(minute => not taken.has((i, minute))) { return Slot { start, worker: i } }
    }
  }

  none
}

test "the old plan is the one that a plain model gives, and is missing only if that one is" (
  seed: Int,
) {
  ward = random_ward(seed, each(tiny, cramped, usual))
  expect OldModule.earliest_plan(ward.chores, ward.workers) == plain_earliest_plan(ward)
}

test "many cramped wards have an old plan, and many don't" {
  wards = List.filled_by(200, seed => random_ward(seed, cramped))
  expect 50 <= wards.count(ward => plain_earliest_plan(ward) is none) <= 150
}
