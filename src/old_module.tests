// These tests call the real Python.
import ./ward { Length, Minute, Span }

fn rooms_that_hear(places: List<Text>, decibels: Decibels) -> List<Size> {
  floor = Floor {
    rooms: ["near", "far", "apart"],
    links: [
      Link { from: "near", to: "hall", loss_db: 10 },
      Link { from: "hall", to: "far", loss_db: 30 },
      Link { from: "near", to: "far", loss_db: 15 },
    ],
    threshold_db: 40,
  }

  OldModule.rooms_hearing(floor, [Noise { places, decibels }])[0]
}

test "a room hears a sound that's still at the threshold, by the path that loses least" {
  expect rooms_that_hear(["hall"], 49) == []
  expect rooms_that_hear(["hall"], 50) == [0]
  expect rooms_that_hear(["hall"], 64) == [0]
  expect rooms_that_hear(["hall"], 65) == [0, 1]
}

test "a chore is heard from each place that it visits" {
  expect rooms_that_hear(["apart", "hall"], 50) == [0, 2]
}

fn chore(minutes: Length, from: Minute, to: Minute) -> Chore {
  Chore { name: "Bins", minutes, timing: :window(Span { from, to }) }
}

test "chores start as early as fixed chores, more urgent ones and breaks allow" {
  chores = [
    chore(10, 0, 100),
    chore(10, 0, 50),
    Chore { name: "Linen", minutes: 10, timing: :fixed(5) },
  ]
  ana = Worker { name: "Ana", away: [Span { from: 30, to: 60 }] }
  slots = OldModule.earliest_plan(chores, [ana]) else panic("there's time for all three")
  expect slots.map(slot => slot.start) == [60, 15, 5]
}

test "a chore goes to a worker with the skill" {
  workers = [Worker { name: "Ana" }, Worker { name: "Ben", skills: ["floors"] }]
  slots = OldModule.earliest_plan([Chore { ..chore(10, 7, 50), skill: "floors" }], workers)
  expect slots is some([Slot { start: 7, worker: 1 }])
}

test "there's no plan if a chore is left with no time" {
  chores = [chore(10, 0, 19), chore(10, 0, 19)]
  expect OldModule.earliest_plan(chores, [Worker { name: "Ana" }]) is none
}
