import ./ward { Chore, Length, Minute }

// Returns the longest quiet in a night of 100 minutes. Each noise is a start and a length.
fn quiet_around(noises: [(Minute, Length)]) -> (Int, Int) {
  ward = Ward {
    night_minutes: 100,
    rooms: ["near", "far"],
    workers: [],
    chores: noises.map(((start, minutes)) => {
      Chore { name: "Bins", minutes, timing: :fixed(start), heard_by: [0] }
    }),
  }

  stretches = longest_in_each_room(ward, noises.map(((start, _)) => Slot { start, worker: 0 }))
  expect stretches[1] == Span { from: 0, to: 100 }
  (stretches[0].from, stretches[0].to)
}

test "quiet may come before, between or after the chores" {
  expect quiet_around([]) == (0, 100)
  expect quiet_around([(70, 10)]) == (0, 70)
  expect quiet_around([(80, 10), (5, 10)]) == (15, 80)
  expect quiet_around([(10, 10)]) == (20, 100)
}

test "a short chore during a long one doesn't end the noise" {
  expect quiet_around([(0, 80), (10, 5)]) == (80, 100)
}

test "a tie goes to the earlier stretch" { expect quiet_around([(45, 10)]) == (0, 45) }

test "a room may get no quiet at all" { expect quiet_around([(0, 50), (50, 50)]) == (0, 0) }
