import ./ward { Chore, Length, Minute }

// Takes each chore's start and length. Returns their positions in order, with a bar for each pause.
fn listing(times: [(Minute, Length)]) -> Text {
  chores = times.map(((start, minutes)) => Chore { name: "Bins", minutes, timing: :fixed(start) })
  ward = Ward { night_minutes: 100, rooms: ["A"], workers: [], chores }
  slots = times.map(((start, _)) => Slot { start, worker: 0 })
  entries(ward, slots)
    .map(entry => if entry.follows_pause { "| {entry.chore}" } else { "{entry.chore}" })
    .join(" ")
}

test "a pause takes at least a minute, and never comes first" {
  expect listing([]) == ""
  expect listing([(20, 5), (10, 10)]) == "1 0"
  expect listing([(21, 5), (10, 10)]) == "1 | 0"
}

test "there's no pause between short chores while a long one is going on" {
  expect listing([(0, 60), (10, 5), (30, 5), (60, 5), (70, 5)]) == "0 1 2 3 | 4"
}
