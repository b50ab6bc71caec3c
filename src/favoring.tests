// These tests share comparison.tests's helpers.
import ./sample_wards { cramped, fixed_chore, random_ward, tied_ward, tiny, usual, window_chore }
import ./ward { Chore, Gap, Worker }

// Room A hears only the linen. Room B hears that too, and a drip that ends at minute 40.
fn rival_rooms(linen: Chore) -> Ward {
  drip = fixed_chore("Drip", 40, 0, heard_by: [1])
  Ward { ..one_room([drip, Chore { ..linen, heard_by: [0, 1] }]), rooms: ["A", "B"] }
}

fn favoring_a(ward: Ward) -> Comparison { Comparison.for_ward(ward, quick).favoring(0, quick) }

test "a favored room gains only what the worst-off room's promise leaves" {
  ward = rival_rooms(window_chore("Linen", 10, 40, 75))
  comparison = favoring_a(ward)
  expect comparison.old_plan?.minutes() == [50, 50] and comparison.new_plan.minutes() == [50, 50]

  // If Python has no plan, there's no promise.
  OldModule.earliest_plan.answer_next(none)
  expect favoring_a(ward).new_plan.minutes() == [65, 25]
}

test "a favored room gets back what the usual plan takes from it, even with no search" {
  ward = rival_rooms(window_chore("Linen", 10, 40, 75))
  OldModule.earliest_plan.answer_next(some([
    Slot { start: 0, worker: 0 },
    Slot { start: 65, worker: 0 },
  ]))
  unfavored = Comparison.for_ward(ward, quick)
  expect unfavored.old_plan?.minutes() == [65, 25] and unfavored.new_plan.minutes() == [50, 50]
  expect unfavored.favoring(0, Effort { attempts: 0, moves: 0 }).new_plan.minutes() == [65, 25]
}

test "if the old plan is the best for the favored room, the others may still gain on it" {
  var ward = rival_rooms(window_chore("Linen", 10, 40, 80))
  ward.chores.push(window_chore("Bins", 5, 40, 100, heard_by: [1]))
  OldModule.earliest_plan.answer_next([0, 70, 50].map(start => Slot { start, worker: 0 }))
  unfavored = Comparison.for_ward(ward, quick)
  expect unfavored.old_plan?.minutes() == [70, 20] and unfavored.new_plan.minutes() == [50, 45]
  expect unfavored.favoring(0, quick).new_plan.minutes() == [70, 30]
}

// The search missed this when it placed chores with no thought for the promise. It put off the
// floor to suit room C, which left room B with too little.
test "chores that make way for the favored room go where they keep the promise" {
  ward = Ward {
    night_minutes: 36,
    rooms: ["A", "B", "C"],
    workers: [Worker { name: "Ana" }],
    chores: [
      window_chore("Floor", 3, 4, 34, heard_by: [1, 2]),
      window_chore("Bins", 3, 6, 35, heard_by: [0, 1]),
      window_chore("Linen", 1, 1, 26, heard_by: [0, 1, 2]),
      window_chore("Drip", 4, 6, 10),
    ],
  }

  comparison = Comparison.for_ward(ward, quick).favoring(0, Effort.for_ward(ward))
  expect comparison.old_plan?.least_quiet() == 20
  expect comparison.new_plan.minutes() == [23, 20, 20]
}

test "favoring a room that hears nothing changes nothing" (seed: Int) {
  base = random_ward(seed, usual)
  ward = Ward { ..base, rooms: base.rooms + ["Side room"] }
  comparison = Comparison.for_ward(ward, quick) catch NoTimetable(_) { return }
  expect comparison.favoring(base.rooms.size, quick).new_plan == comparison.new_plan
}

// Room C hears only the bins, which are Ben's, so nothing joins them to room A.
test "going back to the old plan for a favored room leaves other chores where they were" {
  var ward = rival_rooms(window_chore("Linen", 10, 40, 75, skill: "linen"))
  ward.chores[0].skill = "linen"
  ward.chores.push(window_chore("Bins", 10, 30, 100, heard_by: [2], skill: "bins"))
  ward.rooms.push("C")
  ward.workers = [
    Worker { name: "Ana", skills: ["linen"] },
    Worker { name: "Ben", skills: ["bins"] },
  ]
  OldModule.earliest_plan.answer_next(some([
    Slot { start: 0, worker: 0 },
    Slot { start: 65, worker: 0 },
    Slot { start: 30, worker: 1 },
  ]))

  unfavored = Comparison.for_ward(ward, quick)
  expect unfavored.old_plan?.minutes() == [65, 25, 60]
    and unfavored.new_plan.minutes() == [50, 50, 90]
  expect unfavored.favoring(0, Effort { attempts: 0, moves: 0 }).new_plan.minutes() == [65, 25, 90]
}

test "every promise still holds when a room is favored, and that room never loses by it" (
  seed: Int,
) {
  shape = each(tiny, cramped, usual)
  ward = each(random_ward(seed, shape), tied_ward(seed, shape))
  room = seed.floor_mod(ward.rooms.size)
  unfavored = Comparison.for_ward(ward, quick) catch NoTimetable(_) { return }
  favored = unfavored.favoring(room, quick)
  expect_sound(ward, favored.new_plan)
  expect favored.old_plan == unfavored.old_plan

  now = longest_silences(ward, favored.new_plan.slots)
  expect now[room] >= longest_silences(ward, unfavored.new_plan.slots)[room]
  earlier = longest_silences(ward, favored.old_plan?.slots else return)
  expect now[room] >= earlier[room] and now.sorted()[0] >= earlier.sorted()[0]
}

// Puts the wards in one file. Each ward's chores need its own staff.
fn side_by_side(wards: [Ward]) -> Ward {
  var rooms = List<Text>(), workers = List<Worker>(), chores = List<Chore>(), gaps = List<Gap>()
  for side, ward in wards {
    gaps += ward.gaps.map(gap => Gap {
      ..gap,
      first: chores.size + gap.first,
      then: chores.size + gap.then,
    })

    chores += ward.chores.map(chore => Chore {
      ..chore,
      skill: "{side} {chore.skill else "any"}",
      heard_by: chore.heard_by.map(room => Size(rooms.size + room)),
    })

    workers += ward.workers.map(worker => {
      Worker { ..worker, skills: (worker.skills + ["any"]).map(skill => "{side} {skill}") }
    })

    rooms += ward.rooms
  }

  Ward { night_minutes: wards[0].night_minutes, rooms, workers, chores, gaps }
}

test "favoring a room of one ward changes nothing in another that's in the same file" (seed: Int) {
  shape = each(tiny, usual)
  ward = side_by_side([random_ward(seed, shape), tied_ward(seed +% 1, shape)])
  room = seed.floor_mod(ward.rooms.size)
  unfavored = Comparison.for_ward(ward, quick) catch NoTimetable(_) { return }
  favored = unfavored.favoring(room, quick)
  expect_sound(ward, favored.new_plan)
  for i, slot in favored.new_plan.slots {
    if i / shape.chores != room / shape.rooms { expect slot == unfavored.new_plan.slots[i] }
  }
}

// Room B's checks leave it more quiet if the burst stays early, so only the favor moves it.
test "a burst of any size moves for a favored room, as far as the promise allows" {
  count = each(24, 60, 200)
  (check_at, quiet_after) = each((190, 400), (295, 350))
  burst = window_chore("Bins", 5, 180, 420, heard_by: [0, 1], skill: "bins")
  check = fixed_chore("Check", 5, 0, heard_by: [1], skill: "nurse")
  ward = Ward {
    night_minutes: 480,
    rooms: ["A", "B", "Worst off"],
    workers: List.filled(count / 4, Worker { name: "Porter", skills: ["bins"] })
      + List.filled(2, Worker { name: "Nurse", skills: ["nurse"] }),
    chores: List.filled(count, burst)
      + List.filled_by(1 + check_at / 90, i => Chore { ..check, timing: :fixed(check_at - 90 * i) })
      + [Chore { ..check, minutes: 370, heard_by: [2] }],
  }

  // The last minute takes a few hundred tries of the whole burst. The command makes more.
  effort = Effort { attempts: 1, moves: 250 * count }
  usual_plan = Comparison.for_ward(ward, Effort { ..effort, moves: 50 * count })
  expect usual_plan.old_plan?.least_quiet() == 110 and usual_plan.new_plan.quiet_in(0) <= 280
  expect usual_plan.favoring(0, effort).new_plan.quiet_in(0) == quiet_after
}
