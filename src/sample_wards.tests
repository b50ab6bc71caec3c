// Makes chores and wards for tests.
import random { Rng }
import ./ward { Chore, Gap, Length, Minute, Span, Timing, Ward, Worker }

// It has to start and end between `from` and `to`.
pub fn window_chore(
  name: Text,
  minutes: Length,
  from: Minute,
  to: Minute,
  heard_by: List<Size> = [0],
  skill: Text? = none,
) -> Chore {
  Chore { name, minutes, timing: :window(Span { from, to }), skill, heard_by }
}

pub fn fixed_chore(
  name: Text,
  minutes: Length,
  start: Minute,
  heard_by: List<Size> = [0],
  skill: Text? = none,
) -> Chore {
  Chore { name, minutes, timing: :fixed(start), skill, heard_by }
}

pub data Shape {
  night_minutes: Length,
  longest_chore: Int,
  rooms: Size,
  workers: Size,
  chores: Size,
  breaks_each: Size = 1,
  skills_each: Size = 1,  // Each worker lacks just one of the ward's skills.
}

// This is small enough to try every plan.
pub const tiny = Shape { night_minutes: 16, longest_chore: 3, rooms: 3, workers: 2, chores: 4 }
pub const usual = Shape { night_minutes: 480, longest_chore: 20, rooms: 12, workers: 4, chores: 40 }
pub const short_staffed = Shape { ..usual, workers: 2, chores: 20 }

// Breaks often overlap here, and a chore often only just fits.
pub const cramped = Shape { ..tiny, workers: 3, chores: 7, breaks_each: 3, skills_each: 2 }

// Some of these wards have no valid plan.
pub fn random_ward(seed: Int, shape: Shape) -> Ward {
  var rng = random.new(seed), workers = List<Worker>(), chores = List<Chore>()
  skill_count = shape.skills_each + 1
  for i in 0..shape.workers {
    away = List.filled_by(shape.breaks_each, _ => {
      from = rng.below(shape.night_minutes - shape.longest_chore)
      Span { from, to: from + rng.between(1, shape.longest_chore) }
    })

    skills = List.filled_by(shape.skills_each, n => "skill {(i + n) % skill_count}")
    workers.push(Worker { name: "Worker {i}", skills, away })
  }

  for i in 0..shape.chores {
    minutes = rng.between(1, shape.longest_chore)
    first_room = rng.below(shape.rooms)
    last_room = min(first_room + rng.below(5), shape.rooms)
    chores.push(Chore {
      name: "Chore {i}",
      minutes,
      timing: random_timing(edit rng, minutes, shape.night_minutes),
      skill: if rng.chance(0.5) { "skill {rng.below(skill_count)}" } else { none },
      heard_by: List.filled_by(last_room - first_room, n => first_room + n),
    })
  }

  rooms = List.filled_by(shape.rooms, i => "Room {i}")
  Ward { night_minutes: shape.night_minutes, rooms, workers, chores }
}

fn random_timing(edit rng: Rng, minutes: Int, night_minutes: Int) -> Timing {
  if rng.chance(0.1) { return :fixed(rng.between(0, night_minutes - minutes)) }
  length = rng.between(max(minutes, night_minutes / 5), night_minutes)
  from = rng.between(0, night_minutes - length)
  :window(Span { from, to: from + length })
}

// Its gaps are drawn with no regard to its windows or to one another, so they often clash.
pub fn tangled_ward(seed: Int, shape: Shape) -> Ward {
  var rng = random.stream(seed, 1)
  gaps = List.filled_by(rng.between(1, shape.chores), _ => {
    first = rng.below(shape.chores)
    then = (first + rng.between(1, shape.chores - 1)) % shape.chores
    at_least = rng.below(shape.longest_chore)
    at_most = at_least + rng.below(shape.longest_chore)
    Gap { first, then, at_least, at_most: if rng.chance(0.5) { at_most } else { none } }
  })

  Ward { ..random_ward(seed, shape), gaps }
}

// Its gaps are drawn around one timing, so they never clash, though the staff may not manage them.
pub fn tied_ward(seed: Int, shape: Shape) -> Ward {
  ward = random_ward(seed, shape)
  var rng = random.stream(seed, 1), gaps = List<Gap>()
  starts = ward.chores.map(chore => rng.between(chore.earliest_start(), chore.latest_start()))
  for first, chore in ward.chores {
    for then, start in starts {
      minutes = start - (starts[first] + chore.minutes)
      if not (0 <= minutes <= shape.night_minutes / 3) or rng.below(shape.chores) >= 3 { continue }

      at_least = max(minutes - rng.below(shape.longest_chore), 0)
      at_most = minutes + rng.below(shape.longest_chore)
      gaps.push(Gap {
        first,
        then,
        at_least,
        at_most: if rng.chance(0.7) { at_most } else { none },
      })
    }
  }

  Ward { ..ward, gaps }
}

// Up to three cleaners have a few jobs, each of two or three chores that follow closely on one
// another. The chores are listed in any order, and any one cleaner would have time for them all.
pub fn cleaning_ward(seed: Int) -> Ward {
  var rng = random.new(seed), gaps = List<Gap>()
  job_sizes = List.filled_by(rng.between(2, 5), _ => rng.between(2, 3))
  var positions = List.filled_by(job_sizes.sum(), i => Size(i))
  rng.shuffle(edit positions)

  at_most = [0, 5, 10, 20][rng.below(4)]
  var done = 0
  for size in job_sizes {
    for at in done + 1..done + size {
      gaps.push(Gap { first: positions[at - 1], then: positions[at], at_most })
    }

    done += size
  }

  chores = positions.map(_ => {
    timing = Timing.window(Span { from: 15 * rng.below(2), to: 480 - 15 * rng.below(2) })
    Chore { name: "Chore", minutes: rng.between(5, 15), timing, heard_by: [0] }
  })

  workers = List.filled(rng.between(1, 3), Worker { name: "Cleaner" })
  Ward { night_minutes: 480, rooms: ["A"], workers, chores, gaps }
}

// Four rooms hear chores whose windows open by 01:00 and close at 05:00 or 05:30, on a night that
// begins at 22:00. The staff could do them all in about two hours.
pub fn burst_ward(seed: Int, count: Size) -> Ward {
  var rng = random.new(seed)
  halls: List<List<Size>> = [[0, 1], [2, 3], [1, 2], [0, 1, 2, 3]]
  chores = List.filled_by(count, i => Chore {
    name: "Chore {i}",
    minutes: rng.between(5, 15),
    timing: :window(Span { from: rng.between(120, 180), to: 420 + 30 * rng.below(2) }),
    heard_by: halls[rng.below(halls.size)],
  })

  workers = List.filled_by(2 + count / 12, i => Worker { name: "Worker {i}" })
  Ward { night_minutes: 480, rooms: ["A", "B", "C", "D"], workers, chores }
}
