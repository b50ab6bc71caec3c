import ./sample_wards { fixed_chore, tangled_ward, tiny, window_chore }
import ./ward { Chore, Gap }

fn ward_of(chores: List<Chore>, gaps: List<Gap>) -> Ward {
  Ward { night_minutes: 1439, rooms: ["A"], workers: [], chores, gaps }
}

test "a window is narrowed from both ends, and isn't made fixed even if one start is left" {
  pickup = fixed_chore("Pickup", 10, 200)
  chores: List<Chore> = [
    window_chore("Unload", 10, 0, 400),
    window_chore("Load", 10, 0, 400),
    pickup,
  ]
  gaps: List<Gap> = [
    Gap { first: 1, then: 0, at_least: 45, at_most: 90 },
    Gap { first: 0, then: 2, at_most: 0 },
  ]
  expect narrowed(ward_of(chores, gaps)) == ward_of(
    [window_chore("Unload", 10, 190, 200), window_chore("Load", 10, 90, 145), pickup],
    gaps,
  )
}

test "a gap with no upper limit may last all night" {
  ward = ward_of(
    [window_chore("Dusk", 10, 0, 10), window_chore("Dawn", 10, 1429, 1439)],
    [Gap { first: 0, then: 1 }],
  )
  expect narrowed(ward) == ward
}

test "a chore that only waits for a loop isn't named as part of it" {
  ward = ward_of(
    [
      window_chore("Bins", 10, 0, 100),
      window_chore("Sweep", 10, 0, 400),
      window_chore("Mop", 10, 0, 400),
    ],
    [Gap { first: 2, then: 0 }, Gap { first: 1, then: 2 }, Gap { first: 2, then: 1 }],
  )
  expect narrowed(ward) fails Clash { chores: ["Sweep", "Mop"] }
}

test "a chore that only makes a clash worse isn't named" {
  ward = ward_of(
    [
      window_chore("Strip", 10, 100, 400),
      window_chore("Load", 10, 100, 400),
      window_chore("Unload", 10, 0, 119),
    ],
    [Gap { first: 0, then: 1 }, Gap { first: 1, then: 2 }],
  )
  expect narrowed(ward) fails Clash { chores: ["Load", "Unload"] }
}

// Tries every start for each chore in turn, and returns the timings that keep every gap.
fn all_timings(ward: Ward) -> List<List<Int>> {
  var timings: List<List<Int>> = [[]]
  for i, chore in ward.chores {
    starts = List.filled_by(
      chore.latest_start() - chore.earliest_start() + 1,
      n => chore.earliest_start() + n,
    )
    timings = timings.flat_map(timing => starts.map(start => timing + [start]))
    for gap in ward.gaps.filter(gap => max(gap.first, gap.then) == i) {
      timings.retain(timing => {
        minutes = timing[gap.then] - timing[gap.first] - ward.chores[gap.first].minutes
        minutes >= gap.at_least and minutes <= (gap.at_most else 1439)
      })
    }
  }

  timings
}

test "the starts left are just those of some timing, and the chores that are named really clash" {
  ward = tangled_ward(each(0..400), tiny)
  timings = all_timings(ward)
  found = narrowed(ward) catch Clash(clash) {
    named = List.filled_by(ward.chores.size, i => clash.chores.has(ward.chores[i].name))
    gaps = ward.gaps.filter(gap => named[gap.first] and named[gap.then])
    expect timings.is_empty() and named.count(is_named => is_named) == clash.chores.size
    expect clash.chores.size >= 2 and all_timings(Ward { ..ward, gaps }).is_empty()
    return
  }

  for i, chore in found.chores {
    starts = Set.of(timings.map(timing => timing[i])).keys().sorted()
    expect starts.first() == chore.earliest_start() and starts.last() == chore.latest_start()
    expect starts.size == chore.latest_start() - chore.earliest_start() + 1
  }
}

test "many of those wards clash, and many don't" {
  clashes = List.filled_by(400, seed => all_timings(tangled_ward(seed, tiny)).is_empty())
  expect 100 <= clashes.count(has_clash => has_clash) <= 300
}
