import ./sample_wards { cramped, random_ward, tiny }

fn could_be_quiet(ward: Ward, from: Int, to: Int) -> Bool {
  0 <= from < to <= ward.night_minutes and ward.chores.all(chore => {
    chore.earliest_start() + chore.minutes <= from or to <= chore.latest_start()
  })
}

test "the possible silences are just those that can't be made longer at either end" (seed: Int) {
  ward = random_ward(seed, each(tiny, cramped))
  var expected = List<(Int, Int)>()
  for from in 0..ward.night_minutes {
    for to in from..=ward.night_minutes {
      can_grow = could_be_quiet(ward, from - 1, to) or could_be_quiet(ward, from, to + 1)
      if could_be_quiet(ward, from, to) and not can_grow { expected.push((from, to)) }
    }
  }

  silences = possible_silences(ward, List.filled_by(ward.chores.size, i => Size(i)))
  expect silences.map(span => (Int(span.from), Int(span.to))).sorted() == expected
  expect silences.map(span => -span.minutes()).is_sorted()
}
