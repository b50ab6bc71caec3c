import random

test "free time is what's left between spans that overlap or touch" {
  var diary = Diary.new(100)
  for (from, to) in [(60, 70), (10, 40), (15, 20), (40, 45)] { _ = diary.add(Span { from, to }) }

  free = diary.free_time()
  expect free
    == FreeTime { longest: Span { from: 70, to: 100 }, second_longest: 15, count: 3, total: 55 }
  expect free.longest_with(Span { from: 0, to: 5 }) == 30
  expect free.longest_with(Span { from: 70, to: 75 }) == 25
  expect free.longest_with(Span { from: 80, to: 90 }) == 15
}

test "a diary says just when its free time changes, and which spans touch its own" (seed: Int) {
  var rng = random.new(seed), diary = Diary.new(12)
  for _ in 0..30 {
    from = rng.below(12)
    span = Span { from, to: rng.between(from + 1, min(from + 4, 12)) }
    expect diary.touches(span)
      == diary.spans.any(other => other.from <= span.to and span.from <= other.to)

    free_minutes = diary.free_time().total
    changed = if rng.chance(0.5) and rng.choice(diary.spans) is some(added) {
      diary.remove(added)
    } else {
      diary.add(span)
    }

    expect changed == (diary.free_time().total != free_minutes)
  }
}
