test "gaps are what's left between spans that overlap or touch" {
  var diary = Diary.new(100)
  for (from, to) in [(60, 70), (10, 40), (15, 20), (40, 45)] { diary.add(Span { from, to }) }

  gaps = diary.gaps()
  expect gaps
    == Gaps { longest: Span { from: 70, to: 100 }, second_longest: 15, count: 3, total: 55 }
  expect gaps.longest_with(Span { from: 0, to: 5 }) == 30
  expect gaps.longest_with(Span { from: 70, to: 75 }) == 25
  expect gaps.longest_with(Span { from: 80, to: 90 }) == 15
}
