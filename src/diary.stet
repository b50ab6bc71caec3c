// The times at which a worker is busy, or a room is noisy.
import ./ward { Length, Span }

pub type Diary {
  night_minutes: Length,
  pub readonly spans: List<Span>,  // In order of their starts. They may overlap or repeat.
  layers: List<u32>,               // How many spans cover each minute.
}

pub fn Diary.new(night_minutes: Length) -> Diary {
  Diary { night_minutes, spans: [], layers: List.filled(night_minutes, 0) }
}

// Returns whether that changed the gaps.
pub fn Diary.add(edit self, span: Span) -> Bool {
  @spans.insert(@spans.partition_point(other => other.from < span.from), span)
  for edit count in @layers[span.from..span.to] { count += 1 }
  @layers[span.from..span.to].has(1)
}

// Returns whether that changed the gaps.
pub fn Diary.remove(edit self, span: Span) -> Bool {
  first = @spans.partition_point(other => other.from < span.from)
  offset = @spans[first..].find(span) else panic("only what was added is removed")
  _ = @spans.remove(first + offset)
  for edit count in @layers[span.from..span.to] { count -= 1 }
  @layers[span.from..span.to].has(0)
}

// Whether the span overlaps one of the diary's, or ends or begins right beside it.
pub fn Diary.touches(self, span: Span) -> Bool {
  @layers[max(span.from - 1, 0)..min(span.to + 1, @night_minutes)].any(count => count > 0)
}

// Visits each stretch of the night that no span touches, earliest first.
pub fn Diary.each_gap(self, visit: fn(Span)) {
  var from = 0
  for span in @spans {
    if from < span.from { visit(Span { from, to: span.from }) }
    from = max(from, span.to)
  }

  if from < @night_minutes { visit(Span { from, to: @night_minutes }) }
}

pub data Gaps { longest: Span, second_longest: Int, count: Int, total: Int }

pub fn Diary.gaps(self) -> Gaps {
  var gaps = Gaps { longest: Span { from: 0, to: 0 }, second_longest: 0, count: 0, total: 0 }
  @each_gap(gap => {
    gaps.count += 1
    gaps.total += gap.minutes()
    gaps.second_longest = max(gaps.second_longest, min(gap.minutes(), gaps.longest.minutes()))
    if gap.minutes() > gaps.longest.minutes() { gaps.longest = gap }
  })

  gaps
}

// How long the longest gap would be if the span were added. This overlooks that the span may cut
// into the second longest too, so it's only for choosing what to try.
pub fn Gaps.longest_with(self, span: Span) -> Int {
  if not span.overlaps(@longest) { return @longest.minutes() }
  max(@second_longest, max(span.from - @longest.from, @longest.to - span.to))
}
