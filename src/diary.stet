// The times at which a worker is busy, or a room is noisy.
import ./ward { Length, Span }

// The spans are in order of their starts, and may overlap or repeat.
pub type Diary { night_minutes: Length, pub readonly spans: List<Span> }

pub fn Diary.new(night_minutes: Length) -> Diary { Diary { night_minutes, spans: [] } }

pub fn Diary.add(edit self, span: Span) {
  @spans.insert(@spans.partition_point(other => other.from < span.from), span)
}

pub fn Diary.remove(edit self, span: Span) {
  _ = @spans.remove(@spans.find(span) else panic("only what was added is removed"))
}

// Visits each stretch of the night that no span touches, earliest first.
pub fn Diary.each_gap(self, visit: fn(Span)) {
  var from = 0
  for span in @spans {
    if from < span.from { visit(Span { from, to: span.from }) }
    from = max(from, span.to)
  }

  if from < @night_minutes { visit(Span { from, to: @night_minutes }) }
}

pub data Gaps { longest: Span, second_longest: Int, count: Int, total: Int }

pub fn Diary.gaps(self) -> Gaps {
  var gaps = Gaps { longest: Span { from: 0, to: 0 }, second_longest: 0, count: 0, total: 0 }
  @each_gap(gap => {
    gaps.count += 1
    gaps.total += gap.minutes()
    gaps.second_longest = max(gaps.second_longest, min(gap.minutes(), gaps.longest.minutes()))
    if gap.minutes() > gaps.longest.minutes() { gaps.longest = gap }
  })

  gaps
}

// How long the longest gap would be if the span were added. This overlooks that the span may cut
// into the second longest too, so it's only for choosing what to try.
pub fn Gaps.longest_with(self, span: Span) -> Int {
  if not span.overlaps(@longest) { return @longest.minutes() }
  max(@second_longest, max(span.from - @longest.from, @longest.to - span.to))
}
