// The times at which a worker is busy, or a room is noisy.
import ./ward { Length, Span }

pub type Diary {
  night_minutes: Length,
  pub readonly spans: List<Span>,  // In order of their starts. They may overlap or repeat.
  layers: List<u32>,               // How many spans cover each minute.
}

pub fn Diary.new(night_minutes: Length) -> Diary {
  Diary { night_minutes, spans: [], layers: List.filled(night_minutes, 0) }
}

// Returns whether that changed the free time.
pub fn Diary.add(edit self, span: Span) -> Bool {
  @spans.insert(@spans.partition_point(other => other.from < span.from), span)
  for edit count in @layers[span.from..span.to] { count += 1 }
  @layers[span.from..span.to].has(1)
}

// Returns whether that changed the free time.
pub fn Diary.remove(edit self, span: Span) -> Bool {
  first = @spans.partition_point(other => other.from < span.from)
  offset = @spans[first..].find(span) else panic("only what was added is removed")
  _ = @spans.remove(first + offset)
  for edit count in @layers[span.from..span.to] { count -= 1 }
  @layers[span.from..span.to].has(0)
}

// Whether the span overlaps one of the diary's, or ends or begins right beside it.
pub fn Diary.touches(self, span: Span) -> Bool {
  @layers[max(span.from - 1, 0)..min(span.to + 1, @night_minutes)].any(count => count > 0)
}

// Visits each stretch of the night that no span touches, earliest first.
pub fn Diary.each_free_stretch(self, visit: fn(Span)) {
  var from = 0
  for span in @spans {
    if from < span.from { visit(Span { from, to: span.from }) }
    from = max(from, span.to)
  }

  if from < @night_minutes { visit(Span { from, to: @night_minutes }) }
}

// A summary of a diary's free stretches. `second_longest` and `total` are in minutes.
pub data FreeTime { longest: Span, second_longest: Int, count: Int, total: Int }

pub fn Diary.free_time(self) -> FreeTime {
  var free = FreeTime { longest: Span { from: 0, to: 0 }, second_longest: 0, count: 0, total: 0 }
  @each_free_stretch(stretch => {
    free.count += 1
    free.total += stretch.minutes()
    free.second_longest = max(free.second_longest, min(stretch.minutes(), free.longest.minutes()))
    if stretch.minutes() > free.longest.minutes() { free.longest = stretch }
  })

  free
}

// How long the longest stretch would be if the span were added. This overlooks that the span may
// cut into the second longest too, so it's only for choosing what to try.
pub fn FreeTime.longest_with(self, span: Span) -> Int {
  if not span.overlaps(@longest) { return @longest.minutes() }
  max(@second_longest, max(span.from - @longest.from, @longest.to - span.to))
}
