// Converts between the times on the ward's clock and minutes since the night began.
import ./ward { Length, Minute, Span, minutes_per_day }

pub data Time { since_midnight: Minute }

pub Time is Shown, FromText {
  misfit = "must be a time such as 02:30"

  fn text(self) -> Text {
    "{(@since_midnight / 60).zero_pad(2)}:{(@since_midnight % 60).zero_pad(2)}"
  }

  fn read(text: Str) -> Time? {
    (hours, some(minutes)) = text.cut(':') else return none
    if hours.size > 2 or minutes.size != 2 { return none }
    hour = try hours.parse_digits(10)
    minute = try minutes.parse_digits(10)
    if hour >= 24 or minute >= 60 { return none }
    Time { since_midnight: Int(hour * 60 + minute) }
  }
}

fn Time.minutes_until(self, later: Time) -> Minute {
  (later.since_midnight - @since_midnight).floor_mod(minutes_per_day)
}

// A period may run past midnight. Its ends differ, since equal ones could mean no time or all day.
pub data Period { from: Time, to: Time } where from != to

pub Period is Shown, FromText {
  misfit = "must be two different times, such as 22:00-01:30"

  fn text(self) -> Text { "{@from}-{@to}" }

  fn read(text: Str) -> Period? {
    (first, some(second)) = text.cut('-') else return none
    from = try Time.read(first.trim())
    to = try Time.read(second.trim())
    if from == to { none } else { Period { from, to } }
  }
}

// Whether the clock is within the period at `time`, which is in minutes since midnight.
pub spec fn Period.includes(self, time: Int) -> Bool {
  from = @from.since_midnight
  to = @to.since_midnight
  if from < to { from <= time < to } else { from <= time or time < to }
}

pub fn Period.minutes(self) -> Length {
  claim (@from.since_midnight + result) % (24 * 60) == @to.since_midnight

  @from.minutes_until(@to)
}

pub fn Period.rest_of_day(self) -> Period { Period { from: @to, to: @from } }

pub data Night { period: Period }

// What the clock shows at a minute of the night, in minutes since midnight.
pub spec fn Night.clock_at(self, minute: Int) -> Int {
  (@period.from.since_midnight + minute) % (24 * 60)
}

pub fn Night.time_at(self, minute: Minute) -> Time {
  claim result.since_midnight == @clock_at(minute)

  Time { since_midnight: (@period.from.since_midnight + minute).floor_mod(minutes_per_day) }
}

// Returns none unless all of those minutes are within the night.
pub fn Night.span(self, start: Time, minutes: Length) -> Span? {
  claim if result is some(span) {
    @time_at(span.from) == start and span.minutes() == minutes and span.to <= @period.minutes()
  }

  claim every first in 0..=@period.minutes() - minutes {
    if @clock_at(first) == start.since_midnight { result is not none }
  }

  from = @period.from.minutes_until(start)
  if from + minutes > @period.minutes() { none } else { Span { from, to: from + minutes } }
}

// Returns the parts of the night that a daily period covers. It may cover both ends of the night.
pub fn Night.covered_by(self, period: Period) -> List<Span> {
  claim every span in result { span.from < span.to <= @period.minutes() }
  claim every minute in 0..@period.minutes() {
    period.includes(@clock_at(minute)) == any span in result { span.from <= minute < span.to }
  }

  next_start = @period.from.minutes_until(period.from)
  [next_start - minutes_per_day, next_start].filter_map(start => {
    from = max(start, 0)
    to = min(start + period.minutes(), @period.minutes())
    if from < to { Span { from, to } } else { none }
  })
}
