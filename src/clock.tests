fn period(text: Str) -> Period { Period.read(text) else panic("that isn't a period") }
fn time(text: Str) -> Time { Time.read(text) else panic("that isn't a time") }
fn usual_night() -> Night { Night { period: period("22:00-06:00") } }

test "a period reads back as it's printed" (original: Period) {
  expect Period.read("{original}") == original
}

test "any four digits are read as the time that they show and printed back, or else refused" {
  for hour in 0..100 {
    for minute in 0..100 {
      text = "{hour / 10}{hour % 10}:{minute / 10}{minute % 10}"
      if hour < 24 and minute < 60 {
        expect time(text).since_midnight == 60 * hour + minute
        expect "{time(text)}" == text
      } else {
        expect Time.read(text) is none
      }
    }
  }
}

test "the hour may have one digit, and the dash may have spaces" {
  expect "{period("23:30 - 1:05")}" == "23:30-01:05"
}

test "what isn't a time or a period is refused" {
  expect Time.read(each("", "2", "24:00", "02:60", "2:5", ":30", "+2:30", "002:30")) is none
  expect Period.read(each("22:00", "22:00-", "22:00-22:00", "1:00-2:00-3:00")) is none
}

test "times count from the start of the night, through midnight" {
  night = usual_night()
  expect night.span(time("23:50"), 20) == Span { from: 110, to: 130 }
  expect night.span(time("05:50"), 10) == Span { from: 470, to: 480 }
  expect night.span(time("05:50"), 11) is none
  expect night.span(time("21:59"), 10) is none
  expect night.time_at(480) == time("06:00")
}

test "a shift leaves out one end of the night, both or neither" {
  night = usual_night()
  expect night.covered_by(period("20:00-08:00").rest_of_day()) == []
  expect night.covered_by(period("20:00-02:00").rest_of_day()) == [Span { from: 240, to: 480 }]
  expect night.covered_by(period("23:00-05:00").rest_of_day())
    == [Span { from: 0, to: 60 }, Span { from: 420, to: 480 }]
}

test "a period covers just the minutes at which the clock is within it" (
  night: Night,
  daily: Period,
) {
  spans = night.covered_by(daily)
  from = daily.from.since_midnight
  to = daily.to.since_midnight
  for minute in 0..night.period.minutes() {
    now = (night.period.from.since_midnight + minute) % 1440
    is_within = if from < to { from <= now < to } else { from <= now or now < to }
    expect spans.any(span => span.from <= minute < span.to) == is_within
  }
}
