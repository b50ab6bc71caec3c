// Lays out the timetable, the order of chores, and each room's longest quiet under both plans.
import unicode
import ./clock { Night }
import ./comparison { Comparison }
import ./running_order
import ./ward { Span }

pub fn report(night: Night, comparison: Comparison) -> Text {
  var parts: List<Text> = [
    "Timetable for the night, {night.period}\n",
    timetable(night, comparison),
  ]
  if not comparison.ward.gaps.is_empty() { parts += ["Order of chores\n", order_table(comparison)] }
  parts += ["Longest unbroken quiet\n", quiet_table(night, comparison), verdict(comparison)]
  parts.join("\n") + favor_line(comparison)
}

// A blank line separates the bursts. Within one, some chore is always going on.
fn timetable(night: Night, comparison: Comparison) -> Text {
  ward = comparison.ward
  if ward.chores.is_empty() { return "There are no chores.\n" }

  var rows: List<List<Text>> = [["Time", "Chore", "Worker", "Old start", "Heard in"]]
  for entry in running_order.entries(ward, comparison.new_plan.slots) {
    i = entry.chore
    chore = ward.chores[i]
    slot = comparison.new_plan.slots[i]
    if entry.follows_pause { rows.push([]) }

    rows.push([
      clock_times(night, chore.span_from(slot.start)),
      if chore.timing is :fixed(_) { "{chore.name} (fixed)" } else { chore.name },
      ward.workers[slot.worker].name,
      if comparison.old_plan is some(plan) { "{night.time_at(plan.slots[i].start)}" } else { "-" },
      if chore.heard_by.is_empty() {
        "-"
      } else {
        chore.heard_by.map(room => ward.rooms[room]).join(", ")
      },
    ])
  }

  unicode.format_table(rows, [])
}

fn order_table(comparison: Comparison) -> Text {
  ward = comparison.ward
  var rows: List<List<Text>> = [["First", "Then", "Gap", "Allowed"]]
  for gap in ward.gaps {
    least = duration(gap.at_least)
    rows.push([
      ward.chores[gap.first].name,
      ward.chores[gap.then].name,
      duration(ward.minutes_of(gap, comparison.new_plan.slots)),
      if gap.at_most is some(most) { "{least} to {duration(most)}" } else { "{least} or more" },
    ])
  }

  unicode.format_table(rows, [])
}

fn quiet_table(night: Night, comparison: Comparison) -> Text {
  var rows: List<List<Text>> = [["Room", "Old plan", "", "New plan", "", "Change"]]
  for room, name in comparison.ward.rooms {
    now = comparison.new_plan.quiet[room]
    earlier = comparison.old_plan.map(plan => plan.quiet[room])
    rows.push([
      name,
      earlier.map(span => duration(span.minutes())) else "-",
      earlier.map(span => clock_times(night, span)) else "",
      duration(now.minutes()),
      clock_times(night, now),
      earlier.map(span => change(now.minutes() - span.minutes())) else "-",
    ])
  }

  unicode.format_table(rows, [:left, :right, :left, :right, :left, :right])
}

fn verdict(comparison: Comparison) -> Text {
  opening =
    "The worst-off room gets {duration(comparison.new_plan.least_quiet())} of unbroken quiet"
  old_plan =
    comparison.old_plan else return "{opening}. The old module couldn't fit every chore in.\n"
  "{opening}, against {duration(old_plan.least_quiet())} under the old plan.\n"
}

fn favor_line(comparison: Comparison) -> Text {
  room = comparison.favored else return ""
  now = duration(comparison.new_plan.quiet_in(room))
  against = comparison.old_plan.map(
    plan => ", against {duration(plan.quiet_in(room))} under the old plan"
  ) else ""
  line = "{comparison.ward.rooms[room]} was favored, and gets {now} of unbroken quiet{against}."

  // As a table of one cell, it shows any unsafe character in the name just as the others do.
  unicode.format_table([[line]], [])
}

fn clock_times(night: Night, span: Span) -> Text {
  if span.minutes() == 0 { "" } else { "{night.time_at(span.from)}-{night.time_at(span.to)}" }
}

fn duration(minutes: Int) -> Text { "{minutes / 60}h {(minutes % 60).zero_pad(2)}m" }

fn change(minutes: Int) -> Text {
  if minutes == 0 { return "none" }
  sign = if minutes > 0 { "+" } else { "-" }
  "{sign}{duration(minutes.abs())}"
}
