import random
import ./clock { Period, Time }
import ./comparison { NoTimetable, Plan }
import ./old_module { OldModule }
import ./sample_wards { cramped, random_ward, tied_ward, tiny, usual }
import ./search { Effort }
import ./ward { Gap, Minute, Ward }
import ./ward_file { Mistake }

expect change(-65) == "-1h 05m" and change(0) == "none" and change(5) == "+0h 05m"

// What the report should say, worked out without its own helpers. Each line is a list of cells.
data Model { begins: Minute, ward: Ward, old_plan: Plan?, new_plan: Plan, favored: Size? }

fn Model.lines(self) -> List<List<Text>> {
  var lines: List<List<Text>> = [
    ["Timetable for the night, {@clock(0)}-{@clock(@ward.night_minutes)}"],
    [],
    ["Time", "Chore", "Worker", "Old start", "Heard in"],
  ]
  lines += @chore_lines()
  if @ward.gaps.size > 0 {
    lines += [[], ["Order of chores"], [], ["First", "Then", "Gap", "Allowed"]]
  }

  for gap in @ward.gaps { lines.push(@gap_line(gap)) }
  lines += [[], ["Longest unbroken quiet"], [], ["Room", "Old plan", "New plan", "Change"]]
  for room in 0..@ward.rooms.size { lines.push(@room_line(room)) }
  lines += [[], [@worst_off_line()]]
  if @favored is some(room) { lines.push([@favored_line(room)]) }
  lines
}

// Goes through the night a minute at a time.
fn Model.chore_lines(self) -> List<List<Text>> {
  var lines = List<List<Text>>(), was_idle = false
  for minute in 0..@ward.night_minutes {
    var is_idle = true
    for worker in 0..@ward.workers.size {
      for i, slot in @new_plan.slots {
        if slot.worker != worker { continue }
        if slot.start <= minute < slot.start + @ward.chores[i].minutes { is_idle = false }
        if slot.start != minute { continue }
        if was_idle and not lines.is_empty() { lines.push([]) }
        was_idle = false
        lines.push(@chore_line(i, slot.start, worker))
      }
    }

    was_idle = is_idle
  }

  lines
}

fn Model.chore_line(self, i: Int, start: Int, worker: Int) -> List<Text> {
  chore = @ward.chores[i]
  rooms = chore.heard_by.map(room => "Room {room}").join(", ")
  [
    "{@clock(start)}-{@clock(start + chore.minutes)}",
    if chore.timing is :window(_) { "Chore {i}" } else { "Chore {i} (fixed)" },
    "Worker {worker}",
    @old_plan.map(plan => @clock(plan.slots[i].start)) else "-",
    if rooms == "" { "-" } else { rooms },
  ]
}

fn Model.gap_line(self, gap: Gap) -> List<Text> {
  first_end = @new_plan.slots[gap.first].start + @ward.chores[gap.first].minutes
  limit = gap.at_most.map(most => "to {hours(most)}") else "or more"
  [
    "Chore {gap.first}",
    "Chore {gap.then}",
    hours(@new_plan.slots[gap.then].start - first_end),
    "{hours(gap.at_least)} {limit}",
  ]
}

fn Model.room_line(self, room: Int) -> List<Text> {
  name: List<Text> = ["Room {room}"]
  now = @new_plan.quiet[room]
  old_plan = @old_plan else return name + ["-"] + @stretch_cells(now) + ["-"]
  earlier = old_plan.quiet[room]
  gain = (now.to - now.from) - (earlier.to - earlier.from)
  difference: Text = if gain > 0 {
    "+{hours(gain)}"
  } else if gain < 0 {
    "-{hours(-gain)}"
  } else {
    "none"
  }

  name + @stretch_cells(earlier) + @stretch_cells(now) + [difference]
}

fn Model.stretch_cells(self, span: Span) -> List<Text> {
  if span.from == span.to { return ["0h 00m"] }
  [hours(span.to - span.from), "{@clock(span.from)}-{@clock(span.to)}"]
}

fn Model.worst_off_line(self) -> Text {
  ending: Text = match @old_plan {
    some(plan) => ", against {shortest(plan.quiet)} under the old plan."
    none => ". The old module couldn't fit every chore in."
  }

  "The worst-off room gets {shortest(@new_plan.quiet)} of unbroken quiet{ending}"
}

fn Model.favored_line(self, room: Int) -> Text {
  ending = @old_plan.map(
    plan => ", against {@stretch_cells(plan.quiet[room])[0]} under the old plan"
  ) else ""
  "Room {room} was favored, and gets {@stretch_cells(@new_plan.quiet[room])[0]} of unbroken quiet{ending}."
}

fn Model.clock(self, minute: Int) -> Text {
  time = @begins + minute
  "{(time / 60 % 24).zero_pad(2)}:{(time % 60).zero_pad(2)}"
}

fn hours(minutes: Int) -> Text { "{minutes / 60}h {minutes % 60 / 10}{minutes % 10}m" }

fn shortest(spans: [Span]) -> Text { hours(spans.map(span => span.to - span.from).sorted()[0]) }

fn cells(line: Str) -> List<Text> {
  line.split_text("  ").filter(cell => not cell.is_blank()).map(cell => "{cell.trim()}")
}

test "the report says just what the plans do, whenever the night begins" (
  seed: Int,
  begins: Minute,
) {
  shape = each(tiny, cramped, usual)
  ward = each(random_ward(seed, shape), tied_ward(seed, shape))
  effort = Effort { attempts: 1, moves: 200 }
  var comparison = Comparison.for_ward(ward, effort) catch NoTimetable(_) { return }
  favored: Size? = each(none, some(seed.floor_mod(ward.rooms.size)))
  if favored is some(room) { comparison = comparison.favoring(room, effort) }

  ends = Time { since_midnight: (begins + ward.night_minutes) % 1440 }
  night = Night { period: Period { from: Time { since_midnight: begins }, to: ends } }
  model = Model {
    begins,
    ward,
    old_plan: comparison.old_plan,
    new_plan: comparison.new_plan,
    favored,
  }

  expect report(night, comparison).lines().map(line => cells(line)) == model.lines()
}

// The names are put together from bits of the report's own wording.
test "whatever the chores are named, just the fixed ones are printed as fixed" (seed: Int) {
  var rng = random.new(seed)
  endings: List<Text> = ["", " ", " (fixed)", " (Fixed)", "(fixed)", " fixed", `\u200e`]
  timings: List<Text> = [`"fixed": "01:00"`, `"window": "02:00-03:00"`]
  chores = timings.map(timing => {
    name = "Bins{endings[rng.below(endings.size)]}{endings[rng.below(endings.size)]}"
    `{"at": ["A"], "decibels": 50, "minutes": 60, ` + "\"name\": \"{name}\", {timing}}"
  })

  source = `{"night": "22:00-06:00", "rooms": ["A"], "workers": [{"name": "Ana"}], "chores": [`
    + "{chores.join(", ")}]}"
  (night, ward) = ward_file.parse(source) catch Mistake(_) { return }
  lines = report(night, Comparison.for_ward(ward, Effort { attempts: 1, moves: 10 })).lines()
  marks =
    lines[3..5].map(line => line.cut_text("Ana").0.trim_end().lower_ascii().ends_with("(fixed)"))
  expect lines[3].starts_with("01:00") and marks == [true, false]
}

// Control codes, line and paragraph separators, direction marks, and their harmless neighbors.
fn awkward_chars() -> List<Char> {
  [(0, 0xa1), (0x61b, 0x61e), (0x200d, 0x2031), (0x2065, 0x206b)].flat_map(((from, to)) => {
    List.filled_by(to - from, n => Char.of(u32(from + n)) else panic("none is a surrogate"))
  })
}

test "no name adds a line or a control code, and a room is named alike throughout" (seed: Int) {
  var rng = random.new(seed), ward = tied_ward(seed, tiny)
  plain = ward
  chars = awkward_chars()
  marks = rng.sample(chars, 40).map(c => "{c}x").join("")
  for edit room in ward.rooms { room += marks }
  for edit worker in ward.workers { worker.name += marks }
  for edit chore in ward.chores { chore.name += marks }

  effort = Effort { attempts: 1, moves: 200 }
  night = Night {
    period: Period { from: Time { since_midnight: 0 }, to: Time { since_midnight: 16 } },
  }

  has_old_plan = each(true, false)
  reports = [plain, ward].map(named => {
    if not has_old_plan { OldModule.earliest_plan.answer_next(none) }
    report(night, Comparison.for_ward(named, effort).favoring(2, effort))
  }) catch NoTimetable(_) {
    return
  }

  expect reports[1].count("\n") == reports[0].count("\n")
  expect reports[1].char_list().all(c => c == '\n' or not c.is_unsafe_to_print())

  [.., room_row, _, _, last_line] = reports[1].lines() else panic("the report has those lines")
  expect last_line.starts_with("{cells(room_row)[0]} was favored")
}
