// Reads the JSON file that describes a ward. README.md gives its format.
import json { Json }
import unicode
import ./clock { Night, Period, Time }
import ./old_module { Decibels, Floor, Link, Noise }
import ./rules
import ./ward { Chore, Gap, Length, Minute, Slot, Timing, Ward, Worker }

type Name = Text where not appearance(it).is_empty(), "can't be blank"
type Names = List<Name> where not it.is_empty(), "can't be empty"

data WardFile {
  night: Period,
  rooms: Names,
  places: List<Name> = [],
  links: List<LinkEntry> = [],
  threshold_db: Decibels = 40,
  workers: List<WorkerEntry>,
  chores: List<ChoreEntry>,
}

data LinkEntry { between: [Name; 2], loss_db: Decibels }

data WorkerEntry { name: Name, skills: List<Text> = [], shift: Period?, breaks: List<Period> = [] }

data ChoreEntry {
  name: Name,
  at: Names,
  decibels: Decibels,
  minutes: Length,
  window: Period?,
  fixed: Time?,
  skill: Text?,
  after: List<AfterEntry> = [],
}

data AfterEntry { chore: Text, at_least: Minute = 0, at_most: Minute? }

WardFile is Json

pub data Mistake { message: Text }

fn mistake(message: Text) -> Mistake { Mistake { message } }

pub fn parse(source: [u8]) -> (Night, Ward) {
  claim if succeeds {
    any json.decode_strict<WardFile>(decoded, _, _) returned file {
      decoded == source
        and file.has_clear_names()
        and file.describes(result.0, result.1)
        and any old_module.checked_rooms_hearing(floor, noises) returned heard_by {
          file.describes_sound(floor, noises)
            and result.1.chores.map(chore => chore.heard_by) == heard_by
        }
    }
  }

  file = json.decode_strict<WardFile>(source) catch e { fail mistake("{e}") }
  file.check_names()

  night = Night { period: file.night }
  workers = file.workers.map(entry => entry.worker(night))
  var chores = file.chores.map(entry => entry.chore(night))
  gaps = file.gaps()
  for i, rooms in file.rooms_hearing_each_chore() { chores[i].heard_by = rooms }

  (night, Ward { night_minutes: file.night.minutes(), rooms: file.rooms, workers, chores, gaps })
}

// The ward has the file's night, rooms, workers, chores and gaps, with none added or left out.
spec fn WardFile.describes(self, night: Night, ward: Ward) -> Bool {
  night.period == @night
    and ward.night_minutes == @night.minutes()
    and ward.rooms == @rooms
    and ward.workers.size == @workers.size
    and ward.chores.size == @chores.size
    and every i, entry in @workers { entry.describes(night, ward.workers[i]) }
    and every i, entry in @chores { entry.describes(night, ward.chores[i]) }
    and @describes_gaps(ward.gaps)
}

// The harm that a misread file would do. A plan that passes the check has each chore at a time that
// the file allows, and at every minute of it, the worker has the skill and is on duty by the clock.
pub proof fn plan_obeys_file(file: WardFile, night: Night, ward: Ward, slots: [Slot], i: Size) {
  require file.describes(night, ward), rules.keeps_rules(ward, slots), i < file.chores.size

  spec chore = file.chores[i]
  spec start = slots[i].start
  spec worker = file.workers[slots[i].worker]
  claim chore.may_start_at(night, start)
  claim if chore.skill is some(skill) { worker.skills.has(skill) }
  claim every minute in start..start + chore.minutes { worker.is_on_duty(night.clock_at(minute)) }
}

// The same for order: the chore that an entry names has ended, long enough ago and not too long.
pub proof fn plan_obeys_entry(
  file: WardFile,
  night: Night,
  ward: Ward,
  slots: [Slot],
  first: Size,
  then: Size,
  entry: AfterEntry,
) {
  require file.describes(night, ward), file.has_clear_names(), rules.keeps_rules(ward, slots)
  require first < file.chores.size, then < file.chores.size
  require file.chores[then].after.has(entry), file.chores[first].name == entry.chore

  spec waited = slots[then].start - (slots[first].start + file.chores[first].minutes)
  claim waited >= entry.at_least
  claim if entry.at_most is some(most) { waited <= most }
}

spec fn WardFile.declares(self, place: Str) -> Bool { @rooms.has(place) or @places.has(place) }

// A misspelled place would make a chore seem silent. A room that's listed twice would seem to hear
// nothing in one of its rows, and a worker who's listed twice could be given two chores at once.
// If two chores had one name, a gap could be kept to the wrong one.
spec fn WardFile.has_clear_names(self) -> Bool {
  every chore in @chores {
    every place in chore.at { @declares(place) }
  }
    and every link in @links { @declares(link.between[0]) and @declares(link.between[1]) }
    and every i in 0..@rooms.size {
      every j in 0..i { @rooms[i] != @rooms[j] }
    }
    and every i in 0..@workers.size {
      every j in 0..i { @workers[i].name != @workers[j].name }
    }
    and every i in 0..@chores.size {
      every j in 0..i { @chores[i].name != @chores[j].name }
    }
}

// Every name has to be declared, just once.
fn WardFile.check_names(self) {
  claim if succeeds { @has_clear_names() }

  places = distinct(@rooms + @places, "rooms or places")
  prove every place in places { @declares(place) }
  _ = distinct(@workers.map(worker => worker.name), "workers")
  _ = distinct(@chores.map(chore => chore.name), "chores")

  for link in @links {
    if link.between.first_where(place => not places.has(place)) is some(place) {
      fail mistake("a link leads to \"{place}\", which isn't in rooms or places")
    }
  }

  for chore in @chores {
    if chore.at.first_where(place => not places.has(place)) is some(place) {
      fail chore.mistake("is at \"{place}\", which isn't in rooms or places")
    }

    // The timetable puts this after the name of a fixed chore.
    if chore.window is not none and name_key(chore.name).ends_with("(fixed)") {
      fail chore.mistake("has a window, so its name can't end in \"(fixed)\"")
    }

    if chore.skill is some(skill) and not @workers.any(worker => worker.skills.has(skill)) {
      fail chore.mistake("needs the skill \"{skill}\", which no worker has")
    }
  }
}

const replacement_mark: Char = '\u{fffd}'
const blank_braille_cell: Char = '\u{2800}'

// What a reader can tell a name by. The report shows every character that's unsafe to print as the
// same mark, so that mark doesn't count.
fn appearance(name: Str) -> Text {
  var visible = ""
  for c in name.chars {
    if unicode.is_default_ignorable(c) or c.is_unsafe_to_print() or c == replacement_mark {
      continue
    }

    visible.push_char(if c == blank_braille_cell { ' ' } else { c })
  }

  unicode.words(visible).join(" ")
}

// Names that look alike, in either case, count as the same, or one person could be booked twice.
fn name_key(name: Str) -> Text { unicode.name_key(appearance(name)) }

fn distinct(names: [Name], kind: Str) -> Set<Text> {
  claim if succeeds {
    every name in result { names.has(name) }
  }

  claim if succeeds {
    every i in 0..names.size {
      every j in 0..i { names[i] != names[j] }
    }
  }

  var keys = Set<Text>(), spellings = Set<Text>()
  for at, name in names {
    invariant every spelling in spellings { names.has(spelling) }
    invariant every i in 0..at { keys.has(name_key(names[i])) }

    if not keys.add(name_key(name)) { fail mistake("two {kind} are named \"{name}\"") }
    spellings.add(name)
  }

  spellings
}

// The gap is that entry's, which the chore at `then` has.
spec fn WardFile.is_gap_for(self, then: Int, entry: AfterEntry, gap: Gap) -> Bool {
  gap.then == then
    and gap.first < @chores.size
    and @chores[gap.first].name == entry.chore
    and gap.at_least == entry.at_least
    and gap.at_most == entry.at_most
}

// Every entry has a gap, and every gap has an entry.
spec fn WardFile.describes_gaps(self, gaps: [Gap]) -> Bool {
  every then, chore in @chores {
    every entry in chore.after {
      any gap in gaps { @is_gap_for(then, entry, gap) }
    }
  }
    and every gap in gaps {
      gap.then < @chores.size
        and any entry in @chores[gap.then].after { @is_gap_for(gap.then, entry, gap) }
    }
}

fn WardFile.gaps(self) -> List<Gap> {
  claim if succeeds { @describes_gaps(result) }

  var positions = Map<Text, Size>(), gaps = List<Gap>()
  for i, chore in @chores { positions[chore.name] = i }

  for then in 0..@chores.size {
    invariant every i in 0..then {
      every entry in @chores[i].after {
        any gap in gaps { @is_gap_for(i, entry, gap) }
      }
    }

    gaps += @gaps_before(then, positions)
  }

  gaps
}

// Returns a gap for each of that chore's entries.
fn WardFile.gaps_before(self, then: Size, positions: Map<Text, Size>) -> List<Gap> {
  proved require then < @chores.size
  proved require every name, at in positions { at < @chores.size and @chores[at].name == name }
  claim if succeeds {
    result.size == @chores[then].after.size
      and every i, entry in @chores[then].after { @is_gap_for(then, entry, result[i]) }
  }

  chore = @chores[then]
  var gaps = List<Gap>(), named = Set<Size>()
  for entry in chore.after {
    first = positions.get(entry.chore)
      else fail chore.mistake("is after \"{entry.chore}\", which isn't in chores")
    if first == then { fail chore.mistake("can't be after itself") }
    if not named.add(first) { fail chore.mistake("is after \"{entry.chore}\" twice") }
    if entry.at_most is some(most) and entry.at_least > most {
      fail chore.mistake(
        "is after \"{entry.chore}\" by at least {entry.at_least} minutes, but at most {most}"
      )
    }

    gaps.push(Gap { first, then, at_least: entry.at_least, at_most: entry.at_most })
  }

  gaps
}

// The floor plan is the file's, and each noise is a chore's, from all of its places.
spec fn WardFile.describes_sound(self, floor: Floor, noises: [Noise]) -> Bool {
  floor.rooms == @rooms
    and floor.threshold_db == @threshold_db
    and floor.links.size == @links.size
    and every i, link in floor.links {
      [link.from, link.to] == @links[i].between and link.loss_db == @links[i].loss_db
    }
    and noises.size == @chores.size
    and every i, noise in noises {
      noise.places == @chores[i].at and noise.decibels == @chores[i].decibels
    }
}

fn WardFile.rooms_hearing_each_chore(self) -> List<List<Size>> {
  links =
    @links.map(link => Link { from: link.between[0], to: link.between[1], loss_db: link.loss_db })
  floor = Floor { rooms: @rooms, links, threshold_db: @threshold_db }
  noises = @chores.map(chore => Noise { places: chore.at, decibels: chore.decibels })
  old_module.checked_rooms_hearing(floor, noises)
}

// The time, in minutes since midnight, is within the worker's shift and in none of their breaks.
spec fn WorkerEntry.is_on_duty(self, time: Int) -> Bool {
  (if @shift is some(shift) { shift.includes(time) } else { true })
    and every period in @breaks { not period.includes(time) }
}

// The worker has the entry's skills, and is away at just those minutes when it has them off duty.
spec fn WorkerEntry.describes(self, night: Night, worker: Worker) -> Bool {
  worker.name == @name
    and worker.skills == @skills
    and every away in worker.away { away.from < away.to }
    and every minute in 0..night.period.minutes() {
      @is_on_duty(night.clock_at(minute))
        == every away in worker.away { not (away.from <= minute < away.to) }
    }
}

fn WorkerEntry.worker(self, night: Night) -> Worker {
  claim @describes(night, result)

  var away = @breaks.flat_map(period => night.covered_by(period))
  if @shift is some(shift) { away += night.covered_by(shift.rest_of_day()) }
  Worker { name: @name, skills: @skills, away }
}

// Begun at `start`, the chore is done within the night, and at its fixed time or within its window.
spec fn ChoreEntry.may_start_at(self, night: Night, start: Int) -> Bool {
  0 <= start
    and start + @minutes <= night.period.minutes()
    and (if @fixed is some(time) { night.clock_at(start) == time.since_midnight } else { true })
    and if @window is some(window) {
      every minute in start..start + @minutes { window.includes(night.clock_at(minute)) }
    } else {
      true
    }
}

// The chore is the entry's, and is on time at just those starts that the entry allows.
spec fn ChoreEntry.describes(self, night: Night, chore: Chore) -> Bool {
  chore.name == @name
    and chore.minutes == @minutes
    and chore.skill == @skill
    and (chore.timing is :fixed(_)) == (@fixed is not none)
    and every start: Minute {
      rules.is_on_time(chore, start) == @may_start_at(night, start)
    }
}

fn ChoreEntry.chore(self, night: Night) -> Chore {
  claim if succeeds { @describes(night, result) }

  Chore { name: @name, minutes: @minutes, timing: @timing(night), skill: @skill }
}

fn ChoreEntry.timing(self, night: Night) -> Timing {
  match (@fixed, @window) {
    (some(start), none) => {
      span = night.span(start, @minutes)
        else fail @mistake("is fixed at {start}, so it isn't within the night, {night.period}")
      :fixed(span.from)
    }
    (none, some(window)) => {
      span = night.span(window.from, window.minutes())
        else fail @mistake("has the window {window}, which isn't within the night, {night.period}")
      if span.minutes() < @minutes { fail @mistake("takes longer than its window, {window}") }
      :window(span)
    }
    else => fail @mistake("needs either a window or a fixed time, and not both")
  }
}

fn ChoreEntry.mistake(self, complaint: Str) -> Mistake { mistake("chore \"{@name}\" {complaint}") }
