// One night on a ward: its rooms, its staff and the chores to be done.

pub const minutes_per_day = 1440

// A time, in minutes since the night began.
pub type Minute = Int where 0 <= it < minutes_per_day
pub type Length = Int where 1 <= it < minutes_per_day

// The minutes from `from` up to, but not including, `to`.
pub data Span { from: Minute, to: Minute } where from <= to

pub fn Span.minutes(self) -> Int { @to - @from }

pub fn Span.overlaps(self, other: Span) -> Bool { @from < other.to and other.from < @to }

pub type Timing = fixed(start: Minute) | window(Span)

pub data Chore {
  name: Text,
  minutes: Length,
  timing: Timing,
  skill: Text? = none,        // Anyone can do a chore that needs none.
  heard_by: List<Size> = [],  // These are positions in the ward's rooms.
}

pub fn Chore.earliest_start(self) -> Int {
  match @timing {
    :fixed(start) => start
    :window(window) => window.from
  }
}

pub fn Chore.latest_start(self) -> Int {
  match @timing {
    :fixed(start) => start
    :window(window) => window.to - @minutes
  }
}

pub fn Chore.earliest_end(self) -> Int { @earliest_start() + @minutes }

// It's the same chore, fixed only if that one is, and it has no start which that one lacks.
pub spec fn Chore.is_narrowed_from(self, original: Chore) -> Bool {
  @name == original.name
    and @minutes == original.minutes
    and @skill == original.skill
    and @heard_by == original.heard_by
    and (@timing is :fixed(_)) == (original.timing is :fixed(_))
    and original.earliest_start() <= @earliest_start()
    and @latest_start() <= original.latest_start()
}

// The chore with its window cut down to those starts. A fixed chore has only the one.
pub fn Chore.narrowed(self, earliest: Int, latest: Int) -> Chore {
  require @earliest_start() <= earliest <= latest <= @latest_start()

  if @timing is :fixed(_) { return self }
  Chore { ..self, timing: :window(Span { from: earliest, to: latest + @minutes }) }
}

pub fn Chore.span_from(self, start: Minute) -> Span { Span { from: start, to: start + @minutes } }

pub data Worker {
  name: Text,
  skills: List<Text> = [],
  away: List<Span> = [],  // Breaks, and the parts of the night outside the worker's shift.
}

pub fn Worker.has_skill_for(self, chore: Chore) -> Bool {
  skill = chore.skill else return true
  @skills.has(skill)
}

// The minutes that may pass from the end of the chore `first` to the start of the chore `then`.
// Both are positions in the ward's chores.
pub data Gap { first: Size, then: Size, at_least: Minute = 0, at_most: Minute? = none }

pub data Ward {
  night_minutes: Length,
  rooms: List<Text>,
  workers: List<Worker>,
  chores: List<Chore>,
  gaps: List<Gap> = [],
}
  where not rooms.is_empty()
    and every gap in gaps { gap.first < chores.size and gap.then < chores.size }

// How long the gap is under a plan. It's negative if the chores overlap or are in the wrong order.
pub fn Ward.minutes_of(self, gap: Gap, slots: [Slot]) -> Int {
  slots[gap.then].start - (slots[gap.first].start + @chores[gap.first].minutes)
}

// The minutes by which the gap is too long under a plan, or none if it isn't.
pub fn Ward.excess_of(self, gap: Gap, slots: [Slot]) -> Int? {
  most = try gap.at_most
  minutes = @minutes_of(gap, slots)
  if minutes > most { minutes - most } else { none }
}

// When a chore starts, and who does it. A plan is a list of these, in the order of the ward's
// chores.
pub data Slot { start: Minute, worker: Size }
