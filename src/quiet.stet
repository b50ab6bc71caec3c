// Measures how long each room goes without hearing a chore.
import ./ward { Slot, Span, Ward }

pub spec fn is_noisy(ward: Ward, slots: [Slot], room: Int, minute: Int) -> Bool {
  any i in 0..min(slots.size, ward.chores.size) {
    ward.chores[i].heard_by.has(room)
      and slots[i].start <= minute < slots[i].start + ward.chores[i].minutes
  }
}

// The stretch lies within the night, and the room hears nothing in it.
pub spec fn is_quiet(ward: Ward, slots: [Slot], room: Int, from: Int, to: Int) -> Bool {
  0 <= from <= to <= ward.night_minutes
    and every minute in from..to { not is_noisy(ward, slots, room, minute) }
}

pub spec fn is_longest_quiet(ward: Ward, slots: [Slot], room: Int, stretch: Span) -> Bool {
  is_quiet(ward, slots, room, stretch.from, stretch.to) and every from: Int, to: Int {
    if is_quiet(ward, slots, room, from, to) { to - from <= stretch.to - stretch.from }
  }
}

// A room's longest quiet depends only on the chores that it hears.
pub proof fn unheard_chores_change_nothing(
  ward: Ward,
  a: [Slot],
  b: [Slot],
  room: Size,
  in_a: Span,
  in_b: Span,
) {
  require a.size == ward.chores.size, b.size == ward.chores.size
  require every i, chore in ward.chores {
    if chore.heard_by.has(room) { a[i] == b[i] }
  }

  require is_longest_quiet(ward, a, room, in_a), is_longest_quiet(ward, b, room, in_b)
  claim in_a.to - in_a.from == in_b.to - in_b.from

  prove is_quiet(ward, a, room, in_b.from, in_b.to) and is_quiet(ward, b, room, in_a.from, in_a.to)
}

// Says, for each minute of the night, whether the room hears a chore.
fn noisy_minutes(ward: Ward, slots: [Slot], room: Size) -> List<Bool> {
  require slots.size == ward.chores.size
  claim result.size == ward.night_minutes
  claim every minute in 0..result.size { result[minute] == is_noisy(ward, slots, room, minute) }

  var noisy = List.filled(ward.night_minutes, false)
  for i, chore in ward.chores {
    if not chore.heard_by.has(room) { continue }
    start = slots[i].start
    for minute in start..min(start + chore.minutes, noisy.size) { noisy[minute] = true }
  }

  noisy
}

// Returns the earliest stretch if several are as long, and an empty one if there's no quiet at all.
fn longest_quiet(ward: Ward, slots: [Slot], room: Size) -> Span {
  require slots.size == ward.chores.size
  claim is_longest_quiet(ward, slots, room, result)

  var longest = Span { from: 0, to: 0 }, since = 0
  for minute, is_heard in noisy_minutes(ward, slots, room) {
    invariant is_quiet(ward, slots, room, since, minute)
    invariant since == 0 or is_noisy(ward, slots, room, since - 1)
    invariant every from: Int, to: Int {
      if to <= minute and is_quiet(ward, slots, room, from, to) { to - from <= longest.minutes() }
    }

    if is_heard {
      since = minute + 1
    } else if minute + 1 - since > longest.minutes() {
      longest = Span { from: since, to: minute + 1 }
    }
  }

  longest
}

pub fn longest_in_each_room(ward: Ward, slots: [Slot]) -> List<Span> {
  require slots.size == ward.chores.size
  claim result.size == ward.rooms.size
  claim every room in 0..result.size { is_longest_quiet(ward, slots, room, result[room]) }

  List.filled_by(ward.rooms.size, room => longest_quiet(ward, slots, room))
}
