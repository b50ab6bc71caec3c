// Which chores are joined to a room, and so may change when it's favored.
import ./ward { Chore, Gap, Slot, Ward }

// Each is a position in one of the ward's lists.
pub type Thing = room(Size) | worker(Size) | chore(Size)

// A chore involves the rooms that hear it, the workers with the skill for it, and the chores that
// share its gaps.
spec fn chore_involves(ward: Ward, chore: Size, thing: Thing) -> Bool {
  chore < ward.chores.size and match thing {
    :room(room) => ward.chores[chore].heard_by.has(room)
    :worker(worker) =>
      worker < ward.workers.size and ward.workers[worker].has_skill_for(ward.chores[chore])
    :chore(other) => any gap in ward.gaps { gap.first == chore and gap.then == other }
  }
}

spec fn are_joined_directly(ward: Ward, a: Thing, b: Thing) -> Bool {
  (a is :chore(chore) and chore_involves(ward, chore, b))
    or (b is :chore(chore) and chore_involves(ward, chore, a))
}

// None of these things is joined directly to anything else.
spec fn stand_apart(ward: Ward, things: Set<Thing>) -> Bool {
  every a: Thing, b: Thing {
    if things.has(a) and are_joined_directly(ward, a, b) { things.has(b) }
  }
}

// A chain of direct joins leads from the room to the thing, so neither can be set apart from the
// other.
pub spec fn is_joined(ward: Ward, room: Size, thing: Thing) -> Bool {
  every things: Set<Thing> {
    if stand_apart(ward, things) and things.has(:room(room)) { things.has(thing) }
  }
}

fn joined_directly_to(ward: Ward, thing: Thing) -> List<Thing> {
  claim every other in result { are_joined_directly(ward, thing, other) }
  claim every other: Thing {
    if are_joined_directly(ward, thing, other) { result.has(other) }
  }

  var found = List<Thing>()
  match thing {
    :room(room) => for i, chore in ward.chores {
      if chore.heard_by.has(room) { found.push(:chore(i)) }
    }
    :worker(worker) => for i, chore in ward.chores {
      if ward.workers[worker].has_skill_for(chore) { found.push(:chore(i)) }
    }
    :chore(chore) => {
      for room in ward.chores[chore].heard_by { found.push(:room(room)) }
      for i, worker in ward.workers {
        if worker.has_skill_for(ward.chores[chore]) { found.push(:worker(i)) }
      }

      for gap in ward.gaps {
        if gap.first == chore { found.push(:chore(gap.then)) }
        if gap.then == chore { found.push(:chore(gap.first)) }
      }
    }
  }

  found
}

fn joined_to(ward: Ward, room: Size) -> Set<Thing> {
  claim result.has(:room(room)) and stand_apart(ward, result)
  claim every thing in result { is_joined(ward, room, thing) }

  var things = Set.of([Thing.room(room)]), pending: List<Thing> = [:room(room)]
  while pending.pop() is some(thing) {
    invariant things.has(:room(room)) and every a in pending { things.has(a) }
    invariant every a in things { is_joined(ward, room, a) }
    invariant every a: Thing, b: Thing {
      if things.has(a) and are_joined_directly(ward, a, b) { pending.has(a) or things.has(b) }
    }

    adjoining = joined_directly_to(ward, thing)
    prove every other in adjoining { is_joined(ward, room, other) }
    for at, other in adjoining {
      invariant things.has(:room(room)) and every a in pending { things.has(a) }
      invariant every a in things { is_joined(ward, room, a) }
      invariant every k in 0..at { things.has(adjoining[k]) }
      invariant every a: Thing, b: Thing {
        if things.has(a) and are_joined_directly(ward, a, b) {
          a == thing or pending.has(a) or things.has(b)
        }
      }

      if things.add(other) { pending.push(other) }
    }
  }

  things
}

// Some rooms and chores of a ward, by their positions in it. They can be planned by themselves.
pub data Part { rooms: List<Size>, chores: List<Size> }

// Returns the room and all that's joined to it, in the ward's order.
pub fn Part.around(ward: Ward, room: Size) -> Part {
  require room < ward.rooms.size
  claim result.rooms.has(room) and result.splits_no_room(ward)
  claim every i in 0..ward.chores.size { result.chores.has(i) == is_joined(ward, room, :chore(i)) }

  things = joined_to(ward, room)
  Part {
    rooms: positions(ward.rooms.size).filter(i => things.has(:room(i))),
    chores: positions(ward.chores.size).filter(i => things.has(:chore(i))),
  }
}

// A room in the part hears only its chores, and a room outside it hears none of them.
pub spec fn Part.splits_no_room(self, ward: Ward) -> Bool {
  every room in 0..ward.rooms.size {
    every i, chore in ward.chores {
      if chore.heard_by.has(room) { @rooms.has(room) == @chores.has(i) }
    }
  }
}

fn positions(count: Size) -> List<Size> { List.filled_by(count, i => Size(i)) }

// The part as a ward of its own. All the workers are in it, but the others can do none of its
// chores.
pub fn Part.cut_from(self, ward: Ward) -> Ward {
  rooms = new_positions(@rooms)
  chores = new_positions(@chores)
  Ward {
    ..ward,
    rooms: @rooms.map(room => ward.rooms[room]),
    chores: @chores.map(i => Chore {
      ..ward.chores[i],
      heard_by: ward.chores[i].heard_by.map(room => rooms[room]),
    }),
    gaps: ward.gaps.filter_map(gap => Gap {
      ..gap,
      first: try chores.get(gap.first),
      then: chores[gap.then],
    }),
  }
}

fn new_positions(kept: [Size]) -> Map<Size, Size> {
  Map.of(positions(kept.size), at => (kept[at], at))
}

// The slots of the part's chores, in a plan for the whole ward.
pub fn Part.slots_in(self, whole: [Slot]) -> List<Slot> { @chores.map(i => whole[i]) }

// Returns the whole plan, with `own` as the slots of the part's chores.
pub fn Part.put_into(self, whole: [Slot], own: [Slot]) -> List<Slot> {
  claim result.size == whole.size
  claim every i in 0..whole.size {
    if @chores.has(i) {
      any at in 0..@chores.size { @chores[at] == i and at < own.size and result[i] == own[at] }
    } else {
      result[i] == whole[i]
    }
  }

  var slots = copy whole
  for at, chore in @chores { slots[chore] = own[at] }
  slots
}
