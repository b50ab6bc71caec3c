// Which chores have anything to do with a room.
import ./ward { Ward }

// Each is a position in one of the ward's lists.
pub type Thing = room(Size) | worker(Size) | chore(Size)

// A chore is linked to the rooms that hear it, to the workers with the skill for it, and to the
// chores that share its gaps. No such link leads into or out of these things.
pub spec fn stand_apart(ward: Ward, things: Set<Thing>) -> Bool {
  every i, chore in ward.chores {
    every room in chore.heard_by { things.has(:room(room)) == things.has(:chore(i)) }
      and every w, worker in ward.workers {
        if worker.has_skill_for(chore) { things.has(:worker(w)) == things.has(:chore(i)) }
      }
  }
    and every gap in ward.gaps { things.has(:chore(gap.first)) == things.has(:chore(gap.then)) }
}

// A chain of links joins the chore to the room, so there's no way to set one apart from the other.
pub spec fn is_joined(ward: Ward, room: Size, chore: Size) -> Bool {
  every things: Set<Thing> {
    if stand_apart(ward, things) and things.has(:room(room)) { things.has(:chore(chore)) }
  }
}
