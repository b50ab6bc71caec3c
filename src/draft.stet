// A plan that's being worked on. Chores can be lifted out of it and put back elsewhere.
import ./diary { Diary, FreeTime }
import ./narrowing { Tie }
import ./ward { Slot, Span, Ward }

pub type Draft {
  pub readonly ward: read Ward,
  pub readonly ties: List<List<Tie>>,  // One list for each chore.
  pub readonly slots: List<Slot?>,
  pub readonly busy: List<Diary>,      // One for each worker.
  pub readonly noise: List<Diary>,     // One for each room.
  pub readonly quiet: List<FreeTime>,  // What each room's noise leaves free.
}

pub fn Draft.new(ward: Ward, slots: [Slot?]) -> Draft {
  claim result.slots == slots

  empty = Diary.new(ward.night_minutes)
  var draft = Draft {
    ward,
    ties: narrowing.ties(ward),
    slots: List.filled(slots.size, none),
    busy: List.filled(ward.workers.size, empty),
    noise: List.filled(ward.rooms.size, empty),
    quiet: List.filled(ward.rooms.size, empty.free_time()),
  }

  for i, worker in ward.workers {
    for span in worker.away { _ = draft.busy[i].add(span) }
  }

  for chore, slot in slots {
    if slot is some(chosen) { draft.place(chore, chosen) }
  }

  draft
}

pub fn Draft.place(edit self, chore: Size, slot: Slot) {
  require @slots[chore] is none

  span = @ward.chores[chore].span_from(slot.start)
  @slots[chore] = slot
  _ = @busy[slot.worker].add(span)
  for room in @ward.chores[chore].heard_by {
    if @noise[room].add(span) { @quiet[room] = @noise[room].free_time() }
  }
}

// Takes the chore out of the plan, if it's in it.
pub fn Draft.lift(edit self, chore: Size) {
  slot = @slots[chore].take() else return
  span = @ward.chores[chore].span_from(slot.start)
  _ = @busy[slot.worker].remove(span)
  for room in @ward.chores[chore].heard_by {
    if @noise[room].remove(span) { @quiet[room] = @noise[room].free_time() }
  }
}

// Visits each stretch of the chore's window in which a worker with the skill has time to do it,
// and which keeps its gaps to the chores that are in the plan.
pub fn Draft.each_opening(self, chore: Size, visit: fn(Size, Span)) {
  wanted = @ward.chores[chore]
  var earliest = wanted.earliest_start(), latest = wanted.latest_start()
  for tie in @ties[chore] {
    other = @slots[tie.other] else continue
    earliest = max(earliest, other.start - tie.most)
    latest = min(latest, other.start - tie.least)
  }

  for i, worker in @ward.workers {
    if not worker.has_skill_for(wanted) { continue }
    @busy[i].each_free_stretch(free => {
      from = max(free.from, earliest)
      to = min(free.to, latest + wanted.minutes)
      if to - from >= wanted.minutes { visit(i, Span { from, to }) }
    })
  }
}
