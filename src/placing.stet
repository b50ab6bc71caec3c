// Chooses where in a draft each lifted chore would do least harm.
import random { Rng }
import ./draft { Draft }
import ./leeway { Group, Leeway, Run }
import ./ward { Chore, Slot, Span, minutes_per_day }

// A room that's to get all the quiet it can, so long as every room keeps `promised` minutes.
pub data Favor { room: Size, promised: Int }

pub fn Favor.shortfall(self, quiet_minutes: Int) -> Int { max(@promised - quiet_minutes, 0) }

// A stretch that the search is trying to clear, for one room or else for the whole ward. The chores
// that make way for it also heed the favor, if it has one.
pub data Hush { span: Span, room: Size?, favor: Favor?, aim: Aim = :anywhere }

// Where those chores go. A whole burst needs one of the last two, since its first chores can't tell
// how much room the rest will take.
pub type Aim =
  | anywhere   // outside the stretch if they can, and otherwise with no regard to it
  | far_off    // as far from it as the rooms' quiet allows
  | alongside  // just outside it

pub fn Hush.is_broken_by(self, chore: Chore, start: Int) -> Bool {
  chore.span_from(start).overlaps(@span) and @applies_to(chore)
}

fn Hush.harm(self, chore: Chore, start: Int) -> Int {
  if not @applies_to(chore) { return 0 }
  depth = @depth(chore.span_from(start))
  match @aim {
    :anywhere => if depth > 0 { 1 } else { 0 }
    :far_off => max(depth, 0)
    :alongside => if depth > 0 { minutes_per_day + depth } else { -depth }
  }
}

// How far the span reaches in from the nearer end. It isn't positive if the span stays clear.
fn Hush.depth(self, span: Span) -> Int { min(span.to - @span.from, @span.to - span.from) }

fn Hush.span_for(self, chore: Chore) -> Span? {
  if @applies_to(chore) { @span } else { none }
}

fn Hush.applies_to(self, chore: Chore) -> Bool {
  room = @room else return true
  chore.heard_by.has(room)
}

// Lifts the chores and puts them back in that order, except that those which are tied go back one
// after another. A chore that no worker has time for stays out.
pub fn rearrange(edit draft: Draft, chores: [Size], hush: Hush, edit rng: Rng) {
  groups = tied_groups(draft, chores, edit rng)
  for chore in chores { draft.lift(chore) }
  for chore in chores {
    if draft.ties[chore].is_empty() {
      put_back_alone(edit draft, chore, hush, edit rng)
    } else if groups.get(chore) is some(group) {
      put_back_together(edit draft, group, hush, edit rng)
    }
  }
}

// Returns each group of tied chores under the one of them that comes first. Some groups keep their
// present shape, since the staff are known to manage it, and it may be hard to find again.
fn tied_groups(draft: Draft, chores: [Size], edit rng: Rng) -> Map<Size, Group> {
  var groups = Map<Size, Group>()
  var waiting = Set.of(chores.filter(chore => not draft.ties[chore].is_empty()))
  for chore in chores {
    if not waiting.swap_remove(chore) { continue }
    var members: List<Size> = [chore], done = 0
    while done < members.size {
      for tie in draft.ties[members[done]] {
        if waiting.swap_remove(tie.other) { members.push(tie.other) }
      }

      done += 1
    }

    if rng.chance(0.5) { rng.shuffle(edit members) }
    starts = members.filter_map(member => draft.slots[member].map(slot => Int(slot.start)))
    groups[chore] = if starts.size == members.size and rng.chance(0.3) {
      Group.rigid(members, starts)
    } else {
      Group.flexible(draft, members)
    }
  }

  groups
}

// If it can, the whole group stays out of the hush. Once it's stuck, the rest go back one by one.
fn put_back_together(edit draft: Draft, group: Group, hush: Hush, edit rng: Rng) {
  avoiding_hush = Leeway.of(draft, group, chore => hush.span_for(chore))
  var found = avoiding_hush else Leeway.of(draft, group, _ => none)

  // When the chores compete for workers, the start that suits them all may look good to none.
  if hush.aim is :anywhere
      and edit found is some(leeway)
      and rng.chance(0.1)
      and rng.choice(leeway.starts[0]) is some(run) {
    if not leeway.settle(group, 0, rng.between(run.first, run.last)) { found = none }
  }

  for member, chore in group.chores {
    if edit found is some(leeway)
        and least_harmful_slot(draft, chore, leeway.starts[member], hush, edit rng) is some(slot) {
      draft.place(chore, slot)
      if not leeway.settle(group, member, slot.start) { found = none }
    } else {
      found = none
      put_back_alone(edit draft, chore, hush, edit rng)
    }
  }
}

fn put_back_alone(edit draft: Draft, chore: Size, hush: Hush, edit rng: Rng) {
  any_time = [Run { first: 0, last: draft.ward.night_minutes }]
  draft.place(chore, least_harmful_slot(draft, chore, any_time, hush, edit rng) else return)
}

// Returns none if no worker has time for the chore at an allowed start. It must have been lifted.
fn least_harmful_slot(
  draft: Draft,
  index: Size,
  allowed: [Run],
  hush: Hush,
  edit rng: Rng,
) -> Slot? {
  chore = draft.ward.chores[index]
  starts = promising_starts(draft, chore, hush, edit rng)
  var best: Slot? = none, least_harm = (Int.max_value(), Int.max_value(), 0, 0, 0)
  draft.each_opening(index, (worker, opening) => {
    each_start_in(opening, chore, allowed, starts, start => {
      span = chore.span_from(start)
      to_favor = hush.favor?.harm(draft, chore, span) else 0
      main_harm = (hush.harm(chore, start), to_favor, strain(draft, chore, span))
      if main_harm > (least_harm.0, least_harm.1, least_harm.2) { return }

      lesser = if hush.aim is :far_off { hush.depth(span) } else { rooms_woken(draft, chore, span) }
      harm = (main_harm.0, to_favor, main_harm.2, lesser, rng.below(1000))
      if harm < least_harm {
        least_harm = harm
        best = Slot { start, worker }
      }
    })
  })

  best
}

// These are the starts that just avoid a quiet stretch or leave just what's promised of it, and
// some that line up with other chores.
fn promising_starts(draft: Draft, chore: Chore, hush: Hush, edit rng: Rng) -> List<Int> {
  var starts: List<Int> = [hush.span.from - chore.minutes, hush.span.to]
  for room in chore.heard_by {
    longest = draft.quiet[room].longest
    starts.extend([longest.from - chore.minutes, longest.to])
    if hush.favor is some(favor) {
      starts.extend([longest.from + favor.promised, longest.to - favor.promised - chore.minutes])
    }
  }

  if rng.choice(chore.heard_by) is some(room) {
    for span in draft.noise[room].spans { starts.extend([span.from, span.to - chore.minutes]) }
  }

  starts.sort()
  starts.dedup()
  starts
}

// Visits the first and last starts of each allowed run that fit in the opening, and those of
// `starts` that are between.
fn each_start_in(opening: Span, chore: Chore, allowed: [Run], starts: [Int], visit: fn(Int)) {
  for run in allowed {
    first = max(run.first, opening.from)
    last = min(run.last, opening.to - chore.minutes)
    if first > last { continue }

    visit(first)
    visit(last)
    for start in starts {
      if start >= last { break }  // They're in order.
      if first < start { visit(start) }
    }
  }
}

// What the favored room would lose. A minute short of the promise counts for more than a night of
// that.
fn Favor.harm(self, draft: Draft, chore: Chore, span: Span) -> Int {
  short = chore.heard_by.sum(room => @shortfall(draft.quiet[room].longest_with(span)))
  favored = draft.quiet[@room]
  lost = if chore.heard_by.has(@room) {
    favored.longest.minutes() - favored.longest_with(span)
  } else {
    0
  }

  short * minutes_per_day + lost
}

// The fourth power makes a minute of quiet worth far more to a room that has little.
fn strain(draft: Draft, chore: Chore, span: Span) -> Int {
  chore.heard_by.sum(
    room => (draft.ward.night_minutes - draft.quiet[room].longest_with(span)).pow(4)
  )
}

// Counts the rooms for which the chore would be a new disturbance, and not part of a burst.
fn rooms_woken(draft: Draft, chore: Chore, span: Span) -> Int {
  chore.heard_by.count(room => not draft.noise[room].touches(span))
}
