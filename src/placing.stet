// Chooses where in a draft each lifted chore would do least harm.
import random { Rng }
import ./draft { Draft }
import ./leeway { Group, Leeway, Run }
import ./ward { Chore, Slot, Span, Ward, minutes_per_day }

// A room that's to get all the quiet it can, so long as every room keeps `promised` minutes.
pub data Favor { room: Size, promised: Int }

pub fn Favor.shortfall(self, quiet_minutes: Int) -> Int { max(@promised - quiet_minutes, 0) }

// A stretch that the search is trying to clear, for one room or else for the whole ward. The chores
// that make way for it also heed the favor, if it has one. A whole burst needs a packing, since its
// first chores can't tell how much room the rest will take. A few chores need none.
pub data Hush { span: Span, room: Size?, favor: Favor?, packing: Packing? = none }

// Where a burst goes on each side of a hush, and which of its chores go back first.
pub type Packing =
  // Far off, beginning with the chores that can go furthest. This packs them most tightly, but may
  // crowd out one that can't come any nearer.
  | furthest_first
  // Far off, beginning with the chores that can come least near.
  | narrowest_first
  // Right alongside the hush, beginning with the chores that can go least far.
  | alongside

// A lower turn goes back sooner. The fields count in this order.
data Turn { can_move: Bool, can_take_either_side: Bool, by_packing: (Int, Int) }

Turn is Ordered

// Sorts a burst's chores into the order in which they're to go back.
pub fn Packing.sort(self, edit chores: List<Size>, ward: Ward, quiet: Span) {
  chores.sort_by(i => @turn(ward.chores[i], quiet))
}

fn Packing.turn(self, chore: Chore, quiet: Span) -> Turn {
  (earliest, latest) = (chore.earliest_start(), chore.latest_start())
  can_precede = chore.earliest_end() <= quiet.from

  // These are the two ends of its window. On either side of the quiet, a lower one is further off.
  (far, near) = if can_precede {
    (earliest, latest)
  } else {
    (-(latest + chore.minutes), -chore.earliest_end())
  }

  Turn {
    can_move: earliest < latest,
    can_take_either_side: can_precede and latest >= quiet.to,
    by_packing: match self {
      :furthest_first => (far, near)
      :narrowest_first => (near, far)
      :alongside => (-far, -near)
    },
  }
}

// How well a start suits a hush. Lower is better for both fields.
data Fit {
  harm: Int,
  nearness: Int? = none,  // This settles a tie, for a burst that's to go far off.
}

fn Hush.fit(self, chore: Chore, span: Span) -> Fit {
  // How far the span reaches in from the nearer end. It isn't positive if the span stays clear.
  depth = min(span.to - @span.from, @span.to - span.from)
  fit = match @packing {
    none => Fit { harm: if depth > 0 { 1 } else { 0 } }
    some(:furthest_first | :narrowest_first) => Fit { harm: max(depth, 0), nearness: depth }
    some(:alongside) => Fit { harm: if depth > 0 { minutes_per_day + depth } else { -depth } }
  }

  if @applies_to(chore) { fit } else { Fit { ..fit, harm: 0 } }
}

pub fn Hush.is_broken_by(self, chore: Chore, start: Int) -> Bool {
  chore.span_from(start).overlaps(@span) and @applies_to(chore)
}

fn Hush.span_for(self, chore: Chore) -> Span? {
  if @applies_to(chore) { @span } else { none }
}

fn Hush.applies_to(self, chore: Chore) -> Bool {
  room = @room else return true
  chore.heard_by.has(room)
}

// Lifts the chores and puts them back in that order, except that those which are tied go back one
// after another. A chore that no worker has time for stays out.
pub fn rearrange(edit draft: Draft, chores: [Size], hush: Hush, edit rng: Rng) {
  groups = tied_groups(draft, chores, edit rng)
  for chore in chores { draft.lift(chore) }
  for chore in chores {
    if draft.ties[chore].is_empty() {
      put_back_alone(edit draft, chore, hush, edit rng)
    } else if groups.get(chore) is some(group) {
      put_back_together(edit draft, group, hush, edit rng)
    }
  }
}

// Returns each group of tied chores under the one of them that comes first. Some groups keep their
// present shape, since the staff are known to manage it, and it may be hard to find again.
fn tied_groups(draft: Draft, chores: [Size], edit rng: Rng) -> Map<Size, Group> {
  var groups = Map<Size, Group>()
  var waiting = Set.of(chores.filter(chore => not draft.ties[chore].is_empty()))
  for chore in chores {
    if not waiting.swap_remove(chore) { continue }
    var members: List<Size> = [chore], done = 0
    while done < members.size {
      for tie in draft.ties[members[done]] {
        if waiting.swap_remove(tie.other) { members.push(tie.other) }
      }

      done += 1
    }

    if rng.chance(0.5) { rng.shuffle(edit members) }
    starts = members.filter_map(member => draft.slots[member].map(slot => Int(slot.start)))
    groups[chore] = if starts.size == members.size and rng.chance(0.3) {
      Group.rigid(members, starts)
    } else {
      Group.flexible(draft, members)
    }
  }

  groups
}

// If it can, the whole group stays out of the hush. Once it's stuck, the rest go back one by one.
fn put_back_together(edit draft: Draft, group: Group, hush: Hush, edit rng: Rng) {
  avoiding_hush = Leeway.of(draft, group, chore => hush.span_for(chore))
  var found = avoiding_hush else Leeway.of(draft, group, _ => none)

  // When the chores compete for workers, the start that suits them all may look good to none.
  // So one is sometimes tried at random, though not in a burst that's being packed.
  if hush.packing is none
      and edit found is some(leeway)
      and rng.chance(0.1)
      and rng.choice(leeway.starts[0]) is some(run) {
    if not leeway.settle(group, 0, rng.between(run.first, run.last)) { found = none }
  }

  for member, chore in group.chores {
    if edit found is some(leeway)
        and least_harmful_slot(draft, chore, leeway.starts[member], hush, edit rng) is some(slot) {
      draft.place(chore, slot)
      if not leeway.settle(group, member, slot.start) { found = none }
    } else {
      found = none
      put_back_alone(edit draft, chore, hush, edit rng)
    }
  }
}

fn put_back_alone(edit draft: Draft, chore: Size, hush: Hush, edit rng: Rng) {
  any_time = [Run { first: 0, last: draft.ward.night_minutes }]
  draft.place(chore, least_harmful_slot(draft, chore, any_time, hush, edit rng) else return)
}

// What it would cost to start a chore at some time. The lower harm is the better start. The fields
// count in this order, here and in MainHarm.
data Harm {
  main: MainHarm,
  scatter: Int,  // The rooms that it would wake, unless the hush's fit settles the tie.
  luck: Int,
}

data MainHarm { to_hush: Int, to_favor: Int, strain: Int }

Harm is Ordered
MainHarm is Ordered

// Returns none if no worker has time for the chore at an allowed start. It must have been lifted.
fn least_harmful_slot(
  draft: Draft,
  index: Size,
  allowed: [Run],
  hush: Hush,
  edit rng: Rng,
) -> Slot? {
  chore = draft.ward.chores[index]
  starts = promising_starts(draft, chore, hush, edit rng)
  var best: Slot? = none, least: Harm? = none
  draft.each_opening(index, (worker, opening) => {
    each_start_in(opening, chore, allowed, starts, start => {
      span = chore.span_from(start)
      fit = hush.fit(chore, span)
      main = MainHarm {
        to_hush: fit.harm,
        to_favor: hush.favor?.harm(draft, chore, span) else 0,
        strain: strain(draft, chore, span),
      }

      // Most starts lose here, which saves working out the rest.
      if least is some(rival) and main > rival.main { return }

      scatter = fit.nearness else rooms_woken(draft, chore, span)
      harm = Harm { main, scatter, luck: rng.below(1000) }
      if least is some(rival) and harm >= rival { return }

      least = harm
      best = Slot { start, worker }
    })
  })

  best
}

// These are the starts that just avoid a quiet stretch or leave just what's promised of it, and
// some that line up with other chores.
fn promising_starts(draft: Draft, chore: Chore, hush: Hush, edit rng: Rng) -> List<Int> {
  var starts: List<Int> = [hush.span.from - chore.minutes, hush.span.to]
  for room in chore.heard_by {
    longest = draft.quiet[room].longest
    starts.extend([longest.from - chore.minutes, longest.to])
    if hush.favor is some(favor) {
      starts.extend([longest.from + favor.promised, longest.to - favor.promised - chore.minutes])
    }
  }

  if rng.choice(chore.heard_by) is some(room) {
    for span in draft.noise[room].spans { starts.extend([span.from, span.to - chore.minutes]) }
  }

  starts.sort()
  starts.dedup()
  starts
}

// Visits the first and last starts of each allowed run that fit in the opening, and those of
// `starts` that are between.
fn each_start_in(opening: Span, chore: Chore, allowed: [Run], starts: [Int], visit: fn(Int)) {
  for run in allowed {
    first = max(run.first, opening.from)
    last = min(run.last, opening.to - chore.minutes)
    if first > last { continue }

    visit(first)
    visit(last)
    for start in starts {
      if start >= last { break }  // They're in order.
      if first < start { visit(start) }
    }
  }
}

// What the favored room would lose. A minute short of the promise counts for more than a night of
// that.
fn Favor.harm(self, draft: Draft, chore: Chore, span: Span) -> Int {
  short = chore.heard_by.sum(room => @shortfall(draft.quiet[room].longest_with(span)))
  favored = draft.quiet[@room]
  lost = if chore.heard_by.has(@room) {
    favored.longest.minutes() - favored.longest_with(span)
  } else {
    0
  }

  short * minutes_per_day + lost
}

// The fourth power makes a minute of quiet worth far more to a room that has little.
fn strain(draft: Draft, chore: Chore, span: Span) -> Int {
  chore.heard_by.sum(
    room => (draft.ward.night_minutes - draft.quiet[room].longest_with(span)).pow(4)
  )
}

// Counts the rooms for which the chore would be a new disturbance, and not part of a burst.
fn rooms_woken(draft: Draft, chore: Chore, span: Span) -> Int {
  chore.heard_by.count(room => not draft.noise[room].touches(span))
}
