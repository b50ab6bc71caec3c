// Works out how all the chores that a room hears could make way for one long quiet.
import ./ward { Chore, Span, Ward }

// For each room, the chores that it hears.
pub fn chores_heard(ward: Ward) -> List<List<Size>> {
  var heard = List.filled(ward.rooms.size, List<Size>())
  for i, chore in ward.chores {
    for room in chore.heard_by { heard[room].push(i) }
  }

  heard
}

// The stretches that those chores' windows could leave quiet, staff aside. None could be any
// longer, and the longest comes first.
pub fn possible_silences(ward: Ward, chores: [Size]) -> List<Span> {
  var silences = List<Span>(), to = Int(ward.night_minutes)

  // Each in turn is either the last to come before the quiet, or else has to come after it.
  for i in chores.sorted_by(i => (-earliest_end(ward.chores[i]), ward.chores[i].latest_start())) {
    chore = ward.chores[i]
    if chore.latest_start() >= to { continue }
    if earliest_end(chore) < to { silences.push(Span { from: earliest_end(chore), to }) }
    to = chore.latest_start()
  }

  if to > 0 { silences.push(Span { from: 0, to }) }
  silences.sorted_by(span => -span.minutes())
}

fn earliest_end(chore: Chore) -> Int { chore.earliest_start() + chore.minutes }

// Adds the chores of every room that hears one of these.
pub fn with_neighbors(ward: Ward, heard: [List<Size>], chores: [Size]) -> List<Size> {
  var rooms = Set<Size>(), found = Set.of(chores)
  for i in chores { rooms.extend(ward.chores[i].heard_by) }
  for room in rooms { found.extend(heard[room]) }
  found.keys()
}

// Which chores go back first, on each side of a quiet stretch. Beginning with those that can go
// furthest from it packs them most tightly, but may crowd out one that can't come any nearer.
// Beginning with the nearest suits a burst that's to go right alongside the stretch.
pub type Packing = furthest_first | narrowest_first | nearest_first

// A lower rank goes back sooner. Chores with only one start come before all the others, and those
// that could go on either side come after.
pub fn Packing.rank(self, chore: Chore, quiet: Span) -> (Bool, Bool, (Int, Int)) {
  (earliest, latest) = (chore.earliest_start(), chore.latest_start())
  can_precede = earliest_end(chore) <= quiet.from
  (far, near) = if can_precede {
    (earliest, latest)
  } else {
    (-(latest + chore.minutes), -earliest_end(chore))
  }

  order = match self {
    :furthest_first => (far, near)
    :narrowest_first => (near, far)
    :nearest_first => (-far, -near)
  }

  (earliest < latest, can_precede and latest >= quiet.to, order)
}
