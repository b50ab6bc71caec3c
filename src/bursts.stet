// Works out how all the chores that a room hears could make way for one long quiet.
import ./ward { Span, Ward }

// For each room, the chores that it hears.
pub fn chores_heard(ward: Ward) -> List<List<Size>> {
  var heard = List.filled(ward.rooms.size, List<Size>())
  for i, chore in ward.chores {
    for room in chore.heard_by { heard[room].push(i) }
  }

  heard
}

// The stretches that those chores' windows could leave quiet, staff aside. None could be any
// longer, and the longest comes first.
pub fn possible_silences(ward: Ward, chores: [Size]) -> List<Span> {
  var silences = List<Span>(), to = Int(ward.night_minutes)

  // Each in turn is either the last to come before the quiet, or else has to come after it.
  for i in chores.sorted_by(i => (-ward.chores[i].earliest_end(), ward.chores[i].latest_start())) {
    chore = ward.chores[i]
    if chore.latest_start() >= to { continue }
    if chore.earliest_end() < to { silences.push(Span { from: chore.earliest_end(), to }) }
    to = chore.latest_start()
  }

  if to > 0 { silences.push(Span { from: 0, to }) }
  silences.sorted_by(span => -span.minutes())
}

// Adds the chores of every room that hears one of these.
pub fn with_neighbors(ward: Ward, heard: [List<Size>], chores: [Size]) -> List<Size> {
  var rooms = Set<Size>(), found = Set.of(chores)
  for i in chores { rooms.extend(ward.chores[i].heard_by) }
  for room in rooms { found.extend(heard[room]) }
  found.keys()
}
