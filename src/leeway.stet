// Looks ahead for lifted chores that are tied to one another, so that the first to be put back
// leaves the others a time and a worker.
import ./draft { Draft }
import ./narrowing { Tie }
import ./ward { Chore, Span }

// Chores that go back together. Each has a list of ties, whose `other` is a position in `chores`.
pub data Group { chores: List<Size>, ties: List<List<Tie>> }

// The chores may take any shape that their gaps allow.
pub fn Group.flexible(draft: Draft, chores: [Size]) -> Group {
  var members = Map<Size, Size>()
  for member, chore in chores { members[chore] = member }
  ties = chores.map(chore => {
    draft.ties[chore].filter_map(tie => Tie { ..tie, other: try members.get(tie.other) })
  })

  Group { chores, ties }
}

// The chores stay just as far apart as those starts are.
pub fn Group.rigid(chores: [Size], starts: [Int]) -> Group {
  var ties = List.filled(chores.size, List<Tie>())
  for other in 1..chores.size {
    apart = starts[other] - starts[0]
    ties[0].push(Tie { other, least: apart, most: apart })
    ties[other].push(Tie { other: 0, least: -apart, most: -apart })
  }

  Group { chores, ties }
}

// Each minute from `first` to `last` is a possible start.
pub data Run { first: Int, last: Int }

// The starts that are left to each member of a group. Its runs are in order, and don't touch.
pub type Leeway { pub readonly starts: List<List<Run>> }

// Keeps the starts at which a worker is free, and from which each tied chore can reach one of its
// own. `avoided` gives a stretch that a chore has to stay out of. This overlooks that two chores of
// the group may need the same worker, so it's only for choosing what to try.
pub fn Leeway.of(draft: Draft, group: Group, avoided: fn(Chore) -> Span?) -> Leeway? {
  var leeway = Leeway { starts: [] }
  for index in group.chores {
    chore = draft.ward.chores[index]
    var runs = List<Run>()
    draft.each_opening(index, (_, opening) => {
      runs.push(Run { first: opening.from, last: opening.to - chore.minutes })
    })

    runs = widened(runs.sorted_by(run => run.first), 0, 0)
    if avoided(chore) is some(span) {
      before = Run { first: 0, last: span.from - chore.minutes }
      runs = common(runs, [before, Run { first: span.to, last: draft.ward.night_minutes }])
    }

    if runs.is_empty() { return none }
    leeway.starts.push(runs)
  }

  if leeway.spread(group, List.filled_by(group.chores.size, member => member)) {
    leeway
  } else {
    none
  }
}

// Records the start that a member was given. Returns false if that leaves another with none.
pub fn Leeway.settle(edit self, group: Group, member: Size, start: Int) -> Bool {
  @starts[member] = [Run { first: start, last: start }]
  @spread(group, [member])
}

// Passes a loss of starts along the ties. Returns false as soon as a member has none left.
fn Leeway.spread(edit self, group: Group, changed: [Size]) -> Bool {
  var pending = Set.of(changed)
  while not pending.is_empty() {
    for member in replace(edit pending, Set()) {
      for tie in group.ties[member] {
        left = common(@starts[tie.other], widened(@starts[member], tie.least, tie.most))
        if left == @starts[tie.other] { continue }
        if left.is_empty() { return false }
        @starts[tie.other] = left
        pending.add(tie.other)
      }
    }
  }

  true
}

// The minutes that are from `least` to `most` after one in the runs, which are in order.
fn widened(runs: [Run], least: Int, most: Int) -> List<Run> {
  var joined = List<Run>()
  for run in runs {
    if edit joined.last() is some(previous) and run.first + least <= previous.last + 1 {
      previous.last = max(previous.last, run.last + most)
    } else {
      joined.push(Run { first: run.first + least, last: run.last + most })
    }
  }

  joined
}

// The minutes that are in both.
fn common(a: [Run], b: [Run]) -> List<Run> {
  var both = List<Run>(), i = 0, j = 0
  while i < a.size and j < b.size {
    first = max(a[i].first, b[j].first)
    last = min(a[i].last, b[j].last)
    if first <= last { both.push(Run { first, last }) }
    if a[i].last < b[j].last { i += 1 } else { j += 1 }
  }

  both
}
