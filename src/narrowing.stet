// Works out the starts that windows, fixed times and gaps together allow, staff aside.
import ./ward { Ward, minutes_per_day }

// A gap as one of its chores sees it: `other` starts from `least` to `most` minutes after this one
// does. Those are negative if the other comes first.
pub data Tie { other: Size, least: Int, most: Int }

// Returns each chore's ties.
pub fn ties(ward: Ward) -> List<List<Tie>> {
  var found = List.filled(ward.chores.size, List<Tie>())
  for gap in ward.gaps {
    minutes = ward.chores[gap.first].minutes
    least = minutes + gap.at_least
    most = minutes + (gap.at_most else minutes_per_day - 1)  // No night is longer.
    found[gap.first].push(Tie { other: gap.then, least, most })
    found[gap.then].push(Tie { other: gap.first, least: -most, most: -least })
  }

  found
}

// No timing of these chores keeps their windows, their fixed times and the gaps between them.
pub data Clash { chores: List<Text> }

pub Clash is Shown {
  fn text(self) -> Text {
    names = @chores.map(name => "\"{name}\"").join(", ")
    "no timing can keep all the windows, fixed times and gaps of {names}"
  }
}

// Why a chore can't start any earlier: it has to start at least `minutes` after `chore` does.
data Cause { chore: Size, minutes: Int }

// Returns the ward with each window narrowed to the starts that some timing gives its chore.
pub fn narrowed(ward: Ward) -> Ward {
  require ward.chores.all(chore => chore.earliest_start() <= chore.latest_start())

  all_ties = ties(ward)
  var earliest = ward.chores.map(chore => chore.earliest_start())
  var latest = ward.chores.map(chore => chore.latest_start())
  var causes: List<Cause?> = List.filled(ward.chores.size, none)

  // A chore is looked at again only when it has lost a start, so at most once for each minute.
  var pending = Deque<Size>()
  for chore in 0..ward.chores.size { pending.push_back(chore) }
  while pending.pop_front() is some(chore) {
    for tie in all_ties[chore] {
      from = earliest[chore] + tie.least
      to = latest[chore] + tie.most
      if from <= earliest[tie.other] and to >= latest[tie.other] { continue }

      if from > earliest[tie.other] { causes[tie.other] = Cause { chore, minutes: tie.least } }
      if from > ward.chores[tie.other].latest_start() { fail trace_clash(ward, causes, tie.other) }
      earliest[tie.other] = max(earliest[tie.other], from)
      latest[tie.other] = min(latest[tie.other], to)
      pending.push_back(tie.other)
    }
  }

  chores = List.filled_by(ward.chores.size, i => ward.chores[i].narrowed(earliest[i], latest[i]))
  Ward { ..ward, chores }
}

// Follows the causes back from a chore that was pushed out of its window, until they form a loop
// or reach a chore that can't start early enough. A chore that only waits for a loop isn't in it.
fn trace_clash(ward: Ward, causes: [Cause?], pushed_out: Size) -> Clash {
  var chain: List<Size> = [pushed_out]
  var chore = pushed_out, deadline = ward.chores[pushed_out].latest_start()
  while ward.chores[chore].earliest_start() <= deadline {
    cause = causes[chore] else panic("a chore that starts later than it has to has a cause")
    if chain.find(cause.chore) is some(loop_start) {
      chain.remove_range(0, loop_start)
      break
    }

    chore = cause.chore
    deadline -= cause.minutes
    chain.push(chore)
  }

  Clash { chores: chain.sorted().map(i => ward.chores[i].name) }
}
