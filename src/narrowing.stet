// Works out the starts that windows, fixed times and gaps together allow, staff aside.
import ./rules
import ./ward { Gap, Ward, minutes_per_day }

// A start for each chore, which keeps every window, fixed time and gap. The staff don't come into
// it.
pub spec fn is_timing(ward: Ward, starts: [Int]) -> Bool {
  starts.size == ward.chores.size
    and every i in 0..starts.size { rules.is_on_time(ward.chores[i], starts[i]) }
    and every gap in ward.gaps {
      rules.keeps_gap(ward, gap, starts[gap.first], starts[gap.then])
    }
}

// A gap as one of its chores sees it: `other` starts from `least` to `most` minutes after this one
// does. Those are negative if the other comes first.
pub data Tie { other: Size, least: Int, most: Int }

// Returns each chore's ties.
pub fn ties(ward: Ward) -> List<List<Tie>> {
  claim result.size == ward.chores.size
  claim every chore, own in result {
    every tie in own {
      any gap in ward.gaps {
        (chore == gap.first and tie == forward(ward, gap))
          or (chore == gap.then and tie == backward(ward, gap))
      }
    }
  }

  claim every gap in ward.gaps {
    result[gap.first].has(forward(ward, gap)) and result[gap.then].has(backward(ward, gap))
  }

  var found = List.filled(ward.chores.size, List<Tie>())
  for gap in ward.gaps {
    found[gap.first].push(forward(ward, gap))
    found[gap.then].push(backward(ward, gap))
  }

  found
}

fn forward(ward: Ward, gap: Gap) -> Tie {
  minutes = ward.chores[gap.first].minutes
  longest = gap.at_most else minutes_per_day - 1  // No night is longer.
  Tie { other: gap.then, least: minutes + gap.at_least, most: minutes + longest }
}

fn backward(ward: Ward, gap: Gap) -> Tie {
  tie = forward(ward, gap)
  Tie { other: gap.first, least: -tie.most, most: -tie.least }
}

// No timing of these chores keeps their windows, their fixed times and the gaps between them.
pub data Clash { chores: List<Text> }

pub Clash is Shown {
  fn text(self) -> Text {
    names = @chores.map(name => "\"{name}\"").join(", ")
    "no timing can keep all the windows, fixed times and gaps of {names}"
  }
}

// Why a chore can't start any earlier: it has to start at least `minutes` after `chore` does.
data Cause { chore: Size, minutes: Int }

// Returns the ward with each window narrowed to the starts that some timing gives its chore.
pub fn narrowed(ward: Ward) -> Ward {
  require ward.chores.all(chore => chore.earliest_start() <= chore.latest_start())

  // A clash is reported only if there's no timing.
  claim if fails {
    every starts: List<Int> { not is_timing(ward, starts) }
  }

  // Only the windows change, and no timing is lost.
  claim if succeeds {
    result.night_minutes == ward.night_minutes
      and result.rooms == ward.rooms
      and result.workers == ward.workers
      and result.gaps == ward.gaps
      and result.chores.size == ward.chores.size
      and every i, chore in result.chores { chore.is_narrowed_from(ward.chores[i]) }
      and every starts: List<Int> {
        if is_timing(ward, starts) { is_timing(result, starts) }
      }
  }

  claim if succeeds and ward.gaps.is_empty() { result.chores == ward.chores }

  // No window could be narrower, since a timing starts every chore at its earliest, and another at
  // its latest.
  claim if succeeds {
    is_timing(ward, result.chores.map(chore => chore.earliest_start()))
      and is_timing(ward, result.chores.map(chore => chore.latest_start()))
  }

  (earliest, latest) = start_limits(ward)
  chores = List.filled_by(ward.chores.size, i => ward.chores[i].narrowed(earliest[i], latest[i]))
  Ward { ..ward, chores }
}

spec fn bound_all_timings(ward: Ward, earliest: [Int], latest: [Int]) -> Bool {
  earliest.size == ward.chores.size
    and latest.size == ward.chores.size
    and every starts: List<Int> {
      if is_timing(ward, starts) {
        every i in 0..starts.size { earliest[i] <= starts[i] <= latest[i] }
      }
    }
}

spec fn is_settled(earliest: [Int], latest: [Int], chore: Int, tie: Tie) -> Bool {
  earliest[chore] + tie.least <= earliest[tie.other]
    and latest[chore] + tie.most >= latest[tie.other]
}

// Returns each chore's earliest start in any timing, and its latest.
fn start_limits(ward: Ward) -> (List<Int>, List<Int>) {
  proved require ward.chores.all(chore => chore.earliest_start() <= chore.latest_start())
  claim if fails {
    every starts: List<Int> { not is_timing(ward, starts) }
  }

  claim if succeeds { bound_all_timings(ward, result.0, result.1) }
  claim if succeeds { is_timing(ward, result.0) }
  claim if succeeds { is_timing(ward, result.1) }

  all_ties = ties(ward)
  var earliest = ward.chores.map(chore => chore.earliest_start())
  var latest = ward.chores.map(chore => chore.latest_start())
  var causes: List<Cause?> = List.filled(ward.chores.size, none)

  // A chore is looked at again only when it has lost a start, so at most once for each minute.
  var pending = Deque<Size>()
  for chore in 0..ward.chores.size { pending.push_back(chore) }
  while pending.pop_front() is some(chore) {
    invariant bound_all_timings(ward, earliest, latest)
    invariant every i, original in ward.chores {
      original.earliest_start() <= earliest[i] <= original.latest_start()
        and latest[i] <= original.latest_start()
    }

    invariant every i in 0..ward.chores.size {
      pending.items().has(i) or every tie in all_ties[i] { is_settled(earliest, latest, i, tie) }
    }

    for at, tie in all_ties[chore] {
      invariant bound_all_timings(ward, earliest, latest)
      invariant every i, original in ward.chores {
        original.earliest_start() <= earliest[i] <= original.latest_start()
          and latest[i] <= original.latest_start()
      }

      invariant every i in 0..ward.chores.size {
        pending.items().has(i) or every k, seen in all_ties[i] {
          (i == chore and k >= at) or is_settled(earliest, latest, i, seen)
        }
      }

      from = earliest[chore] + tie.least
      to = latest[chore] + tie.most
      if from <= earliest[tie.other] and to >= latest[tie.other] { continue }

      if from > earliest[tie.other] { causes[tie.other] = Cause { chore, minutes: tie.least } }
      if from > ward.chores[tie.other].latest_start() { fail trace_clash(ward, causes, tie.other) }
      earliest[tie.other] = max(earliest[tie.other], from)
      latest[tie.other] = min(latest[tie.other], to)
      pending.push_back(tie.other)
    }
  }

  (earliest, latest)
}

// Follows the causes back from a chore that was pushed out of its window, until they form a loop
// or reach a chore that can't start early enough. A chore that only waits for a loop isn't in it.
fn trace_clash(ward: Ward, causes: [Cause?], pushed_out: Size) -> Clash {
  var chain: List<Size> = [pushed_out]
  var chore = pushed_out, deadline = ward.chores[pushed_out].latest_start()
  while ward.chores[chore].earliest_start() <= deadline {
    cause = causes[chore] else panic("a chore that starts later than it has to has a cause")
    if chain.find(cause.chore) is some(loop_start) {
      chain.remove_range(0, loop_start)
      break
    }

    chore = cause.chore
    deadline -= cause.minutes
    chain.push(chore)
  }

  Clash { chores: chain.sorted().map(i => ward.chores[i].name) }
}
