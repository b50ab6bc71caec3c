// Chooses where in a draft one chore would do least harm.
import random { Rng }
import ./draft { Draft }
import ./ward { Chore, Slot, Span }

// A stretch that the search is trying to clear, for one room or else for the whole ward.
pub data Hush { span: Span, room: Size? }

pub fn Hush.is_broken_by(self, chore: Chore, start: Int) -> Bool {
  if not chore.span_from(start).overlaps(@span) { return false }
  room = @room else return true
  chore.heard_by.has(room)
}

// Returns none if no worker has time for the chore, which must have been lifted from the draft.
pub fn least_harmful_slot(draft: Draft, index: Size, hush: Hush, edit rng: Rng) -> Slot? {
  chore = draft.ward.chores[index]
  starts = promising_starts(draft, chore, hush, edit rng)
  var best: Slot? = none, least_harm = (true, Int.max_value(), 0, 0)
  draft.each_opening(index, (worker, opening) => {
    each_start_in(opening, chore, starts, start => {
      span = chore.span_from(start)
      main_harm = (hush.is_broken_by(chore, start), strain(draft, chore, span))
      if main_harm > (least_harm.0, least_harm.1) { return }

      harm = (main_harm.0, main_harm.1, rooms_woken(draft, chore, span), rng.below(1000))
      if harm < least_harm {
        least_harm = harm
        best = Slot { start, worker }
      }
    })
  })

  best
}

// These are the starts that just avoid a quiet stretch, and some that line up with other chores.
fn promising_starts(draft: Draft, chore: Chore, hush: Hush, edit rng: Rng) -> List<Int> {
  var starts: List<Int> = [hush.span.from - chore.minutes, hush.span.to]
  for room in chore.heard_by {
    longest = draft.quiet[room].longest
    starts.extend([longest.from - chore.minutes, longest.to])
  }

  if rng.choice(chore.heard_by) is some(room) {
    for span in draft.noise[room].spans { starts.extend([span.from, span.to - chore.minutes]) }
  }

  starts.sort()
  starts.dedup()
  starts
}

// Visits the first and last starts that fit in the opening, and those of `starts` that are between.
fn each_start_in(opening: Span, chore: Chore, starts: [Int], visit: fn(Int)) {
  last = opening.to - chore.minutes
  visit(opening.from)
  visit(last)
  for start in starts {
    if opening.from < start < last { visit(start) }
  }
}

// The fourth power makes a minute of quiet worth far more to a room that has little.
fn strain(draft: Draft, chore: Chore, span: Span) -> Int {
  chore.heard_by.sum(
    room => (draft.ward.night_minutes - draft.quiet[room].longest_with(span)).pow(4)
  )
}

// Counts the rooms for which the chore would be a new disturbance, and not part of a burst.
fn rooms_woken(draft: Draft, chore: Chore, span: Span) -> Int {
  chore.heard_by.count(room => not draft.noise[room].touches(span))
}
