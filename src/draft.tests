import random
import ./quiet
import ./rules
import ./sample_wards { cramped, random_ward, tied_ward, tiny }

test "lifting chores and putting them in openings keeps the rules and the rooms' quiet" (
  seed: Int,
) {
  shape = each(tiny, cramped)
  ward = each(random_ward(seed, shape), tied_ward(seed, shape))
  var rng = random.new(seed), draft = Draft.new(ward, List.filled(ward.chores.size, none))
  for _ in 0..20 {
    chore = rng.below(ward.chores.size)
    draft.lift(chore)
    var choices = List<Slot>()
    draft.each_opening(chore, (worker, opening) => {
      for start in opening.from..=opening.to - ward.chores[chore].minutes {
        choices.push(Slot { start, worker })
      }
    })

    if rng.choice(choices) is some(slot) { draft.place(chore, slot) }

    slots = draft.slots.filter_map(slot => slot)
    if slots.size < ward.chores.size { continue }
    expect rules.is_valid(ward, slots)
    expect draft.quiet.map(free => free.longest) == quiet.longest_in_each_room(ward, slots)
  }
}
