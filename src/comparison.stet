// The new plan beside the old one. Neither Python nor the search is proved, so their plans are
// checked here, and the claims say that no Comparison can skip those checks.
part favoring

import ./careful_staff
import ./narrowing { Clash }
import ./old_module { OldModule, WrongAnswer }
import ./quiet
import ./rules
import ./search { Effort }
import ./ward { Slot, Span, Ward }

// `quiet` has each room's longest quiet stretch.
pub data Plan { slots: List<Slot>, quiet: List<Span> }

pub type Comparison {
  pub readonly ward: Ward,
  pub readonly old_plan: Plan?,  // This is none if the old module couldn't fit every chore in.
  pub readonly new_plan: Plan,
  pub readonly favored: Size? = none,  // This is a position in the ward's rooms.
}
  claim is_sound(@ward, @new_plan)
  claim if @old_plan is some(old_plan) { is_sound(@ward, old_plan) }

  // No room has less quiet than the worst-off room had under the old plan.
  claim if @old_plan is some(old_plan) {
    every now in @new_plan.quiet {
      any earlier in old_plan.quiet { earlier.to - earlier.from <= now.to - now.from }
    }
  }

  // A favored room is one of the ward's, and has no less quiet than it had under the old plan.
  claim if @favored is some(room) { room < @ward.rooms.size }
  claim if @favored is some(room) and @old_plan is some(old_plan) {
    @new_plan.quiet_in(room) >= old_plan.quiet_in(room)
  }

spec fn is_sound(ward: Ward, plan: Plan) -> Bool {
  rules.keeps_rules(ward, plan.slots)
    and plan.quiet.size == ward.rooms.size
    and every room in 0..plan.quiet.size {
      quiet.is_longest_quiet(ward, plan.slots, room, plan.quiet[room])
    }
}

fn Plan.checked(ward: Ward, slots: [Slot]) -> Plan? {
  claim (result is not none) == rules.keeps_rules(ward, slots)
  claim if result is some(plan) { plan.slots == slots and is_sound(ward, plan) }

  if not rules.is_valid(ward, slots) { return none }
  Plan { slots, quiet: quiet.longest_in_each_room(ward, slots) }
}

pub fn Plan.quiet_in(self, room: Size) -> Int {
  claim result == @quiet[room].to - @quiet[room].from

  @quiet[room].minutes()
}

// The longest quiet of the worst-off room.
pub fn Plan.least_quiet(self) -> Int {
  claim every stretch in @quiet { result <= stretch.minutes() }
  claim any stretch in @quiet { result == stretch.minutes() }

  (@quiet.min_by(stretch => stretch.minutes()) else panic("a ward has a room")).minutes()
}

// No plan was found that has every chore. These are the ones that the best attempt left out.
pub data NoTimetable { left_out: List<Text> }

pub NoTimetable is Shown {
  fn text(self) -> Text {
    names = @left_out.map(name => "\"{name}\"").join(", ")
    "no timetable was found with every chore in it: the best attempt had no worker free for {names}"
  }
}

pub fn Comparison.for_ward(ward: Ward, effort: Effort) -> Comparison {
  claim if succeeds { result.ward == ward and result.favored is none }

  // The old plan is Python's for this ward. Without it, the worst-off room is promised
  // nothing.
  claim if succeeds {
    any OldModule.earliest_plan(chores, workers) returned answer {
      careful_staff.is_asking_about(ward, chores)
        and workers == ward.workers
        and result.old_plan?.slots == answer
    }
  }

  // A ward that had a timetable under the old module isn't left without one.
  claim if fails NoTimetable(_) { OldModule.earliest_plan returned none }

  // Gaps are called a clash only if no timing could keep them, and a want of staff only if one
  // could.
  claim if fails Clash(_) {
    every starts: List<Int> { not narrowing.is_timing(ward, starts) }
  }

  claim if fails NoTimetable(_) {
    any starts: List<Int> { narrowing.is_timing(ward, starts) }
  }

  narrowed = narrowing.narrowed(ward)
  old_slots = careful_staff.old_plan(narrowed)
  var old_plan: Plan? = none, start: List<Slot?> = List.filled(ward.chores.size, none)
  if old_slots is some(slots) {
    old_plan = Plan.checked(ward, slots) else fail WrongAnswer.plan
    start = slots.map(slot => some(slot))
  }

  found = search.improve(narrowed, start, effort)
  if found.has(none) { fail NoTimetable { left_out: names_left_out(ward, found) } }
  Comparison.of(ward, old_plan, found.filter_map(slot => slot))
}

fn names_left_out(ward: Ward, slots: [Slot?]) -> List<Text> {
  var names = List<Text>()
  for i, slot in slots {
    if slot is none { names.push(ward.chores[i].name) }
  }

  names
}

// The old plan stays if the proposed one would leave the worst-off room with less.
fn Comparison.of(ward: Ward, old_plan: Plan?, proposed: [Slot]) -> Comparison {
  proved require if old_plan is some(plan) { is_sound(ward, plan) }
  claim result.ward == ward and result.old_plan == old_plan and result.favored is none

  new_plan =
    Plan.checked(ward, proposed) else panic("the search proposed a plan that breaks a rule")
  if old_plan is some(plan) and new_plan.least_quiet() < plan.least_quiet() {
    return Comparison { ward, old_plan, new_plan: plan }
  }

  Comparison { ward, old_plan, new_plan }
}
