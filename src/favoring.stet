// Reworks a comparison's new plan for one room, as --favor asks.
part of comparison

import ./joins { Part }
import ./placing { Favor }

// Looks for a new plan that gives the room more quiet. The worst-off room's promise still holds.
pub fn Comparison.favoring(self, room: Size, effort: Effort) -> Comparison {
  require room < @ward.rooms.size
  claim result.ward == @ward and result.old_plan == @old_plan and result.favored == room

  // The room never loses by being favored, and nothing changes for the others unless it gains.
  claim result.new_plan.quiet_in(room) > @new_plan.quiet_in(room) or result.new_plan == @new_plan

  // A chore that isn't joined to the room keeps its start and its worker.
  claim every i in 0..@ward.chores.size {
    joins.is_joined(@ward, room, :chore(i)) or result.new_plan.slots[i] == @new_plan.slots[i]
  }

  part = Part.around(@ward, room)
  to_beat = @plan_to_beat(part, room)
  proposed = @search_part(part, room, to_beat, effort)
  new_plan = if @may_replace(to_beat, proposed, room) { proposed } else { to_beat }
  Comparison { ..self, new_plan, favored: room }
}

// The quiet that every room has to keep, which is what the worst-off room had under the old plan.
fn Comparison.promised(self) -> Int { @old_plan?.least_quiet() else 0 }

// The usual plan may give the room less than the old one did, and then its part of the ward goes
// back to the old plan. Either way, the promise is kept.
fn Comparison.plan_to_beat(self, part: Part, room: Size) -> Plan {
  proved require part.splits_no_room(@ward)

  if @old_plan is some(plan) and plan.quiet_in(room) > @new_plan.quiet_in(room) {
    @new_plan_going_back(part, plan)
  } else {
    @new_plan
  }
}

// Plans the part as a ward of its own, so that no other chore can move. Like the usual search, this
// one is given the narrowed windows.
fn Comparison.search_part(self, part: Part, room: Size, start: Plan, effort: Effort) -> Plan {
  narrowed = narrowing.narrowed(@ward) catch _ { panic("gaps that a plan keeps don't clash") }
  room_in_part = part.rooms.find(room) else panic("the part is around the room")
  favor = Favor { room: room_in_part, promised: @promised() }
  slots = part.slots_in(start.slots).map(slot => some(slot))
  found = search.improve(part.cut_from(narrowed), slots, effort, favor)
  @new_plan_with(part, found.filter_map(slot => slot))
}

// The search isn't proved, so its plan is taken only if it keeps each of these rules.
fn Comparison.may_replace(self, to_beat: Plan, proposed: Plan, room: Size) -> Bool {
  // No room gets less than the worst-off room had under the old plan.
  keeps_promise = proposed.least_quiet() >= @promised()

  // The usual timetable stays unless the favored room gains on it.
  beats_usual_plan = proposed.quiet_in(room) > @new_plan.quiet_in(room)

  // The favored room gets no less than under the old plan, which `to_beat` gives it at least.
  matches_old_plan = proposed.quiet_in(room) >= to_beat.quiet_in(room)
  keeps_promise and beats_usual_plan and matches_old_plan
}

// The new plan, but with those slots for the part's chores.
fn Comparison.new_plan_with(self, part: Part, slots: [Slot]) -> Plan {
  claim is_sound(@ward, result) and result.slots == part.put_into(@new_plan.slots, slots)
  claim every i in 0..@ward.chores.size {
    part.chores.has(i) or result.slots[i] == @new_plan.slots[i]
  }

  Plan.checked(@ward, part.put_into(@new_plan.slots, slots))
    else panic("the plan for a part of the ward breaks a rule")
}

// The new plan, but with the part as it is in an earlier one. The part's rooms get their earlier
// quiet back, and the others keep what they have.
fn Comparison.new_plan_going_back(self, part: Part, earlier: Plan) -> Plan {
  proved require is_sound(@ward, earlier) and part.splits_no_room(@ward)
  claim is_sound(@ward, result)
  claim every i in 0..@ward.chores.size {
    part.chores.has(i) or result.slots[i] == @new_plan.slots[i]
  }

  claim every room, now in result.quiet {
    now.minutes()
      == if part.rooms.has(room) {
        earlier.quiet[room].minutes()
      } else {
        @new_plan.quiet[room].minutes()
      }
  }

  plan = @new_plan_with(part, part.slots_in(earlier.slots))
  proof each_room_follows_one_plan(@ward, part, earlier, @new_plan, plan)
  plan
}

// This is why going back keeps the promise. Mixing two plans could leave a room with less than
// either gives it, but not if it hears chores from only one of them.
proof fn each_room_follows_one_plan(
  ward: Ward,
  part: Part,
  inside: Plan,
  outside: Plan,
  mixed: Plan,
) {
  require part.splits_no_room(ward)
  require is_sound(ward, inside), is_sound(ward, outside), is_sound(ward, mixed)
  require every i in 0..ward.chores.size {
    mixed.slots[i] == if part.chores.has(i) { inside.slots[i] } else { outside.slots[i] }
  }

  claim every room, now in mixed.quiet {
    if part.rooms.has(room) { now.minutes() == inside.quiet[room].minutes() }
  } by {
    quiet.unheard_chores_change_nothing(
      ward,
      mixed.slots,
      inside.slots,
      room,
      now,
      inside.quiet[room],
    )
  }

  claim every room, now in mixed.quiet {
    if not part.rooms.has(room) { now.minutes() == outside.quiet[room].minutes() }
  } by {
    quiet.unheard_chores_change_nothing(
      ward,
      mixed.slots,
      outside.slots,
      room,
      now,
      outside.quiet[room],
    )
  }
}
