// Reworks a comparison's new plan for one room, as --favor asks.
part of comparison

import ./joins { Part }
import ./placing { Favor }

// Looks for a new plan that gives the room more quiet. The worst-off room's promise still holds.
pub fn Comparison.favoring(self, room: Size, effort: Effort) -> Comparison {
  require room < @ward.rooms.size
  claim result.ward == @ward and result.old_plan == @old_plan and result.favored == room

  // The room never loses by being favored, and nothing changes for the others unless it gains.
  claim result.new_plan.quiet_in(room) > @new_plan.quiet_in(room) or result.new_plan == @new_plan

  // A chore that isn't joined to the room keeps its start and its worker.
  claim every i in 0..@ward.chores.size {
    joins.is_joined(@ward, room, :chore(i)) or result.new_plan.slots[i] == @new_plan.slots[i]
  }

  // Both plans keep the promise, so the one that's better for the room is the one to beat.
  part = Part.around(@ward, room)
  start = if @old_plan is some(plan) and plan.quiet_in(room) > @new_plan.quiet_in(room) {
    @new_plan_going_back(part, plan)
  } else {
    @new_plan
  }

  promised = @old_plan?.least_quiet() else 0
  favor = Favor { room: part.rooms.find(room) else panic("the part is around the room"), promised }
  narrowed = narrowing.narrowed(@ward) catch _ { panic("gaps that a plan keeps don't clash") }
  slots = part.slots_in(start.slots).map(slot => some(slot))
  found = search.improve(part.cut_from(narrowed), slots, effort, favor)
  proposed = @new_plan_with(part, found.filter_map(slot => slot))

  gains = proposed.least_quiet() >= promised
    and proposed.quiet_in(room) > @new_plan.quiet_in(room)
    and proposed.quiet_in(room) >= start.quiet_in(room)
  Comparison { ..self, new_plan: if gains { proposed } else { start }, favored: room }
}

// The new plan, but with those slots for the part's chores.
fn Comparison.new_plan_with(self, part: Part, slots: [Slot]) -> Plan {
  claim is_sound(@ward, result) and result.slots == part.put_into(@new_plan.slots, slots)
  claim every i in 0..@ward.chores.size {
    part.chores.has(i) or result.slots[i] == @new_plan.slots[i]
  }

  Plan.checked(@ward, part.put_into(@new_plan.slots, slots))
    else panic("the plan for a part of the ward breaks a rule")
}

// The new plan, but with the part as it is in an earlier one.
fn Comparison.new_plan_going_back(self, part: Part, earlier: Plan) -> Plan {
  proved require is_sound(@ward, earlier) and part.splits_no_room(@ward)
  claim is_sound(@ward, result)
  claim every i in 0..@ward.chores.size {
    part.chores.has(i) or result.slots[i] == @new_plan.slots[i]
  }

  claim every room, now in result.quiet {
    now.minutes()
      == if part.rooms.has(room) {
        earlier.quiet[room].minutes()
      } else {
        @new_plan.quiet[room].minutes()
      }
  }

  plan = @new_plan_with(part, part.slots_in(earlier.slots))
  prove every i in 0..@ward.chores.size {
    if part.chores.has(i) { plan.slots[i] == earlier.slots[i] }
  }

  prove every room in 0..@ward.rooms.size {
    if part.rooms.has(room) { plan.quiet[room].minutes() == earlier.quiet[room].minutes() }
  } by {
    quiet.unheard_chores_change_nothing(
      @ward,
      plan.slots,
      earlier.slots,
      room,
      plan.quiet[room],
      earlier.quiet[room],
    )
  }

  prove every room in 0..@ward.rooms.size {
    if not part.rooms.has(room) {
      plan.quiet[room].minutes() == @new_plan.quiet[room].minutes()
    }
  } by {
    quiet.unheard_chores_change_nothing(
      @ward,
      plan.slots,
      @new_plan.slots,
      room,
      plan.quiet[room],
      @new_plan.quiet[room],
    )
  }

  plan
}
