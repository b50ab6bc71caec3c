// Puts a plan's chores in the order in which they start, and finds the pauses between bursts.
import ./ward { Slot, Ward }

// `chore` is a position in the ward's chores.
pub data Entry { chore: Size, follows_pause: Bool }

// No chore is going on at that minute, whether or not a room would hear it.
pub spec fn is_idle(ward: Ward, slots: [Slot], minute: Int) -> Bool {
  every i in 0..min(slots.size, ward.chores.size) {
    not (slots[i].start <= minute < slots[i].start + ward.chores[i].minutes)
  }
}

// The entry starts no earlier than the previous one, and marks a pause just if there's one between.
pub spec fn comes_next(ward: Ward, slots: [Slot], previous: Entry, entry: Entry) -> Bool {
  from = slots[previous.chore].start
  to = slots[entry.chore].start
  from <= to and entry.follows_pause == any minute in from..to { is_idle(ward, slots, minute) }
}

pub fn entries(ward: Ward, slots: [Slot]) -> List<Entry> {
  require slots.size == ward.chores.size
  claim is_permutation(result.map(entry => Int(entry.chore)), range_list(0, slots.size))
  claim every entry in result { entry.chore < slots.size }
  claim if result.first() is some(first) { not first.follows_pause }
  claim every at in 1..result.size { comes_next(ward, slots, result[at - 1], result[at]) }

  order = by_start(slots)
  var listed = List<Entry>(), burst_end = 0
  for at, chore in order {
    invariant listed.size == at and every k in 0..at { listed[k].chore == order[k] }
    invariant if at > 0 { not listed[0].follows_pause }

    // burst_end is the latest end so far, which needn't be the end of the last chore to start.
    invariant every k in 0..at {
      slots[order[k]].start + ward.chores[order[k]].minutes <= burst_end
    }

    invariant if at == 0 {
      burst_end == 0
    } else {
      any k in 0..at {
        slots[order[k]].start + ward.chores[order[k]].minutes == burst_end
      }
    }

    start = slots[chore].start

    // If this chore starts after burst_end, nothing is going on at that minute.
    prove if at > 0 and burst_end < start {
      slots[order[at - 1]].start <= burst_end and is_idle(ward, slots, burst_end)
    }

    // Otherwise, the chore that ends then lasts until this one starts.
    prove if at > 0 and burst_end >= start {
      every minute in slots[order[at - 1]].start..start { not is_idle(ward, slots, minute) }
    }

    listed.push(Entry { chore, follows_pause: at > 0 and burst_end < start })
    burst_end = max(burst_end, start + ward.chores[chore].minutes)
  }

  listed
}

fn by_start(slots: [Slot]) -> List<Int> {
  claim is_permutation(result, range_list(0, slots.size))
  claim every i in result { 0 <= i < slots.size }
  claim every i in 0..slots.size { result.has(i) }
  claim every b in 0..result.size {
    every a in 0..b { slots[result[a]].start <= slots[result[b]].start }
  }

  List.filled_by(slots.size, i => i).sorted_by(i => (slots[i].start, slots[i].worker))
}
