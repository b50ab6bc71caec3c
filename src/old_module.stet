// The hospital's Python module, legacy/night_rota.py. old_module.py answers the port by calling it.
import glue
import tasks
import ./ward { Chore, Slot, Worker }

pub type Decibels = Int where it >= 0

// Sound passes either way between the two places, and is `loss_db` quieter on the other side.
pub data Link { from: Text, to: Text, loss_db: Decibels }
pub data Floor { rooms: List<Text>, links: List<Link>, threshold_db: Decibels }
pub data Noise { places: List<Text>, decibels: Decibels }

// A call panics if Python exits, or if its answer doesn't fit these types. So make each one inside
// tasks.isolated, which turns that into a failure.
pub port OldModule {
  // Returns, for each noise, the positions in `floor.rooms` of the rooms that hear it.
  rooms_hearing(floor: Floor, noises: [Noise]) readonly -> List<List<Size>> fails glue.LibraryError

  // Starts everything as early as allowed. Returns none if that leaves a chore with no time.
  earliest_plan(chores: [Chore], workers: [Worker]) readonly -> List<Slot>? fails glue.LibraryError
}

// The Python answered, but with something that can't be right.
pub table WrongAnswer | message: Str {
  rooms               | "its list of the rooms that hear each chore doesn't fit the ward"
  plan                | "its plan breaks a rule"
}

pub fn checked_rooms_hearing(floor: Floor, noises: [Noise]) -> List<List<Size>> {
  claim if succeeds { result.size == noises.size }
  claim if succeeds {
    every rooms in result {
      every room in rooms { room < floor.rooms.size }
    }
  }

  // The rooms are those that Python named, for this floor and these noises.
  claim if succeeds {
    any OldModule.rooms_hearing(asked_floor, asked_noises) returned answer {
      asked_floor == floor and asked_noises == noises and has_same_rooms(result, answer)
    }
  }

  heard_by = tasks.isolated(() => OldModule.rooms_hearing(floor, noises))
  are_known = heard_by.all(rooms => rooms.all(room => room < floor.rooms.size))
  if heard_by.size != noises.size or not are_known { fail WrongAnswer.rooms }

  heard_by.map(rooms => Set.of(rooms).keys().sorted())
}

spec fn has_same_rooms(a: [List<Size>], b: [List<Size>]) -> Bool {
  a.size == b.size and every i in 0..a.size {
    every room: Size { a[i].has(room) == b[i].has(room) }
  }
}
