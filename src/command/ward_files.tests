// Writes the ward files that the command's tests give it. These records are kept apart from
// ward_file.stet's, so that a slip there can't change the tests' input too. A field that's none is
// left out of the file.
import json { Json }

pub data WardFile {
  night: Text,
  rooms: List<Text>,
  places: List<Text>? = none,
  links: List<LinkEntry>? = none,
  threshold_db: Int? = none,
  workers: List<WorkerEntry>,
  chores: List<ChoreEntry>,
}

pub data LinkEntry { between: List<Text>, loss_db: Int }

pub data WorkerEntry {
  name: Text,
  skills: List<Text>? = none,
  shift: Text? = none,
  breaks: List<Text>? = none,
}

pub data ChoreEntry {
  name: Text,
  at: List<Text>,
  decibels: Int,
  minutes: Int,
  window: Text? = none,
  fixed: Text? = none,
  skill: Text? = none,
  after: List<AfterEntry>? = none,
}

pub data AfterEntry { chore: Text, at_least: Int?, at_most: Int? }

WardFile is Json

pub fn WardFile.to_json(self) -> Text { json.encode(self) }

pub const small_ward: [u8] = embed "../../examples/small.json"

pub const ana = WorkerEntry { name: "Ana" }

pub const hall_links: List<LinkEntry> = [
  LinkEntry { between: ["Hall", "Room 1"], loss_db: 20 },
  LinkEntry { between: ["Hall", "Room 2"], loss_db: 20 },
  LinkEntry { between: ["Sluice", "Room 2"], loss_db: 20 },
]

// Both rooms hear the hall, and only Room 2 hears the sluice.
pub fn hall_ward(workers: List<WorkerEntry>, chores: List<ChoreEntry>) -> WardFile {
  WardFile {
    night: "22:00-06:00",
    rooms: ["Room 1", "Room 2"],
    places: ["Hall", "Sluice"],
    links: hall_links,
    workers,
    chores,
  }
}

// Ana works alone, on a night of 40 minutes.
pub fn short_night(chores: List<ChoreEntry>) -> WardFile {
  WardFile { night: "23:40-00:20", rooms: ["A"], workers: [ana], chores }
}

pub fn worker_with(name: Text, skill: Text) -> WorkerEntry { WorkerEntry { name, skills: [skill] } }

pub fn chore(name: Text, place: Text, minutes: Int, window: Text) -> ChoreEntry {
  ChoreEntry { name, at: [place], decibels: decibels_at(place), minutes, window }
}

pub fn fixed_chore(name: Text, place: Text, minutes: Int, start: Text) -> ChoreEntry {
  ChoreEntry { name, at: [place], decibels: decibels_at(place), minutes, fixed: start }
}

// A chore in the hall or the sluice is heard one link away. One in a room is heard only there.
fn decibels_at(place: Str) -> Int {
  if place == "Hall" or place == "Sluice" { 65 } else { 50 }
}

pub fn ChoreEntry.needing(self, skill: Text) -> ChoreEntry { ChoreEntry { ..self, skill } }

// Adds an entry to the chore's `after`.
pub fn ChoreEntry.following(
  self,
  first: Text,
  at_least: Int? = none,
  at_most: Int? = none,
) -> ChoreEntry {
  entry = AfterEntry { chore: first, at_least, at_most }
  ChoreEntry { ..self, after: (@after else []) + [entry] }
}

// Two jobs for a cleaner, who has to mop each side of the hall straight after sweeping it.
pub const sweeps_and_mops: List<ChoreEntry> = [
  chore("Sweep west", "Hall", 10, "00:00-04:55"),
  chore("Sweep east", "Hall", 10, "00:05-05:00"),
  chore("Mop west", "Hall", 20, "00:00-04:55").following("Sweep west", at_most: 0),
  chore("Mop east", "Hall", 20, "00:05-05:00").following("Sweep east", at_most: 0),
].map(entry => entry.needing("cleaner"))
