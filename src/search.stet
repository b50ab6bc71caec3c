// Looks for a plan with long silences, by lifting a few chores or a whole burst, and putting each
// back where it does least harm. Its plans aren't proved to keep the rules, so callers check them.
import random { Rng }
import ./bursts
import ./draft { Draft }
import ./placing { Favor, Hush, Packing }
import ./ward { Slot, Span, Ward }

// The search makes `attempts` fresh starts, each of which may move a chore about `moves` times.
// Then it makes a last pass over the best plan, which takes half as many moves again as an attempt
// does, even if there were no attempts.
pub data Effort { attempts: Size, moves: Size }

// On wards of up to 100 chores, more effort than this seldom found a better plan.
pub fn Effort.for_ward(ward: Ward) -> Effort {
  Effort { attempts: 8, moves: min(1_500 * ward.chores.size, 100_000) }
}

type Tactic = anneal | polish | move_bursts

// A stage may spend that percentage of the effort's moves.
data Stage { tactic: Tactic, percent: Int }

const attempt_stages = [
  Stage { tactic: :anneal, percent: 75 },
  Stage { tactic: :polish, percent: 25 },
]

// Bursts are moved only here, so that they can only add to what small changes find.
const last_pass_stages = [
  Stage { tactic: :move_bursts, percent: 50 },
  Stage { tactic: :anneal, percent: 50 },
  Stage { tactic: :polish, percent: 25 },
  // A change that helps a badly-off room may also have scattered the burst of a better-off one.
  Stage { tactic: :move_bursts, percent: 25 },
]

// Returns the best plan that was found, which is `start` if none is better. A chore's slot is none
// if no time was found for it. The same arguments always give the same plan.
pub fn improve(ward: Ward, start: [Slot?], effort: Effort, favor: Favor? = none) -> List<Slot?>
    uses nothing {
  claim result.count(slot => slot is none) <= start.count(slot => slot is none)

  if ward.chores.is_empty() { return [] }

  var best = Found { slots: start, score: Score.of(Draft.new(ward, start), favor) }
  for attempt in 0..effort.attempts {
    var search = Search.new(ward, start, favor, random.stream(0, attempt))
    search.run(attempt_stages, effort)
    if search.best.score < best.score { best = search.best }
  }

  var search = Search.new(ward, best.slots, favor, random.stream(0, effort.attempts))
  search.run(last_pass_stages, effort)
  if search.best.score < best.score { search.best.slots } else { best.slots }
}

// The lower score is the better plan. The fields count in this order. With no favor, the two that
// are about it are 0.
data Score {
  chores_left_out: Int,
  shortfall: Int,           // The minutes by which the rooms miss what's promised.
  favored_lost: Int,        // The night less the favored room's longest quiet.
  lost_minutes: List<Int>,  // The night less each room's longest quiet, worst-off room first.
  quiet_stretches: Int,     // The fewer there are, the fewer times a room is woken.
  noisy_minutes: Int,
}

Score is Ordered

fn Score.of(draft: Draft, favor: Favor? = none) -> Score {
  night = draft.ward.night_minutes
  Score {
    chores_left_out: draft.slots.count(slot => slot is none),
    shortfall: draft.quiet.sum(quiet => favor?.shortfall(quiet.longest.minutes()) else 0),
    favored_lost: favor.map(asked => night - draft.quiet[asked.room].longest.minutes()) else 0,
    lost_minutes: draft.quiet
      .map(quiet => night - quiet.longest.minutes())
      .sorted_by(lost => -lost),
    quiet_stretches: draft.quiet.sum(quiet => quiet.count),
    noisy_minutes: draft.quiet.sum(quiet => night - quiet.total),
  }
}

// The score as one number, roughly in minutes, to tell a small setback from a large one. Each room
// weighs less than those that are worse off, and the worst-off one always has a large share. A
// favored room outweighs them all, and the promise outweighs that.
fn Score.in_minutes(self) -> F64 {
  var total = 0.0, weights = 0.0
  for rank, minutes in @lost_minutes {
    weight = 1.0 / F64(rank + 1)
    total += weight * F64(minutes)
    weights += weight
  }

  foremost = @chores_left_out * 1000 + @shortfall * 8 + @favored_lost * 4
  F64(foremost) + F64(@lost_minutes[0]) / 2.0 + total / weights
}

type Found { slots: List<Slot?>, score: Score }
  claim @score.chores_left_out == @slots.count(slot => slot is none)

type Search { ward: read Ward, favor: Favor?, draft: Draft, score: Score, best: Found, rng: Rng }

fn Search.new(ward: Ward, start: [Slot?], favor: Favor?, take rng: Rng) -> Search {
  draft = Draft.new(ward, start)
  score = Score.of(draft, favor)
  Search { ward, favor, draft, score, best: Found { slots: start, score }, rng }
}

fn Search.run(edit self, stages: [Stage], effort: Effort) {
  for stage in stages {
    moves = effort.moves * stage.percent / 100
    match stage.tactic {
      :anneal => @anneal(moves)
      :polish => @polish(moves)
      :move_bursts => @move_bursts(moves)
    }
  }
}

// Accepts setbacks, but ever smaller ones, to get out of plans that no one change would improve.
fn Search.anneal(edit self, moves: Int) {
  var moved = 0
  while moved < moves {
    temperature = F64(@ward.night_minutes) / 60.0 * F64(moves - moved) / F64(moves)
    limit = @score.in_minutes() - temperature * (1.0 - @rng.float()).ln()
    moved += @try_change(changed => changed.in_minutes() <= limit)
  }
}

// Goes back to the best plan so far, and accepts no setback.
fn Search.polish(edit self, moves: Int) {
  @draft = Draft.new(@ward, @best.slots)
  @score = @best.score
  var moved = 0
  while moved < moves {
    limit = copy @score
    moved += @try_change(changed => changed <= limit)
  }
}

// A burst that's moved in part only splits the quiet, so small changes never get a large one across
// the night. This moves all that a room hears at once, and accepts no setback. Each room is first
// offered the longest quiet that its windows allow, and the moves that are left go on other tries.
fn Search.move_bursts(edit self, moves: Int) {
  heard = bursts.chores_heard(@ward)
  var moved = 0, seen = Set<List<Size>>()
  for room in @rooms_by_need() {
    if moved >= moves { return }
    if seen.add(heard[room]) and @longer_silences(room, heard[room]).first() is some(span) {
      hush = Hush { span, room, favor: @favor }
      moved += @try_packing(heard[room], hush, :narrowest_first)
    }
  }

  while moved < moves { moved += @try_any_burst(heard) }
}

// The favored room comes first, and then the worst off.
fn Search.rooms_by_need(self) -> List<Size> {
  rooms = List.filled_by(@ward.rooms.size, room => Size(room))
  rooms.sorted_by(room => (@favor?.room != room, @draft.quiet[room].longest.minutes()))
}

fn Search.longer_silences(self, room: Size, heard: [Size]) -> List<Span> {
  longest = @draft.quiet[room].longest.minutes()
  bursts.possible_silences(@ward, heard).filter(span => span.minutes() > longest)
}

// Other rooms may lose too much unless their own chores go too, or the burst goes only part of the
// way. Returns how many chores it looked at, which is never 0.
fn Search.try_any_burst(edit self, heard: [List<Size>]) -> Int {
  room = @choose_room()
  silences = @longer_silences(room, heard[room])
  if silences.is_empty() { return 1 + heard[room].size }

  var chores = copy heard[room]
  while @rng.chance(0.5) { chores = bursts.with_neighbors(@ward, heard, chores) }

  hush = @choose_hush(room)
  if @rng.chance(0.5) { return @try_packing(chores, hush, :alongside) }

  span = silences[@rng.below(1 + @rng.below(silences.size))]
  packing: Packing = if @rng.chance(0.5) { :furthest_first } else { :narrowest_first }
  @try_packing(chores, Hush { ..hush, span }, packing)
}

fn Search.try_packing(edit self, take chores: List<Size>, hush: Hush, packing: Packing) -> Int {
  if not @ward.gaps.is_empty() { @add_tied_chores(edit chores) }
  @rng.shuffle(edit chores)
  packing.sort(edit chores, @ward, hush.span)
  limit = copy @score
  @try_moving(chores, Hush { ..hush, packing }, changed => changed <= limit)
}

fn Search.try_change(edit self, accepts: fn(Score) -> Bool) -> Int {
  hush = @choose_hush(@choose_room())
  @try_moving(@choose_chores(hush), hush, accepts)
}

// Moves the chores, and moves them back unless the new score is accepted. Returns how many.
fn Search.try_moving(edit self, chores: [Size], hush: Hush, accepts: fn(Score) -> Bool) -> Int {
  former_slots = chores.map(chore => @draft.slots[chore])
  placing.rearrange(edit @draft, chores, hush, edit @rng)

  score = Score.of(@draft, @favor)
  if score < @best.score { @best = Found { slots: @draft.slots, score } }
  if accepts(score) {
    @score = score
  } else {
    for chore in chores { @draft.lift(chore) }
    for i, chore in chores { @draft.place(chore, former_slots[i] else continue) }
  }

  chores.size
}

// Most often it's a favored room, or a badly-off one.
fn Search.choose_room(edit self) -> Size {
  var room = @rng.below(@ward.rooms.size)
  for _ in 0..@rng.below(6) {
    rival = @rng.below(@ward.rooms.size)
    if @draft.quiet[rival].longest.minutes() < @draft.quiet[room].longest.minutes() { room = rival }
  }

  if @favor is some(favor) and @rng.chance(0.4) { favor.room } else { room }
}

// Picks a stretch a little longer than the room's longest quiet.
fn Search.choose_hush(edit self, room: Size) -> Hush {
  night = @ward.night_minutes
  longest = @draft.quiet[room].longest
  most_to_add = 1 + @rng.below(1 + night / 8)
  minutes = min(longest.minutes() + @rng.between(1, most_to_add), night)
  from = match @rng.below(8) {
    0 => 0
    1 => night - minutes
    2 | 3 => @rng.between(0, night - minutes)
    4 | 5 => min(longest.from, night - minutes)  // The quiet ends later.
    else => max(longest.to - minutes, 0)         // The quiet begins earlier.
  }

  Hush {
    span: Span { from, to: from + minutes },
    room: if @rng.chance(0.8) { room } else { none },
    favor: if @favor is not none and @rng.chance(0.7) { @favor } else { none },
  }
}

// Picks chores that break the hush or have no slot. To free some workers, it adds a few that start
// near one another, and a few from anywhere. They're returned in the order to put them back.
fn Search.choose_chores(edit self, hush: Hush) -> List<Size> {
  var chosen = List<Size>(), by_distance = List<(Int, Size)>()
  time = @rng.between(0, @ward.night_minutes)
  for i, slot in @draft.slots {
    if slot is some(placed) and not hush.is_broken_by(@ward.chores[i], placed.start) {
      by_distance.push(((placed.start - time).abs(), i))
    } else {
      chosen.push(i)
    }
  }

  chosen = @rng.sample(chosen, 20)
  by_distance.sort_by_int(((distance, _)) => distance)
  for (_, i) in by_distance.first_items(@rng.below(8)) { chosen.push(i) }
  for _ in 0..@rng.between(1, 3) { chosen.push_unique(@rng.below(@ward.chores.size)) }
  if not @ward.gaps.is_empty() { @add_tied_chores(edit chosen) }

  @rng.shuffle(edit chosen)
  if @rng.chance(0.5) {
    chosen.sort_by(i => @ward.chores[i].latest_start() - @ward.chores[i].earliest_start())
  }

  chosen
}

// Adds the chores whose gaps would stop the chosen ones from moving some random distance, and those
// that would stop these in turn. It seldom adds many, so that a ward in which everything is tied
// still gets mostly small changes, but a chain of any length has its chance.
fn Search.add_tied_chores(edit self, edit chosen: List<Size>) {
  distance = 1 + @rng.below(1 + @rng.below(@ward.night_minutes))
  most = chosen.size * 2 * @ward.chores.size / @rng.between(1, @ward.chores.size)
  var seen = Set.of(chosen), done = 0
  while done < chosen.size {
    chore = chosen[done]
    done += 1
    for tie in @draft.ties[chore] {
      if chosen.size >= most { return }
      other = @ward.chores[tie.other]
      if other.earliest_start() == other.latest_start() { continue }
      if @draft.slots[chore] is some(here) and @draft.slots[tie.other] is some(there) {
        apart = there.start - here.start
        if tie.least + distance <= apart <= tie.most - distance { continue }
      }

      if seen.add(tie.other) { chosen.push(tie.other) }
    }
  }
}
