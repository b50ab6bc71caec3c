import ./ward { Minute, Span }

fn two_chores() -> Ward {
  Ward {
    night_minutes: 120,
    rooms: ["1"],
    workers: [
      Worker { name: "Ana", skills: ["linen"] },
      Worker { name: "Ben", away: [Span { from: 30, to: 40 }] },
    ],
    chores: [
      Chore { name: "Linen", minutes: 10, timing: :fixed(60), skill: "linen" },
      Chore { name: "Bins", minutes: 10, timing: :window(Span { from: 10, to: 100 }) },
    ],
  }
}

const ana = 0
const ben = 1
const linen = Slot { start: 60, worker: ana }

fn allows_bins(start: Minute, worker: Size) -> Bool {
  is_valid(two_chores(), [linen, Slot { start, worker }])
}

test "a chore starts and ends within its window" {
  expect allows_bins(10, ana) and allows_bins(90, ana)
  expect not allows_bins(9, ana) and not allows_bins(91, ana)
}

test "a worker can go straight from one chore to the next, but can't do both at once" {
  expect allows_bins(50, ana) and allows_bins(70, ana) and allows_bins(60, ben)
  expect not allows_bins(each(51, 60, 69), ana)
}

test "nobody works through a break" {
  expect allows_bins(20, ben) and allows_bins(40, ben)
  expect not allows_bins(each(21, 30, 39), ben)
}

test "a fixed chore can't move, or go to someone who lacks the skill or doesn't exist" {
  wrong = each(
    Slot { start: 59, worker: ana },
    Slot { start: 61, worker: ana },
    Slot { start: 60, worker: ben },
    Slot { start: 60, worker: 2 },
  )
  expect not is_valid(two_chores(), [wrong, Slot { start: 10, worker: ana }])
}

test "no chore is left out or done twice" {
  bins = Slot { start: 10, worker: ana }
  expect not is_valid(two_chores(), [linen])
  expect not is_valid(two_chores(), [linen, bins, Slot { start: 80, worker: ben }])
}

// Linen is from 60 to 70. Ben does the bins, so that only the gap can rule a start out.
fn starts_for_bins(gap: Gap) -> List<Int> {
  ward = Ward { ..two_chores(), gaps: [gap] }
  List
    .filled_by(51, n => 40 + n)
    .filter(start => { is_valid(ward, [linen, Slot { start, worker: ben }]) })
}

test "a gap runs from one chore's end to the other's start, and includes both its limits" {
  expect starts_for_bins(Gap { first: 0, then: 1, at_least: 5, at_most: 7 }) == [75, 76, 77]
  expect starts_for_bins(Gap { first: 0, then: 1, at_least: 18 }) == [88, 89, 90]
  expect starts_for_bins(Gap { first: 0, then: 1, at_most: 0 }) == [70]
  expect starts_for_bins(Gap { first: 1, then: 0, at_most: 2 }) == [48, 49, 50]
}
