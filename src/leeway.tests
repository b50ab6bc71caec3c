import ./ward { Gap, Ward, Worker }

// The washer is unloaded 45 to 50 minutes after it's loaded. Ana is on a break from 100 to 160.
fn washer() -> Ward {
  chore = Chore { name: "Washer", minutes: 10, timing: :window(Span { from: 0, to: 300 }) }
  Ward {
    night_minutes: 300,
    rooms: ["A"],
    workers: [Worker { name: "Ana", away: [Span { from: 100, to: 160 }] }],
    chores: [chore, chore],
    gaps: [Gap { first: 0, then: 1, at_least: 45, at_most: 50 }],
  }
}

fn Leeway.runs_of(self, member: Size) -> List<(Int, Int)> {
  @starts[member].map(run => (run.first, run.last))
}

test "a start is left only if the tied chore then has a worker too" {
  ward = washer()
  draft = Draft.new(ward, [none, none])
  group = Group.flexible(draft, [1, 0])
  var leeway = Leeway.of(draft, group, _ => none) else panic("there's time for both")
  expect leeway.runs_of(1) == [(0, 35), (160, 235)]
  expect leeway.runs_of(0) == [(55, 90), (215, 290)]

  expect leeway.settle(group, 1, 33) and leeway.runs_of(0) == [(88, 90)]
}

test "a rigid group keeps its shape, and may have a stretch to avoid inside its gap" {
  ward = washer()
  draft = Draft.new(ward, [none, none])
  group = Group.rigid([0, 1], [0, 60])
  leeway = Leeway.of(draft, group, _ => Span { from: 200, to: 245 }) else panic("both can avoid it")
  expect leeway.runs_of(0) == [(0, 30), (185, 190)]
  expect Leeway.of(draft, group, _ => Span { from: 65, to: 245 }) is none
}
