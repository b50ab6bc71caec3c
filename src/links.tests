import ./ward { Worker }

fn chore(skill: Text?, heard_by: List<Size>) -> Chore {
  Chore { name: "Chore", minutes: 5, timing: :fixed(0), skill, heard_by }
}

// Ana has the skills for chores 1 and 3. Chore 3 has a gap to chore 2, which room D hears.
fn chain() -> Ward {
  Ward {
    night_minutes: 100,
    rooms: ["A", "B", "C", "D"],
    workers: [
      Worker { name: "Ana", skills: ["linen", "bins"] },
      Worker { name: "Ben", skills: ["floors"] },
      Worker { name: "Cy", skills: ["stock"] },
    ],
    chores: [chore("stock", [0]), chore("linen", [1]), chore("floors", [3]), chore("bins", [])],
    gaps: [Gap { first: 2, then: 3 }],
  }
}

test "rooms are joined through workers, unheard chores and gaps, in either direction" {
  expect Part.around(chain(), each(1, 3)) == Part { rooms: [1, 3], chores: [1, 2, 3] }
  expect Part.around(chain(), 0) == Part { rooms: [0], chores: [0] }
  expect Part.around(chain(), 2) == Part { rooms: [2], chores: [] }
}

test "a chore that needs no skill joins every worker's chores" {
  var ward = chain()
  ward.chores.push(chore(none, []))
  expect Part.around(ward, 0) == Part { rooms: [0, 1, 3], chores: [0, 1, 2, 3, 4] }
}

test "a part's rooms and gaps are numbered as a ward of its own" {
  ward = Part.around(chain(), 1).cut_from(chain())
  expect ward.rooms == ["B", "D"] and ward.gaps == [Gap { first: 1, then: 2 }]
  expect ward.chores == [chore("linen", [0]), chore("floors", [1]), chore("bins", [])]
}
