import ./sample_wards { fixed_chore }
import ./ward { Worker }

// Ana has the skills for chores 1 and 3. Chore 3 has a gap to chore 2, which room D hears.
fn chain() -> Ward {
  Ward {
    night_minutes: 100,
    rooms: ["A", "B", "C", "D"],
    workers: [
      Worker { name: "Ana", skills: ["linen", "bins"] },
      Worker { name: "Ben", skills: ["floors"] },
      Worker { name: "Cy", skills: ["stock"] },
    ],
    chores: [
      fixed_chore("Stock", 5, 0, heard_by: [0], skill: "stock"),
      fixed_chore("Linen", 5, 0, heard_by: [1], skill: "linen"),
      fixed_chore("Floors", 5, 0, heard_by: [3], skill: "floors"),
      fixed_chore("Bins", 5, 0, heard_by: [], skill: "bins"),
    ],
    gaps: [Gap { first: 2, then: 3 }],
  }
}

test "rooms are joined through workers, unheard chores and gaps, in either direction" {
  expect Part.around(chain(), each(1, 3)) == Part { rooms: [1, 3], chores: [1, 2, 3] }
  expect Part.around(chain(), 0) == Part { rooms: [0], chores: [0] }
  expect Part.around(chain(), 2) == Part { rooms: [2], chores: [] }
}

test "a chore that needs no skill joins every worker's chores" {
  var ward = chain()
  ward.chores.push(fixed_chore("Errand", 5, 0, heard_by: []))
  expect Part.around(ward, 0) == Part { rooms: [0, 1, 3], chores: [0, 1, 2, 3, 4] }
}

test "a part's rooms and gaps are numbered as a ward of its own" {
  ward = Part.around(chain(), 1).cut_from(chain())
  expect ward.rooms == ["B", "D"] and ward.gaps == [Gap { first: 1, then: 2 }]
  expect ward.chores == [
    fixed_chore("Linen", 5, 0, heard_by: [0], skill: "linen"),
    fixed_chore("Floors", 5, 0, heard_by: [1], skill: "floors"),
    fixed_chore("Bins", 5, 0, heard_by: [], skill: "bins"),
  ]
}
