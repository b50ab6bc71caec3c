import ./old_module { OldModule, WrongAnswer }
import ./ward { Span }

const sample = """
  \{
    "night": "22:00-06:00",
    "rooms": ["A", "B"],
    "places": ["Hall"],
    "links": [\{"between": ["Hall", "B"], "loss_db": 20}],
    "workers": [
      \{"name": "Ana", "skills": ["linen"]},
      \{"name": "Ben", "shift": "20:00-04:00", "breaks": ["00:00-00:30"]}
    ],
    "chores": [
      \{"name": "Linen", "at": ["Hall"], "decibels": 60, "minutes": 15, "window": "23:00-01:00"},
      \{"name": "Drip", "at": ["A"], "decibels": 45, "minutes": 5, "fixed": "02:00", "skill": "linen"}
    ]
  }
  """

test "a file becomes a ward, with the rooms that Python says hear each chore" {
  (night, ward) = parse(sample)
  expect "{night.period}" == "22:00-06:00"
  expect ward == Ward {
    night_minutes: 480,
    rooms: ["A", "B"],
    workers: [
      Worker { name: "Ana", skills: ["linen"] },
      Worker { name: "Ben", away: [Span { from: 120, to: 150 }, Span { from: 360, to: 480 }] },
    ],
    chores: [
      Chore {
        name: "Linen",
        minutes: 15,
        timing: :window(Span { from: 60, to: 180 }),
        heard_by: [1],
      },
      Chore { name: "Drip", minutes: 5, timing: :fixed(240), skill: "linen", heard_by: [0] },
    ],
  }
}

test "a worker keeps every skill and every break, in any order and however they overlap" {
  ana = `"skills": ["bins", "floors", "linen"], "shift": "23:00-05:00", `
    + `"breaks": ["03:00-03:15", "23:50-00:10", "00:00-00:30", "12:00-13:00"]`
  (_, ward) = parse(sample.replace(`"skills": ["linen"]`, ana))
  expect ward.workers[0].skills == ["bins", "floors", "linen"]
  expect ward.workers[0].away.map(span => (span.from, span.to)).sorted()
    == [(0, 60), (110, 130), (120, 150), (300, 315), (420, 480)]
}

test "a higher threshold hides quieter chores" {
  (_, ward) = parse(sample.replace(`"rooms"`, `"threshold_db": 41, "rooms"`))
  expect ward.chores.map(chore => chore.heard_by) == [[], [0]]
}

test "the threshold is 40 unless the file gives one" {
  (_, ward) = parse(sample.replace(`"decibels": 45`, `"decibels": 39`))
  expect ward.chores.map(chore => chore.heard_by) == [[1], []]
}

// Returns what's said about the sample after an edit.
fn complaint(original: Str, replacement: Str) -> Text {
  _ = parse(sample.replace(original, replacement)) catch Mistake(e) { return e.message }
  "nothing"
}

test "a misspelled or repeated name is refused" {
  expect complaint(`"at": ["Hall"]`, `"at": ["Hal"]`)
    == `chore "Linen" is at "Hal", which isn't in rooms or places`
  expect complaint(`["Hall", "B"]`, `["Hall", "C"]`)
    == `a link leads to "C", which isn't in rooms or places`
  expect complaint(`"at": ["Hall"]`, `"at": ["Hall", "A", "b"]`)
    == `chore "Linen" is at "b", which isn't in rooms or places`
  expect complaint(`["Hall", "B"]`, `["Hal", "B"]`)
    == `a link leads to "Hal", which isn't in rooms or places`
  expect complaint(`["linen"]`, `["Linen"]`)
    == `chore "Drip" needs the skill "linen", which no worker has`
  expect complaint(`"Ben"`, `"ana "`) == `two workers are named "ana "`
  expect complaint(`"Drip"`, `"Linen"`) == `two chores are named "Linen"`
  expect complaint(`"places": ["Hall"`, `"places": ["A"`) == `two rooms or places are named "A"`
  expect complaint(`"breaks"`, `"brakes"`)
    == `"workers[1]": line 8: the name at column 45 isn't allowed here`
}

// Each pair would be printed as one worker, who could then be given two chores at once.
test "names that look the same on the page are refused" {
  (first, second) = each(
    ("Ana", `Ana\u200e`),
    ("Ana", `A\u200bna`),
    ("Ana", `Ana\t`),
    ("Ana Li", `Ana\u00a0Li`),
    (`Ana\u0001`, `Ana\u0002`),
    (`Ana\tLi`, `Ana\u0001Li`),
    (`Ana\t`, `Ana\u0001`),
    (`A\u2066na`, `A\ufffdna`),
    ("Ana", `Ana\u2800`),
  )
  source = sample.replace("Ana", first).replace("Ben", second)
  expect parse(source) fails Mistake { message } and message.starts_with("two workers are named")
}

// The table itself says what's printed. Spaces at the end of a cell can't be told from its padding.
fn as_printed(name: Str) -> Text { "{unicode.format_table([[name]], []).trim_end()}" }

test "wherever a character is put in a name, names that are printed alike count as the same" {
  (front, back) = each(("", "Ana"), ("A", "na"), ("Ana ", " Li"), ("Ana", ""))
  var keys = Map<Text, Text>()
  for code in 0..0x10000 {
    name = "{front}{Char.of(u32(code)) else continue}{back}"
    key = name_key(name)
    expect keys.get_or_insert(as_printed(name), key) == key
  }
}

test "a name that can't be seen is refused, and names that look different aren't" {
  expect complaint("Ben", each(`\u200e`, `\u0001`, `\u2800`)) == `"workers[1].name": can't be blank`
  expect complaint("Ben", each("Aná", "An a", "Ana 2")) == "nothing"
}

test "a chore that may move can't be named as if it were fixed" {
  expect complaint("Linen", "Linen (fixed)")
    == `chore "Linen (fixed)" has a window, so its name can't end in "(fixed)"`
  expect complaint("Linen", each("Linen (fixed) trolley", "Linen fixed")) == "nothing"
  expect complaint("Drip", "Drip (fixed)") == "nothing"
}

test "a chore that can't be done within its window and the night is refused" {
  expect complaint("23:00-01:00", "23:00-23:15") == "nothing"
  expect complaint("23:00-01:00", "23:00-23:14")
    == `chore "Linen" takes longer than its window, 23:00-23:14`
  expect complaint("23:00-01:00", "01:00-23:00")
    == `chore "Linen" has the window 01:00-23:00, which isn't within the night, 22:00-06:00`
  expect complaint("02:00", "05:56")
    == `chore "Drip" is fixed at 05:56, so it isn't within the night, 22:00-06:00`
}

test "a chore has a window or a fixed time" {
  expect complaint(`"fixed": "02:00",`, each("", `"fixed": "02:00", "window": "01:00-03:00",`))
    == `chore "Drip" needs either a window or a fixed time, and not both`
}

test "a value that's out of range is named" {
  expect complaint(`"minutes": 5`, `"minutes": 0`) == `"chores[1].minutes": must be 1 to 1439`
  expect complaint("02:00", "2am") == `"chores[1].fixed": must be a time such as 02:30`
  expect complaint(`["A", "B"]`, "[]") == `"rooms": can't be empty`
  expect complaint(`"Ben"`, `" "`) == `"workers[1].name": can't be blank`
}

// Linen comes before Drip in the file.
fn linen_after(entries: Str) -> Text { `"minutes": 15, "after": [` + entries + "]" }

fn complaint_about_after(entries: Str) -> Text { complaint(`"minutes": 15`, linen_after(entries)) }

test "an entry may name a chore that's listed earlier or later, and the file's order is kept" {
  source = sample
    .replace(`"minutes": 15`, linen_after(`{"chore": "Drip"}`))
    .replace(`"fixed"`, `"after": [{"chore": "Linen", "at_least": 45, "at_most": 90}], "fixed"`)
  expect parse(source).1.gaps
    == [Gap { first: 1, then: 0 }, Gap { first: 0, then: 1, at_least: 45, at_most: 90 }]
}

test "a mistaken entry is refused, with the name of the chore that has it" {
  unknown = each("Mop", "drip", "Drip ", "Drip (fixed)", "")
  expect complaint_about_after(`{"chore": "` + unknown + `"}`)
    == "chore \"Linen\" is after \"{unknown}\", which isn't in chores"
  expect complaint_about_after(`{"chore": "Linen"}`) == `chore "Linen" can't be after itself`
  expect complaint_about_after(`{"chore": "Drip"}, {"chore": "Drip", "at_most": 5}`)
    == `chore "Linen" is after "Drip" twice`
  expect complaint_about_after(`{"chore": "Drip", "at_least": 6, "at_most": 5}`)
    == `chore "Linen" is after "Drip" by at least 6 minutes, but at most 5`
}

test "a gap's limits are whole numbers from 0 to 1439" {
  entry = `{"chore": "Drip", ` + each(`"at_least"`, `"at_most"`)
  expect complaint_about_after(entry + each(": 0}", ": 1439}")) == "nothing"
  expect complaint_about_after(entry + each(": -1}", ": 1440}", ": 1.5}", `: "5"}`))
    .starts_with(`"chores[0].after[0].at_`)
}

test "an answer from Python that doesn't fit the ward is refused" {
  answer: List<List<Size>> = each([[0]], [[0], [2]])
  OldModule.rooms_hearing.answer_next(answer)
  expect parse(sample) fails WrongAnswer.rooms
}

test "each room that Python names is listed once, in the file's order" {
  answer: List<List<Size>> = [[1, 0, 1], []]
  OldModule.rooms_hearing.answer_next(answer)
  expect parse(sample).1.chores.map(chore => chore.heard_by) == [[0, 1], []]
}

test "a damaged file is read or refused, with no panic" (position: u16, new_byte: u8?) {
  var source = copy sample.bytes
  index = Int(position) % source.size
  if new_byte is some(byte) { source[index] = byte } else { source.truncate(index) }
  _ = parse(source) catch Mistake(_) { return }
}
