test "blank rows and wordless lines are dropped" {
  plan = Draft {
    people: [" Ana", "Ben", " "],
    labels: [Label {}, Label { name: " Red " }],
    text: " One.\r\n\n* * *\nTwo",
  }.plan()

  expect plan == Plan {
    title: "Untitled study",
    people: ["Ana", "Ben"],
    labels: [Label { name: "Red" }],
    passages: ["One.", "Two"],
    splitting: :elisions,
  }

  expect problems(plan).is_empty()
}

test "names can't differ by case alone, and a guideline needs its label" {
  draft = Draft {
    people: ["Zoë", "ZOË"],
    labels: [Label { name: "a" }, Label { name: "A" }],
    text: "Hi",
  }

  expect problems(draft.plan()) == ["Two people are called “ZOË”.", "Two labels are called “A”."]
  nameless = Draft { ..draft, labels: [Label { guideline: "Anything red." }] }
  expect problems(nameless.plan()).has("A guideline has no label's name beside it.")
}

expect next_title("Cats, round 9") == "Cats, round 10"
expect next_title("Cats, round ones") == "Cats, round ones, round 2"

table LineEnding | text: Str {
  unix           | "\n"
  windows        | "\r\n"
  mac            | "\r"
}

test "each line that has a word is one passage, however the lines end" (
  lines: [(u8?, LineEnding)],
) {
  var text = "", expected = List<Text>()
  for (number, ending) in lines {
    if number is some(shown) {
      text.add("Line {shown}")
      expected.push("Line {shown}")
    }

    text.add(ending.text)
  }

  expect Draft { text }.plan().passages == expected
}
