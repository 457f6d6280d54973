import ./example
import ./fixtures { saved_meeting, saved_turns }
import ./helpers { minutes_of }
import ./round { Plan }
import ./spans { Span }

expect read(write(example.meeting())) == example.meeting()
expect read(write(example.marked_study())) == example.marked_study()

test "any study that the form starts can be saved as a file and opened" (typed: draft.Draft) {
  plan = draft.Draft {
    ..typed,
    people: typed.people + ["Ana", "Ben"],
    labels: typed.labels + [round.Label { name: "Red" }],
    text: "{typed.text}\nThe end",
  }.plan()

  if draft.problems(plan).is_empty() { expect read(write(Study(plan))) == Study(plan) }
}

test "a file whose parts don't fit is refused" {
  text = write(example.meeting())
  damage: List<(Text, Text)> = [
    (`"label":3`, `"label":4`),
    (", retires this week", ""),
    (`,"Chloé"`, ""),
    (`{"from":0,"to":3,`, `{"from":0,"to":9,`),
    (`{"passage":5,`, `{"passage":6,`),
    (`"keep":{"from":12,"to":13,`, `"keep":{"from":12,"to":99,`),
  ]
  for (good, bad) in damage { expect read(text.replace(good, bad)) is none }
}

test "a file is refused for a mark that's just out of place, even on an unfinished passage" {
  paris = `[[1,3],{"marks":{"spans":[{"from":5,"to":6,"label":1}`
  (good, bad) = each(
    ("[1,3]", "[5,3]"),
    ("[1,3]", "[1,4]"),
    (`"to":6`, `"to":7`),
    (`"to":6`, `"to":5`),
    (`"label":1`, `"label":3`),
    (`"label":1}`, `"label":1},{"from":4,"to":6,"label":0}`),
  )
  expect read(saved_turns.replace(paris, paris.replace(good, bad))) is none
}

test "a file is refused if its rulings give a word two labels" {
  expect read(saved_meeting.replace(`"keep":{"from":0,"to":2,`, `"keep":{"from":0,"to":6,`)) is none
}

fn opened(saved: Str) -> Study { read(saved) else panic("a saved study no longer opens") }

fn spans_text(plan: Plan, passage: Size, marked: [Span]) -> Text {
  marked.map(span => "{plan.text_of(passage, span)}={plan.labels[span.label].name}").join(", ")
}

test "a study saved in January 2027 has its words in the same places" {
  plan = opened(saved_turns).round.plan
  expect [0, 1].map(passage => plan.words_in(passage).map(word => word.text).join("|")) == [
    "Dr|O'Shea|didn’t|pay|Ana|s|£|1,200.50|at|9:30|up|5|%|½|+|3|for|the|d'souza|2|B52|s|in|Stoke|on|Trent",
    "Chloe\u{301}|👩‍🔬|在|北|京|ひ|ら|カ|タ|ไ|ท|ย|ລ|າ|ວ|ខ្មែ|រ|မြ|န်|မ|ာ|서울|مصر|and|then|Oslo",
  ]
}

test "a study saved in January 2027 opens with the same marks" {
  round = opened(each(saved_turns, saved_meeting)).round
  var lines = List<Text>()
  for passage in 0..round.plan.passages.size {
    for person, name in round.plan.people {
      sheet = round.sheet(person, passage)
      marks = spans_text(round.plan, passage, sheet.marks.spans)
      lines.push(
        "{passage + 1} {name}{if sheet.is_finished { "" } else { ", unfinished" }} [{marks}]"
      )
    }
  }

  expect lines == [
    "1 Ana [Dr O'Shea=Person, £1,200.50=Amount, 5%=Amount]",
    "1 Ben [Stoke-on-Trent=Place, O'Shea=Person, £1,200.50=Amount, 5%=Amount]",
    "1 Cy [Stoke-on-Trent=Place, O'Shea=Person, £1,200.50=Amount, 5%=Amount]",
    "1 Dee [Stoke=Place, Dr O'Shea=Person, £1,200.50=Amount]",
    "1 Eli [Stoke-on-Trent=Place, O'Shea=Person, £1,200.50=Amount]",
    "2 Ana [Chloe\u{301}=Person, 北京=Place, Oslo=Place]",
    "2 Ben [Chloe\u{301}=Person, 北京=Place, Oslo=Place]",
    "2 Cy [Chloe\u{301}=Person, 北京=Place, Oslo=Place]",
    "2 Dee [Chloe\u{301}=Person, 北京=Person, Oslo=Place]",
    "2 Eli, unfinished [서울=Place]",
    "3 Ana [Bank of New York Mellon=Place, Kim Lee=Person]",
    "3 Ben [New York=Place, Bank of=Place, Lee=Person, Kim=Person]",
    "3 Cy [New York=Place, Mellon=Person, Kim Lee=Person]",
    "3 Dee [York Mellon=Person, Kim Lee=Person]",
    "3 Eli [Bank of New York Mellon=Place, Kim Lee=Person]",
    "4 Ana [Paris=Place]",
    "4 Ben, unfinished [Paris=Place]",
    "4 Cy, unfinished []",
    "4 Dee, unfinished []",
    "4 Eli, unfinished []",
  ]
}

expect opened(saved_turns).minutes is none

test "a meeting saved in January 2027 opens with each ruling and note on its own dispute" {
  found = opened(saved_meeting)
  plan = found.round.plan
  minutes = minutes_of(found)
  lines = found.round.items().map(item => {
    ruling = match minutes.rulings.get(item.id) {
      some(:keep(span)) => spans_text(plan, item.id.passage, [span])
      some(:drop) => Text("dropped")
      none => Text("open")
    }

    "{plan.text_of(item.id.passage, item.extent())}: {ruling} [{minutes.note_on(item.id)}]"
  })

  expect lines == [
    "Dr O'Shea: O'Shea=Person [No titles.]",
    "£1,200.50: £1,200.50=Amount []",
    "5%: dropped [A share isn't an “amount”.\nNor is a time.]",
    "Stoke-on-Trent: open [Ask the map room.]",
    "Chloe\u{301}: Chloe\u{301}=Person []",
    "北京: 北京=Place []",
    "Oslo: dropped [Overruled.]",
    "Bank of New York Mellon: The Bank=Place [The building.]",
    "New York: open []",
    "York Mellon: Mellon=Person [A founder.]",
    "Kim Lee: Kim Lee=Person [Whole names.]",
    "Lee: dropped [Part of a name.]",
  ]
  expect minutes.general_note == "Meet again in March."
}
