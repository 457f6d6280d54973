import test_tabs { css, open_tab }
import ./rules/helpers { finished, numbered_people, plan_for, span, study_of }
import ./rules/round { Plan }
import ./rules/study { Study }
import ./views/steps { mark_words, save_by, start_meeting, tab_with }

with test_tabs

test "the first screen shows who marked what in a passage" {
  tab = open_tab("/")
  expect tab.count(css(".bar[data-person=Amara]")) == 4
  expect tab.count(css(".bar[data-person=Ben]")) == 3

  // There's a bar for each word and for each gap between them.
  expect tab.count(css(".bar[data-tip='Amara: Person']")) == 5
  expect tab.count(css(".bar[data-tip='Ben: Person']")) == 3
}

test "README.md's first study runs as it's shown" {
  set_time_limit(120s)
  tab = open_tab("/")
  tab.click("Set up a study")
  for (field, text) in [
    ("Title", "Trips"),
    ("People", "Ann, Bo"),
    ("Label 1", "Person"),
    ("Label 2", "Place"),
    ("Passages", "Kim Lee went to Paris\nAna left Rome today"),
  ] {
    tab.type(field, text)
  }

  for target in ["Start taking turns", "Take Ann’s turn"] { tab.click(target) }
  mark_words(tab, "Kim", "Lee", "Person")
  mark_words(tab, "Paris", "Paris", "Place")
  tab.click("Finish passage")
  mark_words(tab, "Ana", "Ana", "Person")
  mark_words(tab, "Rome", "Rome", "Place")
  for target in ["Finish passage", "End my turn", "Take Bo’s turn"] { tab.click(target) }
  mark_words(tab, "Kim", "Kim", "Person")
  mark_words(tab, "Paris", "Paris", "Place")
  tab.click("Finish passage")
  mark_words(tab, "Rome", "Rome", "Person")
  for target in ["Finish passage", "End my turn"] { tab.click(target) }
  start_meeting(tab)
  expect tab.texts(css(".figure, .overall .verdict")) == ["0.46", "Needs work", "1", "1", "1"]

  for (step, title, words) in [
    ("Disputes", "Boundary quibble in passage 1", "Kim Lee"),
    ("Next dispute", "Label clash in passage 2", "Rome"),
    ("Next dispute", "Outright miss in passage 2", "Ana"),
  ] {
    tab.click(step)
    expect tab.is_visible(title) and tab.texts(css("[aria-selected=true] .entry")) == [words]
    tab.click(css(".choice", showing: "Ann"))
    if words == "Rome" { tab.type("What should they add?", "A city is a place.") }
  }

  tab.click("See the outcome")
  agreed = save_by(tab, "Labels as JSON")
  expect agreed.name == "Trips - agreed.jsonl"
    and agreed.text().lines() == [
      `{"passage":1,"text":"Kim Lee went to Paris","spans":[{"start":0,"end":7,"text":"Kim Lee","label":"Person"},{"start":16,"end":21,"text":"Paris","label":"Place"}],"unsettled":0}`,
      `{"passage":2,"text":"Ana left Rome today","spans":[{"start":0,"end":3,"text":"Ana","label":"Person"},{"start":9,"end":13,"text":"Rome","label":"Place"}],"unsettled":0}`,
    ]
  tab.click("Plan the next round")
  expect tab.value("Guideline 2") == "A city is a place."
}

test "a study is added once, survives a reload, and is deleted only after asking" {
  tab = open_tab("/")
  tab.click("Take a turn in the example")
  tab.back()
  tab.click("Take a turn in the example")
  tab.reload()
  expect tab.is_visible("Whose turn is it?")
  tab.click("Coding Agreement Meeting")
  tab.click("Delete Names in the Portmarrow Gazette")
  tab.click("Cancel")
  expect tab.texts(css(".list small")) == ["Taking turns · Amara, Ben, Chloé, Guest"]
  tab.click("Delete Names in the Portmarrow Gazette")
  tab.click("Delete")
  tab.visit("/?study=1")
  expect tab.is_visible("That study isn't saved in this browser.")
}

test "on a phone, bars stay under their words when a span wraps" {
  tab = open_tab("/")
  tab.resize(390, 800)
  word = tab.bounding_box(css(".piece", text: "St"))
  bar = tab.bounding_box(css(".bar[data-person][data-tip='Amara: Organisation']"))
  expect (bar.x - word.x).abs() < 1.0 and (bar.width - word.width).abs() < 1.0
  expect 0.0 < bar.y - (word.y + word.height) < 5.0
}

test "every screen fits a phone" {
  tab = open_tab("/")
  tab.resize(360, 740)
  route: List<Text> = [
    "Take a turn in the example",
    "Take Ben’s turn",
    "I'm Ben",
    "End my turn",
    "Open the meeting",
    "Show the marks",
    "Disputes",
    "Marks",
    "Outcome",
    "Plan the next round",
    "Coding Agreement Meeting",
  ]
  for target in route {
    tab.click(target)
    expect not tab.overflows_horizontally(css("html"))
  }
}

test "a double click that removes, finishes or settles something does just what a click does" {
  set_time_limit(120s)
  form: List<Text> = ["See an example meeting", "This study", "Edit a copy of the setup"]
  turn: List<Text> = ["Take a turn in the example", "Take Chloé’s turn", "I'm Chloé"]
  ruling: List<Text> = ["See an example meeting", "Disputes", css(".choice:first-child")]
  route = each(
    form + ["Remove label 1"],
    form + ["Remove label 3"],
    form + ["Remove label 4"],
    form + ["Remove: Amara"],
    turn + ["Finish passage"],
    turn + ["Passage 1, finished", "Mark as unfinished"],
    turn + ["Passage 1, finished", steps.word("Nair"), "Erase"],
    ruling,
    ruling + ["Reopen"],
    ruling + ["Settle by majority", "Settle"],
  )
  (once, twice) = (open_tab("/"), open_tab("/", browser: "other"))
  for at, target in route {
    once.click(target)
    if at < route.size - 1 { twice.click(target) } else { twice.double_click(target) }
  }

  expect twice.screen() == once.screen()
}

// Five people mark ten spans in each of fifty passages, and the last one has every other label
// wrong.
fn large_study() -> Study {
  plan = plan_for(
    List.filled(50, "The quick brown fox jumps over the lazy old dog. ".repeat(10)),
    people: numbered_people(5),
    labels: List.filled_by(6, at => "Label {at}"),
  )
  study_of(Plan { ..plan, title: "Large" }, List.filled_by(5, person => {
    marked =
      List.filled_by(10, at => span(at * 10, at * 10 + 3, if person == 4 { at % 2 } else { 0 }))
    List.filled(50, finished(marked))
  }))
}

test "a meeting works with 2,500 marks" {
  set_time_limit(120s)
  tab = tab_with(large_study())
  start_meeting(tab)
  expect tab.texts(css(".figure"))[1..] == ["0", "250", "0"]
  tab.click("Disputes")
  expect tab.is_visible("Label clash in passage 1")
  tab.click(css(".choice:first-child"))
  expect tab.is_visible("1 of 250 disputes settled")
  tab.type("What should they add?", "Be careful")
  expect tab.value("What should they add?") == "Be careful"
  for target in ["Settle by majority", "Settle"] { tab.click(target) }
  expect tab.is_visible("Settled 249 disputes by majority. 0 are still open.")
}

test "random steps break nothing, in the form, a turn or a meeting" {
  set_time_limit(120s)
  tab = match each("form", "turn", "meeting") {
    "form" => open_tab("/?new")
    "turn" => steps.guests_turn()
    else => steps.example_disputes()
  }

  tab.run_random_steps(60)
}
