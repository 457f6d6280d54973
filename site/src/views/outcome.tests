import test_tabs { BrowserTab, css }
import ../rules/helpers { in_meeting, jordan_trip, meeting_of, span, trips_plan }
import ./steps { example_disputes, marked_as, relabel, save_by, settle_as, start_meeting, tab_with }

with test_tabs

test "the outcome has what was unanimous or settled, with the notes, and both can be downloaded" {
  tab = example_disputes()
  settle_as(tab, "Dr Priya Nair", "Ben")
  tab.type("What should they add?", "No titles.")
  settle_as(tab, "this week", "Leave it unmarked")
  settle_as(tab, "next spring", "Amara")
  tab.click("Outcome")
  expect tab.is_visible("9 disputes are still open")
  expect marked_as(tab, "Person") == ["Priya Nair", "Tom Reilly", "Agnes Moss", "Sam Adeyemi"]
  expect marked_as(tab, "Time") == ["1998", "Saturday", "Monday", "next spring", "March", "14 June"]
  expect tab.texts(css(".note > *"))
    == ["Person", "No titles.", "“Priya Nair” is marked Person in passage 1."]

  tab.type("Anything else?", "More goats.")
  for target in ["Minutes", "Labels as JSON"] { tab.click(target) }
  expect tab.downloads()[0].text().contains("in passage 1.)\n- More goats.\n")
  expect tab.downloads()[1]
    .text()
    .contains(`{"start":3,"end":13,"text":"Priya Nair","label":"Person"}`)

  tab.click("1 to settle in passage 1")
  expect tab.is_visible("Label clash in passage 1")
}

test "the next round has the notes in its guidelines, and replaces a draft only after asking" {
  tab = example_disputes()
  tab.click("Portmarrow")
  tab.type("What should they add?", "A team isn't a place.")
  for target in ["This study", "Edit a copy of the setup"] { tab.click(target) }
  expect tab.is_visible("6 passages, one to a line")
  tab.back()
  for target in ["Outcome", "Plan the next round", "Replace"] { tab.click(target) }
  expect tab.value("Title") == "Names in the Portmarrow Gazette, round 2"
  expect tab.value("Guideline 1") == "The name of a person."
  expect tab.value("Guideline 2") == "A company, club or public body.\nA team isn't a place."
  expect tab.value("Guideline 3").ends_with("map.\nA team isn't a place.")
  expect tab.value("Passages") == ""
}

// Only Ann marked "Jordan", as a Person. The meeting has made it a Place, and noted why.
fn jordan() -> BrowserTab {
  tab = tab_with(meeting_of(trips_plan(passages: ["We saw Jordan"]), [[span(2, 3)]]))
  relabel(tab, "Place")
  tab.type("What should they add?", "Countries count")
  tab
}

// Goes from the dispute to the next round, and returns the note's line in the minutes.
fn expect_filed_under(tab: BrowserTab, labels: [Text]) -> Text {
  expect tab.texts(css(".as-written .label-chip")) == labels
  tab.click("Outcome")
  expect tab.texts(css(".note .label-chip")) == labels
  lines = save_by(tab, "Minutes").text().lines().filter(line => line.contains("Countries count"))
  tab.click("Plan the next round")
  for at, label in ["Person", "Place"] {
    expect tab.value("Guideline {at + 1}") == if labels.has(label) { "Countries count" } else { "" }
  }

  lines.join("\n")
}

test "a note also goes under the label that its dispute was settled with" {
  expect expect_filed_under(jordan(), ["Person", "Place"])
    == "- Person / Place: Countries count (“Jordan” is marked Place in passage 1.)"
}

test "a note loses the added label when its dispute is reopened or settled otherwise" {
  (step, outcome) = each(
    (Text("Reopen"), "isn't settled"),
    (css(".choice:last-child"), "gets no span of its own"),
    (css(".choice:first-child"), "is marked Person"),
  )
  tab = jordan()
  tab.click(step)
  expect expect_filed_under(tab, ["Person"])
    == "- Person: Countries count (“Jordan” {outcome} in passage 1.)"
}

test "each download is named for its study, and the agreed labels have just the compared passage" {
  tab = tab_with(jordan_trip())
  start_meeting(tab)
  relabel(tab, "Place")
  for target in ["Outcome", "Minutes", "This study", "Save as a file", "Labels as JSON"] {
    tab.click(target)
  }

  expect tab.downloads().map(file => file.name)
    == ["Trips - minutes.md", "Trips.json", "Trips - agreed.jsonl"]
  expect tab.downloads()[2].text()
    == `{"passage":1,"text":"We saw Jordan","spans":[{"start":7,"end":13,"text":"Jordan","label":"Place"}],"unsettled":0}`
      + "\n"
}

test "“Anything else?” ends the minutes' notes, and doesn't reach the next round" {
  tab = tab_with(in_meeting(jordan_trip()))
  relabel(tab, "Place")
  tab.type("What should they add?", "Countries count")
  tab.click("Outcome")
  tab.type("Anything else?", "Read slowly")
  expect save_by(tab, "Minutes").text().contains("\n- Read slowly\n\n## Boundary quibbles\n")
  tab.click("Plan the next round")
  fields = ["Title", "People", "Label 1", "Guideline 1", "Label 2", "Guideline 2", "Passages"]
  expect fields.map(field => tab.value(field))
    == ["Trips, round 2", "", "Person", "Countries count", "Place", "Countries count", ""]
  expect not tab.screen().contains("Read slowly")
}
