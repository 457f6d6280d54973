import test_tabs { BrowserTab, css, open_tab }
import ../rules/helpers { meeting_of, plan_for, span, visits }
import ../rules/spans { Span }
import ./steps {
  drop_on, example_disputes, example_meeting, file_of, marked_as, settle_as, tab_with,
}

with test_tabs

test "the disputes are queued by kind, and a kind's tile leads to its first" {
  tab = example_meeting()
  tab.click(css(".tile", showing: "Label clashes"))
  expect tab.is_visible("Label clash in passage 1")
  expect tab.texts(css(".kind, .entry")) == [
    "Boundary quibbles 0/5",
    "Dr Priya Nair",
    "Mayor Ines Okafor",
    "the Harbour Trust",
    "University of Kelby",
    "Portmarrow Silver Band",
    "Label clashes 0/4",
    "St Brendan’s Hospital",
    "Portmarrow",
    "Kelby",
    "Blue Anchor",
    "Outright misses 0/3",
    "this week",
    "next spring",
    "council",
    "Full agreements 13/13",
  ]
}

test "Next passes over what's settled, and goes round to what was skipped" {
  tab = example_disputes()
  settle_as(tab, "Dr Priya Nair", "Ben")
  settle_as(tab, "council", "Chloé")
  tab.click("next spring")
  tab.click("Next dispute")
  expect tab.texts(css("[aria-selected=true] .entry")) == ["Mayor Ines Okafor"]
  expect tab.texts(css(".kind small")) == ["1/5", "0/4", "1/3", "13/13"]
  expect tab.is_visible("2 of 12 disputes settled")
}

test "on a phone, the dispute stays in view as the queue moves on" {
  tab = example_disputes()
  tab.resize(390, 700)
  for target in ["Next dispute", "Portmarrow"] {
    tab.click(target)
    expect 0.0 <= tab.bounding_box(css("#dispute-title")).y < 500.0
  }
}

const by_majority = "Settle by majority"
const none_to_settle = "A majority can settle none of the open disputes."

fn visits_disputes() -> BrowserTab {
  tab = tab_with(visits())
  tab.click("Disputes")
  tab
}

fn second_tab() -> BrowserTab {
  tab = open_tab("/?study=1")
  tab.click("Disputes")
  tab
}

fn entry(words: Str) -> Text { css(".entry", showing: words) }
fn shown(tab: BrowserTab) -> List<Text> { tab.texts(css("[aria-selected=true] .entry")) }

// Presses the button, and returns what it asks.
fn ask(tab: BrowserTab) -> Text {
  tab.click(by_majority)
  tab.texts(css("dialog h2")).join(" ")
}

test "the majority's four disputes are settled after a yes, and the fifth is shown" {
  tab = tab_with(visits())
  expect tab.texts(css(".figure")) == ["0.63", "2", "1", "2"]
  tab.click("Disputes")
  before = tab.stored(:unsent, "studies")
  expect ask(tab) == "Settle 4 disputes by majority?"
  tab.click("Cancel")
  expect tab.is_visible("0 of 5 disputes settled") and tab.stored(:unsent, "studies") == before
  expect shown(tab) == ["Kim Lee"]
  for target in [by_majority, "Settle"] { tab.click(target) }
  expect tab.is_visible("Settled 4 disputes by majority. 1 is still open.")
  expect shown(tab) == ["New York"] and tab.is_focused(css("#dispute-title"))
  tab.reload()
  expect tab.texts(css(".figure")) == ["0.63", "2", "1", "2"]
  tab.click("Outcome")
  expect marked_as(tab, "Person") == ["Kim Lee", "Ana"]
  expect marked_as(tab, "Place") == ["Paris", "Rome"]
}

test "the majority changes no settled dispute and no note" {
  tab = visits_disputes()
  settle_as(tab, "Paris", "Person")
  notes = [("Paris", "Paris Hilton?"), ("Ana", "First names count.")]
  for (words, note) in notes {
    tab.click(entry(words))
    tab.type("What should they add?", note)
  }

  expect ask(tab) == "Settle 3 disputes by majority?"
  tab.click("Settle")
  expect tab.is_visible("4 of 5 disputes settled")
  for (words, note) in notes {
    tab.click(entry(words))
    expect tab.value("What should they add?") == note
    expect tab.texts(css(".choice[aria-pressed=true] .label-chip")) == ["Person"]
  }
}

test "the button says when it can settle none, takes a reopened dispute, and goes with the last" {
  tab = visits_disputes()
  for target in [by_majority, "Settle", by_majority] { tab.click(target) }
  expect tab.count(css("dialog")) == 0 and tab.is_visible(none_to_settle)
  tab.click(entry("today"))
  expect tab.texts(css(".choice[aria-pressed=true] .quote")) == ["Leave it unmarked"]
  tab.click("Reopen")
  expect ask(tab) == "Settle 1 dispute by majority?"
  tab.click("Settle")
  expect tab.is_visible("Settled 1 dispute by majority. 1 is still open.")
  expect tab.is_visible(by_majority)
  tab.click(css(".choice:first-child"))
  expect tab.is_visible("5 of 5 disputes settled") and not tab.is_visible(by_majority)
}

test "what another tab settles during the question is kept, and isn't counted" {
  (tab, other) = (visits_disputes(), second_tab())
  expect ask(tab) == "Settle 4 disputes by majority?"
  settle_as(other, "Paris", "Person")
  tab.click("Settle")
  expect tab.is_visible("Settled 3 disputes by majority. 1 is still open.")
  for each in [tab, other] {
    each.click("Outcome")
    expect marked_as(each, "Person") == ["Kim Lee", "Paris", "Ana"]
  }
}

test "what another tab reopens during the question stays open, and a note of its is kept" {
  (tab, other) = (visits_disputes(), second_tab())
  other.click(css(".choice:last-child"))
  expect ask(tab) == "Settle 3 disputes by majority?"
  other.click("Reopen")
  other.type("What should they add?", "Let's talk.")
  tab.click("Settle")
  expect tab.is_visible("Settled 3 disputes by majority. 2 are still open.")
  expect shown(tab) == ["Kim Lee"] and tab.value("What should they add?") == "Let's talk."
}

test "when two tabs ask at once, the second yes finds nothing left" {
  (tab, other) = (visits_disputes(), second_tab())
  for each in [tab, other] { expect ask(each) == "Settle 4 disputes by majority?" }
  other.click("Settle")
  other.click(css(".choice:first-child"))
  tab.click("Settle")
  expect tab.is_visible("Settled 0 disputes by majority. 0 are still open.")
  expect tab.is_visible("5 of 5 disputes settled")
}

test "leaving a study during the question settles nothing, there or in the next study" {
  tab = example_meeting()
  tab.click("Coding Agreement Meeting")
  drop_on(tab, [file_of("visits.json", visits())])
  tab.click("Disputes")
  before = tab.stored(:unsent, "studies")
  expect ask(tab) == "Settle 4 disputes by majority?"
  for _ in 0..2 { tab.back() }
  expect tab.is_visible("0 of 12 disputes settled")
  expect tab.count(css("dialog")) == 0 and tab.stored(:unsent, "studies") == before
}

test "one long span against two short ones goes whichever way most people marked it" {
  long: List<Span> = [span(0, 3)]
  apart: List<Span> = [span(0, 1), span(2, 3)]
  (middle, report, current, agreed) = each(
    (
      apart,
      "Settled 2 disputes by majority. 0 are still open.",
      "Smith and Jones , settled",
      "Smith|Jones",
    ),
    (long, "Settled 1 dispute by majority. 1 is still open.", "Jones", "Smith and Jones"),
  )
  plan = plan_for(["Smith and Jones met"], people: ["Ann", "Bo", "Cy"], labels: ["Person"])
  tab = tab_with(meeting_of(plan, [long, middle, apart]))
  for target in ["Disputes", by_majority, "Settle"] { tab.click(target) }
  expect tab.is_visible(report) and shown(tab) == [current]
  expect tab.is_focused(css("#dispute-title"))
  tab.click("Outcome")
  expect marked_as(tab, "Person").join("|") == agreed
}

test "two against one, with two who marked nothing, is no majority" {
  (person, place) = (span(2, 3), span(2, 3, 1))
  plan = plan_for(["We saw Jordan"], people: steps.staff, labels: ["Person", "Place"])
  tab = tab_with(meeting_of(plan, [[place], [place], [person]]))
  for target in ["Disputes", by_majority] { tab.click(target) }
  expect tab.count(css("dialog")) == 0 and tab.is_visible(none_to_settle)
  expect tab.is_visible("0 of 1 dispute settled")
}
