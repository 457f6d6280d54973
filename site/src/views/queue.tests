import test_tabs { css }
import ./steps { example_disputes, example_meeting, settle_as }

with test_tabs

test "the disputes are queued by kind, and a kind's tile leads to its first" {
  tab = example_meeting()
  tab.click(css(".tile", showing: "Label clashes"))
  expect tab.is_visible("Label clash in passage 1")
  expect tab.texts(css(".kind, .entry")) == [
    "Boundary quibbles 0/5",
    "Dr Priya Nair",
    "Mayor Ines Okafor",
    "the Harbour Trust",
    "University of Kelby",
    "Portmarrow Silver Band",
    "Label clashes 0/4",
    "St Brendan’s Hospital",
    "Portmarrow",
    "Kelby",
    "Blue Anchor",
    "Outright misses 0/3",
    "this week",
    "next spring",
    "council",
    "Full agreements 13/13",
  ]
}

test "Next passes over what's settled, and goes round to what was skipped" {
  tab = example_disputes()
  settle_as(tab, "Dr Priya Nair", "Ben")
  settle_as(tab, "council", "Chloé")
  tab.click("next spring")
  tab.click("Next dispute")
  expect tab.texts(css("[aria-selected=true] .entry")) == ["Mayor Ines Okafor"]
  expect tab.texts(css(".kind small")) == ["1/5", "0/4", "1/3", "13/13"]
  expect tab.is_visible("2 of 12 disputes settled")
}

test "on a phone, the dispute stays in view as the queue moves on" {
  tab = example_disputes()
  tab.resize(390, 700)
  for target in ["Next dispute", "Portmarrow"] {
    tab.click(target)
    expect 0.0 <= tab.bounding_box(css("#dispute-title")).y < 500.0
  }
}
