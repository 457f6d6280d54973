import test_tabs { css }
import ./steps { example_disputes, example_meeting, settle_as }

with test_tabs

test "the disputes are queued by kind, and a kind's tile leads to its first" {
  tab = example_meeting()
  tab.click(css(".tile", showing: "Label clashes"))
  expect tab.is_visible("Label clash in passage 1")
  expect tab.texts(css(".kind-boundary .entry")) == [
    "Dr Priya Nair",
    "Mayor Ines Okafor",
    "the Harbour Trust",
    "University of Kelby",
    "Portmarrow Silver Band",
  ]
  expect tab.texts(css(".kind-clash .entry"))
    == ["St Brendan’s Hospital", "Portmarrow", "Kelby", "Blue Anchor"]
  expect tab.texts(css(".kind-miss .entry")) == ["this week", "next spring", "council"]
}

test "Next passes over what's settled, and goes round to what was skipped" {
  tab = example_disputes()
  settle_as(tab, "Dr Priya Nair", "Ben")
  settle_as(tab, "council", "Chloé")
  tab.click("next spring")
  tab.click("Next dispute")
  expect tab.texts(css(".entry[aria-current]")) == ["Mayor Ines Okafor"]
  expect tab.texts(css("summary small")) == ["1/5", "0/4", "1/3", "13/13"]
  expect tab.is_visible("2 of 12 disputes settled")
}
