import test_tabs { css }
import ./steps { example_disputes, marked_as, settle_as }

with test_tabs

test "the outcome has what was unanimous or settled, with the notes, and both can be downloaded" {
  tab = example_disputes()
  settle_as(tab, "Dr Priya Nair", "Ben")
  tab.type("What should they add?", "No titles.")
  settle_as(tab, "this week", "Leave it unmarked")
  settle_as(tab, "next spring", "Amara")
  tab.click("Outcome")
  expect tab.is_visible("9 disputes are still open")
  expect marked_as(tab, "Person") == ["Priya Nair", "Tom Reilly", "Agnes Moss", "Sam Adeyemi"]
  expect marked_as(tab, "Time") == ["1998", "Saturday", "Monday", "next spring", "March", "14 June"]
  expect tab.texts(css(".note > *"))
    == ["Person", "No titles.", "“Priya Nair” is marked Person in passage 1."]

  tab.type("Anything else?", "More goats.")
  for target in ["Minutes", "Labels as JSON"] { tab.click(target) }
  expect tab.downloads()[0].text().contains("in passage 1.)\n- More goats.\n")
  expect tab.downloads()[1]
    .text()
    .contains(`{"start":3,"end":13,"text":"Priya Nair","label":"Person"}`)

  tab.click("1 to settle in passage 1")
  expect tab.is_visible("Label clash in passage 1")
}

test "the next round has the notes in its guidelines, and replaces a draft only after asking" {
  tab = example_disputes()
  tab.click("Portmarrow")
  tab.type("What should they add?", "A team isn't a place.")
  for target in ["This study", "Edit a copy of the setup"] { tab.click(target) }
  expect tab.is_visible("6 passages, one to a line")
  tab.back()
  for target in ["Outcome", "Plan the next round", "Replace"] { tab.click(target) }
  expect tab.value("Title") == "Names in the Portmarrow Gazette, round 2"
  expect tab.value("Guideline 1") == "The name of a person."
  expect tab.value("Guideline 2") == "A company, club or public body.\nA team isn't a place."
  expect tab.value("Guideline 3").ends_with("map.\nA team isn't a place.")
  expect tab.value("Passages") == ""
}
