import test_tabs { TestFile, open_tab }
import ../rules/fixtures { saved_apostrophes }
import ./steps { drop_on, example_disputes, mark_words, marked_as, settle_as, tab_with_file }

with test_tabs

test "a saved file opens in another browser, and a damaged one is refused" {
  tab = example_disputes()
  settle_as(tab, "council", "Chloé")
  for target in ["This study", "Save as a file"] { tab.click(target) }
  body = tab.downloads()[0].body

  other = open_tab("/", browser: "laptop")
  drop_on(other, [TestFile { name: "cut.json", body: body[..100] }])
  expect other.is_visible("That isn't a study that this page saved.")
  drop_on(other, [TestFile { name: "whole.json", body }])
  expect other.is_visible("1 of 12 disputes settled")
}

test "a copy of an old study's setup, or its next round, splits words as a new study does" {
  tab = tab_with_file(saved_apostrophes)
  route = each(["This study", "Edit a copy of the setup"], ["Outcome", "Plan the next round"])
  for target in route { tab.click(target) }
  tab.type("Passages", "L'Oréal quitte l'Italie")
  for target in ["Start taking turns", "Take Ann’s turn"] { tab.click(target) }
  mark_words(tab, "L", "Oréal", "Place")
  mark_words(tab, "Italie", "Italie", "Place")
  expect marked_as(tab, "Place") == ["L'Oréal", "Italie"]
}
