// Studies that an earlier version of the page saved.
import test_tabs { BrowserTab, css, open_tab }
import ./rules/fixtures { saved_apostrophes, saved_meeting, saved_turns }
import ./views/steps { drop_on, marked_as, shelf_text, text_file }

with test_tabs

test "the studies that a browser saved in January 2027 are still there, as they were left" {
  tab = open_tab("/")
  tab.store(:unsent, "studies", shelf_text(saved_meeting, saved_turns))
  tab.visit("/?study=1")
  for target in ["Take Eli’s turn", "I'm Eli"] { tab.click(target) }
  expect tab.is_visible("Passage 2 of 4") and marked_as(tab, "Place") == ["서울"]

  tab.visit("/?study=2")
  expect tab.texts(css(".figure")) == ["0.73", "4", "3", "2"]
  expect tab.is_visible("7 of 9 disputes settled")
  tab.click("Outcome")
  expect marked_as(tab, "Person") == ["O'Shea", "Chloe\u{301}", "Mellon", "Kim Lee"]
  expect marked_as(tab, "Place") == ["北京", "The Bank"]
  expect marked_as(tab, "Amount") == ["£1,200.50"]
  expect tab.count(css(".note")) == 8
  expect tab.texts(css(".note > *"))[..3]
    == ["Person", "No titles.", "“O'Shea” is marked Person in passage 1."]
  expect tab.value("Anything else?") == "Meet again in March."
}

fn expect_whole_apostrophes(tab: BrowserTab) {
  expect tab.texts(css(".figure")) == ["0.57", "0", "0", "1"]
  for target in ["Disputes", "Mark it another way"] { tab.click(target) }
  expect tab.texts(css(".word")) == ["Il", "quitte", "l'Italie", "pour", "l’Élysée"]
  tab.click("Cancel")
  expect tab.texts(css(".piece:not(.aside), .choice:first-child .quote, .entry"))
    == ["l’Élysée", "“l’Élysée”", "l’Élysée"]
  for target in ["Outcome", "Labels as JSON"] { tab.click(target) }
  expect marked_as(tab, "Place") == ["l'Italie"]
  agreed = tab.downloads().last() else panic("the labels were downloaded")
  expect agreed.text().contains(`[{"start":10,"end":18,"text":"l'Italie","label":"Place"}]`)
}

test "a study that was saved with l'Italie as one word keeps it, however it's changed and moved" {
  tab = open_tab("/")
  tab.store(:unsent, "studies", shelf_text(saved_apostrophes, saved_turns))
  tab.visit("/?study=2")
  expect_whole_apostrophes(tab)
  tab.type("Anything else?", "Leave out the article.")
  tab.reload()
  expect_whole_apostrophes(tab)
  for target in ["This study", "Save as a file"] { tab.click(target) }

  other = open_tab("/", browser: "laptop")
  for file in [Text(saved_apostrophes), tab.downloads()[2].text()] {
    other.visit("/")
    drop_on(other, [text_file("study.json", file)])
    expect_whole_apostrophes(other)
  }

  expect other.value("Anything else?") == "Leave out the article."
}
