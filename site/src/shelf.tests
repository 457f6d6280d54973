import test_tabs { css, open_tab }
import ./rules/fixtures { saved_meeting, saved_turns }
import ./views/steps { marked_as }

with test_tabs

test "the studies that a browser saved in January 2027 are still there, as they were left" {
  both = "\{\"id\":2,\"study\":{saved_meeting}\},\{\"id\":1,\"study\":{saved_turns}\}"
  tab = open_tab("/")
  tab.store(:unsent, "studies", "\{\"entries\":[{both}],\"last_id\":2\}")
  tab.visit("/?study=1")
  for target in ["Take Eli’s turn", "I'm Eli"] { tab.click(target) }
  expect tab.is_visible("Passage 2 of 4") and marked_as(tab, "Place") == ["서울"]

  tab.visit("/?study=2")
  expect tab.texts(css(".figure")) == ["0.73", "3", "3", "3"]
  expect tab.is_visible("7 of 9 disputes settled")
  tab.click("Outcome")
  expect marked_as(tab, "Person") == ["O'Shea", "Chloe\u{301}", "Mellon", "Kim Lee"]
  expect marked_as(tab, "Place") == ["北京", "The Bank"]
  expect marked_as(tab, "Amount") == ["£1,200.50"]
  expect tab.count(css(".note")) == 8
  expect tab.texts(css(".note > *"))[..3]
    == ["Person", "No titles.", "“O'Shea” is marked Person in passage 1."]
  expect tab.value("Anything else?") == "Meet again in March."
}
