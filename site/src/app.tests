import test_tabs { css, open_tab }

with test_tabs

test "the first screen shows who marked what in a passage" {
  tab = open_tab("/")
  expect tab.count(css(".bar[data-name=Amara]")) == 4
  expect tab.count(css(".bar[data-name=Ben]")) == 3

  // There's a bar for each word and for each gap between them.
  expect tab.count(css(".bar[data-tip='Amara: Person']")) == 5
  expect tab.count(css(".bar[data-tip='Ben: Person']")) == 3
}
