import test_tabs { css, open_tab }

with test_tabs

test "the first screen shows who marked what in a passage" {
  tab = open_tab("/")
  expect tab.count(css(".bar[data-name=Amara]")) == 4
  expect tab.count(css(".bar[data-name=Ben]")) == 3

  // There's a bar for each word and for each gap between them.
  expect tab.count(css(".bar[data-tip='Amara: Person']")) == 5
  expect tab.count(css(".bar[data-tip='Ben: Person']")) == 3
}

test "a study is added once, survives a reload, and is deleted only after asking" {
  tab = open_tab("/")
  tab.click("Take a turn in the example")
  tab.back()
  tab.click("Take a turn in the example")
  tab.reload()
  expect tab.is_visible("Whose turn is it?")
  tab.click("Coding Agreement Meeting")
  tab.click("Delete Names in the Portmarrow Gazette")
  tab.click("Cancel")
  expect tab.texts(css(".list small")) == ["Taking turns · Amara, Ben, Chloé"]
  tab.click("Delete Names in the Portmarrow Gazette")
  tab.click("Delete")
  tab.visit("/?study=1")
  expect tab.is_visible("That study isn't saved in this browser.")
}
