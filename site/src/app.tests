import test_tabs { css, open_tab }

with test_tabs

test "the first screen shows who marked what in a passage" {
  tab = open_tab("/")
  expect tab.count(css(".bar[data-name=Amara]")) == 4
  expect tab.count(css(".bar[data-name=Ben]")) == 3

  // There's a bar for each word and for each gap between them.
  expect tab.count(css(".bar[data-tip='Amara: Person']")) == 5
  expect tab.count(css(".bar[data-tip='Ben: Person']")) == 3
}

test "a study is added once, survives a reload, and is deleted only after asking" {
  tab = open_tab("/")
  tab.click("Take a turn in the example")
  tab.back()
  tab.click("Take a turn in the example")
  tab.reload()
  expect tab.is_visible("Whose turn is it?")
  tab.click("Coding Agreement Meeting")
  tab.click("Delete Names in the Portmarrow Gazette")
  tab.click("Cancel")
  expect tab.texts(css(".list small")) == ["Taking turns · Amara, Ben, Chloé, Guest"]
  tab.click("Delete Names in the Portmarrow Gazette")
  tab.click("Delete")
  tab.visit("/?study=1")
  expect tab.is_visible("That study isn't saved in this browser.")
}

test "on a phone, bars stay under their words when a span wraps" {
  tab = open_tab("/")
  tab.resize(390, 800)
  word = tab.bounding_box(css(".piece", text: "St"))
  bar = tab.bounding_box(css(".bar[data-name][data-tip='Amara: Organisation']"))
  expect (bar.x - word.x).abs() < 1.0 and (bar.width - word.width).abs() < 1.0
  expect 0.0 < bar.y - (word.y + word.height) < 5.0
}

test "every screen fits a phone" {
  tab = open_tab("/")
  tab.resize(360, 740)
  route: List<Text> = [
    "Take a turn in the example",
    "Take Ben’s turn",
    "I'm Ben",
    "End my turn",
    "Open the meeting",
    "Show the marks",
    "Disputes",
    "Marks",
    "Outcome",
    "Plan the next round",
    "Coding Agreement Meeting",
  ]
  for target in route {
    tab.click(target)
    expect not tab.overflows_horizontally(css("html"))
  }
}
