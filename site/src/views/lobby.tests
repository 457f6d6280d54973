import test_tabs { css }
import ./steps { example_lobby }

with test_tabs

test "a latecomer can join, but not with a blank name or someone else's" {
  tab = example_lobby()
  for name in ["  ", " BEN ", " Dee "] {
    tab.type("Another person's name", name)
    tab.press("enter")
  }

  expect tab.texts(css(".person strong")) == ["Amara", "Ben", "Chloé", "Guest", "Dee"]
  expect tab.texts(css(".person small")) == [6, 6, 5, 0, 0].map(done => "{done} of 6 finished")
}

test "before the meeting opens, the page says what will be left out" {
  tab = example_lobby()
  expect tab.is_visible("6 of 6 passages can be compared.")
  tab.click("Open the meeting")
  expect tab.has_text(
    css("dialog"),
    "any more. Chloé’s comparison leaves out 1 unfinished passage.",
  )
  tab.click("Cancel")
  expect tab.is_visible("Whose turn is it?")
}
