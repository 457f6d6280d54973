// Working on while the browser's storage is full.
import test_tabs { css, open_tab }
import ./views/steps { guests_turn, word }

with test_tabs

test "a turn that couldn't be saved isn't lost to a reload without asking" {
  tab = guests_turn()
  tab.set_storage_full(true)
  for target in [word("1998"), "Label as Time", "Dismiss", "Finish passage", "End my turn"] {
    tab.click(target)
  }

  expect tab.texts(css(".person small"))[3] == "1 of 6 finished"
  tab.reload()
  expect tab.browser_messages() == ["Leave site?"]
}

test "any kind of work gets a lasting warning, and a question on leaving, just while it's unsaved" {
  set_time_limit(120s)
  cases: List<(List<Text>, Text?, List<Text>)> = [
    ([], none, ["See an example meeting"]),
    (["Set up a study"], "Title", []),
    (["Take a turn in the example"], "Another person's name", ["Join"]),
    (["Take a turn in the example", "Take Guest’s turn"], none, ["Finish passage"]),
    (["Take a turn in the example", "Open the meeting"], none, ["Show the marks"]),
    (["See an example meeting", "Disputes"], none, [css(".choice:first-child")]),
    (["See an example meeting", "Outcome"], "Anything else?", []),
  ]
  (route, field, presses) = cases[each(0..7)]
  is_full = each(false, true)
  tab = open_tab("/")
  for target in route { tab.click(target) }
  tab.set_storage_full(is_full)
  if field is some(name) { tab.type(name, "Dee") }
  for target in presses { tab.click(target) }
  if is_full { tab.click("Dismiss") }

  // Going to another screen loses nothing, so it needs no question.
  tab.click("Coding Agreement Meeting")
  expect tab.is_visible("Your studies") and tab.is_visible(css("#unsaved")) == is_full
  tab.reload()
  expect tab.browser_messages().size == if is_full { 1 } else { 0 }
}

test "once there's room again, the next change saves the earlier ones and ends the warning" {
  tab = guests_turn()
  for is_full in [true, false] {
    tab.set_storage_full(is_full)
    tab.click("Finish passage")
    expect tab.is_visible(css("#unsaved")) == is_full
  }

  tab.reload()
  expect tab.browser_messages().is_empty()
  expect tab.texts(css(".person small"))[3] == "2 of 6 finished"
}
