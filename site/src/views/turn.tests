import test_tabs { css, open_tab }
import ./steps { guests_turn, mark_words }

with test_tabs

test "nobody's marks show outside their own turn, even after a reload" {
  tab = guests_turn()
  expect tab.count(css("mark, .bar")) == 0
  mark_words(tab, "who", "has", "Place")
  tab.reload()
  tab.click("Take Ben’s turn")
  expect tab.count(css("mark, .bar")) == 0
  tab.click("I'm Ben")
  expect tab.texts(css("mark")) == ["Priya Nair", "St Brendan’s Hospital", "1998"]
  for target in ["End my turn", "Take Guest’s turn", "I'm Guest"] { tab.click(target) }
  expect tab.texts(css("mark")) == ["who has"]
}

test "even a passage that was finished with no marks is shown only after asking who's there" {
  tab = guests_turn()
  for target in ["Finish passage", "End my turn", "Take Guest’s turn"] { tab.click(target) }
  expect tab.is_visible("Are you Guest?")
  tab.click("Cancel")
  expect tab.is_visible("Whose turn is it?")
}

test "finishing goes on to the next unfinished passage, and can be taken back" {
  tab = guests_turn()
  for target in ["Finish passage", "Passage 6", "Finish passage"] { tab.click(target) }
  expect tab.is_visible("Passage 2 of 6")
  for target in ["Passage 1, finished", "Mark as unfinished", "End my turn"] { tab.click(target) }
  expect tab.texts(css(".person small"))[3] == "1 of 6 finished"
}

test "two people can take their turns at once in two tabs" {
  guest = guests_turn()
  ben = open_tab("/?study=1")
  for target in ["Take Ben’s turn", "I'm Ben"] { ben.click(target) }
  mark_words(guest, "who", "has", "Place")
  mark_words(ben, "Dr", "1998", "Time")
  mark_words(guest, "this", "week", "Time")
  expect guest.texts(css("mark")) == ["who has", "this week"]
  expect ben.count(css("mark")) == 1
}

test "a double click finishes one passage, and so does the shortcut" {
  tab = guests_turn()
  tab.double_click("Finish passage")
  expect tab.is_visible("Passage 2 of 6")
  tab.press("ctrl+enter")
  expect tab.is_visible("Passage 3 of 6")
}

test "Undo brings back a mark that was covered, but never on another passage" {
  tab = guests_turn()
  mark_words(tab, "Priya", "Nair", "Person")
  mark_words(tab, "Dr", "who", "Place")
  expect tab.texts(css("mark")) == ["Dr Priya Nair, who"]
  tab.click("Passage 2")
  tab.press("ctrl+z")
  expect tab.is_disabled("Undo") and tab.count(css("mark")) == 0
  tab.click("Passage 1")
  tab.press("ctrl+z")
  expect tab.texts(css("mark")) == ["Priya Nair"]
  tab.click("Undo")
  expect tab.is_disabled("Undo") and tab.count(css("mark")) == 0
}
