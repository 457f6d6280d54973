import test_tabs { css }
import ./steps { guests_turn, mark_words, marked_as, word }

with test_tabs

test "a drag in either direction is labelled, and a mark can be relabelled or erased" {
  tab = guests_turn()
  mark_words(tab, "Priya", "Nair", "Person")
  mark_words(tab, "Hospital", "St", "Place")
  expect marked_as(tab, "Person") == ["Priya Nair"]
  expect marked_as(tab, "Place") == ["St Brendan’s Hospital"]
  tab.click(word("Brendan"))
  tab.press("2")
  tab.click(word("Nair"))
  tab.click("Erase")
  expect marked_as(tab, "Organisation") == ["St Brendan’s Hospital"] and tab.count(css("mark")) == 1
}

test "a drag that ends outside the passage stops selecting" {
  tab = guests_turn()
  tab.hover(word("who"))
  tab.pointer_down()
  tab.hover(css("h1"))
  tab.pointer_up()
  tab.hover(word("week"))
  expect tab.texts(css(".selected")) == ["who"]
}

test "the keyboard alone can mark, and goes on from the last mark" {
  tab = guests_turn()
  for key in ["1", "right", "right", "shift+right", "1", "right", "9", "4"] { tab.press(key) }
  expect marked_as(tab, "Person") == ["Priya Nair"] and marked_as(tab, "Time") == ["who"]
}

test "a finger taps the first word and the last" {
  tab = guests_turn()
  for target in [word("1998"), "Label as Time", word("this"), word("week"), "Label as Time"] {
    tab.tap(target)
  }

  expect marked_as(tab, "Time") == ["1998", "this week"]
}
