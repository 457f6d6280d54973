import test_tabs { BrowserTab, css }
import ../rules/helpers { finished, small_plan, span }
import ../rules/round { Plan }
import ../rules/study { Study }
import ../rules/study_file
import ./steps { guests_turn, mark_words, marked_as, opened_file, word }

with test_tabs

test "a drag in either direction is labelled, and a mark can be relabelled or erased" {
  tab = guests_turn()
  mark_words(tab, "Priya", "Nair", "Person")
  mark_words(tab, "Hospital", "St", "Place")
  expect marked_as(tab, "Person") == ["Priya Nair"]
  expect marked_as(tab, "Place") == ["St Brendan’s Hospital"]
  tab.click(word("Brendan"))
  tab.press("2")
  tab.click(word("Nair"))
  tab.click("Erase")
  expect marked_as(tab, "Organisation") == ["St Brendan’s Hospital"] and tab.count(css("mark")) == 1
}

test "a drag that ends outside the passage stops selecting" {
  tab = guests_turn()
  tab.hover(word("who"))
  tab.pointer_down()
  tab.hover(css("h1"))
  tab.pointer_up()
  tab.hover(word("week"))
  expect tab.texts(css(".selected")) == ["who"]
}

test "the keyboard alone can mark, and goes on from the last mark" {
  tab = guests_turn()
  for key in ["1", "right", "right", "shift+right", "1", "right", "9", "4"] { tab.press(key) }
  expect marked_as(tab, "Person") == ["Priya Nair"] and marked_as(tab, "Time") == ["who"]
}

test "a finger taps the first word and the last" {
  tab = guests_turn()
  for target in [word("1998"), "Label as Time", word("this"), word("week"), "Label as Time"] {
    tab.tap(target)
  }

  expect marked_as(tab, "Time") == ["1998", "this week"]
}

// Two passages of several screens each, in which only Ben marked this word, and Ana hasn't begun.
fn long_lobby(disputed: Size = 0) -> BrowserTab {
  passage = List.filled_by(80, at => "Paragraph{at}").join(" ")
  var long = Study(Plan { ..small_plan(), passages: [passage, passage] })
  long.set_sheet(1, 0, finished([span(disputed, disputed + 1)]))
  long.set_sheet(2, 0, finished([]))
  tab = opened_file(study_file.write(long))
  tab.resize(360, 600)
  tab
}

// The labels' buttons cover the foot of the window.
fn is_in_sight(tab: BrowserTab, at: Int) -> Bool {
  box = tab.bounding_box(word("Paragraph{at}"))
  0.0 <= box.y and box.y + box.height <= min(tab.bounding_box(css(".pens")).y, 600.0)
}

test "after a long passage is finished, the next is shown from its start" {
  tab = long_lobby()
  for target in ["Take Ana’s turn", "Finish passage"] { tab.click(target) }
  expect tab.is_visible("Passage 2 of 2") and is_in_sight(tab, 0)
}

test "whichever key moves the selection, the word that it reaches is in sight" {
  set_time_limit(120s)
  (key, step) = each(("right", 1), ("left", -1), ("shift+right", 1), ("shift+left", -1))
  tab = long_lobby()
  for target in ["Take Ana’s turn", word("Paragraph40")] { tab.click(target) }
  for presses in 1..=20 {
    tab.press(key)
    expect is_in_sight(tab, 40 + step * presses)
  }
}

test "wherever a dispute is in its passage, it's in sight when it's marked another way" {
  set_time_limit(120s)
  disputed = each(0, 40, 79)
  tab = long_lobby(disputed)
  for target in ["Open the meeting", "Show the marks", "Disputes", "Mark it another way"] {
    tab.click(target)
  }

  expect is_in_sight(tab, disputed)
}
