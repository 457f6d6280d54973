import test_tabs { BrowserTab, css, open_blank_tab }
import ../rules/helpers { finished, plan_for, span, study_of }
import ../rules/round { Plan }
import ../rules/study { Study }
import ./steps {
  drop_on, file_of, guests_turn, mark_words, marked_as, start_meeting, tab_with, word,
}

with test_tabs

test "a drag in either direction is labelled, and a mark can be relabelled or erased" {
  tab = guests_turn()
  mark_words(tab, "Priya", "Nair", "Person")
  mark_words(tab, "Hospital", "St", "Place")
  expect marked_as(tab, "Person") == ["Priya Nair"]
  expect marked_as(tab, "Place") == ["St Brendan’s Hospital"]
  tab.click(word("Brendan"))
  tab.press("2")
  tab.click(word("Nair"))
  tab.click("Erase")
  expect marked_as(tab, "Organisation") == ["St Brendan’s Hospital"] and tab.count(css("mark")) == 1
}

test "a drag that ends outside the passage stops selecting" {
  tab = guests_turn()
  tab.hover(word("who"))
  tab.pointer_down()
  tab.hover(css("h1"))
  tab.pointer_up()
  tab.hover(word("week"))
  expect tab.texts(css(".selected")) == ["who"]
}

test "the keyboard alone can mark, and goes on from the last mark" {
  tab = guests_turn()
  for key in ["1", "right", "right", "shift+right", "1", "right", "9", "4"] { tab.press(key) }
  expect marked_as(tab, "Person") == ["Priya Nair"] and marked_as(tab, "Time") == ["who"]
}

test "only the first nine labels have keys, and Backspace erases" {
  labels = List.filled_by(10, at => "L{at + 1}")
  tab = tab_with(Study(plan_for(["a b c"], people: ["Ann", "Bo"], labels: labels)))
  for target in ["Take Ann’s turn", word("a")] { tab.click(target) }
  tab.press("9")
  tab.click(word("c"))
  tab.press("0")
  expect marked_as(tab, "L9") == ["a"] and tab.texts(css("mark, .selected")) == ["a", "c"]
  expect tab.count(css("mark")) == 1
  expect tab.texts(css(".pen kbd")) == List.filled_by(9, at => "{at + 1}")
  expect tab.texts(css(".pen:not(:has(kbd))")) == ["L10"]
  for target in ["Label as L10", word("a")] { tab.click(target) }
  tab.press("backspace")
  expect tab.texts(css("mark")) == ["c"] and marked_as(tab, "L10") == ["c"]
}

test "a finger taps the first word and the last" {
  tab = guests_turn()
  for target in [word("1998"), "Label as Time", word("this"), word("week"), "Label as Time"] {
    tab.tap(target)
  }

  expect marked_as(tab, "Time") == ["1998", "this week"]
}

fn paragraphs(count: Size) -> Text { List.filled_by(count, at => "Paragraph{at}").join(" ") }

// Ana hasn't begun. Ben and Cy have finished the first passage, where only Ben marked this word.
fn disputed_at(plan: Plan, disputed: Size) -> Study {
  study_of(plan, [[], [finished([span(disputed, disputed + 1)])], [finished([])]])
}

// Two passages of several screens each.
fn small_window(disputed: Size = 0) -> BrowserTab {
  tab = tab_with(disputed_at(plan_for(List.filled(2, paragraphs(80))), disputed))
  tab.resize(360, 600)
  tab
}

// The labels' buttons cover the foot of the window.
fn is_in_sight(tab: BrowserTab, at: Int) -> Bool {
  box = tab.bounding_box(word("Paragraph{at}"))
  0.0 <= box.y and box.y + box.height <= min(tab.bounding_box(css(".pens")).y, 600.0)
}

test "after a long passage is finished, the next is shown from its start" {
  tab = small_window()
  for target in ["Take Ana’s turn", "Finish passage"] { tab.click(target) }
  expect tab.is_visible("Passage 2 of 2") and is_in_sight(tab, 0)
}

test "whichever key moves the selection, the word that it reaches is in sight" {
  set_time_limit(120s)
  (key, step) = each(("right", 1), ("left", -1), ("shift+right", 1), ("shift+left", -1))
  tab = small_window()
  for target in ["Take Ana’s turn", word("Paragraph40")] { tab.click(target) }
  for presses in 1..=20 {
    tab.press(key)
    expect is_in_sight(tab, 40 + step * presses)
  }
}

test "wherever a dispute is in its passage, it's in sight when it's marked another way" {
  set_time_limit(120s)
  disputed = each(0, 40, 79)
  tab = small_window(disputed)
  start_meeting(tab)
  for target in ["Disputes", "Mark it another way"] { tab.click(target) }
  expect is_in_sight(tab, disputed)
}

fn long_labels(count: Size) -> List<Text> {
  List.filled_by(count, at => "Management need {at + 1}")
}

// Ana's turn on a passage of 300 words.
fn phone_turn(labels: [Text], has_touch: Bool = true) -> BrowserTab {
  tab = open_blank_tab()
  if has_touch { tab.add_touch_screen() }
  tab.visit("/")
  tab.resize(390, 664)
  drop_on(tab, [
    file_of("long.json", disputed_at(plan_for([paragraphs(300)], labels: labels), 150)),
  ])
  tab.click("Take Ana’s turn")
  tab
}

// Whether all of it shows in the box that the labels scroll in.
fn is_in_reach(tab: BrowserTab, target: Str) -> Bool {
  (box, room) = (tab.bounding_box(target), tab.bounding_box(css(".pens .row")))
  room.y <= box.y + 0.5 and box.y + box.height <= min(room.y + room.height + 0.5, 664.0)
}

fn swipe_labels_up(tab: BrowserTab) {
  tab.finger_down(css(".pens"), 100.0, 80.0)
  tab.finger_move(css(".pens"), 100.0, -120.0)
  tab.finger_up()
}

test "on a phone, a word stays in sight while it's given the last of twenty labels, and erased" {
  set_time_limit(120s)
  tab = phone_turn(long_labels(20), has_touch: each(true, false))
  (middle, last) = (word("Paragraph150"), "Label as Management need 20")
  expect tab.bounding_box(css(".pens")).height <= 265.0
  tab.tap(middle)
  place = tab.bounding_box(middle)
  expect tab.bounding_box(css(".pens")).height <= 265.0 and not is_in_reach(tab, last)

  // That's more than it takes to reach the end.
  for _ in 0..7 { swipe_labels_up(tab) }
  expect is_in_reach(tab, last) and is_in_sight(tab, 150) and tab.bounding_box(middle) == place
  tab.tap(last)
  expect marked_as(tab, "'Management need 20'") == ["Paragraph150"] and is_in_sight(tab, 150)
  tab.tap(middle)
  expect is_in_reach(tab, "Erase") and is_in_sight(tab, 150)
  tab.tap("Erase")
  expect tab.count(css("mark")) == 0 and is_in_sight(tab, 150)
}

test "every label is in reach with its name whole, under a long hint, whichever way a phone is held" {
  set_time_limit(120s)
  (width, height) = each((390, 664), (664, 390))
  names = long_labels(10)
    + ["Support from managers outside the ward, at night or at weekends", "M".repeat(40)]
  tab = phone_turn(names)
  tab.resize(width, height)
  for at in [150, 158] { tab.tap(word("Paragraph{at}")) }
  for name in names {
    label = "Label as {name}"
    tab.focus(label)
    expect is_in_reach(tab, label) and not tab.overflows_horizontally(label)
    expect tab.bounding_box(css(".pens")).height <= F64(height) * 0.4
  }

  expect not tab.overflows_horizontally(css(".pens .row"))
    and not tab.overflows_horizontally(css("html"))
}

test "with nothing selected, a swipe over a few labels still scrolls the passage" {
  tab = phone_turn(long_labels(3))
  before = tab.bounding_box(word("Paragraph0"))
  swipe_labels_up(tab)
  expect tab.bounding_box(word("Paragraph0")).y < before.y - 100.0
}

test "twenty labels don't hide a word that a key reaches, or one that's to be marked another way" {
  set_time_limit(120s)
  tab = phone_turn(long_labels(20))
  tab.click(word("Paragraph150"))
  for presses in 1..=6 {
    tab.press("right")
    expect is_in_sight(tab, 150 + presses)
  }

  tab.click("End my turn")
  start_meeting(tab)
  for target in ["Disputes", "Mark it another way"] { tab.click(target) }
  expect is_in_sight(tab, 150)
}
