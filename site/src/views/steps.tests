// Steps that several screens' tests take.
import test_tabs { BrowserTab, css, open_tab }

pub fn example_lobby() -> BrowserTab {
  tab = open_tab("/")
  tab.click("Take a turn in the example")
  tab
}

pub fn example_meeting() -> BrowserTab {
  tab = open_tab("/")
  tab.click("See an example meeting")
  tab
}

pub fn open_file(tab: BrowserTab, text: Str) {
  tab.add_file("study.json", "application/json", text.bytes)
  tab.drop_files(css(".drop-zone"), ["study.json"])
}

pub fn opened_file(text: Str) -> BrowserTab {
  tab = open_tab("/")
  open_file(tab, text)
  tab
}

pub fn guests_turn() -> BrowserTab {
  tab = example_lobby()
  tab.click("Take Guest’s turn")
  tab
}

pub fn word(text: Str) -> Text { css(".word", text: text) }

pub fn mark_words(tab: BrowserTab, first: Str, last: Str, label: Str) {
  tab.drag(word(first), word(last))
  tab.click("Label as {label}")
}

// Ann and Bo's study, as the form starts it.
pub fn new_study(passage: Str, label: Str) -> BrowserTab {
  tab = open_tab("/?new")
  tab.type("People", "Ann, Bo")
  tab.type("Label 1", label)
  tab.type("Passages", passage)
  tab.click("Start taking turns")
  tab
}

// Each span is given by its first and last words.
pub fn take_turn(tab: BrowserTab, name: Str, label: Str, marked: [(Str, Str)]) {
  tab.click("Take {name}’s turn")
  for (first, last) in marked { mark_words(tab, first, last, label) }
  for target in ["Finish passage", "End my turn"] { tab.click(target) }
}

pub fn marked_as(tab: BrowserTab, label: Str) -> List<Text> {
  tab.texts(css("mark[data-label={label}]"))
}

pub fn example_disputes() -> BrowserTab {
  tab = example_meeting()
  tab.click("Disputes")
  tab
}

// Opens a dispute from the queue, and picks the choice that shows this text.
pub fn settle_as(tab: BrowserTab, dispute: Str, choice: Str) {
  tab.click(dispute)
  tab.click(css(".choice", showing: choice))
}
