// Steps that several screens' tests take.
import test_tabs { BrowserTab, TestFile, css, open_tab }
import ../rules/helpers { marked_by, meeting_of, plan_for, span }
import ../rules/round { Plan }
import ../rules/study { Study }
import ../rules/study_file

pub fn example_lobby() -> BrowserTab {
  tab = open_tab("/")
  tab.click("Take a turn in the example")
  tab
}

pub fn example_meeting() -> BrowserTab {
  tab = open_tab("/")
  tab.click("See an example meeting")
  tab
}

pub fn file_of(name: Str, held: Study) -> TestFile {
  TestFile { name, body: study_file.write(held).into_bytes() }
}

pub fn text_file(name: Str, text: Str) -> TestFile { TestFile { name, body: text.bytes } }

fn type_of(file: TestFile) -> Str {
  match file.name.cut_last('.').1 {
    some("txt") => "text/plain"
    some("jpg") => "image/jpeg"
    else => "application/json"
  }
}

// The first screen opens dropped files, the form adds their lines, and the screen between turns
// collects them.
pub fn drop_on(tab: BrowserTab, files: [TestFile]) {
  for file in files { tab.add_file(file.name, type_of(file), file.body) }
  tab.drop_files(css(".drop-zone"), files.map(file => file.name[..]))
}

// A new tab, in which this has been opened as a file.
pub fn tab_with_file(text: Str, browser: Str = "tab") -> BrowserTab {
  tab = open_tab("/", browser: browser)
  drop_on(tab, [text_file("study.json", text)])
  tab
}

pub fn tab_with(held: Study) -> BrowserTab { tab_with_file(study_file.write(held)) }

pub fn start_meeting(tab: BrowserTab) {
  for target in ["Open the meeting", "Show the marks"] { tab.click(target) }
}

// What a browser has stored if it has two studies. The older is study 1.
pub fn shelf_text(newer: Str, older: Str) -> Text {
  "\{\"entries\":[\{\"id\":2,\"study\":{newer}\},\{\"id\":1,\"study\":{older}\}],\"last_id\":2\}"
}

// Ana and Ben have each marked one of its four words.
pub fn study_called(title: Str) -> Text {
  plan = Plan { ..plan_for(["a b c d"], labels: ["Red", "Green"]), title }
  study_file.write(marked_by(plan, [[span(2, 3, 1)], [span(0, 1)]]))
}

// The first screen of a browser that has stored this, and then a sound study called Good.
pub fn good_and(older: Str) -> BrowserTab {
  tab = open_tab("/")
  tab.store(:unsent, "studies", shelf_text(study_called("Good"), older))
  tab.reload()
  tab
}

pub const staff: List<Text> = ["Alexandra Okonkwo", "Alexander Berg", "Mei", "Sam", "Priyanka"]

pub const themes: List<Text> = [
  "Workload", "Management support", "Pay", "Training", "Team", "Hours", "Tools", "Safety",
  "Recognition", "Emotional burden", "Career", "Other",
]

// Alexandra has given "I" the second label, and Alexander has given it the tenth.
pub fn staff_meeting() -> BrowserTab {
  plan = plan_for(["Most days I feel that nobody listens"], people: staff, labels: themes)
  tab_with(meeting_of(plan, [[span(2, 3, 1)], [span(2, 3, 9)]]))
}

pub fn guests_turn() -> BrowserTab {
  tab = example_lobby()
  tab.click("Take Guest’s turn")
  tab
}

pub fn word(text: Str) -> Text { css(".word", text: text) }

pub fn mark_words(tab: BrowserTab, first: Str, last: Str, label: Str) {
  tab.drag(word(first), word(last))
  tab.click("Label as {label}")
}

// Ann and Bo's study, as the form starts it.
pub fn new_study(passage: Str, label: Str) -> BrowserTab {
  tab = open_tab("/?new")
  tab.type("People", "Ann, Bo")
  tab.type("Label 1", label)
  tab.type("Passages", passage)
  tab.click("Start taking turns")
  tab
}

// Each span is given by its first and last words.
pub fn take_turn(tab: BrowserTab, name: Str, label: Str, marked: [(Str, Str)]) {
  tab.click("Take {name}’s turn")
  for (first, last) in marked { mark_words(tab, first, last, label) }
  for target in ["Finish passage", "End my turn"] { tab.click(target) }
}

pub fn marked_as(tab: BrowserTab, label: Str) -> List<Text> {
  tab.texts(css("mark[data-label={label}]"))
}

pub fn example_disputes() -> BrowserTab {
  tab = example_meeting()
  tab.click("Disputes")
  tab
}

// Opens a dispute from the queue, and picks the choice that shows this text.
pub fn settle_as(tab: BrowserTab, dispute: Str, choice: Str) {
  tab.click(dispute)
  tab.click(css(".choice", showing: choice))
}

// Settles the first dispute on all its words, by way of "Mark it another way".
pub fn relabel(tab: BrowserTab, label: Str) {
  for target in ["Disputes", "Mark it another way", "Label as {label}"] { tab.click(target) }
}

pub fn save_by(tab: BrowserTab, button: Str) -> TestFile {
  tab.click(button)
  tab.downloads().last() else panic("nothing was downloaded")
}

// Each person on the screen between turns, as in "Ann 1 of 3 finished".
pub fn progress(tab: BrowserTab) -> List<Text> {
  counts = tab.texts(css(".person small"))
  names = tab.texts(css(".person strong"))
  List.filled_by(names.size, at => "{names[at]} {counts[at]}")
}
