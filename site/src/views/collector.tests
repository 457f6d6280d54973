import test_tabs { BrowserTab, TestFile, css, open_tab }
import ../rules/fixtures { saved_apostrophes, saved_turns }
import ../rules/helpers {
  anns_work, bos_work, in_meeting, jordan_trip, marked_by, span, study_of, trips_plan,
}
import ../rules/round { Label, Plan, Sheet }
import ./steps {
  drop_on, file_of, mark_words, progress, save_by, start_meeting, tab_with, tab_with_file,
  take_turn, text_file,
}
import ../rules/study { Study }

with test_tabs

// The first browser, where Ann has finished and Bo has this work.
fn trips(bos: List<Sheet> = []) -> BrowserTab {
  tab_with(study_of(trips_plan(), [anns_work(), bos]))
}

fn bos_file() -> TestFile { file_of("bo.json", study_of(trips_plan(), [[], bos_work()])) }

fn reported(tab: BrowserTab) -> List<Text> { tab.texts(css("#collected li")) }

// Opens the meeting.
fn agreement(tab: BrowserTab) -> Text {
  start_meeting(tab)
  tab.texts(css(".figure"))[0]
}

fn queued(tab: BrowserTab) -> List<Text> {
  tab.click("Disputes")
  tab.texts(css(".kind, .entry"))
}

test "Bo marks a blank copy in another browser, and his marks are collected once" {
  set_time_limit(120s)
  tab = trips()
  second = tab_with_file(save_by(tab, "Save a blank copy").text(), browser: "second")
  second.click("Take Bo’s turn")
  mark_words(second, "Kim", "Kim", "Person")
  mark_words(second, "Paris", "Paris", "Place")
  second.click("Finish passage")
  mark_words(second, "Rome", "Rome", "Person")
  second.click("Finish passage")
  second.press("ctrl+enter")
  file = save_by(second, "Save my marks")

  tab.add_file(file.name, "application/json", file.body)
  for _ in 0..2 { tab.type(css("input[type=file]"), file.name) }
  expect reported(tab)
    == ["Trips - Bo.json: Took Bo’s work on 3 passages.", "Trips - Bo.json: Nothing was new."]
  expect tab.count(css("dialog, mark, .bar")) == 0
  tab.reload()
  expect agreement(tab) == "0.52"
  expect queued(tab) == [
    "Boundary quibbles 0/1",
    "Kim Lee",
    "Label clashes 0/1",
    "Rome",
    "Outright misses 0/1",
    "Ana",
    "Full agreements 1/1",
  ]
}

fn join(tab: BrowserTab, name: Str) {
  tab.type("Another person's name", name)
  tab.press("enter")
}

test "newcomers join in the order of their files, if they have work" {
  set_time_limit(120s)
  second = tab_with_file(bos_file().text(), browser: "second")
  join(second, "Cy")
  second.click("Take Cy’s turn")
  mark_words(second, "Paris", "Paris", "Place")
  second.click("Finish passage")
  cys = save_by(second, "Save my marks")
  expect progress(tab_with_file(cys.text(), browser: "alone"))
    == ["Ann 0 of 3 finished", "Bo 0 of 3 finished", "Cy 1 of 3 finished"]

  tab = trips(bos: bos_work())
  third = tab_with_file(save_by(tab, "Save a blank copy").text(), browser: "third")
  for name in ["Dee", "Eli"] { join(third, name) }
  third.click("Take Dee’s turn")
  mark_words(third, "Kim", "Lee", "Person")
  drop_on(tab, [cys, save_by(third, "Save my marks")])
  expect reported(tab) == [
    "Trips - Cy.json: Took Cy’s work on 1 passage.",
    "Trips - Dee.json: Took Dee’s work on 1 passage.",
  ]
  expect progress(tab) == ["Ann 3", "Bo 3", "Cy 1", "Dee 0"].map(each => "{each} of 3 finished")
  for target in ["Take Dee’s turn", "I'm Dee"] { tab.click(target) }
  expect tab.texts(css("mark")) == ["Kim Lee"]
  tab.click("End my turn")
  expect agreement(tab) == "0.44"
  expect queued(tab) == [
    "Boundary quibbles 0/0",
    "Label clashes 0/1",
    "Rome",
    "Outright misses 0/2",
    "Kim Lee",
    "Ana",
    "Full agreements 1/1",
  ]
}

// Bo has since marked "Kim Lee" in place of "Kim", and finished the third passage.
fn newer_file() -> TestFile {
  file_of("newer.json", study_of(trips_plan(), [[], [anns_work()[0]] + bos_work()[1..]]))
}

fn at_bos_question() -> BrowserTab {
  tab = trips(bos: bos_work()[..2])
  drop_on(tab, [newer_file()])
  tab
}

test "where Bo's work differs, the page asks without showing it, and does as it's told" {
  set_time_limit(120s)
  (reply, report, done, score) = each(
    ("Cancel", "Cancelled, so nothing was taken.", 2, "0.46"),
    ("Keep what's here", "Took Bo’s work on 1 passage.", 3, "0.52"),
    ("Use the file's", "Took Bo’s work on 2 passages.", 3, "0.70"),
  )
  tab = at_bos_question()
  expect tab.texts(css("dialog h2, dialog li"))
    == ["Which version of Bo’s work?", "Passage 1: finished here, finished in the file"]
  expect tab.count(css("mark, .bar")) == 0 and not tab.screen().contains("Kim")
  tab.click(reply)
  expect reported(tab) == ["newer.json: {report}"]
  expect progress(tab)[1] == "Bo {done} of 3 finished" and agreement(tab) == score
}

test "people are matched by name, whatever the file's title, order and capitals" {
  tab = trips()
  plan = Plan { ..trips_plan(), title: "Trips (copy)", people: ["BO", "Ann"] }
  drop_on(tab, [file_of("copy.json", study_of(plan, [bos_work()]))])
  expect reported(tab) == ["copy.json: Took Bo’s work on 3 passages."]
  expect progress(tab) == ["Ann 3 of 3 finished", "Bo 3 of 3 finished"]
  expect tab.texts(css("h1")) == ["Trips"] and agreement(tab) == "0.52"
}

test "“ipek” joins beside “İpek”, and nothing is asked" {
  tab = tab_with(jordan_trip(people: ["İpek", "Bo"]))
  drop_on(tab, [file_of("b.json", jordan_trip(people: ["ipek", "Bo"]))])
  expect tab.count(css("dialog")) == 0
  expect reported(tab) == ["b.json: Took ipek’s work on 1 passage."]
  expect progress(tab) == ["İpek", "Bo", "ipek"].map(name => "{name} 1 of 2 finished")
}

test "each refused file is named with its reason, adds nobody, and doesn't stop the rest" {
  plan = Plan { ..trips_plan(), people: ["Zed", "Bo"] }
  work = [anns_work()]
  passages = plan.passages.map(passage => passage.replace("Rome", "Roma"))
  labels: List<Label> = [plan.labels[0], Label { name: "Place", guideline: "Towns only." }]
  tab = trips()
  drop_on(tab, [
    text_file("notes.txt", "Not JSON"),
    file_of("roma.json", study_of(Plan { ..plan, passages }, work)),
    file_of("order.json", study_of(Plan { ..plan, labels: plan.labels.reversed() }, work)),
    file_of("towns.json", study_of(Plan { ..plan, labels }, work)),
    file_of("open.json", in_meeting(study_of(plan, work))),
    file_of("long.json", marked_by(plan, [[span(0, 9)]])),
    TestFile { name: "photo.png", body: [0x89, 0xff] },
    bos_file(),
  ])
  expect reported(tab) == [
    "notes.txt: Refused. It isn't a study, or is too damaged to read.",
    "roma.json: Refused. Its passages differ from this study's, or are in another order.",
    "order.json: Refused. Its labels differ from this study's, or are in another order.",
    "towns.json: Refused. Its guidelines differ from this study's.",
    "open.json: Refused. Its meeting is open.",
    "long.json: Refused. It's damaged. A mark doesn't fit its people, passages or labels.",
    "photo.png: Refused. It isn't a study, or is too damaged to read.",
    "bo.json: Took Bo’s work on 3 passages.",
  ]
  expect progress(tab) == ["Ann 3 of 3 finished", "Bo 3 of 3 finished"]
  expect agreement(tab) == "0.52"
}

test "an old study's blank copy keeps l'Italie whole, and a copy of its setup is refused" {
  set_time_limit(120s)

  // This is the study that the old page saved, without Bo's work or the meeting.
  tab = tab_with_file(saved_apostrophes.cut_text(",[[1,0]").0 + `]},"minutes":null}`)
  second = tab_with_file(save_by(tab, "Save a blank copy").text(), browser: "second")
  take_turn(second, "Bo", "Place", [("l'Italie", "l'Italie")])
  for target in ["Take Bo’s turn", "I'm Bo"] { second.click(target) }
  bos = save_by(second, "Save my marks")
  for target in ["This study", "Edit a copy of the setup", "Start taking turns", "Take Bo’s turn"] {
    second.click(target)
  }

  drop_on(tab, [save_by(second, "Save my marks"), bos])
  expect reported(tab) == [
    "Saved with whole apostrophes (copy) - Bo.json: Refused. It splits words another way than this study does.",
    "Saved with whole apostrophes - Bo.json: Took Bo’s work on 1 passage.",
  ]
  expect agreement(tab) == "0.57"
}

test "a whole study that was saved in January 2027 can be collected" {
  saved = study_file.read(saved_turns) else panic("it's sound")
  tab = tab_with(saved.blank_copy())
  drop_on(tab, [text_file("old.json", saved_turns)])
  counts = [("Ana", 4), ("Ben", 4), ("Cy", 3), ("Dee", 3), ("Eli", 3)]
  expect reported(tab) == [
    "old.json: "
      + counts.map(((name, count)) => "Took {name}’s work on {count} passages.").join(" "),
  ]
}

test "if another tab opens the meeting during a question, nothing is taken and the page says why" {
  tab = at_bos_question()
  expect agreement(open_tab("/?study=1")) == "0.46"
  tab.click("Use the file's")
  expect reported(tab) == ["newer.json: Refused. This study's meeting is open."]
  expect tab.texts(css(".figure"))[0] == "0.46"
}

test "an answer goes by the newest saved study, even in a tab that hasn't heard of the change" {
  meeting = in_meeting(study_of(trips_plan(), [anns_work(), bos_work()[..2]]))
  (entries, reason) = each(
    (
      "\{\"id\":1,\"study\":{study_file.write(meeting)}\}",
      "newer.json: Refused. This study's meeting is open.",
    ),
    (Text(""), "That study isn't saved in this browser."),
  )
  saved = "\{\"entries\":[{entries}],\"last_id\":1\}"
  tab = at_bos_question()
  tab.store(:unsent, "studies", saved, is_heard: false)
  tab.click("Use the file's")
  expect tab.stored(:unsent, "studies") == saved
  expect tab.texts(css("#collected li, .alert")) == [reason]
}

test "work that's done in another tab during a question isn't replaced without asking again" {
  set_time_limit(120s)
  tab = at_bos_question()
  bo = open_tab("/?study=1")
  for target in ["Take Bo’s turn", "I'm Bo"] { bo.click(target) }
  mark_words(bo, "here", "here", "Place")
  tab.click("Use the file's")
  expect tab.texts(css("dialog li")) == [
    "Passage 1: finished here, finished in the file",
    "Passage 3: unfinished here, finished in the file",
  ]
  tab.click("Keep what's here")
  expect reported(tab) == ["newer.json: Nothing was new."] and bo.texts(css("mark")) == ["here"]
}

test "each person has one question, and cancelling the last takes nothing from that file alone" {
  tab = trips(bos: bos_work()[..1])
  plan = Plan { ..trips_plan(), people: ["Cy", "Ann", "Bo"] }
  swapped = file_of("swapped.json", study_of(plan, [bos_work(), bos_work(), anns_work()]))
  drop_on(tab, [swapped, bos_file()])
  expect tab.is_visible("Which version of Ann’s work?") and tab.count(css("dialog li")) == 2
  tab.click("Use the file's")
  expect tab.is_visible("Which version of Bo’s work?") and tab.count(css("dialog li")) == 1
  tab.press("escape")
  expect reported(tab)
    == ["swapped.json: Cancelled, so nothing was taken.", "bo.json: Took Bo’s work on 2 passages."]
  expect progress(tab).size == 2 and agreement(tab) == "0.52"
}

test "a double click answers just one person's question" {
  tab = trips(bos: bos_work()[..1])
  drop_on(tab, [file_of("swapped.json", study_of(trips_plan(), [bos_work()[..1], anns_work()]))])
  tab.double_click("Use the file's")
  expect tab.is_visible("Which version of Bo’s work?")
}

test "leaving a study during a question collects nothing, there or in the next study" {
  tab = tab_with(Study(trips_plan()))
  tab.click("Coding Agreement Meeting")
  drop_on(tab, [file_of("trips.json", study_of(trips_plan(), [anns_work(), bos_work()[..2]]))])
  before = tab.stored(:unsent, "studies")
  drop_on(tab, [newer_file(), bos_file()])
  for _ in 0..2 { tab.back() }
  expect progress(tab) == ["Ann 0 of 3 finished", "Bo 0 of 3 finished"]
  expect tab.count(css("dialog, #collected")) == 0 and tab.stored(:unsent, "studies") == before
}

test "the report stays in sight until it's dismissed or the screen is left" {
  set_time_limit(120s)
  tab = trips()
  tab.resize(390, 600)
  drop_on(tab, [bos_file()])
  tab.set_frame_rate(1)
  test_tabs.wait(1m)
  box = tab.bounding_box(css("#collected"))
  expect 0.0 <= box.y and box.y + box.height <= 600.0
  expect not tab.overflows_horizontally(css("html"))
  routes: List<List<Text>> = [
    ["Dismiss the report"],
    ["Take Bo’s turn", "I'm Bo", "End my turn"],
    ["Coding Agreement Meeting", "Trips"],
    ["Open the meeting", "Show the marks"],
  ]
  for target in routes[each(0..4)] { tab.click(target) }
  expect reported(tab).is_empty()
}

test "marks that were collected but couldn't be saved get the lasting warning" {
  tab = trips()
  tab.set_storage_full(true)
  drop_on(tab, [bos_file()])
  expect progress(tab)[1] == "Bo 3 of 3 finished" and tab.is_visible(css("#unsaved"))
}
