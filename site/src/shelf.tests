import test_tabs { BrowserTab, css, open_tab, wait }
import ./rules/fixtures { saved_apostrophes, saved_meeting, saved_turns }
import ./rules/helpers { marked_by, plan_for, span }
import ./rules/round { Plan }
import ./rules/study_file { Damage }
import ./views/steps {
  drop_on, example_lobby, guests_turn, marked_as, settle_as, start_meeting, text_file, word,
}

with test_tabs

fn shelf_text(newer: Str, older: Str) -> Text {
  "\{\"entries\":[\{\"id\":2,\"study\":{newer}\},\{\"id\":1,\"study\":{older}\}],\"last_id\":2\}"
}

test "the studies that a browser saved in January 2027 are still there, as they were left" {
  tab = open_tab("/")
  tab.store(:unsent, "studies", shelf_text(saved_meeting, saved_turns))
  tab.visit("/?study=1")
  for target in ["Take Eli’s turn", "I'm Eli"] { tab.click(target) }
  expect tab.is_visible("Passage 2 of 4") and marked_as(tab, "Place") == ["서울"]

  tab.visit("/?study=2")
  expect tab.texts(css(".figure")) == ["0.73", "4", "3", "2"]
  expect tab.is_visible("7 of 9 disputes settled")
  tab.click("Outcome")
  expect marked_as(tab, "Person") == ["O'Shea", "Chloe\u{301}", "Mellon", "Kim Lee"]
  expect marked_as(tab, "Place") == ["北京", "The Bank"]
  expect marked_as(tab, "Amount") == ["£1,200.50"]
  expect tab.count(css(".note")) == 8
  expect tab.texts(css(".note > *"))[..3]
    == ["Person", "No titles.", "“O'Shea” is marked Person in passage 1."]
  expect tab.value("Anything else?") == "Meet again in March."
}

fn expect_whole_apostrophes(tab: BrowserTab) {
  expect tab.texts(css(".figure")) == ["0.57", "0", "0", "1"]
  for target in ["Disputes", "Mark it another way"] { tab.click(target) }
  expect tab.texts(css(".word")) == ["Il", "quitte", "l'Italie", "pour", "l’Élysée"]
  tab.click("Cancel")
  expect tab.texts(css(".piece:not(.aside), .choice:first-child .quote, .entry"))
    == ["l’Élysée", "“l’Élysée”", "l’Élysée"]
  for target in ["Outcome", "Labels as JSON"] { tab.click(target) }
  expect marked_as(tab, "Place") == ["l'Italie"]
  agreed = tab.downloads().last() else panic("the labels were downloaded")
  expect agreed.text().contains(`[{"start":10,"end":18,"text":"l'Italie","label":"Place"}]`)
}

test "a study that was saved with l'Italie as one word keeps it, however it's changed and moved" {
  tab = open_tab("/")
  tab.store(:unsent, "studies", shelf_text(saved_apostrophes, saved_turns))
  tab.visit("/?study=2")
  expect_whole_apostrophes(tab)
  tab.type("Anything else?", "Leave out the article.")
  tab.reload()
  expect_whole_apostrophes(tab)
  for target in ["This study", "Save as a file"] { tab.click(target) }

  other = open_tab("/", browser: "laptop")
  for file in [Text(saved_apostrophes), tab.downloads()[2].text()] {
    other.visit("/")
    drop_on(other, [text_file("study.json", file)])
    expect_whole_apostrophes(other)
  }

  expect other.value("Anything else?") == "Leave out the article."
}

test "changing or deleting one study leaves the others alone" {
  tab = example_lobby()
  tab.click("Coding Agreement Meeting")
  drop_on(tab, [text_file("turns.json", saved_turns)])
  start_meeting(tab)
  tab.click("Coding Agreement Meeting")
  expect tab.texts(css(".list small"))
    == ["Meeting opened · Ana, Ben, Cy, Dee, Eli", "Taking turns · Amara, Ben, Chloé, Guest"]
  for target in ["Delete Saved in January", "Delete"] { tab.click(target) }
  expect tab.texts(css(".list small")) == ["Taking turns · Amara, Ben, Chloé, Guest"]

  // A tab that's still at the deleted study's address mustn't be given the next one.
  tab.click("See an example meeting")
  expect tab.address() == "/?study=3"
}

test "opening an earlier copy of a study keeps the later one" {
  tab = open_tab("/")
  for target in ["See an example meeting", "Disputes"] { tab.click(target) }
  settle_as(tab, "council", "Chloé")
  for target in ["Coding Agreement Meeting", "See an example meeting"] { tab.click(target) }
  expect tab.is_visible("0 of 12 disputes settled")
  tab.visit("/?study=1")
  expect tab.is_visible("1 of 12 disputes settled")
}

test "a turn that couldn't be saved isn't lost to a reload without asking" {
  tab = guests_turn()
  tab.set_storage_full(true)
  for target in [word("1998"), "Label as Time", "Dismiss", "Finish passage", "End my turn"] {
    tab.click(target)
  }

  expect tab.texts(css(".person small"))[3] == "1 of 6 finished"
  tab.reload()
  expect tab.browser_messages() == ["Leave site?"]
}

test "any kind of work gets a lasting warning, and a question on leaving, just while it's unsaved" {
  set_time_limit(120s)
  cases: List<(List<Text>, Text?, List<Text>)> = [
    ([], none, ["See an example meeting"]),
    (["Set up a study"], "Title", []),
    (["Take a turn in the example"], "Another person's name", ["Join"]),
    (["Take a turn in the example", "Take Guest’s turn"], none, ["Finish passage"]),
    (["Take a turn in the example", "Open the meeting"], none, ["Show the marks"]),
    (["See an example meeting", "Disputes"], none, [css(".choice:first-child")]),
    (["See an example meeting", "Outcome"], "Anything else?", []),
  ]
  (route, field, presses) = cases[each(0..7)]
  is_full = each(false, true)
  tab = open_tab("/")
  for target in route { tab.click(target) }
  tab.set_storage_full(is_full)
  if field is some(name) { tab.type(name, "Dee") }
  for target in presses { tab.click(target) }
  if is_full { tab.click("Dismiss") }

  // Going to another screen loses nothing, so it needs no question.
  tab.click("Coding Agreement Meeting")
  expect tab.is_visible("Your studies") and tab.is_visible(css("#unsaved")) == is_full
  tab.reload()
  expect tab.browser_messages().size == if is_full { 1 } else { 0 }
}

test "once there's room again, the next change saves the earlier ones and ends the warning" {
  tab = guests_turn()
  for is_full in [true, false] {
    tab.set_storage_full(is_full)
    tab.click("Finish passage")
    expect tab.is_visible(css("#unsaved")) == is_full
  }

  tab.reload()
  expect tab.browser_messages().is_empty()
  expect tab.texts(css(".person small"))[3] == "2 of 6 finished"
}

test "when one saved study can't be read, the page doesn't say that there are none" {
  damaged = saved_turns.replace(`"from":5,"to":6`, `"from":5,"to":5`)
  tab = open_tab("/")
  expect tab.has_text(css("main"), "None yet.")
  tab.store(:unsent, "studies", shelf_text(saved_meeting, damaged))
  tab.reload()
  expect not tab.has_text(css("main"), "None yet.")
}

test "each screen that could replace unreadable studies warns of it, and leaves them as they are" {
  whole = shelf_text(saved_meeting, saved_turns)
  damaged = each(
    whole.replace(`"last_id":2}`, ""),
    whole.replace(`"drop"`, `"drop`),
    "\{\"entries\":{saved_meeting}\}",
  )
  tab = open_tab("/")
  tab.store(:unsent, "studies", damaged)
  for address in ["/", "/?new", "/?study=1"] {
    tab.visit(address)
    expect tab.is_visible(css("#unreadable")) and tab.count(css(".alert")) == 1
  }

  expect tab.stored(:unsent, "studies") == damaged
  tab.store(:unsent, "studies", whole)
  expect tab.is_visible("Whose turn is it?") and tab.count(css(".alert")) == 0
}

test "adding a study to storage that can't be told apart sets the old text aside" {
  cut = shelf_text(saved_meeting, saved_turns).replace(`"last_id":2}`, "")
  tab = open_tab("/")
  tab.store(:unsent, "studies", cut)
  tab.click("Take a turn in the example")
  expect tab.is_visible("Whose turn is it?") and tab.stored(:unsent, "studies.unread") == cut
}

// Ana and Ben have each marked one of its four words.
fn study_called(title: Str) -> Text {
  plan = Plan { ..plan_for(["a b c d"], labels: ["Red", "Green"]), title }
  study_file.write(marked_by(plan, [[span(2, 3, 1)], [span(0, 1)]]))
}

const anas_mark = `"from":2,"to":3,"label":1`

fn good_and(bad: Str) -> BrowserTab {
  tab = open_tab("/")
  tab.store(:unsent, "studies", shelf_text(study_called("Good"), bad))
  tab.reload()
  tab
}

test "a damaged study outlasts work on the others, and can be mended as a file" {
  empty_mark = `"from":2,"to":2,"label":1`
  bad = study_called("Bad").replace(anas_mark, empty_mark)
  tab = good_and(bad)
  for target in [
    "Good",
    "Take Cy’s turn",
    "Finish passage",
    "Coding Agreement Meeting",
    "See an example meeting",
    "Coding Agreement Meeting",
  ] {
    tab.click(target)
  }

  tab.reload()
  expect tab.texts(css(".list li > div > *")) == [
    "Names in the Portmarrow Gazette",
    "Meeting opened · Amara, Ben, Chloé",
    "Good",
    "Taking turns · Ana, Ben, Cy",
    "Bad",
    "Damaged, so it can't be opened",
    "Part of it can't be read, a mark or ruling has no words, or a word has two labels.",
  ]
  tab.click("Good")
  expect tab.texts(css(".person small"))[2] == "1 of 1 finished"

  for target in ["Coding Agreement Meeting", "Save Bad as a file"] { tab.click(target) }
  file = tab.downloads()[0]
  expect file.name == "Bad.json" and file.text() == bad
  drop_on(tab, [text_file("mended.json", file.text().replace(empty_mark, anas_mark))])
  for target in ["Take Ben’s turn", "I'm Ben"] { tab.click(target) }
  expect marked_as(tab, "Red") == ["a"]
}

test "a study whose mark doesn't fit says so at its address, and is deleted alone after a yes" {
  mark = each(`"from":2,"to":9,"label":1`, `"from":2,"to":3,"label":7`)
  tab = good_and(study_called("Bad").replace(anas_mark, mark))
  tab.visit("/?study=1")
  expect tab.texts(css(".alert")) == [
    "That study is damaged, so it can't be opened. A mark doesn't fit its people, passages or labels. To mend it, save it as a file from the list below, correct the file and open that.",
  ]
  for target in ["Delete Bad", "Cancel"] { tab.click(target) }
  tab.visit("/")
  expect tab.texts(css(".list small")) == [
    "Taking turns · Ana, Ben, Cy",
    "Damaged, so it can't be opened",
    "A mark doesn't fit its people, passages or labels.",
  ]
  tab.resize(390, 800)
  expect not tab.overflows_horizontally(css(".damaged .danger"))
  for target in ["Delete Bad", "Delete"] { tab.click(target) }
  tab.reload()
  expect tab.texts(css(".list li > div > *")) == ["Good", "Taking turns · Ana, Ben, Cy"]
}

test "a study is kept apart from the others even if the damage is to its id or what's around it" {
  bad = study_called("Bad").replace(anas_mark, "")
  (entry, last_id) = each(
    (`{"id":2,"study":BAD}`, "2"),
    (`{"id":3,"study":BAD}`, "2"),
    (`{"id":"one","study":BAD}`, "1"),
    (`{"id":9223372036854775807,"study":BAD}`, "2"),
    (`{"id":1,"study":BAD}`, "null"),
    (`{"study":BAD}`, "9223372036854775807"),
    (`{"id":1,"stuff":BAD}`, "2"),
    (`[BAD]`, "2"),
  )
  whole = `{"entries":[ENTRY,{"id":2,"study":GOOD}],"last_id":LAST}`
    .replace("ENTRY", entry.replace("BAD", bad))
    .replace("GOOD", study_called("Good"))
    .replace("LAST", last_id)
  tab = open_tab("/")
  tab.store(:unsent, "studies", whole)
  tab.visit("/?study=2")
  expect tab.texts(css("h1")) == ["Good"]
  tab.type("Another person's name", "Dee")
  for target in [
    "Join",
    "Coding Agreement Meeting",
    "Take a turn in the example",
    "Coding Agreement Meeting",
    "Delete Names in the Portmarrow Gazette",
    "Delete",
  ] {
    tab.click(target)
  }

  tab.reload()
  expect tab.count(css(".list li")) == 2 and tab.is_visible("Taking turns · Ana, Ben, Cy, Dee")
  for target in ["Delete Good", "Delete", css(".list button[aria-label^=Save]")] {
    tab.click(target)
  }

  expect tab.downloads()[0].text().contains(bad)
}

test "a damaged study's address gives its reason, and its row gives its title if it can" {
  (good, bad, title, damage) = each(
    (`"drop"`, `"put_off"`, "Saved in January", Damage.unreadable),
    (`"keep":{"from":0,"to":2,`, `"keep":{"from":0,"to":6,`, "Saved in January", Damage.unreadable),
    (`"Saved in January"`, "7", "Study 1", Damage.unreadable),
    (`"Ben"`, `"ANA"`, "Saved in January", Damage.setup),
    (`{"passage":2,`, `{"passage":3,`, "Saved in January", Damage.rulings),
  )
  tab = good_and(saved_meeting.replace(good, bad))
  before = tab.stored(:unsent, "studies")
  tab.visit("/?study=1")
  expect tab.count(css(".alert")) == 1 and tab.has_text(css(".alert"), damage.reason)
  expect tab.texts(css(".list li > div > :first-child")) == ["Good", title]
  expect tab.stored(:unsent, "studies") == before
}

test "a tab that hasn't heard that its study was damaged doesn't save over it" {
  tab = good_and(study_called("Bad"))
  for target in ["Bad", "Take Cy’s turn", word("a"), "Label as Red"] { tab.click(target) }
  bad = study_called("Bad").replace(anas_mark, `"from":2,"to":9,"label":1`)
  whole = shelf_text(study_called("Good"), bad)
  tab.store(:unsent, "studies", whole, is_heard: false)
  tab.click("Finish passage")
  expect tab.stored(:unsent, "studies") == whole
}

test "someone who joins in two tabs at once is added once, so the study stays sound" {
  tab = good_and(study_called("Other"))
  tab.click("Good")
  joined = study_called("Good").replace(`"Cy"`, `"Cy","Dee"`)
  tab.store(:unsent, "studies", shelf_text(joined, study_called("Other")), is_heard: false)
  tab.type("Another person's name", "dee")
  tab.click("Join")
  tab.reload()
  expect tab.texts(css(".person strong")) == ["Ana", "Ben", "Cy", "Dee"]
}

// The tab shows the example's first dispute. Another has given that a note and counted its save in
// the file, but nothing has reached this tab's storage. Also returns what's on its way there.
fn tab_that_is_behind() -> (BrowserTab, Text) {
  other = steps.example_disputes()
  before = other.stored(:unsent, "studies")
  other.type("What should they add?", "No titles.")
  after = other.stored(:unsent, "studies") else panic("it was saved")
  tab = open_tab("/", browser: "behind")
  tab.store(:unsent, "studies", before)
  tab.visit("/?study=1")
  tab.click("Disputes")
  tab.store_file("studies.saves", "7".bytes)
  (tab, after)
}

fn hear(tab: BrowserTab, studies: Str) {
  tab.store(:unsent, "studies", studies)
  tab.store(:local, "studies.saves", "7")
  wait(100ms)
}

test "a tab that's behind says that it's saving, and keeps both changes once it has heard" {
  (tab, newer) = tab_that_is_behind()
  tab.click(css(".choice:first-child"))
  expect not tab.is_visible("Saving…")
  wait(1200ms)
  expect tab.is_visible("Saving…") and tab.is_visible("1 of 12 disputes settled")
  hear(tab, newer)
  expect not tab.is_visible("Saving…")
  tab.reload()
  tab.click(css(".tile", showing: "Boundary quibbles"))
  tab.click(css(".entry", showing: "Dr Priya Nair"))
  expect tab.is_visible("1 of 12 disputes settled") and tab.browser_messages().is_empty()
  expect tab.value("What should they add?") == "No titles."
}

test "a tab that's behind doesn't write over a note that it never showed, and says so" {
  (tab, newer) = tab_that_is_behind()
  tab.type("What should they add?", "Keep")
  hear(tab, newer)
  expect tab.has_text(css("body"), "Another window changed that first")
  expect tab.value("What should they add?") == "No titles."
  expect tab.stored(:unsent, "studies") == newer
}

test "an edit that's waiting is saved in its own study, and isn't lost to a reload without asking" {
  (tab, newer) = tab_that_is_behind()
  tab.click(css(".choice:first-child"))
  if each(true, false) {
    tab.reload()
    expect tab.browser_messages() == ["Leave site?"]
    return
  }

  tab.click("Coding Agreement Meeting")
  expect tab.is_visible("Your studies")
  hear(tab, newer)
  tab.visit("/?study=1")
  expect tab.is_visible("1 of 12 disputes settled") and tab.browser_messages().is_empty()
}

test "a count that was lost in a crash delays one save, and no more" {
  (tab, _) = tab_that_is_behind()
  tab.click(css(".choice:first-child"))
  wait(3s)
  settle_as(tab, "council", "Chloé")
  tab.reload()
  expect tab.is_visible("2 of 12 disputes settled") and tab.browser_messages().is_empty()
}

test "settling by majority waits for a tab that's behind, even if its screen is left meanwhile" {
  (tab, newer) = tab_that_is_behind()
  for target in ["Settle by majority", "Settle", each("Outcome", "Coding Agreement Meeting")] {
    tab.click(target)
  }

  hear(tab, newer)
  expect tab.is_visible("Settled 9 disputes by majority. 3 are still open.")
  tab.visit("/?study=1")
  tab.click("Outcome")
  expect tab.is_visible("9 of 12 disputes settled") and tab.texts(css(".note p")) == ["No titles."]
}
