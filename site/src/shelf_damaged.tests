// Stored studies that are damaged, and storage that can't be read at all.
import test_tabs { css, open_tab }
import ./rules/fixtures { saved_meeting, saved_turns }
import ./rules/study_file { Damage }
import ./views/steps { drop_on, good_and, marked_as, shelf_text, study_called, text_file, word }

with test_tabs

test "when one saved study can't be read, the page doesn't say that there are none" {
  damaged = saved_turns.replace(`"from":5,"to":6`, `"from":5,"to":5`)
  tab = open_tab("/")
  expect tab.has_text(css("main"), "None yet.")
  tab.store(:unsent, "studies", shelf_text(saved_meeting, damaged))
  tab.reload()
  expect not tab.has_text(css("main"), "None yet.")
}

test "each screen that could replace unreadable studies warns of it, and leaves them as they are" {
  whole = shelf_text(saved_meeting, saved_turns)
  damaged = each(
    whole.replace(`"last_id":2}`, ""),
    whole.replace(`"drop"`, `"drop`),
    "\{\"entries\":{saved_meeting}\}",
  )
  tab = open_tab("/")
  tab.store(:unsent, "studies", damaged)
  for address in ["/", "/?new", "/?study=1"] {
    tab.visit(address)
    expect tab.is_visible(css("#unreadable")) and tab.count(css(".alert")) == 1
  }

  expect tab.stored(:unsent, "studies") == damaged
  tab.store(:unsent, "studies", whole)
  expect tab.is_visible("Whose turn is it?") and tab.count(css(".alert")) == 0
}

test "adding a study to storage that can't be told apart sets the old text aside" {
  cut = shelf_text(saved_meeting, saved_turns).replace(`"last_id":2}`, "")
  tab = open_tab("/")
  tab.store(:unsent, "studies", cut)
  tab.click("Take a turn in the example")
  expect tab.is_visible("Whose turn is it?") and tab.stored(:unsent, "studies.unread") == cut
}

// Ana's mark, as `study_called` writes it.
const anas_mark = `"from":2,"to":3,"label":1`

test "a damaged study outlasts work on the others, and can be mended as a file" {
  empty_mark = `"from":2,"to":2,"label":1`
  bad = study_called("Bad").replace(anas_mark, empty_mark)
  tab = good_and(bad)
  for target in [
    "Good",
    "Take Cy’s turn",
    "Finish passage",
    "Coding Agreement Meeting",
    "See an example meeting",
    "Coding Agreement Meeting",
  ] {
    tab.click(target)
  }

  tab.reload()
  expect tab.texts(css(".list li > div > *")) == [
    "Names in the Portmarrow Gazette",
    "Meeting opened · Amara, Ben, Chloé",
    "Good",
    "Taking turns · Ana, Ben, Cy",
    "Bad",
    "Damaged, so it can't be opened",
    "Part of it can't be read, a mark or ruling has no words, or a word has two labels.",
  ]
  tab.click("Good")
  expect tab.texts(css(".person small"))[2] == "1 of 1 finished"

  for target in ["Coding Agreement Meeting", "Save Bad as a file"] { tab.click(target) }
  file = tab.downloads()[0]
  expect file.name == "Bad.json" and file.text() == bad
  drop_on(tab, [text_file("mended.json", file.text().replace(empty_mark, anas_mark))])
  for target in ["Take Ben’s turn", "I'm Ben"] { tab.click(target) }
  expect marked_as(tab, "Red") == ["a"]
}

test "a study whose mark doesn't fit says so at its address, and is deleted alone after a yes" {
  mark = each(`"from":2,"to":9,"label":1`, `"from":2,"to":3,"label":7`)
  tab = good_and(study_called("Bad").replace(anas_mark, mark))
  tab.visit("/?study=1")
  expect tab.texts(css(".alert")) == [
    "That study is damaged, so it can't be opened. A mark doesn't fit its people, passages or labels. To mend it, save it as a file from the list below, correct the file and open that.",
  ]
  for target in ["Delete Bad", "Cancel"] { tab.click(target) }
  tab.visit("/")
  expect tab.texts(css(".list small")) == [
    "Taking turns · Ana, Ben, Cy",
    "Damaged, so it can't be opened",
    "A mark doesn't fit its people, passages or labels.",
  ]
  tab.resize(390, 800)
  expect not tab.overflows_horizontally(css(".damaged .danger"))
  for target in ["Delete Bad", "Delete"] { tab.click(target) }
  tab.reload()
  expect tab.texts(css(".list li > div > *")) == ["Good", "Taking turns · Ana, Ben, Cy"]
}

test "a study is kept apart from the others even if the damage is to its id or what's around it" {
  bad = study_called("Bad").replace(anas_mark, "")
  (entry, last_id) = each(
    (`{"id":2,"study":BAD}`, "2"),
    (`{"id":3,"study":BAD}`, "2"),
    (`{"id":"one","study":BAD}`, "1"),
    (`{"id":9223372036854775807,"study":BAD}`, "2"),
    (`{"id":1,"study":BAD}`, "null"),
    (`{"study":BAD}`, "9223372036854775807"),
    (`{"id":1,"stuff":BAD}`, "2"),
    (`[BAD]`, "2"),
  )
  whole = `{"entries":[ENTRY,{"id":2,"study":GOOD}],"last_id":LAST}`
    .replace("ENTRY", entry.replace("BAD", bad))
    .replace("GOOD", study_called("Good"))
    .replace("LAST", last_id)
  tab = open_tab("/")
  tab.store(:unsent, "studies", whole)
  tab.visit("/?study=2")
  expect tab.texts(css("h1")) == ["Good"]
  tab.type("Another person's name", "Dee")
  for target in [
    "Join",
    "Coding Agreement Meeting",
    "Take a turn in the example",
    "Coding Agreement Meeting",
    "Delete Names in the Portmarrow Gazette",
    "Delete",
  ] {
    tab.click(target)
  }

  tab.reload()
  expect tab.count(css(".list li")) == 2 and tab.is_visible("Taking turns · Ana, Ben, Cy, Dee")
  for target in ["Delete Good", "Delete", css(".list button[aria-label^=Save]")] {
    tab.click(target)
  }

  expect tab.downloads()[0].text().contains(bad)
}

test "a damaged study's address gives its reason, and its row gives its title if it can" {
  (good, bad, title, damage) = each(
    (`"drop"`, `"put_off"`, "Saved in January", Damage.unreadable),
    (`"keep":{"from":0,"to":2,`, `"keep":{"from":0,"to":6,`, "Saved in January", Damage.unreadable),
    (`"Saved in January"`, "7", "Study 1", Damage.unreadable),
    (`"Ben"`, `"ANA"`, "Saved in January", Damage.setup),
    (`{"passage":2,`, `{"passage":3,`, "Saved in January", Damage.rulings),
  )
  tab = good_and(saved_meeting.replace(good, bad))
  before = tab.stored(:unsent, "studies")
  tab.visit("/?study=1")
  expect tab.count(css(".alert")) == 1 and tab.has_text(css(".alert"), damage.reason)
  expect tab.texts(css(".list li > div > :first-child")) == ["Good", title]
  expect tab.stored(:unsent, "studies") == before
}

test "a tab that hasn't heard that its study was damaged doesn't save over it" {
  tab = good_and(study_called("Bad"))
  for target in ["Bad", "Take Cy’s turn", word("a"), "Label as Red"] { tab.click(target) }
  bad = study_called("Bad").replace(anas_mark, `"from":2,"to":9,"label":1`)
  whole = shelf_text(study_called("Good"), bad)
  tab.store(:unsent, "studies", whole, is_heard: false)
  tab.click("Finish passage")
  expect tab.stored(:unsent, "studies") == whole
}
