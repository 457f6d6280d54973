// Saving beside another window. A page test has to fake a window that's behind, so the scripts in
// test/ try that in real windows too.
import test_tabs { BrowserTab, css, open_tab, wait }
import ./rules/helpers { jordan_trip }
import ./views/steps { good_and, settle_as, shelf_text, study_called, tab_with }

with test_tabs

test "a turn gives way to the first screen when its study is deleted in another window" {
  tab = tab_with(jordan_trip())
  for target in ["Take Bo’s turn", "I'm Bo"] { tab.click(target) }
  other = open_tab("/")
  for target in ["Delete Trips", "Delete"] { other.click(target) }
  expect tab.texts(css(".alert")) == ["That study isn't saved in this browser."]
  expect tab.is_visible("Your studies") and tab.count(css(".list li")) == 0
}

test "someone who joins in two tabs at once is added once, so the study stays sound" {
  tab = good_and(study_called("Other"))
  tab.click("Good")
  joined = study_called("Good").replace(`"Cy"`, `"Cy","Dee"`)
  tab.store(:unsent, "studies", shelf_text(joined, study_called("Other")), is_heard: false)
  tab.type("Another person's name", "dee")
  tab.click("Join")
  tab.reload()
  expect tab.texts(css(".person strong")) == ["Ana", "Ben", "Cy", "Dee"]
}

// The window shows the example's first dispute. Another has given that a note and counted its save
// in the file, but nothing has reached this one's storage. Also returns what's on its way there.
fn tab_that_is_behind() -> (BrowserTab, Text) {
  other = steps.example_disputes()
  before = other.stored(:unsent, "studies")
  other.type("What should they add?", "No titles.")
  after = other.stored(:unsent, "studies") else panic("it was saved")
  tab = open_tab("/", browser: "behind")
  tab.store(:unsent, "studies", before)
  tab.visit("/?study=1")
  tab.click("Disputes")
  tab.store_file("studies.saves", "7".bytes)
  (tab, after)
}

fn hear(tab: BrowserTab, studies: Str) {
  tab.store(:unsent, "studies", studies)
  tab.store(:local, "studies.saves", "7")
  wait(100ms)
}

test "a tab that's behind says that it's saving, and keeps both changes once it has heard" {
  (tab, newer) = tab_that_is_behind()
  tab.click(css(".choice:first-child"))
  expect not tab.is_visible("Saving…")
  wait(1200ms)
  expect tab.is_visible("Saving…") and tab.is_visible("1 of 12 disputes settled")
  hear(tab, newer)
  expect not tab.is_visible("Saving…")
  tab.reload()
  tab.click(css(".tile", showing: "Boundary quibbles"))
  tab.click(css(".entry", showing: "Dr Priya Nair"))
  expect tab.is_visible("1 of 12 disputes settled") and tab.browser_messages().is_empty()
  expect tab.value("What should they add?") == "No titles."
}

test "a tab that's behind doesn't write over a note that it never showed, and says so" {
  (tab, newer) = tab_that_is_behind()
  tab.type("What should they add?", "Keep")
  hear(tab, newer)
  expect tab.has_text(css("body"), "Another window changed that first")
  expect tab.value("What should they add?") == "No titles."
  expect tab.stored(:unsent, "studies") == newer
}

test "an edit that's waiting is saved in its own study, and isn't lost to a reload without asking" {
  (tab, newer) = tab_that_is_behind()
  tab.click(css(".choice:first-child"))
  if each(true, false) {
    tab.reload()
    expect tab.browser_messages() == ["Leave site?"]
    return
  }

  tab.click("Coding Agreement Meeting")
  expect tab.is_visible("Your studies")
  hear(tab, newer)
  tab.visit("/?study=1")
  expect tab.is_visible("1 of 12 disputes settled") and tab.browser_messages().is_empty()
}

test "a count that was lost in a crash delays one save, and no more" {
  (tab, _) = tab_that_is_behind()
  tab.click(css(".choice:first-child"))
  wait(3s)
  settle_as(tab, "council", "Chloé")
  tab.reload()
  expect tab.is_visible("2 of 12 disputes settled") and tab.browser_messages().is_empty()
}

test "settling by majority waits for a tab that's behind, even if its screen is left meanwhile" {
  (tab, newer) = tab_that_is_behind()
  for target in ["Settle by majority", "Settle", each("Outcome", "Coding Agreement Meeting")] {
    tab.click(target)
  }

  hear(tab, newer)
  expect tab.is_visible("Settled 9 disputes by majority. 3 are still open.")
  tab.visit("/?study=1")
  tab.click("Outcome")
  expect tab.is_visible("9 of 12 disputes settled") and tab.texts(css(".note p")) == ["No titles."]
}
