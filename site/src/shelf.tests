// Keeping several studies. The rest of saving is tested in windows.tests, and in the files whose
// names begin with shelf_.
import test_tabs { css, open_tab }
import ./rules/fixtures { saved_turns }
import ./views/steps { drop_on, example_lobby, settle_as, start_meeting, text_file }

with test_tabs

test "changing or deleting one study leaves the others alone" {
  tab = example_lobby()
  tab.click("Coding Agreement Meeting")
  drop_on(tab, [text_file("turns.json", saved_turns)])
  start_meeting(tab)
  tab.click("Coding Agreement Meeting")
  expect tab.texts(css(".list small"))
    == ["Meeting opened · Ana, Ben, Cy, Dee, Eli", "Taking turns · Amara, Ben, Chloé, Guest"]
  for target in ["Delete Saved in January", "Delete"] { tab.click(target) }
  expect tab.texts(css(".list small")) == ["Taking turns · Amara, Ben, Chloé, Guest"]

  // A window that's still at the deleted study's address mustn't be given the next one.
  tab.click("See an example meeting")
  expect tab.address() == "/?study=3"
}

test "opening an earlier copy of a study keeps the later one" {
  tab = open_tab("/")
  for target in ["See an example meeting", "Disputes"] { tab.click(target) }
  settle_as(tab, "council", "Chloé")
  for target in ["Coding Agreement Meeting", "See an example meeting"] { tab.click(target) }
  expect tab.is_visible("0 of 12 disputes settled")
  tab.visit("/?study=1")
  expect tab.is_visible("1 of 12 disputes settled")
}
