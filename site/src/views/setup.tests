import test_tabs { TestFile, css, open_tab }
import ./steps { drop_on, start_meeting, text_file, word }

with test_tabs

test "an empty form says all that's missing, and a half-filled one is kept" {
  tab = open_tab("/")
  for target in ["Set up a study", "Start taking turns"] { tab.click(target) }
  expect tab.is_visible(
    "Name at least two people. Add at least one label. Add at least one passage."
  )
  tab.click("Add a label")
  tab.type("Label 3", "Mood")
  tab.click("Remove label 1")
  tab.reload()
  expect tab.value("Label 2") == "Mood"
}

test "a file's lines are added to the passages, unless it isn't text" {
  tab = open_tab("/?new")
  tab.type("Passages", "One")
  photo = TestFile { name: "photo.jpg", body: [0xff, 0xd8, 0xff] }
  drop_on(tab, [text_file("more.txt", "Two\n\nThree\n"), photo])
  expect tab.is_visible("3 passages, one to a line") and tab.is_visible("That isn't a text file.")
}

test "two people who mark alike go from the form to a meeting with nothing to dispute" {
  tab = open_tab("/?new")
  tab.type("People", "Ana, Ben")
  tab.type("Label 1", "Animal")
  tab.type("Passages", "The cat sat.\nNobody gets this far.")
  tab.click("Start taking turns")
  for name in ["Ana", "Ben"] {
    expect tab.is_disabled("Open the meeting")
    for target in [
      "Take {name}’s turn",
      word("cat"),
      "Label as Animal",
      "Finish passage",
      "End my turn",
    ] {
      tab.click(target)
    }
  }

  start_meeting(tab)
  expect tab.texts(css(".figure")) == ["1.00", "0", "0", "0"]
  for target in ["Disputes", "See the outcome"] { tab.click(target) }
  expect tab.is_visible("Everything is settled") and tab.texts(css("mark")) == ["cat"]
  expect tab.texts(css("article:last-child small span"))
    == ["Left out, since fewer than two people finished it"]
  expect tab.count(css("article"), showing: "Left out") == 1
}

test "the form is emptied only once its study has been saved" {
  is_full = each(false, true)
  tab = open_tab("/?new")
  tab.type("People", "Ana, Ben")
  tab.type("Label 1", "Animal")
  tab.type("Passages", "The cat sat.")
  tab.set_storage_full(is_full)
  tab.click("Start taking turns")
  expect tab.is_visible("Your changes couldn't be saved on this device.") == is_full
  tab.back()
  expect tab.value("Passages") == if is_full { "The cat sat." } else { "" }
}

test "a double click removes one label, and leaves the next with its guideline" {
  tab = open_tab("/?new")
  tab.type("Label 2", "Mood")
  tab.type("Guideline 2", "How the writer feels.")
  tab.click("Add a label")
  tab.double_click("Remove label 1")
  expect tab.value("Label 1") == "Mood" and tab.value("Guideline 1") == "How the writer feels."
}

test "a file whose lines end in a carriage return has a passage for each" {
  tab = open_tab("/?new")
  drop_on(tab, [text_file("mac.txt", "One\rTwo\rThree")])
  expect tab.is_visible("3 passages, one to a line")
}
