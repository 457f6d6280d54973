import test_tabs { css, open_tab }
import ./steps { dees_turn, mark_words }

with test_tabs

test "opening the meeting ends a turn in another tab, and leaves its unfinished marks out" {
  dee = dees_turn()
  mark_words(dee, "Dr", "1998", "Time")
  chair = open_tab("/?study=1")
  for target in ["Open the meeting", "Show the marks"] { chair.click(target) }
  expect dee.texts(css(".figure")) == ["0.80", "5", "4", "3"]
  expect dee.texts(css("#by-pair tbody tr"))[2] == "Amara and Dee 0 n/a n/a n/a n/a n/a"
  dee.click("Marks")
  expect dee.is_visible("Passage 6 · finished by Amara, Ben")
  expect dee.count(css(".bar[data-name=Dee]")) == 0
    and dee.count(css(".bar[data-name=Amara]")) == 23
}
