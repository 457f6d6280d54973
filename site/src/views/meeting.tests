import test_tabs { css, open_tab }
import ./steps { guests_turn, mark_words }

with test_tabs

test "opening the meeting ends a turn in another tab, and leaves its unfinished marks out" {
  guest = guests_turn()
  mark_words(guest, "Dr", "1998", "Time")
  chair = open_tab("/?study=1")
  for target in ["Open the meeting", "Show the marks"] { chair.click(target) }
  expect guest.texts(css(".figure")) == ["0.80", "5", "4", "3"]
  expect guest.texts(css("#by-pair tbody tr"))[2] == "Amara and Guest 0 n/a n/a n/a n/a n/a"
  guest.click("Marks")
  expect guest.is_visible("Passage 6 · finished by Amara, Ben")
  expect guest.count(css(".bar[data-name=Guest]")) == 0
    and guest.count(css(".bar[data-name=Amara]")) == 23
}
