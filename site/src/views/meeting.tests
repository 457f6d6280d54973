import test_tabs { css, open_tab }
import ../rules/fixtures { saved_meeting }
import ../rules/helpers { finished, in_meeting, jordan_trip, small_plan, span, study_of }
import ../rules/round { Sheet }
import ./steps {
  guests_turn, mark_words, new_study, relabel, start_meeting, tab_with, tab_with_file, take_turn,
}

with test_tabs

test "opening the meeting ends a turn in another tab, and leaves its unfinished marks out" {
  guest = guests_turn()
  mark_words(guest, "Dr", "1998", "Time")
  chair = open_tab("/?study=1")
  start_meeting(chair)
  expect guest.texts(css(".figure")) == ["0.80", "5", "4", "3"]
  expect guest.texts(css("#by-pair tbody tr"))[2] == "Amara and Guest 0 n/a n/a n/a n/a n/a"
  guest.click("Marks")
  expect guest.is_visible("Passage 6 · finished by Amara, Ben")
  expect guest.count(css(".bar[data-person=Guest]")) == 0
    and guest.count(css(".bar[data-person=Amara]")) == 23
}

test "each of five people has their finished marks drawn, and no others" {
  tab = tab_with_file(saved_meeting)
  bars = ["Ana", "Ben", "Cy", "Dee", "Eli"].map(name => css(".bar[data-person={name}]"))
  tab.click("Marks")
  expect bars.map(bar => tab.count(bar)) == [9, 11, 10, 8, 5]
  tab.click("Disputes")
  expect tab.is_visible("Label clash in passage 3")
  expect bars.map(bar => tab.count(bar)) == [2, 4, 3, 2, 2]
  tab.click(css(".entry", showing: "北京"))
  expect bars.map(bar => tab.count(bar)) == [3, 3, 3, 3, 0]
}

test "a passage is compared whichever two people finished it" {
  marked = finished([span(0, 2)])
  tab = tab_with(study_of(small_plan(), [[marked], [Sheet {}, marked], [Sheet {}, marked]]))
  expect tab.is_visible("1 of 2 passages can be compared.")
  start_meeting(tab)
  expect tab.texts(css(".figure")) == ["1.00", "0", "0", "0"]
  tab.click("Outcome")
  expect tab.texts(css("mark")) == ["k l"] and tab.count(css("article"), showing: "Left out") == 1
  expect tab.texts(css("article:last-child small")) == ["Passage 2"]
}

test "in a new study, a name after an apostrophe is marked, scored and agreed alone" {
  tab = new_study("Il quitte l'Italie pour l’Élysée", "Place")
  take_turn(tab, "Ann", "Place", [("Italie", "Italie"), ("Élysée", "Élysée")])
  take_turn(tab, "Bo", "Place", [("Italie", "Italie")])
  start_meeting(tab)
  tab.reload()
  expect tab.texts(css(".figure")) == ["0.61", "0", "0", "1"]
  tab.click("Disputes")
  expect tab.texts(css(".piece:not(.aside), .choice:first-child .quote, .entry"))
    == ["Élysée", "“Élysée”", "Élysée"]
  for target in ["Outcome", "Labels as JSON"] { tab.click(target) }
  expect tab.texts(css("mark")) == ["Italie"]
  expect tab.downloads()[0]
    .text()
    .contains(`[{"start":12,"end":18,"text":"Italie","label":"Place"}]`)
}

test "“In dispute” goes by the marks and not the ruling, and Marks says who finished each passage" {
  tab = tab_with(in_meeting(jordan_trip()))
  in_dispute = css("#by-label tbody :is(td:first-child, td:last-child)")
  expect tab.texts(in_dispute) == ["Person", "1", "Place", "0"]
  relabel(tab, "Place")
  tab.click("Agreement")
  expect tab.is_visible("1 of 1 dispute settled")
  expect tab.texts(in_dispute) == ["Person", "1", "Place", "0"]
  tab.click("Marks")
  expect tab.texts(css("article small"))
    == ["Passage 1 · finished by Ann, Bo", "Passage 2 · finished by nobody"]
}
