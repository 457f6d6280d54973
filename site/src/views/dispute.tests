import test_tabs { BrowserTab, css, open_tab }
import ../rules/helpers { meeting_of, plan_for, span }
import ./steps { example_disputes, example_meeting, mark_words, marked_as, settle_as, tab_with }

with test_tabs

test "each choice says who read it that way" {
  tab = example_disputes()
  tab.click("this week")
  expect tab.texts(css(".choice > *"))
    == ["“this week”", "Time", "Amara, Chloé", "Leave it unmarked", "Ben"]
}

test "settling every dispute leaves the scores and the marks as they were" {
  tab = example_meeting()
  figures = tab.texts(css(".figure, tbody tr"))
  tab.click("Marks")
  bars = tab.count(css(".bar"))
  tab.click("Disputes")
  for done in 1..=12 {
    tab.click(css(".choice:last-child"))
    if done < 12 { tab.click("Next dispute") }
  }

  expect tab.is_visible("12 of 12 disputes settled")
  tab.click("Agreement")
  expect tab.texts(css(".figure, tbody tr")) == figures
  tab.click("Marks")
  expect tab.count(css(".bar")) == bars
}

test "a choice that overlaps an agreed span is closed until that's reopened" {
  tab = example_disputes()
  settle_as(tab, "University of Kelby", "Amara")
  tab.click("Kelby")
  expect tab.is_visible("That overlaps “University of Kelby”, which is already agreed.")
  expect tab.is_disabled(css(".choice", showing: "Ben"))
  expect tab.texts(css(".choice:last-child > *")) == ["No span of its own", "Amara, Chloé"]
  for target in [css(".entry", showing: "University"), "Reopen", "Kelby"] { tab.click(target) }
  expect tab.is_enabled(css(".choice", showing: "Ben"))
}

test "the meeting's own span has to touch the dispute and keep clear of agreed ones" {
  tab = example_disputes()
  tab.click("this week")
  tab.click("Mark it another way")
  mark_words(tab, "who", "has", "Time")
  expect tab.is_visible("Include at least one word of “this week”.")
  mark_words(tab, "1998", "week", "Time")
  expect tab.is_visible("That overlaps “1998”, which is already agreed.")
  mark_words(tab, "retires", "week", "Time")
  expect tab.texts(css(".choice[aria-pressed=true] > *"))
    == ["“retires this week”", "Time", "The meeting"]
}

test "a half-written note stays with its own dispute, through a reload" {
  tab = example_disputes()
  tab.type("What should they add?", "Leave out ")
  tab.click("Next dispute")
  expect tab.value("What should they add?") == ""
  tab.reload()
  tab.click("Disputes")
  expect tab.value("What should they add?") == "Leave out "
}

test "emptying a note leaves its dispute settled, and reopening that leaves its note" {
  tab = example_disputes()
  settle_as(tab, "Dr Priya Nair", "Ben")
  for note in ["No titles.", "", "None at all."] {
    tab.type("What should they add?", note)
    expect tab.is_visible("1 of 12 disputes settled")
  }

  tab.click("Reopen")
  expect tab.is_visible("0 of 12 disputes settled")
  expect tab.value("What should they add?") == "None at all."
}

test "the meeting may overrule a span that everyone marked alike" {
  tab = example_disputes()
  tab.click(css(".kind", showing: "Full agreements"))
  tab.press("right")
  settle_as(tab, "1998 , settled", "Leave it unmarked")
  expect tab.is_visible("Everyone marked this alike")
  tab.click("Outcome")
  expect marked_as(tab, "Time") == ["Saturday", "Monday", "March", "14 June"]
}

test "a chair and a note-taker can work at once in two tabs" {
  chair = example_disputes()
  taker = open_tab("/?study=1")
  taker.click("Disputes")
  settle_as(chair, "Dr Priya Nair", "Ben")
  taker.type("What should they add?", "No titles.")
  settle_as(chair, "council", "Chloé")
  settle_as(taker, "this week", "Ben")
  for tab in [chair, taker] {
    tab.click("Outcome")
    expect tab.is_visible("3 of 12 disputes settled")
    expect tab.texts(css(".note > *"))
      == ["Person", "No titles.", "“Priya Nair” is marked Person in passage 1."]
  }
}

test "Escape first lets go of the words, and then leaves the dispute unsettled" {
  tab = example_disputes()
  tab.click("Mark it another way")
  expect tab.texts(css(".selected")) == ["Dr", "Priya", "Nair"] and not tab.is_visible("Erase")
  tab.press("escape")
  expect tab.count(css(".selected")) == 0 and tab.is_visible("Cancel")
  tab.press("escape")
  expect not tab.is_visible("Cancel") and tab.is_visible("0 of 12 disputes settled")
}

test "someone who marked part of a disputed name isn't said to have left it unmarked" {
  plan = plan_for(["Bank of New York Mellon"])
  tab = tab_with(meeting_of(plan, [[span(0, 5)], [span(0, 4)], [span(4, 5)]]))
  for target in ["Disputes", css(".entry", showing: "Bank")] { tab.click(target) }
  expect tab.texts(css(".choice:last-child > *")) == ["No span of its own", "Cy"]
  expect tab.is_visible("Boundary quibble in passage 1")
  expect tab.is_visible("Cy has “Mellon” as Red. That has its own place in the queue.")
}

// Each person marks about a third of 300 words. They dispute the 15 from `from`, each in their own
// way.
fn long_meeting(sentence: Str, people: Size, from: Size) -> BrowserTab {
  vocabulary = sentence.words().list()
  passage = List
    .filled_by(300, at => if at == from {
      Text("Disputed")
    } else {
      Text(vocabulary[at % vocabulary.size])
    })
    .join(" ")
  marked = List.filled_by(people, person => {
    elsewhere =
      List.filled_by(10, at => span(at * 30 + person % 3, at * 30 + 9, (at + person) % 12))
    elsewhere.filter(other => not other.overlaps(span(from, from + 15)))
      + [span(from + person % 2, from + 15 - person / 3, person)]
  })

  names = steps.staff + ["Tom", "Una", "Vic"]
  tab = tab_with(
    meeting_of(plan_for([passage], people: names[..people], labels: steps.themes), marked)
  )
  tab.resize(1280, 800)
  tab
}

fn expect_words_and_choices_in_sight(tab: BrowserTab) {
  excerpt = tab.bounding_box(css(".excerpt"))
  for box in tab.bounding_boxes(css(".piece:not(.aside), .bar:not(.faded)")) {
    expect max(excerpt.y, 0.0) <= box.y and box.y + box.height <= excerpt.y + excerpt.height
  }

  choice = tab.bounding_box(css(".choice:first-child"))
  expect excerpt.y + excerpt.height <= choice.y and choice.y + choice.height <= 800.0
}

const everyday = "I said what I did. My manager never asked how the night shift went, and we were short of staff again."

test "on a laptop, a long dispute's words and first choices are in sight with the page unscrolled" {
  set_time_limit(120s)
  from = each(140, 143, 147)
  tab = long_meeting(everyday, 5, from)
  for target in ["Disputes", css(".entry", showing: "Disputed")] { tab.click(target) }
  expect_words_and_choices_in_sight(tab)
  expect tab.bounding_box(css(".top-bar")).y == 0.0
}

test "with longer words or more people, they're in sight however the dispute is reached" {
  set_time_limit(120s)
  (sentence, people) =
    each(("Unfortunately management repeatedly overlooked understaffing", 5), (everyday, 8))
  tab = long_meeting(sentence, people, 143)
  for target in ["Outcome", css("article button.link")] { tab.click(target) }
  expect_words_and_choices_in_sight(tab)
  for target in [css(".entry", showing: "Disputed"), "Next dispute"] {
    tab.click(target)
    expect_words_and_choices_in_sight(tab)
  }
}
