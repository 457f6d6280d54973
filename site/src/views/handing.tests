import test_tabs { css }
import ../rules/fixtures { saved_turns }
import ../rules/helpers { anns_work, bos_work, jordan_trip, study_of, trips_plan }
import ../rules/round { Sheet }
import ../rules/study { Study }
import ../rules/study_file
import ./steps { drop_on, example_meeting, progress, save_by, tab_with, tab_with_file }

with test_tabs

test "a blank copy opens in another browser with the whole setup, and nobody's work" {
  tab = tab_with(study_of(trips_plan(), [anns_work(), bos_work()]))
  blank = save_by(tab, "Save a blank copy")
  expect blank.name == "Trips - blank copy.json"
  expect blank.text() == study_file.write(Study(trips_plan()))
  expect progress(tab_with_file(blank.text(), browser: "second"))
    == ["Ann 0 of 3 finished", "Bo 0 of 3 finished"]
  expect progress(tab) == ["Ann 3 of 3 finished", "Bo 3 of 3 finished"]
}

test "a person's file has their work, finished or not, and nobody else's" {
  work: List<Sheet> = [bos_work()[0], Sheet { ..bos_work()[1], is_finished: false }, Sheet {}]
  tab = tab_with(study_of(trips_plan(), [anns_work(), work]))
  for target in ["Take Bo’s turn", "I'm Bo"] { tab.click(target) }
  own = save_by(tab, "Save my marks")
  expect own.name == "Trips - Bo.json"
  expect own.text() == study_file.write(study_of(trips_plan(), [[], work]))

  other = tab_with_file(own.text(), browser: "second")
  expect progress(other) == ["Ann 0 of 3 finished", "Bo 1 of 3 finished"]
  for target in ["Take Bo’s turn", "I'm Bo"] { other.click(target) }
  expect other.texts(css("mark")) == ["Rome"]
}

test "both files keep an old study's way of splitting words" {
  tab = tab_with_file(saved_turns)
  blank = save_by(tab, "Save a blank copy")
  for target in ["Take Eli’s turn", "I'm Eli"] { tab.click(target) }
  for file in [blank, save_by(tab, "Save my marks")] {
    expect study_file.read(file.text())?.round.plan.splitting == :small_s
  }
}

test "neither file is offered once the meeting is open" {
  tab = example_meeting()
  tab.click("This study")
  expect not tab.is_visible("Save a blank copy") and not tab.is_visible("Save my marks")
}

test "a blank copy's buttons follow its work, and opening it again makes just one more study" {
  set_time_limit(120s)
  blank = save_by(tab_with(jordan_trip()), "Save a blank copy")
  tab = tab_with_file(blank.text(), browser: "second")
  expect tab.texts(css(".people button")) == ["Start", "Start"]
  for target in [
    "Take Ann’s turn", "Finish passage", "End my turn", "Take Bo’s turn", "Finish passage",
  ] {
    tab.click(target)
  }

  tab.press("ctrl+enter")
  tab.click("End my turn")
  expect tab.texts(css(".people button")) == ["Continue", "Review"]
  tab.click("Coding Agreement Meeting")
  for _ in 0..2 {
    drop_on(tab, [blank])
    expect progress(tab) == ["Ann 0 of 2 finished", "Bo 0 of 2 finished"]
    tab.click("Coding Agreement Meeting")
    expect tab.texts(css(".list a")) == ["Trips", "Trips"]
  }
}
