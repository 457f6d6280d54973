import test_tabs { css }
import ../rules/fixtures { saved_meeting }
import ../rules/helpers { meeting_of, plan_for }
import ./steps {
  example_meeting, new_study, staff_meeting, start_meeting, tab_with, tab_with_file, take_turn,
}

with test_tabs

// These figures were worked out apart from the page, from the textbook's definition of alpha.
test "the example's figures are right" {
  tab = example_meeting()
  expect tab.texts(css(".figure")) == ["0.80", "5", "4", "3"]
  expect tab.is_visible("13 of 25 spans were marked alike by everyone. Organisation needs work.")
  expect tab.texts(css("#by-label tbody tr")) == [
    "Person 0.93 Reliable 94% 11% 2",
    "Organisation 0.60 Needs work 65% 12% 8",
    "Place 0.75 Tentative 78% 13% 4",
    "Time 0.82 Reliable 83% 8% 2",
  ]
  expect tab.texts(css("#by-pair tbody tr")) == [
    "Amara and Ben 6 0.75 0.90 0.53 0.62 0.73",
    "Amara and Chloé 5 0.87 0.94 0.69 0.77 1.00",
    "Ben and Chloé 5 0.81 0.93 0.64 0.91 0.64",
  ]
}

// So were these.
test "each two of five people are compared on the passages that both finished" {
  tab = tab_with_file(saved_meeting)
  expect tab.texts(css("#by-pair tbody tr")) == [
    "Ana and Ben 3 0.82 0.88 0.74 1.00",
    "Ana and Cy 3 0.75 0.78 0.57 1.00",
    "Ana and Dee 3 0.60 0.68 0.14 0.65",
    "Ana and Eli 2 0.70 0.84 0.72 0.64",
    "Ben and Cy 3 0.89 0.88 0.87 1.00",
    "Ben and Dee 3 0.54 0.57 0.27 0.65",
    "Ben and Eli 2 0.85 1.00 0.92 0.64",
    "Cy and Dee 3 0.64 0.68 0.35 0.65",
    "Cy and Eli 2 0.75 0.84 0.72 0.64",
    "Dee and Eli 2 0.55 0.63 0.13 1.00",
  ]
}

test "each gauge is as long as its score" {
  tab = example_meeting()
  tracks = tab.bounding_boxes(css(".track"))
  fills = tab.bounding_boxes(css(".fill"))
  for at, score in ["0.93", "0.60", "0.75", "0.82"] {
    expect (fills[at].width / tracks[at].width).to_fixed(2) == score
  }
}

test "one span and two over the same words score alike and are queued, and the tab says so" {
  set_time_limit(120s)
  tab = new_study("Kim Lee went home", "Person")
  take_turn(tab, "Ann", "Person", [("Kim", "Lee")])
  take_turn(tab, "Bo", "Person", [("Kim", "Kim"), ("Lee", "Lee")])
  start_meeting(tab)
  expect tab.texts(css(".figure")) == ["1.00", "2", "0", "0"]
  expect tab.is_visible(
    "Scores go word by word, so one span and two spans over the same words score alike, and the difference is still queued as a dispute."
  )
}

test "Alexandra's and Alexander's pairs, and Management support, are shown whole" {
  tab = staff_meeting()
  for width in [1280, 390] {
    tab.resize(width, 800)
    pairs = tab.texts(css("#by-pair td:first-child"))
    expect pairs.size == 10 and pairs[0] == "Alexandra Okonkwo and Alexander Berg"
    for names in pairs {
      expect not tab.overflows_horizontally(css("#by-pair td", text: names))
    }

    for cell in ["#by-label td", "#by-pair th"] {
      expect not tab.overflows_horizontally(css(cell, showing: "Management support"))
    }
  }
}

test "whatever the names, no cell of either table is cut off, and the scores stay in reach" {
  set_time_limit(120s)
  name = each(
    "Jo",
    "María de los Ángeles Fernández de Córdoba y Álvarez de Toledo",
    "Donaudampfschifffahrtselektrizitätenhauptbetriebswerkbau",
    "北京大学计算语言学教育部重点实验室",
  )
  names = List.filled_by(9, at => "{name}{at}")
  tab = tab_with(meeting_of(plan_for(["Nothing to mark"], people: names, labels: names[..2]), []))
  for width in [1280, 700, 390] {
    tab.resize(width, 800)
    expect not tab.overflows_horizontally(css("html"))
    expect tab.count(css("#by-pair td:first-child"), showing: " and ") == 36
    first_row = "tr:nth-child(1 of :has(.verdict))"
    rows: List<(Text, Int)> = [
      ("#by-label {first_row}", 6),
      ("#by-pair thead tr", 5),
      ("#by-pair {first_row}", 5),
    ]
    for (row, columns) in rows {
      for column in 1..=columns {
        expect not tab.overflows_horizontally(css("{row} > :nth-child({column})"))
      }
    }

    // The names stay put while the scores scroll, so each column has to fit beside them.
    headers = tab.bounding_boxes(css("#by-pair th"))
    room = tab.bounding_box(css("#by-pair .data-table")).width - headers[0].width
    expect headers[1..].all(header => header.width <= room)
  }
}

test "a header sorts its table, and every row stays" {
  tab = staff_meeting()
  for header in ["Label", "People"] { tab.click(header) }
  expect tab.texts(css("#by-label .label-chip")) == steps.themes.sorted()
  pairs = tab.texts(css("#by-pair td:first-child"))
  expect pairs.size == 10 and pairs[0] == "Alexander Berg and Mei"
}
