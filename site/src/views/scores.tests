import test_tabs { css }
import ./steps { example_meeting }

with test_tabs

// These figures were worked out apart from the page, from the textbook's definition of alpha.
test "the example's figures are right" {
  tab = example_meeting()
  expect tab.texts(css(".figure")) == ["0.80", "5", "4", "3"]
  expect tab.is_visible("13 of 25 spans were marked alike by everyone. Organisation needs work.")
  expect tab.texts(css("#by-label tbody tr")) == [
    "Person 0.93 Reliable 94% 11% 2",
    "Organisation 0.60 Needs work 65% 12% 8",
    "Place 0.75 Tentative 78% 13% 4",
    "Time 0.82 Reliable 83% 8% 2",
  ]
  expect tab.texts(css("#by-pair tbody tr")) == [
    "Amara and Ben 6 0.75 0.90 0.53 0.62 0.73",
    "Amara and Chloé 5 0.87 0.94 0.69 0.77 1.00",
    "Ben and Chloé 5 0.81 0.93 0.64 0.91 0.64",
  ]
}

test "each gauge is as long as its score" {
  tab = example_meeting()
  tracks = tab.bounding_boxes(css(".track"))
  fills = tab.bounding_boxes(css(".fill"))
  for at, score in ["0.93", "0.60", "0.75", "0.82"] {
    expect (fills[at].width / tracks[at].width).to_fixed(2) == score
  }
}
