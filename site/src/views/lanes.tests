import test_tabs { BrowserTab, css }
import ../rules/helpers { finished, small_plan, span }
import ../rules/study { Study }
import ../rules/study_file
import ./steps { example_disputes, opened_file }

with test_tabs

test "a dispute's bars are in their readers' lanes and their labels' colours" {
  tab = example_disputes()
  tab.click("Portmarrow")
  expect tab.count(css(".bar:not(.faded)")) == 3
  word = tab.bounding_box(css(".piece", text: "Portmarrow"))
  var above = word.y + word.height
  bars: List<(Text, Int)> = [
    ("Amara: Organisation", 55),
    ("Ben: Place", 150),
    ("Chloé: Organisation", 55),
  ]
  for (tip, hue) in bars {
    bar = css(".bar:not(.faded)[data-tip='{tip}']")
    expect (tab.attribute(bar, "style") else "").contains("--hue: {hue};")
    box = tab.bounding_box(bar)
    expect (box.x - word.x).abs() < 1.0 and above < box.y < above + 5.0
    above = box.y + box.height
  }
}

// Ana has marked the whole passage as one span, and Ben has marked nothing.
fn lobby_for(passage: Str) -> BrowserTab {
  var marked = Study(Plan { ..small_plan(), passages: [passage] })
  marked.set_sheet(0, 0, finished([span(0, words.split(passage).size)]))
  marked.set_sheet(1, 0, finished([]))
  opened_file(study_file.write(marked))
}

test "an English name in a Hebrew passage is read from left to right" {
  tab = lobby_for("זה היה New York Times של אתמול")
  for target in ["Open the meeting", "Show the marks", "Disputes"] { tab.click(target) }
  lefts = ["New", "York", "Times"].map(word => tab.bounding_box(css(".piece", text: word)).x)
  expect lefts[0] < lefts[1] < lefts[2]
}
