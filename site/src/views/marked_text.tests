import test_tabs { BoundingBox, BrowserTab, css }
import ../rules/helpers { marked_by, plan_for, span, trips_plan }
import ../rules/study { Study }
import ./steps { mark_words, tab_with, word }

with test_tabs

const names: List<Text> = [
  "Management support",
  "Physical environment",
  "Feeling that the work is never done, and that nobody would notice if it were",
]

// Every name is whole, inside the passage, and clear of all else. Each highlight is one word.
fn expect_clear_names(tab: BrowserTab, count: Int) {
  passage = tab.bounding_box(css(".marked"))
  boxes = tab.bounding_boxes(css(".flag"))
  words = tab.bounding_boxes(css(".word, mark"))
    .map(box => BoundingBox { ..box, y: box.y + 3.0, height: box.height - 3.0 })
  expect boxes.size == count and not tab.overflows_horizontally(css("html"))

  // No name is left behind at the end of the line before its word.
  expect tab.bounding_boxes(css("mark")).all(box => box.height < 35.0)
  for at, box in boxes {
    expect passage.x - 0.5 <= box.x and box.x + box.width <= passage.x + passage.width + 0.5
    expect box.width > 90.0 and box.y >= passage.y - 3.0
    shrunk = BoundingBox { ..box, y: box.y + 0.1, height: box.height - 0.2 }
    expect boxes.count(other => other.overlaps(shrunk)) == 1
    expect not words.any(other => other.overlaps(box))
    expect not tab.overflows_horizontally(css("mark:nth-of-type({at + 1}) .flag"))
  }
}

// Ana and Ben both have these marks, so they're drawn in a turn and in the outcome.
fn expect_clear_everywhere(passage: Str, marked: [Span]) {
  tab = tab_with(marked_by(plan_for([passage], labels: names), [marked, marked]))
  routes: List<List<Text>> = [
    ["Take Ana’s turn", "I'm Ana"],
    ["End my turn", "Open the meeting", "Show the marks", "Outcome"],
  ]
  for route in routes {
    for target in route { tab.click(target) }
    for width in [390, 1280] {
      tab.resize(width, 800)
      expect_clear_names(tab, marked.size)
    }
  }
}

test "the names on the neighbouring words “I” and “am” are whole and apart" {
  set_time_limit(120s)
  expect_clear_everywhere("Most days I am tired", [span(2, 3), span(3, 4, 1)])
}

test "names are whole on every word, even at a line's end, or if they're longer than a line" {
  set_time_limit(120s)
  sentence = each(
    "Most days I am so very tired of it all. ",
    "רוב הימים אני New York עייף מכל זה, ממש כך. ",
    "Stoke-on-Trent (in “Staffs”) 在北京住了很久 ",
  )
  marked = List.filled_by(30, at => span(at, at + 1, if at == 14 { 2 } else { at % 2 }))
  expect_clear_everywhere(sentence.repeat(3), marked)
}

test "marking moves no word along its line, and names make room as they come and go" {
  tab = tab_with(marked_by(plan_for(["Most days I am tired"], labels: names), [[], []]))
  tab.click("Take Cy’s turn")
  before = tab.bounding_boxes(css(".word"))
  mark_words(tab, "I", "I", names[0])
  expect tab.bounding_box(word("I")).y == before[2].y
  mark_words(tab, "am", "am", names[1])
  expect_clear_names(tab, 2)
  for at, box in tab.bounding_boxes(css(".word")) { expect (box.x - before[at].x).abs() < 0.5 }
  for target in [word("am"), "Erase"] { tab.click(target) }
  expect tab.bounding_box(word("I")).y == before[2].y
}

// Whether the name is just above these words, and starts where they do.
fn is_above(name: BoundingBox, words: BoundingBox) -> Bool {
  (name.x - words.x).abs() < 1.0 and (name.y + name.height - words.y).abs() < 3.0
}

test "in the example's Outcome, “Time” is above “next spring”, which begins a line" {
  tab = steps.example_disputes()
  for target in ["Settle by majority", "Settle", "Outcome"] { tab.click(target) }
  words = tab.bounding_box(css("mark", text: "next spring"))
  name = tab.bounding_box(css("article:nth-of-type(3) mark:last-of-type .flag[data-label=Time]"))
  expect words.height < 35.0 and is_above(name, words)
}

test "on a phone, “Manchester” has only its own name, and “Kim Lee” has the other" {
  passage = "Two days after we all arrived in Manchester, Kim Lee called us."
  tab = tab_with(Study(trips_plan(passages: [passage])))
  tab.resize(390, 664)
  tab.click("Take Ann’s turn")
  mark_words(tab, "Manchester", "Manchester", "Place")
  mark_words(tab, "Kim", "Lee", "Person")
  for (name, first) in [("Place", "Manchester"), ("Person", "Kim")] {
    expect is_above(
      tab.bounding_box(css(".flag[data-label={name}]")),
      tab.bounding_box(word(first)),
    )
  }
}
