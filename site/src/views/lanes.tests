import test_tabs { BrowserTab, css }
import ../rules/helpers { finished, small_plan, span }
import ../rules/study { Study }
import ../rules/study_file
import ./steps { example_disputes, opened_file, staff_meeting }

with test_tabs

test "a dispute's bars are in their readers' lanes and their labels' colours" {
  tab = example_disputes()
  tab.click("Portmarrow")
  expect tab.count(css(".bar:not(.faded)")) == 3
  word = tab.bounding_box(css(".piece", text: "Portmarrow"))
  var above = word.y + word.height
  bars: List<(Text, Int)> = [
    ("Amara: Organisation", 55),
    ("Ben: Place", 150),
    ("Chloé: Organisation", 55),
  ]
  for (tip, hue) in bars {
    bar = css(".bar:not(.faded)[data-tip='{tip}']")
    expect (tab.attribute(bar, "style") else "").contains("--hue: {hue};")
    box = tab.bounding_box(bar)
    expect (box.x - word.x).abs() < 1.0 and above < box.y < above + 5.0
    above = box.y + box.height
  }
}

// Ana has marked the whole passage as one span, and Ben has marked nothing.
fn lobby_for(passage: Str) -> BrowserTab {
  var marked = Study(Plan { ..small_plan(), passages: [passage] })
  marked.set_sheet(0, 0, finished([span(0, marked.round.plan.words_in(0).size)]))
  marked.set_sheet(1, 0, finished([]))
  opened_file(study_file.write(marked))
}

test "an English name in a Hebrew passage is read from left to right" {
  tab = lobby_for("זה היה New York Times של אתמול")
  for target in ["Open the meeting", "Show the marks", "Disputes"] { tab.click(target) }
  lefts = ["New", "York", "Times"].map(word => tab.bounding_box(css(".piece", text: word)).x)
  expect lefts[0] < lefts[1] < lefts[2]
}

test "in any mix of scripts, the lanes have the words where a turn has them, each above its own bar" {
  set_time_limit(120s)
  passage = each(
    "He wrote שלום לכל העולם on it",
    "قالت Bank of America إن السعر 25 ريالا",
    "Then مصر 20 30 الجديدة and 在北京",
    "זה (New York), היה “Tel Aviv” שוב",
    "זה בשנים 1990-1995 של Stoke-on-Trent",
  )
  texts = words.split(passage, words.for_new_studies).map(word => word.text)
  tab = lobby_for(passage)
  tab.click("Take Cy’s turn")
  in_turn = tab.bounding_boxes(css(".word"))
  for target in ["End my turn", "Open the meeting", "Show the marks", "Marks"] { tab.click(target) }
  pieces = texts.map(text => css(".piece", showing: text))

  // Each step is compared by itself, since the lanes lose a pixel or so of kerning at some spaces.
  for at in 1..pieces.size {
    step = tab.bounding_box(pieces[at]).x - tab.bounding_box(pieces[at - 1]).x
    expect (step - (in_turn[at].x - in_turn[at - 1].x)).abs() < 2.0
  }

  // The second width makes the lines wrap.
  for width in [1280, 240] {
    tab.resize(width, 800)
    bars = tab.bounding_boxes(css(".bar"))
    for word in pieces.map(piece => tab.bounding_box(piece)) {
      expect bars.any(bar => {
        (bar.x - word.x).abs() < 1.0
          and (bar.width - word.width).abs() < 1.0
          and 0.0 < bar.y - (word.y + word.height) < 5.0
      })

      expect 0.0 <= word.x and word.x + word.width <= F64(width)
    }
  }
}

test "the two bars under “I” say whose they are and which label they have, and a key explains them" {
  tab = staff_meeting()
  for part in ["Disputes", "Marks"] {
    tab.click(part)
    key = tab.texts(css(".key li"))
    expect key.has("AO Alexandra Okonkwo") and key.has("2 Management support")
    expect key.has("AB Alexander Berg") and key.has("10 Emotional burden")
    expect tab.count(css(".bar")) == 2
    for width in [1280, 390] {
      tab.resize(width, 800)
      for tag in ["AO 2", "AB 10"] {
        expect not tab.overflows_horizontally(css(".bar[data-tag='{tag}']"))
      }
    }
  }
}
