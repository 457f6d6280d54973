import test_tabs { BoundingBox, BrowserTab, css }
import ../rules/helpers { marked_by, meeting_of, plan_for, span, trips_plan, whole_span }
import ../rules/study { Study }
import ../rules/words
import ./steps { example_disputes, staff_meeting, start_meeting, tab_with }

with test_tabs

test "a dispute's bars are in their readers' lanes and their labels' colours" {
  tab = example_disputes()
  tab.click("Portmarrow")
  expect tab.count(css(".bar:not(.faded)")) == 3
  word = tab.bounding_box(css(".piece", text: "Portmarrow"))
  var above = word.y + word.height
  bars: List<(Text, Int)> = [
    ("Amara: Organisation", 55),
    ("Ben: Place", 150),
    ("Chloé: Organisation", 55),
  ]
  for (tip, hue) in bars {
    bar = css(".bar:not(.faded)[data-tip='{tip}']")
    expect (tab.attribute(bar, "style") else "").contains("--hue: {hue};")
    box = tab.bounding_box(bar)
    expect (box.x - word.x).abs() < 1.0 and above < box.y < above + 5.0
    above = box.y + box.height
  }
}

// Ana has marked the whole passage as one span, and Ben has marked nothing.
fn all_marked(passage: Str) -> Study {
  plan = plan_for([passage])
  marked_by(plan, [[whole_span(plan)], []])
}

test "an English name in a Hebrew passage is read from left to right" {
  tab = tab_with(all_marked("זה היה New York Times של אתמול"))
  start_meeting(tab)
  tab.click("Disputes")
  lefts = ["New", "York", "Times"].map(word => tab.bounding_box(css(".piece", text: word)).x)
  expect lefts[0] < lefts[1] < lefts[2]
}

test "in any mix of scripts, the lanes have the words where a turn has them, each above its own bar" {
  set_time_limit(120s)
  passage = each(
    "He wrote שלום לכל העולם on it",
    "قالت Bank of America إن السعر 25 ريالا",
    "Then مصر 20 30 الجديدة and 在北京",
    "זה (New York), היה “Tel Aviv” שוב",
    "זה בשנים 1990-1995 של Stoke-on-Trent",
  )
  texts = words.split(passage, words.for_new_studies).map(word => word.text)
  tab = tab_with(all_marked(passage))
  tab.click("Take Cy’s turn")
  in_turn = tab.bounding_boxes(css(".word"))
  tab.click("End my turn")
  start_meeting(tab)
  tab.click("Marks")
  pieces = texts.map(text => css(".piece", showing: text))

  // A short word is widened to fit its tags, which moves those to its right by as much.
  boxes = pieces.map(piece => tab.bounding_box(piece))
  added = List.filled_by(boxes.size, at => (boxes[at].x, boxes[at].width - in_turn[at].width))
  expect added.all(each => -1.0 < each.1 < 26.0)
  lefts = boxes.map(box => box.x - added.filter(each => each.0 < box.x).sum(each => each.1))

  // Each step is compared by itself, since the lanes lose a pixel or so of kerning at some spaces.
  for at in 1..pieces.size {
    step = lefts[at] - lefts[at - 1]
    expect (step - (in_turn[at].x - in_turn[at - 1].x)).abs() < 2.0
  }

  // The second width makes the lines wrap.
  for width in [1280, 240] {
    tab.resize(width, 800)
    bars = tab.bounding_boxes(css(".bar"))
    for word in pieces.map(piece => tab.bounding_box(piece)) {
      expect bars.any(bar => {
        (bar.x - word.x).abs() < 1.0
          and (bar.width - word.width).abs() < 1.0
          and 0.0 < bar.y - (word.y + word.height) < 5.0
      })

      expect 0.0 <= word.x and word.x + word.width <= F64(width)
    }
  }
}

test "the two bars under “I” say whose they are and which label they have, and a key explains them" {
  tab = staff_meeting()
  for part in ["Disputes", "Marks"] {
    tab.click(part)
    key = tab.texts(css(".key li"))
    expect key.has("AO Alexandra Okonkwo") and key.has("2 Management support")
    expect key.has("AB Alexander Berg") and key.has("10 Emotional burden")
    expect tab.count(css(".bar")) == 2
    for width in [1280, 390] {
      tab.resize(width, 800)
      for tag in ["AO 2", "AB 10"] {
        expect not tab.overflows_horizontally(css(".bar[data-tag='{tag}']"))
      }
    }
  }
}

// What the key on the screen gives for this person or label, and for no other.
fn short_form(tab: BrowserTab, name: Str) -> Text {
  key = tab.texts(css(".key li"))
  line = key.first_where(each => each.cut(' ').1 == name) else panic("the key lacks a name")
  short = line.cut(' ').0
  expect key.count(each => each.cut(' ').0 == short) == 1
  short
}

test "whatever the names and the words, each marked word has a whole tag that the key explains" {
  set_time_limit(120s)
  (people, passage) = each(
    (["Alexandra", "Alexander", "Álex"], "I l'a I i 1 j it ill of Wm a"),
    (["Wendy Moss", "Will Moss", "W M"], "fit list is fifi 11 % £ tit sir jilt lilt its"),
    (["李明", "李梅", "Анна"], "ו א יין ا لا 在北京 ı ί г é"),
  )

  // Two people give each word its own label. The third's one span wraps on the narrow screen.
  plan = plan_for([passage], people: people.map(name => Text(name)), labels: steps.themes)
  tab = tab_with(meeting_of(plan, [
    List.filled_by(12, at => span(at, at + 1, at)),
    List.filled_by(12, at => span(at, at + 1, 11 - at)),
    [span(0, 12, 9)],
  ]))
  for (part, width) in [("Disputes", 1280), ("Marks", 280)] {
    tab.click(part)
    tab.resize(width, 800)
    initials = people.map(name => short_form(tab, name))
    numbers = steps.themes.map(name => short_form(tab, name))
    expect tab.count(css(".bar[data-tag='{initials[2]} {numbers[9]}']")) == 12
    for person in 0..2 {
      for label, number in numbers {
        bar = css(".bar[data-tag='{initials[person]} {number}']")
        expect tab.attribute(bar, "data-tip") == "{people[person]}: {steps.themes[label]}"
        expect not tab.overflows_horizontally(bar)
      }
    }

    // Each bar is half a pixel wider than its word, so that a span has no seams.
    bars = tab.bounding_boxes(css(".bar[data-tag]"))
      .map(bar => BoundingBox { ..bar, x: bar.x + 0.5, width: bar.width - 1.0 })
    expect bars.size == 36 and bars.all(bar => bars.count(other => other.overlaps(bar)) == 1)
  }
}

test "above five people's bars, punctuation touches its short word, whichever way they run" {
  set_time_limit(120s)
  (passage, short, stop) = each(
    ("Nobody asked what I did. My shift ran on", "did", "."),
    ("Nobody asked what (I) did today at all", "I", ")"),
    ("She left on 2027-01/08 for a while", "01", "/"),
    ("הוא שאל אותי מה, ואז הלך משם", "מה", ","),
    ("הוא שאל אותי it, ואז הלך משם", "it", ","),
    ("הוא שאל what I did. My ואז הלך", "did", "."),
  )
  plan = plan_for([passage], people: steps.staff, labels: steps.themes)
  tab = tab_with(meeting_of(plan, List.filled_by(5, at => [whole_span(plan, label: 7 + at)])))
  for target in ["Disputes", "Mark it another way"] { tab.click(target) }
  natural = tab.bounding_box(steps.word(short)).width
  tab.click("Cancel")
  for part in ["Disputes", "Marks"] {
    tab.click(part)
    room = tab.bounding_box(css(".piece", text: short))
    pulled = css(".pulled", text: stop)
    box = tab.bounding_box(if tab.count(pulled) > 0 { pulled } else { css(".piece", text: stop) })

    // The word is at the start of its room, which is the right in a Hebrew passage.
    left = if passage.starts_with("הוא") { room.x + room.width - natural } else { room.x }
    expect room.width > natural + 5.0
    expect min((box.x - (left + natural)).abs(), (box.x + box.width - left).abs()) < 1.0
  }
}

const bought = "Google קנתה את Waze בשנה שעברה."

// The positions of these boxes in the text, as they're read from the right.
fn from_the_right(boxes: [BoundingBox]) -> List<Int> {
  List
    .filled_by(boxes.size, at => Int(at + 1))
    .sorted_by(place => -boxes[place - 1].x.to_int_clamped(0, 9999))
}

test "in a turn, a passage runs the way that most of its letters do" {
  cases: List<(Text, List<Int>)> = [
    (bought, [1, 2, 3, 4, 5, 6]),
    ("שלום is the word that Dana used.", [7, 6, 5, 4, 3, 2, 1]),
    ("שלום Dana", [2, 1]),
  ]
  (passage, order) = cases[each(0..3)]
  tab = tab_with(all_marked(passage))
  tab.click("Take Cy’s turn")
  expect from_the_right(tab.bounding_boxes(css(".word"))) == order
}

test "a Hebrew passage's words run from the right in a dispute's choice and in the queue" {
  plan = plan_for([bought], people: ["Ann", "Bo"], labels: ["Deal"])
  tab = tab_with(meeting_of(plan, [[span(1, 5)]]))
  tab.click("Disputes")
  expect tab.texts(css(".choice [dir=rtl], .entry [dir=rtl]"))
    == ["“קנתה את Waze בשנה”", "קנתה את Waze בשנה"]
}

test "an excerpt of a Hebrew passage runs from the right, even if it begins with “Google”" {
  passage = "אתמול נפגשנו עם הצוות של Google כדי לדבר על התוכנית החדשה שלנו. אחרי הפגישה הלכנו לאכול ארוחת צהריים במסעדה קטנה ליד המשרד, ושם סיפרה לנו המנהלת כי החברה של דנה מכרה את Waze לחברת Apple בשנה שעברה."
  plan = plan_for([passage], people: ["Ann", "Bo"], labels: ["Deal"])
  tab = tab_with(meeting_of(plan, [[span(29, 30), span(30, 31)]]))
  for (step, opening) in [("Disputes", "… של Google"), ("Next dispute", "… Google")] {
    tab.click(step)
    expect tab.texts(css(".lanes"))[0].starts_with(opening)
    boxes = ["Waze", "לחברת", "Apple"].map(word => tab.bounding_box(css(".piece", text: word)))
    expect from_the_right(boxes) == [1, 2, 3]
  }
}

// As in "w1 w2 w3".
fn numbered_words(first: Size, last: Size) -> Text {
  List.filled_by(last + 1 - first, at => "w{first + at}").join(" ")
}

test "an excerpt has 25 words on each side of its dispute, and “…” just where it's cut" {
  plan = trips_plan(passages: [numbered_words(1, 60)])
  tab = tab_with(meeting_of(plan, [[span(25, 26), span(33, 34), span(34, 35)]]))
  for (step, excerpt) in [
    ("Disputes", "{numbered_words(1, 51)} …"),
    ("Next dispute", "… {numbered_words(9, 59)} …"),
    ("Next dispute", "… {numbered_words(10, 60)}"),
  ] {
    tab.click(step)
    expect tab.texts(css(".lanes")) == [excerpt]
  }
}
