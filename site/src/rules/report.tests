import ./draft { Draft }
import ./fixtures { saved_meeting }
import ./helpers {
  Few, Team, finished, in_meeting, marked_by, meeting_of, minutes_of, numbered_people, plan_for,
  small_plan, span, study_of, whole_span,
}
import ./minutes { Overlap, Ruling }
import ./study { Study }
import ./study_file

// The second passage has only one reader, and the miss is left unsettled.
fn held() -> (Round, Minutes) {
  var meeting = in_meeting(study_of(plan_for(["🐐 and “Zoë Day”, too", "Alone"]), [
    [finished([span(2, 4), span(4, 5)]), finished([span(0, 1)])],
    [finished([span(2, 4, 1)])],
  ]))
  clash = meeting.round.items()[0].id
  meeting.settle(clash, :keep(span(2, 4, 1)))
  meeting.set_note(clash, " Names are green.\nAlways. ")
  meeting.set_note(none, "Meet again.")
  (meeting.round, minutes_of(meeting))
}

test "the agreed labels count characters, and own up to what's unsettled" {
  (round, minutes) = held()
  expect agreed_lines(round, minutes).lines() == [
    `{"passage":1,"text":"🐐 and “Zoë Day”, too","spans":[{"start":7,"end":14,"text":"Zoë Day","label":"Green"}],"unsettled":1}`,
  ]
}

test "the minutes have the scores, the notes and every ruling" {
  (round, minutes) = held()
  expect minutes_text(round, minutes).trim() == """
    # Letters

    Marked by Ana, Ben, Cy.

    ## Agreement (Krippendorff's alpha, by word)

    - Overall: 0.13 (Needs work)
    - Red: -0.29 (Needs work)
    - Green: -0.13 (Needs work)
    - Blue: n/a (Nothing to go on)
    - Ben’s comparison leaves out 1 unfinished passage.
    - Cy’s comparison leaves out 2 unfinished passages.

    ## Notes for the guidelines

    - Red / Green: Names are green.
      Always. (“Zoë Day” is marked Green in passage 1.)
    - Meet again.

    ## Boundary quibbles

    None.

    ## Label clashes

    - “Zoë Day” is marked Green in passage 1.

    ## Outright misses

    - “too” isn't settled in passage 1.

    ## Full agreements

    None.
    """
}

// These figures were worked out apart from the page, from the textbook's definition of alpha.
test "the minutes' scores are those of the whole team" {
  saved = study_file.read(saved_meeting) else panic("the study opens")
  expect score_lines(saved.round)[..4] == [
    "Overall: 0.73 (Tentative)",
    "Person: 0.75 (Tentative)",
    "Place: 0.60 (Needs work)",
    "Amount: 0.80 (Reliable)",
  ]
}

test "the agreed labels have every compared passage, each with its own spans and open disputes" {
  var meeting = Study(plan_for(List.filled(30, "a b")))
  var expected = List<AgreedPassage>()
  for passage in 0..30 {
    label = passage % 3
    unsettled = passage % 2
    meeting.set_sheet(passage % 3, passage, finished([span(0, 1, label)]))
    meeting.set_sheet(
      (passage + 1) % 3,
      passage,
      finished([span(0, 1, label), span(1, 2)][..1 + unsettled]),
    )
    agreed = AgreedSpan { start: 0, end: 1, text: "a", label: small_plan().labels[label].name }
    expected.push(AgreedPassage { passage: passage + 1, text: "a b", spans: [agreed], unsettled })
  }

  meeting.open_meeting()
  lines = agreed_lines(meeting.round, minutes_of(meeting)).lines()
  expect lines.map(line => json.decode<AgreedPassage>(line)) == expected
}

test "in any text, each agreed span's offsets cut out just its words" (
  pieces: [Text],
  skip: Bool,
  splitting: words.Splitting,
) {
  passage = "{pieces.join(" (é) l’eau ")} end"
  split = words.split(passage, splitting)
  var marked = List<Span>()
  for from in (if skip { 1 } else { 0 })..split.size - 1 by 2 { marked.push(span(from, from + 2)) }
  meeting = in_meeting(marked_by(Plan { ..plan_for([passage]), splitting }, [marked, marked]))
  line = agreed_lines(meeting.round, minutes_of(meeting))
  found = json.decode<AgreedPassage>(line)
  expect found.text == passage and found.spans.size == marked.size
  for at, agreed in found.spans {
    expect passage.chars.list()[agreed.start..agreed.end] == agreed.text.chars.list()
    (first, last) = (split[marked[at].from], split[marked[at].to - 1])
    expect agreed.text == "{first.text}{first.after}{last.before}{last.text}"
  }
}

// The minutes of a meeting in which everything that people can write is this text.
fn minutes_saying(text: Str) -> Text {
  plan = Plan {
    title: text,
    labels: [round.Label { name: text }],
    people: [text, "Ben"],
    passages: [text],
  }

  // Both mark all of it, so the scores don't depend on how many words it has.
  var meeting = meeting_of(plan, [[whole_span(plan)], [whole_span(plan)]])
  meeting.set_note(meeting.round.items()[0].id, text)
  meeting.set_note(none, text)
  minutes_text(meeting.round, minutes_of(meeting))
}

test "a tag or an underscore in a quote isn't taken for Markdown" {
  expect minutes_saying("Ask <NAME> about __init__ now")
    .contains(`“Ask \<NAME\> about \_\_init\_\_ now”`)
}

// What CommonMark or GitHub shows, with a square for each sign that could be markup inside a line.
fn as_viewed(markdown: Str) -> Text {
  var viewed = "", is_escaped = false
  for sign in markdown.chars {
    if is_escaped {
      if not punctuation.contains("{sign}") { viewed.add(`\`) }
      viewed.push_char(sign)
    } else if sign is '`' | '*' | '_' | '~' | '[' | '<' | '&' | '|' | '$' | '#' {
      viewed.add("□")
    } else if sign != '\\' {
      viewed.push_char(sign)
    }

    is_escaped = sign == '\\' and not is_escaped
  }

  viewed
}

const punctuation = "!\"#$%&'()*+,-./:;<=>?@[\\]^_`\{|\}~"

test "whatever signs people write, and wherever, the minutes show just those" (signs: [u8]) {
  text = "a{signs.map(sign => "{Char(punctuation[Int(sign) % punctuation.size])}").join("")}é"
  expect as_viewed(minutes_saying(text)) == as_viewed(minutes_saying("WORD")).replace("WORD", text)
}

test "the minutes quote a right-to-left passage just as it was written" {
  var meeting = in_meeting(marked_by(plan_for(["Google קנתה את Waze"]), [[span(0, 2)], []]))
  meeting.set_note(meeting.round.items()[0].id, "Why?")
  text = minutes_text(meeting.round, minutes_of(meeting))
  expect text.lines().filter(line => line.contains("Google")) == [
    "- Red: Why? (“Google קנתה” isn't settled in passage 1.)",
    "- “Google קנתה” isn't settled in passage 1.",
  ]
}

// Each item in turn is left open, left unmarked, or given one of the labels, and gets its own note.
test "however disputes are settled, each note is once in just its own labels' guidelines" (
  team: Team,
  choices: List<(Bool, Few?)>,
) {
  var meeting = meeting_of(small_plan(people: numbered_people(team.size)), team.spans())
  items = meeting.round.items()
  for at, (is_settled, label) in choices[..min(choices.size, items.size)] {
    meeting.reopen(items[at].id)
    meeting.set_note(items[at].id, "Note {at}")
    ruling = if label is some(chosen) {
      Ruling.keep(Span { ..items[at].extent(), label: chosen })
    } else {
      :drop
    }

    if is_settled {
      meeting.settle(items[at].id, ruling) catch Overlap(_) {}
    }
  }

  held = minutes_of(meeting)
  next = Draft.following(meeting.round.plan, notes(meeting.round.plan, held, items))
  for at, item in items[..min(choices.size, items.size)] {
    var names = List<Text>()
    for position, label in next.labels {
      is_its_own = item.labels_at_stake().has(position)
        or (held.rulings.get(item.id) is some(:keep(kept)) and kept.label == position)
      expect label.guideline.lines().count(line => line == "Note {at}")
        == if is_its_own { 1 } else { 0 }
      if is_its_own { names.push(label.name) }
    }

    expect minutes_text(meeting.round, held).contains("\n- {names.join(" / ")}: Note {at} (")
  }
}
