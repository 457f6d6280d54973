// A study as it's typed into the form, and what has to be mended before it can begin.
import json { Json }
import unicode
import ./report { Note }
import ./round { Label, Plan }
import ./words

// `text` has a passage on each line.
pub data Draft {
  title: Text = "",
  people: List<Text> = [],
  labels: List<Label> = [Label {}, Label {}],
  text: Text = "",
}

pub Draft is Json

pub fn Draft.of(plan: Plan) -> Draft {
  Draft {
    title: "{plan.title} (copy)",
    people: plan.people,
    labels: plan.labels,
    text: plan.passages.join("\n"),
  }
}

// Each note joins the guidelines of the labels that it was about. The passages have been discussed,
// so the next round needs fresh ones.
pub fn Draft.following(plan: Plan, notes: [Note]) -> Draft {
  var labels = plan.labels
  for note in notes {
    for label in note.labels {
      labels[label].guideline = trimmed("{labels[label].guideline}\n{note.text}")
    }
  }

  Draft { title: next_title(plan.title), people: plan.people, labels }
}

fn next_title(title: Str) -> Text {
  (name, rest) = title.cut_text(", round ")
  number = u16.of(rest?.to_int() else -1) else return "{title}, round 2"
  "{name}, round {Int(number) + 1}"
}

// Blank rows, and lines that have no words, are dropped.
pub fn Draft.plan(self) -> Plan {
  labels =
    @labels.map(label => Label { name: trimmed(label.name), guideline: trimmed(label.guideline) })

  // The form shows a lone carriage return as the end of a line too.
  text = @text.replace("\r", "\n")
  Plan {
    title: if trimmed(@title).is_empty() { "Untitled study" } else { trimmed(@title) },
    people: @people.map(name => trimmed(name)).filter(name => not name.is_empty()),
    labels: labels.filter(label => label != Label {}),
    passages: text.lines().map(line => trimmed(line)).filter(line => words.has_any(line)),
    splitting: words.for_new_studies,
  }
}

fn trimmed(text: Str) -> Text { unicode.trim(text) }

pub fn problems(plan: Plan) -> List<Text> {
  label_names = plan.labels.map(label => label.name)
  var found = List<Text>()
  if plan.people.size < 2 { found.push("Name at least two people.") }
  if repeated(plan.people) is some(name) { found.push("Two people are called “{name}”.") }
  if label_names.is_empty() {
    found.push("Add at least one label.")
  } else if label_names.has("") {
    found.push("A guideline has no label's name beside it.")
  } else if repeated(label_names) is some(name) {
    found.push("Two labels are called “{name}”.")
  }

  if plan.passages.is_empty() { found.push("Add at least one passage.") }
  found
}

fn repeated(names: [Text]) -> Text? {
  var seen = Set<Text>()
  for name in names {
    if not seen.add(unicode.name_key(name)) { return name }
  }

  none
}
