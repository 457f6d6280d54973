// What a team takes away from its meeting: the notes, the minutes and the agreed labels.
import json { Json }
import unicode
import ./agenda { Item }
import ./agreement { alpha_text, verdict_on }
import ./minutes { Minutes }
import ./round { Plan, Round }
import ./spans { Span }
import ./words { Word }

pub data Note { labels: List<Size>, text: Text, dispute: Standing }

// How a dispute stands. `wording` follows a quote of the span, as "is marked Place" does.
pub type Standing { passage: Size, span: Span, wording: Text }

pub fn notes(plan: Plan, minutes: Minutes, items: [Item]) -> List<Note> {
  // A note always goes under the label that its dispute was settled with.
  claim every item in items {
    text = unicode.trim(minutes.note_on(item.id))
    if minutes.rulings.get(item.id) is some(:keep(kept)) and not text.is_empty() {
      any note in result { note.text == text and note.labels.has(kept.label) }
    }
  }

  var written = List<Note>()
  for item in items {
    text = minutes.note_on(item.id)
    if unicode.trim(text).is_empty() { continue }
    written.push(Note {
      labels: minutes.labels_for_note(item),
      text: unicode.trim(text),
      dispute: standing_of(plan, minutes, item),
    })
  }

  written.sorted_by(note => note.labels[..])
}

fn standing_of(plan: Plan, minutes: Minutes, item: Item) -> Standing {
  (span, wording) = match minutes.rulings.get(item.id) {
    some(:keep(kept)) => (kept, "is marked {plan.labels[kept.label].name}")
    some(:drop) => (item.extent(), Text("gets no span of its own"))
    none => (item.extent(), Text("isn't settled"))
  }

  Standing { passage: item.id.passage, span, wording }
}

pub fn Standing.on_screen(self, plan: Plan) -> Text {
  @sentence(plan.passage(@passage).quote(@span).in_sentence())
}

fn Standing.in_minutes(self, plan: Plan) -> Text { @sentence(plan.text_of(@passage, @span)) }

fn Standing.sentence(self, quote: Str) -> Text { "“{quote}” {@wording} in passage {@passage + 1}." }

// The minutes, in Markdown.
pub fn minutes_text(round: Round, minutes: Minutes) -> Text {
  plan = round.plan
  items = round.items()
  var text = "# {escaped(plan.title)}\n\nMarked by {escaped(plan.people.join(", "))}.\n"
  text += section("Agreement (Krippendorff's alpha, by word)", score_lines(round))
  text += section("Notes for the guidelines", note_lines(plan, minutes, items))
  for kind in agenda.Kind.all {
    of_kind = items.filter(item => item.kind == kind)
    text += section(
      kind.plural,
      of_kind.map(item => standing_of(plan, minutes, item).in_minutes(plan)),
    )
  }

  text
}

fn section(heading: Str, lines: [Text]) -> Text {
  list = lines.map(line => "- {escaped(line).replace("\n", "\n  ")}\n").join("")
  "\n## {heading}\n\n{if lines.is_empty() { "None.\n" } else { list }}"
}

// Keeps a viewer from taking people's words for markup. A list in a note is still a list.
fn escaped(text: Str) -> Text {
  var markdown = ""
  for sign in text.chars {
    if sign is '\\' | '`' | '*' | '_' | '~' | '[' | ']' | '<' | '>' | '&' | '|' | '$' | '#' {
      markdown.push('\\')
    }

    markdown.push_char(sign)
  }

  markdown
}

fn score_lines(round: Round) -> List<Text> {
  tally = round.tally(round.everyone())
  var lines: List<Text> = [score_line("Overall", tally.overall()?.alpha())]
  for at, label in round.plan.labels {
    lines.push(score_line(label.name, tally.for_label(at)?.alpha()))
  }

  lines + left_out(round)
}

fn score_line(name: Str, alpha: Int?) -> Text {
  "{name}: {alpha_text(alpha)} ({verdict_on(alpha).title})"
}

fn note_lines(plan: Plan, minutes: Minutes, items: [Item]) -> List<Text> {
  var lines = notes(plan, minutes, items).map(note => {
    names = note.labels.map(label => plan.labels[label].name).join(" / ")
    "{names}: {note.text} ({note.dispute.in_minutes(plan)})"
  })

  if not minutes.general_note.is_blank() { lines.push(unicode.trim(minutes.general_note)) }
  lines
}

// `start` and `end` count Unicode code points, as Python does.
data AgreedSpan { start: Int, end: Int, text: Text, label: Text }
data AgreedPassage { passage: Int, text: Text, spans: List<AgreedSpan>, unsettled: Int }
AgreedPassage is Json

// The agreed labels, as a line of JSON for each passage that was compared.
pub fn agreed_lines(round: Round, minutes: Minutes) -> Text {
  items = round.items()
  var lines = ""
  for passage in round.compared(round.everyone()) {
    text = round.plan.passages[passage]
    split = round.plan.words_in(passage)
    agreed = minutes.agreed(passage).map(span => agreed_span(round.plan, split, span))
    unsettled = minutes.open_count(items.filter(item => item.id.passage == passage))
    lines += "{json.encode(AgreedPassage { passage: passage + 1, text, spans: agreed, unsettled })}\n"
  }

  lines
}

fn agreed_span(plan: Plan, passage: [Word], span: Span) -> AgreedSpan {
  start = words.join(passage[..span.from]).char_count() + passage[span.from].before.char_count()
  text = words.quote(passage[span.from..span.to])
  AgreedSpan { start, end: start + text.char_count(), text, label: plan.labels[span.label].name }
}

// A sentence for each person who hasn't finished.
pub fn left_out(round: Round) -> List<Text> {
  var sentences = List<Text>()
  for person, name in round.plan.people {
    unfinished = round.plan.passages.size - round.finished_count(person)
    if unfinished == 0 { continue }
    count = unfinished.with_noun("unfinished passage", "unfinished passages")
    sentences.push("{name}’s comparison leaves out {count}.")
  }

  sentences
}
