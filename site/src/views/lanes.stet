// A passage with a lane under each line for every reader, so that their marks can be compared.
import unicode
import ../rules/round { Plan }
import ../rules/spans { Reading, Span }
import ../rules/words { Word }
import ./labels { hue_of }

const words_of_context = 25

// With a `focus`, everything else is faded, and a long passage is cut down to the words around it.
pub view Lanes(plan: Plan, passage: Size, readings: [Reading], focus: Span? = none) {
  live text = plan.words_in(passage)
  live area = focus else Span { from: 0, to: @text.size, label: 0 }
  live from = max(@area.from - words_of_context, 0)
  live to = min(@area.to + words_of_context, @text.size)

  <p class="passage lanes" dir="auto" style.--lanes={readings.size}>
    if @from > 0 { "… " }
    for run in unbroken_runs(@text, @from, @to) {
      <Unbroken text={@text} run={run}>
        view piece(shown, word, is_gap) {
          if not shown.is_empty() {
            <span class="piece" class.aside={not @area.covers(word)}>
              {shown}
              <Bars plan={plan} readings={readings} area={@area} word={word} is_gap={is_gap}/>
            </span>
          }
        }
      </Unbroken>
    }
    if @to < @text.size { "…" }
  </p>
}

data Run { key from: Size, to: Size }

// Each word by itself, except for the parts of a number such as 2027-01-08. With bars between them,
// the browser wouldn't see that those go from left to right.
fn unbroken_runs(text: [Word], from: Size, to: Size) -> List<Run> {
  var runs = List<Run>()
  for at in from..to {
    if at > from
        and text[at - 1].after is "-" | "/"
        and text[at - 1..=at].all(word => is_number(word)) {
      runs[runs.size - 1].to = at + 1
    } else {
      runs.push(Run { from: at, to: at + 1 })
    }
  }

  runs
}

fn is_number(word: Word) -> Bool { unicode.trim_where(word.text, unicode.is_digit).is_empty() }

// Punctuation has its own pieces, since a change of direction can part it from its word. `piece` is
// given a text, a word, and whether the text is in the gap after that word.
view Unbroken(text: [Word], run: Run, piece: view(Str, Int, Bool)) {
  <span class="unbroken">
    piece(text[run.from].before, run.from - 1, true)
    <span dir={if run.to - run.from > 1 { "ltr" }}>
      for at in run.from..run.to {
        if at > run.from { piece(text[at - 1].after, at - 1, true) }
        piece(text[at].text, at, false)
      }
    </span>
    piece(text[run.to - 1].after, run.to - 1, true)
  </span>
  <wbr/>
}

// The bars under one word, or under the gap that follows it.
view Bars(plan: Plan, readings: [Reading], area: Span, word: Int, is_gap: Bool) {
  for lane, reading in readings key reading.person {
    span = reading.marks.at(word) else continue
    if is_gap and not span.covers(word + 1) { continue }
    name = plan.people[reading.person]
    <i
      class="bar hued"
      class.faded={not span.overlaps(area)}
      style.--hue={hue_of(span.label)}
      style.--lane={lane}
      data-tip="{name}: {plan.labels[span.label].name}"
      data-name={if span.from == word and not is_gap { some(name) } else { none }}
    ></i>
  }
}
