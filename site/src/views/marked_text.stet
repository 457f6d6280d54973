// A passage with one set of spans highlighted, each under the name of its label.
import ../rules/round { Label }
import ../rules/spans { Span }
import ../rules/words { Word }
import ./labels { hue_of }

// Words in a row that are all in one span, or all in none.
data Run { key from: Size, to: Size, label: Size? = none }

fn runs_of(word_count: Size, marked: [Span]) -> List<Run> {
  var runs = List<Run>(), next: Size = 0
  for span in marked.sorted_by(span => span.from) {
    if next < span.from { runs.push(Run { from: next, to: span.from }) }
    runs.push(Run { from: span.from, to: span.to, label: span.label })
    next = span.to
  }

  if next < word_count { runs.push(Run { from: next, to: word_count }) }
  runs
}

pub view MarkedText(
  text: [Word],
  marked: [Span],
  labels: [Label],
  word: view(Size) = view(at) { {text[at].text} },
) {
  <p class="passage marked" dir="auto">
    for run in runs_of(text.size, marked) {
      {text[run.from].before}
      if run.label is some(label) {
        <mark class="hued" style.--hue={hue_of(label)} data-label={labels[label].name}>
          <Inside text={text} run={run} word={word}/>
        </mark>
      } else {
        <Inside text={text} run={run} word={word}/>
      }
      {text[run.to - 1].after}
    }
  </p>
}

// A run without the punctuation at its two ends.
view Inside(text: [Word], run: Run, word: view(Size)) {
  for at in run.from..run.to {
    if at > run.from { "{text[at - 1].after}{text[at].before}" }
    word(at)
  }
}
