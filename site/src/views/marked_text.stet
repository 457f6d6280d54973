// A passage with one set of spans highlighted, each under the name of its label.
import browser
import ../rules/flags { Flag, Place }
import ../rules/round { Label }
import ../rules/spans { Span }
import ../rules/words { Word }
import ./labels { hue_of }

// Words in a row that are all in one span, or all in none.
data Run { key from: Size, to: Size, label: Size? = none }

fn runs_of(word_count: Size, marked: [Span]) -> List<Run> {
  var runs = List<Run>(), next: Size = 0
  for span in marked.sorted_by(span => span.from) {
    if next < span.from { runs.push(Run { from: next, to: span.from }) }
    runs.push(Run { from: span.from, to: span.to, label: span.label })
    next = span.to
  }

  if next < word_count { runs.push(Run { from: next, to: word_count }) }
  runs
}

pub view MarkedText(
  text: [Word],
  marked: [Span],
  labels: [Label],
  word: view(Size) = view(at) { {text[at].text} },
) {
  live runs = runs_of(text.size, marked)
  var paragraph: HTMLElement? = none
  var width = 0.0

  // A place's key is its run's first word.
  var places = Map<Size, Place>()

  fn watch(element: HTMLElement) {
    @paragraph = element
    ResizeObserver(_ => @width = element.get_bounding_client_rect().width).observe(element)
  }

  task place_names {
    restart on @runs, @width

    await next_draw()
    found = measured_places(@paragraph else return)
    @places.clear()
    for at, run in @runs.filter(run => run.label is not none) { @places[run.from] = found[at] }
  }

  <p class="passage marked" dir="auto" on.mount={watch(element)}>
    for run in @runs {
      {text[run.from].before}
      if run.label is some(label) {
        place = @places.get(run.from) else Place {}
        <mark
          class="hued"
          style.--hue={hue_of(label)}
          style.--pull="{place.pull}px"
          style.--lift="{place.lift}px"
          style.--top="{place.top}px"
          data-label={labels[label].name}
        >
          <span class="pole"><span class="flag" data-name={labels[label].name}></span></span>
          <Inside text={text} run={run} word={word}/>
        </mark>
      } else {
        <Inside text={text} run={run} word={word}/>
      }
      {text[run.to - 1].after}
    }
  </p>
}

// Only the browser knows where the lines break. A pole's foot stays at the start of its highlight,
// wherever its flag has been put.
fn measured_places(paragraph: HTMLElement) -> List<Place> {
  whole = paragraph.get_bounding_client_rect()
  is_right_to_left = paragraph.matches(":dir(rtl)")
  measured = paragraph.query_selector_all(".pole").map(pole => {
    foot = pole.get_bounding_client_rect()
    name = (pole.first_element_child else panic("a pole has a flag")).get_bounding_client_rect()
    start = if is_right_to_left { whole.right - foot.right } else { foot.left - whole.left }
    Flag { line: foot.bottom, start, width: name.width, height: name.height }
  })

  flags.place(measured, whole.width)
}

// A run without the punctuation at its two ends.
view Inside(text: [Word], run: Run, word: view(Size)) {
  for at in run.from..run.to {
    if at > run.from { "{text[at - 1].after}{text[at].before}" }
    word(at)
  }
}
