// A passage with one set of spans highlighted, each under the name of its label.
import browser
import ../rules/flags { Flag, Place }
import ../rules/passage { Passage }
import ../rules/round { Label }
import ../rules/spans { Span }
import ./labels { hue_of }

// Words in a row that are all in one span, or all in none.
data Run { key from: Size, to: Size, label: Size? = none }

fn runs_of(word_count: Size, marked: [Span]) -> List<Run> {
  var runs = List<Run>(), next: Size = 0
  for span in marked.sorted_by(span => span.from) {
    if next < span.from { runs.push(Run { from: next, to: span.from }) }
    runs.push(Run { from: span.from, to: span.to, label: span.label })
    next = span.to
  }

  if next < word_count { runs.push(Run { from: next, to: word_count }) }
  runs
}

// Draw it inside a `ClearNames`.
pub view MarkedText(
  passage: Passage,
  marked: [Span],
  labels: [Label],
  word: view(Size) = view(at) { {passage.words[at].text} },
) {
  <p class="passage marked" dir={passage.direction.name}>
    for run in runs_of(passage.words.size, marked) {
      {passage.words[run.from].before}
      if run.label is some(label) {
        <mark class="hued" style.--hue={hue_of(label)} data-label={labels[label].name}>
          // Nothing empty may come before the first word, or a line could break between them.
          <span class="headroom"><span>word(run.from)</span></span>
          <Rest passage={passage} run={run} word={word}/>
          <span class="pole"><span class="flag" data-label={labels[label].name}></span></span>
        </mark>
      } else {
        word(run.from)
        <Rest passage={passage} run={run} word={word}/>
      }
      {passage.words[run.to - 1].after}
    }
  </p>
}

// What follows a run's first word, without the punctuation at its end.
view Rest(passage: Passage, run: Run, word: view(Size)) {
  for at in run.from + 1..run.to {
    "{passage.words[at - 1].after}{passage.words[at].before}"
    word(at)
  }
}

// The height of a name on one line, in pixels, at the usual size of text.
const row_height = 12.8

// Places the names in all the passages inside it, whenever their marks or their width change.
pub view ClearNames(children: view()) {
  <div on.mount={watch(element)}>
    <div class="ruler"></div>
    children()
  </div>
}

// The ruler has no height, so it isn't resized when names are lifted.
fn watch(around: HTMLElement) {
  ResizeObserver(_ => place_names(around)).observe(part_of(around, ".ruler"))
  MutationObserver(_ => place_names(around))
    .observe(around, subtree: true, child_list: true, attribute_filter: ["data-label"])
}

// All are measured before any is moved, or the browser would lay the page out for each passage.
fn place_names(around: HTMLElement) {
  placed = around.query_selector_all("p.marked").flat_map(passage => measured_places(passage))
  for (mark, place) in placed {
    // Most names need no move, and restyling each of them would slow a long page.
    is_moved = place.pull > 0.0 or place.top > row_height + 1.0
    mark.style.set_property("--pull", if is_moved { "{place.pull}px" } else { "" })
    mark.style.set_property("--lift", if is_moved { "{place.lift}px" } else { "" })
    mark.style.set_property("--top", if is_moved { "{place.top}px" } else { "" })
  }
}

// Only the browser knows where the lines break. A pole's foot stays at the start of its highlight,
// wherever its flag has been put.
fn measured_places(passage: Element) -> List<(HTMLElement, Place)> {
  whole = passage.get_bounding_client_rect()
  is_right_to_left = passage.matches(":dir(rtl)")
  marks = passage.query_selector_all("mark")
  measured = marks.map(mark => {
    foot = part_of(mark, ".pole").get_bounding_client_rect()
    name = part_of(mark, ".flag").get_bounding_client_rect()
    start = if is_right_to_left { whole.right - foot.right } else { foot.left - whole.left }
    Flag { line: foot.bottom, start, width: name.width, height: name.height }
  })

  places = flags.place(measured, whole.width)
  List.filled_by(marks.size, at => (marks[at], places[at]))
}

fn part_of(whole: Element, selector: Str) -> Element {
  whole.query_selector(selector) else panic("its parts are drawn with it")
}
