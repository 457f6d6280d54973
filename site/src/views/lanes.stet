// A passage with a lane under each line for every reader, so that their marks can be compared.
import unicode
import ../rules/direction { Direction, of_letter }
import ../rules/initials
import ../rules/round { Plan }
import ../rules/spans { Reading, Span }
import ../rules/words { Word }
import ./labels { hue_of }

const words_of_context = 25

// In ems of the passage where that's smallest, which is on a phone. It follows from lanes.css.
const tag_letter_width = 0.37

// With a `focus`, everything else is faded, and a long passage is cut down to the words around it.
pub view Lanes(plan: Plan, passage: Size, readings: [Reading], focus: Span? = none) {
  live whole = plan.passage(passage)
  live text = @whole.words
  live area = focus else Span { from: 0, to: @text.size, label: 0 }
  live from = max(@area.from - words_of_context, 0)
  live to = min(@area.to + words_of_context, @text.size)
  live short_names = initials.of_all(plan.people)
  live flow = flow_of(@whole.direction, @text[@from..@to])

  <p class="passage lanes" dir={@flow.overall.name} style.--lanes={readings.size}>
    if @from > 0 { "… " }
    for run in unbroken_runs(@text, @from, @to) {
      <Unbroken
        text={@text}
        run={run}
        ends_in_room={@flow.ends_in_room(run.from - @from, run.to - @from)}
      >
        view piece(shown, word, is_gap, follows_room) {
          if not shown.is_empty() {
            bars = bars_at(readings, @short_names, word, is_gap)
            room = room_for(bars, shown)
            pull = if follows_room and not shown.is_blank() {
              room_for(bars_at(readings, @short_names, word, false), @text[word].text)
            } else {
              0.0
            }
            is_edge =
              focus is not none and not is_gap and (word == @area.from or word == @area.to - 1)
            <span
              id={if is_edge { "focus-{word}" }}
              class="piece"
              class.aside={not @area.covers(word)}
            >
              // Padding on the piece itself would follow its bars past a change of direction.
              if room > 0.0 {
                <span style.padding-inline-end="{room}em">{shown}</span>
              } else if pull > 0.0 {
                <span class="pulled" style.inset-inline-start="{-pull}em">{shown}</span>
              } else {
                {shown}
              }
              <Bars plan={plan} bars={bars} area={@area} word={word}/>
            </span>
          }
        }
      </Unbroken>
    }
    if @to < @text.size { "…" }
  </p>
}

// The words around a dispute. On a wide screen they scroll in a box of a few lines, to leave room
// for what's below.
pub view Excerpt(plan: Plan, passage: Size, readings: [Reading], focus: Span) {
  <div class="excerpt" style.--lanes={readings.size}>
    <Lanes plan={plan} passage={passage} readings={readings} focus={focus}/>
  </div>
}

// If not all of the words fit, the first ones are shown.
pub fn scroll_to_focus(focus: Span) {
  for word in [focus.to - 1, focus.from] { Window.scroll_into_view("focus-{word}") }
}

data Run { key from: Size, to: Size }

// Each word by itself, except for the parts of a number such as 2027-01-08. With bars between them,
// the browser wouldn't see that those go from left to right.
fn unbroken_runs(text: [Word], from: Size, to: Size) -> List<Run> {
  var runs = List<Run>()
  for at in from..to {
    if at > from
        and text[at - 1].after is "-" | "/"
        and text[at - 1..=at].all(word => is_number(word)) {
      runs[runs.size - 1].to = at + 1
    } else {
      runs.push(Run { from: at, to: at + 1 })
    }
  }

  runs
}

fn is_number(word: Word) -> Bool { unicode.trim_where(word.text, unicode.is_digit).is_empty() }

// Which way a passage runs, and which of its words run the other way. A word that has no letters
// goes with the one before it.
data Flow { overall: Direction, is_against: List<Bool> }

fn flow_of(overall: Direction, shown: [Word]) -> Flow {
  var is_against = List<Bool>(), latest = overall
  for word in shown {
    latest = word.text.chars.list().filter_map(each => of_letter(each)).first() else latest
    is_against.push(latest != overall)
  }

  Flow { overall, is_against }
}

// Room is added on the side where the passage goes on, so it comes before the punctuation that ends
// these words, unless they're in a phrase that runs the other way.
fn Flow.ends_in_room(self, from: Size, to: Size) -> Bool {
  if to - from > 1 and @overall == :rtl { return false }
  not @is_against[to - 1] or (@is_against.get(to - 2) != true and @is_against.get(to) != true)
}

// Punctuation has its own pieces, since a change of direction can part it from its word. `piece` is
// given a text, a word, whether the text is in the gap after that word, and whether any room that
// the word was given lies between them.
view Unbroken(text: [Word], run: Run, ends_in_room: Bool, piece: view(Str, Int, Bool, Bool)) {
  <span class="unbroken">
    piece(text[run.from].before, run.from - 1, true, false)
    <span dir={if run.to - run.from > 1 { "ltr" }}>
      for at in run.from..run.to {
        if at > run.from { piece(text[at - 1].after, at - 1, true, true) }
        piece(text[at].text, at, false, false)
      }
    </span>
    piece(text[run.to - 1].after, run.to - 1, true, ends_in_room)
  </span>
  <wbr/>
}

// A tag says whose bar it is and which label it has. Every word of a span has one, since a line may
// begin at any of them.
data Bar { key person: Size, lane: Size, span: Span, tag: Text? }

// The bars under one word, or under the gap that follows it.
fn bars_at(readings: [Reading], short_names: [Text], word: Int, is_gap: Bool) -> List<Bar> {
  var bars = List<Bar>()
  for lane, reading in readings {
    span = reading.marks.at(word) else continue
    if is_gap and not span.covers(word + 1) { continue }
    tag = if is_gap { none } else { some("{short_names[reading.person]} {span.label + 1}") }
    bars.push(Bar { person: reading.person, lane, span, tag })
  }

  bars
}

// How much wider a word has to be for its tags to fit, in ems. A browser gives a least width only
// to a box, and words in boxes lose their order in mixed scripts.
fn room_for(bars: [Bar], word: Str) -> F64 {
  longest = bars.filter_map(bar => bar.tag?.size).max() else return 0.0
  word_width = unicode.graphemes(word).list().sum(letter => least_width(letter))
  max(F64(longest) * tag_letter_width - word_width, 0.0)
}

// A low guess, in ems, so that a word gets too much room sooner than too little.
fn least_width(letter: Str) -> F64 {
  if letter.size > 1 {
    return if unicode.display_width(letter) > 1 { 0.6 } else { 0.2 }
  }

  if "fijlrtIJ'.,:|".contains(letter) { 0.22 } else { 0.4 }
}

view Bars(plan: Plan, bars: [Bar], area: Span, word: Int) {
  for bar in bars {
    name = plan.people[bar.person]
    <i
      class="bar hued"
      class.faded={not bar.span.overlaps(area)}
      style.--hue={hue_of(bar.span.label)}
      style.--lane={bar.lane}
      data-tip="{name}: {plan.labels[bar.span.label].name}"
      data-tag={bar.tag}
      data-name={if bar.span.from == word and bar.tag is not none { some(name) } else { none }}
    ></i>
  }
}

// What the two halves of a tag stand for.
pub view LanesKey(plan: Plan) {
  <div class="key" role="group" aria-label="Key to the bars">
    <ul class="row" aria-label="People">
      for person, short in initials.of_all(plan.people) key person {
        <li><b>{short}</b> " " <bdi>{plan.people[person]}</bdi></li>
      }
    </ul>
    <ul class="row legend" aria-label="Labels">
      for at, label in plan.labels key at {
        <li class="label-chip hued" style.--hue={hue_of(at)}>
          <b>{at + 1}</b> " " <bdi>{label.name}</bdi>
        </li>
      }
    </ul>
    <p class="muted">"A bar shows its person and its label, in bold where a span begins."</p>
  </div>
}
