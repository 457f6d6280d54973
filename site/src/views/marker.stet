// A passage in which to select words and label them, by mouse, finger or keyboard.
import icons { Icon }
import widgets/shortcuts { Command }
import ../rules/passage { Passage }
import ../rules/round { Label }
import ../rules/selection { Selection }
import ../rules/spans { Marks, Span }
import ./labels { hue_of }
import ./marked_text { ClearNames, MarkedText }

pub type MarkerKey = move(Int) | extend(Int) | label(Size) | erase | deselect

pub fn commands(labels: [Label]) -> List<Command<MarkerKey>> {
  var all: List<Command<MarkerKey>> = [
    Command { id: :move(1), label: "Next word", keys: "right" },
    Command { id: :move(-1), label: "Previous word", keys: "left" },
    Command { id: :extend(1), label: "Select forward", keys: "shift+right" },
    Command { id: :extend(-1), label: "Select backward", keys: "shift+left" },
    Command { id: :deselect, label: "Select nothing", keys: "escape" },
    Command { id: :erase, label: "Erase", keys: "backspace" },
  ]
  for at, label in labels[..min(labels.size, 9)] {
    all.push(Command { id: :label(at), label: "Label as {label.name}", keys: "{at + 1}" })
  }

  all
}

pub view Marker(
  passage: Passage,
  marks: Marks,
  labels: [Label],
  initial: Span? = none,
  has_eraser: Bool = true,
  on.mark: Span,
  on.erase: Span,
) {
  var selected = initial.map(span => Selection.of(span))
  var last_marked: Size? = none

  // The word where a mouse's drag began, or where a finger made the first of its two taps.
  var drag_start: Size? = none
  var first_tap: Size? = none

  task show_start { Window.scroll_into_view("word-{initial?.from else 0}") }

  task end_drags {
    loop {
      await Window.wait_for(["pointerup", "pointercancel", "blur"])
      @drag_start = none
    }
  }

  fn press(word: Size, extends: Bool) {
    if extends and @selected is some(current) {
      @drag_start = current.anchor
      drag_to(word)
    } else {
      @drag_start = word
      @selected = Selection.at(word, marks)
    }
  }

  fn drag_to(word: Size) {
    if @drag_start is some(anchor) { @selected = Selection { anchor, end: word } }
  }

  // A finger that drags scrolls the page, so it taps the first word and then the last.
  fn tap(word: Size) {
    if @first_tap.take() is some(anchor) {
      @selected = Selection { anchor, end: word }
    } else {
      @first_tap = word
      @selected = Selection.at(word, marks)
    }
  }

  fn move(step: Int, extends: Bool) {
    from = if @selected is none {
      @last_marked.map(word => Selection { anchor: word, end: word })
    } else {
      @selected
    }

    moved = from?.moved(step, passage.words.size, extends) else Selection { anchor: 0, end: 0 }
    @selected = moved
    Window.scroll_into_view("word-{moved.end}")
  }

  // Ends the selection, and returns its words with this label.
  fn take_span(label: Size = 0) -> Span? {
    span = (try @selected.take()).span(label)
    (@last_marked, @drag_start, @first_tap) = (span.to - 1, none, none)
    Window.focus_match("#marker", 0)
    span
  }

  fn run(key: MarkerKey) {
    match key {
      :move(step) => move(step, false)
      :extend(step) => move(step, true)
      :label(label) => if take_span(label) is some(span) { on.mark(span) }
      :erase => if take_span() is some(span) { on.erase(span) }
      :deselect => _ = take_span()
    }
  }

  var listener = shortcuts.Listener()
  live area = @selected?.span()

  fn press_key(pressed: KeyEvent) {
    // With nothing selected, Escape is left to close a dialog.
    if pressed.key == "Escape" and @selected is none { return }
    if @listener.press(pressed, commands(labels)) is some(key) { run(key) }
  }

  <div class="marker" tabindex="-1" on.keydown={press_key(event)}>
    <div id="marker" role="application" aria-label="Words to mark" tabindex="0" autofocus>
      <ClearNames>
        <MarkedText passage={passage} marked={marks.spans} labels={labels}>
          view word(at) {
            <span
              id="word-{at}"
              class="word"
              class.selected={@area?.covers(at) else false}
              on.pointerdown={if event.button == 0 and not event.touch { press(at, event.shift) }}
              on.pointerenter={drag_to(at)}
              on.pointerup={if event.touch { tap(at) }}
            >
              {passage.words[at].text}
            </span>
          }
        </MarkedText>
      </ClearNames>
    </div>
    <Pens
      passage={passage}
      marks={marks}
      labels={labels}
      area={@area}
      has_eraser={has_eraser}
      on.pick={run(value)}
    />
  </div>
}

view Pens(
  passage: Passage,
  marks: Marks,
  labels: [Label],
  area: Span?,
  has_eraser: Bool,
  on.pick: MarkerKey,
) {
  <div class="pens">
    <p class="muted" role="status">
      if area is some(span) {
        "Choose a label for “{passage.quote(span).truncated(48).in_sentence()}”."
      } else {
        <span class="for-mouse">"Click a word or drag across several, then choose a label."</span>
        <span class="for-touch">"Tap the first word and the last, then a label."</span>
      }
    </p>
    <div class="row">
      for at, label in labels key at {
        <button
          class="pen hued"
          style.--hue={hue_of(at)}
          aria-label="Label as {label.name}"
          disabled={area is none}
          on.click={on.pick(:label(at))}
        >
          if at < 9 { <kbd>{at + 1}</kbd> }
          {label.name}
        </button>
      }
      can_erase = area is some(span) and marks.spans.any(other => other.overlaps(span))
      <button
        class="ghost"
        hidden={not has_eraser}
        disabled={not can_erase}
        on.click={on.pick(:erase)}
      >
        <Icon name={icons.eraser}/>"Erase"
      </button>
    </div>
  </div>
}
