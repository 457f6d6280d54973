// One person's turn. These views are given that person's sheets and nobody else's.
import icons { Icon }
import extra/undo
import widgets/shortcuts { Command }
import ../rules/round { Plan, Sheet }
import ../rules/spans { Marks, Span }
import ./labels { LabelChip }
import ./marker { Marker }

type TurnKey = undo | finish

const commands: List<Command<TurnKey>> = [
  Command { id: :undo, label: "Undo", keys: "mod+z" },
  Command { id: :finish, label: "Finish the passage", keys: "mod+enter" },
]

pub view Turn(
  plan: Plan,
  name: Str,
  sheets: [Sheet],
  on.save: (Size, Sheet),
  on.hand_in,
  on.leave,
) {
  var passage: Size = sheets.find_where(sheet => not sheet.is_finished) else 0
  live sheet = sheets[@passage]
  live shown = plan.passage(@passage)
  live is_done = sheets.all(sheet => sheet.is_finished)

  fn save(take changed: Sheet) { on.save((@passage, changed)) }

  // The history only applies while the page still shows what it last led to. That stops being true
  // on another passage, or when another window has changed this one.
  var history = undo.History<Marks>.new()
  var latest: (Size, Marks)? = none
  live can_undo = @history.can_undo() and @latest == some((@passage, @sheet.marks))

  fn save_marks(take marks: Marks) {
    @latest = (@passage, marks)
    save(Sheet { ..@sheet, marks })
  }

  fn change_marks(make_change: fn(edit Marks)) {
    if not @can_undo { @history.clear() }
    var marks = @sheet.marks
    @history.change(edit marks, make_change)
    save_marks(marks)
  }

  fn undo_change() {
    var marks = @sheet.marks
    if @can_undo and @history.undo(edit marks) { save_marks(marks) }
  }

  fn finish() {
    next = next_unfinished(sheets, @passage)
    save(Sheet { ..@sheet, is_finished: true })
    @passage = next else @passage
  }

  var listener = shortcuts.Listener()

  fn press(key: KeyEvent) {
    match @listener.press(key, commands) else return {
      :undo => undo_change()
      :finish => if not key.repeat { finish() }
    }
  }

  <main class="screen" tabindex="-1" on.keydown={press(event)}>
    <header class="row">
      <hgroup>
        <h1>"{name}’s turn"</h1>
        <p class="muted">
          if @is_done {
            "That's every passage. End your turn before you pass the device on."
          } else {
            "Go by the guidelines alone. Only your own marks are shown."
          }
        </p>
      </hgroup>
      <div class="row end">
        <button on.click={on.hand_in()}><Icon name={icons.download}/>"Save my marks"</button>
        <button class.primary={@is_done} on.click={on.leave()}>
          <Icon name={icons.eye_off}/>"End my turn"
        </button>
      </div>
    </header>
    <div class="with-aside">
      <section class="paper stack">
        <Pager sheets={sheets} passage={edit @passage}/>
        <Marker
          key={@passage}
          passage={@shown}
          marks={@sheet.marks}
          labels={plan.labels}
          on.mark={change_marks(marks => marks.put(value))}
          on.erase={change_marks(marks => marks.erase(value))}
        />
        <footer class="row">
          <button class="ghost" disabled={not @can_undo} on.click={undo_change()}>
            <Icon name={icons.undo_2}/>"Undo"
          </button>
          if @sheet.is_finished {
            <span class="status success end">"Finished"</span>
            <button on.click={save(Sheet { ..@sheet, is_finished: false })}>
              "Mark as unfinished"
            </button>
          } else {
            // The second half of a double click would finish the next passage unread.
            <button class="primary end" on.click={if event.click_count < 2 { finish() }}>
              <Icon name={icons.check}/>"Finish passage"
            </button>
          }
        </footer>
      </section>
      <Guidelines plan={plan}/>
    </div>
  </main>
}

// Looks onward from `current`, and then from the start.
fn next_unfinished(sheets: [Sheet], current: Size) -> Size? {
  for step in 1..sheets.size {
    at = (current + step) % sheets.size
    if not sheets[at].is_finished { return at }
  }

  none
}

view Pager(sheets: [Sheet], edit passage: Size) {
  <header class="row">
    <h2>"Passage {@passage + 1} of {sheets.size}"</h2>
    <nav class="pager end" aria-label="Passages">
      for at, sheet in sheets key at {
        <button
          class.finished={sheet.is_finished}
          aria-label={
            if sheet.is_finished { "Passage {at + 1}, finished" } else { "Passage {at + 1}" }
          }
          aria-current={if at == @passage { "step" }}
          on.click={@passage = at}
        >
          {at + 1}
        </button>
      }
    </nav>
  </header>
}

view Guidelines(plan: Plan) {
  <aside class="paper stack">
    <h2>"Guidelines"</h2>
    for at, label in plan.labels key at {
      <div>
        <LabelChip labels={plan.labels} label={at}/><p class="guideline">{label.guideline}</p>
      </div>
    }
    <details class="wide-only">
      <summary>"Keyboard"</summary>
      <shortcuts.Sheet commands={marker.commands(plan.labels)}/>
      <shortcuts.Sheet commands={commands}/>
    </details>
  </aside>
}
