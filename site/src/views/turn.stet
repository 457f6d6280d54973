// One person's turn. These views are given that person's sheets and nobody else's.
import icons { Icon }
import ../rules/round { Plan, Sheet }
import ../rules/spans { Span }
import ../rules/words
import ./labels { LabelChip }
import ./marker { Marker }

pub view Turn(plan: Plan, name: Str, sheets: [Sheet], on.save: (Size, Sheet), on.leave) {
  var passage: Size = sheets.find_where(sheet => not sheet.is_finished) else 0
  live sheet = sheets[@passage]
  live text = words.split(plan.passages[@passage])
  live is_done = sheets.all(sheet => sheet.is_finished)

  fn save(take changed: Sheet) { on.save((@passage, changed)) }

  fn mark(span: Span) {
    var changed = @sheet
    changed.marks.put(span)
    save(changed)
  }

  fn erase(area: Span) {
    var changed = @sheet
    changed.marks.erase(area)
    save(changed)
  }

  fn finish() {
    next = next_unfinished(sheets, @passage)
    save(Sheet { ..@sheet, is_finished: true })
    @passage = next else @passage
  }

  <main class="screen">
    <header class="row">
      <hgroup>
        <h1>"{name}’s turn"</h1>
        <p class="muted">
          if @is_done {
            "That's every passage. End your turn before you pass the device on."
          } else {
            "Go by the guidelines alone. Only your own marks are shown."
          }
        </p>
      </hgroup>
      <button class="end" class.primary={@is_done} on.click={on.leave()}>
        <Icon name={icons.eye_off}/>"End my turn"
      </button>
    </header>
    <div class="with-aside">
      <section class="paper stack">
        <Pager sheets={sheets} passage={edit @passage}/>
        <Marker
          key={@passage}
          text={@text}
          marks={@sheet.marks}
          labels={plan.labels}
          on.mark={mark(value)}
          on.erase={erase(value)}
        />
        <footer class="row">
          if @sheet.is_finished {
            <span class="status success end">"Finished"</span>
            <button on.click={save(Sheet { ..@sheet, is_finished: false })}>
              "Mark as unfinished"
            </button>
          } else {
            <button class="primary end" on.click={finish()}>
              <Icon name={icons.check}/>"Finish passage"
            </button>
          }
        </footer>
      </section>
      <Guidelines plan={plan}/>
    </div>
  </main>
}

// Looks onward from `current`, and then from the start.
fn next_unfinished(sheets: [Sheet], current: Size) -> Size? {
  for step in 1..sheets.size {
    at = (current + step) % sheets.size
    if not sheets[at].is_finished { return at }
  }

  none
}

view Pager(sheets: [Sheet], edit passage: Size) {
  <header class="row">
    <h2>"Passage {@passage + 1} of {sheets.size}"</h2>
    <nav class="pager end" aria-label="Passages">
      for at, sheet in sheets key at {
        <button
          class.finished={sheet.is_finished}
          aria-label={
            if sheet.is_finished { "Passage {at + 1}, finished" } else { "Passage {at + 1}" }
          }
          aria-current={if at == @passage { "step" }}
          on.click={@passage = at}
        >
          {at + 1}
        </button>
      }
    </nav>
  </header>
}

view Guidelines(plan: Plan) {
  <aside class="paper stack">
    <h2>"Guidelines"</h2>
    for at, label in plan.labels key at {
      <div>
        <LabelChip labels={plan.labels} label={at}/><p class="guideline">{label.guideline}</p>
      </div>
    }
  </aside>
}
