// How the meeting ends: the agreed labels, and the notes for the guidelines.
import icons { Icon }
import ../rules/agenda { Item }
import ../rules/draft { Draft }
import ../rules/minutes { Minutes }
import ../rules/report
import ../rules/round { Plan, Round }
import ../shelf
import ./downloads
import ./labels { LabelChip }
import ./marked_text { ClearNames, MarkedText }
import ./setup

pub view Outcome(round: Round, minutes: Minutes, items: [Item], on.discuss: List<Item>) {
  live unsettled = minutes.open_count(items)

  fn plan_next_round() {
    setup.start_from(Draft.following(round.plan, report.notes(round.plan, minutes, items)))
  }

  <section class="paper row spread">
    <div>
      if @unsettled == 0 {
        <h2 class="success">"Everything is settled"</h2>
        <p class="muted">"Take the notes back to your guidelines."</p>
      } else {
        <h2>"{@unsettled.with_noun("dispute is", "disputes are")} still open"</h2>
        <p class="muted">"Open disputes are left out of the agreed labels."</p>
      }
    </div>
    <div class="row">
      <button on.click={downloads.meeting_minutes(round, minutes)}>
        <Icon name={icons.download}/>"Minutes"
      </button>
      <button on.click={downloads.agreed_labels(round, minutes)}>
        <Icon name={icons.download}/>"Labels as JSON"
      </button>
      <button class.primary={@unsettled == 0} on.click={plan_next_round()}>
        "Plan the next round"
      </button>
    </div>
  </section>
  <div class="outcome">
    <ClearNames>
      <AgreedLabels round={round} minutes={minutes} items={items} on.discuss={on.discuss(value)}/>
    </ClearNames>
    <Notes plan={round.plan} minutes={minutes} items={items}/>
  </div>
}

view AgreedLabels(round: Round, minutes: Minutes, items: [Item], on.discuss: List<Item>) {
  live compared = round.compared(round.everyone())

  <section class="paper stack">
    <h2>"The agreed labels"</h2>
    for passage in 0..round.plan.passages.size {
      open = items.filter(item => item.id.passage == passage and not minutes.rulings.has(item.id))
      <article class="ruled">
        <small class="row spread muted">
          "Passage {passage + 1}"
          if not @compared.has(Size(passage)) {
            <span>"Left out, since fewer than two people finished it"</span>
          } else if not open.is_empty() {
            <button
              class="link"
              aria-label="{open.size} to settle in passage {passage + 1}"
              on.click={on.discuss(open)}
            >
              "{open.size} to settle"
            </button>
          }
        </small>
        <MarkedText
          passage={round.plan.passage(passage)}
          marked={minutes.agreed(passage)}
          labels={round.plan.labels}
        />
      </article>
    }
  </section>
}

view Notes(plan: Plan, minutes: Minutes, items: [Item]) {
  live notes = report.notes(plan, minutes, items)

  <section class="paper stack notes">
    <h2>"Notes for the guidelines"</h2>
    if @notes.is_empty() {
      <p class="muted">"Notes that you write on disputes are gathered here."</p>
    }
    for at, note in @notes key at {
      <div class="ruled note">
        <div class="row legend">
          for label in note.labels { <LabelChip labels={plan.labels} label={label}/> }
        </div>
        <p>{note.text}</p>
        <small class="muted">{note.dispute.on_screen(plan)}</small>
      </div>
    }
    <label class="ruled">
      "Anything else?"
      <textarea value={minutes.general_note} on.input={shelf.set_note(none, value)}></textarea>
    </label>
  </section>
}
